// What the claims mean by filler. This owes nothing to wire.stet, and the code never uses it, so
// that one slip can't change both the code and the claims that check it.

// NUL, SYN, DEL, space, tab, CR and LF.
pub const filler = ascii_set("\u{0}\u{16}\u{7f} \t\r\n")

// A header's keywords lose a form feed at their ends too. It's white space, but it isn't filler.
pub const wordless = ascii_set_where(byte => filler.has(byte) or byte == 0x0c)

pub spec fn is_all_filler(bytes: [u8], start: Int, end: Int) -> Bool {
  0 <= start <= end <= bytes.size and every at in start..end { filler.has(bytes[at]) }
}
