// The bytes that have a meaning of their own on an IPTC 7901 line. A message is:
//
//     SOH header STX text ETX trailer EOT

pub const soh: u8 = 0x01  // start of header
pub const stx: u8 = 0x02  // start of text
pub const etx: u8 = 0x03  // end of text
pub const eot: u8 = 0x04  // end of transmission

pub const digits = ascii_set_where(byte => byte.is_digit())
pub const line_ends = ascii_set("\r\n")

// What an idle line sends: NUL, SYN, DEL and white space.
pub const filler = ascii_set_where(byte => byte is 0x00 | 0x16 | 0x7f | ' ' | '\t' | '\r' | '\n')

pub fn is_filler(bytes: [u8]) -> Bool { bytes.all(byte => filler.has(byte)) }

// Digits are rare in a text, so a search for a clue is quickest if it goes from one to the next.
pub fn next_digit(bytes: [u8], from: Size) -> Size? {
  if from >= bytes.size { none } else { from + try bytes[from..].find_in(digits) }
}
