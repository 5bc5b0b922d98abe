// Reads the bytes of a field, a text or a fragment as characters.

// Decodes UTF-8, even with a few stray bytes, or else Latin-1, which older feeds use and in which
// any bytes are valid.
pub fn decode(bytes: [u8]) -> Text {
  claim if bytes.utf8() is not none { result.bytes == bytes }
  claim if every byte in bytes { byte < 0x80 } { result.bytes == bytes }

  // No byte is dropped. Each is either kept as part of its character, or read as Latin-1.
  claim if bytes.utf8() is none and surplus(bytes, bytes.size) > 0 {
    result.bytes == with_strays_as_latin1(bytes, bytes.size)
  }

  claim if bytes.utf8() is none and surplus(bytes, bytes.size) <= 0 {
    result.bytes == bytes.flat_map(byte => latin1_in_utf8(byte))
  }

  if bytes.utf8() is some(text) { return text }
  if is_mostly_utf8(bytes) { decode_around_strays(bytes) } else { Text.from_latin1(bytes) }
}

// Whether there are more valid characters of two or more bytes than there are stray bytes.
fn is_mostly_utf8(bytes: [u8]) -> Bool {
  claim result == (surplus(bytes, bytes.size) > 0)

  if not may_have_long_character(bytes) { return false }

  var characters = 0, strays = 0, at = 0
  while at < bytes.size {
    invariant is_between_characters(bytes, at) and characters - strays == surplus(bytes, at)

    proof step_over(bytes, at)
    if bytes.decode_char(at) is some((_, size)) {
      if size > 1 { characters += 1 }
      at += size
    } else {
      strays += 1
      at += 1
    }
  }

  characters > strays
}

// This spares nearly all Latin-1 the count, which would slow a sound feed by a tenth. The loop has
// no early exit, so that it can take many bytes at a time.
fn may_have_long_character(bytes: [u8]) -> Bool {
  claim result or surplus(bytes, bytes.size) <= 0

  var found: u8 = 0
  for at in 1..bytes.size {
    invariant found != 0 or surplus(bytes, at - 1) <= 0

    (first, second) = (bytes[at - 1], bytes[at])
    found |= u8(first >= 0xc2 and 0x80 <= second <= 0xbf)
  }

  found != 0
}

fn decode_around_strays(bytes: [u8]) -> Text {
  claim result.bytes == with_strays_as_latin1(bytes, bytes.size)

  var text = "", at = 0
  while at < bytes.size {
    invariant is_between_characters(bytes, at) and text.bytes == with_strays_as_latin1(bytes, at)

    proof step_over(bytes, at)
    (char, size) = bytes.decode_char(at) else (Char(bytes[at]), 1)
    text.push_char(char)
    at += size
  }

  text
}

// The size of the valid UTF-8 character that starts here, or 0 if none does.
spec fn size_at(bytes: [u8], at: Int) -> Int {
  if 0 <= at < bytes.size and bytes.decode_char(at) is some((_, size)) { size } else { 0 }
}

// This byte belongs to no valid UTF-8 character.
spec fn is_stray(bytes: [u8], at: Int) -> Bool {
  every start in at - 3..=at { start + size_at(bytes, start) <= at }
}

// How many more characters of two or more bytes than stray bytes there are before `end`.
spec fn surplus(bytes: [u8], end: Int) -> Int {
  if end <= 0 { return 0 }
  at = end - 1
  surplus(bytes, at) + Int(size_at(bytes, at) >= 2) - Int(is_stray(bytes, at))
}

// The bytes before `end`, with each stray one read as Latin-1.
spec fn with_strays_as_latin1(bytes: [u8], end: Int) -> [u8] {
  at = end - 1
  byte = bytes.get(at) else return []
  with_strays_as_latin1(bytes, at) + if is_stray(bytes, at) { latin1_in_utf8(byte) } else { [byte] }
}

spec fn latin1_in_utf8(byte: u8) -> [u8] {
  if byte < 0x80 { [byte] } else { [u8(0xc0 + byte / 64), u8(0x80 + byte % 64)] }
}

spec fn is_between_characters(bytes: [u8], at: Int) -> Bool {
  0 <= at <= bytes.size and every start in at - 3..at { start + size_at(bytes, start) <= at }
}

// Characters never overlap, so going from one to the next meets them all, and each stray byte.
proof fn step_over(bytes: [u8], at: Size) {
  require at < bytes.size and is_between_characters(bytes, at)

  spec size = size_at(bytes, at)
  spec next = at + max(size, 1)
  claim is_between_characters(bytes, next)
  claim surplus(bytes, next) == surplus(bytes, at) + Int(size >= 2) - Int(size == 0)
  claim with_strays_as_latin1(bytes, next)
    == with_strays_as_latin1(bytes, at)
      + if size == 0 { latin1_in_utf8(bytes[at]) } else { bytes[at..next] }
}

expect decode("Zürich".bytes) == "Zürich"
expect decode(['Z', 0xfc, 'r']) == "Zür"
