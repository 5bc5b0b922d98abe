// Finds headers with an agency's own priority code or field sizes, such as "reut01234 u sport 80".
// We can't read those messages, but have to notice one that ran into a story.
import ./wire { digits, line_ends, next_digit }

const letters = ascii_set_where(byte => byte.is_letter())
const padding = ascii_set_where(byte => wire.filler.has(byte) and not line_ends.has(byte))

// Whether such a header is anywhere in these bytes.
pub fn has_header(bytes: [u8]) -> Bool {
  var from = 1
  while next_digit(bytes, from) is some(number) {
    from = number + 1
    if fields_end(bytes, number) is not none { return true }
  }

  false
}

// Whether one ends a line of this text, or begins one after any filler. Prose such as "the A320 a
// record 12 times" has the same loose shape, so the middle of a line doesn't count.
pub fn has_header_line(text: [u8]) -> Bool {
  var from = 1
  while next_digit(text, from) is some(number) {
    from = number + 1
    end = fields_end(text, number) else continue
    start = text[..number].trim_end_chars(letters).trim_end_chars(padding).size
    if start == 0 or line_ends.has(text[start - 1]) { return true }
    if end < text.size and line_ends.has(text[end]) { return true }
  }

  false
}

// If a header's message number starts here, returns where its word count ends.
fn fields_end(bytes: [u8], number: Size) -> Size? {
  require 0 < number < bytes.size

  if not (bytes[number].is_digit() and bytes[number - 1].is_letter()) { return none }
  number_end = bytes.skip(number, digits)
  category = number_end + 3
  if number_end - number < 2 or category > bytes.size { return none }
  if bytes[number_end..category] is not [' ', '0'..='9' | 'a'..='z' | 'A'..='Z', ' '] {
    return none
  }

  category_end = bytes.skip(category, letters)
  if category_end == category or bytes.get(category_end) != ' ' { return none }

  end = bytes.skip(category_end + 1, digits)
  if end == category_end + 1 { none } else { end }
}
