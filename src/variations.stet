// Finds headers with an agency's own priority code or field sizes, such as "reut01234 u sport 80".
// We can't read those messages, but have to notice one that ran into a story.
import ./shape
import ./wire { digits, next_digit }

const letters = ascii_set_where(byte => byte.is_letter())

// Whether such a header is anywhere in these bytes.
pub fn has_header(bytes: [u8]) -> Bool {
  claim result == holds_header(bytes)

  has_header_from(bytes, [])
}

// Whether one is there whose letters end with `source`. More letters may come first, since a header
// can run straight on from a word.
pub fn has_header_from(bytes: [u8], source: [u8]) -> Bool {
  claim result == holds_header_from(bytes, source)

  var from = 1
  while next_digit(bytes, from) is some(number) {
    invariant every at: Fields {
      if at.number < from { not is_header_from(bytes, at, source) }
    }

    from = number + 1
    if is_message_number(bytes, number) and bytes[..number].ends_with(source) { return true }
  }

  false
}

// Whether a header's message number starts here.
fn is_message_number(bytes: [u8], number: Size) -> Bool {
  require 0 < number < bytes.size
  claim result == any at: Fields { at.number == number and is_header(bytes, at) }

  if not (bytes[number].is_digit() and bytes[number - 1].is_letter()) { return false }
  number_end = bytes.skip(number, digits)
  category = number_end + 3
  if number_end - number < 2 or category > bytes.size { return false }
  if bytes[number_end..category] is not [' ', '0'..='9' | 'a'..='z' | 'A'..='Z', ' '] {
    return false
  }

  category_end = bytes.skip(category, letters)
  if category_end == category or bytes.get(category_end) != ' ' { return false }

  end = bytes.skip(category_end + 1, digits)
  if end == category_end + 1 { return false }

  prove is_header(bytes, Fields { source: number - 1, number, number_end, category_end, end })
  true
}

// Where a header's source and number start, and where its number, category and word count end.
spec data Fields { source: Int, number: Int, number_end: Int, category_end: Int, end: Int }

// Letters and 2 or more digits, and then, each after a space, a letter or digit, letters, and
// digits.
spec fn is_header(bytes: [u8], at: Fields) -> Bool {
  0 <= at.source < at.number
    and at.number + 2 <= at.number_end
    and at.number_end + 3 < at.category_end
    and at.category_end + 1 < at.end <= bytes.size
    and (every i in at.source..at.number { bytes[i].is_letter() })
    and (every i in at.number..at.number_end { bytes[i].is_digit() })
    and bytes[at.number_end] == ' '
    and (bytes[at.number_end + 1].is_letter() or bytes[at.number_end + 1].is_digit())
    and bytes[at.number_end + 2] == ' '
    and (every i in at.number_end + 3..at.category_end { bytes[i].is_letter() })
    and bytes[at.category_end] == ' '
    and (every i in at.category_end + 1..at.end { bytes[i].is_digit() })
}

// The letters before the header's number end with `source`, in the same case.
spec fn is_header_from(bytes: [u8], at: Fields, source: [u8]) -> Bool {
  is_header(bytes, at) and appears_at(bytes, source, at.number - source.size)
}

pub spec fn holds_header(bytes: [u8]) -> Bool {
  any at: Fields { is_header(bytes, at) }
}

pub spec fn holds_header_from(bytes: [u8], source: [u8]) -> Bool {
  any at: Fields { is_header_from(bytes, at, source) }
}

// A standard header has the loose shape too, so one search finds both kinds.
pub proof fn standard_header_counts(bytes: [u8], source: Int) {
  require shape.is_shaped_like_header(bytes, source)
  claim holds_header(bytes)

  number = bytes.skip(source, letters)
  number_end = bytes.skip(number, digits)
  category_end = bytes.skip(number_end + 3, letters)
  prove is_header(bytes, Fields { source, number, number_end, category_end, end: category_end + 2 })
}
