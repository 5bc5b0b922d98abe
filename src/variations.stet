// Finds headers with an agency's own priority code or field sizes, such as "reut01234 u sport 80".
// We can't read those messages, but have to notice one that ran into a story.
import ./wire { digits, line_ends, next_digit }

const letters = ascii_set_where(byte => byte.is_letter())
const padding = ascii_set_where(byte => wire.filler.has(byte) and not line_ends.has(byte))

// Whether such a header is anywhere in these bytes.
pub fn has_header(bytes: [u8]) -> Bool {
  claim result == holds_header(bytes)

  var from = 1
  while next_digit(bytes, from) is some(number) {
    invariant every at: Fields {
      if at.number < from { not is_header(bytes, at) }
    }

    from = number + 1
    if fields_end(bytes, number) is not none { return true }
  }

  false
}

// Whether one is anywhere in this text but between words. Prose such as "the A320 a record 12
// times" has the same loose shape, so that place doesn't count.
pub fn has_header_outside_prose(text: [u8]) -> Bool {
  claim result == holds_header_outside_prose(text)

  var from = 1
  while next_digit(text, from) is some(number) {
    invariant every at: Fields {
      if at.number < from { not is_header_outside_prose(text, at) }
    }

    from = number + 1
    end = fields_end(text, number) else continue
    if not source_follows_word(text, number) or is_last_on_line(text, end) { return true }
  }

  false
}

// Whether the letters before this message number come after a space, and aren't first on their
// line.
fn source_follows_word(text: [u8], number: Size) -> Bool {
  require number <= text.size
  claim every at: Fields {
    if at.number == number and is_header(text, at) {
      if result { follows_word(text, at.source) } else { holds_header_outside_prose(text) }
    }
  }

  source = text[..number].trim_end_chars(letters).size
  line = text[..source].trim_end_chars(padding).size
  prove every at: Fields {
    if at.number == number and is_header(text, at) { is_header(text, Fields { ..at, source }) }
  }

  line > 0 and not line_ends.has(text[line - 1]) and text[source - 1] is ' ' | '\t'
}

fn is_last_on_line(text: [u8], end: Size) -> Bool {
  require end <= text.size
  claim result == ends_line(text, end)

  next = text.skip(end, padding)
  next == text.size or line_ends.has(text[next])
}

// If a header's message number starts here, returns where its word count ends.
fn fields_end(bytes: [u8], number: Size) -> Size? {
  require 0 < number < bytes.size
  claim every at: Fields {
    if at.number == number and is_header(bytes, at) {
      result is some(end)
        and at.end <= end <= bytes.size
        and (at.end == end or bytes[at.end].is_digit())
    }
  }

  claim if result is some(end) {
    any at: Fields {
      at.number == number and at.end == end and is_header(bytes, at)
    }
  }

  if not (bytes[number].is_digit() and bytes[number - 1].is_letter()) { return none }
  number_end = bytes.skip(number, digits)
  category = number_end + 3
  if number_end - number < 2 or category > bytes.size { return none }
  if bytes[number_end..category] is not [' ', '0'..='9' | 'a'..='z' | 'A'..='Z', ' '] {
    return none
  }

  category_end = bytes.skip(category, letters)
  if category_end == category or bytes.get(category_end) != ' ' { return none }

  end = bytes.skip(category_end + 1, digits)
  if end == category_end + 1 { return none }

  prove is_header(bytes, Fields { source: number - 1, number, number_end, category_end, end })
  end
}

// Where a header's source and number start, and where its number, category and word count end.
spec data Fields { source: Int, number: Int, number_end: Int, category_end: Int, end: Int }

// Letters and 2 or more digits, and then, each after a space, a letter or digit, letters, and
// digits.
spec fn is_header(bytes: [u8], at: Fields) -> Bool {
  0 <= at.source < at.number
    and at.number + 2 <= at.number_end
    and at.number_end + 3 < at.category_end
    and at.category_end + 1 < at.end <= bytes.size
    and (every i in at.source..at.number { bytes[i].is_letter() })
    and (every i in at.number..at.number_end { bytes[i].is_digit() })
    and bytes[at.number_end] == ' '
    and (bytes[at.number_end + 1].is_letter() or bytes[at.number_end + 1].is_digit())
    and bytes[at.number_end + 2] == ' '
    and (every i in at.number_end + 3..at.category_end { bytes[i].is_letter() })
    and bytes[at.category_end] == ' '
    and (every i in at.category_end + 1..at.end { bytes[i].is_digit() })
}

// A header that can't be part of a sentence, since it doesn't stand between words.
spec fn is_header_outside_prose(text: [u8], at: Fields) -> Bool {
  is_header(text, at) and (not follows_word(text, at.source) or ends_line(text, at.end))
}

// There's a space before the word that `at` is in, and more before that on the line.
spec fn follows_word(text: [u8], at: Int) -> Bool {
  text.get(at - 1) is some(' ' | '\t' | 'a'..='z' | 'A'..='Z') and not begins_line(text, at)
}

spec fn begins_line(text: [u8], at: Int) -> Bool {
  at <= text.size and any line in 0..=at {
    (line == 0 or text[line - 1] is '\r' | '\n')
      and every i in line..at { text[i] is 0x00 | 0x16 | 0x7f | ' ' | '\t' }
  }
}

spec fn ends_line(text: [u8], at: Int) -> Bool {
  0 <= at and any end in at..=text.size {
    (end == text.size or text[end] is '\r' | '\n')
      and every i in at..end { text[i] is 0x00 | 0x16 | 0x7f | ' ' | '\t' }
  }
}

pub spec fn holds_header(bytes: [u8]) -> Bool {
  any at: Fields { is_header(bytes, at) }
}

// The letters before the header's number end with `source`, in the same case.
pub spec fn holds_header_from(bytes: [u8], source: [u8]) -> Bool {
  any at: Fields {
    is_header(bytes, at) and appears_at(bytes, source, at.number - source.size)
  }
}

pub spec fn holds_header_outside_prose(text: [u8]) -> Bool {
  any at: Fields { is_header_outside_prose(text, at) }
}
