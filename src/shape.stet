// Finds the five fields that open a standard header, as in "byn0178 2 pol 195". Their shape shows
// where a message begins, even if the rest of its header can't be read.
import ./characters

pub data Fields {
  source: [u8],
  number: [u8],
  priority: u8,  // This is the value of any digit, even one that's no priority.
  category: [u8],
  word_count: [u8],
  end: Size,  // This is the position just after the word count.
}

// `starts_at` calls this for every byte of a feed. Inlined there, it has no record to build.
pub inline fn fields_at(bytes: [u8], at: Size) -> Fields? {
  number = letters_end(bytes, at, 3)
  if number == at { return none }

  number_end = digits_end(bytes, number, 4)
  if number_end - number < 3 { return none }

  category = number_end + 3
  some([' ', priority, ' ']) = bytes.slice(number_end, category) else return none
  if not priority.is_digit() { return none }

  category_end = letters_end(bytes, category, 3)
  if category_end == category or bytes.get(category_end) != ' ' { return none }

  word_count = category_end + 1
  end = digits_end(bytes, word_count, 4)
  if end == word_count { return none }

  Fields {
    source: bytes[at..number],
    number: bytes[number..number_end],
    priority: priority - '0',
    category: bytes[category..category_end],
    word_count: bytes[word_count..end],
    end,
  }
}

// Takes up to `most` letters, and returns where they end.
fn letters_end(bytes: [u8], at: Size, most: Size) -> Size {
  var end = at
  while end < bytes.size and end - at < most and bytes[end].is_letter() { end += 1 }
  end
}

// Takes up to `most` digits, and returns where they end.
fn digits_end(bytes: [u8], at: Size, most: Size) -> Size {
  var end = at
  while end < bytes.size and end - at < most and bytes[end].is_digit() { end += 1 }
  end
}

// Whether the fields that open a header are at this position. They hold no control character, so
// this still finds a header when all of those were lost. It accepts any digit as the priority,
// since a message that we can't read is still another message.
pub fn starts_at(bytes: [u8], at: Size) -> Bool {
  claim result == is_shaped_like_header(bytes, at)

  fields_at(bytes, at) is not none
}

// Returns the fields that these bytes open with, as they were written.
pub fn opening(bytes: [u8]) -> Text? { characters.decode(bytes[..(try fields_at(bytes, 0)).end]) }

// What every header begins with: a source of 1 to 3 letters, a number of 3 or 4 digits, and then,
// each after a space, a digit, a category of 1 to 3 letters, and the first digit of a word count.
pub spec fn is_shaped_like_header(bytes: [u8], at: Int) -> Bool {
  has_source(bytes, at, 1) or has_source(bytes, at, 2) or has_source(bytes, at, 3)
}

spec fn has_source(bytes: [u8], at: Int, size: Int) -> Bool {
  are_letters(bytes, at, size)
    and (has_number(bytes, at + size, 3) or has_number(bytes, at + size, 4))
}

spec fn has_number(bytes: [u8], at: Int, size: Int) -> Bool {
  end = at + size
  are_digits(bytes, at, size)
    and has_space_at(bytes, end)
    and are_digits(bytes, end + 1, 1)
    and has_space_at(bytes, end + 2)
    and (has_category(bytes, end + 3, 1)
      or has_category(bytes, end + 3, 2)
      or has_category(bytes, end + 3, 3))
}

spec fn has_category(bytes: [u8], at: Int, size: Int) -> Bool {
  are_letters(bytes, at, size)
    and has_space_at(bytes, at + size)
    and are_digits(bytes, at + size + 1, 1)
}

pub spec fn are_letters(bytes: [u8], at: Int, count: Int) -> Bool {
  0 <= at <= bytes.size - count and every i in at..at + count { bytes[i].is_letter() }
}

pub spec fn are_digits(bytes: [u8], at: Int, count: Int) -> Bool {
  0 <= at <= bytes.size - count and every i in at..at + count { bytes[i].is_digit() }
}

pub spec fn has_space_at(bytes: [u8], at: Int) -> Bool { 0 <= at < bytes.size and bytes[at] == ' ' }

// The shape has no STX in it, so it's still there if the bytes are cut anywhere after one.
pub proof fn ends_before_stx(bytes: [u8], at: Int, stx_at: Int, end: Int) {
  require 0 <= at <= stx_at < end <= bytes.size and bytes[stx_at] == 0x02
  require is_shaped_like_header(bytes, at)
  claim is_shaped_like_header(bytes[at..end], 0)
}
