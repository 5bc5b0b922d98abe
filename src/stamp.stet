// The time stamp that opens a trailer: the day, hour and minute, an optional time zone, the month
// and the year, as in "071045 GMT jan 91". It shows where a story ended when its ETX was lost.
import ./filler_spec
import ./wire

const months: List<Text> = [
  "jan", "feb", "mar", "apr", "may", "jun", "jul", "aug", "sep", "oct", "nov", "dec",
]

const filler_within_line =
  ascii_set_where(byte => wire.filler.has(byte) and not wire.line_ends.has(byte))

fn is_in_range(digits: [u8], low: Int, high: Int) -> Bool {
  claim if digits.size == 2 { result == is_two_digits(digits, 0, low, high) }

  digits.parse_digits(10) is some(number) and low <= number <= high
}

// "071045 "
fn starts_with_time(bytes: [u8]) -> Bool {
  bytes.size >= 7
    and bytes[6] == ' '
    and is_in_range(bytes[..2], 1, 31)
    and is_in_range(bytes[2..4], 0, 23)
    and is_in_range(bytes[4..6], 0, 59)
}

// "GMT "
fn starts_with_zone(bytes: [u8]) -> Bool { bytes is ['A'..='Z', 'A'..='Z', 'A'..='Z', ' ', ..] }

// "jan 91"
fn starts_with_month_and_year(bytes: [u8]) -> Bool {
  bytes is [_, _, _, ' ', '0'..='9', '0'..='9', ..]
    and months.any(month => bytes.starts_with_no_case_ascii(month))
}

fn stamp_end(bytes: [u8], at: Size) -> Size? {
  require at <= bytes.size
  claim if result is some(end) { is_stamp(bytes, at, end) } else { not starts_stamp(bytes, at) }

  at + try leading_size(bytes[at..])
}

// Returns the size of the stamp that these bytes begin with.
fn leading_size(bytes: [u8]) -> Size? {
  if not starts_with_time(bytes) { return none }
  if starts_with_month_and_year(bytes[7..]) { return 13 }
  if starts_with_zone(bytes[7..]) and starts_with_month_and_year(bytes[11..]) { return 17 }
  none
}

// Whether a word and a space come before `at` on its line, as in "Embargo until 071200 GMT jan 91".
fn follows_word(bytes: [u8], at: Size) -> Bool {
  require at <= bytes.size
  claim result == is_in_prose(bytes, at)

  before = bytes[..at]
  before.last() == ' '
    and before.trim_end_chars(filler_within_line).last() is some(last)
    and last is not wire.soh | wire.stx | '\r' | '\n'
}

// Returns where the first stamp starts and ends. With `skips_prose`, it's the first that isn't in
// prose.
pub fn find(bytes: [u8], skips_prose: Bool = false) -> (Size, Size)? {
  claim if result is some((start, end)) { start < end <= bytes.size }
  claim if result is some((start, end)) {
    is_stamp(bytes, start, end)
      and counts(bytes, start, skips_prose)
      and every at in 0..start { not counts(bytes, at, skips_prose) }
  } else {
    every at in 0..bytes.size { not counts(bytes, at, skips_prose) }
  }

  var from = 0
  while wire.next_digit(bytes, from) is some(at) {
    invariant every before in 0..from { not counts(bytes, before, skips_prose) }

    from = at + 1
    end = stamp_end(bytes, at) else continue
    if not (skips_prose and follows_word(bytes, at)) { return (at, end) }
  }

  none
}

spec fn counts(bytes: [u8], at: Int, skips_prose: Bool) -> Bool {
  starts_stamp(bytes, at) and not (skips_prose and is_in_prose(bytes, at))
}

// What a stamp is, byte by byte.
pub spec fn is_stamp(bytes: [u8], start: Int, end: Int) -> Bool {
  0 <= start
    and start + 13 <= end <= bytes.size
    and is_two_digits(bytes, start, 1, 31)
    and is_two_digits(bytes, start + 2, 0, 23)
    and is_two_digits(bytes, start + 4, 0, 59)
    and bytes[start + 6] == ' '
    and (end == start + 13 or (end == start + 17 and is_zone(bytes, start + 7)))
    and bytes[end - 7] == ' '
    and is_month(bytes[end - 6], bytes[end - 5], bytes[end - 4])
    and bytes[end - 3] == ' '
    and is_two_digits(bytes, end - 2, 0, 99)
}

pub spec fn starts_stamp(bytes: [u8], at: Int) -> Bool {
  is_stamp(bytes, at, at + 13) or is_stamp(bytes, at, at + 17)
}

// A space stands just before `at`, and something other than filler before that on its line. A line
// begins after SOH, STX, CR or LF.
pub spec fn is_in_prose(bytes: [u8], at: Int) -> Bool {
  0 < at <= bytes.size and bytes[at - 1] == ' ' and any word in 0..at {
    not filler_spec.filler.has(bytes[word])
      and every i in word..at { bytes[i] is not 1 | 2 | '\r' | '\n' }
  }
}

spec fn is_two_digits(bytes: [u8], at: Int, low: Int, high: Int) -> Bool {
  0 <= at <= bytes.size - 2
    and bytes[at].is_digit()
    and bytes[at + 1].is_digit()
    and low <= 10 * (bytes[at] - '0') + (bytes[at + 1] - '0') <= high
}

spec fn is_zone(bytes: [u8], at: Int) -> Bool {
  0 <= at <= bytes.size - 3 and every i in at..at + 3 { bytes[i] is 'A'..='Z' }
}

spec fn is_month(first: u8, second: u8, third: u8) -> Bool {
  (first.lower_ascii(), second.lower_ascii(), third.lower_ascii()) is ('j', 'a', 'n')
    | ('f', 'e', 'b')
    | ('m', 'a', 'r')
    | ('a', 'p', 'r')
    | ('m', 'a', 'y')
    | ('j', 'u', 'n')
    | ('j', 'u', 'l')
    | ('a', 'u', 'g')
    | ('s', 'e', 'p')
    | ('o', 'c', 't')
    | ('n', 'o', 'v')
    | ('d', 'e', 'c')
}
