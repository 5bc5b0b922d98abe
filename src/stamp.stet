// The time stamp that opens a trailer: the day, hour and minute, an optional time zone, the month
// and the year, as in "071045 GMT jan 91". It shows where a story ended when its ETX was lost.
import ./wire

const months: List<Text> = [
  "jan", "feb", "mar", "apr", "may", "jun", "jul", "aug", "sep", "oct", "nov", "dec",
]

fn is_in_range(digits: [u8], low: Int, high: Int) -> Bool {
  digits.parse_digits(10) is some(number) and low <= number <= high
}

// "071045 "
fn starts_with_time(bytes: [u8]) -> Bool {
  bytes.size >= 7
    and bytes[6] == ' '
    and is_in_range(bytes[..2], 1, 31)
    and is_in_range(bytes[2..4], 0, 23)
    and is_in_range(bytes[4..6], 0, 59)
}

// "GMT "
fn starts_with_zone(bytes: [u8]) -> Bool { bytes is ['A'..='Z', 'A'..='Z', 'A'..='Z', ' ', ..] }

// "jan 91"
fn starts_with_month_and_year(bytes: [u8]) -> Bool {
  bytes is [_, _, _, ' ', '0'..='9', '0'..='9', ..]
    and months.any(month => bytes.starts_with_no_case_ascii(month))
}

// Returns the size of the stamp that these bytes begin with.
fn leading_size(bytes: [u8]) -> Size? {
  if not starts_with_time(bytes) { return none }
  if starts_with_month_and_year(bytes[7..]) { return 13 }
  if starts_with_zone(bytes[7..]) and starts_with_month_and_year(bytes[11..]) { return 17 }
  none
}

// Returns where the first stamp starts and ends.
pub fn find(bytes: [u8]) -> (Size, Size)? {
  claim if result is some((start, end)) { start < end <= bytes.size }

  var from = 0
  while wire.next_digit(bytes, from) is some(at) {
    from = at + 1
    if leading_size(bytes[at..]) is some(size) { return (at, at + size) }
  }

  none
}

expect find("071045 GMT jan 91") == (0, 17)
expect find("312359 DEC 26 010000 jan 27") == (0, 13)
expect find("It ended 2-1071045 Jan 91\r\n") == (12, 25)

test "ordinary numbers and dates aren't stamps" {
  text = each(
    "",
    "071045 GMT jan 9",
    "071045 GMT foo 91",
    "001045 jan 91",
    "321045 jan 91",
    "072445 jan 91",
    "071060 jan 91",
    "+71045 jan 91",
    "120000 for May 2026",
  )
  expect find(text) is none
}
