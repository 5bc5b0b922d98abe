expect find("071045 GMT jan 91") == (0, 17)
expect find("312359 DEC 26 010000 jan 27") == (0, 13)
expect find("It ended 2-1071045 Jan 91\r\n") == (12, 25)

test "a stamp is in prose after a word and a space on its line" {
  text = "{each("Until ", "Until   ", ". ", "A\r\nB\t\u{16} ", "\u{c} ")}071045 jan 91"
  expect find(text, skips_prose: true) is none
  expect find(text) == (text.size - 13, text.size)
}

test "any other stamp counts, even after one in prose" {
  before =
    each("", " ", "Until\t", "Until (", "1", "Until \u{0}", "A\r ", "A\n\t\u{7f} ", "A\u{2} ")
  text = "{each("", "Until 061200 jan 91\n")}{before}071045 jan 91"
  expect find(text, skips_prose: true) == (text.size - 13, text.size)
}

// The second stamp begins with the last digit of the first.
expect find("Until 061200 jan 9071045 jan 91", skips_prose: true) == (18, 31)

test "ordinary numbers and dates aren't stamps" {
  text = each(
    "",
    "071045 GMT jan 9",
    "071045 GMT foo 91",
    "001045 jan 91",
    "321045 jan 91",
    "072445 jan 91",
    "071060 jan 91",
    "+71045 jan 91",
    "120000 for May 2026",
  )
  expect find(text) is none
}
