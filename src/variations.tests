test "a header may have any priority code, and fields of other sizes" {
  fields = each("a002 u pol 4", "a002 U pol 4", "a02 1 i 4", "reuter012345 1 politics 12345")
  expect has_header("One. {fields} lead")
}

test "a header's source decides whose it is, and its place on the line doesn't" {
  before = each("", "One.", "One. ", "One.\t", "One.\r", "One.\n", "One.\n\u{16} ", "today")
  after = each("", " lead", "\tlead", "\rTwo.", "\nTwo.", " lead\r\n")
  text = "{before}ap002 u pol 4{after}"
  expect has_header_from(text, each("ap", "p"))
  expect not has_header_from(text, each("a", "AP", "aP", "dap", "pol"))
}

test "a header is found after prose of the same shape" {
  expect has_header_from("CAC40 a perdu 2%. ap002 u pol 4", "ap")
}

test "a header needs all five fields" {
  expect not has_header(
    each(
      "",
      "002 u pol 4",
      "Q3 a record 12",
      "G20 in June 2009",
      "a002 - pol 4",
      "a002 u  4",
      "a002 u pol x",
      "a002 u pol ",
      "a002 u pol",
      "a002 u",
    )
  )
}
