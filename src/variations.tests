test "a header may have any priority code, and fields of other sizes" {
  fields = each("a002 u pol 4", "a002 U pol 4", "a02 1 i 4", "reuter012345 1 politics 12345")
  expect has_header("One. {fields} lead")
  expect has_header_outside_prose("{fields} lead")
  expect has_header_outside_prose("One.{each("\r", "\n", "\n\u{16} ")}{fields} lead")
  expect has_header_outside_prose("One.{fields}{each("\r", "\n")}Two.")
  expect not has_header_outside_prose("One. {fields} lead\r\n")
  expect not has_header_outside_prose("One.\t{fields}\tlead")
}

test "a header needs all five fields" {
  expect not has_header(
    each(
      "",
      "002 u pol 4",
      "Q3 a record 12",
      "G20 in June 2009",
      "a002 - pol 4",
      "a002 u  4",
      "a002 u pol x",
      "a002 u pol ",
      "a002 u pol",
      "a002 u",
    )
  )
}
