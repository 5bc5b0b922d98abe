test "each field is found, and so is their end" {
  expect fields_at("it said.byn0178 9 pol 19500", 8) == Fields {
    source: "byn",
    number: "0178",
    priority: 9,
    category: "pol",
    word_count: "1950",
    end: 26,
  }
}

test "a header is found in running text, even with a priority that we can't read" {
  expect starts_at("it said.byn0178 2 pol 195Bonn", 8)
  expect starts_at("byn0178 9 pol 195", 0)
  expect not starts_at("byn0178 is corrected", 0)
  expect not starts_at("byn0178 2 pol ", 0)
}
