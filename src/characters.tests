// A run of a text as it arrives: a whole character, or bytes that belong to none. No run begins
// with a byte that could complete the one before it.
table Run     | bytes: [u8]              | read: Str       | characters: Int | strays: Int {
  ascii       | "a"                      | "a"             | 0               | 0
  control     | [0]                      | "\u{0}"         | 0               | 0
  two_bytes   | "ü"                      | "ü"             | 1               | 0
  three_bytes | "€"                      | "€"             | 1               | 0
  four_bytes  | "\u{1f4f0}"              | "\u{1f4f0}"     | 1               | 0
  replacement | "\u{fffd}"               | "\u{fffd}"      | 1               | 0
  latin1      | [0xfc]                   | "ü"             | 0               | 1
  lost_first  | [' ', 0xbc]              | " ¼"            | 0               | 1
  lost_second | [0xc3]                   | "Ã"             | 0               | 1
  lost_third  | [0xe2, 0x82]             | "â\u{82}"       | 0               | 2
  lost_fourth | [0xf0, 0x9f, 0x93]       | "ð\u{9f}\u{93}" | 0               | 3
  overlong    | [0xc0, 0xaf]             | "À¯"            | 0               | 2
  surrogate   | [0xed, 0xa0, 0x80]       | "í\u{a0}\u{80}" | 0               | 3
  too_high    | [0xf4, 0x90, 0xa1, 0xa1] | "ô\u{90}¡¡"     | 0               | 4
}

fn expect_reading(runs: [Run]) {
  bytes = runs.flat_map(run => copy run.bytes)
  expect decode(bytes)
    == if runs.sum(run => run.characters) > runs.sum(run => run.strays) {
      runs.map(run => "{run.read}").join("")
    } else {
      bytes.map(byte => "{Char(byte)}").join("")
    }
}

test "characters are kept if they outnumber the stray bytes, and otherwise all is Latin-1" (
  runs: List<Run>,
) {
  expect_reading(runs)
}

test "each kind of run counts as it should, on either side of a tie" {
  accents = List.filled(each(0..10), Run.two_bytes)
  (first, second) = (each(Run.all), each(Run.all))
  expect_reading(accents + [first, second])
  expect_reading([first] + accents + [second])
}
