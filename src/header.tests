test "every field is read" {
  expect parse("byn0178 2 pol 195 second lead\r\nBonn-Budget\r\n") == Header {
    source: "byn",
    number: "0178",
    priority: 2,
    category: "pol",
    word_count: 195,
    information: "second lead",
    keywords: "Bonn-Budget",
  }
}

test "the optional information and the keywords may be longer than the format allows" {
  information = "second lead, updates with the vote count and the reaction of the opposition"
  keywords = "Bonn-Budget-Parliament-Coalition-Opposition-Taxes-Pensions-Defence-Unification-Vote"
  header =
    parse("byn0183 2 pol 1234 {information}\r\n{keywords}\r\n") else panic("it's well formed")
  expect header.word_count == 1234 and header.information == information
  expect header.keywords == keywords
}

test "the fields may be as short as the format allows" {
  expect parse("a001 6 i 0\r\n\r\n") == Header {
    source: "a",
    number: "001",
    priority: 6,
    category: "i",
    word_count: 0,
    information: "",
    keywords: "",
  }
}

test "a line may end with CR, LF or both, and the last needs neither" {
  first = each("\r\n", "\r", "\n", "\r\r\n")
  second = each("\r\n", "\r", "\n", "")
  expect parse("byn0178 2 pol 195{first}Bonn Budget{second}")?.keywords == "Bonn Budget"
}

test "a blank keyword line may end with CR, LF or both, and so may the line before it" {
  ends = each("\r\n\r\n", "\r\n\r", "\r\n\n", "\r\r\n", "\r\r", "\n\r\n", "\n\r", "\n\n")
  expect parse("byn0178 2 pol 195{ends}")?.keywords == ""
}

test "after optional information, only an LF shows that a blank line follows" {
  expect parse("byn0178 2 pol 195 lead{each("\r\n", "\n")}{each("\r\n", "\r", "\n")}")?.keywords
    == ""
  expect parse("byn0178 2 pol 195 leadBonn{each("\r\r\n", "\r\r")}") is none
}

test "keywords that ran into the first line aren't guessed at" {
  line = each("195Bonn", "195 Bonn", "195 second leadBonn", "1911")
  expect parse("byn0178 2 pol {line}\r\n") is none
}

test "a third line isn't part of a header" {
  expect parse("byn0178 2 pol 195\r\n{each("Bonn", "")}\r\nThe budget passed.\r\n") is none
}

test "a field of the wrong size or kind is refused" {
  line = each(
    "",
    "0178 2 pol 195",
    "bynx0178 2 pol 195",
    "byn01 2 pol 195",
    "byn01789 2 pol 195",
    "byn0178 0 pol 195",
    "byn0178 7 pol 195",
    "byn0178 u pol 195",
    "byn0178 2 poli 195",
    "byn0178 2  195",
    "byn0178 2 pol",
    "byn0178 2 pol 19500",
  )
  expect parse("{line}\r\nBonn\r\n") is none
}

// The rest of this file writes headers out line by line, so it knows which words are on which.
table Ending  | text: Str {
  cr          | "\r"
  lf          | "\n"
  cr_lf       | "\r\n"
  teleprinter | "\r\r\n"
}

table Padding | text: Str {
  missing     | ""
  space       | " "
  mixed       | "\t\u{c} "
  nul         | "\u{0}"
  syn         | "\u{16}\u{16}"
  del         | " \u{7f} "
}

// What follows the word count.
table Information | text: Str   | words: Str {
  missing         | ""          | ""
  space           | " "         | ""
  spaces          | "  \t\u{c}" | ""
  filler          | " \u{0}"    | "\u{0}"
  lead            | " lead"     | "lead"
  padded_lead     | "  lead "   | "lead"
}

data Line { before: Padding, has_words: Bool, inside: Padding, after: Padding }

fn Line.words(self) -> Text {
  if @has_words { "Bonn{@inside.text}Budget" } else { "" }
}

// The lines after the first.
type Lines = List<Line> where it.size <= 3

// Returns the keywords that were sent, or none if the header has to be refused.
fn keywords_sent(information: Information, lines: Lines, ending: Ending) -> Text? {
  may_hide_keywords = not information.words.is_empty()
  keyword_line = lines.first() else {
    // One CR CR LF has the bytes of a CR and then a blank line.
    return if ending == :teleprinter and not may_hide_keywords { "" } else { none }
  }

  if lines[1..].any(line => line.has_words) { return none }
  if ending == :cr and may_hide_keywords and not keyword_line.has_words { return none }
  keyword_line.words()
}

fn expect_read_as_sent(
  information: Information,
  lines: Lines,
  ending: Ending,
  before_stx: Padding,
) {
  var sent = "a001 3 pol 1{information.text}{ending.text}"
  for line in lines {
    sent.add("{line.before.text}{line.words()}{line.after.text}{ending.text}")
  }

  header = parse(sent + before_stx.text)
  expect header?.keywords == keywords_sent(information, lines, ending)
  if header is some(read) { expect read.information == information.words }
}

test "however its lines end, a header's keywords are the words on its second line" (
  information: Information,
  lines: Lines,
  before_stx: Padding,
) {
  for ending in Ending.all { expect_read_as_sent(information, lines, ending, before_stx) }
}

test "words on any of up to three more lines are read as they were sent" {
  padding = each(Padding.all)
  lines = List.filled_by(each(0..=3), _ => {
    Line { before: padding, has_words: each(false, true), inside: padding, after: padding }
  })

  expect_read_as_sent(each(Information.all), lines, each(Ending.all), each(Padding.all))
}
