import ./samples { budget, encoded, storm }

// Names each story by its keywords, text and lost marks, and each fragment by its damage.
fn outcome(feed: Str) -> List<Text> {
  split(encoded(feed)).filter_map(piece => match piece.content {
    :story(story) => {
      lost = story.lost.map(mark => " -{mark.label}").join("")
      "{story.header.keywords}: {feed[story.text.start..story.text.end].trim()}{lost}"
    }
    :damaged(damage) => "{damage.name}"
    :signals => "signals"
    :filler => none
  })
}

test "intact stories come through, with any filler around them" {
  idle = each("", "\r\n", "\u{16}\u{16}\u{0}\u{7f} ")
  expect outcome("{idle}{budget}{idle}{storm}{idle}") == ["Bonn: It passed.", "Storm: It blew."]
  expect outcome(idle) == []
}

test "a text and a trailer may be empty" {
  expect outcome("<a001 1 i 0\r\nFlash\r\n[]>") == ["Flash: "]
}

test "a story with a blank keyword line may lose an LF" {
  expect outcome("<a001 1 i 1\r\n\r[x]>") == [": x"]
}

test "noise between stories is set aside, with its position" {
  pieces = split(encoded("{budget}#?!{storm}")).list()
  noise = Span { start: budget.size, end: budget.size + 3 }
  expect pieces.size == 3 and pieces[1] == Piece { span: noise, content: :damaged(:no_header) }
}

test "a capture may begin or end in the middle of a story" {
  expect outcome("{budget[30..]}{storm}{budget[..30]}")
    == ["no_header", "Storm: It blew.", "uncertain_end"]
}

test "a story with no STX is set aside" {
  expect outcome(budget.replace("[", "") + storm) == ["no_text_start", "Storm: It blew."]
}

test "a story whose header is garbled is set aside" {
  expect outcome(budget.replace("2 pol", "? pol") + storm) == ["no_header", "Storm: It blew."]
  expect outcome(budget.replace("2 pol", "9 pol") + storm) == ["bad_header", "Storm: It blew."]
}

test "two stories that look like one well-framed message aren't joined" {
  // They lost ETX, EOT, SOH and STX, then STX, ETX, EOT and SOH, and then EOT, SOH, STX and ETX.
  expect outcome("<a001 2 i 2\r\nA\r\n[One.a002 2 i 2\r\nB\r\nTwo.]>")
    == ["uncertain_end", "uncertain_start"]
  expect outcome("<a001 2 i 2\r\nA\r\nOne.a002 2 i 2\r\nB\r\n[Two.]>")
    == ["no_text_start", "uncertain_start"]
  expect outcome("<a001 2 i 2\r\nA\r\n[One.]a002 2 i 2\r\nB\r\nTwo.>")
    == ["A: One. -EOT", "no_text_start"]
}

test "a second STX or ETX gives away a story whose header is garbled" {
  expect outcome("<a001 2 i 2\r\nA\r\n[One.????\r\nB\r\n[Two.]>") == ["run_on"]
  expect outcome("<a001 2 i 2\r\nA\r\n[One.]????\r\nB\r\nTwo.]>") == ["run_on"]
}

test "an ETX in a header gives away a story that would get another's text" {
  expect outcome("<a001 1 i 1\r\nA One.]???? B\r\n[Two.]>") == ["run_on"]
  expect outcome("<a001 1 i 1 lead A One.]????\r\nB\r\n[Two.]>") == ["run_on"]
}

test "an agency's variation isn't joined to a story's trailer, text or header" {
  feed = each(
    "<a001 1 i 1\r\nA\r\n[One.]071045 jan 91a002 u i 1\r\nB\r\nKing dead.>",
    "<a001 1 i 1\r\nA\r\n[One.]071045 jan 91a002 u i 1BKing dead.>",
    "<a001 1 i 1\r\nA\r\n[One.\r\na002 u pol 4\r\nB\r\nTwo.]>",
    "<a001 1 i 1\r\nA\r\n[One.a002 u pol 4\r\nB\r\nTwo.071045 jan 91>",
    "<a001 1 i 1\r\nAOne.a002 u pol 4B\r\n[Two.]>",
  )
  expect outcome(feed + storm) == ["run_on", "Storm: It blew."]
}

test "an agency's variation with the story's own source isn't taken for prose" {
  text = each(
    "It passed todaya002 u pol 4 \r\nB\r\nTwo.",
    "It passed todaya002 u pol 4",
    "One.a002 u pol 4 lead\r\nB\r\nTwo.",
    "One.\r\n\u{c}a002 u pol 4 lead\r\nB\r\nTwo.",
    "One.\r\n071045 CEST jul 91a002 u pol 4 lead\r\nB\r\nTwo.",
  )
  expect outcome("<a001 1 i 1\r\nA\r\n[{text}]>{storm}") == ["run_on", "Storm: It blew."]
}

test "a header with the story's own source sets it aside, even between words" {
  expect outcome(
    "<a001 1 i 1\r\nA\r\n[It passed todaya002 u pol 4 lead\r\nB\r\nTwo.]>"
      + "<byn0003 1 i 1\r\nC\r\n[It passed. byn0004 2 sport 4 lead\r\nD\r\nFour.]>"
      + "<a005 2 pol 1\r\nE\r\n[Five.]071050 GMT jan 91>"
  ) == ["run_on", "run_on", "E: Five."]
}

test "prose with a header's shape and another source comes through, wherever it stands" {
  expect outcome(
    "<afp001 3 eco 4\r\nBourse\r\n[CAC40 a perdu 2% lundi.\r\n]071050 GMT jan 91>"
      + "<afp002 3 eco 6\r\nAirbus\r\n[Hier, l'A320 a fait 12\r\nvols.\r\n]071050 GMT jan 91>"
      + "<ap003 4 i 7\r\nClimate\r\n[Talks ended.\r\nCOP28 a further 40 nations signed.\r\n]"
      + "071050 GMT jan 91>"
  )
    == [
      "Bourse: CAC40 a perdu 2% lundi.",
      "Airbus: Hier, l'A320 a fait 12\r\nvols.",
      "Climate: Talks ended.\r\nCOP28 a further 40 nations signed.",
    ]

  text = "It sold the A320 a record 12 times."
  expect outcome(budget.replace("It passed.", text)) == ["Bonn: {text}"]
}

test "a source is the story's own only in the same case" {
  rest = "3 eco 5\r\nAirbus\r\n[Hier, l'A320 a fait 12 vols.]071050 GMT jan 91>"
  expect outcome("<a001 {rest}<A002 {rest}") == ["Airbus: Hier, l'A320 a fait 12 vols.", "run_on"]
}

test "a trailer can't be longer than the format allows" {
  opening = "<a001 2 i 2\r\nA\r\n[One.]071045 GMT jan 91 "
  expect outcome("{opening}{"N".repeat(32)}\r\n>") == ["A: One."]
  expect outcome("{opening}{"N".repeat(33)}\r\n>") == ["run_on"]
}

test "a story that quotes a whole header is set aside, but a message number is harmless" {
  expect outcome(budget.replace("It passed.", "Kill byn0170 2 pol 80 at once.") + storm)
    == ["uncertain_end", "uncertain_start", "Storm: It blew."]
  expect outcome(budget.replace("It passed.", "Kill byn0170.")) == ["Bonn: Kill byn0170."]
}

test "a time stamp gives away a story whose header is garbled" {
  expect outcome("<a001 2 i 2\r\nA\r\n[One.071045 jan 91????\r\nB\r\nTwo.]>") == ["run_on"]
  expect outcome("<a001 2 i 2\r\nA One.071045 jan 91???? B\r\n[Two.]>") == ["run_on"]
}

test "a kill or an embargo may cite a time stamp" {
  expect outcome(
    "<byn0179 1 pol 10\r\nKILL\r\n[Kill byn0178 of 071045 GMT jan 91. It is wrong.\r\n]"
      + "071050 GMT jan 91>"
      + "<byn0180 3 pol 2 Embargo until 071200 GMT jan 91\r\nBonn\r\n[It passed.\r\n]"
      + "071050 GMT jan 91>"
      + "<byn0181 4 eco 5\r\nTrade\r\n[Turnover was 120000 May 2026.]071050 GMT jan 91>"
  )
    == [
      "KILL: Kill byn0178 of 071045 GMT jan 91. It is wrong.",
      "Bonn: It passed.",
      "Trade: Turnover was 120000 May 2026.",
    ]
}

test "a stamp counts after one that's prose, and in a story that lost its ETX" {
  expect outcome(
    "<a001 1 i 1\r\nA\r\n[One.071045 GMT jan 91ap002 u pol 4\r\nB\r\nTwo.]071050 GMT jan 91>"
      + "<a003 1 i 6\r\nC\r\n[Hold until 071200 GMT jan 91.\r\n"
      + "  071046 GMT jan 91a#04 1 i 1\r\nD\r\nFour.]071050 GMT jan 91>"
      + "<a005 1 i 7\r\nKILL\r\n[Kill a001 of 071045 GMT jan 91. Wrong.\r\n071050 GMT jan 91>"
      + "<a006 1 i 5\r\nF\r\n[Flight MH370 3 Mar 2014 vanished.]071050 GMT jan 91>"
      + "<a007 2 pol 1\r\nG\r\n[Seven.]071050 GMT jan 91>"
  ) == ["run_on", "run_on", "run_on", "uncertain_end", "uncertain_start", "G: Seven."]
}

test "filler in a keyword line doesn't make a stamp prose, as a space does" {
  message = "<a001 2 i 2\r\nUntil 071200 jan 91\r\n[One.]>"
  expect outcome(message) == ["Until 071200 jan 91: One."]
  expect outcome(message.replace("Until ", "Until\u{0}")) == ["run_on"]
}

test "a text may end with a time stamp of its own" {
  expect outcome("<a001 2 i 2\r\nA\r\n[One. 071045 jan 91\r\n]>") == ["A: One. 071045 jan 91"]
}

test "stories are recovered if one control character is left between them" {
  (first, second) = (budget.replace("]", "").replace(">", ""), storm.replace("<", ""))
  expect outcome(first + storm) == ["Bonn: It passed. -ETX -EOT", "Storm: It blew."]
  expect outcome(first + ">" + second) == ["Bonn: It passed. -ETX", "Storm: It blew. -SOH"]
  expect outcome(budget.replace(">", "") + second)
    == ["Bonn: It passed. -EOT", "Storm: It blew. -SOH"]
  expect outcome(first + second) == ["uncertain_end", "uncertain_start"]
}

test "the first story needs no SOH, and the last needs no EOT" {
  expect outcome(budget.replace("<", "").replace(">", "")) == ["Bonn: It passed. -SOH -EOT"]
}

test "a story that lost its EOT doesn't take the start of the next one for its trailer" {
  first = budget.replace(">", "")
  expect outcome(first + "ap179 1 i") == ["run_on"]
  expect outcome(first + "reuter" + storm[3..]) == ["run_on", "uncertain_start"]
  expect outcome(first + " NNNN" + storm) == ["Bonn: It passed. -EOT", "Storm: It blew."]
}

test "without ETX, a text needs both a time stamp and a control character after it" {
  expect outcome("<a001 2 i 2\r\nA\r\n[One.>{storm}") == ["uncertain_end", "Storm: It blew."]
  expect outcome("<a001 2 i 2\r\nA\r\n[One.071045 jan 91") == ["uncertain_end"]
}

test "a story that may run on says so, even with a digit before its stamp" {
  text = each("2-1071045 jan 91 and more", "a002 u pol 4 2-1071045 jan 91")
  expect outcome("<a001 2 i 2\r\nA\r\n[{text}>") == ["run_on"]
}

test "a header that's quoted in a header doesn't take over its story" {
  quoting = "byn0179 1 pol 2 re byn0178 5 spo 195\r\nBonn\r\n[It failed.]>"
  expect outcome("<{quoting}") == ["no_text_start", "uncertain_start"]
  expect outcome("<a001 2 i 2\r\nA\r\n[One.]{quoting}")
    == ["A: One. -EOT", "no_text_start", "uncertain_start"]
}

test "the damage that README.md says goes unnoticed is read as it says" {
  expect outcome("<a001 1 i 1\r\nA\r\n[One.b002 u pol 4\r\nB\r\nTwo.]>")
    == ["A: One.b002 u pol 4\r\nB\r\nTwo."]
  expect outcome("<a001 1 i 1\r\nA\r\n[One.]071045 jan 91????\r\nB\r\nTwo.>") == ["A: One."]
  expect outcome("<a001 1 i 1\r\nABy our staff\r\n[One.]>") == ["ABy our staff: One."]
  expect outcome("<a001 1 i 1\r\rBy our staff\r\n[One.]>") == ["By our staff: One."]
  expect outcome("<a001 1 i 1 leadBonn\r\n\u{7}[One.]>") == ["\u{7}: One."]
  expect outcome("<a001 1 i 1\r\nA\r\n[Hold until 071200 jan 91>") == ["A: Hold until -ETX"]
  expect outcome("<a001 1 i 1\r\nA\r\n[Exports 3.120000 May 26>") == ["A: Exports 3. -ETX"]
}

test "a header with no SOH is uncertain after noise, or where its source runs into other letters" {
  expect outcome("{budget}?{storm[1..]}") == ["Bonn: It passed.", "no_header", "uncertain_start"]
  expect outcome("{budget.replace(">", " NNNN")}{storm[1..]}") == ["run_on", "uncertain_start"]
}

test "a carrier's signals are passed over in any gap, with any filler" {
  idle = each("", "\r\n", "\u{16}\u{0}\u{7f}\t ")
  gap = idle + each("NNNN", "ZCZC", "ZCZC WLA123", "NNNN{idle}ZCZC", "NNNN{idle}ZCZCWLA123") + idle
  expect outcome("{gap}{budget}{gap}{storm}{gap}")
    == ["signals", "Bonn: It passed.", "signals", "Storm: It blew.", "signals"]
  expect outcome(gap) == ["signals"]
}

test "routing needs no form" {
  routing = each(
    "0457 pp bonn/zürich",
    "WLA123\r\n071045 GMT jan 91\r\nvia relay two",
    "WLA123\r\nNNNN\r\nZCZC WLA124",
    "\u{7}\u{1b}?",
    "re byn0178",
  )
  expect outcome("ZCZC {routing}\r\n{storm}") == ["signals", "Storm: It blew."]
}

test "any other gap is set aside" {
  gap = each(
    "nnnn",
    "NNN",
    "NNNNN",
    "NNNN NNNN",
    "NN NN",
    "NNNN.",
    "zczc",
    "ZCZ WLA1",
    "?ZCZC",
    "NNNNNZCZC",
    "NNNN NNNN ZCZC",
    "NNNN QRM ZCZC",
    "NNNN>",
  )
  expect outcome("{budget}{gap}{storm}") == ["Bonn: It passed.", "no_header", "Storm: It blew."]
}

test "a message that lost its SOH isn't taken for routing" {
  (before, after) = ("{budget}NNNN ZCZC WLA2\r\n", "NNNN ZCZC WLA3\r\n{storm}")
  expect outcome("{before}a002 1 i 1\r\nA\r\n[One.]>{after}")
    == ["Bonn: It passed.", "no_header", "uncertain_start", "signals", "Storm: It blew."]
  expect outcome("{before}a002 1 i 1\r\nA\r\nOne.{after}")
    == ["Bonn: It passed.", "no_header", "uncertain_start", "Storm: It blew."]

  remains = each("a002 u pol 4\r\nA\r\nOne.", "????\r\nA\r\n[One.", "ne.]071045 jan 91")
  expect outcome("{before}{remains}{after}") == ["Bonn: It passed.", "no_header", "Storm: It blew."]
  expect outcome("{before}jan 91>{storm}") == ["Bonn: It passed.", "no_header", "Storm: It blew."]
}

test "a story that's recovered without its SOH isn't taken for routing" {
  expect outcome("ZCZC WLA1{each(">", "]", "]071045 jan 91")}{storm[1..]}")
    == ["no_header", "Storm: It blew. -SOH"]
}

test "the gaps that README.md says are misjudged are read as it says" {
  expect outcome("ZCZC WLA123 p bonn 12\r\n{storm}") == ["no_header", "Storm: It blew."]
  expect outcome("ZCZC WLA1\r\n????\r\nA\r\nOne.071045 jan 91\r\nNNNN\r\nZCZC WLA2\r\n{storm}")
    == ["signals", "Storm: It blew."]
  expect outcome("{budget}ZCZC WLA2\r\na002 1 i") == ["Bonn: It passed.", "signals"]
}
