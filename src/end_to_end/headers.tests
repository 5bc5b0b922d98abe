// Which line of a header has the keywords, when its line ends are odd or it has filler.
import server/scenarios
import /src/samples { message }
import ./command { StoryLine, expect_fragments, expect_stories, set_aside }

test "in a header with no LF, words after two CRs are on a third line" with scenarios {
  byline = message("a001 3 pol 1\r\rBy Jane Doe\r")
  without_lf = message("a002 3 pol 1\r\rK\r\r")
  sound = [
    message("a003 3 pol 1\rK\r"),
    message("a004 3 pol 1\r\rK\r\r\n"),
    message("a005 3 pol 1\r\r\nK\r\r\n"),
  ]

  expect_fragments([byline, without_lf] + sound, [
    set_aside(0, "bad_header", byline),
    set_aside(52, "bad_header", without_lf),
  ])
}

test "filler doesn't hide a lost line break or a third line" with scenarios {
  lost_break = message("a001 3 pol 1 leadBonn\r\n\u{0}")
  third_line = message("a002 3 pol 1\r\n\u{16}\r\nBy Jane Doe\r\n")
  without_lf = message("a003 3 pol 1\r\u{0}\rBy Jane Doe\r")
  feed = [lost_break, third_line, without_lf]

  expect_fragments(feed, [
    set_aside(0, "bad_header", lost_break),
    set_aside(50, "bad_header", third_line),
    set_aside(106, "bad_header", without_lf),
  ])
}

test "filler is dropped from the keywords' ends, and kept inside them" with scenarios {
  feed = [
    message("a001 3 pol 1 lead\r\nBonn\r\n\u{0}"),
    message("a002 3 pol 1\r\n\u{0}\u{0}Bonn\u{0}Budget\u{7f}\r\n\u{16}\u{16}"),
    message("a003 3 pol 1 lead\r\n\u{0}\r\n\u{0}"),
  ]

  expect_stories(feed, [
    StoryLine { offset: 0, length: 52, number: "001", information: "lead", keywords: "Bonn" },
    StoryLine { offset: 52, length: 58, number: "002", keywords: "Bonn\u{0}Budget" },
    StoryLine { offset: 110, length: 49, number: "003", information: "lead", keywords: "" },
  ])
}

test "white space after the word count isn't optional information" with scenarios {
  feed = [
    message("a001 1 pol 3 \r\r"),
    message("a002 1 pol 3  \t\r\r\n"),
    message("a003 1 pol 3 lead\r\r"),
    message("a004 1 pol 3 \r\n"),
  ]

  expect_stories(
    feed,
    [
      StoryLine { offset: 0, length: 41, number: "001", priority: 1, word_count: 3, keywords: "" },
      StoryLine { offset: 41, length: 44, number: "002", priority: 1, word_count: 3, keywords: "" },
    ],
    reports: 2,
  )
}
