// Which stories are recovered without a control character, and which are set aside.
import server/scenarios { CommandResult, run_command, write_file }
import /src/samples { encoded, message, story }
import ./command { StoryLine, expect_fragments, expect_stories, run, set_aside, with_tool }

test "one control character between two stories is enough to recover both" with scenarios {
  feed = "a001 1 pol 1\r\nA\r\n[One.\r\n071045 GMT jan 91"
    + "<a002 2 eco 1\r\nB\r\n[Two.\r\n071045 GMT jan 91>"
    + "a003 3 spo 1\r\nC\r\n[Three.]071045 GMT jan 91"
    + "a004 4 i 1\r\nD\r\n[Four.]071045 GMT jan 91"

  stdout = """
    Story a001 (offset 0, 41 bytes)
    Priority: 1
    Category: pol
    Keywords: A
    Words:    1
    Trailer:  071045 GMT jan 91
    Lost:     SOH, ETX, EOT

        One.

    Story a002 (offset 41, 43 bytes)
    Priority: 2
    Category: eco
    Keywords: B
    Words:    1
    Trailer:  071045 GMT jan 91
    Lost:     ETX

        Two.

    Story a003 (offset 84, 42 bytes)
    Priority: 3
    Category: spo
    Keywords: C
    Words:    1
    Trailer:  071045 GMT jan 91
    Lost:     SOH, EOT

        Three.

    Story a004 (offset 126, 39 bytes)
    Priority: 4
    Category: i
    Keywords: D
    Words:    1
    Trailer:  071045 GMT jan 91
    Lost:     SOH, EOT

        Four.


    """

  with_tool(() => {
    write_file("capture", encoded(feed))
    expect run_command("capture") == CommandResult { stdout }
  })
}

test "a story with no SOH may follow a stamp that ends within 50 bytes of an ETX" with scenarios {
  too_far = story("a004 3 pol").replace("<", "")
  feed = [
    story("a001 3 pol", trailer: " ".repeat(33) + "071045 GMT jan 91").replace(">", ""),
    story("a002 3 pol").replace("<", ""),
    story("a003 3 pol", trailer: " ".repeat(34) + "071045 GMT jan 91").replace(">", ""),
    too_far,
  ]

  lines = [
    StoryLine { offset: 0, length: 75, number: "001", lost: ["EOT"] },
    StoryLine { offset: 75, length: 42, number: "002", lost: ["SOH"] },
    StoryLine { offset: 117, length: 76, number: "003", lost: ["EOT"] },
  ]

  expect_stories(feed, lines, reports: 1)
  expect_fragments(feed, [set_aside(193, "uncertain_start", too_far)])
  expect run("--json", feed.join("")).stderr.contains("a004")
}

test "a story with no ETX is set aside if a digit stands just before its stamp" with scenarios {
  figure = "<a001 3 pol 1\r\nK\r\n[Exports 3120000 May 26>"
  score = "<a002 3 pol 1\r\nK\r\n[It ended 2-1071045 GMT jan 91"
  feed = [figure, score, story("a003 3 pol")]

  expect_fragments(feed, [
    set_aside(0, "uncertain_end", figure),
    set_aside(42, "uncertain_end", score),
  ])
}

test "a figure comes through if an ETX, a line break or a stop follows it" with scenarios {
  feed = [
    story("a001 3 pol", "Exports 3120000 May 26"),
    story("a002 3 pol", "It ended 2-1\r\n").replace("]", ""),
    story("a003 3 pol", "It ended 2-1.").replace("]", ""),
  ]

  expect_stories(feed, [
    StoryLine { offset: 0, length: 60, number: "001", text: "Exports 3120000 May 26" },
    StoryLine { offset: 60, length: 51, number: "002", lost: ["ETX"], text: "It ended 2-1\r\n" },
    StoryLine { offset: 111, length: 50, number: "003", lost: ["ETX"], text: "It ended 2-1." },
  ])
}

test "running on outranks a digit before the stamp, and a NUL isn't a space" with scenarios {
  more_after_stamp = "<a001 3 pol 1\r\nK\r\n[Won 2-1071045 GMT jan 91 and more>"
  header_in_text = "<a002 3 pol 1\r\nK\r\n[See a009 u pol 4 at 2-1071045 GMT jan 91>"
  stamp_after_nul = message("a003 3 pol 1\r\nUntil\u{0}071045 GMT jan 91\r\n")
  stamp_in_prose = message("a004 3 pol 1\r\nUntil 071045 GMT jan 91\r\n")
  fields_between_nuls = message("a005 3 pol 1\r\nb006\u{0}u\u{0}pol\u{0}4\r\n")
  feed = [more_after_stamp, header_in_text, stamp_after_nul, stamp_in_prose, fields_between_nuls]

  expect_fragments(feed, [
    set_aside(0, "run_on", more_after_stamp),
    set_aside(53, "run_on", header_in_text),
    set_aside(113, "run_on", stamp_after_nul),
  ])
}

test "a trailer may have 50 bytes, apart from the filler at its ends" with scenarios {
  longest = "071045 GMT jan 91 " + "X".repeat(32)
  too_long = story("a002 3 pol", trailer: longest + "X")
  feed = [story("a001 3 pol", trailer: "\r\n{longest}\r\n"), too_long, story("a003 3 pol")]

  lines = [
    StoryLine { offset: 0, length: 80, number: "001", trailer: longest },
    StoryLine { offset: 157, length: 43, number: "003" },
  ]

  expect_stories(feed, lines, reports: 1)
  expect_fragments(feed, [set_aside(80, "run_on", too_long)])
  expect run("--json", feed.join("")).stderr.contains("a002")
}

test "a story is cut at a header's shape in its trailer, as if it lost its EOT" with scenarios {
  feed = [
    story("a001 3 pol", trailer: "071045 GMT jan 91 MH370 3 Mar 2014"),
    story("a002 3 pol", trailer: "flight MH370 3 Mar 2014"),
    story("a003 3 pol"),
  ]

  lines = [
    StoryLine { offset: 0, length: 43, number: "001", lost: ["EOT"] },
    StoryLine { offset: 109, length: 43, number: "003" },
  ]

  expect_stories(feed, lines, reports: 3)
  expect run("--json", feed.join("")).stderr.contains("MH370")
}
