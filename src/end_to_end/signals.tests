// A carrier's signals between the messages.
import server/scenarios { CommandResult }
import /src/samples { carried, fragment, story }
import ./command { StoryLine, expect_fragments, expect_stories, run, set_aside }

// The listing's entry for a story that `story` made.
fn listed_story(number: Str, offset: Int) -> Text {
  "Story {number} (offset {offset}, 43 bytes)\nPriority: 3\nCategory: pol\nKeywords: K\n"
    + "Words:    1\nTrailer:  071045 GMT jan 91\n\n    Text.\n\n"
}

test "signals aren't reported, but offsets count them" with scenarios {
  expect run("", carried(story("a001 3 pol")) + carried(story("a002 3 pol")))
    == CommandResult { stdout: listed_story("a001", 13) + listed_story("a002", 77) }
  expect run("", "\r\nNNNN\r\nZCZC WLA123\r\n") == CommandResult {}
}

test "signals give --damaged and --missing nothing to write, and exit with 0" with scenarios {
  feed = "NNNN{story("a001 3 pol")}NNNNZCZC{story("a002 3 pol")}"
    + "\u{16}\u{0} ZCZC 0457 pp bonn/zürich\r\n"
    + "via relay two, desk copy, for all points north and east\r\n\r\n"
    + "{story("a003 3 pol")}\tNNNN\u{7f}\r\nZCZC WLA1"

  expect run(each("--damaged", "--missing") + each("", " --json"), feed) == CommandResult {}
}

test "a gap that's nearly a signal is still a fragment, with all of its bytes" with scenarios {
  gaps = [
    "nnnn",
    "NNN",
    "NNNNN",
    "NNNN NNNN",
    "\r\nNNNN\r\nQRM\r\nZCZC WLA128\r\n",
    "ZCZ WLA129\r\n",
    "\r\nNNNN\r\n",
  ]

  expect_fragments(gaps.map(gap => story("a001 3 pol") + gap), [
    set_aside(43, "no_header", "nnnn"),
    set_aside(90, "no_header", "NNN"),
    set_aside(136, "no_header", "NNNNN"),
    set_aside(184, "no_header", "NNNN NNNN"),
    set_aside(236, "no_header", "\r\nNNNN\r\nQRM\r\nZCZC WLA128\r\n"),
    set_aside(305, "no_header", "ZCZ WLA129\r\n"),
  ])
}

test "only the damaged message among signals is reported" with scenarios {
  damaged = fragment("a002 3 pol")
  feed = carried(story("a001 3 pol")) + carried(damaged)
  stdout = command.json_lines([set_aside(77, "no_text_start", damaged)])
  stderr = "wiresplit: set aside a002 3 pol 1 (offset 77, 42 bytes): "
    + "nothing marks where its text begins\n"

  expect run("--damaged --json", feed) == CommandResult { exit_code: 1, stdout, stderr }
  expect run("--missing", feed + carried(story("a002 3 pol"))) == CommandResult { stderr }
}

test "a message that lost its SOH is set aside, and so are the signals before it" with scenarios {
  feed = "ZCZC WLA123\r\n{story("a001 3 pol")}\r\nNNNN\r\n"
    + "ZCZC WLA124\r\n{story("a002 3 pol").replace("<", "")}\r\nNNNN\r\n"

  done = run("--damaged", feed)
  expect done.exit_code == 1 and done.stderr.count("set aside") == 2
  expect done.stdout == """
    DAMAGED, DO NOT PUBLISH: a fragment (offset 56, 21 bytes): it doesn't begin with a header


        NNNN
        ZCZC WLA124

    DAMAGED, DO NOT PUBLISH: a002 3 pol 1 (offset 77, 42 bytes): nothing confirms that a story begins here

        a002 3 pol 1
        K
        ␂Text.␃071045 GMT jan 91␄


    """
}

test "the signals' letters mean nothing in a header, a text or a trailer" with scenarios {
  text = "Telexes began with\r\nZCZC\r\nand ended with\r\nNNNN\r\n"
  without_eot = "<a001 3 pol 1\r\nZCZC\r\n[{text}]071045 GMT jan 91"
  feed = [carried(without_eot), carried(story("a002 3 pol"))]

  expect_stories(feed, [
    StoryLine {
      offset: 13,
      length: 109,
      number: "001",
      keywords: "ZCZC",
      trailer: "071045 GMT jan 91\r\nNNNN\r\nZCZC WLA123",
      lost: ["EOT"],
      text,
    },
    StoryLine { offset: 122, length: 43, number: "002" },
  ])
}
