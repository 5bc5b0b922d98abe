// Which stories are recovered without a control character, and which are set aside.
import server/scenarios
import /src/samples { story }
import ./command { StoryLine, expect_fragments, expect_stories, set_aside }

test "a story with no ETX is set aside if a digit stands just before its stamp" with scenarios {
  figure = "<a001 3 pol 1\r\nK\r\n[Exports 3120000 May 26>"
  score = "<a002 3 pol 1\r\nK\r\n[It ended 2-1071045 GMT jan 91"
  feed = [figure, score, story("a003 3 pol")]

  expect_fragments(feed, [
    set_aside(0, "uncertain_end", figure),
    set_aside(42, "uncertain_end", score),
  ])
}

test "a figure comes through if an ETX, a line break or a stop follows it" with scenarios {
  feed = [
    story("a001 3 pol", "Exports 3120000 May 26"),
    story("a002 3 pol", "It ended 2-1\r\n").replace("]", ""),
    story("a003 3 pol", "It ended 2-1.").replace("]", ""),
  ]

  expect_stories(feed, [
    StoryLine { offset: 0, length: 60, number: "001", text: "Exports 3120000 May 26" },
    StoryLine { offset: 60, length: 51, number: "002", lost: ["ETX"], text: "It ended 2-1\r\n" },
    StoryLine { offset: 111, length: 50, number: "003", lost: ["ETX"], text: "It ended 2-1." },
  ])
}
