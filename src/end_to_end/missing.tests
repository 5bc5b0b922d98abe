// The list of messages to ask for again.
import server/scenarios { CommandResult }
import /src/samples { carried, fragment, message, story }
import ./command { run }

// A story for each of these message numbers.
fn stories_numbered(numbers: Str) -> Text {
  numbers.words().map(number => story("{number} 3 pol")).join("")
}

// Whatever is listed, standard error has to be as it is without --missing.
fn expect_missing(options: Str, messages: [Text], exit_code: u8, stdout: Str) {
  feed = messages.join("")
  stderr = run("", feed).stderr
  expect run("--missing {options}", feed) == CommandResult { exit_code, stdout, stderr }
}

test "--missing lists what wasn't seen and what's damaged, round by round" with scenarios {
  feed = [
    story("byn0178 3 pol"),
    fragment("byn0182 1 pol"),
    stories_numbered("byn0183 byn0001 byn0003"),
  ]

  expect_missing("", feed, 1, """
    byn0179-byn0181 (round 1): not seen
    byn0182 (round 1): damaged, priority 1, pol, offset 46
    byn0002 (round 2): not seen

    """)
}

test "--missing --json keeps each series apart, and counts recovered stories" with scenarios {
  feed = [
    stories_numbered("byn0178 a007 A008 a0008"),
    fragment("byn0182 1 pol"),
    story("a009 3 pol").replace("]", ""),
    story("a004 3 pol"),
    story("byn0180 3 pol").replace("<", ""),
  ]

  lines = [
    `{"source":"byn","round":1,"first":"0179","last":"0179","status":"not_seen"}`,
    `{"source":"byn","round":1,"first":"0181","last":"0181","status":"not_seen"}`,
    `{"source":"byn","round":1,"first":"0182","last":"0182","status":"damaged",`
      + `"priority":1,"category":"pol","offset":176}`,
    `{"source":"a","round":1,"first":"005","last":"006","status":"not_seen"}`,
    `{"source":"a","round":1,"first":"008","last":"008","status":"not_seen"}`,
  ]

  expect_missing("--json", feed, 1, lines.join("\n") + "\n")
}

test "--missing reports replaced fragments, but lists nothing and exits with 0" with scenarios {
  feed = [
    story("a001 3 pol"),
    fragment("a002 3 pol"),
    story("a004 3 pol"),
    story("a002 3 pol").replace("]", ""),
    story("a003 3 pol"),
    fragment("a001 3 pol"),
  ]

  expect_missing("", feed, 0, "")
}

test "--missing gives the first fragment that no story matches" with scenarios {
  feed = [
    fragment("a010 3 pol"),
    fragment("a010 2 eco"),
    fragment("a010 1 pol"),
    story("a010 3 pol"),
    fragment("a011 7 pol"),
    fragment("a012 3 POL"),
    story("a012 3 pol"),
    fragment("a013 3 pol").replace("<", ""),
    story("a014 3 pol"),
  ]

  expect_missing("", feed, 1, """
    a010 (round 1): damaged, priority 2, eco, offset 42
    a011 (round 1): damaged, priority 7, pol, offset 169
    a012 (round 1): damaged, priority 3, POL, offset 211
    a013 (round 1): not seen

    """)
}

test "--missing follows a series whose digits run out" with scenarios {
  feed = [
    story("a995 3 pol"),
    fragment("a996 3 pol"),
    stories_numbered("a002 a996 a998 a003 b9980 b0000 b0001 c979 c001"),
  ]

  expect_missing("", feed, 1, """
    a997 (round 1): not seen
    a999 (round 1): not seen
    a001 (round 2): not seen
    b9981-b9999 (round 1): not seen

    """)
}

test "--missing places the numbers at the edge of each rule" with scenarios {
  feed = [stories_numbered("a121 a020 b120 b020 c122 c021 d300 d001 d200 d199")]
  expect_missing("", feed, 1, """
    a001-a019 (round 2): not seen
    b021-b119 (round 1): not seen
    c022-c121 (round 1): not seen
    d201-d299 (round 1): not seen
    d002-d198 (round 2): not seen

    """)
}

test "--missing keeps to its rules where README.md says that they mislead" with scenarios {
  feed = [stories_numbered("a300 a001 a250 b300 b005 b301 c300 c001 c150")]
  expect_missing("", feed, 1, """
    a251-a299 (round 1): not seen
    b001-b004 (round 2): not seen
    c002-c149 (round 2): not seen

    """)
}

test "--missing asks for a cut figure and a third line, but for no sound header" with scenarios {
  feed = [
    "<a001 3 pol 1\r\nK\r\n[Exports 3120000 May 26>",
    message("a002 1 pol 3 \r\r"),
    message("a003 3 pol 1\r\rBy Jane Doe\r"),
    message("a004 3 pol 1\r\nBonn\r\n\u{0}"),
  ]

  expect_missing("", feed, 1, """
    a001 (round 1): damaged, priority 3, pol, offset 0
    a003 (round 1): damaged, priority 3, pol, offset 83

    """)
}

test "--missing exits with 1 for a fragment that has no number, but not for filler" with scenarios {
  intact = stories_numbered("a001 a002")
  (rest, exit_code) = each((fragment("a003 3 pol").replace("<", ""), u8(1)), ("\r\n", u8(0)))
  expect_missing("--json", [intact, rest], exit_code, "")
}

test "--missing exits with 1 for a last message that lost its SOH after ZCZC" with scenarios {
  feed = [carried(story("a001 3 pol")), carried(story("a002 3 pol").replace("<", ""))]
  expect_missing("", feed, 1, "")
}

test "--missing lists nothing for an empty feed" with scenarios { expect_missing("", [], 0, "") }

test "--missing with --damaged is a wrong option" with scenarios {
  refused = run("--missing --damaged", fragment("a001 3 pol"))
  expect refused.exit_code == 2 and refused.stdout == ""
  expect refused.stderr.contains("--missing and --damaged can't be used together")
}
