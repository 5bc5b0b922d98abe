// How stories and fragments are written, in the listing and in JSON.
import server/scenarios { CommandResult }
import /src/samples { budget, budget_entry, encoded, storm }
import ./command { expect_fragments, run, run_bytes, set_aside }

test "a recovered story says what it lost, and isn't an error" with scenarios {
  entry = budget_entry.replace("58 bytes", "56 bytes").replace("91\n", "91\nLost:     SOH, ETX\n")
  expect run("", budget[1..].replace("]", "")) == CommandResult { stdout: entry }
}

test "the listing indents each line however it ends, and leaves out empty fields" with scenarios {
  feed = "<a001 3 pol 4 lead\u{1b}\r\n\r\n[One\u{7}\r\r\n\r\n\tTwo\rStory a002\n]>"
    + "<a003 6 i 0\r\nEmpty\r\n[]>"

  expect run("-", feed) == CommandResult {
    stdout: """
      Story a001 (offset 0, 51 bytes)
      Priority: 3
      Category: pol
      Words:    4
      Info:     lead␛

          One␇

          \tTwo
          Story a002

      Story a003 (offset 51, 23 bytes)
      Priority: 6
      Category: i
      Keywords: Empty
      Words:    0


      """,
  }
}

test "the listing shows long fields whole" with scenarios {
  information = "second lead, updates with the vote count and the reaction of the opposition"
  keywords = "Bonn-Budget-Parliament-Coalition-Opposition-Taxes-Pensions-Defence-Unification-Vote"
  feed = "<byn0183 2 pol 1234 {information}\r\n{keywords}\r\n[It passed.\r\n]071050 GMT jan 91>"
  expect run("", feed) == CommandResult {
    stdout: """
      Story byn0183 (offset 0, 214 bytes)
      Priority: 2
      Category: pol
      Keywords: {keywords}
      Words:    1234
      Info:     {information}
      Trailer:  071050 GMT jan 91

          It passed.


      """,
  }
}

// This is about the form of the lines, so it writes them out.
test "--json writes each story on a line, with its text exactly as it arrived" with scenarios {
  expect run("--json", budget + storm[1..]) == CommandResult {
    stdout: `{"offset":0,"length":58,"source":"byn","number":"0178","priority":2,"category":"pol",`
      + `"keywords":"Bonn","word_count":195,"information":"","trailer":"071045 GMT jan 91",`
      + `"lost":[],"text":"It passed.\r\n"}`
      + "\n"
      + `{"offset":58,"length":51,"source":"ap","number":"179","priority":1,"category":"i",`
      + `"keywords":"Storm","word_count":4,"information":"urgent","trailer":"071046 jan 91",`
      + `"lost":["SOH"],"text":"It blew."}`
      + "\n",
  }
}

test "JSON keeps a control character, as an escape" with scenarios {
  expect run("--json", "<a001 3 pol 1\r\nBonn\u{0}Budget\r\n[]>").stdout
    .contains(`"keywords":"Bonn\u0000Budget",`)
}

test "--damaged writes the fragments, and no story" with scenarios {
  feed = budget + "<a001 1 i 2\r\nFlash\r\n[It fe"
  summary = "a001 1 i 2 (offset 58, 26 bytes): nothing confirms where its text ends"
  expect run("--damaged", feed) == CommandResult {
    exit_code: 1,
    stdout: "DAMAGED, DO NOT PUBLISH: {summary}\n\n    ␁a001 1 i 2\n    Flash\n    ␂It fe\n\n",
    stderr: "wiresplit: set aside {summary}\n",
  }

  expect run("--damaged --json", feed).stdout
    == `{"offset":58,"length":26,"damage":"uncertain_end",`
      + `"content":"\u0001a001 1 i 2\r\nFlash\r\n\u0002It fe"}`
      + "\n"
}

test "--damaged shows all of a long fragment" with scenarios {
  lines = List.filled_by(10, index => {
    "Line {index + 1} of the report says that the budget passed by a wide margin."
  }) + ["This is the last line."]

  feed = "<byn0182 2 pol 145\r\nBonn\r\n{lines.join("\r\n")}\r\n]071050 GMT jan 91>"
  expect_fragments([feed], [set_aside(0, "no_text_start", feed)])

  listed = run("--damaged", feed)
  expect listed.exit_code == 1
  expect listed.stdout == """
    DAMAGED, DO NOT PUBLISH: byn0182 2 pol 145 (offset 0, 750 bytes): nothing marks where its text begins

        ␁byn0182 2 pol 145
        Bonn
        {lines.join("\n    ")}
        ␃071050 GMT jan 91␄


    """
}

test "Latin-1 is converted, and a terminal's controls are disarmed" with scenarios {
  feed = concat([encoded("<a001 3 i 1 lead\u{1b}\r\nZ"), [0xfc], encoded("rich\r\n[\u{7}Grüezi]>")])
  expect run_bytes("", feed).stdout == """
    Story a001 (offset 0, 38 bytes)
    Priority: 3
    Category: i
    Keywords: Zürich
    Words:    1
    Info:     lead␛

        ␇Grüezi


    """
}

// Each character here stands for the byte with its number, so "Ã¼" is the UTF-8 of "ü".
fn raw(feed: Str) -> List<u8> {
  encoded(feed).utf8_lossy().char_list().map(char => u8(Int(char)))
}

test "stray bytes garble the UTF-8 around them only if they aren't outnumbered" with scenarios {
  (sent, shown) = each(
    ("ZÃ¼rich, GenÃ¨ve, cafÃ", "Zürich, Genève, cafÃ"),
    ("ZÃ¼rich cafÃ", "ZÃ¼rich cafÃ"),
    ("SANTÉ\u{a0}: décès", "SANTÉ\u{a0}: décès"),
  )

  options = each("", "--json")
  whole = run_bytes(options, raw("<a001 3 pol 1 {sent}\r\n{sent}\r\n[{sent}]{sent}>"))
  expect whole.exit_code == 0 and whole.stdout.count(shown) == 4

  cut_off = run_bytes("--damaged {options}", raw("<a001 3 pol 1\r\nK\r\n[{sent}"))
  expect cut_off.exit_code == 1 and cut_off.stdout.count(shown) == 1
}
