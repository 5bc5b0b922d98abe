// These tests run the real main on a simulated machine.
import server/scenarios { CommandResult, run_command, start_command, write_file }
import ./end_to_end/command { with_tool }
import ./samples { budget, encoded, storm }

const budget_entry = """
  Story byn0178 (offset 0, 58 bytes)
  Priority: 2
  Category: pol
  Keywords: Bonn
  Words:    195
  Trailer:  071045 GMT jan 91

      It passed.


  """

test "a feed is read from a file or from standard input" with scenarios {
  with_tool(() => {
    write_file("feed", encoded(budget))
    expect run_command("feed") == CommandResult { stdout: budget_entry }
    expect run_command("", input: encoded(budget)) == CommandResult { stdout: budget_entry }
    expect run_command("-", input: encoded(budget)) == CommandResult { stdout: budget_entry }
    expect run_command("") == CommandResult {}
  })
}

test "damage goes to standard error, and the exit code is 1" with scenarios {
  with_tool(() => {
    expect run_command("", input: encoded(budget + "?" + storm.replace("[", ""))) == CommandResult {
      exit_code: 1,
      stdout: budget_entry,
      stderr: """
        wiresplit: set aside a fragment (offset 58, 1 byte): it doesn't begin with a header
        wiresplit: set aside ap179 1 i 4 (offset 59, 51 bytes): nothing marks where its text begins

        """,
    }
  })
}

test "a recovered story says what it lost, and isn't an error" with scenarios {
  entry = budget_entry.replace("58 bytes", "56 bytes").replace("91\n", "91\nLost:     SOH, ETX\n")
  with_tool(() => {
    expect run_command("", input: encoded(budget[1..].replace("]", "")))
      == CommandResult { stdout: entry }
  })
}

test "Latin-1 is converted, and a terminal's controls are disarmed" with scenarios {
  feed = concat([encoded("<a001 3 i 1 lead\u{1b}\r\nZ"), [0xfc], encoded("rich\r\n[\u{7}Grüezi]>")])
  with_tool(() => {
    expect run_command("", input: feed).stdout == """
      Story a001 (offset 0, 38 bytes)
      Priority: 3
      Category: i
      Keywords: Zürich
      Words:    1
      Info:     lead␛

          ␇Grüezi


      """
  })
}

test "the listing shows long fields whole" with scenarios {
  information = "second lead, updates with the vote count and the reaction of the opposition"
  keywords = "Bonn-Budget-Parliament-Coalition-Opposition-Taxes-Pensions-Defence-Unification-Vote"
  feed = "<byn0183 2 pol 1234 {information}\r\n{keywords}\r\n[It passed.\r\n]071050 GMT jan 91>"
  with_tool(() => {
    expect run_command("", input: encoded(feed)) == CommandResult {
      stdout: """
        Story byn0183 (offset 0, 214 bytes)
        Priority: 2
        Category: pol
        Keywords: {keywords}
        Words:    1234
        Info:     {information}
        Trailer:  071050 GMT jan 91

            It passed.


        """,
    }
  })
}

test "--json writes each story on a line, with its text exactly as it arrived" with scenarios {
  with_tool(() => {
    expect run_command("--json", input: encoded(budget + storm[1..])) == CommandResult {
      stdout: `{"offset":0,"length":58,"source":"byn","number":"0178","priority":2,"category":"pol",`
        + `"keywords":"Bonn","word_count":195,"information":"","trailer":"071045 GMT jan 91",`
        + `"lost":[],"text":"It passed.\r\n"}`
        + "\n"
        + `{"offset":58,"length":51,"source":"ap","number":"179","priority":1,"category":"i",`
        + `"keywords":"Storm","word_count":4,"information":"urgent","trailer":"071046 jan 91",`
        + `"lost":["SOH"],"text":"It blew."}`
        + "\n",
    }
  })
}

test "--damaged writes the fragments, and no story" with scenarios {
  feed = encoded(budget + "<a001 1 i 2\r\nFlash\r\n[It fe")
  summary = "a001 1 i 2 (offset 58, 26 bytes): nothing confirms where its text ends"
  with_tool(() => {
    expect run_command("--damaged", input: feed) == CommandResult {
      exit_code: 1,
      stdout: "DAMAGED, DO NOT PUBLISH: {summary}\n\n    ␁a001 1 i 2\n    Flash\n    ␂It fe\n\n",
      stderr: "wiresplit: set aside {summary}\n",
    }

    expect run_command("--damaged --json", input: feed).stdout
      == `{"offset":58,"length":26,"damage":"uncertain_end",`
        + `"content":"\u0001a001 1 i 2\r\nFlash\r\n\u0002It fe"}`
        + "\n"
  })
}

test "--damaged shows all of a long fragment" with scenarios {
  lines = List.filled_by(10, index => {
    "Line {index + 1} of the report says that the budget passed by a wide margin."
  }) + ["This is the last line."]

  feed = encoded("<byn0182 2 pol 145\r\nBonn\r\n{lines.join("\r\n")}\r\n]071050 GMT jan 91>")
  with_tool(() => {
    json = run_command("--damaged --json", input: feed)
    expect json.exit_code == 1
    expect json.stdout
      == `{"offset":0,"length":750,"damage":"no_text_start",`
        + `"content":"\u0001byn0182 2 pol 145\r\nBonn\r\n`
        + lines.join(`\r\n`)
        + `\r\n\u0003071050 GMT jan 91\u0004"}`
        + "\n"

    listed = run_command("--damaged", input: feed)
    expect listed.exit_code == 1
    expect listed.stdout == """
      DAMAGED, DO NOT PUBLISH: byn0182 2 pol 145 (offset 0, 750 bytes): nothing marks where its text begins

          ␁byn0182 2 pol 145
          Bonn
          {lines.join("\n    ")}
          ␃071050 GMT jan 91␄


      """
  })
}

test "no bytes in a feed can pose as another entry" (noise: List<u8>, as_json: Bool) {
  options = Options { file: none, json: as_json, damaged: each(false, true), missing: false }
  stream = concat([encoded("<a001 1 i 2\r\nA\r\n["), noise, encoded("\nStory x\r]>"), noise])
  for piece in stories.split(stream) {
    text = entry(stream, piece, options) else continue
    if as_json {
      expect text.lines().size == 1
    } else {
      (_, some(body)) = text.cut_text("\n\n") else panic("a blank line follows the heading")
      expect body.split('\n').all(line => line.is_empty() or line.starts_with("    "))
      expect text.chars.all(char => char is '\n' | '\t' or not char.is_unsafe_to_print())
    }
  }
}

test "no character in any part of a story can start a line or act on a terminal" {
  char =
    each("\u{8}", "\u{b}", "\u{c}", "\u{1b}", "\u{7f}", "\u{85}", "\u{9b}", "\u{2028}", "\u{202e}")
  pose = "a{char}Story x"
  stream = encoded("<a001 1 i 2 {pose}\r\n{pose}\r\n[{pose}]{pose}\nStory y\rStory z>")
  [piece] = stories.split(stream).list() else panic("the feed is one message")
  options = Options { file: none, json: false, damaged: false, missing: false }
  text = entry(stream, piece, options) else panic("the message is a story")

  expect text.lines().map(line => line.cut(' ').0).join(",")
    == "Story,Priority:,Category:,Keywords:,Words:,Info:,Trailer:,,,"
  expect text.chars.all(shown => shown == '\n' or not shown.is_unsafe_to_print())
  expect entry(stream, piece, Options { ..options, json: true })?.lines().size == 1
}

test "a missing file or an unknown option exits with 2" with scenarios {
  with_tool(() => {
    expect run_command("x")
      == CommandResult { exit_code: 2, stderr: "wiresplit: \"x\": no such file or folder\n" }
    expect run_command("--nope").exit_code == 2
    expect run_command("--help").stdout.contains("usage")
  })
}

test "a reader that goes away ends the tool with 141" with scenarios {
  with_tool(() => {
    write_file("feed", encoded(budget))
    process = start_command("feed")
    process.close_output()
    expect process.wait_for_exit(1m) == 141
  })
}

// Each character here stands for the byte with its number, so "Ã¼" is the UTF-8 of "ü".
fn raw(feed: Str) -> List<u8> {
  encoded(feed).utf8_lossy().char_list().map(char => u8(Int(char)))
}

test "stray bytes garble the UTF-8 around them only if they aren't outnumbered" with scenarios {
  (sent, shown) = each(
    ("ZÃ¼rich, GenÃ¨ve, cafÃ", "Zürich, Genève, cafÃ"),
    ("ZÃ¼rich cafÃ", "ZÃ¼rich cafÃ"),
    ("SANTÉ\u{a0}: décès", "SANTÉ\u{a0}: décès"),
  )

  options = each("", "--json")
  with_tool(() => {
    whole = raw("<a001 3 pol 1 {sent}\r\n{sent}\r\n[{sent}]{sent}>")
    written = run_command(options, input: whole)
    expect written.exit_code == 0 and written.stdout.count(shown) == 4

    set_aside = run_command("--damaged {options}", input: raw("<a001 3 pol 1\r\nK\r\n[{sent}"))
    expect set_aside.exit_code == 1 and set_aside.stdout.count(shown) == 1
  })
}
