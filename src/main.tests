// These tests run the real main on a simulated machine.
import server/scenarios { CommandResult, run_command, start_command, write_file }
import ./samples { budget, encoded, storm }

const budget_entry = """
  Story byn0178 (offset 0, 58 bytes)
  Priority: 2
  Category: pol
  Keywords: Bonn
  Words:    195
  Trailer:  071045 GMT jan 91

      It passed.


  """

fn with_tool(scene: fn()) { scenarios.run(main, autostart: false, scene) }

test "a feed is read from a file or from standard input" with scenarios {
  with_tool(() => {
    write_file("feed", encoded(budget))
    expect run_command("feed") == CommandResult { stdout: budget_entry }
    expect run_command("", input: encoded(budget)) == CommandResult { stdout: budget_entry }
    expect run_command("-", input: encoded(budget)) == CommandResult { stdout: budget_entry }
    expect run_command("") == CommandResult {}
  })
}

test "damage goes to standard error, and the exit code is 1" with scenarios {
  with_tool(() => {
    expect run_command("", input: encoded(budget + "?" + storm.replace("[", ""))) == CommandResult {
      exit_code: 1,
      stdout: budget_entry,
      stderr: """
        wiresplit: set aside a fragment (offset 58, 1 byte): it doesn't begin with a header
        wiresplit: set aside ap179 1 i 4 (offset 59, 51 bytes): nothing marks where its text begins

        """,
    }
  })
}

test "a recovered story says what it lost, and isn't an error" with scenarios {
  entry = budget_entry.replace("58 bytes", "56 bytes").replace("91\n", "91\nLost:     SOH, ETX\n")
  with_tool(() => {
    expect run_command("", input: encoded(budget[1..].replace("]", "")))
      == CommandResult { stdout: entry }
  })
}

test "Latin-1 is converted, and a terminal's controls are disarmed" with scenarios {
  feed = concat([encoded("<a001 3 i 1 lead\u{1b}\r\nZ"), [0xfc], encoded("rich\r\n[\u{7}Grüezi]>")])
  with_tool(() => {
    expect run_command("", input: feed).stdout == """
      Story a001 (offset 0, 38 bytes)
      Priority: 3
      Category: i
      Keywords: Zürich
      Words:    1
      Info:     lead␛

          ␇Grüezi


      """
  })
}

test "a missing file or an unknown option exits with 2" with scenarios {
  with_tool(() => {
    expect run_command("x")
      == CommandResult { exit_code: 2, stderr: "wiresplit: \"x\": no such file or folder\n" }
    expect run_command("--nope").exit_code == 2
    expect run_command("--help").stdout.contains("usage")
  })
}

test "a reader that goes away ends the tool with 141" with scenarios {
  with_tool(() => {
    write_file("feed", encoded(budget))
    process = start_command("feed")
    process.close_output()
    expect process.wait_for_exit(1m) == 141
  })
}
