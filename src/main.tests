// The command's input and exit codes, and the safety of its entries. The tests of what it writes
// for each kind of feed are in end_to_end/.
import server/scenarios { CommandResult, run_command, start_command, write_file }
import ./end_to_end/command { run, with_tool }
import ./samples { budget, budget_entry, encoded, storm, story }

test "a feed is read from a file or from standard input" with scenarios {
  with_tool(() => {
    write_file("feed", encoded(budget))
    expect run_command("feed") == CommandResult { stdout: budget_entry }
    expect run_command("", input: encoded(budget)) == CommandResult { stdout: budget_entry }
    expect run_command("-", input: encoded(budget)) == CommandResult { stdout: budget_entry }
    expect run_command("") == CommandResult {}
  })
}

test "damage goes to standard error, and the exit code is 1" with scenarios {
  expect run("", budget + "?" + storm.replace("[", "")) == CommandResult {
    exit_code: 1,
    stdout: budget_entry,
    stderr: """
      wiresplit: set aside a fragment (offset 58, 1 byte): it doesn't begin with a header
      wiresplit: set aside ap179 1 i 4 (offset 59, 51 bytes): nothing marks where its text begins

      """,
  }
}

test "a missing file or an unknown option exits with 2" with scenarios {
  with_tool(() => {
    expect run_command("x")
      == CommandResult { exit_code: 2, stderr: "wiresplit: \"x\": no such file or folder\n" }
    expect run_command("--json absent", input: encoded(story("a001 3 pol")))
      == CommandResult { exit_code: 2, stderr: "wiresplit: \"absent\": no such file or folder\n" }
    expect run_command("--nope").exit_code == 2
    expect run_command("--help").stdout.contains("usage")
  })
}

test "a reader that goes away ends the tool with 141" with scenarios {
  with_tool(() => {
    write_file("feed", encoded(budget))
    process = start_command("feed")
    process.close_output()
    expect process.wait_for_exit(1m) == 141
  })
}

test "no bytes in a feed can pose as another entry" (noise: List<u8>, as_json: Bool) {
  options = Options { file: none, json: as_json, damaged: each(false, true), missing: false }
  stream = concat([encoded("<a001 1 i 2\r\nA\r\n["), noise, encoded("\nStory x\r]>"), noise])
  for piece in stories.split(stream) {
    text = entry(stream, piece, options) else continue
    if as_json {
      expect text.lines().size == 1
    } else {
      (_, some(body)) = text.cut_text("\n\n") else panic("a blank line follows the heading")
      expect body.split('\n').all(line => line.is_empty() or line.starts_with("    "))
      expect text.chars.all(char => char is '\n' | '\t' or not char.is_unsafe_to_print())
    }
  }
}

test "no character in any part of a story can start a line or act on a terminal" {
  char =
    each("\u{8}", "\u{b}", "\u{c}", "\u{1b}", "\u{7f}", "\u{85}", "\u{9b}", "\u{2028}", "\u{202e}")
  pose = "a{char}Story x"
  stream = encoded("<a001 1 i 2 {pose}\r\n{pose}\r\n[{pose}]{pose}\nStory y\rStory z>")
  [piece] = stories.split(stream).list() else panic("the feed is one message")
  options = Options { file: none, json: false, damaged: false, missing: false }
  text = entry(stream, piece, options) else panic("the message is a story")

  expect text.lines().map(line => line.cut(' ').0).join(",")
    == "Story,Priority:,Category:,Keywords:,Words:,Info:,Trailer:,,,"
  expect text.chars.all(shown => shown == '\n' or not shown.is_unsafe_to_print())
  expect entry(stream, piece, Options { ..options, json: true })?.lines().size == 1
}
