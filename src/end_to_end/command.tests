// The tests in this folder run the real main on a simulated machine, with a file for each subject.
// These are the helpers that they share.
import json { Json }
import server/scenarios { CommandResult, run_command }
import /src/main
import /src/samples { encoded }

pub fn with_tool(scene: fn()) { scenarios.run(main.main, autostart: false, scene) }

// Runs the command with these bytes as its standard input.
pub fn run_bytes(options: Str, input: [u8]) -> CommandResult {
  var done = CommandResult {}
  with_tool(() => { done = run_command(options, input: input) })
  done
}

// The same for a feed in which < [ ] > stand for SOH, STX, ETX and EOT.
pub fn run(options: Str, feed: Str) -> CommandResult { run_bytes(options, encoded(feed)) }

// A story as --json has to write it. The defaults are those of the samples' `story("a… 3 pol")`, so
// that a test names just the fields that it's about. This isn't the command's own record, and
// output.tests has a line of each kind written out.
pub data StoryLine is Json {
  offset: Int,
  length: Int,
  source: Text = "a",
  number: Text,
  priority: Int = 3,
  category: Text = "pol",
  keywords: Text = "K",
  word_count: Int = 1,
  information: Text = "",
  trailer: Text = "071045 GMT jan 91",
  lost: List<Text> = [],
  text: Text = "Text.",
}

// A fragment as --damaged --json has to write it.
pub data FragmentLine is Json { offset: Int, length: Int, damage: Text, content: Text }

// The line for all of `sent`, which is set aside at this offset.
pub fn set_aside(offset: Int, damage: Str, sent: Str) -> FragmentLine {
  FragmentLine { offset, length: sent.size, damage, content: encoded(sent).utf8_lossy() }
}

pub fn json_lines<T: Json>(lines: [T]) -> Text {
  lines.map(line => json.encode(line) + "\n").join("")
}

// Expects --json to write just these stories, and to report this many fragments.
pub fn expect_stories(messages: [Text], lines: [StoryLine], reports: Int = 0) {
  expect_lines(run("--json", messages.join("")), json_lines(lines), reports)
}

// Expects --damaged --json to write just these fragments, and to report each.
pub fn expect_fragments(messages: [Text], lines: [FragmentLine]) {
  expect_lines(run("--damaged --json", messages.join("")), json_lines(lines), lines.size)
}

fn expect_lines(done: CommandResult, stdout: Str, reports: Int) {
  expect done.stdout == stdout
  expect done.stderr.count("set aside") == reports and done.stderr.lines().size == reports
  expect done.exit_code == if reports == 0 { 0 } else { 1 }
}
