// The tests in this folder run the real main on a simulated machine, with a file for each subject.
// These are the helpers that they share.
import server/scenarios { CommandResult, run_command }
import /src/main
import /src/samples { encoded }

pub fn with_tool(scene: fn()) { scenarios.run(main.main, autostart: false, scene) }

// Runs the command with these bytes as its standard input.
pub fn run_bytes(options: Str, input: [u8]) -> CommandResult {
  var done = CommandResult {}
  with_tool(() => { done = run_command(options, input: input) })
  done
}

// The same for a feed in which < [ ] > stand for SOH, STX, ETX and EOT.
pub fn run(options: Str, feed: Str) -> CommandResult { run_bytes(options, encoded(feed)) }
