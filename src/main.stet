// wiresplit: splits a captured IPTC 7901 feed into stories.
import cli
import io
import ./listing
import ./stories

// Splits a captured IPTC 7901 feed into stories, and sets aside what's damaged.
data Options {
  file: cli.FileOrDash?,  // the feed, or standard input if there's none
}

Options is cli.Cli { file as "FILE" }

// Writes the stories, and reports each fragment on standard error. Returns whether there were any.
fn write_feed(stream: [u8], add: fn([u8]) fails io.Error) -> Bool {
  var has_damage = false
  for piece in stories.split(stream) {
    match piece.content {
      :story(story) => add(listing.story_entry(stream, piece.span, story))
      :damaged(damage) => {
        has_damage = true
        io.print_error("wiresplit: set aside {listing.damage_summary(stream, piece.span, damage)}")
      }
      :filler => {}
    }
  }

  has_damage
}

fn main() -> u8 {
  options = cli.read<Options>("wiresplit") catch e { return cli.report(e) }
  stream = io.reader_or_stdin(options.file?.path()).read_all() catch e {
    return io.report(2, "wiresplit: {e}")
  }

  var has_damage = false
  io.with_stdout(add => has_damage = write_feed(stream, add)) catch e {
    return io.report(3, "wiresplit: the output is incomplete: {e}")
  }

  if has_damage { 1 } else { 0 }
}
