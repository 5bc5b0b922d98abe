// wiresplit: splits a captured IPTC 7901 feed into stories.
must not panic

import cli
import io
import ./json_lines
import ./listing
import ./missing
import ./stories

// Splits a captured IPTC 7901 feed into stories, and sets aside what's damaged.
data Options {
  file: cli.FileOrDash?,  // the feed, or standard input if there's none
  json: Bool,             // write one JSON object on each line
  damaged: Bool,          // write the damaged fragments in place of the stories
  missing: Bool,          // write the messages to ask for again in place of the stories
} where not (missing and damaged), "--missing and --damaged can't be used together"

Options is cli.Cli { file as "FILE" }

// Returns what goes to standard output for this piece. That's either stories or fragments and never
// both, so that a fragment can't be published along with the stories.
fn entry(stream: [u8], piece: stories.Piece, options: Options) -> Text? {
  proved require piece.span.end <= stream.size
  proved require if piece.content is :story(story) {
    story.text.end <= story.trailer.end <= stream.size
  }

  claim terminates
  claim (result is not none)
    == if options.damaged { piece.content is :damaged(_) } else { piece.content is :story(_) }

  match piece.content {
    :story(_) if options.damaged => none
    :story(story) if options.json => json_lines.story_entry(stream, piece.span, story)
    :story(story) => listing.story_entry(stream, piece.span, story)
    :damaged(_) if not options.damaged => none
    :damaged(damage) if options.json => json_lines.fragment_entry(stream, piece.span, damage)
    :damaged(damage) => listing.fragment_entry(stream, piece.span, damage)
    :filler | :signals => none
  }
}

// Writes the output, and reports each fragment on standard error. Returns whether there were any.
fn write_feed(stream: [u8], options: Options, add: fn([u8]) fails io.Error) -> Bool {
  claim if succeeds { result == (io.print_error called) }

  var has_damage = false
  for piece in stories.split(stream) {
    if entry(stream, piece, options) is some(text) { add(text) }
    if piece.content is :damaged(damage) {
      has_damage = true
      report_fragment(stream, piece.span, damage)
    }
  }

  has_damage
}

// Writes the list of messages to ask for again, and reports each fragment on standard error.
// Returns whether anything is missing, which a fragment with no number may be.
fn write_missing(stream: [u8], options: Options, add: fn([u8]) fails io.Error) -> Bool {
  var tally = missing.Tally()
  for piece in stories.split(stream) {
    tally.add(stream, piece)
    if piece.content is :damaged(damage) { report_fragment(stream, piece.span, damage) }
  }

  var has_loss = false
  tally.each_loss((series, round, loss) => {
    has_loss = true
    if options.json {
      add(json_lines.loss_entry(series, round, loss))
    } else {
      add(listing.loss_entry(series, round, loss))
    }
  })

  has_loss or tally.has_unnumbered_fragment
}

fn report_fragment(stream: [u8], span: stories.Span, damage: stories.Damage) {
  proved require span.end <= stream.size

  io.print_error("wiresplit: set aside {listing.damage_summary(stream, span, damage)}")
}

// This is pub for the tests in end_to_end/.
pub fn main() -> u8 {
  options = cli.read<Options>("wiresplit") catch e { return cli.report(e) }
  stream = io.reader_or_stdin(options.file?.path()).read_all() catch e {
    return io.report(2, "wiresplit: {e}")
  }

  var is_incomplete = false
  io.with_stdout(add => {
    is_incomplete = if options.missing {
      write_missing(stream, options, add)
    } else {
      write_feed(stream, options, add)
    }
  }) catch e {
    return io.report(3, "wiresplit: the output is incomplete: {e}")
  }

  if is_incomplete { 1 } else { 0 }
}
