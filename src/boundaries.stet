// Cuts a stream into pieces, at every sign that one message ends or another begins. It errs toward
// cutting: a needless cut sets a story aside, but a missed one could join two.
import ./shape
import ./wire { soh, eot }

// Whether a header's first letter is here, with no SOH before it. The second and third letters of a
// source also look like the start of a header, so they're left out.
fn is_bare_header(stream: [u8], at: Size) -> Bool {
  require 0 < at < stream.size

  shape.starts_at(stream, at) and stream[at - 1] != soh and not shape.starts_at(stream, at - 1)
}

fn is_boundary(stream: [u8], at: Size) -> Bool {
  require 0 < at < stream.size

  stream[at] == soh or stream[at - 1] == eot or is_bare_header(stream, at)
}

// Returns where the piece that begins at `start` ends.
pub fn piece_end(stream: [u8], start: Size) -> Size {
  require start < stream.size
  claim start < result <= stream.size
  claim holds_one_message_at_most(stream, start, result)

  // It's only cut for a reason.
  claim result == stream.size
    or stream[result] == soh
    or stream[result - 1] == eot
    or (shape.is_shaped_like_header(stream, result)
      and stream[result - 1] != soh
      and not shape.is_shaped_like_header(stream, result - 1))

  var end = start + 1
  while end < stream.size and not is_boundary(stream, end) { end += 1 }

  end
}

// No message ends before the last of these bytes, and none begins after the first, whether or not
// it still has its control characters.
pub spec fn holds_one_message_at_most(stream: [u8], start: Int, end: Int) -> Bool {
  0 <= start < end <= stream.size and every at in start + 1..end {
    stream[at] != soh
      and stream[at - 1] != eot
      and if shape.is_shaped_like_header(stream, at) { is_in_first_source(stream, start, at) }
  }
}

// Nothing but SOH and letters leads up to `at`, so a header there is the piece's own.
spec fn is_in_first_source(stream: [u8], start: Int, at: Int) -> Bool {
  0 <= start <= at <= stream.size
    and every i in start..at { stream[i].is_letter() or (i == start and stream[i] == soh) }
}
