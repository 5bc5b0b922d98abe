// Decides whether each piece of a stream is a story, or has to be set aside.
part recovery, intact, signal_proofs

import ./boundaries
import ./characters
import ./filler_spec
import ./header { Header }
import ./shape
import ./signals
import ./stamp
import ./variations
import ./wire { soh, stx, etx, eot }

// A run of the stream's bytes, counted from 0. It doesn't include `end`.
pub data Span { start: Size, end: Size } where start <= end

pub fn Span.size(self) -> Size { @end - @start }

pub fn Span.of(self, stream: [u8]) -> [u8] {
  require @end <= stream.size

  stream[@start..@end]
}

// The control characters that a story can be recovered without. STX isn't one of them: if a line
// break is lost too, the first line of text looks just like the keywords.
pub table Mark | label: Str {
  soh          | "SOH"
  etx          | "ETX"
  eot          | "EOT"
}

pub data Story { header: Header, text: Span, trailer: Span, lost: List<Mark> }

pub fn Story.trailer_text(self, stream: [u8]) -> Text {
  require @trailer.end <= stream.size

  characters.decode(@trailer.of(stream).trim_chars(wire.filler))
}

pub table Damage  | explanation: Str {
  no_header       | "it doesn't begin with a header"
  uncertain_start | "nothing confirms that a story begins here"
  no_text_start   | "nothing marks where its text begins"
  bad_header      | "its header can't be read"
  uncertain_end   | "nothing confirms where its text ends"
  run_on          | "it may run on into another story"
}

pub type Content = story(Story) | damaged(Damage) | filler | signals
pub data Piece { span: Span, content: Content }

// Goes through a stream's pieces in order.
pub type Splitter { pub readonly stream: [u8], pub readonly position: Size }
  where position <= stream.size

pub fn split(stream: [u8]) -> Splitter {
  claim result.stream == stream and result.position == 0

  Splitter { stream, position: 0 }
}

pub Splitter is Iterator {
  fn next(edit self) -> Piece? {
    claim never panics
    claim terminates

    // Each piece begins where the last one ended, until the stream is used up.
    claim @stream == old @stream
    claim (result is none) == (old @position == @stream.size)
    claim if result is some(piece) {
      old @position == piece.span.start < piece.span.end == @position
        and piece == piece_at(@stream, piece.span.start)
    }

    if @position == @stream.size { return none }
    piece = piece_at(@stream, @position)
    @position = piece.span.end
    piece
  }
}

fn piece_at(stream: [u8], start: Size) -> Piece {
  require start < stream.size
  claim start == result.span.start < result.span.end <= stream.size

  // Only idle bytes are passed over as filler.
  claim if result.content is :filler { filler_spec.is_all_filler(stream, start, result.span.end) }

  // The only other bytes that are passed over are a carrier's signals.
  claim (result.content is :signals) == signals.is_carrier_gap(stream, start, result.span.end)

  // No piece is taken from two messages.
  claim boundaries.holds_one_message_at_most(stream, start, result.span.end)

  // The rest is about a story. Its header is the bytes before its STX, without any SOH.
  spec header_start = if stream[start] == soh { start + 1 } else { start }
  spec own_header = if result.content is :story(story) {
    stream[header_start..story.text.start - 1]
  } else {
    []
  }

  // Its parts are in order, and its framing is as it's marked.
  claim if result.content is :story(story) {
    start < story.text.start
      and story.text.end <= story.trailer.start
      and story.trailer.end <= result.span.end
      and is_unbroken_text(stream, story.text.start, story.text.end)
  }

  claim if result.content is :story(story) { is_framed_as_marked(stream, result.span, story) }

  // It begins with a standard header, so it has a message number, and its fields are its own.
  claim if result.content is :story(_) { opens_with_header(result.span.of(stream)) }
  claim if result.content is :story(story) { header.has_fields_of(own_header, story.header) }

  // It holds no message with an agency's own header.
  claim if result.content is :story(story) {
    (text, trailer) = (story.text.of(stream), story.trailer.of(stream))
    holds_no_agency_header(own_header, text, trailer, story.header.source.bytes)
  }

  // Even with no header that we'd recognize, another story can't follow a stamp that had no ETX
  // before it, or make a trailer too long. Only a story with its ETX may cite a stamp in prose.
  claim if result.content is :story(story) {
    end = if story.lost.has(:etx) { story.trailer.end } else { story.text.end }
    ends_at_any_stamp(stream[header_start..end], allows_prose: not story.lost.has(:etx))
      and story.trailer.of(stream).trim_chars(filler_spec.filler).size <= 50
  }

  // Its text doesn't end in the middle of a run of digits, which would change a figure.
  claim if result.content is :story(story) {
    not (stream[story.text.end - 1].is_digit() and stream[story.text.end].is_digit())
  }

  // With no SOH, it doesn't begin inside another message's header or text.
  claim if result.content is :story(story) and story.lost.has(:soh) {
    ends_outside_message(stream[..start])
  }

  // With no ETX, its text ends where a stamp begins.
  claim if result.content is :story(story) and story.lost.has(:etx) {
    stamp.starts_stamp(stream[story.text.start..story.trailer.end], story.text.size())
  }

  // With no EOT, and no SOH to show where it ends, its trailer can't hold part of the next.
  claim if result.content is :story(story) and story.lost.has(:eot) {
    stream.get(result.span.end) == soh or is_stamp_at_most(story.trailer.of(stream))
  }

  span = Span { start, end: boundaries.piece_end(stream, start) }
  if wire.is_filler(span.of(stream)) { return Piece { span, content: :filler } }
  if signals.is_signal_gap(stream, span.start, span.end) {
    return Piece { span, content: :signals }
  }

  story = read_story(stream, span) catch damage { return Piece { span, content: :damaged(damage) } }

  // These steps spare the proof a long search.
  proof shape.ends_before_stx(stream, header_start, story.text.start - 1, span.end)
  prove without_soh(span.of(stream)) == stream[header_start..span.end]
  Piece { span, content: :story(story) }
}

pub spec fn opens_with_header(bytes: [u8]) -> Bool {
  shape.is_shaped_like_header(without_soh(bytes), 0)
}

pub spec fn without_soh(bytes: [u8]) -> [u8] {
  if bytes.first() == soh { bytes[1..] } else { bytes }
}

// These bytes follow an STX, and have no framing character and no header among them.
spec fn is_unbroken_text(stream: [u8], start: Int, end: Int) -> Bool {
  0 < start <= end <= stream.size and stream[start - 1] == stx and every at in start..end {
    stream[at] is not 1..=4 and not shape.is_shaped_like_header(stream, at)
  }
}

// A message's own number comes before its header's first space. In the text, an agency's header
// counts only if it has the message's source.
spec fn holds_no_agency_header(own_header: [u8], text: [u8], trailer: [u8], source: [u8]) -> Bool {
  not variations.holds_header(own_header[own_header.find_or_end(' ')..])
    and not variations.holds_header_from(text, source)
    and not variations.holds_header(trailer)
}

// Only filler follows a stamp that counts.
spec fn ends_at_any_stamp(bytes: [u8], allows_prose: Bool) -> Bool {
  every start: Int, end: Int {
    if stamp.is_stamp(bytes, start, end)
        and not (allows_prose and stamp.is_in_prose(bytes, start)) {
      filler_spec.is_all_filler(bytes, end, bytes.size)
    }
  }
}

// Apart from filler at their ends, these bytes are a time stamp or nothing.
spec fn is_stamp_at_most(bytes: [u8]) -> Bool {
  sent = bytes.trim_chars(filler_spec.filler)
  sent.is_empty() or stamp.is_stamp(sent, 0, sent.size)
}

// Apart from filler, these bytes are empty, or end with EOT, or with ETX and a stamp at most.
spec fn ends_outside_message(bytes: [u8]) -> Bool {
  sent = bytes.trim_end_chars(filler_spec.filler)
  sent.is_empty()
    or sent.last() == eot
    or any at in 0..sent.size { sent[at] == etx and is_stamp_at_most(sent[at + 1..]) }
}

// Each framing character is in its place unless it's marked as lost, and none is anywhere else, be
// it in the header, the text or the trailer. The trailer has all that's left after the text.
spec fn is_framed_as_marked(stream: [u8], span: Span, story: Story) -> Bool {
  (text, trailer) = (story.text, story.trailer)
  span.start < text.start
    and text.end < span.end <= stream.size
    and story.lost.has(:soh) == (stream[span.start] != soh)
    and story.lost.has(:etx) == (stream[text.end] != etx)
    and story.lost.has(:eot) == (stream[span.end - 1] != eot)
    and trailer.start == (if story.lost.has(:etx) { text.end } else { text.end + 1 })
    and trailer.end == (if story.lost.has(:eot) { span.end } else { span.end - 1 })
    and every at in span.start..span.end {
      (if stream[at] == soh { at == span.start })
        and (stream[at] == stx) == (at == text.start - 1)
        and (if stream[at] == etx { at == text.end })
        and (if stream[at] == eot { at == span.end - 1 })
    }
}
