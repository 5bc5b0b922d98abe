// The proof that an intact message comes through. What it asks of the message is stated in bytes,
// and calls none of the code, so code that grew stricter would break the proof.
part of stories

// Where a message's four control characters are.
pub data Marks { soh: Size, stx: Size, etx: Size, eot: Size }

// The split of the whole feed has the message as a story, with its own fields and all of its text.
// Nothing is asked of the bytes before or after it. This is code, though nothing calls it, so that
// it can loop over the pieces from the feed's first byte, as the command does.
pub fn intact_story_comes_through(stream: [u8], at: Marks) -> Piece? {
  proved require is_intact(stream, at) and quotes_no_clue(stream, at)

  claim result is some(piece)
    and piece.span.start == at.soh
    and piece.span.end == at.eot + 1
    and piece.content is :story(story)
    and header.has_fields_of(stream[at.soh + 1..at.stx], story.header)
    and story.text.start == at.stx + 1
    and story.text.end == at.etx
    and story.lost.is_empty()

  for piece in split(stream) {
    invariant _rest.stream == stream and _rest.position <= at.soh

    if piece.span.start == at.soh {
      proof intact_piece_is_story(stream, at)
      return piece
    }
  }

  none
}

pub spec fn is_intact(stream: [u8], at: Marks) -> Bool {
  at.soh < at.stx < at.etx < at.eot < stream.size
    and stream[at.soh] == soh
    and stream[at.stx] == stx
    and stream[at.etx] == etx
    and stream[at.eot] == eot
    and (every i in at.soh + 1..at.eot { i == at.stx or i == at.etx or stream[i] is not 1..=4 })
    and header.is_well_formed(stream[at.soh + 1..at.stx])
    and at.eot - at.etx - 1 <= 50
}

// The message has no second header that counts, and doesn't go on after a stamp that counts.
pub spec fn quotes_no_clue(stream: [u8], at: Marks) -> Bool {
  require at.soh < at.stx < at.etx < at.eot < stream.size

  own_header = stream[at.soh + 1..at.stx]
  (text, trailer) = (stream[at.stx + 1..at.etx], stream[at.etx + 1..at.eot])
  boundaries.holds_one_message_at_most(stream, at.soh, at.eot + 1)
    and holds_no_agency_header(own_header, text, trailer, header.source_of(own_header))
    and ends_at_any_stamp(stream[at.soh + 1..at.etx], allows_prose: true)
}

proof fn intact_piece_is_story(stream: [u8], at: Marks) {
  require is_intact(stream, at) and quotes_no_clue(stream, at)

  claim piece_at(stream, at.soh).span.end == at.eot + 1
  claim piece_at(stream, at.soh).content is :story(story)
    and story.text.start == at.stx + 1
    and story.text.end == at.etx
    and story.lost.is_empty()

  prove shape.is_shaped_like_header(stream, at.soh + 1)
  prove boundaries.piece_end(stream, at.soh) == at.eot + 1
  prove find_mark(stream, stx, at.stx + 1, at.eot) is none
  prove can_be_one_header(stream[at.soh + 1..at.stx])
  prove not continues_after_stamp(stream[at.soh + 1..at.etx], has_etx: true)
  prove can_be_trailer(stream[at.etx + 1..at.eot])
}

// The proof above would also pass if no message could meet its conditions. This one does, though it
// has the shape of an agency's header at the start of a line, and goes on after a stamp.
pub proof fn some_message_is_intact(stream: [u8]) {
  require stream == "\u{1}a001 1 i 1\r\nA\r\n\u{2}G20 a b 1 071045 jan 91.\u{3}\u{4}".bytes

  spec at = Marks { soh: 0, stx: 16, etx: 41, eot: 42 }
  claim is_intact(stream, at) and quotes_no_clue(stream, at)

  layout = header.Layout {
    number: 1,
    number_end: 4,
    category_end: 8,
    information: 10,
    information_end: 10,
    keywords: 12,
    keywords_end: 13,
    lines_end: 15,
  }

  prove header.has_layout(stream[1..16], layout)
}
