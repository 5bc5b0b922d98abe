// The proofs that a carrier's signals are passed over, and that a message isn't taken for them.
part of stories

// The split of the whole feed passes over all of the gap, whatever is before or after it. This is
// code, though nothing calls it, so that it can loop over the pieces as the command does.
pub fn carrier_gap_is_passed_over(stream: [u8], gap: Span) -> Piece? {
  proved require signals.is_carrier_gap(stream, gap.start, gap.end)
  claim result is some(piece) and piece.span == gap and piece.content is :signals

  for piece in split(stream) {
    invariant _rest.stream == stream and _rest.position <= gap.start

    if piece.span.start == gap.start {
      proof carrier_gap_is_one_piece(stream, gap)
      return piece
    }
  }

  none
}

// A message that still has its header, or any of its framing, never vanishes as routing.
pub proof fn no_message_is_passed_over(stream: [u8], start: Size, at: Size) {
  require start < stream.size

  spec piece = piece_at(stream, start)
  claim if piece.content is :signals and start <= at < piece.span.end {
    stream[at] is not 1..=4 and not shape.is_shaped_like_header(stream, at)
  }

  if piece.content is :signals and start <= at < piece.span.end {
    carrier_gap_has_no_header(stream, piece.span, at)
  }
}

proof fn carrier_gap_is_one_piece(stream: [u8], gap: Span) {
  require signals.is_carrier_gap(stream, gap.start, gap.end)
  claim piece_at(stream, gap.start).span == gap and piece_at(stream, gap.start).content is :signals

  end = boundaries.piece_end(stream, gap.start)
  if end < gap.end { carrier_gap_has_no_header(stream, gap, end) }
}

proof fn carrier_gap_has_no_header(stream: [u8], gap: Span, at: Size) {
  require signals.is_carrier_gap(stream, gap.start, gap.end) and gap.start <= at < gap.end
  claim not shape.is_shaped_like_header(stream, at)

  if shape.is_shaped_like_header(stream, at) {
    variations.standard_header_counts(gap.of(stream), at - gap.start)
  }
}
