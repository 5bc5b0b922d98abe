// Finds the message number of each story, and of each fragment whose number can be trusted.
import ./labels { Label, Series }
import ./shape
import ./stories { Piece }
import ./wire { soh }

// A story or a fragment that has a number.
pub data Arrival { label: Label, is_story: Bool, offset: Size }

// A fragment needs its SOH, since without that its source may have lost or gained a letter.
pub fn of_piece(stream: [u8], piece: Piece) -> (Series, Arrival)? {
  from stream
  require piece.span.end <= stream.size
  proved require if piece.content is :story(_) { stories.opens_with_header(piece.span.of(stream)) }

  spec own = stream[piece.span.start..piece.span.end]
  claim (result is not none) == match piece.content {
    :story(_) => true
    :damaged(_) => own.first() == soh and shape.is_shaped_like_header(own[1..], 0)
    :filler | :signals => false
  }

  claim if result is some((series, arrival)) {
    labels.opens_with_label(stories.without_soh(own), series, arrival.label)
      and labels.fits(arrival.label.number, series.digits)
      and arrival.is_story == (piece.content is :story(_))
      and arrival.offset == piece.span.start
  }

  bytes = piece.span.of(stream)
  opening = match piece.content {
    :story(_) => bytes.strip_prefix([soh]) else bytes
    :damaged(_) => try bytes.strip_prefix([soh])
    :filler | :signals => return none
  }

  (series, label) = try labels.identify(opening)
  (series, Arrival { label, is_story: piece.content is :story(_), offset: piece.span.start })
}
