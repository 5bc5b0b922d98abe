// Finds the message number of each story, and of each fragment whose number can be trusted.
import ./header { Label, Series }
import ./stories { Piece }
import ./wire { soh }

// A story or a fragment that has a number.
pub data Arrival { label: Label, is_story: Bool, offset: Size }

// A fragment needs its SOH, since without that its source may have lost or gained a letter.
pub fn of_piece(stream: [u8], piece: Piece) -> (Series, Arrival)? {
  from stream
  require piece.span.end <= stream.size

  bytes = piece.span.of(stream)
  opening = match piece.content {
    :story(_) => bytes.strip_prefix([soh]) else bytes
    :damaged(_) => try bytes.strip_prefix([soh])
    :filler => return none
  }

  (series, label) = try header.identify(opening)
  (series, Arrival { label, is_story: piece.content is :story(_), offset: piece.span.start })
}
