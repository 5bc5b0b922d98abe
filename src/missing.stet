// Keeps the message numbers in a feed, to list the messages to ask the agency for again.
import ./arrivals
import ./header { Series }
import ./losses { Loss }
import ./rounds { Round }
import ./stories { Piece }

pub type Tally {
  by_series: Map<Series, List<Round>>,  // in the order that they first appear
  pub readonly has_unnumbered_fragment: Bool,
}
  claim every series, all_rounds in @by_series {
    every round in all_rounds { header.fits(round.highest, series.digits) }
  }

pub fn Tally.new() -> Tally { Tally { by_series: Map(), has_unnumbered_fragment: false } }

pub fn Tally.add(edit self, stream: [u8], piece: Piece) {
  from stream
  require piece.span.end <= stream.size
  proved require if piece.content is :story(_) { stories.opens_with_header(piece.span.of(stream)) }

  if arrivals.of_piece(stream, piece) is some((series, arrival)) {
    rounds.add(edit @by_series.get_or_insert(series, []), arrival)
  } else if piece.content is :damaged(_) {
    @has_unnumbered_fragment = true
  }
}

// Passes on each loss with its series and its round, counted from 1, in the list's order.
pub fn Tally.each_loss<E>(self, handle: fn(Series, Int, Loss) fails E) {
  for series, all_rounds in @by_series {
    for index, round in all_rounds {
      (first, last) = rounds.covered(all_rounds, index, series.digits)
      for loss in losses.find(round.arrivals, first, last) { handle(series, index + 1, loss) }
    }
  }
}
