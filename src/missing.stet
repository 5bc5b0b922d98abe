// Keeps the message numbers in a feed, to list the messages to ask the agency for again.
import ./arrivals
import ./labels { Digits, Series }
import ./losses { Loss }
import ./rounds { Round }
import ./stories { Piece }

pub type Tally {
  by_series: Map<Series, List<Round>>,  // in the order that they first appear
  pub readonly has_unnumbered_fragment: Bool,
}
  claim every series, all_rounds in @by_series {
    every round in all_rounds { labels.fits(round.highest, series.digits) }
  }

pub fn Tally.new() -> Tally { Tally { by_series: Map(), has_unnumbered_fragment: false } }

pub fn Tally.add(edit self, stream: [u8], piece: Piece) {
  from stream
  require piece.span.end <= stream.size
  proved require if piece.content is :story(_) { stories.opens_with_header(piece.span.of(stream)) }

  // A piece with a number goes to its own series, and to no other.
  spec found = arrivals.of_piece(stream, piece)
  claim every series: Series {
    (before, after) = ((old self).rounds_of(series), @rounds_of(series))
    match found {
      some((own, arrival)) if own == series => rounds.is_added(before, after, arrival)
      else => after == before
    }
  }

  claim @has_unnumbered_fragment
    == (old @has_unnumbered_fragment or (piece.content is :damaged(_) and found is none))

  if arrivals.of_piece(stream, piece) is some((series, arrival)) {
    rounds.add(edit @by_series.get_or_insert(series, []), arrival)
  } else if piece.content is :damaged(_) {
    @has_unnumbered_fragment = true
  }
}

spec fn Tally.rounds_of(self, series: Series) -> [Round] { @by_series.get(series) else [] }

// Passes on each loss with its series and its round, counted from 1, in the list's order.
pub fn Tally.each_loss<E>(self, handle: fn(Series, Int, Loss) fails E) {
  for series, all_rounds in @by_series {
    for index in 0..all_rounds.size {
      for loss in round_losses(all_rounds, index, series.digits) { handle(series, index + 1, loss) }
    }
  }
}

fn round_losses(all_rounds: [Round], index: Size, digits: Digits) -> List<Loss> {
  require index < all_rounds.size
  proved require labels.fits(all_rounds[index].highest, digits)

  // Each lost number that the round covers is listed exactly once, and nothing else is.
  spec own = all_rounds[index].arrivals
  claim every number: Int {
    losses.lists(result, number)
      == (rounds.covers(all_rounds, index, digits, number) and losses.is_lost(own, number))
  }

  claim losses.are_in_order(result)
  claim every loss in result { losses.describes(own, loss) }

  // However far the round reaches, an editor hears of a message that came only as fragments, and
  // is never sent after one that came only as stories, or after a number that has too many digits.
  claim every arrival in own {
    copies = own.filter(other => other.label.number == arrival.label.number)
    (if copies.all(other => not other.is_story) { losses.lists(result, arrival.label.number) })
      and (if copies.all(other => other.is_story) {
        not losses.lists(result, arrival.label.number)
      })
  }

  claim every loss in result { labels.fits(loss.last, digits) }

  (first, last) = rounds.covered(all_rounds, index, digits)
  losses.find(all_rounds[index].arrivals, first, last)
}
