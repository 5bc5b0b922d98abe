// Divides a series into rounds. An agency starts counting again at midnight, or when its digits run
// out, so the same number stands for another message in each round.
import ./arrivals { Arrival }
import ./labels { Digits, Number }

const max_restart = 20  // A new round begins with at most this number.
const max_drift = 100   // A number this close to a round's highest may be in that round.

pub type Round { pub readonly arrivals: List<Arrival>, pub readonly highest: Number }
  claim every arrival in @arrivals { arrival.label.number <= @highest }
  claim any arrival in @arrivals { arrival.label.number == @highest }

fn Round.new(take first: Arrival) -> Round {
  Round { highest: first.label.number, arrivals: [first] }
}

fn Round.add(edit self, take arrival: Arrival) {
  @highest = max(@highest, arrival.label.number)
  @arrivals.push(arrival)
}

// Adds the next arrival in a series to that series' rounds, which are in the order that they began.
pub fn add(edit rounds: List<Round>, take arrival: Arrival) {
  claim is_added(old rounds, rounds, old arrival)

  index = place(rounds, arrival.label.number)
  if index == rounds.size { rounds.push(Round(arrival)) } else { rounds[index].add(arrival) }
}

// The arrival is at the end of the round that the rules give, and the other rounds are left alone.
pub spec fn is_added(before: [Round], after: [Round], arrival: Arrival) -> Bool {
  own = round_by_rules(before, arrival.label.number)
  after.size == max(before.size, own + 1) and every index, round in after {
    earlier = if index < before.size { before[index].arrivals } else { [] }
    round.arrivals == if index == own { earlier + [arrival] } else { earlier }
  }
}

// The three rules in README.md.
spec fn round_by_rules(rounds: [Round], number: Int) -> Int {
  newest = rounds.size - 1
  if rounds.is_empty() or (number <= 20 and number < rounds[newest].highest - 100) {
    newest + 1
  } else if newest > 0
      and number > rounds[newest].highest + 100
      and rounds[newest - 1].highest - 100 <= number <= rounds[newest - 1].highest + 100 {
    newest - 1
  } else {
    newest
  }
}

// Returns the index of this number's round, which is `rounds.size` if it begins a new one.
fn place(rounds: [Round], number: Size) -> Size {
  newest = rounds.last() else return 0
  if number <= max_restart and newest.highest - number > max_drift { return rounds.size }

  is_late = rounds.size >= 2
    and number - newest.highest > max_drift
    and (number - rounds[rounds.size - 2].highest).abs() <= max_drift
  if is_late { rounds.size - 2 } else { rounds.size - 1 }
}

// Returns the first and the last number that the agency must have sent in this round.
pub fn covered(rounds: [Round], index: Size, digits: Digits) -> (Number, Number) {
  require index < rounds.size
  proved require labels.fits(rounds[index].highest, digits)
  claim every number: Int {
    (result.0 <= number <= result.1) == covers(rounds, index, digits, number)
  }

  round = rounds[index]
  var lowest = round.highest
  for arrival in round.arrivals { lowest = min(lowest, arrival.label.number) }

  (nearly_full, full): (Number, Number) = if digits == 3 { (980, 999) } else { (9980, 9999) }
  has_run_out = index < rounds.size - 1 and round.highest >= nearly_full
  (if index > 0 { min(lowest, 1) } else { lowest }, if has_run_out { full } else { round.highest })
}

pub spec fn covers(rounds: [Round], index: Int, digits: Int, number: Int) -> Bool {
  require 0 <= index < rounds.size

  own = rounds[index].arrivals
  (nearly_full, full) = if digits == 3 { (980, 999) } else { (9980, 9999) }
  reaches_down = index > 0 and number >= 1
  reaches_up = index < rounds.size - 1
    and number <= full
    and any arrival in own { arrival.label.number >= nearly_full }
  (reaches_down or any arrival in own { arrival.label.number <= number })
    and (reaches_up or any arrival in own { arrival.label.number >= number })
}
