// Finds the messages that one round lacks.
import ./arrivals { Arrival }
import ./labels { Label, Number }

// A run of numbers that weren't seen, or one number and its first fragment that wasn't replaced.
pub data Loss { first: Number, last: Number, fragment: Arrival? }

// Returns the losses in order. A round can cover thousands of numbers with one arrival, so this
// goes from one arrival's number to the next, and never through those between.
pub fn find(arrivals: [Arrival], first: Number, last: Number) -> List<Loss> {
  proved require every arrival in arrivals { first <= arrival.label.number <= last }

  // No loss is hidden, and nothing else is listed.
  claim every number: Int {
    lists(result, number) == (first <= number <= last and is_lost(arrivals, number))
  }

  claim are_in_order(result)
  claim every loss in result { describes(arrivals, loss) }

  seen = damage_by_number(arrivals)
  var losses = List<Loss>(), next = Int(first)
  numbers = seen.keys().sorted()
  for at, number in numbers {
    invariant next == if at == 0 { Int(first) } else { numbers[at - 1] + 1 }
    invariant every other: Int {
      lists(losses, other) == (first <= other < next and is_lost(arrivals, other))
    }

    invariant are_in_order(losses)
    invariant every loss in losses { loss.last < next and describes(arrivals, loss) }
    invariant every loss in losses {
      if loss.fragment is none { loss.last + 1 < next }
    }

    if next < number {
      losses.push(Loss { first: Number(next), last: number - 1, fragment: none })
    }

    if seen[number] is some(fragment) {
      losses.push(Loss { first: number, last: number, fragment })
    }

    next = number + 1
  }

  if next <= last {
    losses.push(Loss { first: Number(next), last, fragment: none })
  }

  losses
}

// Returns each number that arrived, with its first fragment that wasn't replaced, if it has one.
fn damage_by_number(arrivals: [Arrival]) -> Map<Number, Arrival?> {
  claim every number: Number { result.has(number) == was_seen(arrivals, number) }
  claim every number, damage in result { damage == first_damage(arrivals, arrivals, number) }

  var stories = Set<Label>()
  for at, arrival in arrivals {
    invariant every label: Label { stories.has(label) == has_story(arrivals[..at], label) }

    if arrival.is_story { stories.add(arrival.label) }
  }

  var seen = Map<Number, Arrival?>()
  for at, arrival in arrivals {
    invariant every number: Number { seen.has(number) == was_seen(arrivals[..at], number) }
    invariant every number, damage in seen {
      damage == first_damage(arrivals, arrivals[..at], number)
    }

    edit damage = seen.get_or_insert(arrival.label.number, none)
    if damage is none and not stories.has(arrival.label) { damage = arrival }
  }

  seen
}

pub spec fn lists(losses: [Loss], number: Int) -> Bool {
  any loss in losses { loss.first <= number <= loss.last }
}

// The number has no story, or has a fragment that isn't replaced.
pub spec fn is_lost(arrivals: [Arrival], number: Int) -> Bool {
  (every arrival in arrivals { not (arrival.is_story and arrival.label.number == number) })
    or any arrival in arrivals { is_damage(arrivals, arrival, number) }
}

// The losses ascend and don't overlap, so no number is in two. Two runs that weren't seen never
// touch.
pub spec fn are_in_order(losses: [Loss]) -> Bool {
  every i in 0..losses.size, j in i + 1..losses.size {
    are_runs = losses[i].fragment is none and losses[j].fragment is none
    losses[i].last + Int(are_runs) < losses[j].first
  }
}

pub spec fn describes(arrivals: [Arrival], loss: Loss) -> Bool {
  match loss.fragment {
    some(fragment) =>
      loss.first == loss.last and first_damage(arrivals, arrivals, loss.first) == fragment
    none => loss.first <= loss.last
      and every arrival in arrivals { not (loss.first <= arrival.label.number <= loss.last) }
  }
}

spec fn first_damage(arrivals: [Arrival], among: [Arrival], number: Int) -> Arrival? {
  among[try among.find_where(arrival => is_damage(arrivals, arrival, number))]
}

// This is a fragment with that number, and no story replaces it.
spec fn is_damage(arrivals: [Arrival], arrival: Arrival, number: Int) -> Bool {
  not arrival.is_story and arrival.label.number == number and not has_story(arrivals, arrival.label)
}

spec fn has_story(arrivals: [Arrival], label: Label) -> Bool {
  any arrival in arrivals { arrival.is_story and arrival.label == label }
}

spec fn was_seen(arrivals: [Arrival], number: Int) -> Bool {
  any arrival in arrivals { arrival.label.number == number }
}
