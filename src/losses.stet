// Finds the messages that one round lacks.
import ./arrivals { Arrival }
import ./header { Label, Number }

// A run of numbers that weren't seen, or one number and its first fragment that wasn't replaced.
pub data Loss { first: Number, last: Number, fragment: Arrival? }

// Returns the losses in order. A round can cover thousands of numbers with one arrival, so this
// goes from one arrival's number to the next, and never through those between.
pub fn find(arrivals: [Arrival], first: Number, last: Number) -> List<Loss> {
  seen = damage_by_number(arrivals)
  var losses = List<Loss>(), next = Int(first)
  for number in seen.keys().sorted() {
    if next < number {
      losses.push(Loss { first: Number(next), last: number - 1, fragment: none })
    }

    if seen[number] is some(fragment) {
      losses.push(Loss { first: number, last: number, fragment })
    }

    next = number + 1
  }

  if next <= last {
    losses.push(Loss { first: Number(next), last, fragment: none })
  }

  losses
}

// Returns each number that arrived, with its first fragment that wasn't replaced, if it has one.
fn damage_by_number(arrivals: [Arrival]) -> Map<Number, Arrival?> {
  var stories = Set<Label>()
  for arrival in arrivals {
    if arrival.is_story { stories.add(arrival.label) }
  }

  var seen = Map<Number, Arrival?>()
  for arrival in arrivals {
    edit damage = seen.get_or_insert(arrival.label.number, none)
    if damage is none and not stories.has(arrival.label) { damage = arrival }
  }

  seen
}
