fn story(number: Number, priority: u8 = 3, category: Str = "pol") -> Arrival {
  Arrival { label: Label { number, priority, category }, is_story: true, offset: 0 }
}

fn fragment(number: Number, offset: Size, priority: u8 = 3, category: Str = "pol") -> Arrival {
  Arrival { label: Label { number, priority, category }, is_story: false, offset }
}

fn listed(arrivals: [Arrival], first: Number, last: Number) -> List<Text> {
  find(arrivals, first, last).map(loss => match loss.fragment {
    some(damaged) => "{loss.first}-{loss.last} at {damaged.offset}"
    none => "{loss.first}-{loss.last}"
  })
}

test "consecutive numbers that weren't seen share a loss, and damaged ones don't" {
  expect listed([story(9), fragment(5, 10), fragment(4, 20), story(7), story(9)], 1, 12)
    == ["1-3", "4-4 at 20", "5-5 at 10", "6-6", "8-8", "10-12"]
  expect listed([story(0), story(9999)], 0, 9999) == ["1-9998"]
  expect listed([story(2), story(1)], 1, 2).is_empty()
}

test "a story replaces a fragment before or after it" {
  expect listed([fragment(1, 10), story(1), fragment(1, 20)], 1, 1).is_empty()
}

test "a story with another number, priority, category or case replaces nothing" {
  other = each(story(2), story(1, 2), story(1, 3, "eco"), story(1, 3, "POL"), story(1, 3, "po"))
  expect listed([fragment(1, 10), other], 1, other.label.number) == ["1-1 at 10"]
}

test "a damaged number has its first fragment that isn't replaced" {
  expect listed([fragment(1, 10), fragment(1, 20, 5), fragment(1, 30, 1), story(1)], 1, 1)
    == ["1-1 at 20"]
}
