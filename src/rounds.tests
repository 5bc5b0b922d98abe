fn rounds_of(numbers: [Number]) -> List<Round> {
  var rounds = List<Round>()
  for offset, number in numbers {
    label = labels.Label { number, priority: 3, category: "pol" }
    add(edit rounds, Arrival { label, is_story: true, offset })
  }

  rounds
}

fn divided(numbers: [Number]) -> Text {
  rounds_of(numbers)
    .map(round => round.arrivals.map(arrival => "{arrival.label.number}").join(" "))
    .join(" / ")
}

fn ranges(numbers: [Number], digits: Digits = 3) -> Text {
  rounds = rounds_of(numbers)
  List
    .filled_by(rounds.size, index => {
      (first, last) = covered(rounds, index, digits)
      "{first}-{last}"
    })
    .join(" / ")
}

test "a number of 20 or less that's more than 100 below the highest begins a round" {
  expect divided([121, 20]) == "121 / 20"
  expect divided([101, 0]) == "101 / 0"
  expect divided([121, 50, 20]) == "121 50 / 20"
  expect divided([120, 20]) == "120 20"
  expect divided([999, 21]) == "999 21"
}

test "a number far above the newest round, and near the one before, belongs to that" {
  expect divided([300, 1, 200, 199]) == "300 200 / 1 199"
  expect divided([300, 1, 401]) == "300 / 1 401"
  expect divided([300, 1, 400, 500]) == "300 400 500 / 1"
  expect divided([150, 1, 102, 101]) == "150 102 / 1 101"
  expect divided([900, 1, 300, 1, 900]) == "900 / 1 300 / 1 900"
}

test "a round covers its lowest through its highest, and a later one reaches down to 1" {
  expect ranges([7]) == "7-7"
  expect ranges([180, 178, 300, 5, 9]) == "178-300 / 1-9"
  expect ranges([300, 0]) == "300-300 / 0-0"
}

test "a round that's nearly full reaches the last number, if another follows it" {
  expect ranges([980, 1, 500, 990]) == "980-999 / 1-500"
  expect ranges([979, 1]) == "979-979 / 1-1"
  expect ranges([998]) == "998-998"
  expect ranges([9980, 1], digits: 4) == "9980-9999 / 1-1"
  expect ranges([9979, 1, 990, 1], digits: 4) == "9979-9979 / 1-990 / 1-1"
}
