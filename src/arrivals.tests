import ./characters
import ./samples { budget, encoded, storm }

// Describes each piece of the feed.
fn numbers(feed: Str) -> List<Text> {
  stream = encoded(feed)
  stories.split(stream).map(piece => {
    (series, arrival) = of_piece(stream, piece) else return "no number"
    label = arrival.label
    name = characters.decode(series.source) + series.spell(label.number)
    kind = if arrival.is_story { "story" } else { "fragment" }
    "{kind} {name} {label.priority} {characters.decode(label.category)} at {arrival.offset}"
  })
}

test "every story has a number, even if it lost its SOH" {
  expect numbers(budget + "\r\n" + storm[1..])
    == ["story byn0178 2 pol at 0", "no number", "story ap179 1 i at 60"]
}

test "a fragment has a number if it has its SOH and a header's shape, with any priority" {
  expect numbers("<Ab000 0 X 1<a9999 9 POL 12345x<a001 1 i 2\r\nA\r\nNo STX.]>")
    == ["fragment Ab000 0 X at 0", "fragment a9999 9 POL at 12", "fragment a001 1 i at 31"]
}

test "any other fragment has none" {
  feed = each(
    "a001 1 i 2\r\nA\r\nNo SOH or STX.]>",
    "<a001 u i 2",
    "<a01 1 i 2",
    "<a00001 1 i 2",
    "<a001 1 news 2",
    "<a001 1 i ",
    "<abcd001 1 i 2",
    "< a001 1 i 2",
    "<",
  )

  expect numbers(feed).all(piece => piece == "no number")
}
