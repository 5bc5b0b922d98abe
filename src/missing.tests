// Compares the list with a slow model, which looks at every number that each round covers.
import ./listing
import ./samples { encoded }

type Form = intact | without_soh | without_stx | without_soh_and_stx

data Message { source: Text, digits: Int, number: Int, fields: Text, form: Form, offset: Int }

fn Message.is_story(self) -> Bool { @form is :intact | :without_soh }
fn Message.name(self, number: Int) -> Text { "{@source}{number.zero_pad(@digits)}" }

fn Message.text(self) -> Text {
  soh = if @form is :intact | :without_stx { "<" } else { "" }
  "{soh}{@name(@number)} {@fields} 1\r\nK\r\n{if @is_story() { "[" } else { "" }}Text.]>"
}

fn highest(round: [Message]) -> Int {
  round.map(message => message.number).max() else panic("a round is never empty")
}

fn model_rounds(series: [Message]) -> List<List<Message>> {
  var all: List<List<Message>> = [[series[0]]]
  for message in series[1..] {
    (number, newest) = (message.number, all.size - 1)
    if number <= 20 and number < highest(all[newest]) - 100 {
      all.push([message])
    } else if newest > 0
        and number > highest(all[newest]) + 100
        and highest(all[newest - 1]) - 100 <= number <= highest(all[newest - 1]) + 100 {
      all[newest - 1].push(message)
    } else {
      all[newest].push(message)
    }
  }

  all
}

fn model_lines(round: [Message], count: Int, is_last: Bool) -> Text {
  sample = round[0]
  numbers = round.map(message => message.number).sorted()
  var low = numbers[0], high = highest(round)
  if count > 1 and low > 1 { low = 1 }
  if not is_last and sample.digits == 3 and high >= 980 { high = 999 }
  if not is_last and sample.digits == 4 and high >= 9980 { high = 9999 }

  var lines = "", run_start = low
  for number in low..=high {
    if numbers.has(number) {
      run_start = number + 1
      own = round.filter(message => message.number == number)
      damaged = own.first_where(message => {
        not message.is_story()
          and not own.any(other => other.is_story() and other.fields == message.fields)
      }) else continue

      fields = damaged.fields.replace(" ", ", ")
      lines.add("{sample.name(number)} (round {count}): ")
      lines.add("damaged, priority {fields}, offset {damaged.offset}\n")
    } else if number == high or numbers.has(number + 1) {
      start = if run_start < number { "{sample.name(run_start)}-" } else { "" }
      lines.add("{start}{sample.name(number)} (round {count}): not seen\n")
    }
  }

  lines
}

fn model_list(messages: [Message]) -> Text {
  numbered = messages.filter(message => message.form is not :without_soh_and_stx)
  var lines = "", done = List<Text>()
  for first in numbered {
    if done.has(first.name(0)) { continue }
    done.push(first.name(0))
    all = model_rounds(numbered.filter(message => message.name(0) == first.name(0)))
    for index, round in all {
      lines.add(model_lines(round, index + 1, index == all.size - 1))
    }
  }

  lines
}

// These are at the edge of a rule, or 100 or 101 from one that is.
const edges = [0, 1, 2, 20, 21, 101, 102, 120, 121, 122, 221, 222, 879, 880, 979, 980, 999]
const all_series: List<(Text, Int)> = [("a", 3), ("a", 3), ("a", 3), ("A", 3), ("a", 4)]
const all_fields: List<Text> = ["3 pol", "1 pol", "3 POL"]

data Step { series: u8, edge: u8, fields: u8, form: Form }

test "the list agrees with the model" (steps: List<Step>) {
  var messages = List<Message>(), feed = ""
  for step in steps {
    (source, digits) = all_series[Int(step.series) % all_series.size]
    edge = edges[Int(step.edge) % edges.size]
    number = if digits == 4 and edge > 879 { edge + 9000 } else { edge }
    fields = all_fields[Int(step.fields) % all_fields.size]
    message = Message { source, digits, number, fields, form: step.form, offset: feed.size }
    feed.add(message.text())
    messages.push(message)
  }

  stream = encoded(feed)
  var tally = Tally(), listed = ""
  for piece in stories.split(stream) { tally.add(stream, piece) }
  tally.each_loss((series, round, loss) => listed.add(listing.loss_entry(series, round, loss)))

  expect listed == model_list(messages)
  expect tally.has_unnumbered_fragment == steps.any(step => step.form is :without_soh_and_stx)
}
