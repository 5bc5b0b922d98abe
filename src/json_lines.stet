// The output for another program to read: one JSON object on each line.
import json { Json }
import ./characters
import ./filler_spec
import ./header { Header, Priority }
import ./labels { Series }
import ./losses { Loss }
import ./stories { Damage, Span, Story }

data StoryLine is Json {
  offset: Int,
  length: Int,
  source: Text,
  number: Text,
  priority: Priority,
  category: Text,
  keywords: Text,
  word_count: Int,
  information: Text,
  trailer: Text,
  lost: List<Text>,
  text: Text,
}

data FragmentLine is Json { offset: Int, length: Int, damage: Text, content: Text }

data NotSeenLine is Json { source: Text, round: Int, first: Text, last: Text, status: Text }

data DamagedLine is Json {
  source: Text,
  round: Int,
  first: Text,
  last: Text,
  status: Text,
  priority: u8,
  category: Text,
  offset: Int,
}

pub fn story_entry(stream: [u8], span: Span, story: Story) -> Text {
  require story.text.end <= story.trailer.end <= stream.size

  // A reader gets back the header, the trailer and the text, whole.
  claim result.ends_with("\n")
    and json.try_decode<StoryLine>(result.trim_suffix("\n")) is some(read)
    and (read.offset, read.length) == (span.start, span.end - span.start)
    and header_of(read) == story.header
    and read.trailer == characters.decode(
      stream[story.trailer.start..story.trailer.end].trim_chars(filler_spec.filler)
    )
    and read.text == characters.decode(stream[story.text.start..story.text.end])

  fields = story.header
  line = StoryLine {
    offset: span.start,
    length: span.size(),
    source: fields.source,
    number: fields.number,
    priority: fields.priority,
    category: fields.category,
    keywords: fields.keywords,
    word_count: fields.word_count,
    information: fields.information,
    trailer: story.trailer_text(stream),
    lost: story.lost.map(mark => "{mark.label}"),
    text: characters.decode(story.text.of(stream)),
  }

  json.encode(line) + "\n"
}

spec fn header_of(line: StoryLine) -> Header {
  Header {
    source: line.source,
    number: line.number,
    priority: line.priority,
    category: line.category,
    word_count: line.word_count,
    information: line.information,
    keywords: line.keywords,
  }
}

pub fn fragment_entry(stream: [u8], span: Span, damage: Damage) -> Text {
  require span.end <= stream.size

  // A reader gets back all of the fragment.
  claim result.ends_with("\n")
    and json.try_decode<FragmentLine>(result.trim_suffix("\n")) is some(read)
    and (read.offset, read.length) == (span.start, span.end - span.start)
    and read.content == characters.decode(stream[span.start..span.end])

  content = characters.decode(span.of(stream))
  json.encode(FragmentLine {
    offset: span.start,
    length: span.size(),
    damage: damage.name,
    content,
  }) + "\n"
}

pub fn loss_entry(series: Series, round: Int, loss: Loss) -> Text {
  source = characters.decode(series.source)
  (first, last) = (series.spell(loss.first), series.spell(loss.last))
  fragment = loss.fragment
    else return json.encode(NotSeenLine { source, round, first, last, status: "not_seen" }) + "\n"

  json.encode(DamagedLine {
    source,
    round,
    first,
    last,
    status: "damaged",
    priority: fragment.label.priority,
    category: characters.decode(fragment.label.category),
    offset: fragment.offset,
  }) + "\n"
}
