// The output for another program to read: one JSON object on each line.
import json { Json }
import ./header { Priority }
import ./stories { Damage, Span, Story }
import ./wire

data StoryLine is Json {
  offset: Int,
  length: Int,
  source: Text,
  number: Text,
  priority: Priority,
  category: Text,
  keywords: Text,
  word_count: Int,
  information: Text,
  trailer: Text,
  lost: List<Text>,
  text: Text,
}

data FragmentLine is Json { offset: Int, length: Int, damage: Text, content: Text }

pub fn story_entry(stream: [u8], span: Span, story: Story) -> Text {
  require story.text.end <= story.trailer.end <= stream.size

  fields = story.header
  line = StoryLine {
    offset: span.start,
    length: span.size(),
    source: fields.source,
    number: fields.number,
    priority: fields.priority,
    category: fields.category,
    keywords: fields.keywords,
    word_count: fields.word_count,
    information: fields.information,
    trailer: story.trailer_text(stream),
    lost: story.lost.map(mark => "{mark.label}"),
    text: wire.decode(story.text.of(stream)),
  }

  json.encode(line) + "\n"
}

pub fn fragment_entry(stream: [u8], span: Span, damage: Damage) -> Text {
  require span.end <= stream.size

  content = wire.decode(span.of(stream))
  json.encode(FragmentLine {
    offset: span.start,
    length: span.size(),
    damage: damage.name,
    content,
  }) + "\n"
}
