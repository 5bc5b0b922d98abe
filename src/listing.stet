// The output for a person to read.
import ./header
import ./stories { Damage, Span, Story }
import ./wire

pub fn story_entry(stream: [u8], span: Span, story: Story) -> Text {
  require story.text.end <= story.trailer.end <= stream.size

  fields = story.header
  var entry = "Story {fields.source}{fields.number} ({position(span)})\n"
  entry.add(field("Priority", "{fields.priority}"))
  entry.add(field("Category", fields.category))
  entry.add(field("Keywords", fields.keywords))
  entry.add(field("Words", "{fields.word_count}"))
  entry.add(field("Info", fields.information))
  entry.add(field("Trailer", story.trailer_text(stream)))
  entry.add(field("Lost", story.lost.map(mark => mark.label).join(", ")))
  entry + body(story.text.of(stream))
}

pub fn fragment_entry(stream: [u8], span: Span, damage: Damage) -> Text {
  require span.end <= stream.size

  "DAMAGED, DO NOT PUBLISH: {damage_summary(stream, span, damage)}\n" + body(span.of(stream))
}

// One line about a fragment. It has the fragment's header if that survived, so that an editor can
// tell how urgent the story was, and ask for it again.
pub fn damage_summary(stream: [u8], span: Span, damage: Damage) -> Text {
  require span.end <= stream.size

  bytes = span.of(stream)
  name = header.opening(bytes.strip_prefix([wire.soh]) else bytes) else "a fragment"
  "{name} ({position(span)}): {damage.explanation}"
}

fn position(span: Span) -> Text {
  "offset {span.start}, {span.size().with_noun("byte", "bytes")}"
}

fn field(label: Str, value: Str) -> Text {
  if value.is_empty() { "" } else { "{"{label}:".pad_end(10)}{visible(value)}\n" }
}

// Every line is indented, so that a story's text can't pose as the start of another entry.
fn body(bytes: [u8]) -> Text {
  if bytes.is_empty() { return "\n" }

  var shown = "\n"
  for line in wire.decode(bytes).trim_suffix("\n").split('\n') {
    // A CR by itself ends a line that lost its LF.
    for part in line.trim_end_chars("\r").split('\r') {
      shown.add(if part.is_empty() { "\n" } else { "    {visible(part)}\n" })
    }
  }

  shown + "\n"
}

// Replaces whatever a terminal would act on, other than a tab. An ASCII control character becomes
// its picture, such as ␂.
fn visible(text: Str) -> Text {
  claim every byte in result.bytes { byte == '\t' or (byte >= 0x20 and byte != 0x7f) }

  var shown = ""
  for char in text.chars {
    shown.push_char(
      if char == '\t' or not char.is_unsafe_to_print() {
        char
      } else if Int(char) < 0x20 {
        Char.of(u32(0x2400 + Int(char))) else panic("a control picture is a character")
      } else {
        '\u{fffd}'
      }
    )
  }

  shown
}

expect visible("a\tb\u{1b}[2J\u{9b}é\u{202e}") == "a\tb␛[2J\u{fffd}é\u{fffd}"
expect body("a\r\nb\r\r\n\r\nc\rStory d\n".bytes) == "\n    a\n    b\n\n    c\n    Story d\n\n"
expect body([]) == "\n"
