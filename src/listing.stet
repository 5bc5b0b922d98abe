// The output for a person to read.
import ./characters
import ./filler_spec
import ./labels { Series }
import ./losses { Loss }
import ./shape
import ./stories { Damage, Span, Story }
import ./wire

pub fn story_entry(stream: [u8], span: Span, story: Story) -> Text {
  require story.text.end <= story.trailer.end <= stream.size

  // Each field is there whole, and so is the text.
  spec own = story.header
  spec trailer = stream[story.trailer.start..story.trailer.end].trim_chars(filler_spec.filler)
  claim result.starts_with("Story {own.source}{own.number} (")
  claim result.contains(field("Priority", "{own.priority}"))
  claim result.contains(field("Category", own.category))
  claim result.contains(field("Keywords", own.keywords))
  claim result.contains(field("Words", "{own.word_count}"))
  claim result.contains(field("Info", own.information))
  claim result.contains(field("Trailer", characters.decode(trailer)))
  claim result.ends_with(body(stream[story.text.start..story.text.end]))

  fields = story.header
  var entry = "Story {fields.source}{fields.number} ({position(span)})\n"
  entry.add(field("Priority", "{fields.priority}"))
  entry.add(field("Category", fields.category))
  entry.add(field("Keywords", fields.keywords))
  entry.add(field("Words", "{fields.word_count}"))
  entry.add(field("Info", fields.information))
  entry.add(field("Trailer", story.trailer_text(stream)))
  entry.add(field("Lost", story.lost.map(mark => mark.label).join(", ")))
  entry + body(story.text.of(stream))
}

pub fn fragment_entry(stream: [u8], span: Span, damage: Damage) -> Text {
  require span.end <= stream.size
  claim result.ends_with(body(stream[span.start..span.end]))

  "DAMAGED, DO NOT PUBLISH: {damage_summary(stream, span, damage)}\n" + body(span.of(stream))
}

// One line about a fragment. It has the fragment's header if that survived, so that an editor can
// tell how urgent the story was, and ask for it again.
pub fn damage_summary(stream: [u8], span: Span, damage: Damage) -> Text {
  require span.end <= stream.size

  bytes = span.of(stream)
  name = shape.opening(bytes.strip_prefix([wire.soh]) else bytes) else "a fragment"
  "{name} ({position(span)}): {damage.explanation}"
}

pub fn loss_entry(series: Series, round: Int, loss: Loss) -> Text {
  source = characters.decode(series.source)
  var entry = "{source}{series.spell(loss.first)}"
  if loss.last != loss.first { entry.add("-{source}{series.spell(loss.last)}") }
  entry.add(" (round {round}): ")

  fragment = loss.fragment else return entry + "not seen\n"
  (priority, category) = (fragment.label.priority, characters.decode(fragment.label.category))
  entry + "damaged, priority {priority}, {category}, offset {fragment.offset}\n"
}

fn position(span: Span) -> Text {
  "offset {span.start}, {span.size().with_noun("byte", "bytes")}"
}

fn field(label: Str, value: Str) -> Text {
  claim value.is_empty() or result.ends_with("{visible(value)}\n")

  if value.is_empty() { "" } else { "{"{label}:".pad_end(10)}{visible(value)}\n" }
}

// Every line is indented, so that a story's text can't pose as the start of another entry.
fn body(bytes: [u8]) -> Text {
  claim ink(result) == ink(characters.decode(bytes))

  if bytes.is_empty() { return "\n" }

  var shown = "\n"
  proof parts_keep_ink(characters.decode(bytes).trim_suffix("\n"), '\n')
  for line in characters.decode(bytes).trim_suffix("\n").split('\n') {
    invariant ink(shown) + _rest.remaining().flat_map(left => ink(left))
      == ink(characters.decode(bytes))

    spec before = shown
    prove not line.has('\n')
    spec trimmed = line.trim_end_chars("\r")
    proof parts_keep_ink(trimmed, '\r')
    proof parts_have_no_lf(trimmed)
    prove ink(line[trimmed.size..]) == []
    prove ink(line) == ink(trimmed)

    // A CR by itself ends a line that lost its LF.
    for part in line.trim_end_chars("\r").split('\r') {
      invariant ink(shown) + _rest.remaining().flat_map(left => ink(left))
        == ink(before) + ink(line)
      invariant every left in _rest.remaining() { not left.has('\n') }

      shown.add(indented(part))
    }
  }

  shown + "\n"
}

fn indented(line: Str) -> Text {
  proved require not line.has('\r') and not line.has('\n')
  claim ink(result) == ink(line)

  proof ink_follows_from_outline(line)
  proof ink_follows_from_outline(visible(line))
  if line.is_empty() { "\n" } else { "    {visible(line)}\n" }
}

// Replaces whatever a terminal would act on, other than a tab. An ASCII control character becomes
// its picture, such as ␂.
fn visible(text: Str) -> Text {
  claim every byte in result.bytes { byte == '\t' or (byte >= 0x20 and byte != 0x7f) }
  claim outline(result) == outline(text)

  var shown = ""
  for char in text.chars {
    invariant outline(shown) + outline(_rest) == outline(text)

    shown.push_char(visible_char(char))
  }

  shown
}

fn visible_char(char: Char) -> Char {
  claim outline("{result}") == outline("{char}")

  if char == '\t' or not char.is_unsafe_to_print() {
    char
  } else if Int(char) < 0x20 {
    Char.of(u32(0x2400 + Int(char))) else panic("a control picture is a character")
  } else {
    '\u{fffd}'
  }
}

// One byte for each character: itself if it's printable ASCII, and otherwise a question mark.
spec fn outline(text: [u8]) -> [u8] { text.flat_map(byte => outline_of(byte)) }

// The same, without spaces and line breaks.
spec fn ink(text: [u8]) -> [u8] {
  text.flat_map(byte => if byte is ' ' | '\r' | '\n' { [] } else { outline_of(byte) })
}

spec fn outline_of(byte: u8) -> [u8] {
  match byte {
    ' '..='~' => [byte]
    0x80..=0xbf => []  // This continues a character.
    else => ['?']
  }
}

proof fn ink_follows_from_outline(line: [u8]) {
  require not line.has('\r') and not line.has('\n')
  claim ink(line) == outline(line).filter(byte => byte != ' ')

  if line.size > 0 { ink_follows_from_outline(line[..line.size - 1]) }
}

proof fn parts_keep_ink(text: [u8], line_end: u8) {
  require line_end is '\r' | '\n'
  claim text.parts(line_end).flat_map(part => ink(part)) == ink(text)
}

proof fn parts_have_no_lf(line: [u8]) {
  require not line.has('\n')
  claim every part in line.parts('\r') { not part.has('\n') }

  if line.find('\r') is some(at) { parts_have_no_lf(line[at + 1..]) }
}

expect visible("a\tb\u{1b}[2J\u{9b}é\u{202e}") == "a\tb␛[2J\u{fffd}é\u{fffd}"
expect body("a\r\nb\r\r\n\r\nc\rStory d\n".bytes) == "\n    a\n    b\n\n    c\n    Story d\n\n"
expect body([]) == "\n"
