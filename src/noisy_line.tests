// Sends known messages down a line that drops control characters, and compares what the splitter
// finds with what was sent. Nothing here uses the splitter's own idea of a header or a stamp.
import random
import ./header { Header }
import ./samples { encoded }
import ./stories { Piece, Span }

table Source | letters: Str {
  short      | "a"
  usual      | "ap"
  long       | "byn"
}

// Some of these end in ways that run into whatever comes next.
table Body      | text: Str                                  | quotes_a_clue: Bool {
  lines         | "It passed.\r\n\r\nThe vote was close.\r\n" | false
  empty         | ""                                         | false
  ends_in_word  | "It passed today"                          | false
  ends_in_stop  | "It passed."                               | false
  ends_in_space | "It passed.\r\n "                          | false
  ends_in_digit | "It ended 2-1"                             | false
  ends_in_sum   | "Exports 3120000 May 26"                   | false
  cites_number  | "This corrects byn0170\r\n"                | false
  like_header   | "CAC40 a perdu 2%\r\net l'A320 a fait 12"  | false
  quotes_header | "Kill:\r\nbyn0170 2 pol 80\r\nBonn\r\nNow." | true
  cites_stamp   | "Kill 061200 GMT jan 91 at once.\r\n"      | false
  quotes_stamp  | "Kill:\r\n 061200 GMT jan 91 at once.\r\n" | true
}

table Trailer | text: Str                | has_stamp: Bool {
  zoned       | "071045 GMT jan 91"      | true
  plain       | "071045 Jan 91\r\n"      | true
  separated   | "071045 GMT jan 91 NNNN" | true
  foreign     | "071045 MEZ mrz 91"      | false
  missing     | ""                       | false
}

// What follows the word count on a header's first line.
table Information | text: Str {
  missing         | ""
  blank           | " "
  lead            | " second lead"
  embargo         | " Embargo until 071200 GMT jan 91"
}

// An agency's departures from the format. Some leave a header with only the loose shape of one.
table Variation   | has_loose_shape: Bool {
  letter_priority | true
  short_number    | true
  long_number     | true
  long_category   | true
  zero_priority   | false
  long_source     | false
  long_word_count | false
  extra_line      | false
  missing_line    | false
}

// What a carrier puts around a message.
table Carrier | before: Str                   | after: Str {
  direct      | ""                            | ""
  usual       | "ZCZC WLA123\r\n"             | "\r\nNNNN\r\n"
  unspaced    | "ZCZC"                        | "NNNN"
  relayed     | "ZCZC 0457 pp bonn\r\nvia hh" | ""
  closing     | ""                            | " NNNN"
}

data Message {
  carrier: Carrier,
  variation: Variation?,
  source: Source,
  body: Body,
  trailer: Trailer,
  information: Information,
  has_keywords: Bool,
  has_idle_after: Bool,
}

type Fate =
  | comes_through
  | may_come_through
  | may_pass_for_standard  // Three lines that lose a line break are, byte for byte, two.
  | set_aside

// What the line made of one message, and where that lies in the stream.
data Transmission {
  start: Int,
  end: Int,
  header: Header,
  text: List<u8>,
  fate: Fate,
  has_loose_shape: Bool,
  has_stamp_that_counts: Bool,
}

type Line { stream: List<u8> = [], transmissions: List<Transmission> = [], drops: List<Bool> }

// Sends the bytes, and returns those that arrive. Each control character uses up one of `drops`.
fn Line.carry(edit self, sent: Str) -> List<u8> {
  var arrived = List<u8>()
  for byte in encoded(sent) {
    is_dropped = byte < 0x20 and (@drops.pop() else false)
    if not is_dropped { arrived.push(byte) }
  }

  @stream.extend(arrived)
  arrived
}

fn fields_of(header: Header, variation: Variation?) -> Text {
  source = if variation == :long_source { "reuter" } else { header.source }
  number = match variation {
    some(:short_number) => "12"
    some(:long_number) => "12345"
    else => header.number
  }

  priority = match variation {
    some(:letter_priority) => "u"
    some(:zero_priority) => "0"
    else => "{header.priority}"
  }

  category = if variation == :long_category { "sport" } else { header.category }
  word_count = if variation == :long_word_count { 12345 } else { header.word_count }
  "{source}{number} {priority} {category} {word_count}"
}

fn lines_after_fields(header: Header, message: Message) -> Text {
  first = message.information.text
  match message.variation {
    some(:missing_line) => "{first}\r\n"
    some(:extra_line) => "{first}\r\n{header.keywords}\r\nBy our staff\r\n"
    else => "{first}\r\n{header.keywords}\r\n"
  }
}

// Whether a stamp that ran on from this text would be taken for prose.
fn ends_between_words(text: [u8]) -> Bool {
  text.ends_with(" ") and text.trim_end_chars(" ").last() is some(last) and last is not '\r' | '\n'
}

// Whether each line still ends with an LF, or else each ends with a lone CR.
fn shows_every_line(sent: Str, arrived: [u8]) -> Bool {
  arrived.count(byte => byte == '\n') == sent.count("\n") or arrived == sent.replace("\n", "").bytes
}

fn Line.send(edit self, message: Message) {
  index = @transmissions.size
  header = Header {
    source: message.source.letters,
    number: index.zero_pad(3),
    priority: 1 + index % 6,
    category: if index % 2 == 0 { "pol" } else { "i" },
    word_count: 7,
    information: message.information.text.trim(),
    keywords: if message.has_keywords { "Story {index}" } else { "" },
  }

  @stream.extend(message.carrier.before)
  start = @stream.size
  _ = @carry("<")
  fields = @carry(fields_of(header, message.variation))
  lines = lines_after_fields(header, message)
  has_every_line = shows_every_line(lines, @carry(lines))
  _ = @carry("[")
  text = @carry(message.body.text)
  _ = @carry("]{message.trailer.text}>")
  end = @stream.size

  sent_size = fields.size + lines.size + message.body.text.size + message.trailer.text.size + 4
  fate: Fate = match message.variation {
    none if end - start == sent_size and not message.body.quotes_a_clue => :comes_through
    none => :may_come_through
    some(:extra_line) if not has_every_line => :may_pass_for_standard
    some(_) => :set_aside
  }

  has_loose_shape = message.variation?.has_loose_shape else false
  has_stamp_that_counts = message.trailer.has_stamp and not ends_between_words(text)
  @transmissions.push(Transmission {
    start,
    end,
    header,
    text,
    fate,
    has_loose_shape,
    has_stamp_that_counts,
  })

  @stream.extend(message.carrier.after)
  if message.has_idle_after { _ = @carry("\r\n\u{16}") }
}

fn expect_tiling(stream: [u8], pieces: [Piece]) {
  var position = 0
  for piece in pieces {
    expect piece.span.start == position
    position = piece.span.end
  }

  expect position == stream.size
}

// The one join that README.md allows of these messages: ETX, EOT, SOH and STX are all lost, the
// first has no stamp that counts, and the second has an agency's header with another source.
fn Line.is_hidden_in_text_before(self, index: Int) -> Bool {
  next = @transmissions.get(index) else return false
  first = @transmissions[index - 1]
  next.has_loose_shape
    and next.header.source != first.header.source
    and not first.has_stamp_that_counts
    and not @stream[first.start..first.end].any(byte => byte is 3 | 4)
    and not @stream[next.start..next.end].any(byte => byte is 1 | 2)
}

// No byte of a message is passed over, and a whole gap is only reported if it has some of one.
fn check_gaps(line: Line, pieces: [Piece]) {
  for piece in pieces {
    (start, end) = (piece.span.start, piece.span.end)
    has_message = line.transmissions.any(sent => sent.start < end and start < sent.end)
    if piece.content is :signals { expect not has_message }
    if piece.content is :damaged(_) and not has_message {
      expect (start > 0 and line.stream[start - 1] != 4)
        or (end < line.stream.size and line.stream[end] != 1)
    }
  }
}

// Returns how many stories came through.
fn check_rules(line: Line) -> Int {
  pieces = stories.split(line.stream).list()
  expect_tiling(line.stream, pieces)
  check_gaps(line, pieces)

  var delivered = List<Int>()
  for piece in pieces {
    :story(story) = piece.content else continue
    index = line.transmissions.find_where(sent => sent.start <= story.text.start - 1 < sent.end)
      else panic("a story's STX is in some message")
    sent = line.transmissions[index]
    expect sent.fate is not :set_aside and not delivered.has(index)
    delivered.push(index)

    expect story.header
      == if sent.fate is :may_pass_for_standard {
        Header {
          ..sent.header,
          information: story.header.information,
          keywords: story.header.keywords,
        }
      } else {
        sent.header
      }

    if line.is_hidden_in_text_before(index + 1) { continue }
    expect story.text.of(line.stream) == sent.text and story.text.end <= sent.end

    // A trailer has nothing of the next message.
    if line.transmissions.get(index + 1) is some(next) { expect piece.span.end <= next.start }
  }

  for index, sent in line.transmissions {
    if sent.fate is :comes_through { expect delivered.has(index) }
  }

  delivered.size
}

test "whatever is dropped, each story is one that was sent, and no intact one is missing" (
  messages: List<Message>,
  seed: u64,
  drops_in_eight: DropRate,
) {
  var rng = random.new(seed)
  var line = Line { drops: List.filled_by(30 * messages.size, _ => rng.below(8) < drops_in_eight) }
  for message in messages { line.send(message) }
  _ = check_rules(line)
}

type DropRate = Int where 0 <= it <= 8

fn plain_message(body: Body, trailer: Trailer) -> Message {
  Message {
    carrier: :direct,
    variation: none,
    source: :usual,
    body,
    trailer,
    information: :missing,
    has_keywords: true,
    has_idle_after: false,
  }
}

// A plain message has 8 control characters, with its header's line breaks. The bits of `lost` say
// which of the 16 in two messages are dropped.
fn drops_of(lost: Int) -> List<Bool> { List.filled_by(16, bit => (lost >> bit) & 1 == 1) }

// Sends two messages and then an intact one.
fn three_messages(message: Message, lost: Int) -> Line {
  var line = Line { drops: drops_of(lost) }
  for _ in 0..3 { line.send(message) }
  line
}

test "every combination of losses from two neighbors keeps the rules" {
  set_time_limit(120s)
  trailer = each(Trailer.zoned, Trailer.missing)
  message = Message { ..plain_message(:ends_in_word, trailer), has_keywords: each(true, false) }
  for lost in 0..(1 << 16) { _ = check_rules(three_messages(message, lost)) }
}

test "whatever framing is lost after a carrier's signals, the message doesn't vanish" {
  message = Message {
    ..plain_message(each(Body.empty, Body.ends_in_word), each(Trailer.zoned, Trailer.missing)),
    carrier: each(Carrier.all),
    variation: each([none] + Variation.all.map(variation => some(variation))),
  }

  // These are the second message's control characters.
  for lost in 0..(1 << 8) { _ = check_rules(three_messages(message, lost)) }
}

test "wherever the capture ends, a story has nothing of the message that was cut off" {
  trailer = each(Trailer.zoned, Trailer.separated, Trailer.foreign, Trailer.missing)
  message = plain_message(:ends_in_word, trailer)

  // These are the first message's STX, ETX and EOT, and the second's SOH.
  lost = each(0..16) << 7
  var line = Line { drops: drops_of(lost) }
  for _ in 0..2 { line.send(message) }
  line.transmissions[1].fate = :may_come_through
  while line.stream.size > line.transmissions[1].start {
    _ = line.stream.pop()
    _ = check_rules(line)
  }
}

// A join takes four or more losses in a row, which a list of generated messages seldom has.
test "on a very noisy line, a variation between two stories keeps the rules" {
  set_time_limit(120s)
  body = each(Body.lines, Body.empty, Body.ends_in_word, Body.ends_in_stop, Body.ends_in_space)
  story = plain_message(body, each(Trailer.plain, Trailer.foreign, Trailer.missing))
  varied = Message {
    ..story,
    variation: each(Variation.all),
    source: each(Source.usual, Source.long),
    information: each(Information.all),
    has_keywords: each(false, true),
  }

  var rng = random.new(7901)
  for round in 0..400 {
    var line = Line { drops: List.filled_by(48, _ => rng.below(8) < 3 + round % 4) }
    for message in [story, varied, story] { line.send(message) }
    _ = check_rules(line)
  }
}

test "whatever a message loses, a text that ends with a figure is written whole or not at all" {
  message = plain_message(each(Body.ends_in_digit, Body.ends_in_sum), each(Trailer.all))
  for lost in 0..(1 << 8) { _ = check_rules(three_messages(message, lost)) }
}

test "a single loss costs no story, unless it's an STX, or an ETX after a digit" {
  bit = each(0..16)
  (is_stx, is_etx) = (bit % 8 == 2, bit % 8 == 1)  // The drops are used from the highest bit down.
  body = each(Body.ends_in_digit, Body.ends_in_word, Body.ends_in_stop, Body.empty)
  message = Message { ..plain_message(body, :zoned), has_keywords: each(true, false) }
  costs_a_story = is_stx or (is_etx and body == :ends_in_digit)
  expect check_rules(three_messages(message, 1 << bit)) == if costs_a_story { 2 } else { 3 }
}

table Scrap  | text: Str {
  soh        | "<"
  stx        | "["
  etx        | "]"
  eot        | ">"
  header     | "byn0178 2 pol 195"
  line_break | "\r\n"
  word       | "Bonn"
  digit      | "7"
  space      | " "
  stamp      | "071045 GMT jan 91"
  zczc       | "ZCZC"
  nnnn       | "NNNN"
}

test "an intact story comes through from among any wreckage" (
  before: List<Scrap>,
  noise: List<u8>,
  after: List<Scrap>,
) {
  var line = Line { drops: [] }
  line.stream.extend(noise)
  for scrap in before { _ = line.carry(scrap.text) }
  line.send(plain_message(:lines, :zoned))
  for scrap in after { _ = line.carry(scrap.text) }

  sent = line.transmissions[0]
  pieces = stories.split(line.stream).list()
  expect_tiling(line.stream, pieces)
  expect pieces.any(piece => {
    piece.span == Span { start: sent.start, end: sent.end }
      and piece.content is :story(story)
      and story.header == sent.header
      and story.text.of(line.stream) == sent.text
      and story.lost.is_empty()
  })
}
