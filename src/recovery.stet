// Reads one piece as a story, or fails with the first damage that it finds.
//
// Between two stories there are three control characters: ETX, EOT and SOH. The boundary is certain
// if one of them is left, and a time stamp or a header stands where the others were. With none
// left, it may as well be one story that quotes another, so both sides are set aside.
part of stories

// A trailer is a time stamp of 17 characters, a space, and up to 32 that separate messages.
const max_trailer_size = 50

// The bytes of a piece apart from its SOH and its EOT, and whether it has those.
data Frame {
  start: Size,
  end: Size,
  has_soh: Bool,
  has_eot: Bool,
  is_end_marked: Bool,  // Its own EOT or the next SOH is at `end`.
} where start <= end

fn frame_of(stream: [u8], span: Span) -> Frame {
  require span.start < span.end <= stream.size

  has_soh = stream[span.start] == soh
  has_eot = stream[span.end - 1] == eot
  Frame {
    start: if has_soh { span.start + 1 } else { span.start },
    end: if has_eot { span.end - 1 } else { span.end },
    has_soh,
    has_eot,
    is_end_marked: has_eot or stream.get(span.end) == soh,
  }
}

fn read_story(stream: [u8], span: Span) -> Story {
  require span.start < span.end <= stream.size

  frame = frame_of(stream, span)
  check_start(stream, frame)
  (fields, text_start) = read_header(stream, frame)
  (text, has_etx) = read_text(stream, frame, text_start, fields.source.bytes)
  trailer = Span { start: if has_etx { text.end + 1 } else { text.end }, end: frame.end }
  check_trailer(trailer.of(stream), frame.is_end_marked)

  var lost = List<Mark>()
  if not frame.has_soh { lost.push(:soh) }
  if not has_etx { lost.push(:etx) }
  if not frame.has_eot { lost.push(:eot) }

  Story { header: fields, text, trailer, lost }
}

fn check_start(stream: [u8], frame: Frame) {
  require frame.end <= stream.size

  if not shape.starts_at(stream, frame.start) { fail Damage.no_header }
  if not frame.has_soh and not is_between_messages(stream[..frame.start]) {
    fail Damage.uncertain_start
  }
}

// Whether no message is under way after these bytes. Apart from filler, they have to be empty, or
// end with EOT, with ETX, or with ETX and a stamp.
fn is_between_messages(before: [u8]) -> Bool {
  sent = before.trim_end_chars(wire.filler)
  if sent.is_empty() or sent.last() == eot { return true }

  // This is room for the ETX and the longest trailer, with any filler before its stamp. Without a
  // limit, each header in a feed with no ETX would search all the way back to the feed's start.
  within_reach = sent.last_items(1 + max_trailer_size)
  (_, some(after_etx)) = within_reach.cut_last(etx) else return false
  is_bare_trailer(after_etx)
}

// Returns the header, and where the text starts.
fn read_header(stream: [u8], frame: Frame) -> (Header, Size) {
  require frame.end <= stream.size

  stx_at = find_mark(stream, stx, frame.start, frame.end) else fail Damage.no_text_start
  bytes = stream[frame.start..stx_at]
  if not can_be_one_header(bytes) { fail Damage.run_on }
  fields = header.parse(bytes) else fail Damage.bad_header
  (fields, stx_at + 1)
}

// The header's own message number comes before its first space.
fn can_be_one_header(bytes: [u8]) -> Bool {
  not bytes.has(etx) and not variations.has_header(bytes[bytes.find_or_end(' ')..])
}

// Returns the text, and whether an ETX ends it.
fn read_text(stream: [u8], frame: Frame, start: Size, source: [u8]) -> (Span, Bool) {
  require frame.start < start <= frame.end <= stream.size

  if find_mark(stream, stx, start, frame.end) is not none { fail Damage.run_on }

  // A stamp counts in the header too.
  etx_at = find_mark(stream, etx, start, frame.end)
  before_etx = stream[frame.start..(etx_at else frame.end)]
  if continues_after_stamp(before_etx, has_etx: etx_at is not none) { fail Damage.run_on }

  end = etx_at else return (text_before_stamp(stream, frame, start, source), false)
  check_for_agency_header(stream[start..end], source)
  (Span { start, end }, true)
}

// Returns the text of a story that lost its ETX.
fn text_before_stamp(stream: [u8], frame: Frame, start: Size, source: [u8]) -> Span {
  require frame.start < start <= frame.end <= stream.size

  if not frame.is_end_marked { fail Damage.uncertain_end }
  (size, _) = stamp.find(stream[start..frame.end]) else fail Damage.uncertain_end
  end = start + size
  check_for_agency_header(stream[start..end], source)

  // A stamp straight after a digit may be the end of a figure, as in "3120000 May 26". This comes
  // last so that `run_on` wins, since an editor most needs to know that there may be two stories.
  if stream[end - 1].is_digit() { fail Damage.uncertain_end }

  Span { start, end }
}

// A stamp ends a story, so what follows one may be the next, with a header that we don't recognize.
// A story may cite one in prose, unless it lost its ETX and a stamp has to show where it ends.
fn continues_after_stamp(bytes: [u8], has_etx: Bool) -> Bool {
  stamp.find(bytes, skips_prose: has_etx) is some((_, end)) and not wire.is_filler(bytes[end..])
}

// Prose such as "CAC40 a perdu 2%" has a header's loose shape too, so only its source tells.
fn check_for_agency_header(text: [u8], source: [u8]) {
  if variations.has_header_from(text, source) { fail Damage.run_on }
}

fn check_trailer(bytes: [u8], is_end_marked: Bool) {
  if not can_be_trailer(bytes) { fail Damage.run_on }
  if not is_end_marked and not is_bare_trailer(bytes) { fail Damage.run_on }
}

fn can_be_trailer(bytes: [u8]) -> Bool {
  not bytes.has(etx)
    and bytes.trim_chars(wire.filler).size <= max_trailer_size
    and not variations.has_header(bytes)
}

// Whether this has nothing that could be the start of another message.
fn is_bare_trailer(bytes: [u8]) -> Bool {
  claim if result { is_stamp_at_most(bytes) }

  trailer = bytes.trim_chars(wire.filler)
  trailer.is_empty() or stamp.find(trailer) == (0, trailer.size)
}

// Returns the position of the first `mark` in start..end.
fn find_mark(stream: [u8], mark: u8, start: Size, end: Size) -> Size? {
  require start <= end <= stream.size

  start + try stream[start..end].find(mark)
}
