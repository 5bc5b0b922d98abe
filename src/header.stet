// A message's header, which is two lines:
//
//     byn0178 2 pol 195 optional information
//     Bonn-Budget
//
// The first has the source, message number, priority, category and word count, and the second has
// the keywords.
import ./characters
import ./filler_spec { wordless }
import ./shape { are_digits, are_letters, has_space_at }
import ./wire { line_ends }

// After the first line, filler counts as white space.
const blanks = ascii_set_where(byte => byte.is_space() or wire.filler.has(byte))

pub type Priority = Int where 1 <= it <= 6  // 1 is the most urgent.

pub data Header {
  source: Text,
  number: Text,  // This is text so that it keeps its leading zeros.
  priority: Priority,
  category: Text,
  word_count: Int,
  information: Text,
  keywords: Text,
}

// Reads the bytes between SOH and STX. A line may have lost its CR or its LF. If the first line
// lost both, nothing says where the keywords begin, so there's no header.
pub fn parse(bytes: [u8]) -> Header? {
  claim if is_well_formed(bytes) { result is not none }
  claim if result is some(header) { has_fields_of(bytes, header) }
  claim if result is some(header) { header.source.bytes == source_of(bytes) }
  claim if result is not none {
    not keyword_line(bytes).has('\r') and not keyword_line(bytes).has('\n')
  }

  // This step spares the proof a long search.
  prove every at: Layout {
    if has_layout(bytes, at) { has_readable_lines(bytes, at) }
  } by {
    if has_layout(bytes, at) { well_formed_lines_are_read(bytes, at) }
  }

  line_end = try bytes.find_in(line_ends)
  first_line = bytes[..line_end]
  fields = try shape.fields_at(first_line, 0)
  after_fields = first_line[fields.end..]
  if not (after_fields.is_empty() or after_fields.starts_with(" ")) { return none }

  information = after_fields.trim()
  keywords = try second_line(bytes[line_end..], has_information: not information.is_empty())

  Header {
    source: characters.decode(fields.source),
    number: characters.decode(fields.number),
    priority: try Priority.of(fields.priority),
    category: characters.decode(fields.category),
    word_count: try fields.word_count.parse_digits(10),
    information: characters.decode(information),
    keywords: characters.decode(keywords),
  }
}

// Returns the keywords, from all that follows the first line's words. It's none if they may have
// run into the first line, or if there are words on a third.
fn second_line(rest: [u8], has_information: Bool) -> [u8]? {
  words = rest.trim_chars(blanks)
  if words.find_in(line_ends) is not none { return none }

  has_words = not words.is_empty()
  before_words = rest[..rest.size - rest.trim_start_chars(blanks).size]
  is_second_line = match lines_ended_by(before_words) {
    :one => has_words
    :two_or_more => not has_words

    // A teleprinter's header has an LF somewhere. Without one, each CR ends a line.
    :unclear if has_words => rest.has('\n')

    // If the CRs end just one line, the keywords may be hiding in the optional information.
    :unclear => not has_information
  }

  if is_second_line { words } else { none }
}

// Two CRs are unclear. They may end two lines, or just one, as a teleprinter's CR CR LF does.
type LinesEnded = one | two_or_more | unclear

// Takes a run of blanks that begins with a line's end.
fn lines_ended_by(run: [u8]) -> LinesEnded {
  // An LF is always the last of a line's end, so a CR or an LF after it ends another line.
  if run.find('\n') is some(at) and run[at + 1..].find_in(line_ends) is not none {
    return :two_or_more
  }

  if run.find('\r') == run.find_last('\r') { :one } else { :unclear }
}

// Every one of this header's fields is the one that stands in these bytes.
pub spec fn has_fields_of(bytes: [u8], header: Header) -> Bool {
  opens_with_fields_of(bytes, header)
    and header.word_count == value_of_digits(word_count_of(bytes, header), 10)
    and header.information == characters.decode(information_of(bytes, header))
    and header.keywords == characters.decode(keyword_line(bytes))
}

// The bytes begin with this header's source and number, and then its priority and category, each
// between spaces. None of them has a space of its own, so none can be taken from another's place.
spec fn opens_with_fields_of(bytes: [u8], header: Header) -> Bool {
  number = header.source.size
  priority = number + header.number.size + 1
  category = priority + 2
  are_letters(bytes, 0, header.source.size)
    and appears_at(bytes, header.source.bytes, 0)
    and are_digits(bytes, number, header.number.size)
    and appears_at(bytes, header.number.bytes, number)
    and has_space_at(bytes, priority - 1)
    and has_space_at(bytes, priority + 1)
    and bytes[priority] == '0' + header.priority
    and are_letters(bytes, category, header.category.size)
    and appears_at(bytes, header.category.bytes, category)
    and has_space_at(bytes, category + header.category.size)
}

// All that comes before the message number.
pub spec fn source_of(bytes: [u8]) -> [u8] {
  bytes[..(bytes.find_where(byte => byte.is_digit()) else bytes.size)]
}

// All of the first line that follows this header's category and the space after it.
spec fn after_category(bytes: [u8], header: Header) -> [u8] {
  start = header.source.size + header.number.size + header.category.size + 4
  end = bytes.find_where(byte => byte is '\r' | '\n') else bytes.size
  if start <= end { bytes[start..end] } else { [] }
}

spec fn word_count_of(bytes: [u8], header: Header) -> [u8] {
  rest = after_category(bytes, header)
  rest[..rest.find_or_end(' ')]
}

// All of the first line that follows the word count, without the white space around it.
spec fn information_of(bytes: [u8], header: Header) -> [u8] {
  rest = after_category(bytes, header)
  rest[rest.find_or_end(' ')..].trim()
}

// All that follows the first line, without the white space and filler around it.
spec fn keyword_line(bytes: [u8]) -> [u8] {
  bytes[(bytes.find_where(byte => byte is '\r' | '\n') else bytes.size)..].trim_chars(wordless)
}

// Where the parts of a header start or end.
pub spec data Layout {
  number: Int,
  number_end: Int,
  category_end: Int,
  information: Int,
  information_end: Int,
  keywords: Int,
  keywords_end: Int,
  lines_end: Int,
}

// A header as README.md and NOTES.md describe it, in words that owe nothing to `parse`.
pub spec fn is_well_formed(bytes: [u8]) -> Bool {
  any at: Layout { has_layout(bytes, at) }
}

pub spec fn has_layout(bytes: [u8], at: Layout) -> Bool {
  has_standard_fields(bytes, at) and has_two_lines(bytes, at)
}

spec fn has_standard_fields(bytes: [u8], at: Layout) -> Bool {
  category = at.number_end + 3
  word_count = at.category_end + 1
  1 <= at.number <= 3
    and are_letters(bytes, 0, at.number)
    and 3 <= at.number_end - at.number <= 4
    and are_digits(bytes, at.number, at.number_end - at.number)
    and has_space_at(bytes, at.number_end)
    and has_space_at(bytes, at.number_end + 2)
    and bytes[at.number_end + 1] is '1'..='6'
    and 1 <= at.category_end - category <= 3
    and are_letters(bytes, category, at.category_end - category)
    and has_space_at(bytes, at.category_end)
    and 1 <= at.information - word_count <= 4
    and are_digits(bytes, word_count, at.information - word_count)
}

spec fn has_two_lines(bytes: [u8], at: Layout) -> Bool {
  is_line(bytes, at.information, at.information_end, at.keywords)
    and is_line(bytes, at.keywords, at.keywords_end, at.lines_end)
    and (every i in at.lines_end..bytes.size { wordless.has(bytes[i]) })
    and (if at.information < at.information_end { bytes[at.information] == ' ' })
    // A lone CR can't always be told from the blank line after it (README.md, Limits).
    and (bytes[at.keywords - 1] == '\n'
      or (any i in at.keywords..at.keywords_end { not wordless.has(bytes[i]) })
      or (bytes[at.keywords_end] == '\r'
        and every i in at.information..at.information_end { bytes[i].is_space() }))
}

// The bytes in start..end are on one line, and those in end..next are CR, LF or CR LF.
spec fn is_line(bytes: [u8], start: Int, end: Int, next: Int) -> Bool {
  0 <= start <= end < next <= bytes.size
    and (every i in start..end { bytes[i] is not '\r' | '\n' })
    and bytes[end..next] is ['\r'] | ['\n'] | ['\r', '\n']
}

// What `parse` finds in each line of a header with this layout. This is only for a step of its
// proof, so it may call the code. No slice in the code is longer than 1 << 48.
spec fn has_readable_lines(bytes: [u8], at: Layout) -> Bool {
  require has_layout(bytes, at) and bytes.size <= 1 << 48

  has_information = not bytes[at.information..at.information_end].trim().is_empty()
  bytes.find_in(line_ends) == at.information_end
    and shape.fields_at(bytes[..at.information_end], 0) is some(fields)
    and fields.end == at.information
    and 1 <= fields.priority <= 6
    and fields.word_count.parse_digits(10) is not none
    and second_line(bytes[at.information_end..], has_information) is not none
}

proof fn well_formed_lines_are_read(bytes: [u8], at: Layout) {
  require has_layout(bytes, at) and bytes.size <= 1 << 48
  claim has_readable_lines(bytes, at)
}
