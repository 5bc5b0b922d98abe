// The signals that a telex carrier puts between messages: NNNN after one, and ZCZC and some routing
// before the next.
import ./variations
import ./wire { soh, eot, filler }

const framing = ascii_set_where(byte => byte is wire.soh | wire.stx | wire.etx | wire.eot)

// Whether start..end is a whole gap between messages, with nothing in it but signals and filler.
pub fn fill_gap(stream: [u8], start: Size, end: Size) -> Bool {
  require start <= end <= stream.size

  (start == 0 or stream[start - 1] == eot)
    and (end == stream.size or stream[end] == soh)
    and are_signals(stream[start..end])
    and not has_sign_of_message(stream[start..end])
}

// Routing has no form of its own, so anything may follow ZCZC.
fn are_signals(gap: [u8]) -> Bool {
  first = gap.skip(0, filler)
  if not gap[first..].starts_with("NNNN") { return gap[first..].starts_with("ZCZC") }

  second = gap.skip(first + "NNNN".size, filler)
  second == gap.size or gap[second..].starts_with("ZCZC")
}

// A message that lost its SOH lies in the gap before it, and mustn't vanish as routing.
fn has_sign_of_message(gap: [u8]) -> Bool {
  gap.find_in(framing) is not none or variations.has_header(gap)
}
