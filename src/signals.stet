// The signals that a telex carrier puts between messages: NNNN after one, and ZCZC and some routing
// before the next.
import ./filler_spec { is_all_filler }
import ./variations
import ./wire { soh, eot, filler }

const framing = ascii_set_where(byte => byte is wire.soh | wire.stx | wire.etx | wire.eot)

// Whether start..end is a whole gap between messages, with nothing in it but signals and filler.
pub fn is_signal_gap(stream: [u8], start: Size, end: Size) -> Bool {
  require start <= end <= stream.size
  claim result == is_carrier_gap(stream, start, end)

  (start == 0 or stream[start - 1] == eot)
    and (end == stream.size or stream[end] == soh)
    and are_signals(stream[start..end])
    and not has_sign_of_message(stream[start..end])
}

// Routing has no form of its own, so anything may follow ZCZC.
fn are_signals(gap: [u8]) -> Bool {
  claim result == has_signal_form(gap)

  first = gap.skip(0, filler)
  if not gap[first..].starts_with("NNNN") { return gap[first..].starts_with("ZCZC") }

  second = gap.skip(first + "NNNN".size, filler)
  second == gap.size or gap[second..].starts_with("ZCZC")
}

// A message that lost its SOH lies in the gap before it, and mustn't vanish as routing.
fn has_sign_of_message(gap: [u8]) -> Bool {
  gap.find_in(framing) is not none or variations.has_header(gap)
}

// A gap that's passed over, as README.md describes it, in words that owe nothing to the code above.
pub spec fn is_carrier_gap(stream: [u8], start: Int, end: Int) -> Bool {
  0 <= start < end <= stream.size
    and (start == 0 or stream[start - 1] == 0x04)
    and (end == stream.size or stream[end] == 0x01)
    and has_signal_form(stream[start..end])
    and (every at in start..end { stream[at] is not 1..=4 })
    and not variations.holds_header(stream[start..end])
}

// Apart from filler, it's NNNN alone, ZCZC and anything, or NNNN and then ZCZC and anything.
spec fn has_signal_form(gap: [u8]) -> Bool {
  any at in 0..gap.size {
    is_all_filler(gap, 0, at)
      and (appears_at(gap, "ZCZC".bytes, at)
        or (appears_at(gap, "NNNN".bytes, at) and may_follow_nnnn(gap, at + 4)))
  }
}

spec fn may_follow_nnnn(gap: [u8], from: Int) -> Bool {
  is_all_filler(gap, from, gap.size) or any at in from..gap.size {
    is_all_filler(gap, from, at) and appears_at(gap, "ZCZC".bytes, at)
  }
}
