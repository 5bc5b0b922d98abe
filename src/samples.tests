// Helpers for writing feeds in tests, where < [ ] > stand for SOH, STX, ETX and EOT.

pub fn encoded(feed: Str) -> List<u8> {
  feed.bytes.map(byte => match byte {
    '<' => u8(1)
    '[' => u8(2)
    ']' => u8(3)
    '>' => u8(4)
    else => byte
  })
}
