// Helpers for writing feeds in tests, where < [ ] > stand for SOH, STX, ETX and EOT.

pub const budget = "<byn0178 2 pol 195\r\nBonn\r\n[It passed.\r\n]071045 GMT jan 91>"
pub const storm = "<ap179 1 i 4 urgent\r\nStorm\r\n[It blew.]071046 jan 91>"

pub fn encoded(feed: Str) -> List<u8> {
  feed.bytes.map(byte => match byte {
    '<' => u8(1)
    '[' => u8(2)
    ']' => u8(3)
    '>' => u8(4)
    else => byte
  })
}
