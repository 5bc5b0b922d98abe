// Helpers for writing feeds in tests, where < [ ] > stand for SOH, STX, ETX and EOT.

pub const budget = "<byn0178 2 pol 195\r\nBonn\r\n[It passed.\r\n]071045 GMT jan 91>"
pub const storm = "<ap179 1 i 4 urgent\r\nStorm\r\n[It blew.]071046 jan 91>"

// The listing of a feed that has just `budget`.
pub const budget_entry = """
  Story byn0178 (offset 0, 58 bytes)
  Priority: 2
  Category: pol
  Keywords: Bonn
  Words:    195
  Trailer:  071045 GMT jan 91

      It passed.


  """

pub fn encoded(feed: Str) -> List<u8> {
  feed.bytes.map(byte => match byte {
    '<' => u8(1)
    '[' => u8(2)
    ']' => u8(3)
    '>' => u8(4)
    else => byte
  })
}

// A message that has all four control characters.
pub fn message(header: Str, text: Str = "Text.", trailer: Str = "071045 GMT jan 91") -> Text {
  "<{header}[{text}]{trailer}>"
}

// A message whose header begins with these fields, as in "a001 3 pol", and is sound after them.
pub fn story(fields: Str, text: Str = "Text.", trailer: Str = "071045 GMT jan 91") -> Text {
  message("{fields} 1\r\nK\r\n", text, trailer)
}

// The same without its STX, so that it's set aside.
pub fn fragment(fields: Str) -> Text { story(fields).replace("[", "") }

// A message as a carrier delivers it.
pub fn carried(sent: Str) -> Text { "ZCZC WLA123\r\n{sent}\r\nNNNN\r\n" }
