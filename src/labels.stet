// What --missing knows a message by: its series, and its label within that series.
import ./shape { are_digits, are_letters, has_space_at }

pub type Number = u16 where it <= 9999
pub type Digits = Int where 3 <= it <= 4

pub spec fn fits(number: Int, digits: Int) -> Bool {
  number <= if digits == 3 { 999 } else { 9999 }
}

// Message numbers are only comparable if they have the same source and the same count of digits.
pub data Series { source: [u8], digits: Digits }

// Writes a number as this series' headers do, with leading zeros.
pub fn Series.spell(self, number: Number) -> Text { Int(number).zero_pad(@digits) }

// What a resend has in common with the message that it replaces, within a series. A damaged message
// may have any digit as its priority.
pub data Label { number: Number, priority: u8, category: [u8] }

// Reads the series and the label that these bytes open with, even if the rest is damaged.
pub fn identify(bytes: [u8]) -> (Series, Label)? {
  claim (result is not none) == shape.is_shaped_like_header(bytes, 0)
  claim if result is some((series, label)) { opens_with_label(bytes, series, label) }
  claim if result is some((series, label)) { fits(label.number, series.digits) }

  fields = try shape.fields_at(bytes, 0)
  number = try Number.of(try fields.number.parse_digits(10))
  series = Series { source: fields.source, digits: fields.number.size }
  (series, Label { number, priority: fields.priority, category: fields.category })
}

// The bytes begin with this source and number, and then this priority and category, each between
// spaces.
pub spec fn opens_with_label(bytes: [u8], series: Series, label: Label) -> Bool {
  number = series.source.size
  priority = number + series.digits + 1
  category = priority + 2
  are_letters(bytes, 0, series.source.size)
    and appears_at(bytes, series.source, 0)
    and are_digits(bytes, number, series.digits)
    and label.number == value_of_digits(bytes[number..priority - 1], 10)
    and has_space_at(bytes, priority - 1)
    and has_space_at(bytes, priority + 1)
    and bytes[priority] == '0' + Int(label.priority)
    and are_letters(bytes, category, label.category.size)
    and appears_at(bytes, label.category, category)
    and has_space_at(bytes, category + label.category.size)
}
