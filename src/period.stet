// The class period that a lesson has to fit.

pub data Length { minutes: Int } where 1 <= minutes <= 1440

pub const length_rule = "a whole number of minutes from 1 to 1440"

pub fn Length.read(text: Str) -> Length? {
  claim (result is not none)
    == (text.bytes.all(byte => byte.is_digit()) and 1 <= value_of_digits(text, 10) <= 1440)
  claim if result is some(length) { length.minutes == value_of_digits(text, 10) }

  minutes = try text.to_u64()
  if 1 <= minutes <= 1440 { Length { minutes: Int(minutes) } } else { none }
}
