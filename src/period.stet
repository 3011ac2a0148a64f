// The class period that a lesson has to fit.

pub data Length { minutes: Int } where 1 <= minutes <= 1440

pub const length_rule = "a whole number of minutes from 1 to 1440"

pub Length is Shown {
  fn text(self) -> Text { "{@minutes}" }
}

pub Length is FromText {
  misfit = "must be {length_rule}"

  fn read(text: Str) -> Length? {
    claim (result is not none)
      == (text.bytes.all(byte => byte.is_digit()) and 1 <= value_of_digits(text, 10) <= 1440)
    claim if result is some(length) { length.minutes == value_of_digits(text, 10) }

    minutes = try text.to_u64()
    if 1 <= minutes <= 1440 { Length { minutes: Int(minutes) } } else { none }
  }
}

const minutes_per_day = 24 * 60

pub type ClockTime { since_midnight: Int } where 0 <= since_midnight < minutes_per_day

pub ClockTime is Shown {
  fn text(self) -> Text {
    "{@since_midnight / 60}:{(@since_midnight % 60).zero_pad(2)}"
  }
}

pub ClockTime is FromText {
  misfit = "must be a time from 0:00 to 23:59, like 9:05"

  fn read(text: Str) -> ClockTime? {
    (hour_digits, some(minute_digits)) = text.cut(':') else return none
    if hour_digits.size > 2 or minute_digits.size != 2 { return none }

    hour = try hour_digits.parse_digits(10)
    minute = try minute_digits.parse_digits(10)
    if hour < 24 and minute < 60 { ClockTime { since_midnight: 60 * hour + minute } } else { none }
  }
}

fn ClockTime.plus(self, minutes: Int) -> ClockTime {
  ClockTime { since_midnight: (@since_midnight + minutes).floor_mod(minutes_per_day) }
}

pub data Period { length: Length, start: ClockTime? = none }

// As in "40 min" or "40 min, 9:05-9:45".
pub fn Period.describe(self) -> Text {
  minutes = @length.minutes
  if @start is some(start) {
    "{minutes} min, {start}-{start.plus(minutes)}"
  } else {
    "{minutes} min"
  }
}

// Names one of the period's minutes, which count from 0, as in "minute 13" or "9:18".
pub fn Period.time_at(self, minute: Int) -> Text {
  if @start is some(start) { "{start.plus(minute)}" } else { "minute {minute}" }
}
