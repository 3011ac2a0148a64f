test "a period lasts from 1 to 1440 whole minutes" {
  expect ["1", "45", "045", "1440"].filter_map(text => Length.read(text)?.minutes)
    == [1, 45, 45, 1440]
  expect Length.read(each("", "0", "1441", "-5", "+45", "4.5", "45 min", "1,000", "\u{664}"))
    is none
  expect Length.read("18446744073709551661") is none
}

test "a start is one or two digits, a colon and two digits, on a 24-hour clock" {
  expect ["0:00", "00:00", "9:05", "09:48", "23:59"]
      .filter_map(text => ClockTime.read(text))
      .map(time => time.since_midnight)
    == [0, 0, 545, 588, 1439]
  expect ClockTime.read(each("24:00", "9:60", "9:5", "9:005", "009:05", ":05", "9:", "905")) is none
  expect ClockTime.read(each("", "+9:05", "9:+5", "-0:05", " 9:05", "9:05am", "9:05:00")) is none
}

test "every minute of the day is read, printed and followed by the next" {
  var expected = ClockTime { since_midnight: 0 }
  for hour in 0..24 {
    for minute in 0..60 {
      text = "{hour}:{minute / 10}{minute % 10}"
      expect ClockTime.read(text) == expected and "{expected}" == text
      expected = expected.plus(1)
    }
  }

  expect "{expected}" == "0:00"
}

test "a period with a start says when it begins and ends" {
  start = ClockTime.read("9:05")
  expect Period { length: Length { minutes: 40 } }.describe() == "40 min"
  expect Period { length: Length { minutes: 40 }, start }.describe() == "40 min, 9:05-9:45"
  expect Period { length: Length { minutes: 1440 }, start }.describe() == "1440 min, 9:05-9:05"
}
