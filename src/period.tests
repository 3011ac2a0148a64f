test "a period lasts from 1 to 1440 whole minutes" {
  expect ["1", "45", "045", "1440"].filter_map(text => Length.read(text)?.minutes)
    == [1, 45, 45, 1440]
  expect Length.read(each("", "0", "1441", "-5", "+45", "4.5", "45 min", "1,000", "\u{664}"))
    is none
  expect Length.read("18446744073709551661") is none
}
