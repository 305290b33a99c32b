test "a time has a date, and up to six places" {
  expect parse_time("0000-01-01 00:00:00") == 0
  expect parse_time("0000-01-02T01:02:03.25") == 90_123_250_000
  expect parse_time("0000-01-01 00:00:00.000001") == 1
  expect parse_time("9999-12-31 23:59:59.999999") is not none
}

test "leap days are counted" {
  (year, days) = each((2027, 1), (2028, 2), (2100, 1), (2400, 2))
  before = parse_time("{year}-02-28 23:00:00") else panic("that's a time")
  expect parse_time("{year}-03-01 23:00:00") == before + days * 86_400_000_000
}

test "anything else isn't a time" {
  day = "2027-01-06"
  expect parse_time(each("", "09:00:00", "2027-02-30 09:00:00", "{day}_09:00:00", "{day} 09:00"))
    is none
  clock = each("24:00:00", "09:00:60", "09:00:00.", "09:00:00.-5", "09:00:00.1234567", "09:00:00Z")
  expect parse_time("{day} {clock}") is none
}

test "a time reads back as it was written" (reading: Reading) {
  expect parse_time(format_time(reading)) == reading
}

test "a pace is minutes and seconds" {
  expect parse_pace("2:30") == 150
  expect parse_pace("0:01") == 1
  expect parse_pace(
    each("150", "2.5", "2:5", "2:60", "0:00", "-2:30", ":30", "999999999999999999:00")
  ) is none
}

test "results are hours, minutes and seconds" {
  expect [0, 59, 3600, 90_061].map(format_seconds) == ["0:00:00", "0:00:59", "1:00:00", "25:01:01"]
}
