test "a time shows its hours and its fraction only if it has them" {
  expect format(0s) == "0:00"
  expect format(59m + 59s) == "59:59"
  expect format(1h) == "1:00:00"
  expect format(2h + 59m + 58.4s) == "2:59:58.4"
  expect format(26h + 1us) == "26:00:00.000001"
}

test "a time reads back as it was written" (written: Time) { expect parse("{written}") == written }

test "the first part may be 60 or more" { expect parse("75:00.50") == Time(75m + 0.5s) }

test "a malformed or enormous time is refused" {
  expect parse(each("", "10", "2:5", "2:60", "-1:00", "1:00.", "1:00:00:00", ":00")) is none
  expect parse(each("1:00.1234567", "1:00.-1", "999999999999999999:00:00")) is none
}
