fn reread(date: Str, word: Str) -> Text? {
  time_text(try parse_time(try time.Date.parse(date), word))
}

expect reread("2027-01-04", "08:05") == "2027-01-04 08:05"
expect reread("2028-02-28", "24:00") == "2028-02-29 00:00"
expect reread("1969-12-31", "23:59") == "1969-12-31 23:59"
expect reread("0000-01-01", "00:00") == "0000-01-01 00:00"
expect reread("9999-12-31", "23:59") == "9999-12-31 23:59"
expect reread("9999-12-31", "24:00") is none

test "a malformed time is refused" {
  expect reread("2027-01-04", each("", "8:00", "08:60", "24:01", "08.00", "+8:00", "é:00")) is none
}

expect parse_length("72h") == 4_320
expect parse_length("1d6h30m") == 1_830
expect fine_length_text(183_025) == "1d6h30.25m"
expect length_text(0) == "0m"
expect length_text(10) == "10m"

test "a malformed length is refused" {
  expect parse_length(each("", "72", "h", "1h1d", "1h1h", "-1h", "1.5h", "9000000000000000000d"))
    is none
}

test "a length reads back as it was shown" (length: Length) {
  expect parse_length(length_text(length)) == length
}
