test "a reading time is rounded up to a second" {
  expect clock_time(reading_seconds(0, 300)) == "0:00"
  expect clock_time(reading_seconds(1, 300)) == "0:01"
  expect clock_time(reading_seconds(300, 300)) == "1:00"
  expect clock_time(reading_seconds(18_301, 300)) == "61:01"
  expect reading_seconds(5, Int.max_value()) == 1
}

test "an excerpt is one line, and shows where it was shortened" {
  chars = "{"a".repeat(30)}\nsé\t{"b".repeat(23)}".char_list()
  expect excerpt(chars, Span { start: 31, end: 33 }) == "…{"a".repeat(23)} [sé] {"b".repeat(23)}"
  expect excerpt(chars, Span { start: 0, end: 1 }) == "[a]{"a".repeat(24)}…"
}

test "a teammate's text can't control the terminal" {
  expect section("Title", ["a\u{1b}[2Jb"]) == "\nTitle\n  a\u{fffd}[2Jb\n"
}
