test "a wait runs across the end of the period" {
  expect wait_for(120, 3600, now: 3480) == 240
  expect wait_for(0, 3600, now: 3599) == 1
  expect wait_for(120, 1800, now: 121) == 1799
  expect wait_for(120, 1800, now: 1920) == 0
  expect wait_for(-60, 1800, now: -7200) == 1740
}

test "times are minutes, with or without seconds" {
  expect parse("7") == 420
  expect parse("07:05") == 425
  expect parse("75:00") == 4500
  expect parse_offset("+2") == 120
  expect parse_offset("-0:30") == -30
  expect show(425) == "7:05"
  expect show(-30) == "-0:30"
}

test "anything else isn't a time" {
  text = each("", ":30", "7:", "7:5", "7:60", "7:005", "1:02:03", "7.5", " 7", "--1", "+-1", "++1")
  expect parse(text) is none
  expect parse_offset(text) is none
}

test "a time can't be negative or overflow" {
  expect parse(each("-1", "71582788:16", "9223372036854775807", "99999999999999999999")) is none
}

test "what's shown reads back" (seconds: Offset) { expect parse_offset(show(seconds)) == seconds }
