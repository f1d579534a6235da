test "a time is seconds, m:ss or h:mm:ss" {
  expect parse("0", :down) == 0
  expect parse("75.5", :down) == 75_500
  expect parse("1:15.05", :down) == 75_050
  expect parse("90:00", :down) == 5_400_000
  expect parse("01:02:03,004", :down) == 3_723_004
}

test "a time that's finer than a millisecond is rounded as asked" {
  expect parse("1.999001", :down) == 1999
  expect parse("1.999001", :up) == 2000
  expect parse("1.999000", :up) == 1999
}

test "anything else is refused" {
  text = each(
    "",
    "-1",
    "+1",
    "1.",
    ".5",
    "1.2.3",
    "1e3",
    "1:5",
    "1:60",
    "1:",
    "0:01:02:03",
    "1.5:00",
    "1.é",
    "100000000001",
    "99999999999999:00:00",
    "99999999999999999999999",
  )
  expect parse(text, :down) is none
}

test "lengths and times are written plainly" {
  expect [0, 50, 2250, 10_000, 100_001].map(millis => seconds(millis))
    == ["0 s", "0.05 s", "2.25 s", "10 s", "100.001 s"]
  expect running_time(245_999) == "4:05"
  expect running_time(3_845_000) == "1:04:05"
}

test "what's written reads back" (millis: Millis) {
  expect parse(seconds(millis).trim_suffix(" s"), each(Rounding.all)) == millis
  expect parse(running_time(millis), :down) == millis - millis % 1000
}
