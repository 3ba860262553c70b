fn hours(text: Str) -> Hours { Hours.read(text) else panic("not hours") }

expect hours("06:00-09:30") == Hours { from: 21_600, until: 34_200 }
expect hours("00:00-24:00") == whole_day

test "hours are read back as they're written" {
  text = each("06:00-09:00", "22:00-02:00", "23:59-00:00", "23:59-24:00", "00:00-00:01")
  expect "{hours(text)}" == text
}

test "any other form, or the same time twice, is refused" {
  text = each(
    "",
    "06:00",
    "06:00-",
    "-09:00",
    "06-09",
    "6:00-09:00",
    "006:00-09:00",
    "06:00-09:0",
    "06:00:00-09:00:00",
    "06:00-09:00-12:00",
    "06:00 - 09:00",
    "06:00–09:00",
    "06.00-09.00",
    "+6:00-09:00",
    "06:00--9:00",
    "06:+0-09:00",
    "06:60-09:00",
    "06:00-23:60",
    "06:00-24:01",
    "06:00-25:00",
    "24:00-06:00",
    "24:00-24:00",
    "06:00-06:00",
    "00:00-00:00",
  )
  expect Hours.read(text) is none
}

fn has(text: Str, clock: Size) -> Bool { hours(text).has(clock) }

test has {
  "06:00-09:00", 21_599  => false
  "06:00-09:00", 21_600  => true
  "06:00-09:00", 32_399  => true
  "06:00-09:00", 32_400  => false
  "06:00-09:00", 108_900 => true
  "22:00-02:00", 79_199  => false
  "22:00-02:00", 79_200  => true
  "22:00-02:00", 0       => true
  "22:00-02:00", 93_599  => true
  "22:00-02:00", 93_600  => false
  "22:00-24:00", 86_399  => true
  "22:00-24:00", 86_400  => false
  "22:00-00:00", 86_399  => true
  "22:00-00:00", 86_400  => false
}

test "the seconds within the hours agree with counting them one by one" {
  some_hours = hours(each("06:00-09:00", "22:00-02:00", "22:00-00:00", "00:00-24:00"))
  start = each(0, 21_601, 86_399)
  seconds = each(0, 1, 10_800, 200_000)
  var counted = 0
  for clock in start..start + seconds {
    if some_hours.has(clock) { counted += 1 }
  }

  expect some_hours.seconds_in(start, start + seconds) == counted
}

expect hours("22:00-02:00").seconds_in(0, 72_000_000_000_000_000 / day * day)
  == 72_000_000_000_000_000 / day * 14_400
