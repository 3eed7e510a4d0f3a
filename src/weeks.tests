fn date(text: Str) -> Date { Date.parse(text) else panic("that's a date") }

fn shown(pivot: Str, count: WeekCount, seconds: SecondsIntoWeek) -> Text {
  resolved = resolve(date(pivot), count, seconds)
  "{resolved.full_week} {resolved.date} {resolved.time}"
}

test "the known rollovers fall on their dates" {
  expect shown("1980-01-06", 0, 0) == "0 1980-01-06 00:00:00"
  expect shown("1990-01-01", 1023, 604_799) == "1023 1999-08-21 23:59:59"
  expect shown("1990-01-01", 0, 0) == "1024 1999-08-22 00:00:00"
  expect shown("2010-06-15", 1023, 604_799) == "2047 2019-04-06 23:59:59"
  expect shown("2010-06-15", 0, 0) == "2048 2019-04-07 00:00:00"
  expect shown("2027-01-07", 0, 0) == "3072 2038-11-21 00:00:00"
}

test "a window begins on the Sunday of its pivot's week" {
  // 2027-01-07 is the Thursday of week 2452, whose count is 404.
  expect shown("2027-01-07", 404, 0) == "2452 2027-01-03 00:00:00"
  expect shown("2027-01-09", 404, 390_896) == "2452 2027-01-07 12:34:56"
  expect shown("2027-01-10", 404, 0) == "3476 2046-08-19 00:00:00"
}

test "the last second of the last window has a date" {
  expect shown("9980-05-17", 418_461 % 1024, 604_799) == "418461 9999-12-25 23:59:59"
  expect window(date("9980-05-17")).last_day == date("9999-12-25")
}

test "weeks left go down on Sundays, even by a clock that's set before 1980" {
  pivot = date("1980-01-06")
  days = ["1980-01-05", "1980-01-06", "1999-08-14", "1999-08-15", "1999-08-21", "1999-08-22"]
  expect days.map(day => weeks_left_on(date(day), pivot)) == [1024, 1023, 1, 0, 0, -1]
}

// This walks the calendar a week at a time, and shares no arithmetic with the code.
test "each week of a window comes back from its count" {
  pivot = date(each("1980-01-06", "1999-08-21", "1999-08-22", "2024-02-29", "2100-03-01"))
  var sunday = date("1980-01-06"), count = 0, weeks_seen = 0
  while weeks_seen < 1024 {
    next_sunday = sunday.plus_days(7) else panic("that's long before 9999")
    if next_sunday > pivot {
      expect resolve(pivot, count, 0).date == sunday
      weeks_seen += 1
    }

    sunday = next_sunday
    count = if count == 1023 { 0 } else { count + 1 }
  }
}
