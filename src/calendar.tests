fn plain_month_length(year: Int, month: Int) -> Int {
  is_leap = if year > 0 { year % 4 == 0 } else { -year % 4 == 1 }
  [31, if is_leap { 29 } else { 28 }, 31, 30, 31, 30, 31, 31, 30, 31, 30, 31][month - 1]
}

test "days are numbered in order with no gaps, and read back" {
  start = each(first_year, -5, 1696, last_year - 9)
  var expected = day_number(start, 1, 1) else panic("every year has a 1 January")
  for year in start..start + 10 {
    if year == 0 { continue }
    for month in 1..=12 {
      length = plain_month_length(year, month)
      for day in 1..=length {
        expect day_number(year, month, day) == expected
        expect calendar_day(expected) == CalendarDay { year, month, day }
        expected += 1
      }

      expect day_number(year, month, 0) is none and day_number(year, month, length + 1) is none
    }
  }
}

expect day_number(1850, 0, 1) is none and day_number(1850, 13, 1) is none
