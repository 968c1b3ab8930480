import circa { Date, Period }

type Verdict = certain | possible | impossible

fn verdict(date_text: Str, period_text: Str) -> Verdict {
  (date, period) = (Date.parse(date_text), Period.parse(period_text))
  if date.is_certainly_in(period) { return :certain }
  if date.is_possibly_in(period) { :possible } else { :impossible }
}

test "a date is certainly in a period only if all of it is" {
  expect verdict("early 1700s", "18th century") == :certain
  expect verdict("1850", "1850") == :certain
  expect verdict("1850", "before 31 December 1850") == :possible
  expect verdict("1850", "not before 31 December 1850") == :possible
  expect verdict("1800s", "18th century") == :impossible
}

test "about counts with its margin" {
  expect verdict("about 1920", "1920s") == :possible
  expect verdict("about 1920", "1915-1925") == :certain
  expect verdict("about 1920", "1915") == :possible
  expect verdict("about 1920", "1914") == :impossible
  expect verdict("1925", "about 1920?") == :certain
}

test "an open end could be anywhere on its side" {
  expect verdict("before 1850", "3rd millennium BC") == :possible
  expect verdict("before 1850", "about 80th millennium BC to AD 1900") == :possible
  expect verdict("before 1850", "before 1900") == :certain
  expect verdict("before 1850", "1850") == :impossible
  expect verdict("undated", "1850") == :possible
}

test "a doubted end never makes a match certain" {
  expect verdict("1920?", "20th century") == :possible
  expect verdict("1920?", "1921") == :impossible
  expect verdict("1850? to 1860", "before 1900") == :certain
  expect verdict("1850? to 1860", "after 1800") == :possible
  expect verdict("after 1850 and before 1860?", "after 1800") == :certain
  expect verdict("after 1850 and before 1860?", "before 1900") == :possible
}

test "a period can be given as years" {
  expect Period.years(-44, 1850) == Period.parse("44 BC to AD 1850")
  expect Period.years(1850, 1850) == Period.parse("1850")
  (first, last) = each((1851, 1850), (0, 1850), (1850, 10_000), (-80_000, 1))
  expect Period.years(first, last) is none
}

test "a half is searched by its days" {
  date = Date.parse(each("2nd half 19th century", "second half of the 1800s"))
  expect date.is_certainly_in(Period.parse("1850-1899"))
  expect not date.is_possibly_in(Period.parse("1849"))
  expect Date.parse("1899").is_certainly_in(Period.parse("last quarter 19th century"))
}

test "500 BC is before the 5th century BC" {
  expect verdict("500 BC", "5th century BC") == :impossible
  expect verdict("500-450 BC", "5th century BC") == :possible
}

test "a date with an open end is never certainly in a period of years" {
  all_years = Period.years(-79_999, 9999) else panic("these are the calendar's years")
  expect not Date.parse(each("before 1850", "after 1850", "undated")).is_certainly_in(all_years)
}
