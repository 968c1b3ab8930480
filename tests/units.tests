// The days that each unit covers. Halves, quarters and years with hyphens have their own files.
import circa { Date }
import ./checks { check_printed, span_of }

test "each unit covers its days" {
  expect span_of(each("12 June 1850", "June 12, 1850", "12th Jun. 1850", "1850-06-12"))
    == "1850/6/12 to 1850/6/12"
  expect span_of("29 February 1700") == "1700/2/29 to 1700/2/29"
  expect span_of("15 March 44 BC") == "-44/3/15 to -44/3/15"
  expect span_of("June, 1850") == "1850/6/1 to 1850/6/30"
  expect span_of("August AD 79") == "79/8/1 to 79/8/31"
  expect span_of("late 1850") == "1850/9/1 to 1850"
  expect span_of("1850") == "1850 to 1850"
  expect span_of("the mid-1920s") == "1924 to 1926"
  expect span_of("2000s") == "2000 to 2009"
  expect span_of("1900s") == "1900 to 1999"
  expect span_of("early 1700s") == "1700 to 1733"
  expect span_of("18th century") == "1700 to 1799"
  expect span_of("1st century") == "1 to 99"
  expect span_of("late 5th century BCE") == "-432 to -400"
  expect span_of("3rd millennium BC") == "-2999 to -2000"
}

test "about reaches past the first and last years" {
  expect span_of("about 80th millennium BC") == "-80249 to -78750"
  expect span_of("about 10th millennium") == "8750 to 10249"
}

test "dates that don't exist are refused" {
  text = each(
    "31 April 1850",
    "29 February 1851",
    "1850-13-01",
    "AD 0",
    "0th century",
    "1925s",
    "10000",
    "80000 BC",
    "101st century",
    "12345678901234567890123",
  )
  expect Date.parse(text) fails :no_such_date(0)
}

test "2000s BC is a century, and 2010s BC is a decade" {
  check_printed("2000s BC", "21st century BC")
  expect span_of("2000s BC") == "-2099 to -2000"
  check_printed("2010s BC", "2010s BC")
  expect span_of("2010s BC") == "-2019 to -2010"
}
