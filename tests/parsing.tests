import circa { Date }
import ./checks { span_of }

test "each unit covers its days" {
  expect span_of(each("12 June 1850", "June 12, 1850", "12th Jun. 1850", "1850-06-12"))
    == "1850/6/12 to 1850/6/12"
  expect span_of("29 February 1700") == "1700/2/29 to 1700/2/29"
  expect span_of("15 March 44 BC") == "-44/3/15 to -44/3/15"
  expect span_of("June, 1850") == "1850/6/1 to 1850/6/30"
  expect span_of("August AD 79") == "79/8/1 to 79/8/31"
  expect span_of("late 1850") == "1850/9/1 to 1850"
  expect span_of("1850") == "1850 to 1850"
  expect span_of("the mid-1920s") == "1924 to 1926"
  expect span_of("2000s") == "2000 to 2009"
  expect span_of("1900s") == "1900 to 1999"
  expect span_of("early 1700s") == "1700 to 1733"
  expect span_of("18th century") == "1700 to 1799"
  expect span_of("1st century") == "1 to 99"
  expect span_of("late 5th century BCE") == "-432 to -400"
  expect span_of("3rd millennium BC") == "-2999 to -2000"
}

test "limits leave one end open, or close both" {
  expect span_of("before 1850") == "open to 1849"
  expect span_of("not after 1850") == "open to 1850"
  expect span_of("after 1850") == "1851 to open"
  expect span_of("not before 1850") == "1850 to open"
  expect span_of("before about 1850") == "open to 1854"
  expect span_of("after 1800 and before 1850") == "1801 to 1849"
  expect span_of("before June 1850, after 1800") == "1801 to 1850/5/31"
  expect span_of("undated") == "open to open"
}

test "a range includes both of its ends" {
  text = each("1850 to 1860", "from 1850 to 1860", "between 1850 and 1860", "1850–1860", "1850-60")
  expect span_of(text) == "1850 to 1860"
  expect span_of("late 17th century to 12 June 1750") == "1667 to 1750/6/12"
  expect span_of("50 BC to AD 20") == "-50 to 20"
  expect span_of("AD 5 to 12 June AD 79") == "5 to 79/6/12"
}

test "the ends of a range share words" {
  (short, full) = each(
    ("500-450 BC", "500 BC to 450 BC"),
    ("AD 50-70", "AD 50 to AD 70"),
    ("1066-87 AD", "1066 to 1087"),
    ("c. 117-38 C.E.", "about AD 117 to about AD 138"),
    ("1850s-60s", "1850s to 1860s"),
    ("1850s-60s AD", "1850s to 1860s"),
    ("late 17th-early 18th century", "late 17th century to early 18th century"),
    ("c. 17th-18th c.", "about 1600s to about 1700s"),
    ("1920-30s", "1920 to 1930s"),
    ("4-5th century AD", "4th century to 5th century"),
    ("AD 4 to 5th century", "not before AD 4 and not after 5th century"),
    ("June 5 to August 24, AD 79", "5 June AD 79 to 24 August AD 79"),
    ("early-mid 1700s", "early 1700s to mid 1700s"),
    ("early to mid-18th century", "early 1700s to mid 1700s"),
    ("June to August 1850", "June 1850 to August 1850"),
    ("5-12 June 1850", "5 June 1850 to 12 June 1850"),
    ("c. 1850-1860", "not before about 1850 and not after about 1860"),
    ("1850-1860?", "not before 1850? and not after 1860?"),
    ("1850?-c. 1860", "not before 1850? and not after about 1860"),
  )
  expect Date.parse(short) == Date.parse(full)
}

test "a range that's unclear or unfinished is refused" {
  expect Date.parse("1901-05") fails :ambiguous(5)
  expect Date.parse("1990s-00s") fails :ambiguous(6)
  expect Date.parse("500 BC to 400") fails :ambiguous(10)
  expect Date.parse("from 1850") fails :unexpected(9)
  expect Date.parse("1850-") fails :unexpected(5)
  expect Date.parse("1850 and 1860") fails :unexpected(5)
  expect Date.parse(each("18th", "June to 1850", "17th to 1850")) fails :unexpected(0)
  expect Date.parse(each("1860-1850", "1890-15", "400-500 BC", "c. 1852-1850")) fails :backwards
  expect Date.parse(each("150 to AD 60", "150 AD to 60 AD", "1890-15 AD")) fails :backwards
}

test "about reaches past the first and last years" {
  expect span_of("about 80th millennium BC") == "-80249 to -78750"
  expect span_of("about 10th millennium") == "8750 to 10249"
}

test "words that aren't understood are never skipped" {
  expect Date.parse("") fails :unexpected(0)
  expect Date.parse("Ming dynasty") fails :unexpected(0)
  expect Date.parse("1850 or so") fails :unexpected(5)
  expect Date.parse("not 1850") fails :unexpected(4)
  expect Date.parse("about") fails :unexpected(5)
  expect Date.parse("-500") fails :unexpected(0)
  expect Date.parse("AD 500 BC") fails :unexpected(7)
  expect Date.parse("early June 1850") fails :unexpected(6)
  expect Date.parse("after 1800 and after 1810") fails :unexpected(15)
}

test "dates that don't exist are refused" {
  text = each(
    "31 April 1850",
    "29 February 1851",
    "1850-13-01",
    "AD 0",
    "0th century",
    "1925s",
    "10000",
    "80000 BC",
    "101st century",
    "12345678901234567890123",
  )
  expect Date.parse(text) fails :no_such_date(0)
}

test "limits that leave no day between them are refused" {
  expect Date.parse("after 1850 and before 1851") fails :backwards
}
