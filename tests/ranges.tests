// Ranges, and the words that their ends share.
import circa { Date }
import ./checks { check_printed, date_of, span_of }

test "a range includes both of its ends" {
  text = each("1850 to 1860", "from 1850 to 1860", "between 1850 and 1860", "1850–1860", "1850-60")
  expect span_of(text) == "1850 to 1860"
  expect span_of("late 17th century to 12 June 1750") == "1667 to 1750/6/12"
  expect span_of("50 BC to AD 20") == "-50 to 20"
  expect span_of("AD 5 to 12 June AD 79") == "5 to 79/6/12"
}

test "the ends of a range share words" {
  (short, full) = each(
    ("500-450 BC", "500 BC to 450 BC"),
    ("AD 50-70", "AD 50 to AD 70"),
    ("1066-87 AD", "1066 to 1087"),
    ("c. 117-38 C.E.", "about AD 117 to about AD 138"),
    ("1850s-60s", "1850s to 1860s"),
    ("1850s-60s AD", "1850s to 1860s"),
    ("late 17th-early 18th century", "late 17th century to early 18th century"),
    ("c. 17th-18th c.", "about 1600s to about 1700s"),
    ("1920-30s", "1920 to 1930s"),
    ("4-5th century AD", "4th century to 5th century"),
    ("AD 4 to 5th century", "not before AD 4 and not after 5th century"),
    ("June 5 to August 24, AD 79", "5 June AD 79 to 24 August AD 79"),
    ("early-mid 1700s", "early 1700s to mid 1700s"),
    ("early to mid-18th century", "early 1700s to mid 1700s"),
    ("June to August 1850", "June 1850 to August 1850"),
    ("5-12 June 1850", "5 June 1850 to 12 June 1850"),
    ("c. 1850-1860", "not before about 1850 and not after about 1860"),
    ("1850-1860?", "not before 1850? and not after 1860?"),
    ("1850?-c. 1860", "not before 1850? and not after about 1860"),
  )
  expect Date.parse(short) == Date.parse(full)
}

test "a range that's unclear or unfinished is refused" {
  expect Date.parse("1901-05") fails :ambiguous(5)
  expect Date.parse("1990s-00s") fails :ambiguous(6)
  expect Date.parse("500 BC to 400") fails :ambiguous(10)
  expect Date.parse("from 1850") fails :unexpected(9)
  expect Date.parse("1850-") fails :unexpected(5)
  expect Date.parse("1850 and 1860") fails :unexpected(5)
  expect Date.parse(each("18th", "June to 1850", "17th to 1850")) fails :unexpected(0)
  expect Date.parse(each("1860-1850", "1890-15", "400-500 BC", "c. 1852-1850")) fails :backwards
  expect Date.parse(each("150 to AD 60", "150 AD to 60 AD", "1890-15 AD")) fails :backwards
}

test "after a long dash, a short year can be 12 or less" {
  (written, plain) = each(
    ("ca. 1905–10", "about 1905 to about 1910"),
    ("1901–05", "1901 to 1905"),
    ("1851–7", "1851 to 1857"),
    ("1851 — 7?", "1851? to 1857?"),
    ("1901—12 AD", "1901 to 1912"),
    ("1851–c. 7", "1851 to about 1857"),
    ("1900–00", "1900"),
    ("AD 51–7", "AD 51 to AD 57"),
    ("AD 5–7", "AD 5 to AD 7"),
    ("105–7 BC", "105 BC to 7 BC"),
    ("105 BC–7 AD", "105 BC to AD 7"),
  )
  expect Date.parse(written) == Date.parse(plain)
}

test "a short year never reaches into the next decade or century" {
  text = each("1858–3", "1911–05", "1851–07", "1899–00", "1851–AD 7", "AD 51–07")
  expect Date.parse(text) fails :backwards
}

test "a short year replaces as many digits as it has" {
  for start in 1795..1915 {
    for end in List.filled_by(10, n => "{n}") + List.filled_by(100, n => n.zero_pad(2)) {
      full = "{start}".first_bytes(4 - end.size) + end
      expect date_of("{start}–{end}") == date_of("{start} to {full}")
    }
  }
}

test "the days of a range can share their month or their year" {
  (written, plain) = each(
    ("June 12-15, 1850", "12 June 1850 to 15 June 1850"),
    ("June 12th–15th 1850", "12 June 1850 to 15 June 1850"),
    ("between June twelfth and fifteenth, 1850", "12 June 1850 to 15 June 1850"),
    ("c. March 12 to 15, 44 BC?", "about 12 March 44 BC? to about 15 March 44 BC?"),
    ("August 24-25, AD 79", "24 August AD 79 to 25 August AD 79"),
    ("5 June-12 July 1850", "5 June 1850 to 12 July 1850"),
    ("from 5th June to July 12, 1850", "5 June 1850 to 12 July 1850"),
    ("June 5th-July 12th, 1850", "5 June 1850 to 12 July 1850"),
    ("5 June?-12 July 44 BC", "5 June 44 BC? to 12 July 44 BC"),
    ("29 February-1 March 1852", "29 February 1852 to 1 March 1852"),
  )
  expect Date.parse(written) == Date.parse(plain)
}

test "both days of a range have to be in the year that they share" {
  expect Date.parse(each("28 December-3 January 1851", "June 15-12, 1850")) fails :backwards
  expect Date.parse("29 February-1 March 1851") fails :no_such_date(0)
  expect Date.parse("June 12-31, 1850") fails :no_such_date(8)
  expect Date.parse(each("June 12-15", "June 12-15, 50", "June 12-15,850 AD")) fails :ambiguous(0)
}

test "a day with no year is refused unless it starts a range to another day" {
  expect Date.parse(each("5 June", "5 June?", "5 June-1850", "5 June-July 1850")) fails :unexpected(
    6
  )
  expect Date.parse("June 5th-1850") fails :unexpected(5)
  expect Date.parse("BC 5 June-12 July AD 50") fails :unexpected(9)
  expect Date.parse("after 5 June and before 12 July 1850") fails :unexpected(13)
  expect date_of(each("15, 1850", "June AD 12-15, 1850", "June 1850-15, 1850")) is none
}

test "a short year can have a C before it, which means about" {
  (phrase, printed, span) = each(
    ("AD 150–C3", "AD 150 to about AD 153", "150 to 158"),
    ("1914-c18", "1914 to about 1918", "1914 to 1923"),
  )
  check_printed(phrase, printed)
  expect span_of(phrase) == span
}

test "a number before a hyphen and a month is a year" {
  check_printed("24-August AD 79", "AD 24 to August AD 79")
}
