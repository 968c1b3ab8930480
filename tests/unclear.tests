// Wordings that could be taken for the wrong date are refused, and their clear neighbors are read.
// tests/guessing.tests tries whole kinds of them.
import circa { Date }
import ./checks { check_refused, span_of }

test "a short year needs an era" {
  expect Date.parse(each("79", "20s", "June 12", "12 June 50")) fails :ambiguous(0)
}

test "a C that touches a year up to 21 is refused, since it could mean a century" {
  (text, offset) = each(
    ("C2 AD", 1),
    ("c2 AD", 1),
    ("[C4 BC]", 2),
    ("C21 AD", 1),
    ("C1-C2 AD", 1),
    ("after C2 AD", 7),
  )
  check_refused(text, :unexpected(offset))
}

test "a C means about unless it touches a year up to 21" {
  (written, printed) = each(
    ("c. 2 AD", "about AD 2"),
    ("C 2 AD", "about AD 2"),
    ("C22 BC", "about 22 BC"),
    ("c1850", "about 1850"),
    ("c12 June 1850", "about 12 June 1850"),
  )
  expect Date.parse(written).text() == printed
}

test "a date that could start with its era and year is refused" {
  (text, offset) = each(
    ("AD 14 August 19", 3),
    ("AD 14 August, 19", 3),
    ("A.D. 30 April 7", 5),
    ("BC 4 March 13", 3),
    ("AD 31 August 31", 3),
    ("before AD 14 August 19", 10),
  )
  check_refused(text, :unexpected(offset))
}

test "a day in a short year is read if it's clear which number is the day" {
  expect Date.parse(each("19 August AD 14", "August 19, AD 14", "19 August 14 AD")).text()
    == "19 August AD 14"
  expect Date.parse("AD 14th August 19").text() == "14 August AD 19"
  expect Date.parse("AD 14 August 32").text() == "14 August AD 32"
}

test "a day and a year with no space after their comma aren't one number" {
  expect Date.parse("September 4,476 AD") fails :unexpected(10)
  expect Date.parse("June 12,800 BC") fails :unexpected(5)
  expect span_of("June 12,1850") == "1850/6/12 to 1850/6/12"
  expect span_of(each("12 June 1,850", "June 12, 1,850", "June 12 1,850"))
    == "1850/6/12 to 1850/6/12"
  expect span_of(each("June, 1,850", "June AD 1,850")) == "1850/6/1 to 1850/6/30"
}

test "a number that could be a day of its month doesn't borrow an era to become a year" {
  expect Date.parse(
    each("August 24-October AD 79", "June 5-August 1850 CE", "June 12-15 AD")
  ) fails :ambiguous(0)
  expect Date.parse("August 19, AD 14 to September 17") fails :ambiguous(20)
  expect span_of("August AD 24-October AD 79") == "24/8/1 to 79/10/31"
  expect span_of("August 32-October AD 79") == "32/8/1 to 79/10/31"
  expect span_of(each("June to August AD 24", "June to August 24 AD")) == "24/6/1 to 24/8/31"
}

test "a number from 10 to 99 needs an era to start a range to a century near it" {
  (text, offset) = each(
    ("ca. 50-late 1st century BC", 4),
    ("between 44 and the late 1st century BC", 8),
    ("27-second half 1st century BC", 0),
    ("10-1st century BC", 0),
    ("79-early 2nd century AD", 0),
  )
  check_refused(text, :ambiguous(offset))
}

test "a range to a century or millennium is read if its first number is clear" {
  (text, first, last) = each(
    ("ca. 50 BC-late 1st century BC", -55, 15),
    ("AD 79-early 2nd century", 79, 133),
    ("10th-1st century BC", -999, -1),
    ("4-5th century AD", 300, 499),
    ("12-14th century", 1100, 1399),
    ("9-1st century BC", -899, -1),
    ("12-2nd century BC", -1199, -100),
    ("12-1st millennium BC", -11_999, -1),
    ("79-200s AD", 79, 299),
  )
  expect span_of(text) == "{first} to {last}"
}

test "a bare ordinal can't name the half or quarter that its range ends in" {
  text = each(
    "1st-first half 2nd century AD",
    "2nd-second half 3rd century AD",
    "4th-last quarter 3rd century BC",
    "4th-last quarter 18th century",
    "1-first half 2nd century",
    "1st-1st half 2nd millennium",
  )
  check_refused(text, :unexpected(0))
}

test "an ordinal with its own unit or part can start a range to the half of that number" {
  expect span_of("1st century-first half 2nd century AD") == "1 to 149"
  expect span_of("late 1st-first half 2nd century AD") == "67 to 149"
}

test "a year with hyphens after 209- or 20-- is refused" {
  (text, offset) = each(
    ("c. 750-?", 7),
    ("AD 800-", 7),
    ("[210-]", 5),
    ("21--", 3),
    ("before 750-", 10),
    ("500 BC to AD 750-", 16),
  )
  check_refused(text, :unexpected(offset))
}

test "209- and 20-- are read, and so is a range such as 750- 760" {
  expect Date.parse("[209-]") == Date.parse("2090s")
  expect Date.parse("20--") == Date.parse("21st century")
  expect Date.parse(each("750-760", "750- 760")).text() == "AD 750 to AD 760"
}

test "a short number can't start a range to a year with hyphens" {
  expect Date.parse(each("17-18--", "17 to 18--", "84-185-")) fails :ambiguous(0)
}

test "three digits and a hyphen can't lead to a year with hyphens" {
  start = each("185", "750", "AD 185", "[c. 185", "between 185", "June 185", "12 June,185")
  for end in ["186-", " 186-", "ca. 186-", "18--", "AD 186-?", "late 186-", "first half 18--"] {
    check_refused("{start}-{end}", :unexpected(start.size))
  }
}

test "a range to a year with hyphens is read unless three digits and a hyphen lead to it" {
  expect span_of(each("185- to 186-", "1850-186-", "1,850-186-")) == "1850 to 1869"
  expect span_of(each("185 to 186-", "185–186-", "185 - 186-", "185 AD-186-", "0185-186-"))
    == "185 to 1869"
  expect span_of("AD 85-186-") == "85 to 1869"
  expect span_of("185- 1872") == "185 to 1872"
}

test "no dash can follow a year with hyphens that starts a range" {
  start = each("185-", "18--", "185-?", "185- ", "18-- AD")
  for joint in ["-", "–", "— "] {
    for end in ["186-", "19--", "1950"] {
      expect Date.parse("{start}{joint}{end}") fails :unexpected(start.size)
    }
  }
}

test "after a hyphen or a word, a short year of 12 or less is refused" {
  expect Date.parse(each("1905-10", "1851-7")) fails :ambiguous(5)
  expect Date.parse(each("1905 to 10", "1851 to 7")) fails :ambiguous(8)
  expect Date.parse("between 1905 and 10") fails :ambiguous(17)
  expect Date.parse("AD 51-7") fails :backwards
}

test "limits that start BC have to give the era of an end that could be in either" {
  expect Date.parse("after 500 BC and before 400") fails :ambiguous(24)
  expect Date.parse("before 400, after 500 BC") fails :ambiguous(7)
  expect Date.parse("not before 6th century BC and not after 4th century") fails :ambiguous(40)
  expect span_of("after 500 BC and before 400 BC") == "-499 to -401"
  expect span_of("after 500 BC and before AD 400") == "-499 to 399"
  expect span_of("after 500 BC and before 501") == "-499 to 500"
}

test "a phrase with two faults is refused for the one that's found first" {
  check_refused("C2", :ambiguous(1))
  check_refused("C0 AD", :no_such_date(1))
  check_refused("C2 AD-1 BC", :unexpected(1))
  check_refused(each("085-186-", "AD 40 August 19", "AD 14 August 19 to AD 15"), :unexpected(3))
  check_refused("AD 31 February 32", :no_such_date(0))
}
