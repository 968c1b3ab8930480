// Library catalogs write a hyphen for each digit of a year that nobody knows.
import circa { Date, Period }
import ./checks { check_printed, date_of, span_of }

test "one hyphen makes a decade, and two make a century" {
  expect span_of("[185-]") == "1850 to 1859"
  expect span_of("[18--].") == "1800 to 1899"
  expect span_of("[ca. 185-]") == "1840 to 1869"
  expect Date.parse("[185-]").text() == "1850s"
  expect Date.parse("[18--].").text() == "19th century"
  expect Date.parse("[ca. 185-]").text() == "about 1850s"
}

test "by itself, a year with hyphens allows exactly the years that it could stand for" {
  for digits in 100..=209 { expect span_of("{digits}-") == "{digits}0 to {digits}9" }
  for digits in 10..=20 { expect span_of("{digits}--") == "{digits}00 to {digits}99" }
  for digits in 210..=999 { expect Date.parse("{digits}-") fails :unexpected(4) }
  for digits in 21..=99 { expect Date.parse("{digits}--") fails :unexpected(3) }
}

test "a century's first decade is a decade like any other" {
  expect span_of("[ca. 190-?]") == "1890 to 1919"
  expect span_of("late 180-") == "1807 to 1809"
  expect span_of("about early 100-") == "995 to 1008"
  expect span_of("189- to 190-") == "1890 to 1909"
  expect Date.parse("180-").latest()?.precision == :decade
  expect Date.parse("first half 180-") fails :unexpected(11)
  expect Date.parse("1800s").combine(Date.parse("180-")) == Date.parse("180-")
}

test "a century's first decade prints with its hyphen, since 1800s is the century" {
  (written, printed) = each(
    ("[180-]", "180-"),
    ("[ca. 190-?]", "about 190-?"),
    ("mid-100-", "mid 100-"),
    ("between 180- and 190-", "180- to 190-"),
    ("180- to 10s", "180- to 1810s"),
    ("500 BC-180-", "500 BC to AD 180-"),
    ("before 190-, after 180-", "after 180- and before 190-"),
  )
  check_printed(written, printed)
}

test "a year with hyphens has the word of the phrase that it stands for" {
  (written, plain) = each(
    ("[185-]", "1850s"),
    ("201-", "2010s"),
    ("200-", "2000s"),
    ("[18--].", "19th century"),
    ("20--", "21st century"),
    ("[185-?]", "1850s?"),
    ("probably 185-", "1850s?"),
    ("[18--?]", "19th century?"),
    ("before 185-", "before 1850s"),
    ("18-- or later", "not before 19th century"),
    ("late 185-", "late 1850s"),
    ("[between 185- and 187-]", "1850s to 1870s"),
    ("185- to 1872", "1850s to 1872"),
    ("17th to 18--", "17th century to 19th century"),
  )
  expect Date.parse(written) == Date.parse(plain)
}

// The # is where the year goes. Some of these take only a century, and the last few take neither.
const forms = [
  "#",
  " [ # ] . ",
  "#.",
  "c.#",
  "about the #",
  "# (?)",
  "possibly #",
  "AD #",
  "# C.E.?",
  "early #",
  "mid-#",
  "early-mid #",
  "second half of the #",
  "2nd-3rd quarter #",
  "17th-first half #",
  "not after #",
  "pre-#",
  "by #",
  "# or earlier",
  "#\u{a0}AD or later",
  "before #, after 1700",
  "after # and before 1950",
  "# or later, by 1950",
  "from # to 1950",
  "#? to c. 1950",
  "# AD to 1950",
  "# TO 60s",
  "between # and June 1950",
  "1700-#",
  "1700–#",
  "185–#",
  "AD 79 to #",
  "500 BC to # AD",
  "June #",
  "12 June #",
  "# and 1950",
  "# to",
]

test "a year with hyphens goes just where a decade or a century can" {
  (written, plain) = each(("185-", "1850s"), ("18--", "1800s"))
  for form in forms {
    expect date_of(form.replace("#", written)) == date_of(form.replace("#", plain))
  }
}

test "a year with hyphens is searched and combined as any decade or century is" {
  (decade, doubted, century) = (Date.parse("185-"), Date.parse("185-?"), Period.parse("18--"))
  expect decade.is_certainly_in(century)
  expect doubted.is_possibly_in(century) and not doubted.is_certainly_in(century)
  expect not decade.is_possibly_in(Period.parse("1860"))
  expect Date.parse("18--").combine(decade) == Date.parse("1850s")
  expect decade.combine(Date.parse("1860")) fails circa.Conflict { .. }
}

test "a hyphen before another date makes a range, and stands for no digit" {
  (end, printed) = each(
    ("190", "AD 185 to AD 190"),
    ("1950", "AD 185 to 1950"),
    ("90", "AD 185 to AD 190"),
    ("AD 190", "AD 185 to AD 190"),
    ("A.D.190", "AD 185 to AD 190"),
    ("c. 190", "AD 185 to about AD 190"),
    ("the 190s", "AD 185 to AD 190s"),
    ("June 190", "AD 185 to June AD 190"),
    ("AD third century", "AD 185 to 3rd century AD"),
    ("late 190", "AD 185 to late AD 190"),
    ("100 BC", "185 BC to 100 BC"),
    ("BC 100", "185 BC to 100 BC"),
  )
  for space in ["", " ", "\u{a0}\t"] { expect Date.parse("185-{space}{end}").text() == printed }
}

test "a year with the wrong number or kind of hyphens is refused" {
  expect Date.parse("1---") fails :unexpected(2)
  expect Date.parse(each("85-", "18-", "08--", "18-–", "18--5")) fails :unexpected(3)
  expect Date.parse(each("085-", "185--", "18---", "18- -", "18 --", "185-s")) fails :unexpected(4)
  expect Date.parse(each("1850-", "0185-", "185 -", "18––")) fails :unexpected(5)
  expect Date.parse(each("185–", "185—")) fails :unexpected(6)
}

test "a hyphen that stands for no digit doesn't make a range's end AD" {
  expect Date.parse(each("500 BC to 750-", "500 BC to 1850-")) fails :ambiguous(10)
}

test "a year with hyphens is always AD" {
  year = each("185-", "18--")
  for text in ["{year} BC", "{year}B.C.E.?", "BC {year}", "{year} BC to AD 100"] {
    expect Date.parse(text) fails :unexpected(0)
  }

  expect Date.parse("2000-{year} BC") fails :unexpected(5)
  expect Date.parse("{year} to 100 BC") fails :backwards
  expect Date.parse("3000 BC to {year}") == Date.parse("3000 BC to AD {year}")
  expect Date.parse("after 3000 BC, before {year}") == Date.parse("after 3000 BC, before AD {year}")
}

test "a range of years with hyphens is refused if it's backwards" {
  expect Date.parse("187- to 185-") fails :backwards
}
