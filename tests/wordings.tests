// Each wording that catalogs use gives the same word as the phrase that it stands for.
import circa { Date }
import ./checks { date_of }

const ordinals = [
  "first", "second", "third", "fourth", "fifth", "sixth", "seventh", "eighth", "ninth", "tenth",
  "eleventh", "twelfth", "thirteenth", "fourteenth", "fifteenth", "sixteenth", "seventeenth",
  "eighteenth", "nineteenth", "twentieth", "twenty-first",
]

test "an ordinal can be spelled out wherever it can be in digits" {
  form =
    each("# century", "late #-century BC", "# c.", "# millennium BC", "June #, 1850", "# May 1850")
  for index, word in ordinals {
    expected = Date.parse(form.replace("#", "{index + 1}th"))
    expect Date.parse(form.replace("#", word)) == expected
    expect Date.parse(form.replace("#", word.upper_ascii())) == expected
  }
}

test "a hyphen can come before century or millennium" {
  (written, plain) = each(
    ("mid-nineteenth-century", "mid 19th century"),
    ("twenty-first century", "21st century"),
    ("3rd-millennium BC", "3rd millennium BC"),
    ("twentieth-twenty-first-century", "20th century to 21st century"),
    ("18th-century-19th-century?", "18th century? to 19th century?"),
    ("17th-c. 18th century", "17th century to about 18th century"),
  )
  expect Date.parse(written) == Date.parse(plain)
}

test "an ordinal that's spelled or hyphenated in an unknown way is refused" {
  text =
    each("twenty-second century", "twenty century", "twenty-firsts", "thirtieth century", "first")
  expect Date.parse(text) fails :unexpected(0)
  expect Date.parse("19-century") fails :unexpected(3)
  expect Date.parse(each("19th-c.", "19th–century")) fails :unexpected(7)
}

const limit_forms = [
  ("# or later", "not before #"),
  ("# or earlier", "not after #"),
  ("by #", "not after #"),
  ("pre-#", "before #"),
  ("Post-#", "after #"),
]

test "each wording of a limit takes whatever can follow before" {
  term = each(
    "c. 1850",
    "the 1850s",
    "18th century",
    "1850 (?)",
    "about the mid-5th century B.C.",
    "2nd half 19th c.",
    "June 12, 1850",
    "1850-06-12",
    "AD 79",
  )
  for (written, plain) in limit_forms {
    expect Date.parse(written.replace("#", term)) == Date.parse(plain.replace("#", term))
  }
}

test "each wording of a limit refuses what can't follow before" {
  term =
    each("1850-60", "1850 to 1860", "from 1850", "undated", "before 1850", "by 1850", "20s", "")
  for (written, _) in limit_forms { expect date_of(written.replace("#", term)) is none }
}

test "two limits can have any wordings" {
  (first, last) = each(("1800", "c. 1850?"), ("500 BC", "400 BC"), ("500 BC", "400"))
  joint = each(" and ", ", ")
  for (a, plain_a) in limit_forms {
    for (b, plain_b) in limit_forms {
      expect date_of(a.replace("#", first) + joint + b.replace("#", last))
        == date_of(plain_a.replace("#", first) + joint + plain_b.replace("#", last))
    }
  }

  expect Date.parse("post-1800 and by 1850").text() == "after 1800 and not after 1850"
}

test "a limit that's unfinished is refused where it goes wrong" {
  expect Date.parse(each("1850 or", "1850 or 1860", "1850 later")) fails :unexpected(5)
  expect Date.parse("1850-60 or later") fails :unexpected(8)
  expect Date.parse("1850 or later?") fails :unexpected(13)
  expect Date.parse(each("pre 1850", "post1850")) fails :unexpected(0)
  expect Date.parse("not by 1850") fails :unexpected(4)
  expect Date.parse(each("after 1800 and 1850", "after 1800 and about")) fails :unexpected(15)
}

test "after a long dash, a short year can be 12 or less" {
  (written, plain) = each(
    ("ca. 1905–10", "about 1905 to about 1910"),
    ("1901–05", "1901 to 1905"),
    ("1851–7", "1851 to 1857"),
    ("1851 — 7?", "1851? to 1857?"),
    ("1901—12 AD", "1901 to 1912"),
    ("1851–c. 7", "1851 to about 1857"),
    ("1900–00", "1900"),
    ("AD 51–7", "AD 51 to AD 57"),
    ("AD 5–7", "AD 5 to AD 7"),
    ("105–7 BC", "105 BC to 7 BC"),
    ("105 BC–7 AD", "105 BC to AD 7"),
  )
  expect Date.parse(written) == Date.parse(plain)
}

test "a short year never reaches into the next decade or century" {
  text = each("1858–3", "1911–05", "1851–07", "1899–00", "1851–AD 7", "AD 51–07")
  expect Date.parse(text) fails :backwards
}

test "a short year replaces as many digits as it has" {
  for start in 1795..1915 {
    for end in List.filled_by(10, n => "{n}") + List.filled_by(100, n => n.zero_pad(2)) {
      full = "{start}".first_bytes(4 - end.size) + end
      expect date_of("{start}–{end}") == date_of("{start} to {full}")
    }
  }
}

test "the days of a range can share their month or their year" {
  (written, plain) = each(
    ("June 12-15, 1850", "12 June 1850 to 15 June 1850"),
    ("June 12th–15th 1850", "12 June 1850 to 15 June 1850"),
    ("between June twelfth and fifteenth, 1850", "12 June 1850 to 15 June 1850"),
    ("c. March 12 to 15, 44 BC?", "about 12 March 44 BC? to about 15 March 44 BC?"),
    ("August 24-25, AD 79", "24 August AD 79 to 25 August AD 79"),
    ("5 June-12 July 1850", "5 June 1850 to 12 July 1850"),
    ("from 5th June to July 12, 1850", "5 June 1850 to 12 July 1850"),
    ("June 5th-July 12th, 1850", "5 June 1850 to 12 July 1850"),
    ("5 June?-12 July 44 BC", "5 June 44 BC? to 12 July 44 BC"),
    ("29 February-1 March 1852", "29 February 1852 to 1 March 1852"),
  )
  expect Date.parse(written) == Date.parse(plain)
}

test "both days of a range have to be in the year that they share" {
  expect Date.parse(each("28 December-3 January 1851", "June 15-12, 1850")) fails :backwards
  expect Date.parse("29 February-1 March 1851") fails :no_such_date(0)
  expect Date.parse("June 12-31, 1850") fails :no_such_date(8)
  expect Date.parse(each("June 12-15", "June 12-15, 50", "June 12-15,850 AD")) fails :ambiguous(0)
}

test "a day with no year is refused unless it starts a range to another day" {
  expect Date.parse(each("5 June", "5 June?", "5 June-1850", "5 June-July 1850")) fails :unexpected(
    6
  )
  expect Date.parse("June 5th-1850") fails :unexpected(5)
  expect Date.parse("BC 5 June-12 July AD 50") fails :unexpected(9)
  expect Date.parse("after 5 June and before 12 July 1850") fails :unexpected(13)
  expect date_of(each("15, 1850", "June AD 12-15, 1850", "June 1850-15, 1850")) is none
}

test "brackets, a full stop and no-break spaces change nothing" {
  (written, plain) = each(
    ("No date", "undated"),
    ("ca. 1850?", "about 1850?"),
    ("1850", "1850"),
    ("1850s", "1850s"),
    ("1851–7", "1851 to 1857"),
    ("1850-06-12", "12 June 1850"),
    ("June 12-15, 1850", "12 June 1850 to 15 June 1850"),
    ("probably 2nd half 5th c. B.C.", "second half of the 5th century BC?"),
    ("1850 or later", "not before 1850"),
  )
  for form in ["#", "#.", "[#]", "[#].", "[#.]", "  [ # ] . "] {
    text = form.replace("#", written)
    expect Date.parse(text) == Date.parse(plain)
    expect Date.parse(text.replace(" ", "\u{a0}")) == Date.parse(plain)
    expect Date.parse(text.replace(" ", " \u{a0}\t\u{a0}")) == Date.parse(plain)
  }
}

test "a bracket or full stop that isn't around or after the whole phrase is refused" {
  expect Date.parse(
    each("[1850", "[1850.", ".1850", ".", "no", "no idea", "date")
  ) fails :unexpected(0)
  expect Date.parse(each("[]", "[[1850]]")) fails :unexpected(1)
  expect Date.parse(
    each("1850]", "1850..", "1850.5", "1850. BC", "1850.?", "ca. [1850]")
  ) fails :unexpected(4)
  expect Date.parse(each("[1850]?", "[1850]-[1860]", "[1850]]")) fails :unexpected(6)
  expect Date.parse("probably no date") fails :unexpected(9)
}

test "an offset counts the bytes of the text as it was given" {
  expect Date.parse("[Ming]") fails :unexpected(1)
  expect Date.parse("\u{a0}[about\u{a0}Ming].") fails :unexpected(10)
  expect Date.parse("[possibly 1905-10]") fails :ambiguous(15)
  expect Date.parse("[pre-twenty-first\u{a0}Ming]") fails :unexpected(5)
}
