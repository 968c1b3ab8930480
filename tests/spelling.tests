// Spellings and marks that change no meaning, and words that aren't in the vocabulary.
import circa { Date }

const ordinals = [
  "first", "second", "third", "fourth", "fifth", "sixth", "seventh", "eighth", "ninth", "tenth",
  "eleventh", "twelfth", "thirteenth", "fourteenth", "fifteenth", "sixteenth", "seventeenth",
  "eighteenth", "nineteenth", "twentieth", "twenty-first",
]

test "an ordinal can be spelled out wherever it can be in digits" {
  form =
    each("# century", "late #-century BC", "# c.", "# millennium BC", "June #, 1850", "# May 1850")
  for index, word in ordinals {
    expected = Date.parse(form.replace("#", "{index + 1}th"))
    expect Date.parse(form.replace("#", word)) == expected
    expect Date.parse(form.replace("#", word.upper_ascii())) == expected
  }
}

test "a hyphen can come before century or millennium" {
  (written, plain) = each(
    ("mid-nineteenth-century", "mid 19th century"),
    ("twenty-first century", "21st century"),
    ("3rd-millennium BC", "3rd millennium BC"),
    ("twentieth-twenty-first-century", "20th century to 21st century"),
    ("18th-century-19th-century?", "18th century? to 19th century?"),
    ("17th-c. 18th century", "17th century to about 18th century"),
  )
  expect Date.parse(written) == Date.parse(plain)
}

test "an ordinal that's spelled or hyphenated in an unknown way is refused" {
  text =
    each("twenty-second century", "twenty century", "twenty-firsts", "thirtieth century", "first")
  expect Date.parse(text) fails :unexpected(0)
  expect Date.parse("19-century") fails :unexpected(3)
  expect Date.parse(each("19th-c.", "19th–century")) fails :unexpected(7)
}

test "brackets, a full stop and no-break spaces change nothing" {
  (written, plain) = each(
    ("No date", "undated"),
    ("ca. 1850?", "about 1850?"),
    ("1850", "1850"),
    ("1850s", "1850s"),
    ("1851–7", "1851 to 1857"),
    ("1850-06-12", "12 June 1850"),
    ("June 12-15, 1850", "12 June 1850 to 15 June 1850"),
    ("probably 2nd half 5th c. B.C.", "second half of the 5th century BC?"),
    ("1850 or later", "not before 1850"),
  )
  for form in ["#", "#.", "[#]", "[#].", "[#.]", "  [ # ] . "] {
    text = form.replace("#", written)
    expect Date.parse(text) == Date.parse(plain)
    expect Date.parse(text.replace(" ", "\u{a0}")) == Date.parse(plain)
    expect Date.parse(text.replace(" ", " \u{a0}\t\u{a0}")) == Date.parse(plain)
  }
}

test "a bracket or full stop that isn't around or after the whole phrase is refused" {
  expect Date.parse(
    each("[1850", "[1850.", ".1850", ".", "no", "no idea", "date")
  ) fails :unexpected(0)
  expect Date.parse(each("[]", "[[1850]]")) fails :unexpected(1)
  expect Date.parse(
    each("1850]", "1850..", "1850.5", "1850. BC", "1850.?", "ca. [1850]")
  ) fails :unexpected(4)
  expect Date.parse(each("[1850]?", "[1850]-[1860]", "[1850]]")) fails :unexpected(6)
  expect Date.parse("probably no date") fails :unexpected(9)
}

test "an offset counts the bytes of the text as it was given" {
  expect Date.parse("[Ming]") fails :unexpected(1)
  expect Date.parse("\u{a0}[about\u{a0}Ming].") fails :unexpected(10)
  expect Date.parse("[possibly 1905-10]") fails :ambiguous(15)
  expect Date.parse("[pre-twenty-first\u{a0}Ming]") fails :unexpected(5)
}

test "words that aren't understood are never skipped" {
  expect Date.parse("") fails :unexpected(0)
  expect Date.parse("Ming dynasty") fails :unexpected(0)
  expect Date.parse("1850 or so") fails :unexpected(5)
  expect Date.parse("not 1850") fails :unexpected(4)
  expect Date.parse("about") fails :unexpected(5)
  expect Date.parse("-500") fails :unexpected(0)
  expect Date.parse("AD 500 BC") fails :unexpected(7)
  expect Date.parse("early June 1850") fails :unexpected(6)
  expect Date.parse("after 1800 and after 1810") fails :unexpected(15)
}
