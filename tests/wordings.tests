// Each wording that catalogs use gives the same word as the phrase that it stands for.
import circa { Date }

const ordinals = [
  "first", "second", "third", "fourth", "fifth", "sixth", "seventh", "eighth", "ninth", "tenth",
  "eleventh", "twelfth", "thirteenth", "fourteenth", "fifteenth", "sixteenth", "seventeenth",
  "eighteenth", "nineteenth", "twentieth", "twenty-first",
]

test "an ordinal can be spelled out wherever it can be in digits" {
  form =
    each("# century", "late #-century BC", "# c.", "# millennium BC", "June #, 1850", "# May 1850")
  for index, word in ordinals {
    expected = Date.parse(form.replace("#", "{index + 1}th"))
    expect Date.parse(form.replace("#", word)) == expected
    expect Date.parse(form.replace("#", word.upper_ascii())) == expected
  }
}

test "a hyphen can come before century or millennium" {
  (written, plain) = each(
    ("mid-nineteenth-century", "mid 19th century"),
    ("twenty-first century", "21st century"),
    ("3rd-millennium BC", "3rd millennium BC"),
    ("twentieth-twenty-first-century", "20th century to 21st century"),
    ("18th-century-19th-century?", "18th century? to 19th century?"),
    ("17th-c. 18th century", "17th century to about 18th century"),
  )
  expect Date.parse(written) == Date.parse(plain)
}

test "other ordinals and hyphens are refused" {
  text =
    each("twenty-second century", "twenty century", "twenty-firsts", "thirtieth century", "first")
  expect Date.parse(text) fails :unexpected(0)
  expect Date.parse("19-century") fails :unexpected(3)
  expect Date.parse(each("19th-c.", "19th–century")) fails :unexpected(7)
}
