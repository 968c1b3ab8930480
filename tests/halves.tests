// Halves and quarters, as a catalog sees them.
import circa { Date, Precision }
import ./checks { check_printed, span_of }

test "a half or quarter covers its years, and prints as itself" {
  (phrase, span, printed) = each(
    ("2nd half 19th century", "1850 to 1899", "second half of the 19th century"),
    ("second half of the 1800s", "1850 to 1899", "second half of the 19th century"),
    ("the second half of 19th c.", "1850 to 1899", "second half of the 19th century"),
    ("second half the nineteenth-century", "1850 to 1899", "second half of the 19th century"),
    ("2nd half-19th century", "1850 to 1899", "second half of the 19th century"),
    (
      "First quarter of the fifth century B.C.",
      "-499 to -475",
      "first quarter of the 5th century BC",
    ),
    ("last quarter 1st century BC", "-24 to -1", "fourth quarter of the 1st century BC"),
    ("first half 1st century", "1 to 49", "first half of the 1st century AD"),
    ("3rd quarter 1700s?", "1750 to 1774", "third quarter of the 18th century?"),
  )
  expect span_of(phrase) == span
  check_printed(phrase, printed)
}

test "about adds a half's or a quarter's own margin" {
  (phrase, span, printed) = each(
    (
      "about second quarter 19th century",
      "1815 to 1859",
      "about second quarter of the 19th century",
    ),
    ("ca. 2nd half 19th century", "1830 to 1919", "about second half of the 19th century"),
    (
      "c. first half 2nd millennium BC",
      "-2199 to -1300",
      "about first half of the 2nd millennium BC",
    ),
  )
  expect span_of(phrase) == span
  check_printed(phrase, printed)
}

test "a half or quarter is a precision of its own" {
  (phrase, precision) = each(
    ("last quarter 19th century", Precision.quarter_of_century),
    ("first half 19th century", Precision.half_of_century),
    ("second half 1st millennium BC", Precision.half_of_millennium),
  )
  date = Date.parse(phrase)
  expect date.earliest()?.precision == precision and date.latest()?.precision == precision
}

test "a half or quarter goes wherever a third can" {
  part = each("first half", "2nd quarter")
  form = each(
    "before # 19th century",
    "after about the # 5th century BC?, not after # AD 200s",
    "from # 17th century to 1850",
    "between 1600 and the # 1800s",
    "# 17th-# 18th century",
    "#-late 18th century",
    "# to late 18th century",
    "early-# 18th century",
    "late 2nd-# 3rd century",
  )
  printed = if part == "first half" { "first half of the" } else { "second quarter of the" }
  expected = Date.parse(form.replace("#", "mid")).text().replace("mid", printed)
  expect Date.parse(form.replace("#", part)).text() == expected
}

test "a half or quarter that doesn't exist, or is badly worded, is refused" {
  (phrase, offset) = each(
    ("third half of the 19th century", 0),
    ("last half of the 19th century", 0),
    ("fifth quarter of the 19th century", 0),
    ("half of the 19th century", 0),
    ("first half of the 1850s", 18),
    ("first half of the 2000s", 18),
    ("first half of 1850", 14),
    ("first half of June 1850", 14),
    ("first quarter of the 2nd millennium", 21),
    ("first quarter to late 1850s", 14),
    ("early first half 19th century", 6),
    ("first half early 19th century", 11),
    ("first half of to late 19th century", 14),
    ("early of the 19th century", 6),
  )
  expect Date.parse(phrase) fails :unexpected(at) and at == offset
}

test "a bare first to fourth counts what the end of its range does" {
  phrase = each(
    "2nd-3rd quarter 18th century",
    "2-3rd quarter of the 1700s",
    "between the second and third quarter of the 18th century",
  )
  expect span_of(phrase) == "1725 to 1774"
  check_printed(phrase, "second quarter of the 18th century to third quarter of the 18th century")

  (short, full) = each(
    ("c. 3rd?-last quarter 5th century BC", "c. 3rd quarter 400s BC? to 4th quarter 400s BC"),
    ("1st-2nd half 2nd millennium", "1st half 2nd millennium to 2nd half 2nd millennium"),
  )
  expect Date.parse(short) == Date.parse(full)
  expect Date.parse(
    each("3rd-2nd half 1st century BC", "4th-first half 5th century")
  ) fails :unexpected(0)
  expect Date.parse("3rd-first quarter 4th century") fails :backwards
}

test "a range from the 4th century to a half needs the word century after its 4th" {
  expect Date.parse("4th-first half 3rd century BC") fails :unexpected(0)
  expect Date.parse("4th century-first half 3rd century BC").text()
    == "4th century BC to first half of the 3rd century BC"
}

test "before a half or quarter, any start but a bare first to fourth counts whole blocks" {
  phrase = each("17th-first half 18th century", "17th-first half of the 1700s")
  expect span_of(phrase) == "1600 to 1749"
  check_printed(phrase, "17th century to first half of the 18th century")

  (short, full) = each(
    ("5th-first quarter 6th century", "5th century to first quarter 6th century"),
    ("5th-first half 3rd millennium BC", "5th millennium BC to first half 3rd millennium BC"),
    ("2nd BC-2nd half 1st century AD", "2nd century BC to second half 1st century AD"),
    ("2nd half 2nd-1st half 3rd century", "2nd half 2nd century to 1st half 3rd century"),
    ("2nd-late 3rd century", "2nd century to late 3rd century"),
  )
  expect Date.parse(short) == Date.parse(full)
}
