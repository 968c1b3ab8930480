// What README.md tells its readers is true.
import circa { Date, Period }
import ./checks { span_of }

test "the phrases that README.md warns of are read as it says" {
  expect span_of("150-") == "1500 to 1509"
  (written, printed) = each(
    ("9-1st century BC", "9th century BC to 1st century BC"),
    (
      "1st-2nd half 2nd century",
      "first half of the 2nd century AD to second half of the 2nd century AD",
    ),
    (
      "late 3rd-4th quarter 18th century",
      "late 3rd century AD to fourth quarter of the 18th century",
    ),
  )
  expect Date.parse(written).text() == printed
}

test "what README.md says to write instead is read as it says" {
  (written, printed) = each(
    ("c. 750 or later", "not before about AD 750"),
    ("AD 150 or later", "not before AD 150"),
    ("c. AD 2", "about AD 2"),
    ("AD 150 to 3rd century", "AD 150 to 3rd century AD"),
    ("24 August AD 79", "24 August AD 79"),
    ("50 BC-late 1st century BC", "50 BC to late 1st century BC"),
    ("9 BC-1st century BC", "9 BC to 1st century BC"),
    ("1st century-2nd half 2nd century", "1st century AD to second half of the 2nd century AD"),
  )
  expect Date.parse(written).text() == printed
}

test "the phrases that README.md's table of refusals calls still read are read as it says" {
  (phrase, span) = each(
    ("750- 760", "750 to 760"),
    ("c4-5th century", "275 to 524"),
    ("79-200s AD", "79 to 299"),
    ("185-190", "185 to 190"),
    ("185 - 186-", "185 to 1869"),
  )
  expect span_of(phrase) == span
}

test "before 1850 is only certainly in the open period that README.md gives" {
  date = Date.parse("before 1850")
  years = Period.years(-79_999, 1900) else panic("these years are in the calendar")
  expect not date.is_certainly_in(years) and date.is_certainly_in(Period.parse("not after 1900"))
}
