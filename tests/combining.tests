import circa { Conflict, Date, Period }
import ./checks { check_printed, span_of }
import ./samples { Sample }

test "two records narrow each other, and each end keeps its doubts" {
  (first, second, together) = each(
    ("early 1700s", "after 1720", "after 1720 and not after early 18th century"),
    ("before 1850", "after 1800", "after 1800 and before 1850"),
    ("1920s", "1925", "1925"),
    ("undated", "about 1920?", "about 1920?"),
    ("1900-1950", "1920?", "1920?"),
    ("about 1920", "1918-1930", "1918 to about 1920"),
    ("about 1920", "about 1928", "not before about 1928 and not after about 1920"),
    ("1850", "not before 31 December 1850", "31 December 1850 to 1850"),
  )
  (a, b) = (Date.parse(first), Date.parse(second))
  expect a.combine(b).text() == together and b.combine(a).text() == together
}

test "two vague records can make a certain one" {
  together = Date.parse("about 1920").combine(Date.parse("about 1930"))
  expect together.text() == "not before about 1930 and not after about 1920"
  expect span_of(together.text()) == "1925 to 1925"
  expect together.is_certainly_in(Period.parse("1925"))
}

test "a range to about a round thousand BC overlaps the centuries after it" {
  check_printed("ca. 1070-1000 BC", "about 1070 BC to about 1000 BC")
  expect span_of("ca. 1070-1000 BC") == "-1075 to -500"
  together = Date.parse("ca. 1070-1000 BC").combine(Date.parse("6th century BC"))
  expect together.text() == "6th century BC"
}

test "where two ends fall on the same day, the firmer one is kept" {
  (firm, weak) = each(
    ("1920", "1920?"),
    ("about 1920", "1915-1925?"),
    ("1915-1925", "about 1920"),
    ("1920s", "after 1919"),
    ("1920", "1920s"),
    ("about 460s BC", "about 500 BC"),
    ("after 1914 and before 1926", "about 1920"),
    ("1800s", "first half 19th century to last quarter 19th century?"),
  )
  expect Date.parse(weak).combine(Date.parse(firm)) == Date.parse(firm)
}

test "among halves, thirds and quarters, the shorter unit wins a tie" {
  (firm, weak) = each(
    ("1850s", "third quarter 19th century"),
    ("first quarter 19th century", "early 19th century"),
    ("first quarter 19th century", "first half 19th century"),
    ("early 19th century", "first half 19th century"),
    ("second half 19th century", "19th century"),
    ("20th century", "second half 2nd millennium"),
    ("late 2nd millennium", "second half 2nd millennium"),
    ("first half 2nd millennium", "2nd millennium"),
  )
  (a, b) = (Date.parse(firm), Date.parse(weak))
  expect a.combine(b) == a and b.combine(a) == a
}

test "records that can't overlap conflict, even by a day" {
  (first, second) = each(
    ("before 1850", "1850"),
    ("early 1700s", "mid 1700s"),
    ("first half 19th century", "1850"),
    ("about 1920", "about 1931"),
    ("1920?", "1921"),
    ("1 BC", "AD 1"),
    ("500 BC", "5th century BC"),
  )
  (earlier, later) = (Date.parse(first), Date.parse(second))
  expect conflict_of(earlier, later) == Conflict { earlier, later }
  expect conflict_of(later, earlier) == Conflict { earlier, later }
}

fn conflict_of(a: Date, b: Date) -> Conflict? {
  _ = a.combine(b) catch conflict { return conflict }
  none
}

test "a combined date survives printing" (first: Sample, second: Sample) {
  a = first.date() else return
  b = second.date() else return
  together = a.combine(b) catch _ { return }
  expect Date.parse(together.text()) == together
}

test "dates sort by their earliest day and then their latest, and so do their words" {
  in_order = [
    "before 1850", "undated", "70000 BC", "about 3000 BC", "1700", "early 1700s", "1700s",
    "not before 1700", "about 1920", "1916",
  ]
  dates = in_order.map(text => Date.parse(text))
  expect dates.reversed().sorted() == dates
  expect dates.map(date => date.word).is_sorted()

  var catalog = dates.reversed()
  circa.sort(edit catalog)
  expect catalog == dates
}
