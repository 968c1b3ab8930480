// Which ends get an "about" or a "?".
import circa { Bound, CalendarDay, Date, Qualifiers }

test "each end has its own precision and qualifiers" {
  date = Date.parse("not before about 1920? and before 1950s")
  expect date.earliest() == Bound {
    day: CalendarDay { year: 1915, month: 1, day: 1 },
    precision: :year,
    qualifiers: Qualifiers { is_approximate: true, is_doubted: true },
  }

  expect date.latest() == Bound {
    day: CalendarDay { year: 1949, month: 12, day: 31 },
    precision: :decade,
    qualifiers: Qualifiers { is_exclusive: true },
  }
}

test "probably or possibly doubts each end that isn't open" {
  (written, plain) = each(
    ("pre-1850", "before 1850?"),
    ("1850-60", "1850? to 1860?"),
    ("after 1800 and before 1850", "after 1800? and before 1850?"),
    ("c. 500 BC or later", "not before about 500 BC?"),
    ("between 1850? and c. 1860", "1850? to about 1860?"),
    ("1850?", "1850?"),
  )
  expect Date.parse("{each("probably", "Possibly")} {written}") == Date.parse(plain)
}

test "probably or possibly is refused anywhere but in front of a date" {
  text = each("probably undated", "possibly n.d.", "probably probably 1850", "probably ")
  expect Date.parse(text) fails :unexpected(9)
  expect Date.parse(
    each("1850 probably", "1850-probably 1860", "post-probably 1850")
  ) fails :unexpected(5)
}

// The proofs only say that a doubt is on some end, and don't cover "c.". This checks which end.
test "no wording loses an end's about or question mark" {
  (opening, joint) = each(
    ("", "-"),
    ("from ", " to "),
    ("between ", " and "),
    ("after ", ", before "),
    ("not before ", " and not after "),
    ("post-", " and pre-"),
    ("", " or later, by "),
  )
  (first, last) = each(
    ("1850", "1860"),
    ("the early 1850s", "the 1870s"),
    ("17th c.", "19th c."),
    ("June 5th, 1850", "1850-08-24"),
    ("500 BCE", "79 CE"),
    ("last quarter of the fifteenth-century", "2nd half 17th c."),
  )
  check_doubts(opening, first, joint, last)
}

test "a range whose ends share words loses no about or question mark" {
  (first, last) = each(
    ("1851", "7"),
    ("1901", "05"),
    ("June 12", "15, 1850"),
    ("5 June", "12 July 1850"),
    ("June 5th", "July 12th, 1850"),
    ("2nd", "3rd quarter 18th century"),
    ("17th", "first half 18th century"),
  )
  check_doubts("", first, "–", last)
}

fn check_doubts(opening: Str, first: Str, joint: Str, last: Str) {
  for (about, doubt) in [("ca. ", ""), ("c. ", ""), ("", "?"), ("around ", " (?)")] {
    start = Date.parse("{opening}{about}{first}{doubt}{joint}{last}").earliest()
    end = Date.parse("{opening}{first}{joint}{about}{last}{doubt}").latest()
    for bound in [start, end] {
      expect bound?.qualifiers.is_approximate == (about != "")
      expect bound?.qualifiers.is_doubted == (doubt != "")
    }
  }
}
