import circa { Date }
import ./samples { Sample, SampleEnd }

test "each date has one wording" {
  (written, printed) = each(
    ("early 1700s", "early 18th century"),
    ("Before 1850", "before 1850"),
    ("c.1920 (?)", "about 1920?"),
    ("1850-06-12", "12 June 1850"),
    ("Sept. 79 CE", "September AD 79"),
    ("mid-1920's", "mid 1920s"),
    ("2000s", "2000s"),
    ("440s BCE", "440s BC"),
    ("400s BC", "5th century BC"),
    ("200s", "3rd century AD"),
    ("1000s-1200s", "11th century to 13th century"),
    ("21st-22nd c.", "21st century to 22nd century"),
    ("ca. 30,000 B.C.", "about 30000 BC"),
    ("1920-1920", "1920"),
    ("c. 1850-60?", "about 1850? to about 1860?"),
    ("2000 BC-1500 AD", "2000 BC to AD 1500"),
    ("not after 1860, not before 1850", "1850 to 1860"),
    ("before 1860, after 1850", "after 1850 and before 1860"),
    ("n.d.", "undated"),
  )
  expect "{Date.parse(written)}" == printed
  expect Date.parse(printed) == Date.parse(written)
}

test "dates that cover the same days still print as vaguely as they were written" {
  text = each(
    "about 1920",
    "1915 to 1925",
    "January 1915 to 31 December 1925",
    "after 1914 and before 1926",
  )
  date = Date.parse(text)
  expect date.earliest()?.day == Date.parse("1915").earliest()?.day
  expect date.latest()?.day == Date.parse("1925").latest()?.day
  expect date.text() == text
}

test "a range isn't used where it would change the meaning" {
  text = each(
    "not before about 1850 and not after 1860",
    "not before 1850 and not after 1860?",
    "not before about 1928 and not after about 1920",
    "after about 1850 and before about 1850",
  )
  expect Date.parse(text).text() == text
}

test "printing and parsing gives the same word, and no doubt is dropped" (sample: Sample) {
  date = sample.date() else return
  expect Date.parse(date.text()).word == date.word
  for mark in ["about", "?"] {
    expect date.text().contains(mark) == sample.phrase().contains(mark)
  }
}

test "every pair of sample ends survives printing" {
  first = each(samples.all_terms())
  for last in samples.all_terms() {
    for start in [SampleEnd.including(first), :excluding(first)] {
      for end in [SampleEnd.including(last), :excluding(last)] {
        if Sample.limits(start, end).date() is some(date) { expect Date.parse(date.text()) == date }
      }
    }
  }
}

test "a damaged word is refused, or is a date that survives printing" (sample: Sample) {
  date = sample.date() else return
  for bit in 0..64 {
    if Date.from_word(date.word ^ (1 <<% bit)) is some(other) {
      expect Date.parse(other.text()) == other
    }
  }
}

// The proofs only say that a doubt is on some end, and don't cover "c.". This checks which end.
test "no wording loses an end's about or question mark" {
  (opening, joint) = each(
    ("", "-"),
    ("from ", " to "),
    ("between ", " and "),
    ("after ", ", before "),
    ("not before ", " and not after "),
    ("post-", " and pre-"),
    ("", " or later, by "),
  )
  (first, last) = each(
    ("1850", "1860"),
    ("the early 1850s", "the 1870s"),
    ("17th c.", "19th c."),
    ("June 5th, 1850", "1850-08-24"),
    ("500 BCE", "79 CE"),
    ("last quarter of the fifteenth-century", "2nd half 17th c."),
  )
  check_doubts(opening, first, joint, last)
}

test "a range whose ends share words loses no about or question mark" {
  (first, last) = each(
    ("1851", "7"),
    ("1901", "05"),
    ("June 12", "15, 1850"),
    ("5 June", "12 July 1850"),
    ("June 5th", "July 12th, 1850"),
    ("2nd", "3rd quarter 18th century"),
    ("17th", "first half 18th century"),
  )
  check_doubts("", first, "–", last)
}

fn check_doubts(opening: Str, first: Str, joint: Str, last: Str) {
  for (about, doubt) in [("ca. ", ""), ("c. ", ""), ("", "?"), ("around ", " (?)")] {
    start = Date.parse("{opening}{about}{first}{doubt}{joint}{last}").earliest()
    end = Date.parse("{opening}{first}{joint}{about}{last}{doubt}").latest()
    for bound in [start, end] {
      expect bound?.qualifiers.is_approximate == (about != "")
      expect bound?.qualifiers.is_doubted == (doubt != "")
    }
  }
}
