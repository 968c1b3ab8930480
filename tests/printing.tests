import circa { Date }
import ./samples { Sample, SampleEnd }

test "each date has one wording" {
  (written, printed) = each(
    ("early 1700s", "early 18th century"),
    ("Before 1850", "before 1850"),
    ("c.1920 (?)", "about 1920?"),
    ("1850-06-12", "12 June 1850"),
    ("Sept. 79 CE", "September AD 79"),
    ("mid-1920's", "mid 1920s"),
    ("2000s", "2000s"),
    ("440s BCE", "440s BC"),
    ("400s BC", "5th century BC"),
    ("200s", "3rd century AD"),
    ("1000s-1200s", "11th century to 13th century"),
    ("21st-22nd c.", "21st century to 22nd century"),
    ("ca. 30,000 B.C.", "about 30000 BC"),
    ("1920-1920", "1920"),
    ("c. 1850-60?", "about 1850? to about 1860?"),
    ("2000 BC-1500 AD", "2000 BC to AD 1500"),
    ("not after 1860, not before 1850", "1850 to 1860"),
    ("before 1860, after 1850", "after 1850 and before 1860"),
    ("n.d.", "undated"),
  )
  expect "{Date.parse(written)}" == printed
  expect Date.parse(printed) == Date.parse(written)
}

test "dates that cover the same days still print as vaguely as they were written" {
  text = each(
    "about 1920",
    "1915 to 1925",
    "January 1915 to 31 December 1925",
    "after 1914 and before 1926",
  )
  date = Date.parse(text)
  expect date.earliest()?.day == Date.parse("1915").earliest()?.day
  expect date.latest()?.day == Date.parse("1925").latest()?.day
  expect date.text() == text
}

test "a range isn't used where it would change the meaning" {
  text = each(
    "not before about 1850 and not after 1860",
    "not before 1850 and not after 1860?",
    "not before about 1928 and not after about 1920",
    "after about 1850 and before about 1850",
  )
  expect Date.parse(text).text() == text
}

test "printing and parsing gives the same word, and no doubt is dropped" (sample: Sample) {
  date = sample.date() else return
  expect Date.parse(date.text()).word == date.word
  for mark in ["about", "?"] {
    expect date.text().contains(mark) == sample.phrase().contains(mark)
  }
}

test "every pair of sample ends survives printing" {
  first = each(samples.all_terms())
  for last in samples.all_terms() {
    for start in [SampleEnd.including(first), :excluding(first)] {
      for end in [SampleEnd.including(last), :excluding(last)] {
        if Sample.limits(start, end).date() is some(date) { expect Date.parse(date.text()) == date }
      }
    }
  }
}
