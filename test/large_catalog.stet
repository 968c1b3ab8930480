// Prints, parses and searches ten million dates, in a repeating pattern whose matches are known in
// advance, and sorts three million.
import circa { Certainty, Date, Period }
import random

// The first two are certainly in the 18th century, and the first five possibly are.
const pattern = ["early 1700s", "1799", "c. 1800", "1750?", "before 1850", "1699", "after 1799"]

data WrongAnswer { certainty: Certainty }

data WrongOrder { years: Int }

// With few years most dates repeat, and with many, most don't.
fn check_sort(years: Int) {
  var rng = random.new(1)
  var dates = List.filled_by(3_000_003, _ => {
    start = 1000 + rng.below(years)
    Date.parse("{start}-{start + rng.below(years)}")
  })

  expected = dates.sorted()
  circa.sort(edit dates)
  if dates != expected { fail WrongOrder { years } }
}

data WrongLines {}

// The dates go out as lines and come back, apart from a line that's added in the middle.
fn check_lines(dates: [Date]) {
  var text = ""
  half = dates.size / 2
  circa.add_lines(edit text, dates[..half])
  text.add("Ming\n")
  circa.add_lines(edit text, dates[half..])
  (parsed, refusals) = circa.parse_lines(text)
  if parsed != dates or refusals.map(refusal => refusal.line) != [half] { fail WrongLines {} }
}

fn main() {
  for years in [1, 200, 4000] { check_sort(years) }
  parsed = pattern.map(phrase => Date.parse(phrase))
  dates = List.filled_by(10_000_003, at => parsed[at % pattern.size])
  check_lines(dates)
  period = Period.parse("18th century")
  for (certainty, matching) in [(Certainty.certainly, 2), (Certainty.possibly, 5)] {
    var expected = List<Size>()
    for at in 0..dates.size {
      if at % pattern.size < matching { expected.push(at) }
    }

    if circa.find(dates, period, certainty) != expected { fail WrongAnswer { certainty } }
    if circa.count(dates, period, certainty) != expected.size { fail WrongAnswer { certainty } }
  }
}
