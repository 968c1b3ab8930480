import circa { Bound, Certainty, Date }
import ./samples { Sample }

// The plain version works on calendar days, and knows nothing of the word's layout.
fn day_of(bound: Bound) -> (Int, Int, Int) { (bound.day.year, bound.day.month, bound.day.day) }

fn ends_before(a: Date, b: Date) -> Bool {
  a.latest() is some(end) and b.earliest() is some(start) and day_of(end) < day_of(start)
}

fn plain_is_in(date: Date, period: Date, certainty: Certainty) -> Bool {
  if certainty is :possibly {
    return not ends_before(date, period) and not ends_before(period, date)
  }

  if period.earliest() is some(limit) {
    start = date.earliest() else return false
    if start.qualifiers.is_doubted or day_of(start) < day_of(limit) { return false }
  }

  if period.latest() is some(limit) {
    end = date.latest() else return false
    if end.qualifiers.is_doubted or day_of(end) > day_of(limit) { return false }
  }

  true
}

fn check_search(dates: [Date], period: Date, certainty: Certainty) {
  var expected = List<Size>()
  for at, date in dates {
    if plain_is_in(date, period, certainty) { expected.push(at) }
  }

  expect circa.find(dates, period.period(), certainty) == expected
  expect circa.count(dates, period.period(), certainty) == expected.size
  expect circa.count_on_one_core(dates, period.period(), certainty) == expected.size
}

test "a search agrees with the plain version" (
  catalog: List<Sample>,
  query: Sample,
  certainty: Certainty,
) {
  period = query.date() else return
  check_search(catalog.filter_map(sample => sample.date()), period, certainty)
}

test "a search agrees with the plain version at the edges of its blocks of 64" {
  dates = samples.all_terms().map(term => Date.parse(term.phrase()))
  period = Date.parse(each("undated", "1920s", "before 1920", "after 1 BC", "5000"))
  for size in [0, 1, 63, 64, 65, 127, 128, 129, dates.size] {
    for certainty in Certainty.all { check_search(dates[..size], period, certainty) }
  }
}
