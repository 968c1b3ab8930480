import random
import ./tests/samples

fn check_search_in_parts(dates: [Date], period: Period, certainty: Certainty) {
  var expected = List<Size>()
  for at, date in dates {
    if date.is_in(period, certainty) { expected.push(at) }
  }

  expect find_in_parts(dates, period, certainty) == expected
  expect count_in_parts(dates, period, certainty) == expected.size
}

// The sizes leave none, one and the most dates after the last part.
test "a search in parts finds the matches, from none of the list to all of it" {
  (hit, miss) = (Date.parse("1925"), Date.parse("1899"))
  (size, in_a_thousand) = (each(0, 2047, 2048, 8193), each(0, 1, 35, 100, 500, 1000))
  var rng = random.new(1)
  dates = List.filled_by(size, _ => if rng.below(1000) < in_a_thousand { hit } else { miss })
  check_search_in_parts(dates, Period.parse("1920s"), each(Certainty.all))
}

test "it also does among every kind of date" {
  terms = samples.all_terms().map(term => Date.parse(term.phrase()))
  var rng = random.new(1), dates = terms.repeat(30)
  rng.shuffle(edit dates)
  period = Period.parse(each("1920s", "before 1920", "after 1 BC"))
  check_search_in_parts(dates, period, each(Certainty.all))
}
