import random
import ./tests/plain_writer
import ./tests/samples { Sample, SampleEnd }

fn check_search_in_parts(dates: [Date], period: Period, certainty: Certainty) {
  var expected = List<Size>()
  for at, date in dates {
    if date.is_in(period, certainty) { expected.push(at) }
  }

  expect find_in_parts(dates, period, certainty) == expected
  expect count_in_parts(dates, period, certainty) == expected.size
}

// The sizes leave none, one and the most dates after the last part.
test "a search in parts finds the matches, from none of the list to all of it" {
  (hit, miss) = (Date.parse("1925"), Date.parse("1899"))
  (size, in_a_thousand) = (each(0, 2047, 2048, 8193), each(0, 1, 35, 100, 500, 1000))
  var rng = random.new(1)
  dates = List.filled_by(size, _ => if rng.below(1000) < in_a_thousand { hit } else { miss })
  check_search_in_parts(dates, Period.parse("1920s"), each(Certainty.all))
}

test "a search in parts finds the matches among every kind of date" {
  terms = samples.all_terms().map(term => Date.parse(term.phrase()))
  var rng = random.new(1), dates = terms.repeat(30)
  rng.shuffle(edit dates)
  period = Period.parse(each("1920s", "before 1920", "after 1 BC"))
  check_search_in_parts(dates, period, each(Certainty.all))
}

fn plain_text(date: Date) -> Text {
  var out = ""
  plain_writer.write_phrase(edit out, date.phrase())
  out
}

test "a date prints as the plain version does" (sample: Sample) {
  date = sample.date() else return
  expect date.text() == plain_text(date)
}

test "every pair of sample ends prints as the plain version does" {
  first = each(samples.all_terms())
  for last in samples.all_terms() {
    for start in [SampleEnd.including(first), :excluding(first)] {
      if Sample.limits(start, :including(last)).date() is some(date) {
        expect date.text() == plain_text(date)
      }
    }
  }
}

test "add_lines gives each date's text, in runs of any length" (runs: List<(Sample, u8)>) {
  var dates = List<Date>(), expected = "title\n"
  for (sample, length) in runs.first_items(8) {
    date = sample.date() else continue
    dates.grow_by(length % 70, date)
    expected.add("{plain_text(date)}\n".repeat(length % 70))
  }

  var out = "title\n"
  add_lines(edit out, dates)
  expect out == expected
}

fn check_sort_by_tally(dates: [Date]) {
  var sorted = copy dates
  sort_by_tally(edit sorted)
  expect sorted == dates.sorted()
}

test "a tally sorts as the plain sort does" (catalog: List<Sample>) {
  dates = catalog.filter_map(sample => sample.date())
  check_sort_by_tally(dates + dates.reversed() + dates.first_items(3))
}

// With this many, dates compete for slots, whether they have been seen once or several times.
test "a tally sorts more dates than can keep a slot" {
  var dates = List<Date>()
  for year in 1000..4000 { dates.grow_by(1 + year % 3, Date.parse("{year}")) }
  if each(false, true) {
    var rng = random.new(1)
    rng.shuffle(edit dates)
  }

  check_sort_by_tally(dates)
}

fn plain_parse_lines(text: Str) -> (List<Date>, List<Refusal>) {
  var dates = List<Date>(), refusals = List<Refusal>()
  for line, phrase in text.lines() {
    date = read_date(phrase) catch problem {
      refusals.push(Refusal { line, problem })
      continue
    }

    dates.push(date)
  }

  (dates, refusals)
}

test "parse_lines takes the same lines as Str.lines" {
  text = each(
    "",
    "\n",
    "1850",
    "1850\n\nMing\n1765–70\n",
    "1850\r\nabout\r\n\r\nabout\r",
    "\u{feff}1850\n\u{feff}1850",
    "\u{feff}",
    "\u{feff}\n",
  )
  expect parse_lines(text) == plain_parse_lines(text)
}

// Small pieces make for several rounds.
test "parse_lines gives the same answers wherever its pieces end" (lines: List<Sample?>, size: u8) {
  text = lines.first_items(8).map(line => "{line?.phrase() else "1765–3"}\n").join("").repeat(12)
  expect parse_in_pieces(text, size % 50) == plain_parse_lines(text)
}
