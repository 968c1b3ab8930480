// The ways that tests ask what a phrase means.
import circa { Bound, Date, Period, Unreadable }

// Returns none if the phrase is refused.
pub fn date_of(phrase: Str) -> Date? {
  Date.parse(phrase) catch _ { return none }
}

// Returns the first and last days that the phrase allows, as in "1850/6/12 to 1850/6/30" or
// "open to 1849". A year by itself runs from 1 January, or to 31 December. BC years are negative.
pub fn span_of(phrase: Str) -> Text {
  date = Date.parse(phrase)
  (first, last) = (end_text(date.earliest(), 1, 1), end_text(date.latest(), 12, 31))

  // A search has to go by the same days as the date's ends.
  if (first.to_int(), last.to_int()) is (some(from), some(to)) and -79_999 <= from and to <= 9999 {
    expect date.period() == Period.years(from, to)
  }

  "{first} to {last}"
}

fn end_text(end: Bound?, edge_month: Int, edge_day: Int) -> Text {
  date = end?.day else return "open"
  if (date.month, date.day) == (edge_month, edge_day) { return "{date.year}" }
  "{date.year}/{date.month}/{date.day}"
}

// Checks the phrase's printed text, and that its date comes back from that text and from its word.
pub fn check_printed(phrase: Str, printed: Str) {
  date = Date.parse(phrase)
  expect date.text() == printed
  expect Date.parse(printed) == date and Date.from_word(date.word) == date
}

// Checks that the phrase is refused as a date and as a period, with this reason and offset.
pub fn check_refused(phrase: Str, reason: Unreadable) {
  expect Date.parse(phrase) fails problem and problem == reason
  expect Period.parse(phrase) fails problem and problem == reason
}
