// Rules that relate several calls.

part of circa

fn combined(a: Date?, b: Date?) -> Date? {
  (try a).combine(try b) catch _ { return none }
}

// Records can be merged in any order, and merging one twice changes nothing.
pub proof fn combining_ignores_order(a: Date, b: Date, c: Date) {
  claim combined(a, a) == a
  claim combined(a, b) == combined(b, a)
  claim combined(combined(a, b), c) == combined(a, combined(b, c))

  // No two precisions share a rank, so a tie has one winner, whichever record comes first.
  ties_are_settled(a, b)
  ties_are_settled(b, c)  // Any two of the three may tie.
  ties_are_settled(a, c)
}

proof fn ties_are_settled(a: Date, b: Date) {
  claim if a.start().vagueness() == b.start().vagueness() { a.start().tag == b.start().tag }
  claim if a.end().vagueness() == b.end().vagueness() { a.end().tag == b.end().tag }
}

pub proof fn words_sort_by_earliest_then_latest(a: Date, b: Date) {
  claim (a < b) == (a.word < b.word)
  claim if a.start().day < b.start().day { a < b }
  claim if a.start().day == b.start().day and a.end().day < b.end().day { a < b }
}

// Whatever a record says, its printed date says with the same units, "about"s and "?"s.
pub proof fn printing_adds_no_precision(written: Str) {
  claim if Date.parse(written) returns date {
    reader.read_phrase(date.text()) == reader.read_phrase(written)
  }
}

// A date's days are those of its terms, so src/units and src/bounds say which days it allows.
pub proof fn days_come_from_the_terms(date: Date) {
  claim date.start().day == (date.phrase().start?.bound(:start).day else 0)
  claim date.end().day == (date.phrase().end?.bound(:end).day else calendar.last_day)
}

// By itself, "185-" or "18--" is read, and allows just the AD years that start with its digits.
pub proof fn hyphens_stand_for_any_digits(text: Str, digit_count: Int, number: Int, day: Int) {
  require 0 <= day <= calendar.last_day
  require text.size == 4, (digit_count, number) is (3, 100..=209) | (2, 10..=20)
  require text.bytes[..digit_count].parse_digits(10) == number,
    text[digit_count] == '-',
    text[3] == '-'

  spec year = calendar.calendar_day(day).year
  spec leading_digits = if digit_count == 3 { year / 10 } else { year / 100 }
  claim Date.parse(text) returns date and date.allows(day) == (leading_digits == number)

  scale = if digit_count == 3 { Scale.decade } else { Scale.century }
  first = number * scale.years
  tokens.hyphen_year_is_one_token(text, digit_count, number)
  term = bounds.Term { unit: :block(scale, first, :whole), qualifiers: Qualifiers {} }
  prove reader.outline_of(tokens.token_list(text))?.phrase() == Phrase { start: term, end: term }
  prove reader.read_phrase(text) == Phrase { start: term, end: term }
  bounds.exact_end_is_at_its_unit(term)
  prove read_date(text) returns date and (date.start().day, date.end().day) == term.unit.days()
  prove (term.unit.days().0 <= day <= term.unit.days().1) == (first <= year < first + scale.years)
}

pub proof fn certain_matches_are_possible(date: Date, period: Period) {
  claim if date.is_certainly_in(period) { date.is_possibly_in(period) }
}

// Nothing is certainly in one period and possibly in another that's wholly apart from it.
pub proof fn certainty_rules_out_other_periods(date: Date, a: Period, b: Period) {
  require a.last < b.first or b.last < a.first

  claim if date.is_certainly_in(a) { not date.is_possibly_in(b) }
}

pub proof fn a_wider_search_loses_nothing(
  date: Date,
  narrow: Period,
  wide: Period,
  certainty: Certainty,
) {
  require wide.first <= narrow.first, narrow.last <= wide.last

  claim if date.is_in(narrow, certainty) { date.is_in(wide, certainty) }
}

proof fn text_is_read_back(date: Date, text: [u8]) {
  require text == writer.text_of(date.start(), date.end()), text.size <= Size.max_items()

  claim reader.read_phrase(text) == date.phrase()
  claim read_date(text) == date

  unfold writer.text_of(date.start(), date.end())
  wording.wording_is_read_back(date.phrase(), text)
  words.end_is_recovered(date.start(), :start)
  words.end_is_recovered(date.end(), :end)
  words.word_is_recovered(date.word)
}

proof fn firmer_end_is_less_vague(a: End, b: End) {
  claim if is_firmer(a, b) { a.day == b.day and a.vagueness() < b.vagueness() }
  claim if is_firmer(b, a) { a.day == b.day and b.vagueness() < a.vagueness() }
  claim not is_firmer(a, a) and not is_firmer(b, b)
}
