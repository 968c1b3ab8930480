// A date's standard wording, as tokens. The writer is proved to spell just these, and the reader to
// take them back unchanged. None of this is compiled.
import ./bounds { Side, Term }
import ./calendar
import ./reader { Draft, Name, Outline, Phrase }
import ./tokens { Era, Token }
import ./units { Part, Unit }

pub spec fn of_phrase(phrase: Phrase) -> [Token] {
  opaque

  match (phrase.start, phrase.end) {
    (none, none) => [:undated]
    (some(start), none) => of_limit(start, :start, false)
    (none, some(end)) => of_limit(end, :end, false)
    (some(start), some(end)) => {
      follows_bc = year_of(start.unit) < 0
      if start == end and not start.qualifiers.is_exclusive {
        of_term(start, false)
      } else if is_range(start, end) {
        of_term(start, false) + [:to] + of_term(end, follows_bc)
      } else {
        of_limit(start, :start, false) + [:conjunction] + of_limit(end, :end, follows_bc)
      }
    }
  }
}

// In a range, a leading "about" and a trailing "?" apply to both ends.
pub spec fn is_range(start: Term, end: Term) -> Bool {
  (first, last) = (start.qualifiers, end.qualifiers)
  not first.is_exclusive
    and not last.is_exclusive
    and (last.is_approximate or not first.is_approximate)
    and (first.is_doubted or not last.is_doubted)
    and units.are_in_order(start.unit, end.unit)
}

pub spec fn of_limit(term: Term, side: Side, follows_bc: Bool) -> [Token] {
  limit_words(side, term.qualifiers.is_exclusive) + of_term(term, follows_bc)
}

pub spec fn limit_words(side: Side, is_exclusive: Bool) -> [Token] {
  match (side, is_exclusive) {
    (:start, true) => [:after]
    (:start, false) => [:negation, :before]
    (:end, true) => [:before]
    (:end, false) => [:negation, :after]
  }
}

pub spec fn of_term(term: Term, follows_bc: Bool) -> [Token] {
  opaque

  claim 0 < result.size <= 11
    and result[0] is not :question_mark | :negation | :before | :after | :undated
  claim every token in result { token.is_printed() }
  claim tokens.has_clear_hyphens(result)

  only_if(term.qualifiers.is_approximate, :about)
    + of_part(part_of(term.unit))
    + of_name(name_of(term.unit), era_of(term.unit, follows_bc) == :ad)
    + only_if(year_of(term.unit) < 0, :era(:bc))
    + only_if(term.qualifiers.is_doubted, :question_mark)
}

pub spec fn of_part(part: Part) -> [Token] {
  opaque

  claim result.size <= 4 and (result.size == 0 or result[0] is :part(_) | :ordinal_word(_))
  claim every token in result { token.is_printed() and token is not :hyphen_year(_, _) } by {
    cases part
  }

  match part {
    :whole => []
    :early | :mid | :late => [:part(part)]
    :first_half => [:ordinal_word(1), :half, :of, :the]
    :second_half => [:ordinal_word(2), :half, :of, :the]
    :first_quarter => [:ordinal_word(1), :quarter, :of, :the]
    :second_quarter => [:ordinal_word(2), :quarter, :of, :the]
    :third_quarter => [:ordinal_word(3), :quarter, :of, :the]
    :fourth_quarter => [:ordinal_word(4), :quarter, :of, :the]
  }
}

pub spec fn of_name(name: Name, needs_ad: Bool) -> [Token] {
  opaque

  claim 0 < result.size <= 4
    and result[0] is :number(_)
      | :plural(_)
      | :hyphen_year(_, _)
      | :ordinal(_)
      | :month(_)
      | :era(_)
  claim every at in 0..result.size - 1 { result[at] is not :hyphen_year(_, _) }
  claim result[result.size - 1] is not :hyphen_year(_, _) or name is :hyphen_year(_, _)
  claim every token in result { token.is_printed() } by { cases name }

  ad = only_if(needs_ad, :era(:ad))
  prove every token in ad { token.is_printed() }
  match name {
    :day(year, month, day) => [Token.number(day), :month(month.clamp(1, 12))] + ad + [:number(year)]
    :month(year, month) => [Token.month(month)] + ad + [:number(year)]
    :year(year) => ad + [:number(year)]
    :plural(year) => ad + [:plural(year)]
    :hyphen_year(year, :decade) if units.needs_hyphen(year) => ad + [:hyphen_year(year, :decade)]
    :ordinal(number, scale) => [Token.ordinal(number), :scale(scale)] + ad
    else => [:number(0)]  // No unit has such a name.
  }
}

pub spec fn only_if(condition: Bool, token: Token) -> [Token] {
  if condition { [token] } else { [] }
}

pub spec fn name_of(unit: Unit) -> Name {
  opaque

  claim if result is :hyphen_year(_, _) { year_of(unit) >= 1000 }

  digits = year_of(unit).abs()
  match unit {
    :day(day) => :day(digits, calendar.calendar_day(day).month, calendar.calendar_day(day).day)
    :month(_, month) => :month(digits, month)
    :block(:year, _, _) => :year(digits)
    :block(:decade, _, _) if units.needs_hyphen(year_of(unit)) => :hyphen_year(digits, :decade)
    :block(:decade, _, _) => :plural(digits)
    :block(:century, _, _) => :ordinal(digits / 100 + 1, :century)
    :block(:millennium, _, _) => :ordinal(digits / 1000 + 1, :millennium)
  }
}

pub spec fn part_of(unit: Unit) -> Part {
  if unit is :block(_, _, part) { part } else { :whole }
}

pub spec fn era_of(unit: Unit, follows_bc: Bool) -> Era? {
  if year_of(unit) < 0 { :bc } else if year_of(unit) < 1000 or follows_bc { :ad } else { none }
}

pub spec fn year_of(unit: Unit) -> calendar.Year {
  opaque

  match unit {
    :day(day) => calendar.calendar_day(day).year
    :month(year, _) | :block(_, year, _) => year
  }
}

pub proof fn wording_is_read_back(phrase: Phrase, text: [u8]) {
  require text == tokens.spelled(of_phrase(phrase)), text.size <= Size.max_items()

  claim reader.read_phrase(text) == phrase

  tokens.spelled_tokens_are_read_back(of_phrase(phrase))
  phrase_is_read_back(phrase)
}

spec fn draft_of(term: Term, era: Era?) -> Draft {
  Draft {
    offset: 0,
    qualifiers: term.qualifiers,
    part: part_of(term.unit),
    name: name_of(term.unit),
    era,
    has_leading_era: era == :ad and name_of(term.unit) is not :ordinal(_, _),
  }
}

proof fn phrase_is_read_back(phrase: Phrase) {
  claim reader.outline_of(of_phrase(phrase))?.phrase() == phrase

  if (phrase.start, phrase.end) is (some(start), none) {
    limit_is_read_back(start, :start, false, of_phrase(phrase))
  }

  if (phrase.start, phrase.end) is (none, some(end)) {
    limit_is_read_back(end, :end, false, of_phrase(phrase))
  }

  if (phrase.start, phrase.end) is (some(start), some(end)) {
    if start == end and not start.qualifiers.is_exclusive {
      term_is_read_back(start, false, of_phrase(phrase))
      draft_has_its_term(start, era_of(start.unit, false))
    } else if is_range(start, end) {
      range_is_read_back(start, end, of_phrase(phrase))
    } else {
      last = of_limit(end, :end, year_of(start.unit) < 0)
      limit_is_read_back(start, :start, false, of_phrase(phrase))
      limit_is_read_back(end, :end, year_of(start.unit) < 0, last)
    }
  }
}

proof fn range_is_read_back(start: Term, end: Term, list: [Token]) {
  spec follows_bc = year_of(start.unit) < 0

  require is_range(start, end), list == of_term(start, false) + [:to] + of_term(end, follows_bc)

  claim reader.outline_of(list)?.phrase() == Phrase { start, end }

  (first_era, last_era) = (era_of(start.unit, false), era_of(end.unit, follows_bc))
  term_is_read_back(start, false, list)
  term_is_read_back(end, follows_bc, of_term(end, follows_bc))

  // A start with no era would take a "BC" from the end, but such a range would be backwards.
  unit_stays_in_its_era(start.unit)
  unit_stays_in_its_era(end.unit)
  (first, last) = (draft_of(start, first_era), draft_of(end, last_era))
  start_era = if first.name is :hyphen_year(_, _) { first_era } else { first_era else last_era }
  end_era = if last.name is :hyphen_year(_, _) { last_era } else { last_era else first_era }
  prove reader.completion_of(first, last)
    == (Draft { ..first, era: start_era }, Draft { ..last, era: end_era })
  draft_has_its_term(start, start_era)
  draft_has_its_term(end, end_era)
}

proof fn unit_stays_in_its_era(unit: Unit) {
  spec first_day_ad = calendar.month_start(calendar.month_number(1, 1))
  claim if year_of(unit) < 0 { unit.days().1 < first_day_ad } else { unit.days().0 >= first_day_ad }
}

// Whether the list starts with these tokens, and then ends or goes on to another end.
spec fn starts_with_end(list: [Token], words: [Token]) -> Bool {
  words.size <= list.size <= Size.max_items()
    and list[..words.size] == words
    and (list.size == words.size or list[words.size] is :to | :conjunction)
}

proof fn limit_is_read_back(term: Term, side: Side, follows_bc: Bool, list: [Token]) {
  require starts_with_end(list, of_limit(term, side, follows_bc))

  claim reader.first_limit(list) is some((its_side, draft, size))
    and its_side == side
    and reader.term_of(draft) == term
    and draft.era == era_of(term.unit, follows_bc)
    and size == of_limit(term, side, follows_bc).size

  term_is_read_back(term, follows_bc, list[limit_words(side, term.qualifiers.is_exclusive).size..])
  draft_has_its_term(term, era_of(term.unit, follows_bc))
}

proof fn term_is_read_back(term: Term, follows_bc: Bool, list: [Token]) {
  require starts_with_end(list, of_term(term, follows_bc))

  spec inclusive = Term {
    ..term,
    qualifiers: bounds.Qualifiers { ..term.qualifiers, is_exclusive: false },
  }

  claim reader.first_draft(list) is some((draft, size))
      and draft == draft_of(inclusive, era_of(term.unit, follows_bc))
      and size == of_term(term, follows_bc).size by {
    unfold of_term(term, follows_bc)
    unfold of_part(part_of(term.unit))
    unfold of_name(name_of(term.unit), era_of(term.unit, follows_bc) == :ad)
    unfold name_of(term.unit)
    cases name_of(term.unit),
      term.qualifiers.is_approximate,
      of_part(part_of(term.unit)).size,
      era_of(term.unit, follows_bc) == :ad
  }
}

proof fn draft_has_its_term(term: Term, era: Era?) {
  require (era == :bc) == (year_of(term.unit) < 0), era is not none or year_of(term.unit) >= 1000

  claim reader.term_of(draft_of(term, era)) == term
}
