// Shows that the writer, which only looks at one day inside each unit, spells the standard wording.

part of writer

pub spec fn are_valid(start: End, end: End) -> Bool {
  start.is_valid(:start) and end.is_valid(:end)
}

spec fn is_one_term(start: End, end: End) -> Bool {
  start.term(:start) is some(term) and end.term(:end) == term and not term.qualifiers.is_exclusive
}

spec fn is_named(day: Int) -> Bool { calendar.first_named_day <= day <= calendar.last_named_day }

// ## What's written for one end

spec fn term_text(day: NamedDay, meaning: Meaning, follows_bc: Bool) -> [u8] {
  opaque

  year = calendar.calendar_day(day).year
  needs_ad = year > 0 and (year < 1000 or follows_bc)
  text_if(meaning.qualifiers.is_approximate, "about ")
    + part_text(part_at(day, meaning.precision))
    + name_text(name_at(day, meaning.precision), needs_ad)
    + text_if(year < 0, " BC")
    + text_if(meaning.qualifiers.is_doubted, "?")
}

spec fn name_text(name: Name, needs_ad: Bool) -> [u8] {
  ad = text_if(needs_ad, "AD ")
  match name {
    :day(year, month, day) => decimal(day) + " " + month_text(month) + ad + decimal(year)
    :month(year, month) => month_text(month) + ad + decimal(year)
    :year(year) => ad + decimal(year)
    :plural(year) => ad + decimal(year) + "s"
    :hyphen_year(year, :decade) if units.needs_hyphen(year) => ad + decimal(year / 10) + "-"
    :ordinal(number, scale) => decimal(number)
      + tokens.ordinal_suffix(number)
      + (if scale is :century { " century".bytes } else { " millennium".bytes })
      + text_if(needs_ad, " AD")
    else => decimal(0)
  }
}

spec fn month_text(month: Int) -> [u8] { month_names[month.clamp(1, 12) - 1].bytes }

spec fn part_text(part: Part) -> [u8] {
  match part {
    :whole => []
    :early => "early "
    :mid => "mid "
    :late => "late "
    :first_half => "first half of the "
    :second_half => "second half of the "
    :first_quarter => "first quarter of the "
    :second_quarter => "second quarter of the "
    :third_quarter => "third quarter of the "
    :fourth_quarter => "fourth quarter of the "
  }
}

spec fn limit_text(side: Side, is_exclusive: Bool) -> [u8] {
  match (side, is_exclusive) {
    (:start, true) => "after "
    (:start, false) => "not before "
    (:end, true) => "before "
    (:end, false) => "not after "
  }
}

spec fn text_if(condition: Bool, text: [u8]) -> [u8] {
  if condition { text } else { [] }
}

proof fn pairs_spell_the_number(number: Int) {
  require 0 <= number < 10_000

  spec high = digit_pairs[number / 100]
  spec low = digit_pairs[number % 100]
  claim if number >= 1000 { decimal(number) == [high[0], high[1], low[0], low[1]] }
  claim if 100 <= number < 1000 { decimal(number) == [high[1], low[0], low[1]] }
  claim if 10 <= number < 100 { decimal(number) == [low[0], low[1]] }

  prove every n in 0..100 {
    digit_pairs[n][0] == 48 + n / 10 and digit_pairs[n][1] == 48 + n % 10
  }
}

proof fn part_is_spelled(part: Part) {
  spec list = wording.of_part(part)
  claim part_text(part) == if list.size == 0 { "".bytes } else { spelled(list) + " " } by {
    unfold wording.of_part(part)
    tokens.short_list_is_spelled(list)
    cases part
  }
}

proof fn name_is_spelled(name: Name, needs_ad: Bool) {
  spec list = wording.of_name(name, needs_ad)
  claim spelled(list) == name_text(name, needs_ad) by {
    prove every month in 1..13 {
      month_text(month) == tokens.Token.month(month).spelling() + " "
    } by {
      cases month
    }

    unfold wording.of_name(name, needs_ad)
    tokens.short_list_is_spelled(list)
    cases name, needs_ad
  }
}

// ## Any day inside a unit names it

spec fn name_at(day: NamedDay, precision: Precision) -> Name {
  date = calendar.calendar_day(day)
  digits = date.year.abs()
  match precision.scale {
    _ if precision is :day => :day(digits, date.month, date.day)
    _ if precision is :month => :month(digits, date.month)
    :year => :year(digits)
    :decade if units.needs_hyphen(date.year / 10 * 10) => :hyphen_year(digits / 10 * 10, :decade)
    :decade => :plural(digits / 10 * 10)
    :century => :ordinal(digits / 100 + 1, :century)
    :millennium => :ordinal(digits / 1000 + 1, :millennium)
  }
}

spec fn part_at(day: NamedDay, precision: Precision) -> Part {
  date = calendar.calendar_day(day)
  match precision {
    :third_of_year => third_after(date.month - 1, 12)
    :third_of_decade => third_of_block(date.year, 10)
    :third_of_century => third_of_block(date.year, 100)
    :third_of_millennium => third_of_block(date.year, 1000)
    :half_of_century => half_of_block(date.year, 100)
    :half_of_millennium => half_of_block(date.year, 1000)
    :quarter_of_century => quarter_of_century(date.year)
    else => :whole
  }
}

spec fn part_of_block(year: Int, length: Int, division: Division) -> Part {
  match division {
    :whole => :whole
    :halves => half_of_block(year, length)
    :thirds => third_of_block(year, length)
    :quarters => quarter_of_century(year)
  }
}

spec fn half_of_block(year: Int, length: Int) -> Part {
  has_low_digits = year.abs() % max(length, 1) < length / 2
  if has_low_digits == (year >= 0) { :first_half } else { :second_half }
}

spec fn quarter_of_century(year: Int) -> Part {
  passed = if year < 0 { 99 - year.abs() % 100 } else { year % 100 }
  if passed < 25 { return :first_quarter }
  if passed < 50 { return :second_quarter }
  if passed < 75 { :third_quarter } else { :fourth_quarter }
}

spec fn third_of_block(year: Int, length: Int) -> Part {
  (missing, digits) = (Int(year.abs() < length), year.abs() % max(length, 1))
  third_after(if year < 0 { length - 1 - digits } else { digits - missing }, length - missing)
}

spec fn third_after(passed: Int, length: Int) -> Part {
  if 3 * passed < length { :early } else if 3 * passed < 2 * length { :mid } else { :late }
}

proof fn inner_day_names_the_unit(term: Term, day: NamedDay) {
  require term.unit.days().0 <= day <= term.unit.days().1

  spec year = calendar.calendar_day(day).year
  claim name_at(day, term.precision()) == wording.name_of(term.unit)
  claim part_at(day, term.precision()) == wording.part_of(term.unit)
  claim (year < 0) == (wording.year_of(term.unit) < 0) and year != 0
  claim (year < 1000) == (wording.year_of(term.unit) < 1000)

  unfold wording.name_of(term.unit)
  date = calendar.calendar_day(day)
  units.inner_day_is_in_named_months(term.unit, day)
  if term.unit is :block(scale, first, part) {
    inner_month_names_the_block(scale, first, part, date.year, date.month)
  }
}

proof fn inner_month_names_the_block(
  scale: units.Scale,
  first: calendar.Year,
  part: Part,
  year: Int,
  month: units.Month,
) {
  spec months = units.named_months(scale, first, part)

  require year != 0,
    scale.has(part),
    units.is_no_later(months.0, (year, month)),
    units.is_no_later((year, month), months.1)

  claim year.abs() / scale.years == first.abs() / scale.years
    and (year < 0) == (first < 0)
    and (year < 1000) == (first < 1000)

  claim part is :whole
    or part == match part {
      _ if part.is_half() => half_of_block(year, scale.years)
      _ if part.is_quarter() => quarter_of_century(year)
      _ if scale is :year => third_after(month - 1, 12)
      else => third_of_block(year, scale.years)
    }
}

proof fn term_is_spelled(term: Term, day: NamedDay, meaning: Meaning, follows_bc: Bool) {
  require term.unit.days().0 <= day <= term.unit.days().1
  require meaning.precision == term.precision(), meaning.qualifiers == term.qualifiers

  claim spelled(wording.of_term(term, follows_bc)) == term_text(day, meaning, follows_bc)

  inner_day_names_the_unit(term, day)
  (name, part) = (wording.name_of(term.unit), wording.part_of(term.unit))
  needs_ad = wording.era_of(term.unit, follows_bc) == :ad
  part_is_spelled(part)
  name_is_spelled(name, needs_ad)
  tokens.spellings_join(wording.of_part(part), wording.of_name(name, needs_ad))
  qualifiers_are_spelled(
    wording.of_part(part) + wording.of_name(name, needs_ad),
    term.qualifiers,
    wording.year_of(term.unit) < 0,
  )
}

proof fn qualifiers_are_spelled(name: [tokens.Token], qualifiers: Qualifiers, is_bc: Bool) {
  require name.size > 0, name[0] is not :question_mark

  spec lead = wording.only_if(qualifiers.is_approximate, :about)
  spec era = wording.only_if(is_bc, :era(:bc))
  spec doubt = wording.only_if(qualifiers.is_doubted, :question_mark)
  claim spelled(lead + name + era + doubt)
    == text_if(qualifiers.is_approximate, "about ")
      + spelled(name)
      + text_if(is_bc, " BC")
      + text_if(qualifiers.is_doubted, "?")

  tokens.short_list_is_spelled(lead)
  tokens.spellings_join(lead, name)
  tokens.short_list_is_spelled(era)
  tokens.short_list_is_spelled(doubt)
  tokens.spellings_join(lead + name + era, doubt)
}

// ## What an end's tag and day say

spec fn is_meaning_right(end: End, side: Side) -> Bool {
  meanings[Int(side)][end.tag]
    == if end.bound() is some(bound) { meaning_of(bound, side) } else { Meaning {} }
}

proof fn tag_has_its_meaning(tag: Int, side: Side) {
  require 0 <= tag < 128

  claim is_meaning_right(End { day: 0, tag }, side)
}

spec fn inner_day(end: End, side: Side) -> Int { end.day + meanings[Int(side)][end.tag].inward }

proof fn end_has_its_meaning(end: End, side: Side) {
  require end.is_valid(side)

  spec meaning = meanings[Int(side)][end.tag]
  claim if end.term(side) is some(term) {
    end.bound() == term.bound(side)
      and meaning == meaning_of(term.bound(side), side)
      and not meaning.is_open
      and meaning.precision == term.precision()
      and meaning.qualifiers == term.qualifiers
      and term.unit.days().0 <= inner_day(end, side) <= term.unit.days().1
  } else {
    meaning == Meaning {}
  }

  tag_has_its_meaning(end.tag, side)
  if end.term(side) is some(term) { inward_is_inside(term, side) }
}

proof fn inward_is_inside(term: Term, side: Side) {
  spec bound = term.bound(side)
  claim term.unit.days().0 <= bound.day + meaning_of(bound, side).inward <= term.unit.days().1

  if term.unit is not :day(_) { units.unit_is_whole_months(term.unit) }
}

proof fn span_tells_one_unit(first: Term, last: Term) {
  require first.precision() == last.precision(), first.qualifiers == last.qualifiers

  spec meaning = meaning_of(first.bound(:start), :start)
  spec span = last.bound(:end).day - first.bound(:start).day
  claim (meaning.least_span <= span < meaning.span_limit)
    == (first == last and not first.qualifiers.is_exclusive)

  if first.unit is not :day(_) and not first.qualifiers.is_exclusive {
    bounds.bound_is_at_a_month(first, :start)
    bounds.bound_is_at_a_month(last, :end)
    bounds.unit_has_its_length(first)
    bounds.unit_has_its_length(last)
    bounds.units_of_one_precision_are_apart(first, last)
    span_tells_the_months(
      first.bound(:start),
      first.unit.edge_month(false),
      last.unit.edge_month(true),
      span,
    )
  }
}

proof fn span_tells_the_months(bound: Bound, start: Int, end: Int, span: Int) {
  spec reach = bounds.reach(bound.precision, bound.qualifiers, :end)

  require bound.precision is not :day, not bound.qualifiers.is_exclusive
  require 0 < start - reach < calendar.month_containing(calendar.last_day)
  require 0 < end + reach < calendar.month_containing(calendar.last_day)
  require span == calendar.month_start(end + reach) - 1 - calendar.month_start(start - reach)

  spec meaning = meaning_of(bound, :start)
  spec length = bounds.months_in(bound.precision)
  spec is_one = meaning.least_span <= span < meaning.span_limit
  claim if length.0 <= end - start <= length.1 { is_one }

  claim if is_one { 0 < end - start < 2 * length.0 }
}

// ## The whole date

// All that the writer needs to know about one end.
spec fn is_written_as(end: End, side: Side, follows_bc: Bool) -> Bool {
  (meaning, day) = (meanings[Int(side)][end.tag], inner_day(end, side))
  term = end.term(side) else return meaning == Meaning {}
  not meaning.is_open
    and meaning.qualifiers == term.qualifiers
    and term.unit.days().0 <= day <= term.unit.days().1
    and (calendar.calendar_day(day).year < 0) == (wording.year_of(term.unit) < 0)
    and term_text(day, meaning, follows_bc) == spelled(wording.of_term(term, follows_bc))
}

proof fn end_is_written(end: End, side: Side, follows_bc: Bool) {
  require end.is_valid(side)

  claim is_written_as(end, side, follows_bc)

  end_has_its_meaning(end, side)
  if end.term(side) is some(term) {
    inner_day_names_the_unit(term, inner_day(end, side))
    term_is_spelled(term, inner_day(end, side), meanings[Int(side)][end.tag], follows_bc)
  }
}

proof fn limit_is_spelled(term: Term, side: Side, follows_bc: Bool) {
  claim spelled(wording.of_limit(term, side, follows_bc))
    == limit_text(side, term.qualifiers.is_exclusive) + spelled(wording.of_term(term, follows_bc))

  lead = wording.limit_words(side, term.qualifiers.is_exclusive)
  tokens.short_list_is_spelled(lead)
}

proof fn link_is_spelled(first: [tokens.Token], link: tokens.Token, last: [tokens.Token]) {
  require first.size > 0, last.size > 0, last[0] is not :question_mark, link is :to | :conjunction

  claim spelled(first + [link] + last)
    == spelled(first) + (if link is :to { " to ".bytes } else { " and ".bytes }) + spelled(last)
}

spec fn phrase_text(phrase: Phrase) -> [u8] {
  first = phrase.start else {
    last = phrase.end else return "undated"
    return limit_text(:end, last.qualifiers.is_exclusive) + spelled(wording.of_term(last, false))
  }

  (lead, start) =
    (limit_text(:start, first.qualifiers.is_exclusive), spelled(wording.of_term(first, false)))
  last = phrase.end else return lead + start
  end = spelled(wording.of_term(last, wording.year_of(first.unit) < 0))
  if first == last and not first.qualifiers.is_exclusive { return start }
  if wording.is_range(first, last) { return start + " to " + end }
  lead + start + " and " + limit_text(:end, last.qualifiers.is_exclusive) + end
}

proof fn phrase_is_spelled(phrase: Phrase) {
  claim spelled(wording.of_phrase(phrase)) == phrase_text(phrase)

  follows_bc = phrase.start is some(start) and wording.year_of(start.unit) < 0
  if phrase.start is some(first) { limit_is_spelled(first, :start, false) }
  if phrase.end is some(last) { limit_is_spelled(last, :end, follows_bc) }
  if (phrase.start, phrase.end) is (some(first), some(last)) {
    link_is_spelled(wording.of_term(first, false), :to, wording.of_term(last, follows_bc))
    link_is_spelled(
      wording.of_limit(first, :start, false),
      :conjunction,
      wording.of_limit(last, :end, follows_bc),
    )
  }
}

proof fn tags_tell_one_term(start: End, end: End) {
  require are_valid(start, end)

  spec meaning = meanings[0][start.tag]
  claim is_one_term(start, end)
    == (start.tag == end.tag and meaning.least_span <= end.day - start.day < meaning.span_limit)

  end_has_its_meaning(start, :start)
  end_has_its_meaning(end, :end)
  if start.term(:start) is some(first) and end.term(:end) is some(last) {
    words.tag_is_precision_and_qualifiers(start, end)
    if start.tag == end.tag { span_tells_one_unit(first, last) }
  }
}
