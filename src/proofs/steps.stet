// Within a template's limits, each end moves in equal steps as the numbers change. So a formula is
// right for them all if it's right for the lowest, and has those steps as its weights.

part of shapes

// The values that a pair of digits may have. A round one ends in 0.
data Limit { low: Pair, high: Pair, is_round: Bool }
type Limits = [Limit; 4]

spec fn Limit.allows(self, pair: Int) -> Bool {
  @low <= pair <= @high and (not @is_round or pair % 10 == 0)
}

spec fn are_within(pairs: Pairs, limits: Limits) -> Bool {
  every k in 0..4 { limits[k].allows(pairs[k]) }
}

fn lowest(limits: Limits) -> Pairs { [limits[0].low, limits[1].low, limits[2].low, limits[3].low] }

fn highest(limits: Limits) -> Pairs {
  [limits[0].high, limits[1].high, limits[2].high, limits[3].high]
}

// Whether the draft's unit keeps its precision and its length for all of these numbers.
fn has_equal_steps(draft: Draft, limits: Limits) -> Bool {
  (low, high) = (lowest(limits), highest(limits))
  is_bc = draft.era == :bc
  match draft.name {
    :day(_, _, day) => number_for(day, low) < 28
      and number_for(day, high) <= 28
      and not draft.qualifiers.is_approximate
      and not draft.qualifiers.is_exclusive
    :month(_, _) => true
    :year(year) => {
      // "About" reaches further around a round hundred BC, and further still around a thousand.
      (hundreds, last) = (limits[hundreds_pair(year)], limits[last_pair(year)])
      are_thousands = hundreds.is_round and hundreds.low % 10 == 0
      are_not_thousands = hundreds.low % 10 > 0 and hundreds.low / 10 == hundreds.high / 10
      not (is_bc and draft.qualifiers.is_approximate)
        or last.low > 0
        or (last.high == 0 and (are_thousands or are_not_thousands))
    }
    :plural(year) => {
      // They have to be all decades, or all centuries.
      last = limits[last_pair(year)]
      if last.low > 0 { return last.is_round }
      last.high == 0 and (is_bc or number_for(year, high) < 2000 or number_for(year, low) >= 2000)
    }
    // The first century is a year short.
    :ordinal(number, :century) => number_for(number, high) < 100
      and (number_for(number, low) > 1 or number_for(number, high) == 1)
    else => false
  }
}

// How many years later the unit is for each 1 that's added to a pair.
fn years_per_step(draft: Draft, pair: Int) -> Int {
  years = match draft.name {
    :day(label, _, _) | :month(label, _) | :year(label) | :plural(label) => worth_in(label, pair)
    :ordinal(label, _) => 100 * worth_in(label, pair)
    else => 0
  }

  if draft.era == :bc { -years } else { years }
}

fn days_per_step(draft: Draft, pair: Int) -> Int {
  if draft.name is :day(_, _, label) { worth_in(label, pair) } else { 0 }
}

fn worth_in(label: Int, pair: Int) -> Int {
  if pair == hundreds_pair(label) { 100 } else { Int(pair == last_pair(label)) }
}

// The same in quarters of a day. An open end doesn't move.
fn quarters_per_step(end: Draft?, pair: Int) -> Int {
  claim -15_000_000 < result < 15_000_000

  draft = end else return 0
  days_in_four_years * years_per_step(draft, pair) + 4 * days_per_step(draft, pair)
}

spec fn quarters_moved(end: Draft?, from: Pairs, to: Pairs) -> Int {
  opaque

  quarters_per_step(end, 0) * (to[0] - from[0])
    + quarters_per_step(end, 1) * (to[1] - from[1])
    + quarters_per_step(end, 2) * (to[2] - from[2])
    + quarters_per_step(end, 3) * (to[3] - from[3])
}

spec fn years_moved(draft: Draft, from: Pairs, to: Pairs) -> Int {
  years = match draft.name {
    :day(label, _, _) | :month(label, _) | :year(label) | :plural(label) =>
      number_for(label, to) - number_for(label, from)
    :ordinal(label, _) => 100 * (number_for(label, to) - number_for(label, from))
    else => 0
  }

  if draft.era == :bc { -years } else { years }
}

spec fn days_moved(draft: Draft, from: Pairs, to: Pairs) -> Int {
  if draft.name is :day(_, _, label) { number_for(label, to) - number_for(label, from) } else { 0 }
}

proof fn steps_add_up(draft: Draft, from: Pairs, to: Pairs) {
  claim quarters_moved(draft, from, to)
      == days_in_four_years * years_moved(draft, from, to) + 4 * days_moved(draft, from, to) by {
    unfold quarters_moved(draft, from, to)
    year = if draft.name is :day(label, _, _)
        | :month(label, _)
        | :year(label)
        | :plural(label)
        | :ordinal(label, _) {
      label
    } else {
      0
    }

    day = if draft.name is :day(_, _, label) { label } else { 0 }
    cases draft.name, draft.era == :bc, min(year, 2), min(day, 2)
  }
}

// Returns none if the reader would refuse the numbers.
fn end_for(end: Draft?, pairs: Pairs, side: Side) -> End? {
  draft = end else return End.open(side)
  End.of_term(try reader.term_of(filled_draft(draft, pairs)), side)
}

proof fn end_moves_in_steps(draft: Draft?, limits: Limits, pairs: Pairs, side: Side, base: End) {
  require are_within(pairs, limits), end_for(draft, lowest(limits), side) == base
  require if draft is some(written) { has_equal_steps(written, limits) }

  spec after = Int(side is :end)
  spec moved = quarters(u32(base.day + after)) + quarters_moved(draft, lowest(limits), pairs)
  claim end_for(draft, pairs, side) is some(end)
    and end.tag == base.tag
    and 0 <= moved - 4 * (end.day + after) < 4

  if draft is some(written)
      and reader.term_of(filled_draft(written, lowest(limits))) is some(first) {
    (years, days) =
      (years_moved(written, lowest(limits), pairs), days_moved(written, lowest(limits), pairs))
    steps_add_up(written, lowest(limits), pairs)
    if written.name is :day(_, _, _) {
      day_moves(written, limits, pairs, first, side)
    } else {
      months_move(written, limits, pairs, first)
    }

    if reader.term_of(filled_draft(written, pairs)) is some(term) {
      if written.name is not :day(_, _, _) { bound_moves_with_months(first, term, years, side) }
      words.tag_is_precision_and_qualifiers(base, End.of_term(term, side))
    }
  }
}

spec fn is_moved(from: bounds.Bound, to: bounds.Bound, side: Side, years: Int, days: Int) -> Bool {
  after = Int(side is :end)
  moved = quarters(u32(from.day + after)) + days_in_four_years * years + 4 * days
  to.precision == from.precision
    and to.qualifiers == from.qualifiers
    and 0 <= moved - 4 * (to.day + after) < 4
}

spec fn is_years_later(from: Term, to: Term, years: Int) -> Bool {
  from.unit is not :day(_)
    and to.precision() == from.precision()
    and to.qualifiers == from.qualifiers
    and to.unit.edge_month(false) == from.unit.edge_month(false) + 12 * years
    and to.unit.edge_month(true) == from.unit.edge_month(true) + 12 * years
}

proof fn months_move(draft: Draft, limits: Limits, pairs: Pairs, first: Term) {
  require draft.name is not :day(_, _, _), has_equal_steps(draft, limits), are_within(pairs, limits)
  require reader.term_of(filled_draft(draft, lowest(limits))) == first

  spec years = years_moved(draft, lowest(limits), pairs)
  claim reader.term_of(filled_draft(draft, pairs)) is some(term)
    and is_years_later(first, term, years)

  prove reader.term_of(filled_draft(draft, pairs)) is some(term)
    and term.qualifiers == first.qualifiers
    and term.precision() == first.precision()
    and units.is_same_but_later(first.unit, term.unit, years)
}

proof fn bound_moves_with_months(from: Term, to: Term, years: Int, side: Side) {
  require is_years_later(from, to, years)

  claim is_moved(from.bound(side), to.bound(side), side, years, 0)

  bounds.bound_is_at_a_month(from, side)
  bounds.bound_is_at_a_month(to, side)
  month = from.unit.edge_month(bounds.ends_unit(from.qualifiers, side))
    + bounds.reach(from.precision(), from.qualifiers, side)
  years_are_equal_in_quarters(month, 0, years)
}

proof fn day_moves(draft: Draft, limits: Limits, pairs: Pairs, first: Term, side: Side) {
  require draft.name is :day(_, _, _), has_equal_steps(draft, limits), are_within(pairs, limits)
  require reader.term_of(filled_draft(draft, lowest(limits))) == first

  spec years = years_moved(draft, lowest(limits), pairs)
  claim reader.term_of(filled_draft(draft, pairs)) is some(term)
    and is_moved(
      first.bound(side),
      term.bound(side),
      side,
      years,
      days_moved(draft, lowest(limits), pairs),
    )

  if filled_name(draft.name, lowest(limits)) is :day(digits, month, day) {
    number = calendar.month_number(if draft.era == :bc { -digits } else { digits }, month)
    prove first.unit is :day(at) and at == calendar.month_start(number) + day - 1
    prove reader.term_of(filled_draft(draft, pairs)) is some(term)
      and term.qualifiers == first.qualifiers
      and term.unit is :day(at)
      and at
        == calendar.month_start(number + 12 * years)
          + day
          - 1
          + days_moved(draft, lowest(limits), pairs)
    years_are_equal_in_quarters(number, day - 1 + Int(side is :end), years)
  }
}

proof fn years_are_equal_in_quarters(month: calendar.MonthNumber, days: Int, years: Int) {
  require 0 <= days < 28, 0 <= month + 12 * years <= calendar.month_containing(last_day)

  spec moved = quarters(u32(calendar.month_start(month) + days)) + days_in_four_years * years
  claim 0 <= moved - 4 * (calendar.month_start(month + 12 * years) + days) < 4

  prove (4 * (calendar.month_start(month) + days) + 3) / days_in_four_years == month / 12
  prove (month + 12 * years) / 12 == month / 12 + years and (month + 12 * years) % 12 == month % 12
}

// Returns the drafts of the two ends, if a range is completed in the same way for all the numbers.
fn ends_in(outline: Outline, limits: Limits) -> (Draft?, Draft?)? {
  match outline {
    :single(draft) => (draft, draft)
    :limits(start, end) => (start, end)
    :range(first, last) => {
      (start, end) = try completed_range(first, last, limits)
      (start, end)
    }
  }
}

fn completed_range(first: Draft, last: Draft, limits: Limits) -> (Draft, Draft)? {
  if first.era == :bc and last.era is none { return none }
  if last.part.is_half_or_quarter() { return none }
  if first.qualifiers.is_exclusive or last.qualifiers.is_exclusive { return none }
  var start = Draft { ..first, era: first.era else last.era }
  var end = Draft { ..last, era: last.era else first.era }
  end.qualifiers.is_approximate |= first.qualifiers.is_approximate
  start.qualifiers.is_doubted |= last.qualifiers.is_doubted
  (low, high) = (lowest(limits), highest(limits))
  match (first.name, last.name) {
    (:lone_ordinal(label), :ordinal(_, scale)) => start.name = :ordinal(label, scale)
    (:year(shapes.first_label), :year(shapes.second_label)) => {
      is_full = last.era == :bc
        or number_for(first_label, high) < 100
        or number_for(second_label, low) >= 100
      is_short = last.era is none
        and number_for(first_label, low) >= 100
        and number_for(second_label, low) > 12
        and number_for(second_label, high) < 100
      if not is_full and not is_short { return none }
      if not is_full { end.name = :year(short_year_label) }
    }
    else => return none
  }

  (start, end)
}

proof fn range_is_completed(first: Draft, last: Draft, limits: Limits, pairs: Pairs) {
  require are_within(pairs, limits)

  claim if completed_range(first, last, limits) is some((start, end)) {
    reader.completion_of(filled_draft(first, pairs), filled_draft(last, pairs))
      == (filled_draft(start, pairs), filled_draft(end, pairs))
  }
}

proof fn wide_span_is_in_order(first: Term, last: Term) {
  spec start = End.of_term(first, :start)
  spec end = End.of_term(last, :end)

  require first.unit is not :day(_), not first.qualifiers.is_exclusive
  require last.unit is not :day(_), not last.qualifiers.is_exclusive
  require end.day - start.day >= least_span(start, end)

  claim units.are_in_order(first.unit, last.unit)

  words.end_has_its_bound(first, :start)
  words.end_has_its_bound(last, :end)
  (from, to) = (first.unit.edge_month(false), last.unit.edge_month(true))
  prove from < to by {
    bounds.bound_is_at_a_month(first, :start)
    bounds.bound_is_at_a_month(last, :end)
  }
}

// Whether the reader gives these ends for a phrase with this outline.
spec fn has_ends(outline: Outline, start: End, end: End) -> Bool {
  outline.phrase() is some(phrase)
    and start == End.of_term(phrase.start, :start)
    and end == End.of_term(phrase.end, :end)
}

proof fn outline_has_its_ends(
  outline: Outline,
  limits: Limits,
  pairs: Pairs,
  start: End,
  end: End,
) {
  require are_within(pairs, limits), end.day - start.day >= least_span(start, end)
  require ends_in(outline, limits) is some((first, last))
    and end_for(first, pairs, :start) == start
    and end_for(last, pairs, :end) == end

  claim has_ends(filled_outline(outline, pairs), start, end)

  if outline is :range(written_first, written_last)
      and completed_range(written_first, written_last, limits) is some(drafts)
      and reader.term_of(filled_draft(drafts.0, pairs)) is some(first)
      and reader.term_of(filled_draft(drafts.1, pairs)) is some(last) {
    range_is_completed(written_first, written_last, limits, pairs)
    wide_span_is_in_order(first, last)
  }
}
