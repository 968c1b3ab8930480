// Shows that the tables allow only valid ends. The proof goes by their entries, and doesn't
// follow how they're made. The build checks those of the largest table, and the prover the rest.

part of edges

const first_month = calendar.month_number(first_year, 3)

fn are_rules_right(side: Side) -> Bool {
  every tag in 0..128 { is_rule_right(End { day: 0, tag }, side) }
}

fn is_rule_right(end: End, side: Side) -> Bool {
  (rule, open) = (rules[Int(side)][end.tag], End.open(side))
  if end.bound() is some(bound) { return rule == rule_for(bound, side) }
  rule.kinds == 0
    or (end.tag == open.tag and rule.kinds == open_kind and rule.offset == 3 - 4 * open.day)
}

fn are_days_right() -> Bool {
  every day in 0..366 { is_day_right(day, kinds_by_day[day]) }
}

fn is_day_right(day: calendar.DayNumber, kinds: u32) -> Bool {
  month = calendar.month_containing(day)
  allowed = match month {
    _ if day != calendar.month_start(month) => either_edge(:day)
    0 => either_edge(:day) | either_edge(:month) | open_kind  // March
    2 | 6 => short_kinds  // May and September
    10 => ~open_kind  // January
    12 => either_edge(:day)  // 29 February, which the calendar's first year lacks
    else => either_edge(:day) | either_edge(:month)
  }

  kinds & ~allowed == 0
}

type TableYear = Int where 0 <= it < year_count

fn is_year_right(year: TableYear, kinds: u32) -> Bool {
  (year == 0 or kinds & open_kind == 0) and every _, precision in Precision.all {
    (kinds & ~short_kinds & kind(precision, false) == 0
        or block_at(year, precision, false) is not none)
      and (kinds & ~short_kinds & kind(precision, true) == 0
        or block_at(year, precision, true) is not none)
  }
}

// Returns the block that starts on the year's 1 January, or ends just before it, and that has this
// precision with an "about".
fn block_at(year: TableYear, precision: Precision, ends_unit: Bool) -> Unit? {
  claim if result is some(unit) {
    unit is not :day(_)
      and unit.is_canonical()
      and Term { unit, qualifiers: Qualifiers { is_approximate: true } }.precision() == precision
      and unit.edge_month(ends_unit) == first_month + 12 * year + 10
  }

  month = first_month + 12 * year + 10 - Int(ends_unit)
  unit = try bounds.unit_containing(calendar.month_start(month), precision)
  if unit is :day(_) or not unit.is_canonical() { return none }
  if Term { unit, qualifiers: Qualifiers { is_approximate: true } }.precision() != precision {
    return none
  }

  (first, last) = unit.days()
  if calendar.month_containing(if ends_unit { last } else { first }) == month { unit } else { none }
}

proof fn tables_are_right(end: End, side: Side, day: Int) {
  require 0 <= day < 366

  claim is_rule_right(End { day: 0, tag: end.tag }, side) by { prove are_rules_right(side) }

  claim is_day_right(day, kinds_by_day[day]) by { prove are_days_right() }
}

// Whether the end is at the start of this month, once its margin is taken off.
spec fn is_at_month(bound: Bound, side: Side, month: Int) -> Bool {
  first_month - 12 <= month <= first_month + 12 * year_count + 12
    and bound.day + Int(side is :end)
      == calendar.month_start(month + bounds.reach(bound.precision, bound.qualifiers, side))
}

proof fn edge_of_unit_is_valid(end: End, bound: Bound, side: Side, unit: Unit) {
  require end.bound() == bound, unit is not :day(_), unit.is_canonical()
  require Term { unit, qualifiers: bound.qualifiers }.precision() == bound.precision
  require is_at_month(bound, side, unit.edge_month(bounds.ends_unit(bound.qualifiers, side)))

  claim end.is_valid(side)

  term = Term { unit, qualifiers: bound.qualifiers }
  bounds.bound_is_at_a_month(term, side)
  words.bound_of_term_is_valid(end, term, side)
}

proof fn edge_of_short_unit_is_valid(end: End, bound: Bound, side: Side, month: Int) {
  require end.bound() == bound, is_at_month(bound, side, month)
  require bound.precision is :month or (bound.precision is :third_of_year and month % 4 == 2)

  claim end.is_valid(side)

  ends_unit = bounds.ends_unit(bound.qualifiers, side)
  inside = month - Int(ends_unit)
  date = calendar.calendar_day(calendar.month_start(inside))
  prove calendar.month_number(date.year, date.month) == inside
  if bound.precision is :month {
    edge_of_unit_is_valid(end, bound, side, :month(date.year, date.month))
  } else {
    part = if date.month <= 4 { Part.early } else if date.month <= 8 { Part.mid } else { Part.late }
    edge_of_unit_is_valid(end, bound, side, :block(:year, date.year, part))
  }
}

proof fn edge_of_block_is_valid(end: End, bound: Bound, side: Side, year: TableYear, kinds: u32) {
  require end.bound() == bound, is_at_month(bound, side, first_month + 12 * year + 10)
  require bound.precision is not :day | :month | :third_of_year
  require is_year_right(year, kinds), kinds & rule_for(bound, side).kinds != 0

  claim end.is_valid(side)

  // A plain year's edge may be listed as that of a rounded one.
  ends_unit = bounds.ends_unit(bound.qualifiers, side)
  listed = if kinds & kind(bound.precision, ends_unit) != 0 {
    bound.precision
  } else if kinds & kind(:nearest_hundred_years, ends_unit) != 0 {
    Precision.nearest_hundred_years
  } else {
    Precision.nearest_thousand_years
  }

  prove kinds & ~short_kinds & kind(listed, ends_unit) != 0
  if block_at(year, listed, ends_unit) is some(unit) {
    edge_of_unit_is_valid(end, bound, side, unit)
  }
}

proof fn tables_allow_only_valid_ends(
  end: End,
  side: Side,
  years: YearTable,
  year: TableYear,
  day: Int,
) {
  spec rule = rules[Int(side)][end.tag]
  spec quarters = 4 * end.day + rule.offset

  require 0 <= quarters,
    year == quarters / days_in_four_years,
    day == quarters % days_in_four_years / 4

  claim if years.kinds[year] & kinds_by_day[day] & rule.kinds != 0 { end.is_valid(side) } by {
    tables_are_right(end, side, day)
    if end.bound() is some(bound) {
      prove rule == rule_for(bound, side)
      allowed_bound_is_valid(end, bound, side, years.kinds[year], kinds_by_day[day])
    } else {
      prove day == 0
    }
  }
}

proof fn allowed_day_starts_a_month(bound: Bound, side: Side, day: Int, kinds: u32) {
  require bound.precision is not :day, 0 <= day < 366
  require is_day_right(day, kinds), kinds & rule_for(bound, side).kinds != 0

  spec month = calendar.month_containing(day)
  claim month < 12 and day == calendar.month_start(month)
  claim bound.precision is :month
    or month == 10
    or (bound.precision is :third_of_year and month is 2 | 6)

  wanted = rule_for(bound, side).kinds
  prove wanted & (either_edge(:day) | open_kind) == 0
    and (bound.precision is :month or wanted & either_edge(:month) == 0)
    and (bound.precision is :third_of_year or wanted & either_edge(:third_of_year) == 0)
}

proof fn allowed_bound_is_valid(
  end: End,
  bound: Bound,
  side: Side,
  year_kinds: u32,
  day_kinds: u32,
) {
  spec rule = rule_for(bound, side)
  spec quarters = 4 * end.day + rule.offset
  spec year = quarters / days_in_four_years
  spec day = quarters % days_in_four_years / 4

  require end.bound() == bound, 0 <= quarters < year_count * days_in_four_years
  require is_year_right(year, year_kinds), is_day_right(day, day_kinds)
  require year_kinds & rule.kinds != 0, day_kinds & rule.kinds != 0

  claim end.is_valid(side)

  // Any day in the tables is a unit of its own.
  if bound.precision is :day { return }

  month = calendar.month_containing(day)
  reach = bounds.reach(bound.precision, bound.qualifiers, side)
  allowed_day_starts_a_month(bound, side, day, day_kinds)
  if bound.precision is :month | :third_of_year {
    edge_of_short_unit_is_valid(end, bound, side, first_month + 12 * year + month - reach)
  } else {
    edge_of_block_is_valid(end, bound, side, year, year_kinds)
  }
}
