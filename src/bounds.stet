// One end of a date, in two forms. A Term is what the record said, and a Bound is the day that it
// comes to, with just enough beside it to recover the term. Searches read only the day.
import ./calendar { DayNumber, MonthNumber, Year }
import ./units { Division, Scale, Unit }

must not panic

// The margin is how far "about" moves an end: in days for a day, and otherwise in months.
// The rank orders the precisions from the shortest unit to the longest.
// Stored words depend on the order of the rows and on the margins.
pub table Precision      | margin: Int | scale: Scale | is_third: Bool | rank: Int {
  day                    | 7           | :year        | false          | 0
  month                  | 2           | :year        | false          | 1
  third_of_year          | 4           | :year        | true           | 2
  year                   | 5 * 12      | :year        | false          | 3
  third_of_decade        | 5 * 12      | :decade      | true           | 4
  decade                 | 10 * 12     | :decade      | false          | 5
  third_of_century       | 15 * 12     | :century     | true           | 7
  century                | 25 * 12     | :century     | false          | 9
  nearest_hundred_years  | 50 * 12     | :year        | false          | 10
  third_of_millennium    | 150 * 12    | :millennium  | true           | 11
  millennium             | 250 * 12    | :millennium  | false          | 13
  nearest_thousand_years | 500 * 12    | :year        | false          | 14
  quarter_of_century     | 10 * 12     | :century     | false          | 6
  half_of_century        | 20 * 12     | :century     | false          | 8
  half_of_millennium     | 200 * 12    | :millennium  | false          | 12
}

// How a block of the precision's scale is divided into its units.
internal fn Precision.division(self) -> Division {
  match self {
    :quarter_of_century => :quarters
    :half_of_century | :half_of_millennium => :halves
    :third_of_year | :third_of_decade | :third_of_century | :third_of_millennium => :thirds
    else => :whole
  }
}

pub type Side = start | end

pub data Qualifiers {
  is_exclusive: Bool = false,    // "before" or "after"
  is_approximate: Bool = false,  // "about"
  is_doubted: Bool = false,      // "?"
}

pub data Term { unit: Unit, qualifiers: Qualifiers } where unit.is_canonical()

// The day is the earliest or latest that the term allows, with any margin already added.
pub data Bound { day: DayNumber, precision: Precision, qualifiers: Qualifiers }

pub inline fn Term.bound(self, side: Side) -> Bound {
  precision = @precision()
  (first, last) = @unit.days()
  edge = if (side is :start) == @qualifiers.is_exclusive { last } else { first }
  distance = shift(precision, @qualifiers, side)
  day = if precision is :day {
    edge + distance
  } else {
    month = calendar.month_containing(edge) + distance
    match side {
      :start => calendar.month_start(month)
      :end => calendar.month_start(month + 1) - 1
    }
  }

  Bound { day, precision, qualifiers: @qualifiers }
}

// Returns the term that comes to exactly this bound, if there is one.
pub fn Bound.term(self, side: Side) -> Term? {
  distance = shift(@precision, @qualifiers, side)
  edge = if @precision is :day {
    try DayNumber.of(@day - distance)
  } else {
    calendar.month_start(try MonthNumber.of(calendar.month_containing(@day) - distance))
  }

  unit = try unit_containing(edge, @precision)
  if not unit.is_canonical() { return none }
  term = Term { unit, qualifiers: @qualifiers }
  if term.bound(side) == self { term } else { none }
}

pub fn Term.precision(self) -> Precision {
  match @unit {
    :day(_) => :day
    :month(_, _) => :month
    :block(:year, year, :whole) => if @qualifiers.is_approximate {
      rounding_of(year)
    } else {
      :year
    }
    :block(:year, _, _) => :third_of_year
    :block(:decade, _, :whole) => :decade
    :block(:decade, _, _) => :third_of_decade
    :block(:century, _, :whole) => :century
    :block(:century, _, part) if part.is_quarter() => :quarter_of_century
    :block(:century, _, part) if part.is_half() => :half_of_century
    :block(:century, _, _) => :third_of_century
    :block(:millennium, _, :whole) => :millennium
    :block(:millennium, _, part) if part.is_half() => :half_of_millennium
    :block(:millennium, _, _) => :third_of_millennium
  }
}

// "About 3000 BC" is a round figure, and doesn't place anything within five years.
fn rounding_of(year: Year) -> Precision {
  if year > 0 or year % 100 != 0 { return :year }
  if year % 1000 == 0 { :nearest_thousand_years } else { :nearest_hundred_years }
}

// How far a bound is from the nearest day or month of its unit. It's negative if it's earlier.
pub fn shift(precision: Precision, qualifiers: Qualifiers, side: Side) -> Int {
  margin = if qualifiers.is_approximate { precision.margin } else { 0 }
  outward = margin - Int(qualifiers.is_exclusive)
  if side is :start { -outward } else { outward }
}

// Returns none for a day outside the years that a record may name.
pub fn unit_containing(day: DayNumber, precision: Precision) -> Unit? {
  date = calendar.calendar_day(day)
  year = try Year.of(date.year)
  if precision is :day { return :day(day) }
  if precision is :month { return :month(year, date.month) }

  part = units.part_containing(precision.division(), precision.scale, year, date.month)
  units.block_of(precision.scale, year, part)
}

// With no "about", an end is its unit's own edge, or the next day for a "before" or an "after".
pub proof fn exact_end_is_at_its_unit(term: Term) {
  require not term.qualifiers.is_approximate

  spec days = (term.bound(:start).day, term.bound(:end).day)
  spec first = term.unit.days().0
  spec last = term.unit.days().1
  claim if term.qualifiers.is_exclusive { days.0 == last + 1 and days.1 == first - 1 }
  claim if not term.qualifiers.is_exclusive { days.0 == first and days.1 == last }

  if term.unit is not :day(_) { units.unit_is_whole_months(term.unit) }
}

// "About" moves each end outward, by just its margin, with or without a "?".
pub proof fn about_only_widens(exact: Term, vague: Term, side: Side) {
  require exact.unit == vague.unit, exact.qualifiers.is_exclusive == vague.qualifiers.is_exclusive
  require vague.qualifiers.is_approximate, not exact.qualifiers.is_approximate

  spec earlier = (if side is :start { vague } else { exact }).bound(side).day
  spec later = (if side is :start { exact } else { vague }).bound(side).day
  claim earlier < later
  claim vague.precision().margin
    == if vague.unit is :day(_) {
      later - earlier
    } else {
      calendar.month_containing(later) - calendar.month_containing(earlier)
    }

  if vague.unit is not :day(_) {
    bound_is_at_a_month(exact, side)
    bound_is_at_a_month(vague, side)
  }
}

// Whether an end is measured from its unit's last day, and not from its first.
pub spec fn ends_unit(qualifiers: Qualifiers, side: Side) -> Bool {
  (side is :start) == qualifiers.is_exclusive
}

// How far any "about" moves an end. It's negative if that's earlier.
pub spec fn reach(precision: Precision, qualifiers: Qualifiers, side: Side) -> Int {
  margin = if qualifiers.is_approximate { precision.margin } else { 0 }
  if side is :start { -margin } else { margin }
}

// Unless its unit is a day, a start is on the first day of a month, and an end is just before one.
pub proof fn bound_is_at_a_month(term: Term, side: Side) {
  require term.unit is not :day(_)

  spec month = term.unit.edge_month(ends_unit(term.qualifiers, side))
    + reach(term.precision(), term.qualifiers, side)
  claim 0 < month < calendar.month_containing(calendar.last_day)
  claim term.bound(side).day == calendar.month_start(month) - Int(side is :end)
  claim calendar.month_containing(term.bound(side).day) == month - Int(side is :end)

  units.unit_is_whole_months(term.unit)
  calendar.month_is_recovered(month - Int(side is :end))
}

// The fewest and the most months in a unit that has this precision.
pub spec fn months_in(precision: Precision) -> (Int, Int) {
  years = precision.scale.years
  match precision {
    :day | :month => (1, 1)
    :third_of_year => (4, 4)
    :quarter_of_century => (24 * 12, 25 * 12)
    :half_of_century | :half_of_millennium => (years * 6 - 12, years * 6)
    _ if precision.is_third => (years / 3 * 12, years / 3 * 12 + 12)
    else => (max(years - 1, 1) * 12, years * 12)
  }
}

pub proof fn unit_has_its_length(term: Term) {
  require term.unit is not :day(_)

  spec length = months_in(term.precision())
  claim length.0 <= term.unit.edge_month(true) - term.unit.edge_month(false) <= length.1
}

pub proof fn units_of_one_precision_are_apart(a: Term, b: Term) {
  require a.precision() == b.precision(), a.unit is not :day(_)

  claim a.unit == b.unit
    or a.unit.edge_month(true) <= b.unit.edge_month(false)
    or b.unit.edge_month(true) <= a.unit.edge_month(false)

  day = max(a.unit.days().0, b.unit.days().0)
  if day <= min(a.unit.days().1, b.unit.days().1) {
    unit_is_recovered(a, day)
    unit_is_recovered(b, day)
  }
}

// A bound forgets nothing: it gives back the very unit and qualifiers that it was made from.
pub proof fn term_is_recovered(term: Term, side: Side) {
  claim term.bound(side).term(side) == term

  (first, last) = term.unit.days()
  edge = if (side is :start) == term.qualifiers.is_exclusive { last } else { first }
  if term.unit is not :day(_) {
    month = calendar.month_containing(edge)
    calendar.month_is_recovered(month + shift(term.precision(), term.qualifiers, side))
    unit_is_recovered(term, edge)
  }
}

proof fn unit_is_recovered(term: Term, day: DayNumber) {
  require term.unit is not :day(_)
  require term.unit.days().0 <= day <= term.unit.days().1

  claim unit_containing(calendar.month_start(calendar.month_containing(day)), term.precision())
    == term.unit
}
