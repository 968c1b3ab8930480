// The stretches of time that a record can name, from a day to a millennium, and the days in each.
import ./calendar { NamedDay, Year }

must not panic

pub table Scale | years: Int {
  year          | 1
  decade        | 10
  century       | 100
  millennium    | 1000
}

// Parts are in the order that they happened, even before Christ. Early, mid and late are thirds.
pub type Part =
  | whole
  | early
  | mid
  | late
  | first_half
  | second_half
  | first_quarter
  | second_quarter
  | third_quarter
  | fourth_quarter

// The ways to divide a block of years into parts.
pub table Division | parts: Int {
  whole            | 1
  halves           | 2
  thirds           | 3
  quarters         | 4
}

pub fn Part.is_half(self) -> Bool { self is :first_half | :second_half }

pub fn Part.is_quarter(self) -> Bool {
  self is :first_quarter | :second_quarter | :third_quarter | :fourth_quarter
}

pub fn Part.is_half_or_quarter(self) -> Bool { @is_half() or @is_quarter() }

// Only centuries have quarters, and only they and millennia have halves.
internal fn Scale.has(self, part: Part) -> Bool {
  match self {
    :year | :decade => not part.is_half_or_quarter()
    :century => true
    :millennium => not part.is_quarter()
  }
}

pub type Month = Int where 1 <= it <= 12

// A block of years goes by its digits, as 1700 to 1799 or 449 to 440 BC do. It's identified by its
// year with the smallest number, which for those is 1700 and -440.
pub type Unit = day(NamedDay) | month(Year, Month) | block(Scale, Year, Part)

// Whether a phrase can name this unit, and this is the one way to represent it.
pub fn Unit.is_canonical(self) -> Bool {
  :block(scale, year, part) = self else return true
  scale.has(part)
    and year == smallest_year(scale, year)
    and (scale is not :decade or plural_scale(year) == :decade or needs_hyphen(year))
}

// Whether the decade that starts in this year can only be written as "180-" is, since "1800s" is a
// century.
pub fn needs_hyphen(year: Int) -> Bool { 1000 <= year < 2000 and year % 100 == 0 }

// Says what a year with an "s" after it means. The 1700s are a century, but the 2000s are a decade.
pub fn plural_scale(year: Year) -> Scale? {
  if year % 10 != 0 { return none }
  if year % 100 == 0 and year < 2000 { :century } else { :decade }
}

// Returns a part of the block that has the given year in it.
pub fn block_of(scale: Scale, year: Year, part: Part) -> Unit {
  claim if scale is not :decade or plural_scale(year) == :decade or year >= 1000 {
    result.is_canonical() == scale.has(part)
  }

  :block(scale, smallest_year(scale, year), part)
}

// The first decade, century and millennium of each era are a year short, since there's no year 0.
fn smallest_year(scale: Scale, year: Year) -> Year {
  digits = max(year.abs() - year.abs() % scale.years, 1)
  if year < 0 { -digits } else { digits }
}

fn largest_year(scale: Scale, year: Year) -> Year {
  digits = year.abs() - year.abs() % scale.years + scale.years - 1
  if year < 0 { -digits } else { digits }
}

// Returns the number of a part's first month, and of the month after its last.
fn months_of(scale: Scale, year: Year, part: Part) -> (Int, Int) {
  (smallest, largest) = (smallest_year(scale, year), largest_year(scale, year))
  start = calendar.month_number(min(smallest, largest), 1)
  years = (largest - smallest).abs() + 1

  // A year divides into months, and anything longer into whole years.
  mid = start + if scale is :year { 4 } else { (years + 2) / 3 * 12 }
  late = start + if scale is :year { 8 } else { (2 * years + 2) / 3 * 12 }
  end = start + years * 12

  // Quarters are measured from the edge that's away from year 0, so the one beside it is short.
  quarter = scale.years * 3
  half = if year < 0 { start + 2 * quarter } else { end - 2 * quarter }
  match part {
    :whole => (start, end)
    :early => (start, mid)
    :mid => (mid, late)
    :late => (late, end)
    :first_half => (start, half)
    :second_half => (half, end)
    :first_quarter => (start, half - quarter)
    :second_quarter => (half - quarter, half)
    :third_quarter => (half, half + quarter)
    :fourth_quarter => (half + quarter, end)
  }
}

// Says which part of its block a month is in, when the block is divided in this way.
pub fn part_containing(division: Division, scale: Scale, year: Year, month: Month) -> Part {
  match division {
    :whole => :whole
    :halves if is_before(:second_half, scale, year, month) => :first_half
    :halves => :second_half
    :thirds if is_before(:mid, scale, year, month) => :early
    :thirds if is_before(:late, scale, year, month) => :mid
    :thirds => :late
    :quarters if is_before(:second_quarter, :century, year, month) => :first_quarter
    :quarters if is_before(:third_quarter, :century, year, month) => :second_quarter
    :quarters if is_before(:fourth_quarter, :century, year, month) => :third_quarter
    :quarters => :fourth_quarter
  }
}

inline fn is_before(part: Part, scale: Scale, year: Year, month: Month) -> Bool {
  calendar.month_number(year, month) < months_of(scale, year, part).0
}

// Returns the unit's first and last days.
pub inline fn Unit.days(self) -> (NamedDay, NamedDay) {
  claim result.0 <= result.1

  (start, end) = match self {
    :day(day) => return (day, day)
    :month(year, month) => {
      number = calendar.month_number(year, month)
      (number, number + 1)
    }
    :block(scale, year, part) => months_of(scale, year, part)
  }

  (calendar.month_start(start), calendar.month_start(end) - 1)
}

// Returns the year that the unit is in, or that identifies its block.
pub fn Unit.year(self) -> Int {
  claim (result < 0) == (calendar.year_containing(@days().0) < 0)

  match self {
    :day(day) => calendar.year_containing(day)
    :month(year, _) | :block(_, year, _) => year
  }
}

// Whether "first to last" reads forwards.
pub fn are_in_order(first: Unit, last: Unit) -> Bool { first.days().0 <= last.days().1 }

// The first and last years of the block that has this year in it.
pub spec fn years_of_block(scale: Scale, year: Int) -> (Int, Int) {
  lowest = year.abs() / scale.years * scale.years
  (nearest, furthest) = (max(lowest, 1), lowest + scale.years - 1)
  if year > 0 { (nearest, furthest) } else { (-furthest, -nearest) }
}

// README.md's table of units: the year and month that a part starts in, and those that it ends in.
pub spec fn named_months(scale: Scale, year: Int, part: Part) -> ((Int, Int), (Int, Int)) {
  (first, last) = years_of_block(scale, year)

  // Mid and late have 3, 33 or 333 years each, and early has the rest.
  third = scale.years / 3

  // A second half starts with a year such as 1850 or 1500, or 449 BC or 1499 BC.
  digits = year.abs() / scale.years * scale.years + scale.years / 2
  middle = if year > 0 { digits } else { -(digits - 1) }
  match (scale, part) {
    (_, :whole) => ((first, 1), (last, 12))
    (:year, :early) => ((year, 1), (year, 4))
    (:year, :mid) => ((year, 5), (year, 8))
    (:year, :late) => ((year, 9), (year, 12))
    (_, :early) => ((first, 1), (last - 2 * third, 12))
    (_, :mid) => ((last - 2 * third + 1, 1), (last - third, 12))
    (_, :late) => ((last - third + 1, 1), (last, 12))
    (_, :first_half) => ((first, 1), (middle - 1, 12))
    (_, :second_half) => ((middle, 1), (last, 12))
    (_, :first_quarter) => ((first, 1), (middle - 26, 12))
    (_, :second_quarter) => ((middle - 25, 1), (middle - 1, 12))
    (_, :third_quarter) => ((middle, 1), (middle + 24, 12))
    (_, :fourth_quarter) => ((middle + 25, 1), (last, 12))
  }
}

pub proof fn unit_covers_its_days(unit: Unit) {
  spec first = calendar.calendar_day(unit.days().0)
  spec last = calendar.calendar_day(unit.days().1)
  claim if unit is :day(day) { unit.days() == (day, day) }
  claim if unit is :month(year, month) { first.starts(year, month) and last.ends(year, month) }
  claim if unit is :block(scale, year, part) and scale.has(part) {
    (from, to) = named_months(scale, year, part)
    first.starts(from.0, from.1) and last.ends(to.0, to.1)
  }

  if unit is :month(year, month) { calendar.month_has_its_days(year, month) }
  if unit is :block(scale, year, part) and scale.has(part) {
    (from, to) = named_months(scale, year, part)
    block_has_its_months(scale, year, part)
    calendar.month_has_its_days(from.0, from.1)
    calendar.month_has_its_days(to.0, to.1)
  }
}

// Whether the second unit starts on the day after the first one ends.
spec fn are_adjacent(first: Unit, second: Unit) -> Bool { first.days().1 + 1 == second.days().0 }

// A block's halves miss no day of it and share none, and the same goes for a century's quarters.
pub proof fn halves_and_quarters_cover_their_block(scale: Scale, year: Year) {
  spec whole = block_of(scale, year, :whole).days()
  claim if scale is :century | :millennium {
    (first, second) = (block_of(scale, year, :first_half), block_of(scale, year, :second_half))
    first.days().0 == whole.0 and are_adjacent(first, second) and second.days().1 == whole.1
  }

  claim if scale is :century {
    (first, second) =
      (block_of(scale, year, :first_quarter), block_of(scale, year, :second_quarter))
    (third, fourth) =
      (block_of(scale, year, :third_quarter), block_of(scale, year, :fourth_quarter))
    first.days().0 == whole.0
      and are_adjacent(first, second)
      and are_adjacent(second, third)
      and are_adjacent(third, fourth)
      and fourth.days().1 == whole.1
  }
}

proof fn block_has_its_months(scale: Scale, year: Year, part: Part) {
  require scale.has(part)

  spec from = named_months(scale, year, part).0
  spec to = named_months(scale, year, part).1
  claim Year.of(from.0) is some(first)
    and Year.of(to.0) is some(last)
    and months_of(scale, year, part).0 == calendar.month_number(first, from.1)
    and months_of(scale, year, part).1 == calendar.month_number(last, to.1) + 1
}

// The number of the unit's first month, or of the month after its last.
pub spec fn Unit.edge_month(self, ends_unit: Bool) -> Int {
  opaque

  match self {
    :day(day) => calendar.month_containing(day) + Int(ends_unit)
    :month(year, month) => calendar.month_number(year, month) + Int(ends_unit)
    :block(scale, year, part) => if ends_unit {
      months_of(scale, year, part).1
    } else {
      months_of(scale, year, part).0
    }
  }
}

pub proof fn unit_is_whole_months(unit: Unit) {
  require unit is not :day(_)

  spec start = unit.edge_month(false)
  spec end = unit.edge_month(true)
  claim calendar.month_number(calendar.first_year, 1) <= start < end
  claim end <= calendar.month_number(calendar.last_year, 12) + 1
  claim unit.days().0 == calendar.month_start(start)
    and unit.days().1 == calendar.month_start(end) - 1
  claim calendar.month_containing(unit.days().0) == start
  claim calendar.month_containing(unit.days().1) == end - 1

  calendar.month_is_recovered(start)
  calendar.month_is_recovered(end - 1)  // That is the unit's last month.
}

// Compares two months, each with its year first.
pub spec fn is_no_later(a: (Int, Int), b: (Int, Int)) -> Bool {
  a.0 < b.0 or (a.0 == b.0 and a.1 <= b.1)
}

proof fn months_are_in_order(earlier: NamedDay, later: NamedDay) {
  require earlier <= later

  spec a = calendar.calendar_day(earlier)
  spec b = calendar.calendar_day(later)
  claim is_no_later((a.year, a.month), (b.year, b.month))

  calendar.later_day_has_no_earlier_month(earlier, later)
}

pub proof fn inner_day_is_in_named_months(unit: Unit, day: NamedDay) {
  require unit.days().0 <= day <= unit.days().1

  spec date = calendar.calendar_day(day)
  claim if unit is :month(year, month) { date.year == year and date.month == month }
  claim if unit is :block(scale, year, part) and scale.has(part) {
    (from, to) = named_months(scale, year, part)
    is_no_later(from, (date.year, date.month)) and is_no_later((date.year, date.month), to)
  }

  unit_covers_its_days(unit)
  months_are_in_order(unit.days().0, day)
}

// Whether two months, or two blocks of one length, differ only by so many years.
pub spec fn is_same_but_later(from: Unit, to: Unit, years: Int) -> Bool {
  match (from, to) {
    (:month(a, month), :month(b, same_month)) =>
      month == same_month and b - a == years and (a < 0) == (b < 0)
    (:block(scale, a, part), :block(same_scale, b, same_part)) => scale == same_scale
      and part == same_part
      and b - a == years
      and (a < 0) == (b < 0)
      and (years == 0 or (a % scale.years == 0 and b % scale.years == 0))
    else => false
  }
}
