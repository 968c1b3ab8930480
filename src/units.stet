// The stretches of time that a record can name, from a day to a millennium, and the days in each.
import ./calendar { NamedDay, Year }

must not panic

pub table Scale | years: Int {
  year          | 1
  decade        | 10
  century       | 100
  millennium    | 1000
}

// Early, mid and late are thirds, in the order that they happened, even before Christ.
pub type Part = whole | early | mid | late

pub type Month = Int where 1 <= it <= 12

// A block of years goes by its digits, as 1700 to 1799 or 449 to 440 BC do. It's identified by its
// year with the smallest number, which for those is 1700 and -440.
pub type Unit = day(NamedDay) | month(Year, Month) | block(Scale, Year, Part)

// Whether a phrase can name this unit, and this is the one way to represent it.
pub fn Unit.is_canonical(self) -> Bool {
  :block(scale, year, _) = self else return true
  year == smallest_year(scale, year) and (scale is not :decade or plural_scale(year) == :decade)
}

// Says what a year with an "s" after it means. The 1700s are a century, but the 2000s are a decade.
pub fn plural_scale(year: Year) -> Scale? {
  if year % 10 != 0 { return none }
  if year % 100 == 0 and year < 2000 { :century } else { :decade }
}

// Returns a part of the block that has the given year in it.
pub fn block_of(scale: Scale, year: Year, part: Part) -> Unit {
  claim if scale is not :decade or plural_scale(year) == :decade { result.is_canonical() }

  :block(scale, smallest_year(scale, year), part)
}

// The first decade, century and millennium of each era are a year short, since there's no year 0.
fn smallest_year(scale: Scale, year: Year) -> Year {
  digits = max(year.abs() - year.abs() % scale.years, 1)
  if year < 0 { -digits } else { digits }
}

fn largest_year(scale: Scale, year: Year) -> Year {
  digits = year.abs() - year.abs() % scale.years + scale.years - 1
  if year < 0 { -digits } else { digits }
}

// Returns the number of a part's first month, and of the month after its last.
fn months_of(scale: Scale, year: Year, part: Part) -> (Int, Int) {
  (smallest, largest) = (smallest_year(scale, year), largest_year(scale, year))
  start = calendar.month_number(min(smallest, largest), 1)
  years = (largest - smallest).abs() + 1

  // A year divides into months, and anything longer into whole years.
  mid = start + if scale is :year { 4 } else { (years + 2) / 3 * 12 }
  late = start + if scale is :year { 8 } else { (2 * years + 2) / 3 * 12 }
  end = start + years * 12
  match part {
    :whole => (start, end)
    :early => (start, mid)
    :mid => (mid, late)
    :late => (late, end)
  }
}

// Says which third of its block a month is in.
pub fn third_containing(scale: Scale, year: Year, month: Month) -> Part {
  number = calendar.month_number(year, month)
  (mid, late) = months_of(scale, year, :mid)
  if number < mid { :early } else if number < late { :mid } else { :late }
}

// Returns the unit's first and last days.
pub fn Unit.days(self) -> (NamedDay, NamedDay) {
  claim result.0 <= result.1

  (start, end) = match self {
    :day(day) => return (day, day)
    :month(year, month) => {
      number = calendar.month_number(year, month)
      (number, number + 1)
    }
    :block(scale, year, part) => months_of(scale, year, part)
  }

  (calendar.month_start(start), calendar.month_start(end) - 1)
}

// Whether "first to last" reads forwards.
pub fn are_in_order(first: Unit, last: Unit) -> Bool { first.days().0 <= last.days().1 }
