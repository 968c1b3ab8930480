// Numbers days and months consecutively, so that dates can be compared as integers.
//
// Every fourth year is a leap year, as in the Julian calendar. That gives a number to each date of
// the Gregorian calendar too, in the right order, so a record is taken as written in either.

must not panic

// The years that a record may name. BC years are negative, and there's no year 0.
pub const first_year = -79_999
pub const last_year = 9999

// Counting starts on 1 March of this astronomical year (in which 1 BC is 0). Starting in March puts
// the leap day last, and starting early leaves room for an "about" around the first year.
const epoch_year = -81_000

pub const days_in_four_years = 4 * 365 + 1
pub const march_to_january = 306

pub const day_bits = 25
pub const last_day = (1 << day_bits) - 1

pub type Year = Int where first_year <= it <= last_year and it != 0
pub type DayNumber = Int where 0 <= it <= last_day

// The last one is the month of last_day.
pub type MonthNumber = Int where 0 <= it <= 1_102_404

pub const first_named_day = month_start(month_number(first_year, 1))
pub const last_named_day = month_start(month_number(last_year, 12)) + 30

// A day in a Year.
pub type NamedDay = Int where first_named_day <= it <= last_named_day

// A day as people write it. BC years are negative. The year can be outside Year's range, since an
// "about" reaches past the year that it qualifies.
pub data CalendarDay { year: Int, month: Int, day: Int }

pub fn month_number(year: Year, month: Int) -> MonthNumber {
  require 1 <= month <= 12

  astronomical_year = if year < 0 { year + 1 } else { year }
  (astronomical_year - epoch_year) * 12 + month - 3
}

pub fn month_start(month: MonthNumber) -> DayNumber {
  // From March on, each five months have 153 days.
  month / 12 * days_in_four_years / 4 + (153 * (month % 12) + 2) / 5
}

pub fn month_containing(day: DayNumber) -> MonthNumber {
  years = (4 * day + 3) / days_in_four_years
  day_of_year = day - years * days_in_four_years / 4
  years * 12 + (5 * day_of_year + 2) / 153
}

// Returns none if there's no such day, as with 31 April.
pub fn day_number(year: Year, month: Int, day: Int) -> NamedDay? {
  claim (result is not none) == (1 <= month <= 12 and 1 <= day <= days_in_month(year, month))
  claim if result is some(number) { calendar_day(number) == CalendarDay { year, month, day } }

  if not (1 <= month <= 12 and 1 <= day <= 31) { return none }
  this_month = month_number(year, month)
  number = month_start(this_month) + day - 1
  if number < month_start(this_month + 1) { number } else { none }
}

pub fn calendar_day(day: DayNumber) -> CalendarDay {
  claim 1 <= result.month <= 12 and 1 <= result.day <= 31

  month = month_containing(day)
  astronomical_year = (month + 2) / 12 + epoch_year
  CalendarDay {
    year: if astronomical_year <= 0 { astronomical_year - 1 } else { astronomical_year },
    month: (month + 2) % 12 + 1,
    day: day - month_start(month) + 1,
  }
}

// The year alone, which is quicker to find.
pub inline fn year_containing(day: Int) -> Int {
  require -(1 << 32) < day < 1 << 32
  claim if DayNumber.of(day) is some(number) { result == calendar_day(number).year }

  quarters_after_new_year = 4 * day + 3 + (days_in_four_years - 4 * march_to_january)
  astronomical_year = quarters_after_new_year / days_in_four_years + epoch_year
  if astronomical_year <= 0 { astronomical_year - 1 } else { astronomical_year }
}

// The calendar as people know it, for claims to compare the arithmetic above with.
pub spec fn days_in_month(year: Int, month: Int) -> Int {
  is_leap = if year > 0 { year % 4 == 0 } else { -year % 4 == 1 }
  match month {
    2 => if is_leap { 29 } else { 28 }
    4 | 6 | 9 | 11 => 30
    else => 31
  }
}

pub spec fn CalendarDay.starts(self, year: Int, month: Int) -> Bool {
  @year == year and @month == month and @day == 1
}

pub spec fn CalendarDay.ends(self, year: Int, month: Int) -> Bool {
  @year == year and @month == month and @day == days_in_month(year, month)
}

// The next number is always the next day, so none is skipped or numbered twice.
pub proof fn days_are_consecutive(day: DayNumber) {
  require day < last_day

  spec today = calendar_day(day)
  spec next = calendar_day(day + 1)
  claim if not today.ends(today.year, today.month) {
    next.year == today.year and next.month == today.month and next.day == today.day + 1
  } else if today.month < 12 {
    next.starts(today.year, today.month + 1)
  } else {
    next.starts(if today.year == -1 { 1 } else { today.year + 1 }, 1)
  }
}

pub proof fn month_has_its_days(year: Year, month: Int) {
  require 1 <= month <= 12

  claim calendar_day(month_start(month_number(year, month))).starts(year, month)
  claim calendar_day(month_start(month_number(year, month) + 1) - 1).ends(year, month)

  month_is_recovered(month_number(year, month))
}

pub proof fn month_is_recovered(month: MonthNumber) {
  require month < month_containing(last_day)

  claim month_containing(month_start(month)) == month
  claim month_containing(month_start(month + 1) - 1) == month
}

pub proof fn later_day_has_no_earlier_month(earlier: DayNumber, later: DayNumber) {
  require earlier <= later

  claim month_containing(earlier) <= month_containing(later)

  (a, b) = ((4 * earlier + 3) / days_in_four_years, (4 * later + 3) / days_in_four_years)
  prove a <= b
}

pub proof fn days_repeat_every_four_years(day: DayNumber) {
  spec early = day % days_in_four_years
  claim calendar_day(early).month == calendar_day(day).month
  claim calendar_day(early).day == calendar_day(day).day

  cycles = day / days_in_four_years
  prove (4 * day + 3) / days_in_four_years == (4 * early + 3) / days_in_four_years + 4 * cycles
}
