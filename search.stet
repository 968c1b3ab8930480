// Tests dates against a period.

part of circa

// The days that a search asks about. It's not a Date, so that the two can't be swapped.
pub type Period { first: DayNumber, last: DayNumber } where first <= last

pub Period is Equal

pub type Certainty = certainly | possibly

// Reads any phrase that Date.parse does.
pub fn Period.parse(text: Str) -> Period fails Unreadable { Date.parse(text).period() }

// Both years are included, and BC years are negative. Returns none if they're in the wrong order,
// or either is 0 or outside the calendar.
pub fn Period.years(first: Int, last: Int) -> Period? {
  claim (result is not none) == (-79_999 <= first <= last <= 9999 and first != 0 and last != 0)
  claim if result is some(period) {
    calendar.calendar_day(period.first).starts(first, 1)
      and calendar.calendar_day(period.last).ends(last, 12)
  }

  start = calendar.day_number(try Year.of(first), 1, 1)
  end = calendar.day_number(try Year.of(last), 12, 31)
  if first <= last { Period { first: try start, last: try end } } else { none }
}

// Returns all the days that the date allows. That includes the margin of an "about", and a "?"
// makes no difference.
pub fn Date.period(self) -> Period {
  claim every day: Int { result.has(day) == @allows(day) }

  Period { first: @start().day, last: @end().day }
}

// Whether the date allows some day in the period.
pub inline fn Date.is_possibly_in(self, period: Period) -> Bool {
  claim result == any day: Int { @allows(day) and period.has(day) }

  is_possible = words.overlaps(@word, period.first, period.last)
  spec shared_day = max(@start().day, period.first)
  prove if is_possible { @allows(shared_day) and period.has(shared_day) }
  is_possible
}

// Whether the date allows only days in the period, without relying on an end that has a "?".
pub inline fn Date.is_certainly_in(self, period: Period) -> Bool {
  claim result == every day: DayNumber { period.has(day) or @firmly_excludes(day) }

  is_certain = words.is_firmly_within(@word, period.first, period.last)
  spec day_before = period.first - 1
  spec day_after = period.last + 1
  prove is_certain
    == ((day_before < 0 or @firmly_excludes(day_before))
      and (day_after > calendar.last_day or @firmly_excludes(day_after))
      and period.has(@start().day))
  is_certain
}

pub fn Date.is_in(self, period: Period, certainty: Certainty) -> Bool {
  claim result
    == if certainty is :certainly { @is_certainly_in(period) } else { @is_possibly_in(period) }

  match certainty {
    :certainly => @is_certainly_in(period)
    :possibly => @is_possibly_in(period)
  }
}

// Counts the dates that are in the period. A long list is shared among the cores.
pub fn count(dates: [Date], period: Period, certainty: Certainty) -> Size {
  claim result == dates.count(date => date.is_in(period, certainty))

  if dates.size < shortest_shared_list { return count_on_one_core(dates, period, certainty) }
  count_in_parts(dates, period, certainty)
}

// Gives the same answer as `count`, for a caller that mustn't start threads or allocate.
pub simd fn count_on_one_core(dates: [Date], period: Period, certainty: Certainty) -> Size {
  claim result == dates.count(date => date.is_in(period, certainty))
  claim never allocates

  // Each certainty gets a loop of its own, so that neither has a branch in it.
  match certainty {
    :certainly => count_where(dates, date => date.is_certainly_in(period))
    :possibly => count_where(dates, date => date.is_possibly_in(period))
  }
}

// Returns the positions of the dates that are in the period, in rising order. A long list is shared
// among the cores.
pub fn find(dates: [Date], period: Period, certainty: Certainty) -> List<Size> {
  claim every at, date in dates { result.has(at) == date.is_in(period, certainty) }
  claim result.size == dates.count(date => date.is_in(period, certainty))
  claim result.all(at => dates[at].is_in(period, certainty))
  claim rises_below(result, dates.size)

  if dates.size < shortest_shared_list { return find_on_one_core(dates, period, certainty) }
  find_in_parts(dates, period, certainty)
}

// Whether the positions are strictly increasing, and all less than the limit.
pub spec fn rises_below(positions: [Size], limit: Int) -> Bool {
  (every at in positions { at < limit })
    and every i in 1..positions.size { positions[i - 1] < positions[i] }
}

pub spec fn Period.has(self, day: Int) -> Bool { @first <= day <= @last }

// Whether the day is beyond an end that isn't doubted. No day of the calendar is beyond an open
// end.
pub spec fn Date.firmly_excludes(self, day: Int) -> Bool {
  (day < @start().day and not @start().is_doubted())
    or (day > @end().day and not @end().is_doubted())
}
