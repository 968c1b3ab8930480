// Tests dates against a period.

part of circa

// The days that a search asks about. It's not a Date, so that the two can't be swapped.
pub type Period { first: DayNumber, last: DayNumber } where first <= last

pub Period is Equal

pub type Certainty = certainly | possibly

// Reads any phrase that Date.parse does.
pub fn Period.parse(text: Str) -> Period fails Unreadable { Date.parse(text).period() }

// Both years are included, and BC years are negative. Returns none if they're in the wrong order,
// or either is 0 or outside the calendar.
pub fn Period.years(first: Int, last: Int) -> Period? {
  start = calendar.day_number(try Year.of(first), 1, 1)
  end = calendar.day_number(try Year.of(last), 12, 31)
  if first <= last { Period { first: try start, last: try end } } else { none }
}

// Returns all the days that the date allows. That includes the margin of an "about", and a "?"
// makes no difference.
pub fn Date.period(self) -> Period {
  claim every day: Int { result.has(day) == @allows(day) }

  Period { first: @start().day, last: @end().day }
}

// Whether the date allows some day in the period.
pub inline fn Date.is_possibly_in(self, period: Period) -> Bool {
  claim result == any day: Int { @allows(day) and period.has(day) }

  is_possible = words.overlaps(@word, period.first, period.last)
  spec shared_day = max(@start().day, period.first)
  prove if is_possible { @allows(shared_day) and period.has(shared_day) }
  is_possible
}

// Whether the date allows only days in the period, without relying on an end that has a "?".
pub inline fn Date.is_certainly_in(self, period: Period) -> Bool {
  claim result == every day: DayNumber { period.has(day) or @firmly_excludes(day) }

  is_certain = words.is_firmly_within(@word, period.first, period.last)
  spec day_before = period.first - 1
  spec day_after = period.last + 1
  prove is_certain
    == ((day_before < 0 or @firmly_excludes(day_before))
      and (day_after > calendar.last_day or @firmly_excludes(day_after))
      and period.has(@start().day))
  is_certain
}

pub fn Date.is_in(self, period: Period, certainty: Certainty) -> Bool {
  match certainty {
    :certainly => @is_certainly_in(period)
    :possibly => @is_possibly_in(period)
  }
}

// Counts the dates that are in the period.
pub simd fn count(dates: [Date], period: Period, certainty: Certainty) -> Size {
  claim result == dates.count(date => date.is_in(period, certainty))
  claim never allocates

  // Each certainty gets a loop of its own, so that neither has a branch in it.
  match certainty {
    :certainly => count_where(dates, date => date.is_certainly_in(period))
    :possibly => count_where(dates, date => date.is_possibly_in(period))
  }
}

// Returns the positions of the dates that are in the period, in rising order.
pub simd fn find(dates: [Date], period: Period, certainty: Certainty) -> List<Size> {
  claim every at, date in dates { result.has(at) == date.is_in(period, certainty) }
  claim rises_below(result, dates.size)

  match certainty {
    :certainly => positions_where(dates, date => date.is_certainly_in(period))
    :possibly => positions_where(dates, date => date.is_possibly_in(period))
  }
}

inline fn count_where(dates: [Date], matches: fn(Date) -> Bool) -> Size {
  var total = 0
  for date in dates { total += Int(matches(date)) }
  total
}

// Tests a block of dates at once, and then visits only the bits of those that matched.
inline fn positions_where(dates: [Date], matches: fn(Date) -> Bool) -> List<Size> {
  var positions = List<Size>(), start: Size = 0
  while start + 64 <= dates.size {
    invariant start <= dates.size and rises_below(positions, start)
    invariant every at in 0..start { positions.has(at) == matches(dates[at]) }

    var found = masks.bitmask_x64(k => matches(dates[start + k]))
    spec var done = 0
    while found != 0 {
      invariant 0 <= done <= 64 and rises_below(positions, start + done)
      invariant every at in 0..start + done { positions.has(at) == matches(dates[at]) }
      invariant every k in 0..64 {
        has_bit(found, k) == (k >= done and matches(dates[start + k]))
      }

      spec done = masks.first_set_bit(found) + 1
      positions.push(start + masks.first_set_bit(found))
      found = masks.clear_first_set_bit(found)
    }

    start += 64
  }

  for next in start..dates.size {
    invariant rises_below(positions, next)
    invariant every at in 0..next { positions.has(at) == matches(dates[at]) }

    if matches(dates[next]) { positions.push(next) }
  }

  positions
}

// Whether the positions are strictly increasing, and all less than the limit.
pub spec fn rises_below(positions: [Size], limit: Int) -> Bool {
  (every at in positions { at < limit })
    and every i in 1..positions.size { positions[i - 1] < positions[i] }
}

pub spec fn Period.has(self, day: Int) -> Bool { @first <= day <= @last }

// Whether the day is beyond an end that isn't doubted.
pub spec fn Date.firmly_excludes(self, day: Int) -> Bool {
  (@start().bound() is some(start) and day < start.day and not start.qualifiers.is_doubted)
    or (@end().bound() is some(end) and day > end.day and not end.qualifiers.is_doubted)
}
