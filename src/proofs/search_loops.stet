// What the loops of src/search_loops have counted so far.

part of circa

spec fn count_before(dates: [Date], end: Int, matches: fn(Date) -> Bool) -> Int {
  opaque

  dates[..end.clamp(0, dates.size)].count(matches)
}

// The matches in four streams of the given length. The first few have been read as far as `ahead`,
// and the others as far as `behind`.
spec fn streamed_count(
  dates: [Date],
  length: Int,
  behind: Int,
  ahead: Int,
  few: Int,
  matches: fn(Date) -> Bool,
) -> Int {
  count_before(dates, if few > 0 { ahead } else { behind }, matches)
    + count_before(dates, length + if few > 1 { ahead } else { behind }, matches)
    + count_before(dates, 2 * length + if few > 2 { ahead } else { behind }, matches)
    + count_before(dates, 3 * length + if few > 3 { ahead } else { behind }, matches)
    - count_before(dates, length, matches)
    - count_before(dates, 2 * length, matches)
    - count_before(dates, 3 * length, matches)
}

proof fn count_of_one(dates: [Date], at: Int, matches: fn(Date) -> Bool) {
  require 0 <= at < dates.size

  claim count_before(dates, at + 1, matches)
    == count_before(dates, at, matches) + Int(matches(dates[at]))
}

proof fn count_of_eight(dates: [Date], at: Int, matches: fn(Date) -> Bool) {
  require 0 <= at <= dates.size - 8

  claim count_before(dates, at + 8, matches)
    == count_before(dates, at, matches)
      + Int(matches(dates[at]))
      + Int(matches(dates[at + 1]))
      + Int(matches(dates[at + 2]))
      + Int(matches(dates[at + 3]))
      + Int(matches(dates[at + 4]))
      + Int(matches(dates[at + 5]))
      + Int(matches(dates[at + 6]))
      + Int(matches(dates[at + 7]))

  // Each lane has one date.
  prove every k in at..at + 8 {
    count_before(dates, k + 1, matches) == count_before(dates, k, matches) + Int(matches(dates[k]))
  }
}

// Whether those streams have read the date at this position.
spec fn is_streamed(at: Int, length: Int, behind: Int, ahead: Int, few: Int) -> Bool {
  0 <= at < (if few > 0 { ahead } else { behind })
    or 0 <= at - length < (if few > 1 { ahead } else { behind })
    or 0 <= at - 2 * length < (if few > 2 { ahead } else { behind })
    or 0 <= at - 3 * length < (if few > 3 { ahead } else { behind })
}

proof fn count_of_sixteen(dates: [Date], at: Int, found: u16, matches: fn(Date) -> Bool) {
  require 0 <= at <= dates.size - 16
  require every k in 0..16 { has_bit(found, k) == matches(dates[at + k]) }

  claim count_before(dates, at + 16, matches)
    == count_before(dates, at, matches) + found.count_ones()

  prove every k in 0..17 {
    count_before(dates, at + k, matches)
      == count_before(dates, at, matches) + marks.bits_before(found, k)
  } by {
    if k > 0 { count_of_one(dates, at + k - 1, matches) }
  }
}

// If a rising list has just the matches, each has as many matches before it as its index says.
proof fn rising_matches_are_numbered(
  dates: [Date],
  positions: [Size],
  end: Int,
  matches: fn(Date) -> Bool,
) {
  require 0 <= end <= dates.size, rises_below(positions, end)
  require every at in 0..end { positions.has(at) == matches(dates[at]) }
  decreases end

  claim positions.size == count_before(dates, end, matches)
  claim every n, at in positions { count_before(dates, at, matches) == n }

  if end > 0 {
    if matches(dates[end - 1]) {
      rising_matches_are_numbered(dates, positions[..positions.size - 1], end - 1, matches)
    } else {
      rising_matches_are_numbered(dates, positions, end - 1, matches)
    }
  }
}

// find_in_parts is proved by showing that item n of its result is match number n. That can be said
// of each part without looking at the others.
spec data Search { dates: [Date], period: Period, certainty: Certainty }

spec fn Search.matches_at(self, at: Int) -> Bool {
  0 <= at < @dates.size and @dates[at].is_in(@period, @certainty)
}

spec fn Search.matches_before(self, at: Int) -> Int {
  claim 0 <= result <= max(at, 0)

  if at <= 0 { 0 } else { @matches_before(at - 1) + Int(@matches_at(at - 1)) }
}

spec fn Search.is_nth_match(self, at: Int, n: Int) -> Bool {
  opaque

  @matches_at(at) and @matches_before(at) == n
}

// Whether these are the marks of the dates from `first` on, and the number of those that match.
spec fn Search.has_marks(self, first: Int, marked: [u8], count: Int) -> Bool {
  opaque

  first >= 0
    and @matches_before(first + marked.size * 8) == @matches_before(first) + count
    and every at in 0..marked.size * 8 { marks.is_marked(marked, at) == @matches_at(first + at) }
}

proof fn slice_is_counted(search: Search, from: Int, to: Int) {
  require 0 <= from <= to <= search.dates.size

  claim search.dates[from..to].count(date => date.is_in(search.period, search.certainty))
    == search.matches_before(to) - search.matches_before(from)

  if from < to { slice_is_counted(search, from, to - 1) }
}

proof fn part_is_marked(search: Search, first: Int, marked: [u8], count: Int) {
  spec part = search.dates[first..first + marked.size * 8]

  require 0 <= first <= search.dates.size - marked.size * 8
  require every at, date in part {
    marks.is_marked(marked, at) == date.is_in(search.period, search.certainty)
  }

  require count == part.count(date => date.is_in(search.period, search.certainty))

  claim search.has_marks(first, marked, count)
}

proof fn marks_are_matches(search: Search, first: Int, marked: [u8], out: [Size]) {
  require search.has_marks(first, marked, out.size)
  require marked.size % 8 == 0
  require every n in 0..min(out.size, marks.marks_before(marked, marked.size / 8 * 64)) {
    marks.is_nth_mark(marked, out[n] - first, n)
  }

  claim every n, at in out { search.is_nth_match(at, search.matches_before(first) + n) }

  prove every at in 0..marked.size * 8 + 1 {
    search.matches_before(first + at)
      == search.matches_before(first) + marks.marks_before(marked, at)
  }
}

proof fn rest_follows(search: Search, first: Int, positions: [Size]) {
  spec rest = search.dates[first..]

  require 0 <= first <= search.dates.size <= Size.max_items(), rises_below(positions, rest.size)
  require every at, date in rest {
    positions.has(at) == date.is_in(search.period, search.certainty)
  }

  claim search.matches_before(search.dates.size) == search.matches_before(first) + positions.size
  claim every n, at in positions {
    search.is_nth_match(first + at, search.matches_before(first) + n)
  }

  rising_matches_are_numbered(
    rest,
    positions,
    rest.size,
    date => date.is_in(search.period, search.certainty),
  )
  prove every n, at in positions {
    search.is_nth_match(first + at, search.matches_before(first) + n)
  } by {
    slice_is_counted(search, first, first + at)
  }
}

proof fn numbered_matches_are_all(search: Search, positions: [Size]) {
  require search.dates.size <= Size.max_items()
  require positions.size == search.matches_before(search.dates.size)
  require every n, at in positions { search.is_nth_match(at, n) }

  claim every at, date in search.dates {
    positions.has(at) == date.is_in(search.period, search.certainty)
  }

  claim positions.size == search.dates.count(date => date.is_in(search.period, search.certainty))
  claim rises_below(positions, search.dates.size)

  prove every later in 0..search.dates.size + 1 {
    every at in 0..later {
      search.matches_before(at) + Int(search.matches_at(at)) <= search.matches_before(later)
    }
  }

  prove every at in 0..search.dates.size {
    if search.matches_at(at) { positions.get(search.matches_before(at)) == at }
  }
}
