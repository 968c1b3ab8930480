// What the loops of src/scan have counted so far.

part of circa

spec fn count_before(dates: [Date], end: Int, matches: fn(Date) -> Bool) -> Int {
  opaque

  dates[..end.clamp(0, dates.size)].count(matches)
}

// The matches in four streams of the given length. The first few have been read as far as `ahead`,
// and the others as far as `behind`.
spec fn streamed_count(
  dates: [Date],
  length: Int,
  behind: Int,
  ahead: Int,
  few: Int,
  matches: fn(Date) -> Bool,
) -> Int {
  count_before(dates, if few > 0 { ahead } else { behind }, matches)
    + count_before(dates, length + if few > 1 { ahead } else { behind }, matches)
    + count_before(dates, 2 * length + if few > 2 { ahead } else { behind }, matches)
    + count_before(dates, 3 * length + if few > 3 { ahead } else { behind }, matches)
    - count_before(dates, length, matches)
    - count_before(dates, 2 * length, matches)
    - count_before(dates, 3 * length, matches)
}

proof fn count_of_one(dates: [Date], at: Int, matches: fn(Date) -> Bool) {
  require 0 <= at < dates.size

  claim count_before(dates, at + 1, matches)
    == count_before(dates, at, matches) + Int(matches(dates[at]))
}

proof fn count_of_eight(dates: [Date], at: Int, matches: fn(Date) -> Bool) {
  require 0 <= at <= dates.size - 8

  claim count_before(dates, at + 8, matches)
    == count_before(dates, at, matches)
      + Int(matches(dates[at]))
      + Int(matches(dates[at + 1]))
      + Int(matches(dates[at + 2]))
      + Int(matches(dates[at + 3]))
      + Int(matches(dates[at + 4]))
      + Int(matches(dates[at + 5]))
      + Int(matches(dates[at + 6]))
      + Int(matches(dates[at + 7]))

  count_of_one(dates, at, matches)
  count_of_one(dates, at + 1, matches)
  count_of_one(dates, at + 2, matches)
  count_of_one(dates, at + 3, matches)
  count_of_one(dates, at + 4, matches)
  count_of_one(dates, at + 5, matches)
  count_of_one(dates, at + 6, matches)
  count_of_one(dates, at + 7, matches)
}
