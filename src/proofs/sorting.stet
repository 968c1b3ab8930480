// Follows each date through src/sorting, to show that none is lost or repeated.

part of circa

spec fn Run.copies_of(self, date: Date) -> Int {
  if @date == date { @count } else { 0 }
}

// Whether the runs and the rare dates together have each date just as often as the list does.
spec fn is_tally(dates: [Date], runs: [Run], rare: [Date]) -> Bool {
  opaque

  every date: Date {
    dates.count_of(date) == runs.sum(run => run.copies_of(date)) + rare.count_of(date)
  }
}

proof fn tallies_join(
  dates: [Date],
  runs: [Run],
  rare: [Date],
  more: [Date],
  more_runs: [Run],
  more_rare: [Date],
) {
  require is_tally(dates, runs, rare), is_tally(more, more_runs, more_rare)

  claim is_tally(dates + more, runs + more_runs, rare + more_rare)
}

proof fn tally_takes_run(dates: [Date], runs: [Run], rare: [Date], run: Run, copies: [Date]) {
  require is_tally(dates, runs, rare)
  require copies.size == run.count, every date in copies { date == run.date }

  claim is_tally(dates + copies, runs + [run], rare)

  prove every date: Date { copies.count_of(date) == run.copies_of(date) }
}

// One step of `tally`, which changes one slot and may add one rare date.
proof fn tally_takes_one(
  dates: [Date],
  slots: [Run],
  rare: [Date],
  new: Date,
  index: Int,
  slot: Run,
  now_rare: [Date],
) {
  require is_tally(dates, slots, rare), 0 <= index < slots.size
  require every date: Date {
    slot.copies_of(date) + now_rare.count_of(date)
      == slots[index].copies_of(date) + rare.count_of(date) + Int(date == new)
  }

  claim is_tally(dates + [new], slots.with_item_at(index, slot), now_rare)
}

proof fn tally_ignores_empty_runs(dates: [Date], runs: [Run], rare: [Date]) {
  require is_tally(dates, runs, rare)

  claim is_tally(dates, runs.filter(run => run.count > 0), rare)
}
