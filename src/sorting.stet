// Sorts a catalog, most of whose records share a few thousand dates. Those are counted in place of
// being moved, and only the rest are sorted.

part of circa

// A shorter list doesn't repay the tables.
const shortest_tallied_list = 1 << 17

const tally_parts = 4
const tally_bits = 15

data Run { date: Date, count: Size }

fn sort_by_tally(edit dates: List<Date>) {
  claim is_permutation(dates, old dates)
  claim every at in 1..dates.size { dates[at - 1].word <= dates[at].word }

  part_size = dates.size / tally_parts
  var runs = List<List<Run>>.filled(tally_parts, []), rare_counts = [Size(0); tally_parts]
  parallel.each_index(tally_parts, part => {
    invariant dates[part * part_size..] == (old dates)[part * part_size..]
    invariant every done in 0..part {
      rare_counts[done] <= part_size
        and is_tally(
          (old dates)[done * part_size..(done + 1) * part_size],
          runs[done],
          dates[done * part_size..done * part_size + rare_counts[done]],
        )
    }

    (runs[part], rare_counts[part]) = tally(edit dates.chunk(part, part_size))
  })

  // This leaves the rare dates, and the few that are after the last part.
  spec tallied = dates
  for part in reverse 0..tally_parts {
    invariant part * part_size <= dates.size
      and dates[..part * part_size] == tallied[..part * part_size]
    invariant is_tally(
      (old dates)[part * part_size..],
      runs[part..].flat_map(list => list),
      dates[part * part_size..],
    )

    spec start = part * part_size
    spec end = start + part_size
    spec later = dates[end..]
    proof tallies_join(
      (old dates)[start..end],
      runs[part],
      tallied[start..start + rare_counts[part]],
      (old dates)[end..],
      runs[part + 1..].flat_map(list => list),
      later,
    )
    dates.remove_range(part * part_size + rare_counts[part], (part + 1) * part_size)
    prove runs[part..].flat_map(list => list)
      == runs[part] + runs[part + 1..].flat_map(list => list)
  }

  var all_runs = runs.flatten()
  parallel.sort_by_int(edit all_runs, run => run.date.word)
  parallel.sort_by_int(edit dates, date => date.word)
  rare = copy dates
  merge(all_runs, rare, edit dates)
}

// Replaces the dates with those of two sorted lists.
inline fn merge(runs: [Run], rare: [Date], edit dates: List<Date>) {
  spec are_sorted = (every at in 1..runs.size { runs[at - 1].date.word <= runs[at].date.word })
    and every at in 1..rare.size { rare[at - 1].word <= rare[at].word }
  claim is_tally(dates, runs, rare)
  claim if are_sorted {
    every at in 1..dates.size { dates[at - 1].word <= dates[at].word }
  }

  dates.clear()
  var next: Size = 0
  for done, run in runs {
    // The list has just what's been merged, and nothing that's left belongs before its last date.
    invariant next <= rare.size and is_tally(dates, runs[..done], rare[..next])
    invariant if are_sorted and dates.last() is some(last) {
      (next == rare.size or last.word <= rare[next].word)
        and (done == runs.size or last.word <= runs[done].date.word)
    }

    first = next
    while next < rare.size and rare[next] < run.date {
      invariant first <= next <= rare.size
        and every at in first..next { rare[at].word < run.date.word }

      next += 1
    }

    dates.extend(rare[first..next])
    spec earlier = dates
    dates.grow_by(run.count, run.date)
    proof tally_takes_run(earlier, runs[..done], rare[..next], run, dates[earlier.size..])
  }

  dates.extend(rare[next..])
}

// Each slot counts one date. A date that finds its slot taken is rare, unless the one that's there
// has only been seen once, and then they change places. There's no branch on any of that.
// Returns the runs, and how many rare dates have been moved to the start of the list.
fn tally(edit dates: [Date]) -> (List<Run>, Size) {
  claim result.1 <= dates.size
  claim is_tally(old dates, result.0, dates[..result.1])

  any_date = dates.first() else return ([], 0)
  var slots = List.filled(1 << tally_bits, Run { date: any_date, count: 0 }), rare_count = 0
  for at in 0..dates.size {
    invariant 0 <= rare_count <= at
      and every later in at..dates.size { dates[later] == (old dates)[later] }

    // Each date so far is counted in a slot, or is among the rare ones.
    invariant is_tally((old dates)[..at], slots, dates[..rare_count])

    spec earlier_slots = slots
    spec earlier_rare = dates[..rare_count]
    date = dates[at]
    index = (u64.wrap(date.word) *% 0x9e37_79b9_7f4a_7c15) >> (64 - tally_bits)
    edit slot = slots[index]
    (held, count) = (slot.date, slot.count)
    is_same = held == date
    is_kept = count > 1
    dates[rare_count] = if is_kept { date } else { held }
    rare_count += Int((not is_same) & (count > 0))
    slot = Run {
      date: if is_kept { held } else { date },
      count: count + Int(is_same | (count == 0)),
    }

    proof tally_takes_one(
      (old dates)[..at],
      earlier_slots,
      earlier_rare,
      date,
      Int(index),
      slots[index],
      dates[..rare_count],
    )
  }

  proof tally_ignores_empty_runs(old dates, slots, dates[..rare_count])
  slots.retain(slot => slot.count > 0)
  (slots, rare_count)
}
