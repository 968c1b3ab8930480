// Sorts a catalog, most of whose records share a few thousand dates. Those are counted in place of
// being moved, and only the rest are sorted.

part of circa

// A shorter list doesn't repay the tables.
const shortest_tallied_list = 1 << 17

const tally_parts = 4
const tally_bits = 15

data Run { date: Date, count: Size }

fn sort_by_tally(edit dates: List<Date>) {
  part_size = dates.size / tally_parts
  var runs = List<List<Run>>.filled(tally_parts, []), rare_counts = [Size(0); tally_parts]
  parallel.each_index(tally_parts, part => {
    (runs[part], rare_counts[part]) = tally(edit dates.chunk(part, part_size))
  })

  // This leaves the rare dates, and the few that are after the last part.
  for part in reverse 0..tally_parts {
    dates.remove_range(part * part_size + rare_counts[part], (part + 1) * part_size)
  }

  var all_runs = runs.flatten()
  parallel.sort_by_int(edit all_runs, run => run.date.word)
  parallel.sort_by_int(edit dates, date => date.word)
  rare = copy dates
  dates.clear()
  var next: Size = 0
  for run in all_runs {
    first = next
    while next < rare.size and rare[next] < run.date { next += 1 }
    dates.extend(rare[first..next])
    dates.grow_by(run.count, run.date)
  }

  dates.extend(rare[next..])
}

// Each slot counts one date. A date that finds its slot taken is rare, unless the one that's there
// has only been seen once, and then they change places. There's no branch on any of that.
// Returns the runs, and how many rare dates have been moved to the start of the list.
fn tally(edit dates: [Date]) -> (List<Run>, Size) {
  claim result.1 <= dates.size

  any_date = dates.first() else return ([], 0)
  var slots = List.filled(1 << tally_bits, Run { date: any_date, count: 0 }), rare_count = 0
  for at in 0..dates.size {
    date = dates[at]
    edit slot = slots[(u64.wrap(date.word) *% 0x9e37_79b9_7f4a_7c15) >> (64 - tally_bits)]
    (held, count) = (slot.date, slot.count)
    is_same = held == date
    is_kept = count > 1
    dates[rare_count] = if is_kept { date } else { held }
    rare_count += Int((not is_same) & (count > 0))
    slot = Run {
      date: if is_kept { held } else { date },
      count: count + Int(is_same | (count == 0)),
    }
  }

  slots.retain(slot => slot.count > 0)
  (slots, rare_count)
}
