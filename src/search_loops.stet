// The loops of a search, which run about as fast as memory can supply the dates.

part of circa

// Below this, waking the other cores costs more than it saves.
const shortest_shared_list = 1 << 16

const part_count = 32

// A core fetches memory about twice as fast if it reads several places in turn, and asks ahead.
const streams = 4
const prefetch_distance = 256

fn count_in_parts(dates: [Date], period: Period, certainty: Certainty) -> Size {
  claim result == dates.count(date => date.is_in(period, certainty))

  size = dates.size / part_count
  var counts = [Size(0); part_count]
  parallel.each_index(part_count, part => {
    invariant counts[..part].sum()
      == dates[..part * size].count(date => date.is_in(period, certainty))

    counts[part] = count_on_one_core(dates.chunk(part, size), period, certainty)
  })

  counts.sum() + count_on_one_core(dates[part_count * size..], period, certainty)
}

// Marks the matches first, so that the list is allocated once and each part knows its place in it.
fn find_in_parts(dates: [Date], period: Period, certainty: Certainty) -> List<Size> {
  claim every at, date in dates { result.has(at) == date.is_in(period, certainty) }
  claim result.size == dates.count(date => date.is_in(period, certainty))
  claim rises_below(result, dates.size)

  spec search = Search { dates, period, certainty }
  blocks = dates.size / (part_count * 64)
  (size, marks_size) = (blocks * 64, blocks * 8)
  var marked = List<u8>.filled(part_count * marks_size, 0), counts = [Size(0); part_count]
  parallel.each_index(part_count, part => {
    invariant every done in 0..part {
      search.has_marks(done * size, marked.chunk(done, marks_size), counts[done])
    }

    counts[part] =
      mark(dates.chunk(part, size), period, certainty, edit marked.chunk(part, marks_size))
    proof part_is_marked(search, part * size, marked.chunk(part, marks_size), counts[part])
  })

  var bounds = [0; part_count + 1]
  for part in 0..part_count {
    invariant every done in 0..part + 1 { bounds[done] == search.matches_before(done * size) }

    bounds[part + 1] = bounds[part] + counts[part]
  }

  rest = find_on_one_core(dates[part_count * size..], period, certainty)
  var positions = List<Size>.filled(bounds[part_count] + rest.size, 0)
  parallel.parts(edit positions, bounds, (part, edit out) => {
    // The earlier parts have each filled their own stretch of the list.
    invariant every n in 0..bounds[part] { search.is_nth_match(positions[n], n) }

    marks.write_positions(marked.chunk(part, marks_size), part * size, edit out)
    proof marks_are_matches(search, part * size, marked.chunk(part, marks_size), out)
  })

  proof rest_follows(search, part_count * size, rest)
  for i, at in rest { positions[bounds[part_count] + i] = part_count * size + at }

  proof numbered_matches_are_all(search, positions)
  positions
}

simd fn find_on_one_core(dates: [Date], period: Period, certainty: Certainty) -> List<Size> {
  claim every at, date in dates { result.has(at) == date.is_in(period, certainty) }
  claim result.size == dates.count(date => date.is_in(period, certainty))
  claim rises_below(result, dates.size)

  match certainty {
    :certainly => positions_where(dates, date => date.is_certainly_in(period))
    :possibly => positions_where(dates, date => date.is_possibly_in(period))
  }
}

// Sets a bit for each date that matches, and returns their number.
simd fn mark(dates: [Date], period: Period, certainty: Certainty, edit marked: [u8]) -> Size {
  require dates.size % 64 == 0, marked.size * 8 == dates.size
  claim every at, date in dates { marks.is_marked(marked, at) == date.is_in(period, certainty) }
  claim result == dates.count(date => date.is_in(period, certainty))

  match certainty {
    :certainly => mark_where(dates, edit marked, date => date.is_certainly_in(period))
    :possibly => mark_where(dates, edit marked, date => date.is_possibly_in(period))
  }
}

inline fn count_where(dates: [Date], matches: fn(Date) -> Bool) -> Size {
  claim result == dates.count(matches)

  steps = dates.size / (streams * 8)
  var lanes = [0; 8]
  for step in 0..steps {
    invariant every k in 0..8 { 0 <= lanes[k] <= step * streams }
    invariant lanes.sum() == streamed_count(dates, steps * 8, step * 8, step * 8, 0, matches)

    for stream in 0..streams {
      invariant every k in 0..8 { 0 <= lanes[k] <= step * streams + stream }
      invariant lanes.sum()
        == streamed_count(dates, steps * 8, step * 8, step * 8 + 8, stream, matches)

      at = (stream * steps + step) * 8
      dates.prefetch(at + prefetch_distance)
      proof count_of_eight(dates, at, matches)
      for k in 0..8 { lanes[k] += Int(matches(dates[at + k])) }
    }
  }

  var total = lanes.sum()
  prove total == count_before(dates, steps * streams * 8, matches)
  for date in dates[steps * streams * 8..] { total += Int(matches(date)) }
  total
}

inline fn mark_where(dates: [Date], edit marked: [u8], matches: fn(Date) -> Bool) -> Size {
  require dates.size % 64 == 0, marked.size * 8 == dates.size
  claim every at, date in dates { marks.is_marked(marked, at) == matches(date) }
  claim result == dates.count(matches)

  steps = dates.size / (streams * 16)
  var total = 0
  for step in 0..steps {
    invariant total == streamed_count(dates, steps * 16, step * 16, step * 16, 0, matches)

    for stream in 0..streams {
      invariant total
        == streamed_count(dates, steps * 16, step * 16, step * 16 + 16, stream, matches)
      invariant every at in 0..dates.size {
        if is_streamed(at, steps * 16, step * 16, step * 16 + 16, stream) {
          marks.is_marked(marked, at) == matches(dates[at])
        }
      }

      group = stream * steps + step
      dates.prefetch(group * 16 + prefetch_distance)
      dates.prefetch(group * 16 + prefetch_distance + 8)
      found = masks.bitmask_x16(k => matches(dates[group * 16 + k]))
      marked.store_le16(group * 2, found)
      proof count_of_sixteen(dates, group * 16, found, matches)
      total += found.count_ones()
    }
  }

  total
}

// Tests a block of dates at once, and then visits only the bits of those that matched.
inline fn positions_where(dates: [Date], matches: fn(Date) -> Bool) -> List<Size> {
  var positions = List<Size>(), start: Size = 0
  while start + 64 <= dates.size {
    invariant start <= dates.size and rises_below(positions, start)
    invariant every at in 0..start { positions.has(at) == matches(dates[at]) }

    var found = masks.bitmask_x64(k => matches(dates[start + k]))
    spec var done = 0
    while found != 0 {
      invariant 0 <= done <= 64 and rises_below(positions, start + done)
      invariant every at in 0..start + done { positions.has(at) == matches(dates[at]) }
      invariant every k in 0..64 {
        has_bit(found, k) == (k >= done and matches(dates[start + k]))
      }

      spec done = masks.first_set_bit(found) + 1
      positions.push(start + masks.first_set_bit(found))
      found = masks.clear_first_set_bit(found)
    }

    start += 64
  }

  for next in start..dates.size {
    invariant rises_below(positions, next)
    invariant every at in 0..next { positions.has(at) == matches(dates[at]) }

    if matches(dates[next]) { positions.push(next) }
  }

  proof rising_matches_are_numbered(dates, positions, dates.size, matches)
  positions
}
