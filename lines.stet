// Parses and prints a whole catalog, with one date on each line.

part of circa

// A line that isn't a date. The first line is number 0.
pub data Refusal { line: Int, problem: Unreadable }

// Each core takes a piece of about this many bytes, and a round's dates stay in its cache.
const piece_size = 1 << 16
const pieces_in_round = 64

// Parses each of `text.lines()`, on all cores. Returns the dates of the lines that were read, and
// the lines that were refused, both in order.
pub fn parse_lines(text: Str) -> (List<Date>, List<Refusal>) {
  claim are_read_from(text.lines().map(line => line.bytes), result.0, result.1)
  claim result.0.size + result.1.size == text.lines().size

  proof lines_drop_the_mark(text)
  proof each_line_has_one_outcome(text.trim_prefix("\u{feff}").bytes.line_list(), 0)
  parse_in_pieces(text.trim_prefix("\u{feff}"), piece_size)
}

spec fn are_read_from(lines: [[u8]], dates: [Date], refusals: [Refusal]) -> Bool {
  dates == dates_on(lines)
    and refusals.map(refusal => (refusal.line, refusal.problem)) == problems_on(lines, 0)
}

spec fn dates_on(lines: [[u8]]) -> [Date] {
  last = lines.last() else return []
  earlier = dates_on(lines[..lines.size - 1])
  if outcome_of(last) is :read(date) { earlier + [date] } else { earlier }
}

// Each problem comes with its line's number, counting from `first`.
spec fn problems_on(lines: [[u8]], first: Int) -> [(Int, Unreadable)] {
  last = lines.last() else return []
  earlier = problems_on(lines[..lines.size - 1], first)
  if outcome_of(last) is :refused(problem) {
    earlier + [(first + lines.size - 1, problem)]
  } else {
    earlier
  }
}

spec type Outcome = read(Date) | refused(Unreadable)

spec fn outcome_of(line: [u8]) -> Outcome {
  opaque

  // Only a proof's text can be this long.
  if line.size > Size.max_items() { return :refused(:unexpected(0)) }
  :read(parse_bytes(line) catch problem { return :refused(problem) })
}

fn parse_in_pieces(text: [u8], size: Size) -> (List<Date>, List<Refusal>) {
  claim are_read_from(text.line_list(), result.0, result.1)

  var dates = List<Date>(), refusals = List<Refusal>()
  pieces = pieces_of(text, size)
  spec var done = 0
  for round in pieces.chunks(pieces_in_round) {
    // The first `done` pieces have their results, and the rounds to come have all the others.
    invariant 0 <= done <= pieces.size
      and _rest.remaining().flat_map(later => later) == pieces[done..]

    // Those results are right.
    invariant are_read_from(lines_in(pieces[..done]), dates, refusals)

    prove round.size <= pieces.size - done and round == pieces[done..done + round.size]
    for at, (new_dates, new_refusals) in parallel.map(round, piece => parse_piece(piece)) {
      invariant are_read_from(lines_in(pieces[..done + at]), dates, refusals)

      spec earlier = refusals
      first_line = dates.size + refusals.size
      proof piece_comes_next(pieces, done + at, dates, refusals, new_refusals)
      dates.extend(new_dates)
      for added, (line, problem) in new_refusals {
        invariant refusals.map(refusal => (refusal.line, refusal.problem))
          == earlier.map(refusal => (refusal.line, refusal.problem))
            + renumbered(new_refusals[..added], first_line)

        refusals.push(Refusal { line: first_line + line, problem })
      }
    }

    spec done += round.size
  }

  (dates, refusals)
}

// Each piece ends with a line, and is longer than `size` unless it's the last.
fn pieces_of(text: [u8], size: Size) -> List<[u8]> {
  claim lines_in(result) == text.line_list()

  var pieces = List<[u8]>(), rest = text
  while not rest.is_empty() {
    invariant lines_in(pieces) + rest.line_list() == text.line_list()

    end = if rest.size <= size {
      rest.size
    } else {
      min(size + rest[size..].find_or_end('\n') + 1, rest.size)
    }

    proof lines_split_after_a_break(rest, end)
    pieces.push(rest[..end])
    rest = rest[end..]
  }

  pieces
}

simd fn parse_piece(text: [u8]) -> (List<Date>, List<(Size, Unreadable)>) {
  claim result.0 == dates_on(text.line_list())
  claim renumbered(result.1, 0) == problems_on(text.line_list(), 0)

  var dates = List<Date>(), refusals = List<(Size, Unreadable)>(), rest = text
  dates.reserve(text.count(byte => byte == '\n') + 1)
  spec var done: [[u8]] = []
  while not rest.is_empty() {
    invariant done + rest.line_list() == text.line_list()
      and dates.size + refusals.size == done.size
    invariant dates == dates_on(done) and renumbered(refusals, 0) == problems_on(done, 0)

    (ended, after) = rest.cut('\n')
    line = if after is none { ended } else { ended.strip_suffix("\r") else ended }
    rest = after else rest[..0]
    proof unfold outcome_of(line)
    spec done = done + [line]
    dates.push(parse_bytes(line) catch problem {
      refusals.push((dates.size + refusals.size, problem))
      continue
    })
  }

  (dates, refusals)
}

// Appends each date's text and a newline. It's much faster than calling `text` for each, above all
// for sorted dates, since a run of equal ones is only worded once.
pub fn add_lines(edit out: Text, dates: [Date]) {
  claim out == old out + listing(dates)

  var line = "", at: Size = 0
  while at < dates.size {
    // Each run starts where the last one's lines stopped.
    invariant at <= dates.size and out == old out + listing(dates[..at])

    date = dates[at]
    var end = at + 1
    while end < dates.size and dates[end] == date { end += 1 }

    line.clear()
    writer.write_date(edit line, date.start(), date.end())
    line.add("\n")
    proof equal_dates_repeat_their_line(dates, at, end, line)
    add_repeated(edit out, line, end - at)
    at = end
  }
}

spec fn listing(dates: [Date]) -> [u8] { dates.flat_map(date => date.standard_text() + "\n") }

inline fn add_repeated(edit out: Text, line: Str, times: Size) {
  claim out == old out + line.bytes.repeat(times)

  // Copying a batch of lines takes little longer than copying one.
  batch_size = 32
  if times >= batch_size {
    batch = line.repeat(batch_size)
    for added in 0..times / batch_size {
      invariant out == old out + line.bytes.repeat(added * batch_size)

      proof repeats_add_up(line, added * batch_size, batch_size)
      out.add(batch)
    }
  }

  spec in_batches = times / batch_size * batch_size
  for added in 0..times % batch_size {
    invariant out == old out + line.bytes.repeat(in_batches + added)

    out.add(line)
  }
}
