// Parses and prints a whole catalog, with one date on each line.

part of circa

// A line that isn't a date. The first line is number 0.
pub data Refusal { line: Int, problem: Unreadable }

// Each core takes a piece of about this many bytes, and a round's dates stay in its cache.
const piece_size = 1 << 16
const pieces_in_round = 64

// Parses each of `text.lines()`, on all cores. Returns the dates of the lines that were read, and
// the lines that were refused, both in order.
pub fn parse_lines(text: Str) -> (List<Date>, List<Refusal>) {
  parse_in_pieces(text.trim_prefix("\u{feff}"), piece_size)
}

fn parse_in_pieces(text: [u8], size: Size) -> (List<Date>, List<Refusal>) {
  var dates = List<Date>(), refusals = List<Refusal>()
  for round in pieces_of(text, size).chunks(pieces_in_round) {
    for (new_dates, new_refusals) in parallel.map(round, piece => parse_piece(piece)) {
      first_line = dates.size + refusals.size
      dates.extend(new_dates)
      for (line, problem) in new_refusals {
        refusals.push(Refusal { line: first_line + line, problem })
      }
    }
  }

  (dates, refusals)
}

// Each piece ends with a line, and is longer than `size` unless it's the last.
fn pieces_of(text: [u8], size: Size) -> List<[u8]> {
  var pieces = List<[u8]>(), rest = text
  while not rest.is_empty() {
    end = if rest.size <= size {
      rest.size
    } else {
      min(size + rest[size..].find_or_end('\n') + 1, rest.size)
    }

    pieces.push(rest[..end])
    rest = rest[end..]
  }

  pieces
}

simd fn parse_piece(text: [u8]) -> (List<Date>, List<(Size, Unreadable)>) {
  var dates = List<Date>(), refusals = List<(Size, Unreadable)>(), rest = text
  dates.reserve(text.count(byte => byte == '\n') + 1)
  while not rest.is_empty() {
    (ended, after) = rest.cut('\n')
    line = if after is none { ended } else { ended.strip_suffix("\r") else ended }
    rest = after else rest[..0]
    dates.push(parse_bytes(line) catch problem {
      refusals.push((dates.size + refusals.size, problem))
      continue
    })
  }

  (dates, refusals)
}

// Appends each date's text and a newline. It's much faster than calling `text` for each, above all
// for sorted dates, since a run of equal ones is only worded once.
pub fn add_lines(edit out: Text, dates: [Date]) {
  var line = "", at: Size = 0
  while at < dates.size {
    date = dates[at]
    var end = at + 1
    while end < dates.size and dates[end] == date { end += 1 }
    line.clear()
    writer.write_date(edit line, date.start(), date.end())
    line.add("\n")
    add_repeated(edit out, line, end - at)
    at = end
  }
}

inline fn add_repeated(edit out: Text, line: Str, times: Size) {
  // Copying a batch of lines takes little longer than copying one.
  batch_size = 32
  if times >= batch_size {
    batch = line.repeat(batch_size)
    for _ in 0..times / batch_size { out.add(batch) }
  }

  for _ in 0..times % batch_size { out.add(line) }
}
