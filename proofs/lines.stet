// Shows that cutting a catalog into pieces, or printing it in runs, loses and repeats nothing.

part of circa

spec fn lines_in(pieces: [[u8]]) -> [[u8]] { pieces.flat_map(piece => piece.line_list()) }

spec fn renumbered(problems: [(Size, Unreadable)], first: Int) -> [(Int, Unreadable)] {
  problems.map(problem => (first + problem.0, problem.1))
}

proof fn lines_drop_the_mark(text: Str) {
  claim text.lines().map(line => line.bytes) == text.trim_prefix("\u{feff}").bytes.line_list()

  if text.starts_with("\u{feff}") { unfold text.bytes[3..].line_list() }
}

proof fn lines_split_after_a_break(text: [u8], end: Int) {
  require 0 <= end <= text.size, end == 0 or end == text.size or text[end - 1] == '\n'
  decreases text.size

  claim text.line_list() == text[..end].line_list() + text[end..].line_list()

  if 0 < end < text.size {
    next = text.find_or_end('\n') + 1
    lines_split_after_a_break(text[next..], end - next)
  }
}

proof fn each_line_has_one_outcome(lines: [[u8]], first: Int) {
  claim dates_on(lines).size + problems_on(lines, first).size == lines.size
}

proof fn outcomes_join(lines: [[u8]], more: [[u8]]) {
  claim dates_on(lines + more) == dates_on(lines) + dates_on(more)
  claim problems_on(lines + more, 0) == problems_on(lines, 0) + problems_on(more, lines.size)

  if more.size > 0 { outcomes_join(lines, more[..more.size - 1]) }
}

proof fn problems_are_renumbered(lines: [[u8]], first: Int) {
  claim problems_on(lines, first)
    == problems_on(lines, 0).map(problem => (first + problem.0, problem.1))
}

proof fn piece_comes_next(
  pieces: [[u8]],
  at: Int,
  dates: [Date],
  refusals: [Refusal],
  problems: [(Size, Unreadable)],
) {
  require 0 <= at < pieces.size, are_read_from(lines_in(pieces[..at]), dates, refusals)
  require renumbered(problems, 0) == problems_on(pieces[at].line_list(), 0)

  claim dates_on(lines_in(pieces[..at + 1])) == dates + dates_on(pieces[at].line_list())
  claim problems_on(lines_in(pieces[..at + 1]), 0)
    == problems_on(lines_in(pieces[..at]), 0) + renumbered(problems, dates.size + refusals.size)

  (earlier, lines) = (lines_in(pieces[..at]), pieces[at].line_list())
  prove lines_in(pieces[..at + 1]) == earlier + lines
  outcomes_join(earlier, lines)
  each_line_has_one_outcome(earlier, 0)
  problems_are_renumbered(lines, earlier.size)
}

proof fn repeats_add_up(line: [u8], times: Int, more: Int) {
  require times >= 0, more >= 0

  claim line.repeat(times + more) == line.repeat(times) + line.repeat(more)
  claim line.repeat(1) == line
}

proof fn equal_dates_repeat_their_line(dates: [Date], start: Int, end: Int, line: [u8]) {
  require 0 <= start <= end <= dates.size, start < dates.size
  require line == dates[start].standard_text() + "\n",
    every at in start..end { dates[at] == dates[start] }

  claim listing(dates[..end]) == listing(dates[..start]) + line.repeat(end - start)

  if start < end {
    equal_dates_repeat_their_line(dates, start, end - 1, line)
    prove dates[..end] == dates[..end - 1] + [dates[start]]
  }
}
