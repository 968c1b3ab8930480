import circa { Certainty, Period }

fn main() {
  catalog = """
    early 1700s
    the 20s
    before 1850
    c. 1920 (?)
    """

  (dates, refusals) = circa.parse_lines(catalog)
  for refusal in refusals {
    Console.print("Line {refusal.line} is refused: {refusal.problem}.")
  }

  // A refused line has no date, so work out which line each date came from.
  refused_lines = Set.of(refusals.map(refusal => refusal.line))
  var line_of = List<Int>()
  for line in 0..dates.size + refusals.size {
    if not refused_lines.has(line) { line_of.push(line) }
  }

  period = Period.parse("18th century")
  for certainty in Certainty.all {
    for at in circa.find(dates, period, certainty) {
      Console.print("Line {line_of[at]}, {dates[at]}, is {certainty} in the 18th century.")
    }
  }
}
