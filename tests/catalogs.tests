// A whole catalog is read just as its single dates are.
import circa { Date, Period, Refusal }

test "periods and whole catalogs take the same wordings" {
  phrases = ["[No date].", "2nd half 19th century", "probably pre-1850", "1851–7", "by\u{a0}1850."]
  dates = phrases.map(phrase => Date.parse(phrase))
  expect phrases.map(phrase => Period.parse(phrase)) == dates.map(date => date.period())
  expect circa.parse_lines(phrases.join("\r\n") + "\n[Ming]")
    == (dates, [Refusal { line: 5, problem: :unexpected(1) }])
}

test "a whole catalog can have years with hyphens" {
  dates = ["1850s", "19th century?", "1850s"].map(text => Date.parse(text))
  expect circa.parse_lines("185-\r\n[18--?]\n18-\n185-")
    == (dates, [Refusal { line: 2, problem: :unexpected(3) }])
}

test "a whole catalog refuses the wordings that a single date does" {
  (dates, refusals) = circa.parse_lines("1850\nAD 800-\nC2 AD\n185-\nAD 14 August 19")
  expect dates.map(date => date.text()) == ["1850", "1850s"]
  expect refusals.map(refusal => refusal.line) == [1, 2, 4]
}
