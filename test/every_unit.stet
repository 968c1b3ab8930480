// Spells out every unit in the calendar, with no help from the package, and checks that each one
// prints exactly as it was written. So it parses back to its word, and has gained no precision.
import circa { Date }

const months =
  "January February March April May June July August September October November December"

const parts = ["", "early ", "mid ", "late "]
const limits = ["", "before ", "after ", "not before ", "not after "]

data Mismatch { written: Text, printed: Text }

fn check(written: Str) {
  printed = Date.parse(written).text() catch problem { "{problem}" }
  if printed != written { fail Mismatch { written, printed } }
}

fn check_with_qualifiers(name: Str) {
  for limit in limits {
    for about in ["", "about "] {
      for doubt in ["", "?"] { check("{limit}{about}{name}{doubt}") }
    }
  }
}

fn check_block(name: Str) {
  for part in parts { check_with_qualifiers("{part}{name}") }
}

fn year_name(year: Int, suffix: Str) -> Text {
  if year < 0 { return "{-year}{suffix} BC" }
  if year < 1000 { "AD {year}{suffix}" } else { "{year}{suffix}" }
}

fn counted_name(year: Int, length: Int, noun: Str) -> Text {
  number = year.abs() / length + 1
  suffix = if number / 10 % 10 == 1 or number % 10 > 3 {
    "th"
  } else {
    ["th", "st", "nd", "rd"][number % 10]
  }

  era = if year < 0 { " BC" } else if year < 1000 { " AD" } else { "" }
  "{number}{suffix} {noun}{era}"
}

fn check_months_and_days(year: Int) {
  is_leap = if year > 0 { year % 4 == 0 } else { -year % 4 == 1 }
  lengths = [31, 28 + Int(is_leap), 31, 30, 31, 30, 31, 31, 30, 31, 30, 31]

  // Qualifying all 33 million days would take minutes.
  qualifies_days = -100 <= year <= 2100 or year is -79_999 | 9999
  for index, month in months.words().list() {
    name = "{month} {year_name(year, "")}"
    check_with_qualifiers(name)
    for day in 1..=lengths[index] {
      if qualifies_days { check_with_qualifiers("{day} {name}") } else { check("{day} {name}") }
    }
  }
}

fn main() {
  for year in -79_999..=9999 {
    if year == 0 { continue }
    check_months_and_days(year)
    check_block(year_name(year, ""))
    if year % 10 == 0 and (year % 100 != 0 or year >= 2000) { check_block(year_name(year, "s")) }
    if year.abs() % 100 == 1 { check_block(counted_name(year, 100, "century")) }
    if year.abs() % 1000 == 1 { check_block(counted_name(year, 1000, "millennium")) }
  }
}
