// Spells out every unit in the calendar, with no help from the package, and checks that each one
// prints exactly as it was written. So it parses back to its word, and has gained no precision.
// It also checks that none of their words has changed, since catalogs store them.
import circa { Date }
import parallel

// The sum of a hash of each word. tests/stored_words.tests helps to find which ones have changed.
const stored_digest: u64 = 0xee1_dbe9_94bf_6052

// The same for the halves and quarters. It was worked out apart from the package.
const halves_and_quarters_digest: u64 = 0x1c5e_e292_7414_2d0c

// And for "100-" to "190-", which was too.
const first_decades_digest: u64 = 0x31d0_946b_0ea0_51bf

const months =
  "January February March April May June July August September October November December"

const parts = ["", "early ", "mid ", "late "]
const halves = ["first half", "second half"]
const quarters = ["first quarter", "second quarter", "third quarter", "fourth quarter"]
const limits = ["", "before ", "after ", "not before ", "not after "]

data Mismatch { written: Text, printed: Text }
data ChangedWords { digest: u64 }

fn check(written: Str, edit digest: u64) {
  date = Date.parse(written) catch problem { fail Mismatch { written, printed: "{problem}" } }
  printed = date.text()
  if printed != written { fail Mismatch { written, printed } }

  // The phrase is hashed too, so that two phrases can't swap their words.
  var hash = u64.wrap(date.word)
  for byte in written.bytes {
    hash = (hash.rotate_left(29) ^ u64(byte)) *% 0x9e37_79b9_7f4a_7c15
  }

  digest +%= hash
}

fn check_with_qualifiers(name: Str, edit digest: u64) {
  for limit in limits {
    for about in ["", "about "] {
      for doubt in ["", "?"] { check("{limit}{about}{name}{doubt}", edit digest) }
    }
  }
}

fn check_block(name: Str, edit digest: u64) {
  for part in parts { check_with_qualifiers("{part}{name}", edit digest) }
}

fn year_name(year: Int, suffix: Str) -> Text {
  if year < 0 { return "{-year}{suffix} BC" }
  if year < 1000 { "AD {year}{suffix}" } else { "{year}{suffix}" }
}

fn counted_name(year: Int, length: Int, noun: Str) -> Text {
  number = year.abs() / length + 1
  suffix = if number / 10 % 10 == 1 or number % 10 > 3 {
    "th"
  } else {
    ["th", "st", "nd", "rd"][number % 10]
  }

  era = if year < 0 { " BC" } else if year < 1000 { " AD" } else { "" }
  "{number}{suffix} {noun}{era}"
}

fn check_months_and_days(year: Int, edit digest: u64) {
  is_leap = if year > 0 { year % 4 == 0 } else { -year % 4 == 1 }
  lengths = [31, 28 + Int(is_leap), 31, 30, 31, 30, 31, 31, 30, 31, 30, 31]

  // Qualifying all 33 million days would take minutes.
  qualifies_days = -100 <= year <= 2100 or year is -79_999 | 9999
  for index, month in months.words().list() {
    name = "{month} {year_name(year, "")}"
    check_with_qualifiers(name, edit digest)
    for day in 1..=lengths[index] {
      if qualifies_days {
        check_with_qualifiers("{day} {name}", edit digest)
      } else {
        check("{day} {name}", edit digest)
      }
    }
  }
}

// Returns the year's share of the digest.
fn check_year(year: Int) -> u64 {
  var digest = u64(0)
  if year == 0 { return digest }
  check_months_and_days(year, edit digest)
  check_block(year_name(year, ""), edit digest)
  is_decade = year % 10 == 0 and (year % 100 != 0 or year >= 2000)
  if is_decade { check_block(year_name(year, "s"), edit digest) }
  if year.abs() % 100 == 1 { check_block(counted_name(year, 100, "century"), edit digest) }
  if year.abs() % 1000 == 1 {
    check_block(counted_name(year, 1000, "millennium"), edit digest)
  }

  digest
}

fn check_halves_and_quarters(first_year: Int, last_year: Int) {
  var digest = u64(0)
  for year in first_year..=last_year {
    if year.abs() % 100 != 1 { continue }
    century = counted_name(year, 100, "century")
    for part in halves {
      check_with_qualifiers("{part} of the {century}", edit digest)
    }

    for part in quarters {
      check_with_qualifiers("{part} of the {century}", edit digest)
    }

    if year.abs() % 1000 != 1 { continue }
    millennium = counted_name(year, 1000, "millennium")
    for part in halves {
      check_with_qualifiers("{part} of the {millennium}", edit digest)
    }
  }

  if digest != halves_and_quarters_digest { fail ChangedWords { digest } }
}

fn check_first_decades() {
  var digest = u64(0)
  for hundreds in 10..20 { check_block("{hundreds}0-", edit digest) }
  if digest != first_decades_digest { fail ChangedWords { digest } }
}

fn main() {
  (first_year, last_year) = (-79_999, 9999)
  shares = parallel.filled_by(last_year - first_year + 1, index => check_year(first_year + index))
  var digest = u64(0)
  for share in shares { digest +%= share }
  if digest != stored_digest { fail ChangedWords { digest } }
  check_halves_and_quarters(first_year, last_year)
  check_first_decades()
}
