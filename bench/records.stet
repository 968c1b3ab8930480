// Makes up the records of a museum catalog, and the searches that its users run.
import circa { Certainty, Date, Period }
import random { Rng }

const months = [
  "January", "February", "March", "April", "May", "June", "July", "August", "September", "October",
  "November", "December",
]

const thirds = ["early ", "mid ", "mid-", "late "]
const refused = ["Ming dynasty", "the 20s", "1901-05", "1850 or so", "1860-1850", "", "Edo"]

pub data Search { period: Period, certainty: Certainty }

// Returns a phrase on each line, as a database exports a column.
pub fn random_phrases(count: Int) -> Text {
  var rng = random.new(1), phrases = ""
  for _ in 0..count { phrases.add("{random_phrase(edit rng)}\n") }
  phrases
}

// Half of the searches are certain, and a fifth are open at one end.
pub fn random_searches(count: Int) -> List<Search> {
  var rng = random.new(2)
  List.filled_by(count, at => {
    first = random_year(edit rng)
    last = first + [0, 0, 4, 9, 9, 24, 49, 99, 99, 199, 399][rng.below(11)]
    phrase = match rng.below(10) {
      0 => "before {year_name(first)}"
      1 => "after {year_name(first)}"
      else => "not before {year_name(first)} and not after {year_name(last)}"
    }

    Search {
      period: Period.parse(phrase) catch _ { panic("{phrase}") },
      certainty: Certainty.all[at % 2],
    }
  })
}

// Returns a second record for each date. About a tenth of them conflict with it.
pub fn second_opinions(dates: [Date]) -> List<Date> {
  var rng = random.new(3)
  dates.map(date => {
    year = date.earliest()?.day.year else date.latest()?.day.year else 1800
    phrase = match rng.below(10) {
      0 if date.earliest() is not none => "before {year_name(year - 10)}"
      0 => "after {year_name(year + 10)}"
      1..=4 => "about {year_name(year)}"
      5..=7 => "{year_name(year - rng.below(20))} to {year_name(year + rng.below(40))}"
      else => year_name(year)
    }

    Date.parse(phrase) catch _ { panic("{phrase}") }
  })
}

fn pick(edit rng: Rng, choices: [Str]) -> Text { choices[rng.below(choices.size)] }

fn random_year(edit rng: Rng) -> Int {
  match rng.below(100) {
    0..=9 => -1 - rng.below(3000)
    10..=17 => 1 + rng.below(1499)
    18..=19 => 2001 + rng.below(25)
    else => 1500 + rng.below(501)
  }
}

fn year_name(year: Int) -> Text {
  if year < 0 { "{-year} BC" } else if year < 1000 { "AD {max(year, 1)}" } else { "{year}" }
}

fn ordinal(number: Int) -> Text {
  is_regular = number / 10 == 1 or number % 10 > 3
  "{number}{if is_regular { "th" } else { ["th", "st", "nd", "rd"][number % 10] }}"
}

fn random_phrase(edit rng: Rng) -> Text {
  year = random_year(edit rng)
  match rng.below(100) {
    0..=29 => year_name(year)
    30..=42 => "{pick(edit rng, ["ca. ", "ca. ", "c. ", "about "])}{year_name(year)}"
    43..=49 =>
      "{pick(edit rng, ["", "", "ca. "])}{year_name(year)}{pick(edit rng, ["?", "?", " (?)"])}"
    50..=69 => random_range(edit rng, year)
    70..=84 => random_block(edit rng, year)
    85..=89 => random_day_or_month(edit rng, year)
    90..=94 => "{pick(edit rng, ["before", "after"])} {year_name(year)}"
    95..=97 => pick(edit rng, ["undated", "n.d.", "unknown"])
    else => pick(edit rng, refused)
  }
}

fn random_range(edit rng: Rng, year: Int) -> Text {
  dash = pick(edit rng, ["–", "–", "-", "-", " to "])
  century = year.abs() / 100 + 1
  if rng.below(5) == 0 {
    if year < 0 {
      return "late {ordinal(century + 1)}{dash}early {ordinal(century)} century BC"
    }

    return "late {ordinal(century)}{dash}early {ordinal(century + 1)} century"
  }

  start = "{pick(edit rng, ["", "", "", "ca. "])}"
  length = 1 + rng.below(30)
  if year < 0 { return "{start}{length - year}{dash}{-year} BC" }
  last = year + length
  can_shorten = year >= 100 and last / 100 == year / 100 and last % 100 > 12
  "{start}{year_name(year)}{dash}{if can_shorten and rng.below(2) == 0 { last % 100 } else { last }}"
}

fn random_block(edit rng: Rng, year: Int) -> Text {
  third = if rng.below(2) == 0 { pick(edit rng, thirds) } else { "" }
  era = if year < 0 { " BC" } else { "" }
  if year.abs() >= 100 and rng.below(2) == 0 { return "{third}{year.abs() / 10}0s{era}" }
  "{third}{ordinal(year.abs() / 100 + 1)} century{era}"
}

fn random_day_or_month(edit rng: Rng, year: Int) -> Text {
  (month, day) = (rng.below(12), 1 + rng.below(28))
  match rng.below(5) {
    0 if year >= 1000 => "{year}-{(month + 1).zero_pad(2)}-{day.zero_pad(2)}"
    0..=1 => "{day} {months[month]} {year_name(year)}"
    2 => "{months[month]} {day}, {year_name(year)}"
    else => "{months[month]} {year_name(year)}"
  }
}
