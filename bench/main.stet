// Times each operation on a catalog of ten million dates.
import circa { Certainty, Date, Period }
import random

const catalog_size = 10_000_000

fn random_phrase(edit rng: random.Rng) -> Text {
  year = 1000 + rng.below(1000)
  match rng.below(8) {
    0 => "{year}"
    1 => "c. {year}"
    2 => "about {year}?"
    3 => "before {year}"
    4 => "early {year / 100}00s"
    5 => "{year / 10}0s"
    6 => "{year}-{year + rng.below(30)}"
    else => "{1 + rng.below(30)} June {year}"
  }
}

fn timed(label: Str, work: fn() -> Int fails circa.Unreadable) {
  start = Clock.monotonic()
  answer = work()
  elapsed = Clock.monotonic() - start
  Console.print("{label.pad_end(36)} {"{elapsed.ms()}".pad_start(5)} ms  ({answer})")
}

fn main() {
  var rng = random.new(1), dates = List<Date>()
  phrases = List.filled_by(100_000, _ => random_phrase(edit rng))
  timed("parse", () => {
    dates = List.filled_by(catalog_size, i => Date.parse(phrases[i % phrases.size]))
    dates.size
  })

  for query in ["1995", "18th century"] {
    period = Period.parse(query)
    for certainty in Certainty.all {
      timed("count {certainty} in {query}", () => circa.count(dates, period, certainty))
      timed("find {certainty} in {query}", () => circa.find(dates, period, certainty).size)
    }
  }

  timed("print", () => dates.sum(date => date.text().size))
  timed("check stored words", () => dates.count(date => Date.from_word(date.word) == date))
  timed("sort", () => {
    dates.sort_by_int(date => date.word)
    dates.size
  })
}
