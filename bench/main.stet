// Times a union catalog of ten million records, from parsing it to printing it. To time another
// size, pass the number of records. Each step prints a checksum, so that builds can be compared.
import circa { Date }
import ./records { Phrases }

const search_count = 400

fn timed(label: Str, work: fn() -> Int) -> Duration {
  start = Clock.monotonic()
  checksum = work()
  elapsed = Clock.monotonic() - start
  report(label, elapsed, "({checksum})")
  elapsed
}

fn report(label: Str, elapsed: Duration, note: Str) {
  milliseconds = (elapsed.float_seconds() * 1000.0).to_fixed(3)
  Console.print("{label.pad_end(16)} {milliseconds.pad_start(10)} ms  {note}")
}

fn parse_all(take phrases: Phrases) -> List<Date> {
  var dates = List<Date>()
  dates.reserve(phrases.size())
  for at in 0..phrases.size() {
    dates.push(Date.parse(phrases.get(at)) catch _ { continue })
  }

  dates
}

fn store(take dates: List<Date>) -> List<u8> {
  var stored = List<u8>()
  stored.put_le64s(dates, date => u64.wrap(date.word))
  stored
}

fn load(take stored: List<u8>) -> List<Date> {
  stored.load_le64s(word => Date.from_word(Int.wrap(word)) else panic("a stored word is a date"))
}

// Returns the number of conflicts.
fn combine_all(edit dates: [Date], seconds: [Date]) -> Int {
  var conflicts = 0
  for at, second in seconds {
    dates[at] = dates[at].combine(second) catch _ {
      conflicts += 1
      continue
    }
  }

  conflicts
}

// Prints a page at a time.
fn print_all(dates: [Date], add_lines: fn(edit Text, [Date])) -> Int {
  var page = "", total = 0
  for part in dates.chunks(4096) {
    page.clear()
    add_lines(edit page, part)
    total += page.size + Int(page.bytes[page.size / 2])
  }

  total
}

fn add_each_text(edit page: Text, dates: [Date]) {
  for date in dates { page.add("{date}\n") }
}

fn checksum(dates: [Date]) -> Int {
  var sum = 0
  for at in 0..dates.size by 997 { sum = sum *% 31 +% dates[at].word }
  sum
}

fn main() {
  size = Env.args().first()?.to_int() else 10_000_000
  var phrases = records.random_phrases(size), dates = List<Date>()
  searches = records.random_searches(search_count)
  var total = timed("parse", () => {
    dates = parse_all(replace(edit phrases, Phrases {}))
    checksum(dates)
  })

  total += timed("store and load", () => {
    dates = load(store(dates.take()))
    checksum(dates)
  })

  seconds = records.second_opinions(dates[..dates.size / 10])
  total += timed("combine", () => combine_all(edit dates, seconds))
  total += timed("count", () => searches[..search_count / 2].sum(search => {
    circa.count(dates, search.period, search.certainty)
  }))

  total += timed("find", () => searches[search_count / 2..].sum(search => {
    found = circa.find(dates, search.period, search.certainty)
    found.size + (found.get(found.size / 2) else 0)
  }))

  total += timed("sort", () => {
    circa.sort(edit dates)
    checksum(dates)
  })

  total += timed("print", () => print_all(dates, circa.add_lines))
  report("total", total, "")

  // The same work, for a caller that doesn't use the calls that are made for it.
  _ = timed("print by text", () => print_all(dates, add_each_text))
}
