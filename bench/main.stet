// Times a union catalog of ten million records, from parsing it to printing it. Each step prints a
// checksum, so that builds can be compared.
//
//   main [RECORDS] [singly]
//
// With "singly", it does without parse_lines, sort and add_lines.
import circa { Date }
import ./records

const search_count = 400

fn timed(label: Str, work: fn() -> Int) -> Duration {
  start = Clock.monotonic()
  checksum = work()
  elapsed = Clock.monotonic() - start
  report(label, elapsed, "({checksum})")
  elapsed
}

fn report(label: Str, elapsed: Duration, note: Str) {
  milliseconds = (elapsed.float_seconds() * 1000.0).to_fixed(3)
  Console.print("{label.pad_end(16)} {milliseconds.pad_start(10)} ms  {note}")
}

fn parse_all(take phrases: Text, is_single: Bool) -> List<Date> {
  if not is_single { return circa.parse_lines(phrases).0 }
  var dates = List<Date>()
  for phrase in phrases.split('\n') {
    dates.push(Date.parse(phrase) catch _ { continue })
  }

  dates
}

fn store(take dates: List<Date>) -> List<u8> {
  var stored = List<u8>()
  stored.put_le64s(dates, date => u64.wrap(date.word))
  stored
}

fn load(take stored: List<u8>) -> List<Date> {
  stored.load_le64s(word => Date.from_word(Int.wrap(word)) else panic("a stored word is a date"))
}

// Returns the number of conflicts.
fn combine_all(edit dates: [Date], seconds: [Date]) -> Int {
  var conflicts = 0
  for at, second in seconds {
    dates[at] = dates[at].combine(second) catch _ {
      conflicts += 1
      continue
    }
  }

  conflicts
}

fn sort_all(edit dates: List<Date>, is_single: Bool) {
  if is_single { dates.sort_by_int(date => date.word) } else { circa.sort(edit dates) }
}

// Prints a page at a time.
fn print_all(dates: [Date], is_single: Bool) -> Int {
  var page = "", total = 0
  for part in dates.chunks(4096) {
    page.clear()
    if is_single {
      for date in part { page.add("{date}\n") }
    } else {
      circa.add_lines(edit page, part)
    }

    total += page.size + Int(page.bytes[page.size / 2])
  }

  total
}

fn checksum(dates: [Date]) -> Int {
  var sum = 0
  for at in 0..dates.size by 997 { sum = sum *% 31 +% dates[at].word }
  sum
}

fn main() {
  size = Env.args().first()?.to_int() else 10_000_000
  is_single = Env.args().any(arg => arg == "singly")
  var phrases = records.random_phrases(size), dates = List<Date>()
  searches = records.random_searches(search_count)
  var total = timed("parse", () => {
    dates = parse_all(replace(edit phrases, ""), is_single)
    checksum(dates)
  })

  total += timed("store and load", () => {
    dates = load(store(dates.take()))
    checksum(dates)
  })

  seconds = records.second_opinions(dates[..dates.size / 10])
  total += timed("combine", () => combine_all(edit dates, seconds))
  total += timed("count", () => searches[..search_count / 2].sum(search => {
    circa.count(dates, search.period, search.certainty)
  }))

  total += timed("find", () => searches[search_count / 2..].sum(search => {
    found = circa.find(dates, search.period, search.certainty)
    found.size + (found.get(found.size / 2) else 0)
  }))

  total += timed("sort", () => {
    sort_all(edit dates, is_single)
    checksum(dates)
  })

  total += timed("print", () => print_all(dates, is_single))
  report("total", total, "")
}
