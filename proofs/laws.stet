// Rules that relate several calls.

part of circa

fn combined(a: Date?, b: Date?) -> Date? {
  (try a).combine(try b) catch _ { return none }
}

// Records can be merged in any order, and merging one twice changes nothing.
pub proof fn combining_ignores_order(a: Date, b: Date, c: Date) {
  claim combined(a, a) == a
  claim combined(a, b) == combined(b, a)
  claim combined(combined(a, b), c) == combined(a, combined(b, c))
}

pub proof fn words_sort_by_earliest_then_latest(a: Date, b: Date) {
  claim (a < b) == (a.word < b.word)
  claim if a.start().day < b.start().day { a < b }
  claim if a.start().day == b.start().day and a.end().day < b.end().day { a < b }
}
