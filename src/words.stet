// The layout of a date's 64-bit word:
//
//   bits 63-39  the earliest day, less 2^24, as a signed number
//   bits 38-14  the latest day
//   bits 13-7   the tag of the start
//   bits  6-0   the tag of the end
//
// So words sort by their earliest day and then their latest, as ordinary signed integers, which any
// database can index. From its top bit down, a tag has "?", "about", "before" or "after", and four
// bits of precision. An open end has the first or last possible day, so it needs no special case
// in a comparison.
import ./bounds { Bound, Precision, Qualifiers, Side, Term }
import ./calendar { DayNumber, day_bits, last_day }

must not panic

const tag_bits = 7
const tag_mask = (1 << tag_bits) - 1
const latest_shift = 2 * tag_bits
const earliest_shift = latest_shift + day_bits
const earliest_bias = 1 << (day_bits - 1)
const latest_mask = last_day << latest_shift

const precision_mask = 0b000_1111
const exclusive_bit = 0b001_0000
const approximate_bit = 0b010_0000
const doubted_bit = 0b100_0000
const open_tag = precision_mask

type Tag = Int where 0 <= it <= tag_mask

// Half of a word.
pub data End { day: DayNumber, tag: Tag }

pub fn pack(start: End, end: End) -> Int {
  claim start_of(result) == start and end_of(result) == end

  ((start.day - earliest_bias) << earliest_shift)
    + (end.day << latest_shift)
    + (start.tag << tag_bits)
    + end.tag
}

pub fn start_of(word: Int) -> End {
  End { day: (word >> earliest_shift) + earliest_bias, tag: (word >> tag_bits) & tag_mask }
}

pub fn end_of(word: Int) -> End {
  End { day: (word >> latest_shift) & last_day, tag: word & tag_mask }
}

pub fn End.open(side: Side) -> End {
  End { day: if side is :start { 0 } else { last_day }, tag: open_tag }
}

// With no term, the end is open.
pub fn End.of_term(term: Term?, side: Side) -> End {
  claim result.is_valid(side) and result.term(side) == term

  said = term else return End.open(side)
  proof bounds.term_is_recovered(said, side)
  End.of_bound(said.bound(side))
}

fn End.of_bound(bound: Bound) -> End {
  claim result.bound() == bound

  tag = Int(bound.precision)
    + exclusive_bit * Int(bound.qualifiers.is_exclusive)
    + approximate_bit * Int(bound.qualifiers.is_approximate)
    + doubted_bit * Int(bound.qualifiers.is_doubted)
  End { day: bound.day, tag }
}

pub fn End.is_doubted(self) -> Bool { @tag & doubted_bit != 0 }

// Returns none for an open end.
pub fn End.bound(self) -> Bound? {
  qualifiers = Qualifiers {
    is_exclusive: @tag & exclusive_bit != 0,
    is_approximate: @tag & approximate_bit != 0,
    is_doubted: @is_doubted(),
  }

  Bound { day: @day, precision: try Precision.all.get(@tag & precision_mask), qualifiers }
}

// Returns none for an open end.
pub fn End.term(self, side: Side) -> Term? { (try @bound()).term(side) }

// Whether some phrase gives this end. Most patterns of bits don't.
pub fn End.is_valid(self, side: Side) -> Bool { self == End.open(side) or @term(side) is not none }

// Returns the end that rules out more days. Between two on the same day, the less vague is the
// better evidence: it has no "?", or else no "about", or no "before" or "after", or a finer unit.
pub fn tighter(a: End, b: End, side: Side) -> End {
  if a.day == b.day {
    return if a.vagueness() <= b.vagueness() { a } else { b }
  }

  if (a.day > b.day) == (side is :start) { a } else { b }
}

// The tag, with its precision's rank in place of its number.
pub fn End.vagueness(self) -> Int {
  number = @tag & precision_mask
  precision = Precision.all.get(number) else return @tag
  @tag - number + precision.rank
}

// These two are a search's inner loop. What depends only on first and last is hoisted out of it,
// which leaves masks and comparisons. They use & because `and` would branch.
pub inline fn overlaps(word: Int, first: DayNumber, last: DayNumber) -> Bool {
  claim result == (start_of(word).day <= last and first <= end_of(word).day)

  largest_word = pack(End { day: last, tag: tag_mask }, End { day: last_day, tag: tag_mask })
  (word <= largest_word) & (word & latest_mask >= first << latest_shift)
}

pub inline fn is_firmly_within(word: Int, first: DayNumber, last: DayNumber) -> Bool {
  spec start = start_of(word)
  spec end = end_of(word)
  claim result
    == (first <= start.day
      and end.day <= last
      and (first == 0 or not start.is_doubted())
      and (last == last_day or not end.is_doubted()))

  smallest_word = pack(End { day: first, tag: 0 }, End { day: 0, tag: 0 })

  // A doubt doesn't matter on a side where there's no limit to stay within.
  doubts = (doubted_bit << tag_bits) * Int(first > 0) + doubted_bit * Int(last < last_day)
  (word >= smallest_word) & (word & latest_mask <= last << latest_shift) & (word & doubts == 0)
}

// Every bit of a word is in one of its ends.
pub proof fn word_is_recovered(word: Int) { claim pack(start_of(word), end_of(word)) == word }

// An end is valid if it has the bound of any term.
pub proof fn bound_of_term_is_valid(end: End, term: Term, side: Side) {
  require end.bound() == term.bound(side)

  claim end.is_valid(side)

  bounds.term_is_recovered(term, side)
}

pub proof fn tag_is_precision_and_qualifiers(a: End, b: End) {
  claim if a.bound() is some(first) and b.bound() is some(second) {
    (a.tag == b.tag)
      == (first.precision == second.precision and first.qualifiers == second.qualifiers)
  }
}

// No two valid ends have the same term.
pub proof fn end_is_recovered(end: End, side: Side) {
  require end.is_valid(side)

  claim End.of_term(end.term(side), side) == end
}

pub proof fn end_has_its_bound(term: Term, side: Side) {
  claim End.of_term(term, side).bound() == term.bound(side)
}
