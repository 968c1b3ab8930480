// Parses a common phrase with one table lookup, and no branch that depends on its words.
//
// A phrase's shape is its text without its case or the values of its digits, as in "ca. ####-##".
// Among the phrases of one shape, each end's day is a linear function of the digits. The tables
// have those functions, which are worked out from the reader's answers when the package is built.

part patterns, fitting, proofs/labels, proofs/steps, proofs/formulas

import ./bounds { Precision, Side, Term }
import ./calendar { Year, days_in_four_years, last_day }
import ./reader { Draft, Name, Outline }
import ./tokens { Token }
import ./units
import ./words { End }

must not panic

const shortest = 4
const longest_short = 16
const longest = 40

const slot_bits = 13
const quarter_bits = 27

type Weight = Int where -(1 << 50) < it < 1 << 50
type Constant = Int where -(1 << 60) < it < 1 << 60
type Shift = u8 where it < 32
type Tag = u8 where it < 128

// A phrase has up to two numbers, of up to four digits each. They're kept side by side in a u64,
// first as eight digits and then as four pairs of digits, so that they're all tested at once.
data Formula {
  digit_mask: u64 = 0,
  digit_limits: u64 = 0,   // Adding this carries a digit that's too large into its bit 4.
  pair_floors: u64 = 0,    // Adding this sets the top bit of a pair that's large enough.
  pair_ceilings: u64 = 0,  // Subtracting a pair from this leaves the top bit if it's small enough.

  // These give both days, in quarters of a day, with the start's bits above the end's.
  weights: [Weight; 4] = [0; 4],
  constant: Constant = 0,

  // A range with less than this between its ends is backwards, once its margins are taken off.
  least_span: u32 = 0,

  // Each number is among the four bytes at its offset, and the shift puts its last digit on top.
  offsets: [u8; 2] = [0; 2],
  shifts: [Shift; 2] = [0; 2],
  tags: [Tag; 2] = [0; 2],
}

// A text has the shape if it has the size, and the bits of `chunks` that are in `masks`.
data Shape<n> { chunks: [u64; n], masks: [u64; n], formula: Formula, size: u8, next: u16 }

// Shapes that share a slot are chained in rising order. Shape 0 matches nothing.
type Table<n> { slots: [u16; 1 << slot_bits], shapes: List<Shape<n>> }
  claim every shape in @shapes { shape.agrees_with_reader() }

const short_shapes: Table<2> = short_table()
const long_shapes: Table<5> = long_table()

// Returns none if the phrase isn't a short and common one, or isn't a date.
pub inline fn parse_short(text: [u8]) -> (End, End)? {
  claim if result is some((start, end)) { start.day <= end.day }
  claim result is none or result == read_ends(text)

  if not (shortest <= text.size <= longest_short) { return none }
  look_up(short_shapes, short_chunks(text), text)
}

// The same for the common phrases that are longer, and for a day such as "1850-06-12".
pub inline fn parse_long_or_iso(text: [u8]) -> (End, End)? {
  claim if result is some((start, end)) { start.day <= end.day }
  claim result is none or result == read_ends(text)

  if longest_short < text.size <= longest { return look_up(long_shapes, long_chunks(text), text) }
  day = try iso_day(text)
  (day, day)
}

// What the shortcuts stand in for.
pub fn read_ends(text: [u8]) -> (End, End)? {
  phrase = reader.read_phrase(text) catch _ { return none }
  (End.of_term(phrase.start, :start), End.of_term(phrase.end, :end))
}

// "1850-06-12" has no formula, since months differ in length.
fn iso_day(text: [u8]) -> End? {
  claim if result is some(end) { read_ends(text) == (end, end) }

  if text.size != 10 or text[4] != '-' or text[7] != '-' or text[0] == '0' { return none }
  year = try Year.of(try text[..4].parse_digits(10))
  (month, day) = (try text[5..7].parse_digits(10), try text[8..].parse_digits(10))
  number = try calendar.day_number(year, month, day)
  proof iso_day_is_read(text, year, month, day, number)
  End { day: number, tag: Int(Precision.day) }
}

// The chunks overlap, so that each size takes the same steps.
inline fn short_chunks(text: [u8]) -> [u64; 2] {
  require shortest <= text.size

  last = text.size - 4
  [
    u64(text.load_le32(0)) | u64(text.load_le32(min(4, last))) << 32,
    u64(text.load_le32(min(8, last))) | u64(text.load_le32(last)) << 32,
  ]
}

inline fn long_chunks(text: [u8]) -> [u64; 5] {
  require longest_short < text.size

  last = text.size - 8
  [
    text.load_le64(0),
    text.load_le64(8),
    text.load_le64(min(16, last)),
    text.load_le64(min(24, last)),
    text.load_le64(last),
  ]
}

// Bits 4 and 6 of a byte don't depend on its case or on which digit it is. They tell apart digits,
// punctuation and each half of the alphabet, which is enough for most shapes.
inline fn slot_of<n>(chunks: [u64; n], size: Size) -> Int {
  var hash = u64(size)
  for k in 0..n {
    hash = hash +% (chunks[k] & in_each_byte(0x50)).rotate_left(13 * k)
  }

  Int((hash *% 0x9e37_79b9_7f4a_7c15) >> (64 - slot_bits))
}

inline fn look_up<n>(table: Table<n>, chunks: [u64; n], text: [u8]) -> (End, End)? {
  spec has_its_chunks = chunks[..] == chunks_of(text) and shortest <= text.size <= longest
  claim if result is some((start, end)) { start.day <= end.day }
  claim if has_its_chunks { result is none or result == read_ends(text) }

  var index = table.slots[slot_of(chunks, text.size)]
  loop {
    decreases 65_535 - index

    shape = try table.shapes.get(index)
    var difference = u64(shape.size) ^ u64(text.size)
    for k in 0..n { difference |= (chunks[k] ^ shape.chunks[k]) & shape.masks[k] }
    prove if has_its_chunks and difference == 0 { shape.fits(text) }
    proof shape_gives_the_readers_ends(shape, text)
    if difference == 0 and shape.formula.apply(text) is some(ends) { return ends }
    if shape.next <= index { return none }
    index = shape.next
  }
}

inline fn Formula.apply(self, text: [u8]) -> (End, End)? { @ends_for(try @pairs_in(text)) }

// Returns none if a digit or a pair of them is outside its limits.
inline fn Formula.pairs_in(self, text: [u8]) -> u64? {
  first = (try text.le32(@offsets[0])) <<% @shifts[0]
  second = (try text.le32(@offsets[1])) <<% @shifts[1]
  digits = (u64(first) | u64(second) << 32) & @digit_mask
  if (digits +% @digit_limits) & in_each_byte(0x10) != 0 { return none }
  pairs = ((digits *% (10 * 256 + 1)) >> 8) & in_each_pair(0xff)
  if ~((pairs +% @pair_floors) & (@pair_ceilings -% pairs)) & in_each_pair(0x8000) != 0 {
    return none
  }

  pairs
}

inline fn Formula.ends_for(self, pairs: u64) -> (End, End)? {
  sum = @constant
    + @weights[0] * Int(u8.wrap(pairs))
    + @weights[1] * Int(u8.wrap(pairs >> 16))
    + @weights[2] * Int(u8.wrap(pairs >> 32))
    + @weights[3] * Int(u8.wrap(pairs >> 48))
  start = End { day: (sum >> (quarter_bits + 2)) & last_day, tag: @tags[0] }
  end = End { day: (sum >> 2) & last_day, tag: @tags[1] }
  if end.day - start.day < @least_span { return none }
  (start, end)
}

inline fn in_each_byte(byte: u8) -> u64 { u64(byte) * 0x0101_0101_0101_0101 }
inline fn in_each_pair(pair: u16) -> u64 { u64(pair) * 0x0001_0001_0001_0001 }
