// Writes a date in its one standard wording, which the reader takes back unchanged.
//
// A date's ends are valid, so there's no need to recover their terms. Any day inside an end's unit
// is enough to name it.

part proofs/writer

import ./bounds { Bound, Precision, Qualifiers, Side, Term }
import ./calendar { NamedDay, days_in_four_years }
import ./reader { Name, Phrase }
import ./tokens { CountedScale, spelled }
import ./units { Division, Part }
import ./wording
import ./words { End }

must not panic

const month_names = [
  "January ", "February ", "March ", "April ", "May ", "June ", "July ", "August ", "September ",
  "October ", "November ", "December ",
]

// What an end's tag says.
data Meaning {
  is_open: Bool = true,
  precision: Precision = :day,
  qualifiers: Qualifiers = Qualifiers {},
  inward: i32 = 0,  // Adding this to the end's day gives a day inside its unit.

  // If both ends have the tag, they name the same unit when the days between them are in this
  // range.
  least_span: i32 = 0,
  span_limit: i32 = 0,
}

const meanings: [[Meaning; 128]; 2] = [meanings_for(:start), meanings_for(:end)]

// Each of these is two digits, from 00 to 99.
const digit_pairs: [[Ascii; 2]; 100] = make_digit_pairs()

pub spec fn text_of(start: End, end: End) -> [u8] {
  opaque

  spelled(wording.of_phrase(Phrase { start: start.term(:start), end: end.term(:end) }))
}

pub fn write_date(edit out: Text, start: End, end: End) {
  claim if are_valid(start, end) { out == old out + text_of(start, end) }

  proof if are_valid(start, end) {
    tags_tell_one_term(start, end)
    end_is_written(start, :start, false)
    phrase_is_spelled(Phrase { start: start.term(:start), end: end.term(:end) })
  }

  first = meanings[0][start.tag]
  if start.tag == end.tag and first.least_span <= end.day - start.day < first.span_limit {
    return write_term(edit out, start.day + first.inward, first, false)
  }

  write_ends(edit out, start, end)
}

fn write_ends(edit out: Text, start: End, end: End) {
  claim if are_valid(start, end) and not is_one_term(start, end) {
    out == old out + text_of(start, end)
  }

  proof if are_valid(start, end) {
    end_is_written(start, :start, false)
    end_is_written(end, :end, start.term(:start) is some(term) and wording.year_of(term.unit) < 0)
    phrase_is_spelled(Phrase { start: start.term(:start), end: end.term(:end) })
  }

  (first, last) = (meanings[0][start.tag], meanings[1][end.tag])
  if first.is_open and last.is_open { return out.add("undated") }
  (first_day, last_day) = (start.day + first.inward, end.day + last.inward)
  is_range = not first.is_open
    and not last.is_open
    and can_be_range(first.qualifiers, last.qualifiers)
    and (first_day <= last_day or are_in_order(start, end))
  if not first.is_open {
    if not is_range {
      if first.qualifiers.is_exclusive { out.add("after ") } else { out.add("not before ") }
    }

    write_term(edit out, first_day, first, false)
    if last.is_open { return }
    if is_range { out.add(" to ") } else { out.add(" and ") }
  }

  if not is_range {
    if last.qualifiers.is_exclusive { out.add("before ") } else { out.add("not after ") }
  }

  follows_bc = not first.is_open and calendar.year_containing(first_day) < 0
  write_term(edit out, last_day, last, follows_bc)
}

// In a range, a leading "about" and a trailing "?" apply to both ends.
fn can_be_range(first: Qualifiers, last: Qualifiers) -> Bool {
  not first.is_exclusive
    and not last.is_exclusive
    and (last.is_approximate or not first.is_approximate)
    and (first.is_doubted or not last.is_doubted)
}

fn are_in_order(start: End, end: End) -> Bool {
  start.term(:start) is some(first)
    and end.term(:end) is some(last)
    and units.are_in_order(first.unit, last.unit)
}

// Each piece of text is added by its own line, since one of a constant size is a single store.
inline fn write_term(edit out: Text, day: Int, meaning: Meaning, follows_bc: Bool) {
  claim if is_named(day) { out == old out + term_text(day, meaning, follows_bc) }

  if meaning.qualifiers.is_approximate { out.add("about ") }
  year = calendar.year_containing(day)
  needs_ad = year > 0 and (year < 1000 or follows_bc)

  // Most dates are plain years, and are quicker to write here than by a call of write_unit.
  if meaning.precision is :year {
    write_year(edit out, year.abs(), needs_ad)
  } else {
    write_unit(edit out, day, meaning.precision, needs_ad)
  }

  if year < 0 { out.add(" BC") }
  if meaning.qualifiers.is_doubted { out.add("?") }
}

fn write_unit(edit out: Text, day: Int, precision: Precision, needs_ad: Bool) {
  require -(1 << 32) < day < 1 << 32
  claim if is_named(day) {
    out
      == old out + part_text(part_at(day, precision)) + name_text(name_at(day, precision), needs_ad)
  }

  year = calendar.year_containing(day)
  match precision {
    :day | :month | :third_of_year => {
      // The months and their days repeat every four years.
      proof if is_named(day) { calendar.days_repeat_every_four_years(day) }
      date = calendar.calendar_day(day.floor_mod(days_in_four_years))
      if precision is :day {
        write_number(edit out, date.day)
        out.add(" ")
      }

      if precision is :third_of_year {
        write_third(edit out, date.month - 1, 12)
      } else {
        out.add(month_names[date.month - 1])
      }

      write_year(edit out, year.abs(), needs_ad)
    }
    :year | :nearest_hundred_years | :nearest_thousand_years =>
      write_year(edit out, year.abs(), needs_ad)
    :decade | :third_of_decade => {
      write_part(edit out, year, 10, precision.division())
      if units.needs_hyphen(year / 10 * 10) {
        write_year(edit out, year / 10, needs_ad)
        out.add("-")
      } else {
        write_year(edit out, year.abs() / 10 * 10, needs_ad)
        out.add("s")
      }
    }
    // A century is never printed as "1700s", which a reader could take for a decade.
    :century | :third_of_century | :half_of_century | :quarter_of_century =>
      write_counted_block(edit out, year, :century, precision.division(), needs_ad)
    :millennium | :third_of_millennium | :half_of_millennium =>
      write_counted_block(edit out, year, :millennium, precision.division(), needs_ad)
  }
}

// Writes the century or millennium that the year is in, or the part of it.
inline fn write_counted_block(
  edit out: Text,
  year: Int,
  scale: CountedScale,
  division: Division,
  needs_ad: Bool,
) {
  write_part(edit out, year, scale.years, division)
  write_ordinal(edit out, year.abs() / scale.years + 1)
  if scale is :century { out.add(" century") } else { out.add(" millennium") }
  if needs_ad { out.add(" AD") }
}

// Writes which part the year is in, of a block that's so many years long.
inline fn write_part(edit out: Text, year: Int, length: Int, division: Division) {
  require length is 10 | 100 | 1000, division is not :quarters or length == 100
  claim out == old out + part_text(part_of_block(year, length, division))

  place = place_in_block(year, length)
  match division {
    :whole => {}
    :halves => write_half(edit out, place, length)
    // A block beside year 0 is a year short, and it's always the early third that loses that year.
    // So the last block BC is counted as if its missing year came first.
    :thirds => write_third(edit out, place + Int(-length < year < 0), length)
    :quarters => write_quarter(edit out, place, length)
  }
}

inline fn write_half(edit out: Text, passed: Int, length: Int) {
  if 2 * passed < length { out.add("first half of the ") } else { out.add("second half of the ") }
}

inline fn write_third(edit out: Text, passed: Int, length: Int) {
  if 3 * passed < length {
    out.add("early ")
  } else if 3 * passed < 2 * length {
    out.add("mid ")
  } else {
    out.add("late ")
  }
}

inline fn write_quarter(edit out: Text, passed: Int, length: Int) {
  match 4 * passed / length {
    0 => out.add("first quarter of the ")
    1 => out.add("second quarter of the ")
    2 => out.add("third quarter of the ")
    else => out.add("fourth quarter of the ")
  }
}

// How many of its block's years come before this one, as if each era had a year 0.
fn place_in_block(year: Int, length: Int) -> Int {
  require -(1 << 32) < year < 1 << 32, length > 0

  digits = year.abs() % length
  if year < 0 { length - 1 - digits } else { digits }
}

inline fn write_year(edit out: Text, digits: Int, needs_ad: Bool) {
  if needs_ad { out.add("AD ") }
  write_number(edit out, digits)
}

inline fn write_ordinal(edit out: Text, number: Int) {
  claim if number >= 0 {
    out == old out + decimal(number) + tokens.ordinal_suffix(number)
  }

  write_number(edit out, number)
  if number % 100 is 11..=13 { return out.add("th") }
  match number % 10 {
    1 => out.add("st")
    2 => out.add("nd")
    3 => out.add("rd")
    else => out.add("th")
  }
}

inline fn write_number(edit out: Text, number: Int) {
  claim if number >= 0 { out == old out + decimal(number) }

  proof if 0 <= number < 10_000 { pairs_spell_the_number(number) }
  if 1000 <= number < 10_000 {
    out.add(digit_pairs[number / 100][..].as_str())
    out.add(digit_pairs[number % 100][..].as_str())
  } else if 10 <= number < 100 {
    out.add(digit_pairs[number][..].as_str())
  } else if 100 <= number < 1000 {
    out.push(digit_pairs[number / 100][1])
    out.add(digit_pairs[number % 100][..].as_str())
  } else {
    out.add_int(number)
  }
}

fn make_digit_pairs() -> [[Ascii; 2]; 100] {
  var table = [[Ascii('0'); 2]; 100]
  for number in 0..100 {
    table[number] = ['0' + u8(number / 10), '0' + u8(number % 10)]
  }

  table
}

fn meanings_for(side: Side) -> [Meaning; 128] {
  var table = [Meaning {}; 128]
  for tag in 0..128 {
    if End { day: 0, tag }.bound() is some(bound) { table[tag] = meaning_of(bound, side) }
  }

  table
}

fn meaning_of(bound: Bound, side: Side) -> Meaning {
  Bound { precision, qualifiers, .. } = bound
  shift = bounds.shift(precision, qualifiers, side)

  // Months of average length miss by a few days at most, so this aims for the middle of one.
  distance = if precision is :day { shift } else { shift * days_in_four_years / 48 }
  to_middle = if precision is :day { 0 } else if side is :start { 14 } else { -14 }

  // Units of one precision differ in length, but by much less than half.
  length = typical_days(precision)
  least_span = 2 * distance.abs() + length / 2
  Meaning {
    is_open: false,
    precision,
    qualifiers,
    inward: i32(to_middle - distance),
    least_span: i32(least_span),
    span_limit: i32(if qualifiers.is_exclusive { 0 } else { least_span + length }),
  }
}

fn typical_days(precision: Precision) -> Int {
  match precision {
    :day => 1
    :month => 30
    else => 365 * precision.scale.years / precision.division().parts
  }
}
