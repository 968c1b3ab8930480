// Vague historical dates, such as "early 1700s", "before 1850" or "about 1920?", in one word each.

pub module

part lines
part search
part src/search_loops
part src/sorting
part proofs/laws
part proofs/lines
part src/proofs/search_loops
part src/proofs/sorting

import masks
import parallel
import ./src/bounds
import ./src/calendar { DayNumber, Year }
import ./src/edges
import ./src/marks
import ./src/reader { Phrase }
import ./src/shapes
import ./src/tokens
import ./src/units
import ./src/wording
import ./src/words { End }
import ./src/writer

must not panic

pub type CalendarDay = calendar.CalendarDay
pub type Precision = bounds.Precision
pub type Qualifiers = bounds.Qualifiers
pub type Scale = units.Scale
pub type Unreadable = reader.Unreadable

// Says that something happened on one day between two ends, either of which may be open.
pub type Date { pub readonly word: Int }
  claim is_date(@word)
  claim words.start_of(@word).day <= words.end_of(@word).day

// Dates sort by their earliest day, and then by their latest.
pub Date is Equal, Ordered

// One end of a date. The day is the furthest that the date allows, so "about 1920" starts on
// 1 January 1915. Use it to draw or index a date, and not to describe one.
pub data Bound { day: CalendarDay, precision: Precision, qualifiers: Qualifiers }

// Two records that have no day in common. The first is wholly before the second.
pub data Conflict { earlier: Date, later: Date }

pub Conflict is Shown {
  fn text(self) -> Text { "\"{@earlier}\" conflicts with \"{@later}\"" }
}

pub inline fn Date.parse(text: Str) -> Date fails Unreadable {
  claim never allocates
  claim terminates

  // The word keeps the very units and qualifiers that were read.
  claim if succeeds { result.phrase() == reader.read_phrase(text) }
  claim if read_date(text) returns date { succeeds and result == date }
  claim if read_date(text) fails problem { fails problem }

  parse_bytes(text)
}

inline fn parse_bytes(text: [u8]) -> Date fails Unreadable {
  claim same as read_date

  (start, end) = shapes.parse_short(text) else return parse_without_short_shape(text)
  Date { word: words.pack(start, end) }
}

// Tries the other shortcuts, and then the reader. It's apart from parse_bytes so that only the
// commonest case is inlined in each caller.
fn parse_without_short_shape(text: [u8]) -> Date fails Unreadable {
  (start, end) = shapes.parse_long_or_iso(text) else return read_date(text)
  Date { word: words.pack(start, end) }
}

// Reads any phrase, a token at a time.
fn read_date(text: [u8]) -> Date fails Unreadable {
  claim if succeeds { result.phrase() == reader.read_phrase(text) }

  phrase = reader.read_phrase(text)
  start = End.of_term(phrase.start, :start)
  end = End.of_term(phrase.end, :end)
  if start.day > end.day { fail :backwards }
  Date { word: words.pack(start, end) }
}

pub Date is Shown {
  // Returns the date's one standard wording, which parses to the same word.
  fn text(self) -> Text {
    claim Date.parse(result) == self

    // It gains no precision: the text names the date's own units, with each "about" and "?".
    claim reader.read_phrase(result) == @phrase()
    claim result == @standard_text()

    var out = ""
    out.reserve(32)  // This fits most dates.
    writer.write_date(edit out, @start(), @end())
    proof text_is_read_back(self, out)
    out
  }
}

// Gives the result of `dates.sort()`, several times faster for a large catalog.
pub fn sort(edit dates: List<Date>) {
  claim dates == (old dates).sorted()

  if dates.size < shortest_tallied_list {
    dates.sort_by_int(date => date.word)
  } else {
    sort_by_tally(edit dates)
  }
}

// Takes back a word that was stored. Returns none if no date has that word.
pub inline fn Date.from_word(word: Int) -> Date? {
  claim (result is not none) == is_date(word)
  claim if result is some(date) { date.word == word }

  if is_known_date(word) or is_date(word) { Date { word } } else { none }
}

// Returns none if the start is open, as in "before 1850".
pub fn Date.earliest(self) -> Bound? {
  claim describes(result, @phrase().start, @start().day)

  public_bound(@start())
}

// Returns none if the end is open, as in "after 1850".
pub fn Date.latest(self) -> Bound? {
  claim describes(result, @phrase().end, @end().day)

  public_bound(@end())
}

// Whether the bound has this day, and the precision and qualifiers of what the record said.
spec fn describes(bound: Bound?, said: bounds.Term?, day: DayNumber) -> Bool {
  term = said else return bound is none
  bound == Bound {
    day: calendar.calendar_day(day),
    precision: term.precision(),
    qualifiers: term.qualifiers,
  }
}

// Returns what two records of the same event say together: the later start and the earlier end,
// each with its own precision and qualifiers.
pub fn Date.combine(self, other: Date) -> Date fails Conflict {
  claim succeeds == any day: Int { @allows(day) and other.allows(day) }
  claim if succeeds {
    every day: Int { result.allows(day) == (@allows(day) and other.allows(day)) }
  }

  // No end is averaged, sharpened or made up.
  claim if succeeds {
    result.start() == @start() or result.start() == other.start()
  }

  claim if succeeds { result.end() == @end() or result.end() == other.end() }

  // Of two ends on the same day, the firmer is kept.
  claim if succeeds {
    not (is_firmer(@start(), result.start()) or is_firmer(other.start(), result.start()))
      and not (is_firmer(@end(), result.end()) or is_firmer(other.end(), result.end()))
  }

  claim if fails Conflict { earlier, later } {
    earlier.end().day < later.start().day
      and (earlier, later) == if self < other { (self, other) } else { (other, self) }
  }

  if @end().day < other.start().day { fail Conflict { earlier: self, later: other } }
  if other.end().day < @start().day { fail Conflict { earlier: other, later: self } }
  start = words.tighter(@start(), other.start(), :start)
  end = words.tighter(@end(), other.end(), :end)
  proof firmer_end_is_less_vague(@start(), other.start())
  proof firmer_end_is_less_vague(@end(), other.end())
  prove @allows(start.day) and other.allows(start.day)
  Date { word: words.pack(start, end) }
}

// Whether two ends are on the same day, and the first is the better evidence.
spec fn is_firmer(a: End, b: End) -> Bool {
  opaque

  first = a.bound() else return false
  second = b.bound() else return false
  (mine, theirs) = (first.qualifiers, second.qualifiers)
  if first.day != second.day { return false }
  if mine.is_doubted != theirs.is_doubted { return theirs.is_doubted }
  if mine.is_approximate != theirs.is_approximate { return theirs.is_approximate }
  if mine.is_exclusive != theirs.is_exclusive { return theirs.is_exclusive }
  coarseness(first.precision) < coarseness(second.precision)
}

// About how many days a precision stands for.
spec fn coarseness(precision: Precision) -> Int {
  match precision {
    :day => 1
    :month => 30
    :nearest_hundred_years => 100 * 365
    :nearest_thousand_years => 1000 * 365
    :quarter_of_century => 25 * 365
    :half_of_century => 50 * 365
    :half_of_millennium => 500 * 365
    else => precision.scale.years * if precision.is_third { 122 } else { 365 }
  }
}

// Whether a day, as src/calendar numbers them, is between the date's ends.
pub spec fn Date.allows(self, day: Int) -> Bool { @start().day <= day <= @end().day }

// What `text` returns. src/wording has the rules.
pub spec fn Date.standard_text(self) -> [u8] { writer.text_of(@start(), @end()) }

fn Date.start(self) -> End { words.start_of(@word) }
fn Date.end(self) -> End { words.end_of(@word) }

fn Date.phrase(self) -> Phrase {
  Phrase { start: @start().term(:start), end: @end().term(:end) }
}

inline fn is_known_date(word: Int) -> Bool {
  (start, end) = (words.start_of(word), words.end_of(word))
  edges.is_known_valid(start, :start) and edges.is_known_valid(end, :end) and start.day <= end.day
}

fn is_date(word: Int) -> Bool {
  (start, end) = (words.start_of(word), words.end_of(word))
  start.is_valid(:start) and end.is_valid(:end) and start.day <= end.day
}

fn public_bound(end: End) -> Bound? {
  bounds.Bound { day, precision, qualifiers } = try end.bound()
  Bound { day: calendar.calendar_day(day), precision, qualifiers }
}
