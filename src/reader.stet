// Reads a phrase as the terms at its two ends.
//
//   phrase = "undated" | term | limit [("and" | ",") limit]
//   limit  = ["not"] ("before" | "after") term
//   term   = ["about"] ["the"] ["early" | "mid" | "late"] name [era] ["?"]
import ./bounds { Qualifiers, Side, Term }
import ./calendar { Year }
import ./tokens { CountedScale, Era, Number, Scanner }
import ./units { Month, Part, Unit }

must not panic

// An end with no term is open.
pub data Phrase { start: Term?, end: Term? }

// Each number is the offset in bytes at which the problem starts.
pub type Unreadable = unexpected(Size) | ambiguous(Size) | no_such_date(Size) | backwards

Unreadable is Shown {
  fn text(self) -> Text {
    match self {
      :unexpected(offset) => "the date can't be understood from byte {offset} on"
      :ambiguous(offset) => "the year at byte {offset} needs all of its digits, or AD or BC"
      :no_such_date(offset) => "the date at byte {offset} isn't in the calendar ({calendar_range})"
      :backwards => "the date ends before it starts"
    }
  }
}

const calendar_range = "{-calendar.first_year} BC to AD {calendar.last_year}"

// A unit as it's written, with no era and with numbers that haven't been checked.
type Name =
  | day(year: Number, month: Number, day: Number)
  | month(Number, Month)
  | year(Number)
  | plural(Number)
  | ordinal(Number, CountedScale)

// A term as it's written.
data Draft { offset: Size, qualifiers: Qualifiers, part: Part, name: Name, era: Era? }

pub fn read_phrase(text: [u8]) -> Phrase fails Unreadable {
  var scanner = Scanner.new(text)
  phrase = if scanner.accept(:undated) {
    Phrase { start: none, end: none }
  } else if scanner.token is :negation | :before | :after {
    read_limits(edit scanner)
  } else {
    term = read_draft(edit scanner).term()
    Phrase { start: term, end: term }
  }

  if scanner.token is not :end { fail :unexpected(scanner.start) }
  phrase
}

fn read_limits(edit scanner: Scanner) -> Phrase fails Unreadable {
  (side, term) = read_limit(edit scanner)
  var other: Term? = none
  if scanner.accept(:conjunction) or scanner.accept(:comma) {
    offset = scanner.start
    (other_side, other_term) = read_limit(edit scanner)
    if other_side == side { fail :unexpected(offset) }
    other = other_term
  }

  match side {
    :start => Phrase { start: term, end: other }
    :end => Phrase { start: other, end: term }
  }
}

fn read_limit(edit scanner: Scanner) -> (Side, Term) fails Unreadable {
  is_negated = scanner.accept(:negation)
  is_after = scanner.accept(:after)
  if not is_after and not scanner.accept(:before) { fail :unexpected(scanner.start) }

  var draft = read_draft(edit scanner)
  draft.qualifiers.is_exclusive = not is_negated
  (if is_after == is_negated { :end } else { :start }, draft.term())
}

fn read_draft(edit scanner: Scanner) -> Draft fails Unreadable {
  is_approximate = scanner.accept(:about)
  _ = scanner.accept(:the)
  part = read_part(edit scanner)
  offset = scanner.start
  var era: Era? = none
  name = read_name(edit scanner, edit era)
  read_era(edit scanner, edit era)
  is_doubted = scanner.accept(:question_mark)
  Draft { offset, qualifiers: Qualifiers { is_approximate, is_doubted }, part, name, era }
}

fn read_part(edit scanner: Scanner) -> Part {
  :part(part) = scanner.token else return :whole
  scanner.advance()
  _ = scanner.accept(:dash)
  part
}

// An era may come before a year or after it, but only once.
fn read_era(edit scanner: Scanner, edit era: Era?) {
  if era is none and scanner.token is :era(found) {
    era = found
    scanner.advance()
  }
}

fn read_name(edit scanner: Scanner, edit era: Era?) -> Name fails Unreadable {
  read_era(edit scanner, edit era)
  (first, offset) = (scanner.token, scanner.start)
  scanner.advance()
  match (first, scanner.token) {
    (:number(day) | :ordinal(day), :month(month)) => {
      scanner.advance()
      :day(read_year(edit scanner, edit era), month, day)
    }
    (:ordinal(number), :scale(scale)) => {
      scanner.advance()
      :ordinal(number, scale)
    }
    (:month(month), _) => read_after_month(edit scanner, month, edit era)
    (:number(year), _) => :year(year)
    (:plural(year), _) => :plural(year)
    (:iso_day(year, month, day), _) => :day(year, month, day)
    (:huge_number, _) => fail :no_such_date(offset)
    else => fail :unexpected(offset)
  }
}

// Reads the rest of "June 1850" or "June 12, 1850".
fn read_after_month(edit scanner: Scanner, month: Month, edit era: Era?) -> Name fails Unreadable {
  if scanner.token is :number(day) | :ordinal(day)
      and scanner.peek() is :comma | :number(_)
      and day <= 31 {
    scanner.advance()
    return :day(read_year(edit scanner, edit era), month, day)
  }

  :month(read_year(edit scanner, edit era), month)
}

fn read_year(edit scanner: Scanner, edit era: Era?) -> Number fails Unreadable {
  _ = scanner.accept(:comma)
  read_era(edit scanner, edit era)
  if scanner.token is :huge_number { fail :no_such_date(scanner.start) }
  :number(year) = scanner.token else fail :unexpected(scanner.start)
  scanner.advance()
  year
}

fn Draft.term(self) -> Term fails Unreadable { Term { unit: @unit(), qualifiers: @qualifiers } }

fn Draft.unit(self) -> Unit fails Unreadable {
  claim if succeeds { result.is_canonical() }

  if @part is not :whole and @name is :day(_, _, _) | :month(_, _) { fail :unexpected(@offset) }
  match @name {
    :day(year, month, day) => {
      number = calendar.day_number(@year(year), month, day) else fail :no_such_date(@offset)
      :day(number)
    }
    :month(year, month) => :month(@year(year), month)
    :year(year) => units.block_of(:year, @year(year), @part)
    :plural(digits) => {
      year = @year(digits)
      scale = units.plural_scale(year) else fail :no_such_date(@offset)
      units.block_of(scale, year, @part)
    }
    :ordinal(number, scale) => units.block_of(scale, @in_era(number * scale.years - 1), @part)
  }
}

fn Draft.year(self, digits: Number) -> Year fails Unreadable {
  // "The 20s" and "June 12" seldom mean the first century.
  if digits < 100 and @era is none { fail :ambiguous(@offset) }
  @in_era(digits)
}

fn Draft.in_era(self, digits: Int) -> Year fails Unreadable {
  if digits < 1 { fail :no_such_date(@offset) }
  Year.of(if @era == :bc { -digits } else { digits }) else fail :no_such_date(@offset)
}
