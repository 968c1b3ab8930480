// Reads one term as it's written, before its range completes it or the calendar checks it.

part of reader

// A unit as it's written, with no era and with numbers that haven't been checked.
pub type Name =
  | day(year: Number, month: Number, day: Number)
  | month(Number, Month)
  | year(Number)
  | plural(Number)
  | hyphen_year(HyphenYear, HyphenScale)
  | ordinal(Number, CountedScale)
  // The rest can only start a range, whose end completes them.
  | lone_month(Month)                                // June to August 1850
  | lone_day(Month, day: Number, year_offset: Size)  // 5 June to 12 July 1850
  | lone_ordinal(Number)                             // 17th to 18th century
  | omitted                                          // early to mid 1700s

// A term as it's written.
pub data Draft {
  offset: Size,
  qualifiers: Qualifiers,
  part: Part,
  name: Name,
  era: Era?,
  has_leading_era: Bool,         // "AD 79", and not "79 AD"
  has_touching_c: Bool = false,  // "c1850", and not "c. 1850"
  has_one_digit: Bool = false,   // "7", and not "07"
}

// Whether the draft could be in either era. A year with hyphens is always AD.
fn Draft.lacks_era(self) -> Bool { @era is none and @name is not :hyphen_year(_, _) }

// The end of "June 12-15, 1850" shares its start's month.
fn read_draft(edit scanner: Scanner, shared_month: Month? = none) -> Draft fails Unreadable {
  claim if succeeds and (result.says_ad() or has_ad_ahead(scanner)) { has_ad_ahead(old scanner) }
  claim if succeeds { result.keeps(doubts_passed(old scanner, scanner)) }
  claim if first_draft((old scanner).upcoming()) is some((written, size))
      and (shared_month is none or size == (old scanner).upcoming().size) {
    succeeds
      and result.without_layout() == written
      and scanner.upcoming() == (old scanner).upcoming()[size..]
      and scanner.can_follow(token_at((old scanner).upcoming(), size - 1))
  }

  has_touching_c = scanner.token is :touching_c
  is_approximate = scanner.token is :about | :letter_c | :touching_c
  if is_approximate { scanner.advance() }
  _ = scanner.accept(:the)
  (part, is_omitted) = read_part(edit scanner)
  (offset, has_one_digit) = (scanner.start, scanner.is_at_one_digit())
  var era: Era? = none
  name: Name = if is_omitted {
    :omitted
  } else if shared_month is some(month) and day_before_year(scanner) is not none {
    read_after_month(edit scanner, month, edit era)
  } else {
    read_name(edit scanner, edit era)
  }

  has_leading_era = era is not none
  read_era(edit scanner, edit era)
  qualifiers = Qualifiers { is_approximate, is_doubted: scanner.accept(:question_mark) }
  Draft { offset, qualifiers, part, name, era, has_leading_era, has_touching_c, has_one_digit }
}

// Also says whether the name after the part is left out, as in "early to mid 1700s".
fn read_part(edit scanner: Scanner) -> (Part, Bool) {
  spec expected = first_part((old scanner).upcoming())
  spec rest = (old scanner).upcoming()[expected.1..]
  claim if has_ad_ahead(scanner) { has_ad_ahead(old scanner) }
  claim passes_no_doubt(old scanner, scanner)
  claim if first_name(rest) is not none {
    result == (expected.0, false) and scanner.upcoming() == rest
  }

  part = part_ahead(scanner) else return (:whole, false)
  if scanner.token is not :part(_) { scanner.advance() }
  scanner.advance()

  // The dash in "mid-1700s" is a hyphen, but the one in "early-mid 1700s" makes a range.
  if scanner.token is :dash {
    var after_dash = scanner
    after_dash.advance()
    if part_ahead(after_dash) is none { scanner = after_dash }
  }

  is_omitted = scanner.token is :to | :dash | :conjunction
  if part.is_half_or_quarter() {
    _ = scanner.accept(:of)
    _ = scanner.accept(:the)
  }

  (part, is_omitted)
}

fn part_ahead(scanner: Scanner) -> Part? {
  match scanner.token {
    :part(part) => part
    :ordinal(number) | :ordinal_word(number) => counted_part(number, scanner.peek())
    :last if scanner.peek() is :quarter => :fourth_quarter
    else => none
  }
}

table counted_part(number: Number, noun: Token) -> Part? {
  1 | :half    => :first_half
  2 | :half    => :second_half
  1 | :quarter => :first_quarter
  2 | :quarter => :second_quarter
  3 | :quarter => :third_quarter
  4 | :quarter => :fourth_quarter
  _ | _        => none
}

// An era may come before a year or after it, but only once.
inline fn read_era(edit scanner: Scanner, edit era: Era?) {
  if era is none and scanner.token is :era(found) {
    era = found
    scanner.advance()
  }
}

inline fn read_name(edit scanner: Scanner, edit era: Era?) -> Name fails Unreadable {
  claim if succeeds and (era == :ad or result is :hyphen_year(_, _) or has_ad_ahead(scanner)) {
    old era == :ad or has_ad_ahead(old scanner)
  }

  claim if succeeds { passes_no_doubt(old scanner, scanner) }
  claim if old era is none and first_name((old scanner).upcoming()) is some((name, its_era, size)) {
    succeeds
      and result == name
      and era == its_era
      and scanner.upcoming() == (old scanner).upcoming()[size..]
      and scanner.can_follow(token_at((old scanner).upcoming(), size - 1))
  }

  read_era(edit scanner, edit era)
  (first, offset) = (as_digits(scanner.token), scanner.start)
  scanner.advance()

  // The hyphen in "19th-century" doesn't make a range.
  if first is :ordinal(_) and scanner.dash() == :hyphen and scanner.peek() is :scale(_) {
    scanner.advance()
  }

  match (first, scanner.token) {
    (:number(day) | :ordinal(day), :month(month)) => {
      scanner.advance()
      if can_follow_start(scanner.token) { return :lone_day(month, day, scanner.start) }
      leading_era = era
      year = read_year(edit scanner, edit era)
      refuse_year_before_day(leading_era, first, year, offset)
      :day(year, month, day)
    }
    (:ordinal(number), :scale(scale)) => {
      scanner.advance()
      :ordinal(number, scale)
    }
    (:ordinal(number), :letter_c | :touching_c) => {
      scanner.advance()
      :ordinal(number, :century)
    }
    (:ordinal(number), _) => :lone_ordinal(number)
    (:month(month), :to | :dash | :conjunction) => :lone_month(month)
    (:month(month), _) => read_after_month(edit scanner, month, edit era)
    (:number(year) | :grouped(year), _) => :year(year)
    (:plural(year), _) => :plural(year)
    (:hyphen_year(year, scale), _) => :hyphen_year(year, scale)
    (:iso_day(year, month, day), _) => :day(year, month, day)
    (:huge_number, _) => fail :no_such_date(offset)
    else => fail :unexpected(offset)
  }
}

// "Fifth" means just what "5th" does.
fn as_digits(token: Token) -> Token {
  if token is :ordinal_word(number) { :ordinal(number) } else { token }
}

// Reads the rest of "June 1850" or "June 12, 1850".
inline fn read_after_month(edit scanner: Scanner, month: Month, edit era: Era?) -> Name
    fails Unreadable {
  claim if succeeds { passes_no_doubt(old scanner, scanner) }

  refuse_thousands_after_month(scanner.token, scanner.start)
  if day_before_year(scanner) is some(day) {
    scanner.advance()
    return :day(read_year(edit scanner, edit era), month, day)
  }

  offset = scanner.start
  if as_digits(scanner.token) is :ordinal(day) and can_follow_start(scanner.peek()) {
    scanner.advance()
    return :lone_day(month, day, offset)
  }

  :month(read_year(edit scanner, edit era), month)
}

// Returns the 12, if the scanner is at "12, 1850" or "12th 1850".
inline fn day_before_year(scanner: Scanner) -> Number? {
  :number(day) | :ordinal(day) = as_digits(scanner.token) else return none
  if could_be_day(day) and scanner.peek() is :comma | :number(_) | :grouped(_) { day } else { none }
}

fn could_be_day(number: Number) -> Bool { number <= 31 }

// Whether this can come after the name that starts a range.
fn can_follow_start(token: Token) -> Bool { token is :to | :dash | :conjunction | :question_mark }

inline fn read_year(edit scanner: Scanner, edit era: Era?) -> Number fails Unreadable {
  _ = scanner.accept(:comma)
  read_era(edit scanner, edit era)
  if scanner.token is :huge_number { fail :no_such_date(scanner.start) }
  :number(year) | :grouped(year) = scanner.token else fail :unexpected(scanner.start)
  scanner.advance()
  year
}
