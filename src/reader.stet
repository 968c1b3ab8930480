// Reads a phrase as the terms at its two ends.
//
//   text   = phrase ["."] | "[" phrase ["."] "]" ["."]
//   phrase = "undated" | "no date" | ["probably"] (term | range | limit [("and" | ",") limit])
//   range  = ["from"] term ("to" | "-") term | "between" term "and" term
//   limit  = ["not"] ("before" | "after") term | "by" term | term "or" ("later" | "earlier")
//   term   = ["about"] ["the"] [part] name [era] ["?"]
//   part   = "early" | "mid" | "late" | ordinal ("half" | "quarter") ["of"] ["the"]

part reader/ranges, reader/terms, proofs/outlines

import ./bounds { Qualifiers, Side, Term }
import ./calendar { Year }
import ./tokens { CountedScale, Era, HyphenScale, HyphenYear, Number, Scanner, Token }
import ./units { Month, Part, Scale, Unit }

must not panic

// An end with no term is open.
pub data Phrase { start: Term?, end: Term? }

// Each number is the offset in bytes at which the problem starts.
pub type Unreadable = unexpected(Size) | ambiguous(Size) | no_such_date(Size) | backwards

Unreadable is Shown {
  fn text(self) -> Text {
    match self {
      :unexpected(offset) => "the date can't be understood from byte {offset} on"
      :ambiguous(offset) => "the year at byte {offset} needs all of its digits, or AD or BC"
      :no_such_date(offset) => "the date at byte {offset} isn't in the calendar ({calendar_range})"
      :backwards => "the date ends before it starts"
    }
  }
}

const calendar_range = "{-calendar.first_year} BC to AD {calendar.last_year}"

// A unit as it's written, with no era and with numbers that haven't been checked.
pub type Name =
  | day(year: Number, month: Number, day: Number)
  | month(Number, Month)
  | year(Number)
  | plural(Number)
  | hyphen_year(HyphenYear, HyphenScale)
  | ordinal(Number, CountedScale)
  // The rest can only start a range, whose end completes them.
  | lone_month(Month)                                // June to August 1850
  | lone_day(Month, day: Number, year_offset: Size)  // 5 June to 12 July 1850
  | lone_ordinal(Number)                             // 17th to 18th century
  | omitted                                          // early to mid 1700s

// A term as it's written.
pub data Draft {
  offset: Size,
  qualifiers: Qualifiers,
  part: Part,
  name: Name,
  era: Era?,
  has_leading_era: Bool,         // "AD 79", and not "79 AD"
  has_touching_c: Bool = false,  // "c1850", and not "c. 1850"
}

// Whether the draft could be in either era. A year with hyphens is always AD.
fn Draft.lacks_era(self) -> Bool { @era is none and @name is not :hyphen_year(_, _) }

pub fn read_phrase(text: [u8]) -> Phrase fails Unreadable {
  claim if outline_of(tokens.token_list(text))?.phrase() is some(said) {
    succeeds and result == said
  }

  // However it's worded, an end that could be BC is only taken as AD if the text says so.
  claim if succeeds and result.needs_ad() { says_ad(tokens.token_list(text)) }

  // However it's worded, no doubt is lost.
  claim if succeeds { result.keeps(doubts_in(tokens.token_list(text))) }

  var scanner = Scanner.new(text)
  offset = scanner.start
  is_bracketed = scanner.accept(:opening_bracket)
  phrase = if accept_undated(edit scanner) {
    Phrase { start: none, end: none }
  } else {
    read_ends(edit scanner)
  }

  skip_final_stop(edit scanner)
  if is_bracketed {
    if scanner.token is :end { fail :unexpected(offset) }
    if not scanner.accept(:closing_bracket) { fail :unexpected(scanner.start) }
    skip_final_stop(edit scanner)
  }

  if scanner.token is not :end { fail :unexpected(scanner.start) }
  phrase
}

fn accept_undated(edit scanner: Scanner) -> Bool {
  if scanner.token is :no and scanner.peek() is :date {
    scanner.advance()
    return scanner.accept(:date)
  }

  scanner.accept(:undated)
}

// A full stop after a word is part of that word, so this is for one after a number or a mark.
fn skip_final_stop(edit scanner: Scanner) {
  if scanner.token is :full_stop and scanner.peek() is :end | :closing_bracket { scanner.advance() }
}

// Whether it ends in an AD year that would also follow its start if it were BC.
fn Phrase.needs_ad(self) -> Bool {
  @start is some(start)
    and @end is some(end)
    and 0 < end.unit.year() <= -calendar.year_containing(start.unit.days().0)
}

// Whether there's an "AD", a "CE" or a year with hyphens.
spec fn says_ad(list: [Token]) -> Bool {
  any token in list { token is :era(:ad) | :hyphen_year(_, _) }
}

spec fn Draft.says_ad(self) -> Bool { @era == :ad or @name is :hyphen_year(_, _) }

spec fn has_ad_ahead(scanner: Scanner) -> Bool { says_ad(scanner.upcoming()) }

// A "c." isn't counted as an "about" here, since it can also mean "century".
spec data Doubts { has_about: Bool, has_question_mark: Bool, has_probably: Bool }

spec fn doubts_in(list: [Token]) -> Doubts {
  Doubts {
    has_about: list.has(:about),
    has_question_mark: list.has(:question_mark),
    has_probably: list.has(:probably),
  }
}

// Whether each "about" or "?" is on some end, and a "probably" is on every end that isn't open.
spec fn Phrase.keeps(self, doubts: Doubts) -> Bool {
  (start, end) = (@start?.qualifiers else Qualifiers {}, @end?.qualifiers else Qualifiers {})
  (not doubts.has_about or start.is_approximate or end.is_approximate)
    and (not (doubts.has_question_mark or doubts.has_probably)
      or start.is_doubted
      or end.is_doubted)
    and (not doubts.has_probably
      or ((@start is none or start.is_doubted) and (@end is none or end.is_doubted)))
}

// The kinds of doubt that were ahead of the scanner, and no longer are.
spec fn doubts_passed(before: Scanner, after: Scanner) -> Doubts {
  (had, has) = (doubts_in(before.upcoming()), doubts_in(after.upcoming()))
  Doubts {
    has_about: had.has_about and not has.has_about,
    has_question_mark: had.has_question_mark and not has.has_question_mark,
    has_probably: had.has_probably and not has.has_probably,
  }
}

spec fn Draft.keeps(self, doubts: Doubts) -> Bool {
  (not doubts.has_about or @qualifiers.is_approximate)
    and (not doubts.has_question_mark or @qualifiers.is_doubted)
    and not doubts.has_probably
}

spec fn passes_no_doubt(before: Scanner, after: Scanner) -> Bool {
  doubts_in(before.upcoming()) == doubts_in(after.upcoming())
}

fn read_ends(edit scanner: Scanner) -> Phrase fails Unreadable {
  claim if succeeds { result.keeps(doubts_passed(old scanner, scanner)) }
  claim if succeeds and result.needs_ad() { has_ad_ahead(old scanner) }
  claim if (old scanner).token is not :undated
      and outline_of((old scanner).upcoming())?.phrase() is some(said) {
    succeeds and result == said and scanner.token is :end
  }

  is_doubted = scanner.accept(:probably)
  phrase = if starts_limit(scanner.token) {
    read_limits(edit scanner)
  } else {
    read_term_or_range(edit scanner)
  }

  if is_doubted {
    Phrase { start: doubted(phrase.start), end: doubted(phrase.end) }
  } else {
    phrase
  }
}

fn doubted(end: Term?) -> Term? {
  term = try end
  Term { ..term, qualifiers: Qualifiers { ..term.qualifiers, is_doubted: true } }
}

fn read_term_or_range(edit scanner: Scanner) -> Phrase fails Unreadable {
  claim if succeeds and result.needs_ad() { has_ad_ahead(old scanner) }
  claim if succeeds { result.keeps(doubts_passed(old scanner, scanner)) }
  claim if succeeds { result.start is not none or result.end is not none }
  claim if term_or_range_outline((old scanner).upcoming())?.phrase() is some(said) {
    succeeds and result == said and scanner.token is :end
  }

  beginning = scanner
  has_between = scanner.accept(:between)
  needs_end = has_between or scanner.accept(:from)
  first = read_draft(edit scanner)

  // In "185--186-", a dash is too easily taken for a digit.
  if first.name is :hyphen_year(_, _) and scanner.token is :dash { fail :unexpected(scanner.start) }

  at_joint = scanner
  has_long_dash = scanner.token is :dash and not scanner.is_at_hyphen()
  if scanner.accept(:to)
      or scanner.accept(:dash)
      or (has_between and scanner.accept(:conjunction)) {
    last = read_draft(edit scanner, first.month_and_day()?.0)

    // "185-186-" could start in AD 185 or in the 1850s.
    if last.name is :hyphen_year(_, _) and at_joint.is_at_hyphen_after_three_digits() {
      fail :unexpected(at_joint.start)
    }

    joint: Joint = if has_long_dash {
      :long_dash(digits: scanner.digits_at(last.offset))
    } else {
      :other
    }

    proof range_ignores_offsets(first, last, joint)
    return range_of(first, last, joint)
  }

  if needs_end { fail :unexpected(scanner.start) }

  // Only the last words of "1850 or later" show that it's a limit.
  if trailing_side(scanner) is not none {
    scanner = beginning
    return read_limits(edit scanner)
  }

  proof term_ignores_offset(first)
  term = first.term()
  Phrase { start: term, end: term }
}

fn read_limits(edit scanner: Scanner) -> Phrase fails Unreadable {
  claim if succeeds and result.needs_ad() { has_ad_ahead(old scanner) }
  claim if succeeds { result.keeps(doubts_passed(old scanner, scanner)) }
  claim if succeeds { result.start is not none or result.end is not none }
  claim if limits_outline((old scanner).upcoming())?.phrase() is some(said) {
    succeeds and result == said and scanner.token is :end
  }

  (side, first) = read_limit(edit scanner)
  proof term_ignores_offset(first)
  if not (scanner.accept(:conjunction) or scanner.accept(:comma)) {
    return match side {
      :start => Phrase { start: first.term(), end: none }
      :end => Phrase { start: none, end: first.term() }
    }
  }

  offset = scanner.start
  (other_side, second) = read_limit(edit scanner)
  proof term_ignores_offset(second)
  if other_side == side { fail :unexpected(offset) }
  (start, end) = if side is :start { (first, second) } else { (second, first) }
  phrase = Phrase { start: start.term(), end: end.term() }

  // "After 500 BC and before 400" could end in either era.
  if end.lacks_era() and phrase.needs_ad() { fail :ambiguous(end.offset) }
  phrase
}

fn read_limit(edit scanner: Scanner) -> (Side, Draft) fails Unreadable {
  claim if succeeds and (result.1.says_ad() or has_ad_ahead(scanner)) { has_ad_ahead(old scanner) }
  claim if succeeds { result.1.keeps(doubts_passed(old scanner, scanner)) }
  claim if first_limit((old scanner).upcoming()) is some((side, written, size)) {
    succeeds
      and result.0 == side
      and Draft { ..result.1, offset: 0 } == written
      and scanner.upcoming() == (old scanner).upcoming()[size..]
  }

  if not starts_limit(scanner.token) { return read_trailing_limit(edit scanner) }
  if scanner.accept(:by) { return (:end, read_draft(edit scanner)) }
  is_negated = scanner.accept(:negation)
  is_after = scanner.accept(:after)
  if not is_after and not scanner.accept(:before) { fail :unexpected(scanner.start) }

  var draft = read_draft(edit scanner)
  draft.qualifiers.is_exclusive = not is_negated
  (if is_after == is_negated { :end } else { :start }, draft)
}

fn starts_limit(token: Token) -> Bool { token is :negation | :before | :after | :by }

// Reads "1850 or later" or "1850 or earlier". Anything else is no limit, from its first word on.
fn read_trailing_limit(edit scanner: Scanner) -> (Side, Draft) fails Unreadable {
  offset = scanner.start
  draft = read_draft(edit scanner) catch _ { fail :unexpected(offset) }
  side = trailing_side(scanner) else fail :unexpected(offset)
  scanner.advance()
  scanner.advance()
  (side, draft)
}

fn trailing_side(scanner: Scanner) -> Side? {
  if scanner.token is not :alternative { return none }
  match scanner.peek() {
    :later => :start
    :earlier => :end
    else => none
  }
}

// The end of "June 12-15, 1850" shares its start's month.
fn read_draft(edit scanner: Scanner, shared_month: Month? = none) -> Draft fails Unreadable {
  claim if succeeds and (result.says_ad() or has_ad_ahead(scanner)) { has_ad_ahead(old scanner) }
  claim if succeeds { result.keeps(doubts_passed(old scanner, scanner)) }
  claim if first_draft((old scanner).upcoming()) is some((written, size))
      and (shared_month is none or size == (old scanner).upcoming().size) {
    succeeds
      and Draft { ..result, offset: 0 } == written
      and scanner.upcoming() == (old scanner).upcoming()[size..]
  }

  has_touching_c = scanner.token is :touching_c
  is_approximate = scanner.token is :about | :letter_c | :touching_c
  if is_approximate { scanner.advance() }
  _ = scanner.accept(:the)
  (part, is_omitted) = read_part(edit scanner)
  offset = scanner.start
  var era: Era? = none
  name: Name = if is_omitted {
    :omitted
  } else if shared_month is some(month) and day_before_year(scanner) is not none {
    read_after_month(edit scanner, month, edit era)
  } else {
    read_name(edit scanner, edit era)
  }

  has_leading_era = era is not none
  read_era(edit scanner, edit era)
  qualifiers = Qualifiers { is_approximate, is_doubted: scanner.accept(:question_mark) }
  Draft { offset, qualifiers, part, name, era, has_leading_era, has_touching_c }
}

// Also says whether the name after the part is left out, as in "early to mid 1700s".
fn read_part(edit scanner: Scanner) -> (Part, Bool) {
  spec expected = first_part((old scanner).upcoming())
  spec rest = (old scanner).upcoming()[expected.1..]
  claim if has_ad_ahead(scanner) { has_ad_ahead(old scanner) }
  claim passes_no_doubt(old scanner, scanner)
  claim if first_name(rest) is not none {
    result == (expected.0, false) and scanner.upcoming() == rest
  }

  part = part_ahead(scanner) else return (:whole, false)
  if scanner.token is not :part(_) { scanner.advance() }
  scanner.advance()

  // The dash in "mid-1700s" is a hyphen, but the one in "early-mid 1700s" makes a range.
  if scanner.token is :dash {
    var after_dash = scanner
    after_dash.advance()
    if part_ahead(after_dash) is none { scanner = after_dash }
  }

  is_omitted = scanner.token is :to | :dash | :conjunction
  if part.is_half_or_quarter() {
    _ = scanner.accept(:of)
    _ = scanner.accept(:the)
  }

  (part, is_omitted)
}

fn part_ahead(scanner: Scanner) -> Part? {
  match scanner.token {
    :part(part) => part
    :ordinal(number) | :ordinal_word(number) => counted_part(number, scanner.peek())
    :last if scanner.peek() is :quarter => :fourth_quarter
    else => none
  }
}

table counted_part(number: Number, noun: Token) -> Part? {
  1 | :half    => :first_half
  2 | :half    => :second_half
  1 | :quarter => :first_quarter
  2 | :quarter => :second_quarter
  3 | :quarter => :third_quarter
  4 | :quarter => :fourth_quarter
  _ | _        => none
}

// An era may come before a year or after it, but only once.
fn read_era(edit scanner: Scanner, edit era: Era?) {
  if era is none and scanner.token is :era(found) {
    era = found
    scanner.advance()
  }
}

fn read_name(edit scanner: Scanner, edit era: Era?) -> Name fails Unreadable {
  claim if succeeds and (era == :ad or result is :hyphen_year(_, _) or has_ad_ahead(scanner)) {
    old era == :ad or has_ad_ahead(old scanner)
  }

  claim if succeeds { passes_no_doubt(old scanner, scanner) }
  claim if old era is none and first_name((old scanner).upcoming()) is some((name, its_era, size)) {
    succeeds
      and result == name
      and era == its_era
      and scanner.upcoming() == (old scanner).upcoming()[size..]
  }

  read_era(edit scanner, edit era)
  (first, offset) = (as_digits(scanner.token), scanner.start)
  scanner.advance()

  // The hyphen in "19th-century" doesn't make a range.
  if first is :ordinal(_) and scanner.is_at_hyphen() and scanner.peek() is :scale(_) {
    scanner.advance()
  }

  match (first, scanner.token) {
    (:number(day) | :ordinal(day), :month(month)) => {
      scanner.advance()
      if can_follow_start(scanner.token) { return :lone_day(month, day, scanner.start) }
      could_be_year = era is not none and first is :number(_)
      year = read_year(edit scanner, edit era)

      // "AD 14 August 19" could be a day in AD 14 or in AD 19.
      if could_be_year and year <= 31 { fail :unexpected(offset) }
      :day(year, month, day)
    }
    (:ordinal(number), :scale(scale)) => {
      scanner.advance()
      :ordinal(number, scale)
    }
    (:ordinal(number), :letter_c | :touching_c) => {
      scanner.advance()
      :ordinal(number, :century)
    }
    (:ordinal(number), _) => :lone_ordinal(number)
    (:month(month), :to | :dash | :conjunction) => :lone_month(month)
    (:month(month), _) => read_after_month(edit scanner, month, edit era)
    (:number(year) | :grouped(year), _) => :year(year)
    (:plural(year), _) => :plural(year)
    (:hyphen_year(year, scale), _) => :hyphen_year(year, scale)
    (:iso_day(year, month, day), _) => :day(year, month, day)
    (:huge_number, _) => fail :no_such_date(offset)
    else => fail :unexpected(offset)
  }
}

// "Fifth" means just what "5th" does.
fn as_digits(token: Token) -> Token {
  if token is :ordinal_word(number) { :ordinal(number) } else { token }
}

// Reads the rest of "June 1850" or "June 12, 1850".
fn read_after_month(edit scanner: Scanner, month: Month, edit era: Era?) -> Name fails Unreadable {
  claim if succeeds { passes_no_doubt(old scanner, scanner) }

  // "September 4,476" could be a day in 476 or a month in 4476.
  if scanner.token is :grouped(_) { fail :unexpected(scanner.start) }

  if day_before_year(scanner) is some(day) {
    scanner.advance()
    return :day(read_year(edit scanner, edit era), month, day)
  }

  offset = scanner.start
  if as_digits(scanner.token) is :ordinal(day) and can_follow_start(scanner.peek()) {
    scanner.advance()
    return :lone_day(month, day, offset)
  }

  :month(read_year(edit scanner, edit era), month)
}

// Returns the 12, if the scanner is at "12, 1850" or "12th 1850".
fn day_before_year(scanner: Scanner) -> Number? {
  :number(day) | :ordinal(day) = as_digits(scanner.token) else return none
  if day <= 31 and scanner.peek() is :comma | :number(_) | :grouped(_) { day } else { none }
}

// Whether this can come after the name that starts a range.
fn can_follow_start(token: Token) -> Bool { token is :to | :dash | :conjunction | :question_mark }

fn read_year(edit scanner: Scanner, edit era: Era?) -> Number fails Unreadable {
  _ = scanner.accept(:comma)
  read_era(edit scanner, edit era)
  if scanner.token is :huge_number { fail :no_such_date(scanner.start) }
  :number(year) | :grouped(year) = scanner.token else fail :unexpected(scanner.start)
  scanner.advance()
  year
}
