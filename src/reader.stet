// Reads a phrase as the terms at its two ends.
//
//   text   = phrase ["."] | "[" phrase ["."] "]" ["."]
//   phrase = "undated" | "no date" | ["probably"] (term | range | limit [("and" | ",") limit])
//   range  = ["from" | "between"] term ("to" | "-") term | "between" term "and" term
//   limit  = ["not"] ("before" | "after") term | "by" term | term "or" ("later" | "earlier")
//   term   = ["about"] ["the"] [part] [era] name [era] ["?"]
//   part   = "early" ["-"] | "mid" ["-"] | "late" ["-"]
//          | (ordinal ("half" | "quarter") | "last quarter") ["-"] ["of"] ["the"]
//   name   = day month year | month [day] year | number | plural | hyphen_year | iso_day
//          | ordinal (["-"] ("century" | "millennium") | "c.")
//   day    = number | ordinal
//   year   = [","] [era] number
//
// The other words are tokens, which src/tokens has examples of. A term has at most one era. The
// start of a range can leave words to its end, as in "June to August 1850" or "early to mid 1700s",
// and the end can take its month from the start, as in "June 12-15, 1850".
//
// This file reads phrases, ranges and limits. Each term is read as a draft (reader/drafts), which
// is completed if it's in a range (reader/ranges), and then found in the calendar (reader/terms).
// reader/unclear has the wordings that fit the grammar and are still refused.

part reader/drafts, reader/ranges, reader/terms, reader/unclear, proofs/outlines, proofs/reader

import ./bounds { Qualifiers, Side, Term }
import ./calendar { Year }
import ./tokens { CountedScale, Dash, Era, HyphenScale, HyphenYear, Number, Scanner, Token }
import ./units { Month, Part, Scale, Unit }

must not panic

// An end with no term is open.
pub data Phrase { start: Term?, end: Term? }

// Each number is the offset in bytes at which the problem starts.
pub type Unreadable = unexpected(Size) | ambiguous(Size) | no_such_date(Size) | backwards

Unreadable is Shown {
  fn text(self) -> Text {
    match self {
      :unexpected(offset) => "the date can't be understood from byte {offset} on"
      :ambiguous(offset) => "the year at byte {offset} needs all of its digits, or AD or BC"
      :no_such_date(offset) => "the date at byte {offset} isn't in the calendar ({calendar_range})"
      :backwards => "the date ends before it starts"
    }
  }
}

const calendar_range = "{-calendar.first_year} BC to AD {calendar.last_year}"

pub fn read_phrase(text: [u8]) -> Phrase fails Unreadable {
  claim if outline_of(tokens.token_list(text))?.phrase() is some(said) {
    succeeds and result == said
  }

  // However it's worded, an end that could be BC is only taken as AD if the text says so.
  claim if succeeds and result.needs_ad() { says_ad(tokens.token_list(text)) }

  // However it's worded, no doubt is lost.
  claim if succeeds { result.keeps(doubts_in(tokens.token_list(text))) }

  var scanner = Scanner.new(text)
  offset = scanner.start
  is_bracketed = scanner.accept(:opening_bracket)
  phrase = if accept_undated(edit scanner) {
    Phrase { start: none, end: none }
  } else {
    read_ends(edit scanner)
  }

  skip_final_stop(edit scanner)
  if is_bracketed {
    if scanner.token is :end { fail :unexpected(offset) }
    if not scanner.accept(:closing_bracket) { fail :unexpected(scanner.start) }
    skip_final_stop(edit scanner)
  }

  if scanner.token is not :end { fail :unexpected(scanner.start) }
  phrase
}

fn accept_undated(edit scanner: Scanner) -> Bool {
  if scanner.token is :no and scanner.peek() is :date {
    scanner.advance()
    return scanner.accept(:date)
  }

  scanner.accept(:undated)
}

// A full stop after a word is part of that word, so this is for one after a number or a mark.
fn skip_final_stop(edit scanner: Scanner) {
  if scanner.token is :full_stop and scanner.peek() is :end | :closing_bracket { scanner.advance() }
}

fn read_ends(edit scanner: Scanner) -> Phrase fails Unreadable {
  claim if succeeds { result.keeps(doubts_passed(old scanner, scanner)) }
  claim if succeeds and result.needs_ad() { has_ad_ahead(old scanner) }
  claim if (old scanner).token is not :undated
      and outline_of((old scanner).upcoming())?.phrase() is some(said) {
    succeeds and result == said and scanner.token is :end
  }

  is_doubted = scanner.accept(:probably)
  phrase = if starts_limit(scanner.token) {
    read_limits(edit scanner)
  } else {
    read_term_or_range(edit scanner)
  }

  if is_doubted {
    Phrase { start: doubted(phrase.start), end: doubted(phrase.end) }
  } else {
    phrase
  }
}

fn doubted(end: Term?) -> Term? {
  term = try end
  Term { ..term, qualifiers: Qualifiers { ..term.qualifiers, is_doubted: true } }
}

fn read_term_or_range(edit scanner: Scanner) -> Phrase fails Unreadable {
  claim if succeeds and result.needs_ad() { has_ad_ahead(old scanner) }
  claim if succeeds { result.keeps(doubts_passed(old scanner, scanner)) }
  claim if succeeds { result.start is not none or result.end is not none }
  claim if term_or_range_outline((old scanner).upcoming())?.phrase() is some(said) {
    succeeds and result == said and scanner.token is :end
  }

  beginning = scanner
  has_between = scanner.accept(:between)
  needs_end = has_between or scanner.accept(:from)
  first = read_draft(edit scanner)
  (dash, dash_offset) = (scanner.dash(), scanner.start)
  refuse_dash_after_hyphen_year(first, dash, dash_offset)
  if scanner.token is :to | :dash or (has_between and scanner.token is :conjunction) {
    scanner.advance()
    last = read_draft(edit scanner, first.month_and_day()?.0)
    refuse_three_digits_to_hyphen_year(dash, last, dash_offset)
    proof range_ignores_layout(first, last, dash)
    return range_of(first, last, dash)
  }

  if needs_end { fail :unexpected(scanner.start) }

  // Only the last words of "1850 or later" show that it's a limit.
  if trailing_side(scanner) is not none {
    scanner = beginning
    return read_limits(edit scanner)
  }

  proof term_ignores_layout(first)
  term = first.term()
  Phrase { start: term, end: term }
}

fn read_limits(edit scanner: Scanner) -> Phrase fails Unreadable {
  claim if succeeds and result.needs_ad() { has_ad_ahead(old scanner) }
  claim if succeeds { result.keeps(doubts_passed(old scanner, scanner)) }
  claim if succeeds { result.start is not none or result.end is not none }
  claim if limits_outline((old scanner).upcoming())?.phrase() is some(said) {
    succeeds and result == said and scanner.token is :end
  }

  (side, first) = read_limit(edit scanner)
  proof term_ignores_layout(first)
  if not (scanner.accept(:conjunction) or scanner.accept(:comma)) {
    return match side {
      :start => Phrase { start: first.term(), end: none }
      :end => Phrase { start: none, end: first.term() }
    }
  }

  offset = scanner.start
  (other_side, second) = read_limit(edit scanner)
  proof term_ignores_layout(second)
  if other_side == side { fail :unexpected(offset) }
  (start, end) = if side is :start { (first, second) } else { (second, first) }
  phrase = Phrase { start: start.term(), end: end.term() }
  refuse_limits_without_end_era(phrase, end)
  phrase
}

// Whether it ends in an AD year that would also follow its start if it were BC.
fn Phrase.needs_ad(self) -> Bool {
  @start is some(start)
    and @end is some(end)
    and 0 < end.unit.year() <= -calendar.year_containing(start.unit.days().0)
}

fn read_limit(edit scanner: Scanner) -> (Side, Draft) fails Unreadable {
  claim if succeeds and (result.1.says_ad() or has_ad_ahead(scanner)) { has_ad_ahead(old scanner) }
  claim if succeeds { result.1.keeps(doubts_passed(old scanner, scanner)) }
  claim if first_limit((old scanner).upcoming()) is some((side, written, size)) {
    succeeds
      and result.0 == side
      and result.1.without_layout() == written
      and scanner.upcoming() == (old scanner).upcoming()[size..]
  }

  if not starts_limit(scanner.token) { return read_trailing_limit(edit scanner) }
  if scanner.accept(:by) { return (:end, read_draft(edit scanner)) }
  is_negated = scanner.accept(:negation)
  is_after = scanner.accept(:after)
  if not is_after and not scanner.accept(:before) { fail :unexpected(scanner.start) }

  var draft = read_draft(edit scanner)
  draft.qualifiers.is_exclusive = not is_negated
  (if is_after == is_negated { :end } else { :start }, draft)
}

fn starts_limit(token: Token) -> Bool { token is :negation | :before | :after | :by }

// Reads "1850 or later" or "1850 or earlier". Anything else is no limit, from its first word on.
fn read_trailing_limit(edit scanner: Scanner) -> (Side, Draft) fails Unreadable {
  offset = scanner.start
  draft = read_draft(edit scanner) catch _ { fail :unexpected(offset) }
  side = trailing_side(scanner) else fail :unexpected(offset)
  scanner.advance()
  scanner.advance()
  (side, draft)
}

fn trailing_side(scanner: Scanner) -> Side? {
  if scanner.token is not :alternative { return none }
  match scanner.peek() {
    :later => :start
    :earlier => :end
    else => none
  }
}

// ## The words of read_phrase's claims

// Whether there's an "AD", a "CE" or a year with hyphens.
spec fn says_ad(list: [Token]) -> Bool {
  any token in list { token is :era(:ad) | :hyphen_year(_, _) }
}

// A "c." isn't counted as an "about" here, since it can also mean "century".
spec data Doubts { has_about: Bool, has_question_mark: Bool, has_probably: Bool }

spec fn doubts_in(list: [Token]) -> Doubts {
  Doubts {
    has_about: list.has(:about),
    has_question_mark: list.has(:question_mark),
    has_probably: list.has(:probably),
  }
}

// Whether each "about" or "?" is on some end, and a "probably" is on every end that isn't open.
spec fn Phrase.keeps(self, doubts: Doubts) -> Bool {
  (start, end) = (@start?.qualifiers else Qualifiers {}, @end?.qualifiers else Qualifiers {})
  (not doubts.has_about or start.is_approximate or end.is_approximate)
    and (not (doubts.has_question_mark or doubts.has_probably)
      or start.is_doubted
      or end.is_doubted)
    and (not doubts.has_probably
      or ((@start is none or start.is_doubted) and (@end is none or end.is_doubted)))
}
