// Splits a phrase into the tokens of the vocabulary, without allocating.

part proofs/spelling, proofs/likeness

import ./units { Month, Part, Scale }

must not panic

pub type Era = bc | ad

// Nothing in a date has more than five digits.
pub type Number = Int where 0 <= it <= 99_999

// What can follow an ordinal, as in "18th century".
pub type CountedScale = Scale where it is :century | :millennium

// What a year with hyphens can stand for, as "185-" and "18--" do, and the first year of that.
// None is after 2099, since "750-" is a year with no known end, and not the 7500s.
pub type HyphenScale = Scale where it is :decade | :century
pub type HyphenYear = Int where 1000 <= it <= 2099

pub type Token =
  | number(Number)
  | grouped(Number)                       // 30,000
  | plural(Number)                        // 1920s
  | hyphen_year(HyphenYear, HyphenScale)  // 185-, as 1850
  | ordinal(Number)                       // 18th
  | ordinal_word(Number)                  // eighteenth
  | iso_day(Number, Number, Number)       // 1850-06-12
  | huge_number
  | month(Month)
  | part(Part)
  | half
  | quarter
  | last
  | of
  | scale(CountedScale)
  | era(Era)
  | about
  | letter_c    // "c." is circa before a date, and century after an ordinal.
  | touching_c  // The same with a digit straight after it, as in "c1850" or "C2".
  | question_mark
  | probably
  | before
  | after
  | by
  | later
  | earlier
  | negation
  | alternative
  | conjunction
  | between
  | from
  | to
  | the
  | dash
  | comma
  | full_stop
  | opening_bracket
  | closing_bracket
  | no
  | date
  | undated
  | unknown
  | end

const spaces = ascii_set(" \t\r\n")
const no_break_space = "\u{a0}"
const digits = ascii_set("0123456789")
const longest_word = "seventeenth".size

// How a :dash token is written.
pub type Dash =
  | hyphen
  | hyphen_after_three_digits  // "185-190", and not "185 -190" or "1,850-60"
  | long                       // An en or em dash

// Holds the next token, which is text[start..end].
pub type Scanner {
  text: [u8],
  pub readonly token: Token,
  pub readonly start: Size,
  end: Size,
  previous_start: Size = 0,  // Where the token before it starts
} where previous_start <= start <= end <= text.size
  claim @end > 0 or @token is :end | :unknown  // So a text has no more tokens than bytes.
  claim if are_three_digits(@text[@start..@end]) { @token is :number(0..=999) }

// All of a text's tokens, as far as the first that's unknown.
pub spec fn token_list(text: [u8]) -> [Token] {
  opaque

  decreases text.size
  claim result.size <= min(text.size, Size.max_items())

  if text.size > Size.max_items() { return [] }
  rest = text[space_size(text)..]
  (token, size) = first_token(rest)
  if token is :end {
    []
  } else if token is :unknown {
    [token]
  } else {
    [token] + token_list(rest[size..])
  }
}

// The next token, and those after it.
pub spec fn Scanner.upcoming(self) -> [Token] {
  opaque

  claim @token == (result.first() else :end) and result.size <= Size.max_items()

  if @token is :end {
    []
  } else if @token is :unknown {
    [@token]
  } else {
    [@token] + token_list(@text[@end..])
  }
}

pub fn Scanner.new(text: [u8]) -> Scanner {
  claim result.upcoming() == token_list(text)

  var scanner = Scanner { text, token: :end, start: 0, end: 0 }
  scanner.advance()
  scanner
}

pub inline fn Scanner.advance(edit self) {
  claim @upcoming() == token_list((old @text)[old @end..])
  claim if old @token is not :end | :unknown { @upcoming() == (old self).upcoming()[1..] }
  claim @can_follow(old @token)

  @previous_start = @start
  @start = @end + leading_space(@text[@end..])
  (token, size) = first_token(@text[@start..])
  @token = token
  @end = @start + size
}

// Returns the token after the next one.
pub fn Scanner.peek(self) -> Token {
  claim if @token is not :end | :unknown { result == (@upcoming().get(1) else :end) }

  rest = @text[@end..]
  first_token(rest[leading_space(rest)..]).0
}

// Moves past the next token if it's this one.
pub inline fn Scanner.accept(edit self, token: Token) -> Bool {
  if @token != token { return false }
  @advance()
  true
}

// Returns none if the next token isn't a dash.
pub inline fn Scanner.dash(self) -> Dash? {
  if @token is not :dash { return none }
  if @end - @start > "-".size { return :long }
  if are_three_digits(@text[@previous_start..@start]) {
    :hyphen_after_three_digits
  } else {
    :hyphen
  }
}

inline fn are_three_digits(text: [u8]) -> Bool {
  text.size == 3 and text.all(byte => byte.is_digit())
}

// Whether the scanner's dash, if it's at one, is of a kind that can come after this token.
pub spec fn Scanner.can_follow(self, previous: Token) -> Bool {
  opaque

  @dash() != :hyphen_after_three_digits or previous is :number(0..=999)
}

// Whether the next token is a number below 10 that starts with one digit, as "7" is and "07" isn't.
pub inline fn Scanner.is_at_one_digit(self) -> Bool {
  @token is :number(0..=9) | :grouped(0..=9) and @text[@start..].skip(0, digits) == 1
}

// Counts the bytes of the spaces that the text starts with.
inline fn leading_space(text: [u8]) -> Size {
  claim result <= text.size and result == space_size(text)

  var size: Size = 0
  while size < text.size {
    invariant size <= text.size and space_size(text) == size + space_size(text[size..])
    decreases text.size - size

    if spaces.has(text[size]) {
      size += 1
    } else if text[size..].starts_with(no_break_space) {
      size += no_break_space.size
    } else {
      break
    }
  }

  size
}

spec fn space_size(text: [u8]) -> Int {
  decreases text.size
  claim 0 <= result <= text.size

  if text.size > 0 and text[0] is ' ' | '\t' | '\r' | '\n' { return 1 + space_size(text[1..]) }
  if text.size > 1 and text[0] == 0xc2 and text[1] == 0xa0 { 2 + space_size(text[2..]) } else { 0 }
}

// This and the functions below return a token and its size in bytes.
fn first_token(text: [u8]) -> (Token, Size) {
  claim result.1 <= text.size
  claim result.1 > 0 or result.0 is :unknown | :end
  claim if are_three_digits(text[..result.1]) { result.0 is :number(0..=999) }

  first = text.first() else return (:end, 0)
  if first.is_digit() { return numeric_token(text) }
  if first.is_letter() {
    if starts_with_touching_c(text) { return (:touching_c, 1) }
    word = word_token(text)
    return if word.0 is :unknown { hyphenated_token(text) } else { word }
  }

  match first {
    '?' => (:question_mark, 1)
    '-' => (:dash, 1)
    ',' => (:comma, 1)
    '.' => (:full_stop, 1)
    '[' => (:opening_bracket, 1)
    ']' => (:closing_bracket, 1)
    _ if text.starts_with("(?)") => (:question_mark, 3)
    _ if text.starts_with("–") or text.starts_with("—") => (:dash, "–".size)
    else => (:unknown, 0)
  }
}

inline fn starts_with_touching_c(text: [u8]) -> Bool {
  text.size >= 2 and text[0] is 'c' | 'C' and text[1].is_digit()
}

fn numeric_token(text: [u8]) -> (Token, Size) {
  claim result.1 <= text.size
  claim if text.size > 0 and text[0].is_digit() { result.1 > 0 or result.0 is :unknown }

  if iso_day(text) is some(day) { return (day, 10) }
  size = text.skip(0, digits)
  leading = number_in(text[..size]) else return (:huge_number, size)
  rest = text[size..]
  if thousands_group(rest) is some(group) {
    number = Number.of(leading * 1000 + group) else return (:huge_number, size + 4)
    return (:grouped(number), size + 4)
  }

  if hyphen_year(leading, size, rest) is some(year) { return (year, 4) }
  (token, suffix_size) = with_suffix(leading, rest)
  (token, size + suffix_size)
}

// Reads the hyphens of "185-" or "18--".
inline fn hyphen_year(number: Number, digit_count: Size, rest: [u8]) -> Token? {
  token: Token = match (digit_count, number) {
    (3, 100..=209) if rest.starts_with("-") => :hyphen_year(number * 10, :decade)
    (2, 10..=20) if rest.starts_with("--") => :hyphen_year(number * 100, :century)
    else => return none
  }

  if can_follow_hyphen_year(rest[4 - digit_count..]) { token } else { none }
}

// Whether the text starts with anything but another date. If one follows, as in "185- 190" or
// "185-AD 190", the hyphen makes a range.
fn can_follow_hyphen_year(text: [u8]) -> Bool {
  var at = leading_space(text)
  (word, size) = word_token(text[at..])
  if word is :era(_) { at += size + leading_space(text[at + size..]) }
  next = text.get(at) else return true
  if not next.is_letter() { return not next.is_digit() }
  word_token(text[at..]).0 is :to | :conjunction | :alternative
}

// The size is that of the suffix. Any other letters are the next token, as in "500BC".
inline fn with_suffix(number: Number, rest: [u8]) -> (Token, Size) {
  claim result.1 <= rest.size

  // Most numbers have no suffix, so this saves trying each one.
  if rest.is_empty() or rest[0] is ' ' | '-' | ',' { return (:number(number), 0) }
  if starts_with_word(rest, "s") { return (:plural(number), 1) }
  if starts_with_word(rest, "'s") { return (:plural(number), 2) }
  if starts_with_word(rest, "’s") { return (:plural(number), "’s".size) }
  for suffix in ["th", "st", "nd", "rd"] {
    if starts_with_word(rest, suffix) { return (:ordinal(number), suffix.size) }
  }

  (:number(number), 0)
}

fn word_token(text: [u8]) -> (Token, Size) {
  claim result.1 <= text.size
  claim if text.size > 0 and text[0].is_letter() { result.1 > 0 or result.0 is :unknown }
  claim every end: Size {
    if is_word(text, end) {
      word = letters_before(text, end)
      if word.size > longest_word {
        result.0 is :unknown and result.1 == 0
      } else {
        result.0 == meaning(word) and result.1 == end
      }
    }
  }

  // Dots are dropped, so that "B.C." is "bc".
  var letters = [u8(0); longest_word], count = 0
  for size, byte in text {
    invariant 0 <= count <= longest_word and letters[..count] == letters_before(text, size)
    invariant every at in 0..size { is_in_word(text[at]) }

    if byte == '.' { continue }
    if not byte.is_letter() { return (meaning(letters[..count]), size) }
    if count == longest_word { return (:unknown, 0) }
    letters[count] = byte.lower_ascii()
    count += 1
  }

  (meaning(letters[..count]), text.size)
}

// These start with letters that mean nothing on their own.
fn hyphenated_token(text: [u8]) -> (Token, Size) {
  if starts_with_word(text, "twenty-first") { return (:ordinal_word(21), "twenty-first".size) }
  if text.starts_with_no_case_ascii("pre-") { return (:before, "pre-".size) }
  if text.starts_with_no_case_ascii("post-") { return (:after, "post-".size) }
  (:unknown, 0)
}

fn number_in(text: [u8]) -> Number? { Number.of(try text.parse_digits(10)) }

fn iso_day(text: [u8]) -> Token? {
  claim if result is not none { text.size >= 10 }

  if text.size < 10 or text[4] != '-' or text[7] != '-' or text.skip(8, digits) != 10 {
    return none
  }

  :iso_day(try number_in(text[..4]), try number_in(text[5..7]), try number_in(text[8..10]))
}

// Reads the ",000" of "30,000".
fn thousands_group(text: [u8]) -> Number? {
  claim if result is not none { text.size >= 4 }

  if text.starts_with(",") and text.skip(1, digits) == 4 { number_in(text[1..4]) } else { none }
}

inline fn starts_with_word(text: [u8], word: Str) -> Bool {
  claim if result { word.size <= text.size }

  text.size >= word.size
    and text[..word.size].equals_no_case_ascii(word)
    and not (text.get(word.size) is some(next) and next.is_letter())
}

table meaning(word: [u8]) -> Token {
  "about" or "circa" or "ca" or "around" => :about
  "c"                                    => :letter_c
  "probably" or "possibly"               => :probably
  "early"                                => :part(:early)
  "mid"                                  => :part(:mid)
  "late"                                 => :part(:late)
  "half"                                 => :half
  "quarter"                              => :quarter
  "last"                                 => :last
  "of"                                   => :of
  "century" or "centuries" or "cent"     => :scale(:century)
  "millennium" or "millennia"            => :scale(:millennium)
  "bc" or "bce"                          => :era(:bc)
  "ad" or "ce"                           => :era(:ad)
  "before"                               => :before
  "after"                                => :after
  "by"                                   => :by
  "later"                                => :later
  "earlier"                              => :earlier
  "or"                                   => :alternative
  "not"                                  => :negation
  "and"                                  => :conjunction
  "between"                              => :between
  "from"                                 => :from
  "to"                                   => :to
  "the"                                  => :the
  "undated" or "unknown" or "nd"         => :undated
  "no"                                   => :no
  "date"                                 => :date
  "january" or "jan"                     => :month(1)
  "february" or "feb"                    => :month(2)
  "march" or "mar"                       => :month(3)
  "april" or "apr"                       => :month(4)
  "may"                                  => :month(5)
  "june" or "jun"                        => :month(6)
  "july" or "jul"                        => :month(7)
  "august" or "aug"                      => :month(8)
  "september" or "sep" or "sept"         => :month(9)
  "october" or "oct"                     => :month(10)
  "november" or "nov"                    => :month(11)
  "december" or "dec"                    => :month(12)
  "first"                                => :ordinal_word(1)
  "second"                               => :ordinal_word(2)
  "third"                                => :ordinal_word(3)
  "fourth"                               => :ordinal_word(4)
  "fifth"                                => :ordinal_word(5)
  "sixth"                                => :ordinal_word(6)
  "seventh"                              => :ordinal_word(7)
  "eighth"                               => :ordinal_word(8)
  "ninth"                                => :ordinal_word(9)
  "tenth"                                => :ordinal_word(10)
  "eleventh"                             => :ordinal_word(11)
  "twelfth"                              => :ordinal_word(12)
  "thirteenth"                           => :ordinal_word(13)
  "fourteenth"                           => :ordinal_word(14)
  "fifteenth"                            => :ordinal_word(15)
  "sixteenth"                            => :ordinal_word(16)
  "seventeenth"                          => :ordinal_word(17)
  "eighteenth"                           => :ordinal_word(18)
  "nineteenth"                           => :ordinal_word(19)
  "twentieth"                            => :ordinal_word(20)
  else                                   => :unknown
}
