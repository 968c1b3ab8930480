// How printed dates spell their tokens, and a proof that the scanner reads those spellings back.

part of tokens

// A token that's never printed as a word has an empty one.
pub table standard_word(token: Token) -> Str {
  :about              => "about"
  :part(:early)       => "early"
  :part(:mid)         => "mid"
  :part(:late)        => "late"
  :ordinal_word(1)    => "first"
  :ordinal_word(2)    => "second"
  :ordinal_word(3)    => "third"
  :ordinal_word(4)    => "fourth"
  :half               => "half"
  :quarter            => "quarter"
  :of                 => "of"
  :the                => "the"
  :scale(:century)    => "century"
  :scale(:millennium) => "millennium"
  :era(:bc)           => "BC"
  :era(:ad)           => "AD"
  :before             => "before"
  :after              => "after"
  :negation           => "not"
  :conjunction        => "and"
  :to                 => "to"
  :undated            => "undated"
  :month(1)           => "January"
  :month(2)           => "February"
  :month(3)           => "March"
  :month(4)           => "April"
  :month(5)           => "May"
  :month(6)           => "June"
  :month(7)           => "July"
  :month(8)           => "August"
  :month(9)           => "September"
  :month(10)          => "October"
  :month(11)          => "November"
  :month(12)          => "December"
  else                => ""
}

pub spec fn ordinal_suffix(number: Int) -> [u8] {
  match number % 10 {
    _ if number / 10 % 10 == 1 => "th"
    1 => "st"
    2 => "nd"
    3 => "rd"
    else => "th"
  }
}

pub spec fn Token.spelling(self) -> [u8] {
  match self {
    :number(number) => decimal(number)
    :plural(number) => decimal(number) + "s"
    :hyphen_year(year, _) => decimal(year / 10) + "-"
    :ordinal(number) => decimal(number) + ordinal_suffix(number)
    :question_mark => "?"
    else => standard_word(self).bytes
  }
}

pub spec fn Token.is_printed(self) -> Bool {
  match self {
    :number(_) | :plural(_) | :ordinal(_) | :month(_) | :scale(_) | :era(_) => true
    :about | :question_mark | :before | :after | :negation | :conjunction | :to | :undated => true
    :half | :quarter | :of | :the => true
    :hyphen_year(year, scale) => scale is :decade and units.needs_hyphen(year)
    :part(part) => part is :early | :mid | :late
    :ordinal_word(number) => 1 <= number <= 4
    else => false
  }
}

// Whether no year's hyphen could be taken for the dash of a range.
pub spec fn has_clear_hyphens(list: [Token]) -> Bool {
  every at in 1..list.size {
    if list[at - 1] is :hyphen_year(_, _) { list[at] is :question_mark | :to | :conjunction }
  }
}

// Tokens have a space between them, except before a "?".
pub spec fn spelled(list: [Token]) -> [u8] {
  opaque

  if list.size == 0 {
    []
  } else {
    list[0].spelling() + gap_before(list[1..]) + spelled(list[1..])
  }
}

pub spec fn gap_before(list: [Token]) -> [u8] {
  if list.size == 0 or list[0] is :question_mark { [] } else { " " }
}

pub proof fn spellings_join(a: [Token], b: [Token]) {
  claim spelled(a + b)
    == if a.size == 0 { spelled(b) } else { spelled(a) + gap_before(b) + spelled(b) }

  if a.size > 0 { spellings_join(a[1..], b) }
}

pub proof fn short_list_is_spelled(list: [Token]) {
  require list.size <= 4

  claim spelled(list)
    == piece_of(list, 0) + piece_of(list, 1) + piece_of(list, 2) + piece_of(list, 3)
}

// A token's spelling, and any space before it.
pub spec fn piece_of(list: [Token], at: Int) -> [u8] {
  if not (0 <= at < list.size) { return [] }
  if at == 0 or list[at] is :question_mark {
    list[at].spelling()
  } else {
    " " + list[at].spelling()
  }
}

pub proof fn spelled_tokens_are_read_back(list: [Token]) {
  require spelled(list).size <= Size.max_items(), every token in list { token.is_printed() }
  require has_clear_hyphens(list)

  claim token_list(spelled(list)) == list

  if list.size > 0 {
    rest = gap_before(list[1..]) + spelled(list[1..])
    if list[0] is :hyphen_year(year, _) {
      link_can_follow_hyphen_year(list[1..])
      decade_is_read_back(year, rest)
    } else {
      spelling_is_read_back(list[0], rest)
    }

    spelled_tokens_are_read_back(list[1..])
    if gap_before(list[1..]).size > 0 { space_is_skipped(rest) }

    first_token_starts_the_list(spelled(list))
  }
}

pub proof fn space_is_skipped(text: [u8]) {
  require 0 < text.size <= Size.max_items(), text[0] == ' '

  claim token_list(text) == token_list(text[1..])
}

pub proof fn first_token_starts_the_list(text: [u8]) {
  require text.size <= Size.max_items(), first_token(text).0 is not :end | :unknown

  claim token_list(text) == [first_token(text).0] + token_list(text[first_token(text).1..])
}

proof fn spelling_is_read_back(token: Token, rest: [u8]) {
  spec text = token.spelling() + rest

  require token.is_printed(), text.size <= Size.max_items(), rest.size == 0 or rest[0] is ' ' | '?'
  require token is not :hyphen_year(_, _)

  claim first_token(text).0 == token and first_token(text).1 == token.spelling().size

  if token is :number(number) | :plural(number) | :ordinal(number) {
    size = decimal(number).size
    number_reads_back(number, 0)
    prove text[..size] == decimal(number)
    digits_are_a_number(text, size, number)
    prove with_suffix(number, text[size..]).0 == token
      and with_suffix(number, text[size..]).1 == token.spelling().size - size
  } else if token is not :question_mark {
    prove checked_words.list.has(token)
    prove is_word_right(token)
    same_word_is_same_token(text, standard_word(token), standard_word(token).size)
  }
}

proof fn link_can_follow_hyphen_year(list: [Token]) {
  spec text = gap_before(list) + spelled(list)

  require text.size <= Size.max_items(),
    list.size == 0 or list[0] is :question_mark | :to | :conjunction

  claim can_follow_hyphen_year(text)

  if list.size > 0 and list[0] is not :question_mark {
    rest = gap_before(list[1..]) + spelled(list[1..])
    spelling_is_read_back(list[0], rest)
  }
}

proof fn decade_is_read_back(year: HyphenYear, rest: [u8]) {
  spec token = Token.hyphen_year(year, :decade)
  spec text = token.spelling() + rest

  require token.is_printed(), text.size <= Size.max_items(), can_follow_hyphen_year(rest)

  claim first_token(text).0 == token and first_token(text).1 == token.spelling().size

  hyphens_end_a_year(text, 3, year / 10)
}

proof fn hyphens_end_a_year(text: [u8], digit_count: Int, number: Number) {
  require 4 <= text.size <= Size.max_items(), can_follow_hyphen_year(text[4..])
  require (digit_count, number) is (3, 100..=209) | (2, 10..=20)
  require text[..digit_count].parse_digits(10) == number, text[digit_count] == '-', text[3] == '-'

  claim first_token(text).1 == 4
  claim first_token(text).0
    == if digit_count == 3 {
      Token.hyphen_year(number * 10, :decade)
    } else {
      Token.hyphen_year(number * 100, :century)
    }

  prove every at in 0..digit_count { text[at].is_digit() }
}

// Digits are read as a number, unless they start "1850-06-12", "30,000", "185-" or "18--".
fn number_ends_at(text: [u8], size: Size) -> Bool {
  next = text.get(size) else return true
  not next.is_digit()
    and (next != ',' or text.get(size + 1) == ' ')
    and (next != '-' or size != 4 or text.get(7) != '-')
    and (next != '-' or size is not 2 | 3 or (text.get(size + 1) is some(byte) and byte.is_digit()))
}

proof fn digits_are_a_number(text: [u8], size: Int, number: Number) {
  require 0 < size <= text.size <= Size.max_items(), text[..size].parse_digits(10) == number
  require number_ends_at(text, size)

  claim first_token(text).0 == with_suffix(number, text[size..]).0
  claim first_token(text).1 == size + with_suffix(number, text[size..]).1

  prove every at in 0..size { text[at].is_digit() } by { prove digit_of(text[..size][at]) < 10 }
  prove iso_day(text) is none
}

spec fn is_in_word(byte: u8) -> Bool { byte.is_letter() or byte == '.' }

spec fn is_word(text: [u8], size: Int) -> Bool {
  0 <= size <= text.size
    and (every at in 0..size { is_in_word(text[at]) })
    and (size == text.size or not is_in_word(text[size]))
}

spec fn letters_before(text: [u8], end: Int) -> [u8] {
  if not (0 < end <= text.size) { return [] }
  if text[end - 1] == '.' {
    letters_before(text, end - 1)
  } else {
    letters_before(text, end - 1) + [text[end - 1].lower_ascii()]
  }
}

// Neither a word's case nor what follows it matters.
proof fn same_word_is_same_token(a: [u8], b: [u8], size: Int) {
  require 0 < size <= a.size <= Size.max_items(),
    size <= b.size <= Size.max_items(),
    b[0].is_letter()
  require every at in 0..size {
    is_in_word(b[at]) and a[at].lower_ascii() == b[at].lower_ascii()
  }

  require size == a.size or not is_in_word(a[size]), size == b.size or not is_in_word(b[size])

  claim word_token(a) == word_token(b)
}

// The build checks that each standard word, on its own, is read as its token.
const checked_words: CheckedWords = CheckedWords.of([
  :about,
  :part(:early),
  :part(:mid),
  :part(:late),
  :ordinal_word(1),
  :ordinal_word(2),
  :ordinal_word(3),
  :ordinal_word(4),
  :half,
  :quarter,
  :of,
  :the,
  :scale(:century),
  :scale(:millennium),
  :era(:bc),
  :era(:ad),
  :before,
  :after,
  :negation,
  :conjunction,
  :to,
  :undated,
  :month(1),
  :month(2),
  :month(3),
  :month(4),
  :month(5),
  :month(6),
  :month(7),
  :month(8),
  :month(9),
  :month(10),
  :month(11),
  :month(12),
])

type CheckedWords { list: List<Token> }
  claim every token in @list { is_word_right(token) }

fn CheckedWords.of(list: [Token]) -> CheckedWords {
  CheckedWords { list: list.filter(is_word_right) }
}

fn is_word_right(token: Token) -> Bool {
  word = standard_word(token).bytes
  (every at in 0..word.size { word[at].is_letter() }) and word_token(word) == (token, word.size)
}
