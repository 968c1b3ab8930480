// Texts that differ only in their case and digits have the same tokens, but for their numbers.

part of tokens

pub spec fn are_alike(text: [u8], model: [u8]) -> Bool {
  text.size == model.size and text.size <= Size.max_items() and every at, byte in model {
    text[at].lower_ascii() == byte.lower_ascii() or (text[at].is_digit() and byte.is_digit())
  }
}

pub spec fn Token.number_in(self) -> Number? {
  if self is :number(number) | :plural(number) | :ordinal(number) { number } else { none }
}

pub spec fn Token.with_number(self, number: Number) -> Token {
  match self {
    :number(_) => :number(number)
    :plural(_) => :plural(number)
    :ordinal(_) => :ordinal(number)
    else => self
  }
}

// Returns the model's first token and its size, if that's a word or a mark.
pub fn leading_word(model: [u8]) -> (Token, Size)? {
  claim if result is some((token, size)) { 0 < size <= model.size and token.number_in() is none }

  if (try model.first()).is_digit() or starts_with_touching_c(model) { return none }
  (token, size) = if model[0].is_letter() { word_token(model) } else { first_token(model) }
  if token is :end | :unknown | :number(_) | :plural(_) | :ordinal(_) | :iso_day(_, _, _) {
    none
  } else {
    (token, size)
  }
}

// The same if it's a number with this many digits. The token has the label in place of its value.
pub fn leading_number(model: [u8], digit_count: u8, label: Number) -> (Token, Size)? {
  claim if result is some((token, size)) {
    0 < digit_count <= size <= model.size and token.number_in() == label
  }

  if not (0 < digit_count <= model.size and number_ends_at(model, digit_count)) { return none }
  (token, suffix_size) = with_suffix(label, model[digit_count..])
  (token, digit_count + suffix_size)
}

pub proof fn alike_text_has_the_word(text: [u8], model: [u8]) {
  require are_alike(text, model)

  claim if leading_word(model) is some((token, size)) {
    token_list(text) == [token] + token_list(text[size..])
  }

  if leading_word(model) is not none {
    if model[0].is_letter() {
      same_word_is_same_token(
        text,
        model,
        model.find_where(byte => not is_in_word(byte)) else model.size,
      )
    }
  }
}

pub proof fn alike_text_has_its_number(
  text: [u8],
  model: [u8],
  digit_count: u8,
  label: Number,
  number: Number,
) {
  require are_alike(text, model),
    digit_count <= text.size,
    text[..digit_count].parse_digits(10) == number

  claim if leading_number(model, digit_count, label) is some((token, size)) {
    token_list(text) == [token.with_number(number)] + token_list(text[size..])
  }

  if leading_number(model, digit_count, label) is not none {
    digits_are_a_number(text, digit_count, number)
    alike_text_has_the_suffix(text[digit_count..], model[digit_count..], label, number)
  }
}

proof fn alike_text_has_the_suffix(text: [u8], model: [u8], label: Number, number: Number) {
  require are_alike(text, model)

  claim with_suffix(number, text).0 == with_suffix(label, model).0.with_number(number)
  claim with_suffix(number, text).1 == with_suffix(label, model).1

  // The two texts agree on each suffix that with_suffix tries.
  alike_text_starts_alike(text, model, "s")
  alike_text_starts_alike(text, model, "'s")
  alike_text_starts_alike(text, model, "’s")
  alike_text_starts_alike(text, model, "st")
  alike_text_starts_alike(text, model, "nd")
  alike_text_starts_alike(text, model, "rd")
  alike_text_starts_alike(text, model, "th")
}

proof fn alike_text_starts_alike(text: [u8], model: [u8], word: Str) {
  require are_alike(text, model),
    word.size <= longest_word,
    every byte in word.bytes { not byte.is_digit() }

  claim starts_with_word(text, word) == starts_with_word(model, word)
}

pub proof fn iso_day_is_one_token(text: [u8], year: Number, month: Number, day: Number) {
  require text.size == 10, text[4] == '-', text[7] == '-', text[..4].parse_digits(10) == year
  require text[5..7].parse_digits(10) == month, text[8..].parse_digits(10) == day

  claim token_list(text) == [Token.iso_day(year, month, day)]

  prove digit_of(text[..4][0]) < 10 and digit_of(text[8..][0]) < 10 and digit_of(text[8..][1]) < 10
  prove text.skip(8, digits) == 10
}

pub proof fn hyphen_year_is_one_token(text: [u8], digit_count: Int, number: Number) {
  require text.size == 4, (digit_count, number) is (3, 100..=209) | (2, 10..=20)
  require text[..digit_count].parse_digits(10) == number, text[digit_count] == '-', text[3] == '-'

  claim token_list(text) == [
    if digit_count == 3 {
      Token.hyphen_year(number * 10, :decade)
    } else {
      Token.hyphen_year(number * 100, :century)
    },
  ]

  hyphens_end_a_year(text, digit_count, number)
}
