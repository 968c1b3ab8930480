// All the phrases of a template have one outline, but for their numbers. The build finds it, with a
// label in place of each number.

part of shapes

// The hundreds and the last two digits of a phrase's first number, and then those of its second.
type Pair = Int where 0 <= it <= 99
type Pairs = [Pair; 4]

const first_label = 0
const second_label = 1
const short_year_label = 2  // The 1860 of "1850-60".

fn hundreds_pair(label: Int) -> Int {
  if label == second_label { 2 } else { 0 }
}

fn last_pair(label: Int) -> Int {
  if label == first_label { 1 } else { 3 }
}

fn number_for(label: Int, pairs: Pairs) -> Number {
  100 * pairs[hundreds_pair(label)] + pairs[last_pair(label)]
}

// Says where one of the pairs' eight digits is in the text. A short number lacks its first few.
fn Template.place_of(self, digit: Int) -> Int? {
  require 0 <= digit < 8

  numeral = try @numerals.get(digit / 4)
  offset = Int(numeral.size) - 4 + digit % 4
  if offset >= 0 { numeral.start + offset } else { none }
}

spec fn Template.digit_in(self, text: [u8], digit: Int) -> Int {
  if 0 <= digit < 8 and @place_of(digit) is some(at) and at < text.size { text[at] % 16 } else { 0 }
}

// Whether the text is the template with these numbers, in either case.
spec fn Template.is_filled_as(self, text: [u8], pairs: Pairs) -> Bool {
  opaque

  tokens.are_alike(text, @text) and every k in 0..4 {
    pairs[k] == 10 * @digit_in(text, 2 * k) + @digit_in(text, 2 * k + 1)
  }
}

spec fn filled_token(token: Token, pairs: Pairs) -> Token {
  if token is :iso_day(year, month, day) {
    return :iso_day(number_for(year, pairs), month, number_for(day, pairs))
  }

  if token.number_in() is some(label) { token.with_number(number_for(label, pairs)) } else { token }
}

spec fn filled_tokens(labeled: [Token], pairs: Pairs) -> [Token] {
  labeled.map(token => filled_token(token, pairs))
}

fn filled_name(name: Name, pairs: Pairs) -> Name {
  match name {
    :day(year, month, day) => :day(number_for(year, pairs), month, number_for(day, pairs))
    :month(year, month) => :month(number_for(year, pairs), month)
    :year(year) => :year(number_for(year, pairs))
    :plural(year) => :plural(number_for(year, pairs))
    :ordinal(number, scale) => :ordinal(number_for(number, pairs), scale)
    :lone_ordinal(number) => :lone_ordinal(number_for(number, pairs))
    :hyphen_year(_, _) | :lone_month(_) | :lone_day(_, _, _) | :omitted => name
  }
}

fn filled_draft(draft: Draft, pairs: Pairs) -> Draft {
  Draft { ..draft, name: filled_name(draft.name, pairs) }
}

spec fn filled_outline(outline: Outline, pairs: Pairs) -> Outline {
  match outline {
    :single(draft) => :single(filled_draft(draft, pairs))
    :range(first, last) => :range(filled_draft(first, pairs), filled_draft(last, pairs))
    :limits(start, end) => :limits(
      if start is some(draft) { filled_draft(draft, pairs) } else { none },
      if end is some(draft) { filled_draft(draft, pairs) } else { none },
    )
  }
}

// Whether each of the template's phrases starts with these tokens, which end at this byte.
spec fn Template.starts_with(self, labeled: [Token], end: Int) -> Bool {
  opaque

  every text: List<u8> {
    every pairs: Pairs {
      if @is_filled_as(text, pairs) and 0 <= end <= text.size {
        tokens.token_list(text) == filled_tokens(labeled, pairs) + tokens.token_list(text[end..])
      }
    }
  }
}

fn Template.labeled_tokens(self) -> List<Token>? {
  claim if result is some(labeled) { @starts_with(labeled, @text.size) }

  var labeled = List<Token>(), at: Size = 0
  while at < @text.size {
    decreases @text.size - at

    if @text[at] == ' ' {
      proof space_adds_no_token(self, labeled, at)
      at += 1
    } else {
      (token, size) = try @labeled_token_at(at)
      if size == 0 { return none }
      proof token_comes_next(self, labeled, at, token, size)
      labeled.push(token)
      at += size
    }
  }

  labeled
}

fn Template.labeled_token_at(self, at: Size) -> (Token, Size)? {
  require at <= @text.size
  claim if result is some((_, size)) { 0 < size <= @text.size - at }

  rest = @text.bytes[at..]
  label = if @numerals.get(first_label) is some(first) and first.start == at {
    first_label
  } else {
    second_label
  }

  if @numerals.get(label) is some(numeral) and numeral.start == at {
    if not (try rest.slice(0, numeral.size)).all(byte => byte.is_digit()) { return none }
    return tokens.leading_number(rest, numeral.size, label)
  }

  tokens.leading_word(rest)
}

proof fn space_adds_no_token(template: Template, labeled: [Token], at: Size) {
  require at < template.text.size, template.text[at] == ' ', template.starts_with(labeled, at)

  claim template.starts_with(labeled, at + 1)

  prove every text: List<u8> {
    if tokens.are_alike(text, template.text) {
      tokens.token_list(text[at..]) == tokens.token_list(text[at + 1..])
    }
  }
}

proof fn token_comes_next(
  template: Template,
  labeled: [Token],
  at: Size,
  token: Token,
  size: Size,
) {
  require at < template.text.size, template.labeled_token_at(at) == (token, size)
  require template.starts_with(labeled, at)

  claim template.starts_with(labeled + [token], at + size)

  prove every text: List<u8> {
    every pairs: Pairs {
      if template.is_filled_as(text, pairs) and at + size <= text.size {
        tokens.token_list(text)
          == filled_tokens(labeled + [token], pairs) + tokens.token_list(text[at + size..])
      }
    }
  } by {
    phrase_has_the_token(template, text, pairs, at, token, size)
  }
}

proof fn phrase_has_the_token(
  template: Template,
  text: [u8],
  pairs: Pairs,
  at: Size,
  token: Token,
  size: Size,
) {
  require at < template.text.size, template.labeled_token_at(at) == (token, size)
  require template.is_filled_as(text, pairs), at + size <= text.size

  claim tokens.token_list(text[at..])
    == [filled_token(token, pairs)] + tokens.token_list(text[at + size..])

  model = template.text.bytes[at..]
  if token.number_in() is some(label) {
    digit_count = template.numerals[label].size

    numeral_has_its_number(template, text, pairs, label)
    tokens.alike_text_has_its_number(
      text[at..],
      model,
      digit_count,
      label,
      number_for(label, pairs),
    )
  } else {
    tokens.alike_text_has_the_word(text[at..], model)
  }
}

proof fn numeral_has_its_number(template: Template, text: [u8], pairs: Pairs, label: Int) {
  spec start = Int(template.numerals[label].start)
  spec end = start + template.numerals[label].size

  require 0 <= label < min(template.numerals.size, 2), template.is_filled_as(text, pairs)
  require end <= text.size, every at in start..end { text[at].is_digit() }

  claim text[start..end].parse_digits(10) == number_for(label, pairs)

  prove value_of_digits(text[start..end], 10) == 100 * pairs[2 * label] + pairs[2 * label + 1]
}

// Whether the list is the labeled one with these numbers. The grammar only looks at the value of a
// number that's before a comma, which has to be a day, or before a dash and a year with hyphens.
spec fn is_filling(list: [Token], labeled: [Token], pairs: Pairs) -> Bool {
  list.size == labeled.size
    and list.size <= Size.max_items()
    and (every at in 0..list.size { list[at] == filled_token(labeled[at], pairs) })
    and every at in 1..list.size {
      if labeled[at] is :comma and labeled[at - 1] is :number(label) {
        number_for(label, pairs) <= 31
      }
    }
}

// No such range has a shortcut.
spec fn has_dash_to_hyphen_year(list: [Token]) -> Bool {
  list.size <= Size.max_items()
    and reader.outline_of(list) is some(:range(_, last))
    and last.name is :hyphen_year(_, _)
    and reader.first_draft(list) is some((_, size))
    and reader.token_at(list, size) is :dash
}

proof fn outline_is_filled(list: [Token], labeled: [Token], pairs: Pairs) {
  require is_filling(list, labeled, pairs)

  claim if reader.outline_of(labeled) is some(outline) and not has_dash_to_hyphen_year(labeled) {
    reader.outline_of(list) == filled_outline(outline, pairs)
  }

  if reader.first_limit(labeled) is some((_, _, size)) {
    limit_is_filled(list, labeled, pairs)
    if size < list.size {
      limit_is_filled(list[size + 1..], labeled[size + 1..], pairs)
    }
  } else if reader.first_draft(labeled) is some((_, size)) {
    if size < list.size {
      draft_is_filled(list[size + 1..], labeled[size + 1..], pairs)
    }
  }
}

proof fn limit_is_filled(list: [Token], labeled: [Token], pairs: Pairs) {
  require is_filling(list, labeled, pairs)

  claim if reader.first_limit(labeled) is some((side, draft, size)) {
    reader.first_limit(list) == (side, filled_draft(draft, pairs), size)
  }

  start = if reader.token_at(labeled, 0) is :negation { 2 } else { 1 }
  if start <= list.size { draft_is_filled(list[start..], labeled[start..], pairs) }
}

proof fn draft_is_filled(list: [Token], labeled: [Token], pairs: Pairs) {
  require is_filling(list, labeled, pairs)

  claim if reader.first_draft(labeled) is some((draft, size)) {
    reader.first_draft(list) == (filled_draft(draft, pairs), size)
  }

  lead = Int(reader.token_at(labeled, 0) is :about | :letter_c)
  prove reader.first_part(list[lead..]) == reader.first_part(labeled[lead..])
  start = lead + reader.first_part(labeled[lead..]).1
  name_is_filled(list[start..], labeled[start..], pairs)
}

proof fn name_is_filled(list: [Token], labeled: [Token], pairs: Pairs) {
  require is_filling(list, labeled, pairs)

  claim if reader.first_name(labeled) is some((name, era, size)) {
    reader.first_name(list) == (filled_name(name, pairs), era, size)
  }
}
