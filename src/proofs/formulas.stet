// The check that each formula has to pass when the package is built, and a proof that its shape
// then gives the reader's answer for any text. Nothing is assumed about how src/fitting made it.

part of shapes

fn Formula.is_right_for(self, template: Template) -> Bool {
  limits = @limits() else return false
  labeled = template.labeled_tokens() else return false
  outline = reader.outline_of(labeled) else return false
  (start, end) = ends_in(outline, limits) else return false
  @reads_digits_of(template)
    and are_days_small(labeled, limits)
    and @has_steps_of(start, end, limits)
}

fn Formula.limits(self) -> Limits? { [try @limit(0), try @limit(1), try @limit(2), try @limit(3)] }

fn Formula.limit(self, pair: Int) -> Limit? {
  require 0 <= pair < 4

  Limit {
    low: try Pair.of(0x8000 - pair_at(@pair_floors, pair)),
    high: try Pair.of(pair_at(@pair_ceilings, pair) - 0x8000),
    is_round: byte_at(@digit_limits, 2 * pair + 1) == 15,
  }
}

fn byte_at(word: u64, index: Int) -> Int {
  require 0 <= index < 8

  Int(u8.wrap(word >> (8 * index)))
}

fn pair_at(word: u64, index: Int) -> Int {
  require 0 <= index < 4

  Int(u16.wrap(word >> (16 * index)))
}

fn Formula.reads_digits_of(self, template: Template) -> Bool {
  (every digit in 0..8 { @reads_digit_at(digit, template.place_of(digit)) })
    and every at in 0..template.text.size {
      not template.text[at].is_digit() or template.has_digit_at(at)
    }
}

fn Template.has_digit_at(self, at: Int) -> Bool {
  any digit in 0..8 { @place_of(digit) == at }
}

fn Formula.reads_digit_at(self, digit: Int, place: Int?) -> Bool {
  require 0 <= digit < 8

  (mask, limit) = (byte_at(@digit_mask, digit), byte_at(@digit_limits, digit))
  at = place else return mask == 0 and limit == 0
  (offset, shift) = (Int(@offsets[digit / 4]), Int(@shifts[digit / 4]))
  mask == 15
    and limit is 6 | 15
    and shift % 8 == 0
    and offset <= at
    and at == offset + digit % 4 - shift / 8
}

fn are_days_small(labeled: [Token], limits: Limits) -> Bool {
  every at in 1..labeled.size {
    not (labeled[at] is :comma
      and labeled[at - 1] is :number(label)
      and number_for(label, highest(limits)) > 31)
  }
}

fn Formula.has_steps_of(self, first: Draft?, last: Draft?, limits: Limits) -> Bool {
  if first is some(draft) and not has_equal_steps(draft, limits) { return false }
  if last is some(draft) and not has_equal_steps(draft, limits) { return false }
  start = end_for(first, lowest(limits), :start) else return false
  end = end_for(last, lowest(limits), :end) else return false
  @sum_for(lowest(limits)) == sum_of(start, end)
    and @tags[0] == start.tag
    and @tags[1] == end.tag
    and @least_span == least_span(start, end)
    and every pair in 0..4 {
      limits[pair].low == limits[pair].high or @weights[pair] == weight_of(first, last, pair)
    }
}

fn weight_of(first: Draft?, last: Draft?, pair: Int) -> Int {
  quarters_per_step(first, pair) * (1 << quarter_bits) + quarters_per_step(last, pair)
}

fn Formula.sum_for(self, pairs: Pairs) -> Int {
  @constant
    + @weights[0] * pairs[0]
    + @weights[1] * pairs[1]
    + @weights[2] * pairs[2]
    + @weights[3] * pairs[3]
}

// ## From a shape to its bytes

spec fn chunks_of(text: [u8]) -> [u64] {
  if not (shortest <= text.size <= longest) { return [] }
  if text.size <= longest_short { short_chunks(text)[..] } else { long_chunks(text)[..] }
}

fn are_chunks_of(chunks: [u64], text: [u8]) -> Bool {
  claim if result { chunks == chunks_of(text) }

  if not (shortest <= text.size <= longest) { return false }
  if text.size <= longest_short {
    chunks == short_chunks(text)[..]
  } else {
    chunks == long_chunks(text)[..]
  }
}

spec fn Shape.fits(self, text: [u8]) -> Bool { has_chunks(text, @size, @chunks, @masks) }

spec fn has_chunks(text: [u8], size: Int, chunks: [u64], masks: [u64]) -> Bool {
  text.size == size
    and shortest <= size <= longest
    and chunks.size == masks.size
    and chunks.size == chunks_of(text).size
    and every k in 0..chunks.size { (chunks_of(text)[k] ^ chunks[k]) & masks[k] == 0 }
}

spec fn Shape.agrees_with_reader(self) -> Bool { @formula.agrees_on(@size, @chunks, @masks) }

spec fn Formula.agrees_on(self, size: Int, chunks: [u64], masks: [u64]) -> Bool {
  opaque

  every text: List<u8> {
    if has_chunks(text, size, chunks, masks) and @apply(text) is some(ends) {
      read_ends(text) == ends
    }
  }
}

proof fn shape_gives_the_readers_ends<n>(shape: Shape<n>, text: [u8]) {
  require shape.agrees_with_reader()

  claim if shape.fits(text) and shape.formula.apply(text) is some(ends) { read_ends(text) == ends }
}

proof fn checked_shape_agrees<n>(shape: Shape<n>, template: Template) {
  spec masks = template.text.bytes.map(mask_of)

  require shape.formula.is_right_for(template), shape.size == template.text.size
  require shape.chunks[..] == chunks_of(template.text), shape.masks[..] == chunks_of(masks)

  claim shape.agrees_with_reader()

  prove every text: List<u8> {
    if shape.fits(text) and shape.formula.apply(text) is some(ends) { read_ends(text) == ends }
  } by {
    chunks_cover_the_text(text, template.text, masks)
    if shape.formula.pairs_in(text) is some(word)
        and shape.formula.ends_for(word) is some((start, end)) {
      checked_formula_agrees(shape.formula, template, text, word, start, end)
    }
  }
}

proof fn chunks_cover_the_text(text: [u8], model: [u8], masks: [u8]) {
  require masks.size == model.size, has_chunks(text, model.size, chunks_of(model), chunks_of(masks))

  claim every at in 0..text.size { (text[at] ^ model[at]) & masks[at] == 0 }

  if text.size <= longest_short {
    last = text.size - 4
    prove (short_chunks(text)[0] ^ short_chunks(model)[0]) & short_chunks(masks)[0] == 0
    both_halves_match(text, model, masks, 0, min(4, last))
    both_halves_match(text, model, masks, min(8, last), last)
  } else {
    last = text.size - 8
    prove every k in 0..5 {
      (long_chunks(text)[k] ^ long_chunks(model)[k]) & long_chunks(masks)[k] == 0
    }

    eight_bytes_match(text, model, masks, 0)
    eight_bytes_match(text, model, masks, 8)
    eight_bytes_match(text, model, masks, min(16, last))
    eight_bytes_match(text, model, masks, min(24, last))
    eight_bytes_match(text, model, masks, last)
  }
}

spec fn halves_at(text: [u8], low: Int, high: Int) -> u64 {
  u64(text.load_le32(low)) | u64(text.load_le32(high)) <<% 32
}

proof fn both_halves_match(text: [u8], model: [u8], masks: [u8], low: Int, high: Int) {
  require 0 <= low <= high <= text.size - 4,
    text.size <= longest,
    model.size == text.size,
    masks.size == text.size
  require (halves_at(text, low, high) ^ halves_at(model, low, high)) & halves_at(masks, low, high)
    == 0

  claim every at in low..low + 4 { (text[at] ^ model[at]) & masks[at] == 0 }
  claim every at in high..high + 4 { (text[at] ^ model[at]) & masks[at] == 0 }

  four_bytes_match(text, model, masks, low)
  four_bytes_match(text, model, masks, high)  // The same goes for the other half.
}

proof fn four_bytes_match(text: [u8], model: [u8], masks: [u8], start: Int) {
  require 0 <= start <= text.size - 4,
    text.size <= longest,
    model.size == text.size,
    masks.size == text.size
  require (text.load_le32(start) ^ model.load_le32(start)) & masks.load_le32(start) == 0

  claim every at in start..start + 4 { (text[at] ^ model[at]) & masks[at] == 0 }
}

proof fn eight_bytes_match(text: [u8], model: [u8], masks: [u8], start: Int) {
  require 0 <= start <= text.size - 8,
    text.size <= longest,
    model.size == text.size,
    masks.size == text.size
  require (text.load_le64(start) ^ model.load_le64(start)) & masks.load_le64(start) == 0

  claim every at in start..start + 8 { (text[at] ^ model[at]) & masks[at] == 0 }
}

// ## From its bytes to its numbers

spec fn pairs_of(word: u64) -> Pairs {
  [
    min(pair_at(word, 0), 99),
    min(pair_at(word, 1), 99),
    min(pair_at(word, 2), 99),
    min(pair_at(word, 3), 99),
  ]
}

proof fn text_has_the_pairs(
  formula: Formula,
  template: Template,
  limits: Limits,
  text: [u8],
  word: u64,
) {
  require formula.limits() == limits, formula.reads_digits_of(template)
  require is_masked_like(text, template), formula.pairs_in(text) == word

  claim every k in 0..4 { pair_at(word, k) <= 99 }
  claim are_within(pairs_of(word), limits) and template.is_filled_as(text, pairs_of(word))

  digits = formula.digits_in(text)
  prove every k in 0..8 { byte_at(digits, k) == template.digit_in(text, k) } by {
    digit_is_read(formula, template, text, k)
  }

  no_digit_carries(digits, formula.digit_limits)
  digits_are_paired(digits, word)
  prove every k in 0..4 { pair_at(word, k) <= 99 and formula.limit(k) == limits[k] }
  pairs_are_in_range(word, formula.pair_floors, formula.pair_ceilings)
  prove every k in 0..4 { limits[k].allows(pairs_of(word)[k]) }

  small_digits_make_it_alike(formula, template, text)
}

spec fn is_masked_like(text: [u8], template: Template) -> Bool {
  text.size == template.text.size and text.size <= longest and every at in 0..text.size {
    (text[at] ^ template.text[at]) & mask_of(template.text[at]) == 0
  }
}

spec fn Formula.digits_in(self, text: [u8]) -> u64 {
  first = (text.le32(@offsets[0]) else 0) <<% @shifts[0]
  second = (text.le32(@offsets[1]) else 0) <<% @shifts[1]
  (u64(first) | u64(second) <<% 32) & @digit_mask
}

proof fn digit_is_read(formula: Formula, template: Template, text: [u8], digit: Int) {
  require 0 <= digit < 8, formula.reads_digit_at(digit, template.place_of(digit))
  require formula.offsets[digit / 4] + 4 <= text.size <= longest

  claim byte_at(formula.digits_in(text), digit) == template.digit_in(text, digit)

  (offset, shift) = (formula.offsets[digit / 4], formula.shifts[digit / 4])
  first = (text.le32(formula.offsets[0]) else 0) <<% formula.shifts[0]
  second = (text.le32(formula.offsets[1]) else 0) <<% formula.shifts[1]
  mask_keeps_its_digits(first, second, formula.digit_mask, digit)
  if template.place_of(digit) is some(at) {
    prove (if digit < 4 { first } else { second }) == text.load_le32(offset) <<% shift
    shift_moves_bytes(text.load_le32(offset), shift, digit % 4)
    prove byte_at(text.load_le32(offset), at - offset) == text[at]
  }
}

proof fn mask_keeps_its_digits(first: u32, second: u32, mask: u64, digit: Int) {
  require 0 <= digit < 8

  spec kept = byte_at((u64(first) | u64(second) <<% 32) & mask, digit)
  claim if byte_at(mask, digit) == 0 { kept == 0 }
  claim if byte_at(mask, digit) == 15 {
    kept == byte_at(if digit < 4 { first } else { second }, digit % 4) % 16
  }
}

proof fn shift_moves_bytes(word: u32, shift: Shift, index: Int) {
  require shift % 8 == 0, shift / 8 <= index < 4

  claim byte_at(word <<% shift, index) == byte_at(word, index - shift / 8)
}

proof fn no_digit_carries(digits: u64, limits: u64) {
  require every k in 0..8 { byte_at(digits, k) <= 15 and byte_at(limits, k) <= 15 }
  require (digits +% limits) & in_each_byte(0x10) == 0

  claim every k in 0..8 { byte_at(digits, k) + byte_at(limits, k) <= 15 } by bits
}

proof fn digits_are_paired(digits: u64, pairs: u64) {
  require every k in 0..8 { byte_at(digits, k) <= 9 }
  require pairs == ((digits *% (10 * 256 + 1)) >> 8) & in_each_pair(0xff)

  claim every k in 0..4 {
    pair_at(pairs, k) == 10 * byte_at(digits, 2 * k) + byte_at(digits, 2 * k + 1)
  } by bits
}

proof fn pairs_are_in_range(pairs: u64, floors: u64, ceilings: u64) {
  require every k in 0..4 {
    pair_at(pairs, k) <= 99 and pair_at(floors, k) <= 0x8000 <= pair_at(ceilings, k)
  }

  require ~((pairs +% floors) & (ceilings -% pairs)) & in_each_pair(0x8000) == 0

  claim every k in 0..4 {
    0x8000 - pair_at(floors, k) <= pair_at(pairs, k) <= pair_at(ceilings, k) - 0x8000
  } by bits
}

proof fn small_digits_make_it_alike(formula: Formula, template: Template, text: [u8]) {
  require formula.reads_digits_of(template), is_masked_like(text, template)
  require every k in 0..8 { template.digit_in(text, k) <= 9 }

  claim tokens.are_alike(text, template.text)

  prove every at in 0..text.size {
    if template.text[at].is_digit() { text[at] % 16 <= 9 }
  }
}

// ## From its numbers to its ends

proof fn checked_formula_agrees(
  formula: Formula,
  template: Template,
  text: [u8],
  word: u64,
  start: End,
  end: End,
) {
  require formula.is_right_for(template), is_masked_like(text, template)
  require formula.pairs_in(text) == word, formula.ends_for(word) == (start, end)

  claim read_ends(text) == (start, end)

  if formula.limits() is some(limits)
      and template.labeled_tokens() is some(labeled)
      and reader.outline_of(labeled) is some(outline)
      and ends_in(outline, limits) is some((first, last)) {
    pairs = pairs_of(word)
    text_has_the_pairs(formula, template, limits, text, word)
    text_has_the_tokens(template, labeled, limits, text, pairs)
    outline_is_filled(tokens.token_list(text), labeled, pairs)
    sum_has_the_ends(formula, first, last, limits, word, start, end)
    outline_has_its_ends(outline, limits, pairs, start, end)
  }
}

proof fn text_has_the_tokens(
  template: Template,
  labeled: [Token],
  limits: Limits,
  text: [u8],
  pairs: Pairs,
) {
  require template.starts_with(labeled, template.text.size), template.is_filled_as(text, pairs)
  require labeled.size <= Size.max_items(),
    are_days_small(labeled, limits),
    are_within(pairs, limits)

  claim is_filling(tokens.token_list(text), labeled, pairs)
}

proof fn reader_follows_the_outline(text: [u8], outline: Outline, start: End, end: End) {
  require text.size <= longest,
    reader.outline_of(tokens.token_list(text)) == outline,
    has_ends(outline, start, end)

  claim read_ends(text) == (start, end)
}

proof fn sum_has_the_ends(
  formula: Formula,
  first: Draft?,
  last: Draft?,
  limits: Limits,
  word: u64,
  start: End,
  end: End,
) {
  spec pairs = pairs_of(word)

  require formula.has_steps_of(first, last, limits), are_within(pairs, limits)
  require formula.ends_for(word) == (start, end), every k in 0..4 { pair_at(word, k) <= 99 }

  claim end_for(first, pairs, :start) == start and end_for(last, pairs, :end) == end
  claim end.day - start.day >= least_span(start, end)

  low = lowest(limits)
  if end_for(first, low, :start) is some(low_start) and end_for(last, low, :end) is some(low_end) {
    end_moves_in_steps(first, limits, pairs, :start, low_start)
    end_moves_in_steps(last, limits, pairs, :end, low_end)
    weights_move_both_ends(formula, first, last, low, pairs)
    start_quarters = quarters(u32(low_start.day)) + quarters_moved(first, low, pairs)
    end_quarters = quarters(u32(low_end.day + 1)) + quarters_moved(last, low, pairs) - 4
    sum_is_unpacked(formula, word, start_quarters, end_quarters, start, end)
    prove margin(start) == margin(low_start) and margin(end) == margin(low_end)
  }
}

proof fn weights_move_both_ends(
  formula: Formula,
  first: Draft?,
  last: Draft?,
  from: Pairs,
  to: Pairs,
) {
  require every k in 0..4 {
    from[k] == to[k] or formula.weights[k] == weight_of(first, last, k)
  }

  claim formula.sum_for(to) - formula.sum_for(from)
    == quarters_moved(first, from, to) * (1 << quarter_bits) + quarters_moved(last, from, to)
}

proof fn sum_is_unpacked(formula: Formula, word: u64, high: Int, low: Int, start: End, end: End) {
  require 0 <= high < 1 << quarter_bits, 0 <= low < 1 << quarter_bits
  require formula.sum_for(pairs_of(word)) == high * (1 << quarter_bits) + low
  require formula.ends_for(word) == (start, end), every k in 0..4 { pair_at(word, k) <= 99 }

  claim start.day == high / 4 and start.tag == formula.tags[0]
  claim end.day == low / 4 and end.tag == formula.tags[1]
  claim end.day - start.day >= formula.least_span
}

proof fn iso_day_is_read(text: [u8], year: Year, month: Int, day: Int, number: calendar.NamedDay) {
  require text.size == 10,
    text[4] == '-',
    text[7] == '-',
    text[0] != '0',
    text[..4].parse_digits(10) == year
  require text[5..7].parse_digits(10) == month, text[8..].parse_digits(10) == day
  require calendar.day_number(year, month, day) == number

  spec end = End { day: number, tag: Int(Precision.day) }
  claim read_ends(text) == (end, end)

  prove year >= 1000
  tokens.iso_day_is_one_token(text, year, month, day)
  draft = Draft {
    offset: 0,
    qualifiers: bounds.Qualifiers {},
    part: :whole,
    name: :day(year, month, day),
    era: none,
    has_leading_era: false,
  }

  prove reader.term_of(draft) == Term { unit: :day(number), qualifiers: draft.qualifiers }
  reader_follows_the_outline(text, :single(draft), end, end)
}
