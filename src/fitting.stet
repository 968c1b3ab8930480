// Makes the tables of shapes, by asking the reader about a few phrases of each. This only runs when
// the package is built.

part of shapes

fn short_table() -> Table<2> {
  var table = empty_table<2>()
  for template in templates {
    (text, masks) = (template.text.bytes, masks_of(template))
    if shortest <= text.size <= longest_short and masks.size == text.size {
      table.add(short_chunks(text), short_chunks(masks), template)
    }
  }

  table
}

fn long_table() -> Table<5> {
  var table = empty_table<5>()
  for template in templates {
    (text, masks) = (template.text.bytes, masks_of(template))
    if longest_short < text.size <= longest and masks.size == text.size {
      table.add(long_chunks(text), long_chunks(masks), template)
    }
  }

  table
}

fn masks_of(template: Template) -> List<u8> { template.text.bytes.map(mask_of) }

// A digit's mask also lets in the six characters after "9", which the formula refuses.
fn mask_of(byte: u8) -> u8 {
  match byte {
    '0'..='9' => 0xf0
    _ if byte.is_letter() => 0xdf
    else => 0xff
  }
}

fn empty_table<n>() -> Table<n> {
  claim result.shapes.size == 1 and result.shapes[0].size == 0

  nothing = Shape { chunks: [u64(0); n], masks: [u64(0); n], formula: Formula {}, size: 0, next: 0 }
  Table { slots: [u16(0); 1 << slot_bits], shapes: [nothing] }
}

// Leaves out a template whose formula fails the check. The tests see that none does.
fn Table.add(edit self, chunks: [u64; n], masks: [u64; n], template: Template) {
  // This repeats the type's claim, which the prover would assume of code that only the build runs.
  claim every shape in @shapes { shape.agrees_with_reader() }

  formula = formula_for(template) else return
  if not formula.is_right_for(template) { return }
  if not (are_chunks_of(chunks, template.text) and are_chunks_of(masks, masks_of(template))) {
    return
  }

  size = u8.of(template.text.size) else return
  added = Shape { chunks, masks, formula, size, next: 0 }
  proof checked_shape_agrees(added, template)
  index = u16.of(@shapes.size) else return
  slot = slot_of(chunks, size)
  if @slots[slot] == 0 {
    @slots[slot] = index
  } else {
    var last = @slots[slot]
    while @shapes.get(last) is some(shape) and shape.next > last {
      decreases 65_535 - last

      last = shape.next
    }

    if edit @shapes.get(last) is some(shape) { shape.next = index }
  }

  @shapes.push(added)
}

fn formula_for(template: Template) -> Formula? {
  example = example_of(template)
  (start, end) = try ends_of(template, [example[0], example[1]])
  var formula = Formula {
    constant: sum_of(start, end),
    least_span: least_span(start, end),
    tags: [u8(start.tag), u8(end.tag)],
  }

  var floors = [u16(0x8000); 4], ceilings = [u16(0x8000); 4]
  for index in 0..2 {
    numeral = template.numerals.get(index) else break
    formula = try formula.with_digits_of(numeral, index, template.text.size)
    for half in 0..2 {
      (pair, scale) = (2 * index + half, if half == 0 { 100 } else { 1 })
      (low, high) = (numeral.low / scale % 100, numeral.high / scale % 100)
      floors[pair] = u16(0x8000 - low)
      ceilings[pair] = u16(0x8000 + high)
      if low == high { continue }

      // The weight is how far the ends move when this pair of digits takes a step inward.
      value = example[index] / scale % 100
      step = max(fixed_step(numeral) / scale, 1) * if value == low { 1 } else { -1 }
      var moved: [Int; 2] = [example[0], example[1]]
      moved[index] += step * scale
      (moved_start, moved_end) = try ends_of(template, moved)
      weight = try Weight.of((sum_of(moved_start, moved_end) - sum_of(start, end)) / step)
      formula.weights[pair] = weight
      formula.constant = try Constant.of(formula.constant - weight * value)
    }
  }

  Formula { ..formula, pair_floors: side_by_side(floors), pair_ceilings: side_by_side(ceilings) }
}

fn side_by_side(pairs: [u16; 4]) -> u64 {
  u64(pairs[0]) | u64(pairs[1]) << 16 | u64(pairs[2]) << 32 | u64(pairs[3]) << 48
}

fn Formula.with_digits_of(self, numeral: Numeral, index: Int, text_size: Size) -> Formula? {
  require 0 <= index < 2

  var formula = self
  offset = min(Int(numeral.start), text_size - 4)
  formula.offsets[index] = try u8.of(offset)
  formula.shifts[index] = try Shift.of(8 * (offset + 4 - numeral.start - numeral.size))
  for place in 0..Int(numeral.size) {
    bit = 32 * index + 8 * (3 - place)
    is_fixed = [1, 10, 100, 1000][place] < fixed_step(numeral)
    formula.digit_mask |= u64(15) << bit
    formula.digit_limits |= u64(if is_fixed { 15 } else { 15 - 9 }) << bit
  }

  formula
}

// Returns 10 for a number whose last digit is fixed at 0, 100 if its last two are, and so on.
fn fixed_step(numeral: Numeral) -> Number {
  if numeral.low % 10 != 0 or numeral.high % 10 != 0 { return 1 }
  if numeral.low % 100 != 0 or numeral.high % 100 != 0 { return 10 }
  if numeral.low % 1000 != 0 or numeral.high % 1000 != 0 { 100 } else { 1000 }
}

// Takes a range at its widest, so that there's room to move each end inward. If it's BC, that's
// with the first number high.
fn example_of(template: Template) -> [Number; 2] {
  first = template.numerals.first() else return [0, 0]
  second = template.numerals.get(1) else return [first.low, 0]
  if ends_of(template, [first.low, second.high]) is none { return [first.high, second.low] }
  [first.low, second.high]
}

fn ends_of(template: Template, numbers: [Int; 2]) -> (End, End)? {
  read_ends(try template.filled(numbers))
}

// The end is measured by the day after it, since February's last day isn't always the same one.
fn sum_of(start: End, end: End) -> Int {
  (quarters(u32(start.day)) << quarter_bits) + quarters(u32(end.day + 1)) - 4
}

// Returns four times the day, plus the part of a leap day that has built up by then. So the same
// date in each year is the same distance from the last.
fn quarters(day: u32) -> Int {
  years = (4 * Int(day) + 3) / days_in_four_years
  4 * Int(day) + years % 4
}

// Two units that are in order span at least a month, so half of one allows for uneven months.
fn least_span(start: End, end: End) -> u32 {
  months = margin(start) + margin(end)
  if months == 0 { 0 } else { u32(months * days_in_four_years / 48 + 14) }
}

fn margin(end: End) -> Int {
  bound = end.bound() else return 0
  if bound.qualifiers.is_approximate { bound.precision.margin } else { 0 }
}
