// Relates the set bits of a byte, of a word and of a list of marks.

part of marks

pub spec fn bits_before(word: u64, bit: Int) -> Int {
  claim 0 <= result <= max(bit, 0)

  if bit <= 0 { 0 } else { bits_before(word, bit - 1) + Int(has_bit(word, bit - 1)) }
}

spec fn is_nth_bit(word: u64, bit: Int, n: Int) -> Bool {
  opaque

  has_bit(word, bit) and bits_before(word, bit) == n
}

// Whether `rest` is what's left of the word after its lowest bit has been cleared so many times.
spec fn has_bits_left(word: u64, rest: u64, cleared: Int) -> Bool {
  opaque

  next = masks.first_set_bit(rest)
  (every k in next..64 { has_bit(rest, k) == has_bit(word, k) })
    and if rest == 0 {
      bits_before(word, 64) <= cleared
    } else {
      bits_before(word, next) == cleared
    }
}

proof fn clear_bits_add_nothing(word: u64, from: Int, to: Int) {
  require 0 <= from <= to, every k in from..to { not has_bit(word, k) }

  claim bits_before(word, to) == bits_before(word, from)

  if from < to { clear_bits_add_nothing(word, from, to - 1) }
}

proof fn all_bits_are_left(word: u64) { claim has_bits_left(word, word, 0) }

proof fn first_bit_is_next(word: u64, rest: u64, cleared: Int) {
  require has_bits_left(word, rest, cleared)

  claim (rest == 0) == (bits_before(word, 64) <= cleared)
  claim if rest != 0 { is_nth_bit(word, masks.first_set_bit(rest), cleared) }
  claim has_bits_left(word, masks.clear_first_set_bit(rest), cleared + 1)

  unfold has_bits_left(word, rest, cleared)
  if rest != 0 {
    (bit, next) = (masks.first_set_bit(rest), masks.first_set_bit(masks.clear_first_set_bit(rest)))
    clear_bits_add_nothing(word, bit + 1, next)
  }
}

pub proof fn ones_are_counted(word: u64) { claim word.count_ones() == bits_before(word, 64) }

proof fn byte_has_its_bits(word: u64, at: Int, byte: u8) {
  require 0 <= at < 8, byte == u8.wrap(word >> (8 * at))

  claim every k in 0..8 { has_bit(word, 8 * at + k) == has_bit(byte, k) }
}

proof fn word_has_its_marks(marks: [u8], at: Int) {
  require 0 <= at <= marks.size - 8

  spec word = marks.load_le64(at)
  claim every k in 0..64 { is_marked(marks, at * 8 + k) == has_bit(word, k) }
  claim every k in 0..65 {
    marks_before(marks, at * 8 + k) == marks_before(marks, at * 8) + bits_before(word, k)
  }

  claim marks_before(marks, at * 8 + 64) == marks_before(marks, at * 8) + word.count_ones()
  claim word.count_ones() == bits_before(word, 64)

  ones_are_counted(word)
  prove every k in 0..8 { marks[at + k] == u8.wrap(word >> (8 * k)) } by { cases k }
  prove every k in 0..64 { is_marked(marks, at * 8 + k) == has_bit(word, k) } by {
    byte_has_its_bits(word, k / 8, marks[at + k / 8])
    prove has_bit(word, 8 * (k / 8) + k % 8) == has_bit(marks[at + k / 8], k % 8)
  }

  prove every k in 0..65 {
    marks_before(marks, at * 8 + k) == marks_before(marks, at * 8) + bits_before(word, k)
  }
}

proof fn nth_bit_is_a_mark(marks: [u8], at: Int, bit: Int, n: Int) {
  require 0 <= at <= marks.size - 8, is_nth_bit(marks.load_le64(at), bit, n)

  claim is_nth_mark(marks, at * 8 + bit, marks_before(marks, at * 8) + n)

  word_has_its_marks(marks, at)
}

// The prover checks the table's values, so it needn't follow how they're made.
fn are_rows_right(table: [[Bit; 8]; 256]) -> Bool {
  every byte in 0..256 {
    every n in 0..8 {
      n >= u8(byte).count_ones() or is_nth_of_byte(u8(byte), table[byte][n], n)
    }
  }
}

fn is_nth_of_byte(byte: u8, bit: Bit, n: Int) -> Bool {
  claim result == is_nth_bit(byte, bit, n) by {
    cases bit
    unfold bits_before(byte, bit) 8
  }

  (byte >> bit) & 1 == 1 and (byte & ((u8(1) << bit) - 1)).count_ones() == n
}

proof fn row_has_its_bits(word: u64, at: Int, byte: u8) {
  require 0 <= at < 8, byte == u8.wrap(word >> (8 * at))

  spec earlier = bits_before(word, 8 * at)
  claim bits_before(word, 8 * at + 8) == earlier + byte.count_ones()
  claim every n in 0..byte.count_ones() {
    is_nth_bit(word, 8 * at + set_bits[byte][n], earlier + n)
  }

  byte_has_its_bits(word, at, byte)
  prove byte.count_ones() == bits_before(byte, 8) by { unfold bits_before(byte, 8) 9 }
  prove every k in 0..9 {
    bits_before(word, 8 * at + k) == earlier + bits_before(byte, k)
  }

  prove are_rows_right(set_bits)
  prove every n in 0..byte.count_ones() { is_nth_of_byte(byte, set_bits[byte][n], n) }
}
