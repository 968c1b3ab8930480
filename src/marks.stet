// Turns marks, which are one bit for each item of a list, into the positions of the marked items.

part proofs/marks

import masks

must not panic

type Bit = u8 where it < 8

// For each byte, the positions of its set bits. The rest of its row doesn't matter.
const set_bits: [[Bit; 8]; 256] = set_bits_of_each_byte()

fn set_bits_of_each_byte() -> [[Bit; 8]; 256] {
  var table = [[Bit(0); 8]; 256]
  for byte in 0..256 {
    var count = 0
    for bit in 0..8 {
      table[byte][count] = u8(bit)
      count += (byte >> bit) & 1
    }
  }

  table
}

pub spec fn is_marked(marks: [u8], at: Int) -> Bool {
  0 <= at < marks.size * 8 and has_bit(marks[at / 8], at % 8)
}

pub spec fn marks_before(marks: [u8], at: Int) -> Int {
  claim 0 <= result <= max(at, 0)

  if at <= 0 { 0 } else { marks_before(marks, at - 1) + Int(is_marked(marks, at - 1)) }
}

// Whether mark number n, counting from 0, is at this position.
pub spec fn is_nth_mark(marks: [u8], at: Int, n: Int) -> Bool {
  opaque

  is_marked(marks, at) and marks_before(marks, at) == n
}

// Writes the positions of the first out.size marks. The lowest bit of the marks is for `first`.
// It reads only whole words of eight bytes.
pub simd fn write_positions(marks: [u8], first: Size, edit out: [Size]) {
  require first + marks.size * 8 <= 1 << 56
  claim every n in 0..min(out.size, marks_before(marks, marks.size / 8 * 64)) {
    is_nth_mark(marks, out[n] - first, n)
  }

  // Testing each mark would be a branch that can't be predicted. So both of these write more
  // positions than there may be, and the next ones overwrite the surplus.
  is_dense = out.size * 3 > marks.size
  var written: Size = 0, at: Size = 0
  while at + 8 <= marks.size and written + 64 <= out.size {
    invariant at % 8 == 0
      and at <= marks.size
      and written == marks_before(marks, at * 8)
      and written <= out.size
    invariant every n in 0..written { is_nth_mark(marks, out[n] - first, n) }

    proof word_has_its_marks(marks, at)
    edit room = out[written..written + 64]
    word = marks.load_le64(at)
    if is_dense {
      write_by_bytes(word, first + at * 8, edit room)
    } else {
      write_by_bits(word, first + at * 8, edit room)
    }

    prove every n in 0..word.count_ones() { is_nth_bit(word, room[n] - first - at * 8, n) }
    prove every n in 0..word.count_ones() { is_nth_mark(marks, room[n] - first, written + n) } by {
      nth_bit_is_a_mark(marks, at, room[n] - first - at * 8, n)
    }

    written += word.count_ones()
    at += 8
  }

  while at + 8 <= marks.size {
    invariant at % 8 == 0
      and at <= marks.size
      and written == min(marks_before(marks, at * 8), out.size)
    invariant every n in 0..written { is_nth_mark(marks, out[n] - first, n) }

    var word = marks.load_le64(at)
    spec whole = word
    spec earlier = written
    proof {
      word_has_its_marks(marks, at)
      all_bits_are_left(whole)
    }

    while word != 0 and written < out.size {
      proof first_bit_is_next(whole, word, written - earlier)
      proof nth_bit_is_a_mark(marks, at, masks.first_set_bit(word), written - earlier)
      out[written] = first + at * 8 + masks.first_set_bit(word)
      written += 1
      word = masks.clear_first_set_bit(word)
    }

    proof first_bit_is_next(whole, word, written - earlier)
    at += 8
  }
}

inline fn write_by_bytes(word: u64, first: Size, edit room: [Size]) {
  require room.size == 64, first + 64 <= 1 << 56
  claim every n in 0..bits_before(word, 64) { is_nth_bit(word, room[n] - first, n) }

  var written = 0
  for at in 0..8 {
    invariant written == bits_before(word, 8 * at)
    invariant every n in 0..written { is_nth_bit(word, room[n] - first, n) }

    byte = u8.wrap(word >> (8 * at))
    var row = [0; 8]
    for k in 0..8 { row[k] = Int(set_bits[byte][k]) }
    for k in 0..8 { room[written + k] = first + 8 * at + row[k] }
    proof row_has_its_bits(word, at, byte)

    written += byte.count_ones()
  }
}

inline fn write_by_bits(word: u64, first: Size, edit room: [Size]) {
  require room.size == 64, first + 64 <= 1 << 56
  claim every n in 0..bits_before(word, 64) { is_nth_bit(word, room[n] - first, n) }

  var rest = word
  for step in 0..16 {
    invariant has_bits_left(word, rest, 4 * step)

    // Each step so far has written the positions of four bits.
    invariant every n in 0..min(4 * step, bits_before(word, 64)) {
      is_nth_bit(word, room[n] - first, n)
    }

    for k in 0..4 {
      invariant every n in 0..min(4 * step + k, bits_before(word, 64)) {
        is_nth_bit(word, room[n] - first, n)
      }

      proof first_bit_is_next(word, rest, 4 * step + k)
      room[4 * step + k] = first + masks.first_set_bit(rest)
      rest = masks.clear_first_set_bit(rest)
    }

    if rest == 0 { break }
  }
}
