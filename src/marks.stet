// Turns marks, which are one bit for each item of a list, into the positions of the marked items.
import masks

must not panic

type Bit = u8 where it < 8

// For each byte, the positions of its set bits. The rest of its row doesn't matter.
const set_bits: [[Bit; 8]; 256] = set_bits_of_each_byte()

fn set_bits_of_each_byte() -> [[Bit; 8]; 256] {
  var table = [[Bit(0); 8]; 256]
  for byte in 0..256 {
    var count = 0
    for bit in 0..8 {
      table[byte][count] = u8(bit)
      count += (byte >> bit) & 1
    }
  }

  table
}

// Writes the positions of the first out.size marks. The lowest bit of the marks is for `first`.
pub simd fn write_positions(marks: [u8], first: Size, edit out: [Size]) {
  require first + marks.size * 8 <= 1 << 56

  // Testing each mark would be a branch that can't be predicted. So both of these write more
  // positions than there may be, and the next ones overwrite the surplus.
  is_dense = out.size * 3 > marks.size
  var written: Size = 0, at: Size = 0
  while at + 8 <= marks.size and written + 64 <= out.size {
    edit room = out[written..written + 64]
    word = marks.load_le64(at)
    if is_dense {
      write_by_bytes(word, first + at * 8, edit room)
    } else {
      write_by_bits(word, first + at * 8, edit room)
    }

    written += word.count_ones()
    at += 8
  }

  while at + 8 <= marks.size {
    var word = marks.load_le64(at)
    while word != 0 and written < out.size {
      out[written] = first + at * 8 + masks.first_set_bit(word)
      written += 1
      word = masks.clear_first_set_bit(word)
    }

    at += 8
  }
}

inline fn write_by_bytes(word: u64, first: Size, edit room: [Size]) {
  var written = 0
  for at in 0..8 {
    byte = u8.wrap(word >> (8 * at))
    var row = [0; 8]
    for k in 0..8 { row[k] = Int(set_bits[byte][k]) }
    for k in 0..8 { room[written + k] = first + 8 * at + row[k] }
    written += byte.count_ones()
  }
}

inline fn write_by_bits(word: u64, first: Size, edit room: [Size]) {
  var rest = word
  for step in 0..16 {
    for k in 0..4 {
      room[4 * step + k] = first + masks.first_set_bit(rest)
      rest = masks.clear_first_set_bit(rest)
    }

    if rest == 0 { break }
  }
}
