fn plain_positions(marks: [u8], first: Int) -> List<Size> {
  var positions = List<Size>()
  for at in 0..marks.size * 8 {
    if (marks[at / 8] >> (at % 8)) & 1 == 1 { positions.push(first + at) }
  }

  positions
}

// Empty words make the marks sparse, without thinning the others.
test "each mark's position is written" (words: List<u64>, gap: u8, first: u32) {
  var marks = List<u8>()
  for word in words + [u64.max_value(), 1, u64.max_value()] {
    marks.put_le64(word)
    marks.grow_by(Int(gap % 64) * 8, 0)
  }

  expected = plain_positions(marks, first)
  var out = List<Size>.filled(expected.size, 0)
  write_positions(marks, first, edit out)
  expect out == expected
}
