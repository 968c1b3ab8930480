// Catalogs store these words, so this test should fail if the layout or the calendar changes.
test "the word for about 1920?, worked by hand" {
  term = Term {
    unit: :block(:year, 1920, :whole),
    qualifiers: Qualifiers { is_approximate: true, is_doubted: true },
  }

  // 1 January is 306 days after the 1 March on which its year of counting began.
  first_of_1915 = (81_000 + 1914) * 1461 / 4 + 306
  last_of_1925 = (81_000 + 1925) * 1461 / 4 + 305
  tag = 0b110_0011
  expected = ((first_of_1915 - (1 << 24)) << 39) | (last_of_1925 << 14) | (tag << 7) | tag
  expect pack(End.of_term(term, :start), End.of_term(term, :end)) == expected
}

test "an open end is valid only with its own day" {
  expect End.open(:start).is_valid(:start) and End.open(:end).is_valid(:end)
  expect not End.open(:start).is_valid(:end)
  expect not End { day: 1, tag: open_tag }.is_valid(:start)
  expect not End { day: 0, tag: open_tag + doubted_bit }.is_valid(:start)
}
