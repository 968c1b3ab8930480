import ./calendar { last_day }

// test/every_end.stet tries every day with every tag. This is a quick sample of that.
test "the tables agree with End.is_valid around the start of a year" {
  year = each(-4000, -3500, -550, -500, -100, -34, -1, 1, 34, 100, 1700, 1915, 1924, 2000, 2010)
  new_year = calendar.day_number(year, 1, 1) else panic("every year has a 1 January")
  for side in Side.all {
    for tag in 0..128 {
      for distance in [-2, -1, 0, 1, 30, 31, 119, 120, 121] {
        end = End { day: new_year + distance, tag }
        expect is_known_valid(end, side) == end.is_valid(side)
      }
    }
  }
}

test "an end that the tables know to be valid passes End.is_valid" (end: End, side: Side) {
  expect not is_known_valid(end, side) or end.is_valid(side)
}

test "an open end is known only with its own day" (side: Side) {
  expect is_known_valid(End.open(side), side)
  expect not is_known_valid(End { ..End.open(side), day: each(1, last_day - 1) }, side)
}

test "no year fails the build's check" { expect year_table.kinds == make_kinds_by_year() }
