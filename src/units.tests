fn years_of(scale: Scale, year: Year, part: Part) -> (Int, Int) {
  (first, last) = block_of(scale, year, part).days()
  (calendar.calendar_day(first).year, calendar.calendar_day(last).year)
}

test "blocks go by their digits, and have no year 0" {
  expect years_of(:decade, 1925, :whole) == (1920, 1929)
  expect years_of(:century, 1799, :whole) == (1700, 1799)
  expect years_of(:century, 50, :whole) == (1, 99)
  expect years_of(:century, -50, :whole) == (-99, -1)
  expect years_of(:decade, -440, :whole) == (-449, -440)
  expect years_of(:millennium, -2500, :whole) == (-2999, -2000)
}

test "early comes first in both eras" {
  expect years_of(:century, 1700, :early) == (1700, 1733)
  expect years_of(:century, 1700, :mid) == (1734, 1766)
  expect years_of(:century, -400, :early) == (-499, -466)
  expect years_of(:decade, 1920, :mid) == (1924, 1926)
  expect years_of(:millennium, 1, :mid) == (334, 666)
  expect block_of(:year, 1920, :mid).days()
    == (Unit.month(1920, 5).days().0, Unit.month(1920, 8).days().1)
}

test "the thirds of a block fill it exactly" (scale: Scale, year: Year) {
  parts = [Part.whole, :early, :mid, :late]
  [whole, early, mid, late] = parts.map(part => block_of(scale, year, part).days()) else {
    panic("there are four parts")
  }

  expect early.0 == whole.0 and mid.0 == early.1 + 1 and late.0 == mid.1 + 1 and late.1 == whole.1
}

test "a month is inside the third that's found for it" (scale: Scale, year: Year, month: Month) {
  (first, last) = Unit.month(year, month).days()
  third = block_of(scale, year, part_containing(:thirds, scale, year, month)).days()
  expect third.0 <= first and last <= third.1
}

test "halves and quarters run in order of time, and the one beside year 0 is short" {
  halves = [Part.first_half, :second_half]
  expect halves.map(part => years_of(:century, 1800, part)) == [(1800, 1849), (1850, 1899)]
  expect halves.map(part => years_of(:century, 1, part)) == [(1, 49), (50, 99)]
  expect halves.map(part => years_of(:century, -1, part)) == [(-99, -50), (-49, -1)]
  expect halves.map(part => years_of(:millennium, 1, part)) == [(1, 499), (500, 999)]
  expect halves.map(part => years_of(:millennium, -1000, part)) == [(-1999, -1500), (-1499, -1000)]

  quarters = [Part.first_quarter, :second_quarter, :third_quarter, :fourth_quarter]
  expect quarters.map(part => years_of(:century, 1, part))
    == [(1, 24), (25, 49), (50, 74), (75, 99)]
  expect quarters.map(part => years_of(:century, -1, part))
    == [(-99, -75), (-74, -50), (-49, -25), (-24, -1)]
}

test "a year is inside the half and the quarter that are found for it" (year: Year, month: Month) {
  (division, scale) = each(
    (Division.quarters, Scale.century),
    (Division.halves, Scale.century),
    (Division.halves, Scale.millennium),
  )
  (first, last) = years_of(scale, year, part_containing(division, scale, year, month))
  expect first <= year <= last
}
