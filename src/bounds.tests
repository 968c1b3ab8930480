import ./calendar { CalendarDay }

const about = Qualifiers { is_approximate: true }
const exclusive = Qualifiers { is_exclusive: true }

fn day_of(unit: Unit, qualifiers: Qualifiers, side: Side) -> (Int, Int, Int) {
  CalendarDay { year, month, day } =
    calendar.calendar_day(Term { unit, qualifiers }.bound(side).day)
  (year, month, day)
}

fn years_about(scale: Scale, year: Year, part: units.Part = :whole) -> (Int, Int) {
  unit = units.block_of(scale, year, part)
  (day_of(unit, about, :start).0, day_of(unit, about, :end).0)
}

test "about reaches further around a coarser unit" {
  day = Unit.day(calendar.day_number(1850, 1, 3) else panic("it's a real day"))
  expect day_of(day, about, :start) == (1849, 12, 27) and day_of(day, about, :end) == (1850, 1, 10)
  expect day_of(:month(1851, 12), about, :end) == (1852, 2, 29)
  expect day_of(:block(:year, 1920, :early), about, :start) == (1919, 9, 1)
  expect years_about(:year, 1920) == (1915, 1925)
  expect years_about(:year, 2) == (-4, 7)
  expect years_about(:decade, 1920, :late) == (1922, 1934)
  expect years_about(:decade, 1920) == (1910, 1939)
  expect years_about(:century, 1700, :early) == (1685, 1748)
  expect years_about(:century, 1700) == (1675, 1824)
  expect years_about(:millennium, -2000, :early) == (-3149, -2516)
  expect years_about(:millennium, -2000) == (-3249, -1750)
}

test "about a round year BC is taken as rounded" {
  expect years_about(:year, -3000) == (-3500, -2500)
  expect years_about(:year, -500) == (-550, -450)
  expect years_about(:year, -450) == (-455, -445)
  expect years_about(:year, 1900) == (1895, 1905)
}

test "before and after leave out the unit itself" {
  expect day_of(:block(:year, 1850, :whole), exclusive, :end) == (1849, 12, 31)
  expect day_of(:block(:decade, 1850, :whole), exclusive, :start) == (1860, 1, 1)
  expect day_of(:block(:year, -1, :whole), exclusive, :start) == (1, 1, 1)
}

test "a bound that's off its unit's edge has no term" (side: Side) {
  bound = Term { unit: :block(:century, 1700, :whole), qualifiers: about }.bound(side)
  expect Bound { ..bound, day: bound.day + each(-365, -1, 1, 31) }.term(side) is none
}
