// Recognizes a valid end by looking it up, which is much faster than working out its term.
//
// An end is valid if it falls on the edge of a unit, once any margin is taken off. That depends
// only on the year and on the day within the year. So each kind of edge has a bit, one table has
// the kinds that each year allows, and another has the kinds that each day of a year allows.

part proofs/edges

import ./bounds { Bound, Precision, Qualifiers, Side, Term }
import ./calendar { Year, days_in_four_years, march_to_january }
import ./units { Part, Scale, Unit }
import ./words { End }

must not panic

// The tables cover the years from about 5200 BC to AD 3000. They start on 1 March of a leap year.
const first_year = -5193
const first_day = calendar.month_start(calendar.month_number(first_year, 3))
const year_count = 8192

// The offset takes an end to the day after its edge. It's in quarters of a day, so that it can
// take off whole years.
data Rule { offset: i32, kinds: u32 }

type YearTable { kinds: [u32; year_count] }
  claim every year in 0..year_count { is_year_right(year, @kinds[year]) }

const open_kind = u32(1) << 31
const short_kinds = either_edge(:day) | either_edge(:month) | either_edge(:third_of_year)

const rules: [[Rule; 128]; 2] = [rules_for(:start), rules_for(:end)]
const year_table: YearTable = YearTable.of(make_kinds_by_year())
const kinds_by_day: [u32; 366] = make_kinds_by_day()

// Returns false for a valid end that's outside the tables, and for any that isn't valid.
pub inline fn is_known_valid(end: End, side: Side) -> Bool {
  claim if result { end.is_valid(side) }

  rule = rules[Int(side)][end.tag]
  quarters = 4 * end.day + rule.offset
  if not (0 <= quarters < year_count * days_in_four_years) { return false }
  (year, day) = (quarters / days_in_four_years, quarters % days_in_four_years / 4)
  proof tables_allow_only_valid_ends(end, side, year_table, year, day)
  year_table.kinds[year] & kinds_by_day[day] & rule.kinds != 0
}

fn kind(precision: Precision, ends_unit: Bool) -> u32 {
  u32(1) << (2 * Int(precision) + Int(ends_unit))
}

fn either_edge(precision: Precision) -> u32 { kind(precision, false) | kind(precision, true) }

fn rules_for(side: Side) -> [Rule; 128] {
  var table = [Rule { offset: 0, kinds: 0 }; 128]
  for tag in 0..128 {
    if End { day: 0, tag }.bound() is some(bound) { table[tag] = rule_for(bound, side) }
  }

  // An open end has only one day, which this takes to the first day of both tables.
  open = End.open(side)
  table[open.tag] = Rule { offset: i32(3 - 4 * open.day), kinds: open_kind }
  table
}

fn rule_for(bound: Bound, side: Side) -> Rule {
  Bound { precision, qualifiers, .. } = bound
  ends_unit = (side is :start) == qualifiers.is_exclusive

  // A year is only taken as rounded if it has an "about".
  kinds = match precision {
    _ if qualifiers.is_approximate => kind(precision, ends_unit)
    :year => kind(:year, ends_unit)
      | kind(:nearest_hundred_years, ends_unit)
      | kind(:nearest_thousand_years, ends_unit)
    :nearest_hundred_years | :nearest_thousand_years => 0
    else => kind(precision, ends_unit)
  }

  // A margin of less than a year only leads to another edge of the same kind, so it can stay.
  margin = Int(qualifiers.is_approximate) * (precision.margin / 12) * days_in_four_years
  inward = if side is :start { margin } else { 4 - margin }
  Rule { offset: i32(3 - 4 * first_day + inward), kinds }
}

// Leaves out a year that fails the check, which would only make its dates slower to load.
fn YearTable.of(proposed: [u32; year_count]) -> YearTable {
  var kinds = [u32(0); year_count]
  for year in 0..year_count {
    prove is_year_right(year, 0)
    kinds[year] = if is_year_right(year, proposed[year]) { proposed[year] } else { 0 }
  }

  YearTable { kinds }
}

fn make_kinds_by_year() -> [u32; year_count] {
  var table = [short_kinds; year_count]
  table[0] |= open_kind
  for number in first_year - 1000..first_year + year_count + 1000 {
    year = Year.of(number) else continue
    for scale in Scale.all {
      if year % scale.years != 0 and year.abs() != 1 { continue }
      for part in if scale is :year { [Part.whole][..] } else { Part.all[..] } {
        add_edges(edit table, :block(scale, year, part))
      }
    }
  }

  table
}

fn add_edges(edit table: [u32], unit: Unit) {
  if not unit.is_canonical() { return }
  precision = Term { unit, qualifiers: Qualifiers { is_approximate: true } }.precision()
  (first, last) = unit.days()
  for (day, ends_unit) in [(first, false), (last + 1, true)] {
    year = (4 * (day - first_day) + 3).floor_div(days_in_four_years)
    if 0 <= year < table.size { table[year] |= kind(precision, ends_unit) }
  }
}

fn make_kinds_by_day() -> [u32; 366] {
  var table = [either_edge(:day); 366]
  for month in 0..12 {
    day = calendar.month_start(month)
    table[day] |= either_edge(:month)
    if calendar.calendar_day(day).month is 5 | 9 { table[day] |= either_edge(:third_of_year) }
  }

  table[march_to_january] = ~open_kind
  table[0] |= open_kind
  table
}
