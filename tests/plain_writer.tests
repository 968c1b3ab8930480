// The plain version of src/writer, which works from the terms that the reader gives.
import /src/bounds { Side, Term }
import /src/calendar { Year }
import /src/reader { Phrase }
import /src/units { Unit }

const month_names = [
  "January", "February", "March", "April", "May", "June", "July", "August", "September", "October",
  "November", "December",
]

pub fn write_phrase(edit out: Text, phrase: Phrase) {
  match (phrase.start, phrase.end) {
    (none, none) => out.add("undated")
    (some(start), none) => write_limit(edit out, start, :start)
    (none, some(end)) => write_limit(edit out, end, :end)
    (some(start), some(end)) => write_both_ends(edit out, start, end)
  }
}

fn write_both_ends(edit out: Text, start: Term, end: Term) {
  follows_bc = is_bc(start.unit)
  if start == end and not start.qualifiers.is_exclusive {
    write_term(edit out, start)
  } else if reads_as_range(start, end) {
    write_term(edit out, start)
    out.add(" to ")
    write_term(edit out, end, follows_bc)
  } else {
    write_limit(edit out, start, :start)
    out.add(" and ")
    write_limit(edit out, end, :end, follows_bc)
  }
}

// In a range, a leading "about" and a trailing "?" apply to both ends.
fn reads_as_range(start: Term, end: Term) -> Bool {
  (first, last) = (start.qualifiers, end.qualifiers)
  not first.is_exclusive
    and not last.is_exclusive
    and (last.is_approximate or not first.is_approximate)
    and (first.is_doubted or not last.is_doubted)
    and units.are_in_order(start.unit, end.unit)
}

fn write_limit(edit out: Text, term: Term, side: Side, follows_bc: Bool = false) {
  out.add(limit_words(side, term.qualifiers.is_exclusive))
  write_term(edit out, term, follows_bc)
}

table limit_words(side: Side, is_exclusive: Bool) -> Str {
  :start | true  => "after "
  :start | false => "not before "
  :end   | true  => "before "
  :end   | false => "not after "
}

fn write_term(edit out: Text, term: Term, follows_bc: Bool = false) {
  if term.qualifiers.is_approximate { out.add("about ") }
  write_unit(edit out, term.unit, follows_bc)
  if term.qualifiers.is_doubted { out.add("?") }
}

fn write_unit(edit out: Text, unit: Unit, follows_bc: Bool) {
  match unit {
    :day(number) => {
      date = calendar.calendar_day(number)
      out.add("{date.day} {month_names[date.month - 1]} ")
      write_year(edit out, date.year, "", follows_bc)
    }
    :month(year, month) => {
      out.add("{month_names[month - 1]} ")
      write_year(edit out, year, "", follows_bc)
    }
    :block(scale, year, part) => {
      if part is not :whole { out.add("{part.name.replace("_", " ")} ") }
      if part.name.contains("_") { out.add("of the ") }
      match scale {
        :year => write_year(edit out, year, "", follows_bc)
        :decade if year % 100 == 0 and year < 2000 => {
          if follows_bc { out.add("AD ") }
          out.add("{year / 10}-")
        }
        :decade => write_year(edit out, year, "s", follows_bc)
        // A century is never printed as "1700s", which a reader could take for a decade.
        :century | :millennium => {
          ordinal = year.abs() / scale.years + 1
          out.add("{ordinal}{ordinal_suffix(ordinal)} {scale.name}")
          if year < 0 { out.add(" BC") }
          if needs_ad(year, follows_bc) { out.add(" AD") }
        }
      }
    }
  }
}

fn write_year(edit out: Text, year: Year, suffix: Str, follows_bc: Bool) {
  if needs_ad(year, follows_bc) { out.add("AD ") }
  out.add("{year.abs()}{suffix}")
  if year < 0 { out.add(" BC") }
}

fn needs_ad(year: Year, follows_bc: Bool) -> Bool { year > 0 and (year < 1000 or follows_bc) }

fn is_bc(unit: Unit) -> Bool {
  match unit {
    :day(number) => calendar.calendar_day(number).year < 0
    :month(year, _) | :block(_, year, _) => year < 0
  }
}

fn ordinal_suffix(number: Int) -> Str {
  if number % 100 is 11..=13 { return "th" }
  match number % 10 {
    1 => "st"
    2 => "nd"
    3 => "rd"
    else => "th"
  }
}
