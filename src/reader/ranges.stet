// Completes the two ends of a range, each with the words that only the other one has.

part of reader

// The dash is none if the ends have a word between them.
fn range_of(written_first: Draft, written_last: Draft, dash: Dash?) -> Phrase fails Unreadable {
  (first, last) = completed(written_first, written_last, dash)
  (start, end) = (first.term(), last.term())
  if not units.are_in_order(start.unit, end.unit) { fail :backwards }
  Phrase { start, end }
}

// The ends of a range share the words that only one of them has, as in "about 500 to 450 BC".
fn completed(written_first: Draft, written_last: Draft, dash: Dash?) -> (Draft, Draft)
    fails Unreadable {
  // Neither end loses an "about" or a "?", and a leading "about" or a trailing "?" is on both.
  spec opening = written_first.qualifiers
  spec closing = written_last.qualifiers
  claim if succeeds {
    result.0.qualifiers
        == Qualifiers { ..opening, is_doubted: opening.is_doubted or closing.is_doubted }
      and result.1.qualifiers == Qualifiers {
        ..closing,
        is_approximate: opening.is_approximate or closing.is_approximate,
      }
  }

  var first = written_first, last = written_last

  // Either of these might be meant for just one end, but assuming so would sharpen the other.
  last.qualifiers.is_approximate |= first.qualifiers.is_approximate
  first.qualifiers.is_doubted |= last.qualifiers.is_doubted

  // The "2nd" of "2nd-3rd quarter 18th century" is a quarter too.
  if last.part.is_half_or_quarter() and first.bare_number() is some(number) and 1 <= number <= 4 {
    noun = if last.part.is_half() { Token.half } else { Token.quarter }
    first.part = counted_part(number, noun) else fail :unexpected(first.offset)
    first.name = :omitted
    refuse_repeated_part(first, last)
  }

  first.name = completed_start(first, last)
  refuse_range_without_end_era(first, last)

  // The "AD" of "1066-87 AD" is for the whole range, but "AD 87" is a year in full.
  is_ad_shared = first.era is none and last.era == :ad and not last.has_leading_era
  if last.era is none or is_ad_shared { last.name = completed_end(first.name, last, dash) }
  if first.lacks_era() { first.era = last.era }
  if last.lacks_era() { last.era = first.era }

  (first, last)
}

// Returns the draft's number, if it has no part, unit or era.
fn Draft.bare_number(self) -> Number? {
  :lone_ordinal(number) | :year(number) = @name else return none
  if @part is :whole and @era is none { number } else { none }
}

// Returns them if the draft could be a day with no year, as "June 12" and "12 June" could.
fn Draft.month_and_day(self) -> (Month, Number)? {
  :month(day, month) | :lone_day(month, day, _) = @name else return none
  if could_be_day(day) and @era is none { (month, day) } else { none }
}

// A small number with no era, as in "5-12 June 1850" or "4-5th century", isn't a year after all.
fn completed_start(first: Draft, last: Draft) -> Name fails Unreadable {
  match (first.name, last.name) {
    (:omitted, _) => last.name
    (:lone_month(month), :month(year, _)) => :month(year, month)
    (:lone_ordinal(number), :ordinal(_, scale)) => :ordinal(number, scale)
    (:lone_ordinal(number), :hyphen_year(_, :century)) => :ordinal(number, :century)
    (:lone_ordinal(number), :plural(_)) if last.part.is_half_or_quarter() =>
      :ordinal(number, :century)
    (:lone_ordinal(day) | :year(day), :day(year, month, _))
      if could_be_day(day) and first.era is none => :day(year, month, day)
    (_, :day(year, _, _)) if first.month_and_day() is some((month, day)) => :day(year, month, day)
    (:year(number), :ordinal(_, scale)) if number < 100 and first.era is none => {
      refuse_year_or_century(first, number, last)
      :ordinal(number, scale)
    }
    else => {
      refuse_day_or_year(first)
      first.name
    }
  }
}

// Fills in the century of "1850-60" or "1850s-60s", and the decade of "1851–7".
fn completed_end(first: Name, last: Draft, dash: Dash?) -> Name fails Unreadable {
  match (first, last.name) {
    (:year(start), :year(end))
      if start >= 10 and end < 10 and dash == :long and last.has_one_digit =>
        :year(start - start % 10 + end)
    (:year(start), :year(end)) if start >= 100 and end < 100 => {
      refuse_year_or_month(dash, last, end)
      :year(start - start % 100 + end)
    }
    (:year(start) | :plural(start), :plural(end)) if 0 < end < 100 =>
      :plural(start - start % 100 + end)
    (:hyphen_year(start, _), :plural(end)) if 0 < end < 100 => :plural(start - start % 100 + end)
    else => {
      refuse_day_or_year(last)
      last.name
    }
  }
}
