// Refuses each wording that could be taken for the wrong date. The scanner has one more: to it,
// "750-" isn't a year with hyphens, since no HyphenYear is that late.
//
// A phrase with several faults is refused for the first that's found. So these are called where
// their facts are first known, and moving a call can change a refusal's reason or offset.

part of reader

// ## In one term

// "AD 14 August 19" could be a day in AD 14 or in AD 19. The era is the one before the first token.
fn refuse_year_before_day(era: Era?, first: Token, last: Number, offset: Size) fails Unreadable {
  if era is not none and first is :number(_) and could_be_day(last) { fail :unexpected(offset) }
}

// "September 4,476" could be a day in 476 or a month in 4476.
fn refuse_thousands_after_month(next: Token, offset: Size) fails Unreadable {
  if next is :grouped(_) { fail :unexpected(offset) }
}

// "The 20s" and "June 12" seldom mean the first century.
fn refuse_short_year_without_era(draft: Draft, digits: Number) fails Unreadable {
  if digits < 100 and draft.era is none { fail :ambiguous(draft.offset) }
}

// Archaeologists write "C2 AD" for the 2nd century.
fn refuse_c_for_century(draft: Draft, digits: Number) fails Unreadable {
  if draft.has_touching_c and digits <= 21 { fail :unexpected(draft.offset) }
}

// ## At a range's dash

// In "185--186-", a dash is too easily taken for a digit.
fn refuse_dash_after_hyphen_year(first: Draft, dash: Dash?, offset: Size) fails Unreadable {
  if first.name is :hyphen_year(_, _) and dash is not none { fail :unexpected(offset) }
}

// "185-186-" could start in AD 185 or in the 1850s.
fn refuse_three_digits_to_hyphen_year(dash: Dash?, last: Draft, offset: Size) fails Unreadable {
  if dash == :hyphen_after_three_digits and last.name is :hyphen_year(_, _) {
    fail :unexpected(offset)
  }
}

// ## Between two ends

// The "1st" of "1st-first half 2nd century" would add nothing as a half, so it may be a century.
fn refuse_repeated_part(first: Draft, last: Draft) fails Unreadable {
  if first.part == last.part { fail :unexpected(first.offset) }
}

// The 24 of "August 24 to October AD 79" could be a day or a year, and so could the 17 of
// "August AD 14 to September 17".
fn refuse_day_or_year(draft: Draft) fails Unreadable {
  if draft.name is :month(number, _) and could_be_day(number) and draft.era is none {
    fail :ambiguous(draft.offset)
  }
}

// The 50 of "50-late 1st century BC" could be a year or a century.
fn refuse_year_or_century(first: Draft, number: Number, last: Draft) fails Unreadable {
  if number >= 10 and last.is_in_centuries_1_bc_to_9_ad() { fail :ambiguous(first.offset) }
}

fn Draft.is_in_centuries_1_bc_to_9_ad(self) -> Bool {
  :ordinal(number, :century) = @name else return false
  if @era == :bc { number == 1 } else { 1 <= number <= 9 }
}

// The 05 of "1901-05" could be a year or a month, but no month is written after a long dash.
fn refuse_year_or_month(dash: Dash?, last: Draft, number: Number) fails Unreadable {
  if number <= 12 and dash != :long { fail :ambiguous(last.offset) }
}

// "500 BC to 400" could end in either era.
fn refuse_range_without_end_era(first: Draft, last: Draft) fails Unreadable {
  if first.era == :bc and last.lacks_era() { fail :ambiguous(last.offset) }
}

// So could "after 500 BC and before 400", but not "after 500 BC and before 1850".
fn refuse_limits_without_end_era(limits: Phrase, end: Draft) fails Unreadable {
  if end.lacks_era() and limits.needs_ad() { fail :ambiguous(end.offset) }
}
