// A plain grammar for the standard wordings and the common ones, on a list of tokens. The reader is
// proved to agree wherever this gives an answer, so that proofs about printing and about the
// shortcuts can use this in its place. It never runs after the package is built.

part of reader

// A phrase as it's written. Its drafts have no layout, since tokens don't.
pub type Outline = single(Draft) | range(Draft, Draft) | limits(start: Draft?, end: Draft?)

pub fn Outline.phrase(self) -> Phrase? {
  match self {
    :single(draft) => Phrase { start: try term_of(draft), end: term_of(draft) }
    :range(first, last) => {
      drafts = try completion_of(first, last)
      (start, end) = (try term_of(drafts.0), try term_of(drafts.1))
      if units.are_in_order(start.unit, end.unit) { Phrase { start, end } } else { none }
    }
    :limits(start, end) => Phrase {
      start: if start is some(draft) { try term_of(draft) } else { none },
      end: if end is some(draft) { try term_of(draft) } else { none },
    }
  }
}

pub fn term_of(draft: Draft) -> Term? {
  draft.term() catch _ { return none }
}

pub fn completion_of(first: Draft, last: Draft) -> (Draft, Draft)? {
  completed(first, last, none) catch _ { return none }
}

pub fn outline_of(list: [Token]) -> Outline? {
  match token_at(list, 0) {
    :undated if list.size == 1 => :limits(none, none)
    :negation | :before | :after => limits_outline(list)
    else => term_or_range_outline(list)
  }
}

pub fn term_or_range_outline(list: [Token]) -> Outline? {
  (first, size) = try first_draft(list)
  if size == list.size { return :single(first) }
  if list[size] is not :to | :dash { return none }
  (last, last_size) = try first_draft(list[size + 1..])
  if list[size] is :dash {
    if first.name is :hyphen_year(_, _) { return none }

    // Tokens don't tell "185-186-", which is refused, from "185 - 186-" or "0185-186-".
    if last.name is :hyphen_year(_, _) and token_at(list, size - 1) is :number(0..=999) {
      return none
    }
  }

  if size + 1 + last_size == list.size { :range(first, last) } else { none }
}

pub fn limits_outline(list: [Token]) -> Outline? {
  (side, first, size) = try first_limit(list)
  if size == list.size {
    return if side is :start { :limits(first, none) } else { :limits(none, first) }
  }

  if side is not :start or list[size] is not :conjunction { return none }
  (last_side, last, last_size) = try first_limit(list[size + 1..])
  if first.era == :bc and last.era is none { return none }
  if last_side is :end and size + 1 + last_size == list.size { :limits(first, last) } else { none }
}

// This and the functions below also return the number of tokens that they read.
pub fn first_limit(list: [Token]) -> (Side, Draft, Size)? {
  claim if result is some((_, _, size)) { size <= list.size }

  (side, is_exclusive, start) = match (token_at(list, 0), token_at(list, 1)) {
    (:after, _) => (Side.start, true, 1)
    (:before, _) => (Side.end, true, 1)
    (:negation, :before) => (Side.start, false, 2)
    (:negation, :after) => (Side.end, false, 2)
    else => return none
  }

  (draft, size) = try first_draft(list[start..])
  (
    side,
    Draft { ..draft, qualifiers: Qualifiers { ..draft.qualifiers, is_exclusive } },
    start + size,
  )
}

pub fn first_draft(list: [Token]) -> (Draft, Size)? {
  claim if result is some((_, size)) { size <= list.size }

  is_approximate = token_at(list, 0) is :about | :letter_c
  var at = Int(is_approximate)
  (part, part_size) = first_part(list[at..])
  at += part_size
  (name, leading_era, name_size) = try first_name(list[at..])
  at += name_size
  var era = leading_era
  if era is none and token_at(list, at) is :era(trailing_era) {
    era = trailing_era
    at += 1
  }

  is_doubted = token_at(list, at) is :question_mark
  qualifiers = Qualifiers { is_approximate, is_doubted }
  has_leading_era = leading_era is not none
  (Draft { offset: 0, qualifiers, part, name, era, has_leading_era }, at + Int(is_doubted))
}

pub fn first_part(list: [Token]) -> (Part, Size) {
  claim result.1 <= list.size

  match (token_at(list, 0), token_at(list, 1), token_at(list, 2), token_at(list, 3)) {
    (:part(third), :dash, _, _) if not third.is_half_or_quarter() => (third, 2)
    (:part(third), _, _, _) if not third.is_half_or_quarter() => (third, 1)
    (:ordinal_word(number), noun, :of, :the) if counted_part(number, noun) is some(part) =>
      (part, 4)
    else => (:whole, 0)
  }
}

pub fn first_name(list: [Token]) -> (Name, Era?, Size)? {
  claim if result is some((_, _, size)) {
    0 < size <= list.size
      and list[0] is :number(_)
        | :plural(_)
        | :hyphen_year(_, _)
        | :ordinal(_)
        | :iso_day(_, _, _)
        | :month(_)
        | :era(_)
      and not (list[0] is :ordinal(_) and token_at(list, 1) is :half | :quarter)
  }

  match (
    token_at(list, 0),
    token_at(list, 1),
    token_at(list, 2),
    token_at(list, 3),
    token_at(list, 4),
  ) {
    (:number(day), :month(month), :number(year), _, _) => (:day(year, month, day), none, 3)
    (:number(day), :month(month), :era(era), :number(year), _) => (:day(year, month, day), era, 4)
    (:month(month), :number(day), :comma, :number(year), _) if day <= 31 =>
      (:day(year, month, day), none, 4)
    (:month(month), :number(day), :comma, :era(era), :number(year)) if day <= 31 =>
      (:day(year, month, day), era, 5)
    (:month(month), :number(year), next, _, _) if next is not :comma | :number(_) | :grouped(_) =>
      (:month(year, month), none, 2)
    (:month(month), :era(era), :number(year), _, _) => (:month(year, month), era, 3)
    (:number(year), next, _, _, _) if next is not :month(_) => (:year(year), none, 1)
    (:era(era), :number(year), next, _, _) if next is not :month(_) => (:year(year), era, 2)
    (:plural(year), _, _, _, _) => (:plural(year), none, 1)
    (:era(era), :plural(year), _, _, _) => (:plural(year), era, 2)
    (:hyphen_year(year, scale), _, _, _, _) => (:hyphen_year(year, scale), none, 1)
    (:era(era), :hyphen_year(year, scale), _, _, _) => (:hyphen_year(year, scale), era, 2)
    (:ordinal(number), :scale(scale), _, _, _) => (:ordinal(number, scale), none, 2)
    (:ordinal(number), :to | :dash, next, _, _) if next is not :scale(_) =>
      (:lone_ordinal(number), none, 1)
    (:iso_day(year, month, day), _, _, _, _) => (:day(year, month, day), none, 1)
    else => none
  }
}

pub fn token_at(list: [Token], at: Int) -> Token { list.get(at) else :end }

// A token doesn't say where it is, or whether its number has a leading zero.
spec fn Draft.without_layout(self) -> Draft { Draft { ..self, offset: 0, has_one_digit: false } }

proof fn term_ignores_layout(draft: Draft) {
  claim term_of(draft.without_layout()) == term_of(draft)
}

proof fn range_ignores_layout(first: Draft, last: Draft, dash: Dash?) {
  spec bare = (first.without_layout(), last.without_layout())
  claim if Outline.range(bare.0, bare.1).phrase() is some(said) {
    range_of(first, last, dash) == said
  }

  prove if completion_of(bare.0, bare.1) is some((start, end)) {
    completion_of(first, last) is some(drafts)
      and start == drafts.0.without_layout()
      and end == drafts.1.without_layout()
  }

  if completion_of(first, last) is some((start, end)) {
    term_ignores_layout(start)
    term_ignores_layout(end)  // Both ends lose their layout.
    long_dash_changes_no_range(first, last, dash)
  }
}

// A range that's read with a word between its ends is the same with any dash.
proof fn long_dash_changes_no_range(first: Draft, last: Draft, dash: Dash?) {
  claim if Outline.range(first, last).phrase() is not none {
    completion_of(first, last) is some(drafts) and completed(first, last, dash) == drafts
  }

  if completion_of(first, last) is some((start, end)) { shorter_year_is_backwards(start, end) }
}

proof fn shorter_year_is_backwards(start: Draft, end: Draft) {
  claim if (start.name, end.name) is (:year(from), :year(to))
      and to < from
      and start.era != :bc
      and term_of(start) is some(first)
      and term_of(end) is some(last) {
    not units.are_in_order(first.unit, last.unit)
  }
}
