// What each step of the reader claims about the eras and doubts among the tokens that it passes.

part of reader

spec fn Draft.says_ad(self) -> Bool { @era == :ad or @name is :hyphen_year(_, _) }

spec fn has_ad_ahead(scanner: Scanner) -> Bool { says_ad(scanner.upcoming()) }

// The kinds of doubt that were ahead of the scanner, and no longer are.
spec fn doubts_passed(before: Scanner, after: Scanner) -> Doubts {
  (had, has) = (doubts_in(before.upcoming()), doubts_in(after.upcoming()))
  Doubts {
    has_about: had.has_about and not has.has_about,
    has_question_mark: had.has_question_mark and not has.has_question_mark,
    has_probably: had.has_probably and not has.has_probably,
  }
}

spec fn Draft.keeps(self, doubts: Doubts) -> Bool {
  (not doubts.has_about or @qualifiers.is_approximate)
    and (not doubts.has_question_mark or @qualifiers.is_doubted)
    and not doubts.has_probably
}

spec fn passes_no_doubt(before: Scanner, after: Scanner) -> Bool {
  doubts_in(before.upcoming()) == doubts_in(after.upcoming())
}
