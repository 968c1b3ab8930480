// Generates phrases, since random text almost never parses.
import circa { Date }

// The years are close together, so that generated dates often overlap or share an end.
const names = [
  "31 December 1919",
  "1 January 1920",
  "29 February 1920",
  "31 December 1925",
  "January 1920",
  "December 1929",
  "early 1920",
  "late 1925",
  "1899",
  "1900",
  "1915",
  "1919",
  "1920",
  "1921",
  "1925",
  "1928",
  "1930",
  "early 1920s",
  "mid 1920s",
  "late 1920s",
  "190-",
  "late 190-",
  "1910s",
  "1920s",
  "2000s",
  "early 1900s",
  "late 19th century",
  "first quarter of the 20th century",
  "second quarter of the 20th century",
  "first half of the 20th century",
  "20th century",
  "2nd millennium AD",
  "late 2nd millennium AD",
  "second half of the 2nd millennium AD",
  "first half of the 1st century AD",
  "1st century AD",
  "AD 1",
  "1 BC",
  "15 March 44 BC",
  "40s BC",
  "100 BC",
  "fourth quarter of the 1st century BC",
  "1st century BC",
  "1000 BC",
]

pub type NameIndex = Int where 0 <= it < names.size

pub data SampleTerm { name: NameIndex, is_approximate: Bool, is_doubted: Bool }
pub type SampleEnd = open | including(SampleTerm) | excluding(SampleTerm)
pub type Sample = single(SampleTerm) | limits(SampleEnd, SampleEnd)

pub fn all_terms() -> List<SampleTerm> {
  List.filled_by(names.size * 4, i => SampleTerm {
    name: i / 4,
    is_approximate: i & 1 != 0,
    is_doubted: i & 2 != 0,
  })
}

pub fn SampleTerm.phrase(self) -> Text {
  "{if @is_approximate { "about " } else { "" }}{names[@name]}{if @is_doubted { "?" } else { "" }}"
}

fn SampleEnd.clause(self, including: Str, excluding: Str) -> Text? {
  match self {
    :open => none
    :including(term) => "{including} {term.phrase()}"
    :excluding(term) => "{excluding} {term.phrase()}"
  }
}

pub fn Sample.phrase(self) -> Text {
  match self {
    :single(term) => term.phrase()
    :limits(start, end) => {
      clauses = [start.clause("not before", "after"), end.clause("not after", "before")].filter_map(
        clause => clause
      )
      if clauses.is_empty() { "undated" } else { clauses.join(" and ") }
    }
  }
}

// Returns none if the limits leave no day between them.
pub fn Sample.date(self) -> Date? {
  Date.parse(@phrase()) catch :backwards { return none }
}
