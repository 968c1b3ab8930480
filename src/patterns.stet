// The phrases that catalogs use most, which get a shortcut.
//
// [a|b] is a choice of words. <low-high> is a number whose hundreds, and whose last two digits, are
// each between low's and high's. Any zeros that both end in are fixed.
//
// A phrase means whatever src/reader says, so one that's missing here is only slower. But over all
// of a pattern's numbers, the ends have to keep their precision and move in equal steps. That's why
// "1st century" and "about 500 BC" are apart from their neighbors. The build checks it.

part of shapes

const about = "[ca. |c. |about |circa ]"
const maybe_about = "[|ca. |c. |about |circa ]"
const doubt = "[|?| (?)]"
const dash = "[–|-| to ]"
const any_limit = "[before |after |not before |not after ]"
const third = "[|early |mid |mid-|late ]"
const bc = "[ BC| BCE| B.C.]"

const early_year = "[AD <100-999>|AD <10-99>|AD <1-9>|<100-999> AD|<100-999> CE|<10-99> CE]"
const bc_year = "[<1000-9999>|<100-999>|<10-99>|<1-9>]"
const unrounded_year = "[<1001-9999>|<101-999>|<10-99>|<1-9>]"
const rounded_year = "[<100-900>|<1000-9000>|<1100-1900>|<2100-2900>]"
const ordinal = "[<10-99>th|<2-9>th|<10-99>st|<2-9>nd|<2-9>rd|<1-1>st]"

const any_month =
  "[January|February|March|April|May|June|July|August|September|October|November|December]"

const any_day = "[<10-28>|<1-9>]"
const full_year = "[<1000-9999>|AD <100-999>|<1000-9999> BC|<100-999> BC]"

// Where two shapes share a slot, the earlier one is found sooner.
const patterns: List<Text> = [
  "<1000-9999>{doubt}",
  "{bc_year}{bc}{doubt}",
  "[undated|unknown|n.d.]",
  "{about}<1000-9999>{doubt}",
  "{about}{unrounded_year}{bc}{doubt}",
  "{maybe_about}{early_year}{doubt}",
  "[ca.|c.]<1000-9999>{doubt}",
  "{maybe_about}<1000-9999>{dash}[<1000-9999>|<13-99>][|?]",
  "{third}[<1010-9990>|<1000-1900>|<2000-9900>|<110-990>|<100-900>]s",
  "{third}{ordinal} century[| BC| BCE| AD]",
  "{about}{rounded_year}{bc}[|?]",
  "{any_limit}[<1000-9999>|<1000-9999> BC|<100-999> BC|<10-99> BC]",
  "{any_limit}{early_year}",
  "{third}[<1010-9990>|<110-990>|<1000-9900>|<100-900>]s[ BC| BCE]",
  "{maybe_about}[|AD ]<100-999>{dash}[<100-999>|<13-99>|<1000-9999>]",
  "{maybe_about}AD <10-99>{dash}[<10-99>|<100-999>]",
  "[<1000-9999>|<100-999>]{dash}<100-999>{bc}",
  "<1000-9999>{dash}<1000-9999>{bc}",
  "[<100-999>|<10-99>]{dash}<10-99>{bc}",
  "[ca. |c. ][<1001-9999>|<101-999>]{dash}<101-999>{bc}",
  "[ca. |c. ]<1001-9999>{dash}<1001-9999>{bc}",
  "[|mid |late ]<10-99>th{dash}[|early |mid ]<10-99>th century[| BC]",
  "[|mid |late ]<10-99>th{dash}[|early |mid ]<10-99>st century",
  "[|mid |late ]<2-9>th{dash}[|early |mid ]<2-9>th century[| BC]",
  "[|mid |late ]<2-9>th{dash}[|early |mid ]<10-99>th century",
  "[|mid |late ]<10-99>th{dash}[|early |mid ]<2-9>th century BC",
  "{any_month} {full_year}",
  "{any_day} {any_month} {full_year}",
  "{any_month} {any_day}, {full_year}",
]

pub type Number = Int where 0 <= it <= 9999

// Where a number's digits are in a phrase, and the least and greatest that it can be.
pub data Numeral { start: u8, size: u8 where 1 <= it <= 4, low: Number, high: Number }

// One choice of a pattern's words. The text has each number at its lowest.
pub data Template { text: Text = "", numerals: List<Numeral> = [] }

pub const templates: List<Template> = patterns.flat_map(choices).filter_map(template_of)

// Returns the phrase that has these numbers. A number keeps only as many digits as it has room for.
pub fn Template.filled(self, numbers: [Int; 2]) -> List<u8>? {
  var bytes = copy @text.bytes
  for index, numeral in @numerals {
    var rest = try numbers.get(index)
    for at in reverse Int(numeral.start)..Int(numeral.start) + numeral.size {
      edit digit = try bytes.get(at)
      digit = '0' + u8(rest.floor_mod(10))
      rest /= 10
    }
  }

  bytes
}

fn choices(pattern: Str) -> List<Text> {
  var texts: List<Text> = [""]
  for piece in pattern.split_in(ascii_set("[]")) {
    texts = texts.flat_map(text => piece.split('|').map(choice => text + choice))
  }

  texts
}

fn template_of(choice: Str) -> Template? {
  var template = Template {}
  for piece in choice.split_in(ascii_set("<>")) {
    (before_dash, after_dash) = piece.cut('-')
    if before_dash.to_int() is some(low) {
      size = try u8.of(before_dash.size)
      if not (1 <= size <= 4) { return none }
      template.numerals.push(Numeral {
        start: try u8.of(template.text.size),
        size,
        low: try Number.of(low),
        high: try Number.of(try after_dash?.to_int()),
      })

      template.text.add(before_dash)
    } else {
      template.text.add(piece)
    }
  }

  template
}
