// Compares the parser's shortcuts with the reader, on every template. Each number takes every value
// that its digits can spell, and each byte is changed to every other byte.
import parallel
import random
import /src/reader
import /src/shapes { Numeral, Template }
import /src/words { End }

data Mismatch { phrase: Text }

// A shortcut may leave any phrase to the reader, but mustn't give another answer.
fn check(phrase: [u8]) {
  ends = shapes.parse_short(phrase) else shapes.parse_long_or_iso(phrase) else return
  terms = reader.read_phrase(phrase) catch _ { fail Mismatch { phrase: phrase.utf8_lossy() } }
  if ends != (End.of_term(terms.start, :start), End.of_term(terms.end, :end)) {
    fail Mismatch { phrase: phrase.utf8_lossy() }
  }
}

fn check_numbers(template: Template, numbers: [Int; 2]) {
  check(template.filled(numbers) else panic("a template has room for its numbers"))
}

// Returns the values to try for a range's other number.
fn partners_of(number: Int, partner: Numeral, edit rng: random.Rng) -> List<Int> {
  if partner.size <= 2 { return List.filled_by(10.pow(partner.size), value => value) }

  // The ends of a range are at their most delicate when they're within two margins of each other.
  var values: List<Int> = [partner.low, partner.high, rng.below(10_000)]
  for distance in -12..=12 { values.push(number + distance) }
  values
}

fn check_template(template: Template) {
  for at in 0..template.text.size {
    var changed = copy template.text.bytes
    for byte in 0..256 {
      changed[at] = u8(byte)
      check(changed)
    }
  }

  var rng = random.new(1)
  for index, numeral in template.numerals {
    other = template.numerals.get(1 - index)
    for number in 0..10.pow(numeral.size) {
      partners = if other is some(partner) { partners_of(number, partner, edit rng) } else { [0] }
      for partner in partners {
        check_numbers(template, if index == 0 { [number, partner] } else { [partner, number] })
      }
    }
  }
}

fn check_iso_days() {
  for year in 0..10_000 {
    for month in 0..14 {
      for day in [0, 1, 28, 29, 30, 31, 32] {
        check("{year.zero_pad(4)}-{month.zero_pad(2)}-{day.zero_pad(2)}")
      }
    }
  }
}

fn main() {
  check_iso_days()
  check_template(Template { text: "1850-06-12" })
  parallel.each_index(shapes.templates.size, index => check_template(shapes.templates[index]))
}
