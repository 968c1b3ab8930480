// Words that are left out of a phrase may get it refused, but mustn't turn it into another date.
import circa { Date }

fn date_of(text: Str) -> Date? {
  Date.parse(text) catch _ { return none }
}

const names = [
  "2nd millennium",
  "late 2nd millennium",
  "1500",
  "1200",
  "500",
  "early 5th century",
  "450s",
  "450",
  "late 450",
  "June 450",
  "12 June 450",
  "late 5th century",
  "400",
  "1st century",
]

test "an end whose BC is left out is never taken as AD" {
  (start, end) = ("{each(names)} BC", each(names))
  if date_of("{start} to {end} BC") is none { return }
  text = each(
    "{start} to {end}",
    "between {start} and {end}",
    "not before {start} and not after {end}",
    "after about {start} and before about {end}?",
    "before {end}, after {start}",
  )
  expect Date.parse(text) fails :ambiguous(_)
}
