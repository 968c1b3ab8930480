// Leaving something out of a phrase may get it refused, but mustn't turn it into another date.
import circa { Date, Period }
import ./checks { date_of }

const names = [
  "2nd millennium",
  "late 2nd millennium",
  "1500",
  "1200",
  "500",
  "early 5th century",
  "450s",
  "450",
  "late 450",
  "June 450",
  "12 June 450",
  "late 5th century",
  "400",
  "1st century",
]

test "an end whose BC is left out is never taken as AD" {
  (start, end) = ("{each(names)} BC", each(names))
  if date_of("{start} to {end} BC") is none { return }
  text = each(
    "{start} to {end}",
    "between {start} and {end}",
    "not before {start} and not after {end}",
    "after about {start} and before about {end}?",
    "before {end}, after {start}",
  )
  expect Date.parse(text) fails :ambiguous(_)
}

// The ways that people write all or part of a day.
fn wordings_of(day: Int, month: Str, year: Str) -> List<Text> {
  [
    "{day} {month} {year}",
    "{month} {day}, {year}",
    "{month} {year}",
    "{day} {month}",
    "{month} {day}",
    "{month} {day}th",
    "{month}",
  ]
}

test "a range within one year is never read as reaching another" {
  (number, written) = each((14, "AD 14"), (79, "79 CE"), (1850, "1850 AD"), (-4, "4 BC"))
  for day in [1, 5, 14, 31] {
    for start in wordings_of(day, "May", written) {
      for end in wordings_of(day, "August", written) + ["{day}, {written}"] {
        date = date_of("{start} to {end}") else continue
        expect date.earliest()?.day.year == number and date.latest()?.day.year == number
      }
    }
  }
}

test "leaving out the space after a comma never gives another date" {
  year = "{each(4, 79, 100, 476, 999, 1850, 12_000)}{each("", " AD", " BC")}"
  for day in [1, 9, 12, 31] {
    for written in wordings_of(day, "May", year) + ["May, {year}", "May {day}th, {year}"] {
      for text in [written, "April 1 to {written}", "before {written}, after 20,000 BC"] {
        date = date_of(text.replace(", ", ",")) else continue
        expect date == date_of(text)
      }
    }
  }
}

test "an AD after a date that doesn't need one changes nothing" {
  start = each("117", "1066", "c. 1066?", "late 1066", "1060s", "May 1066", "11th century")
  for number in [0, 5, 12, 13, 38, 66, 70, 87, 99, 100, 138, 1087, 1100] {
    for end in ["{number}", "{number}s", "early {number}", "c. {number}", "May {number}"] {
      for text in ["{start}-{end}", "between {start} and {end}", "after {start}, before {end}"] {
        expect date_of("{text} AD") == date_of(text) and date_of("{text} CE") == date_of(text)
      }
    }
  }
}

test "a year whose end is left out never reaches past the 21st century" {
  form = each(
    "#",
    "[c. #?]",
    "AD #",
    "# CE.",
    "late #",
    "first half #",
    "before #",
    "# or earlier",
    "after 500 BC, by #",
    "500 BC to #",
    "1000–#",
    "# to 90s",
  )
  future = Period.parse("after 2124")  // That's as far as "c. 20--" reaches.
  for year in 1..=2099 {
    for ending in ["-", "--", "- ", " -", "–"] {
      date = date_of(form.replace("#", "{year}{ending}")) else continue
      expect not date.is_possibly_in(future)
    }
  }
}

// The # is where a number goes that could count centuries.
const century_forms = [
  "# AD",
  "[# B.C.?]",
  "probably #CE",
  "before # AD",
  "# BC or later",
  "after 3000 BC, by # AD",
  "#-2500 AD",
  "#?-1 BC",
  "# to June 2500 AD",
  "between # and late 2500 AD",
  "AD 1-#",
  "3000 BC to # AD",
]

test "a century that's written as C2 is never read as a year" {
  form = each(century_forms)
  for number in 1..=21 {
    expect date_of(form.replace("#", "c. {number}")) is not none
    for written in ["C{number}", "c{number}", "C{number.zero_pad(2)}"] {
      expect date_of(form.replace("#", written)) is none
    }
  }
}

test "the space after a c makes no difference, except before a year up to 21" {
  for number in 1..=120 {
    var forms: List<Text> = [
      "# June 1850",
      "#-31 May 1850",
      "May 1-#, 1850",
      "#s BC",
      "#th century",
      "#-1st millennium BC",
      "#-last quarter 18th century",
      "1900–#",
    ]
    if number > 21 {
      for form in century_forms { forms.push(form) }
    }

    for form in forms {
      for about in ["c{number}", "C.{number}", "C {number}"] {
        expect date_of(form.replace("#", about)) == date_of(form.replace("#", "about {number}"))
      }
    }
  }
}

test "a range from a bare ordinal to a half or quarter never loses its start" {
  (part, count) = each(
    ("first half", 1),
    ("2nd half", 2),
    ("1st quarter", 1),
    ("second quarter", 2),
    ("third quarter", 3),
    ("last quarter", 4),
  )
  for block in ["6th century", "3rd century BC", "the 1700s", "18--", "2nd millennium BC"] {
    end = date_of("{part} {block}") else continue
    for index, word in ["first", "second", "third", "fourth"] {
      for start in [word, "{index + 1}th", "{index + 1}"] {
        for opening in ["{start}-", "{start}? to ", "between the {start} and the "] {
          date = date_of("{opening}{part} {block}")
          expect (date is not none) == (index + 1 < count)
          expect date?.earliest()?.day != end.earliest()?.day
        }
      }
    }
  }
}

test "a number that could be a year near its range's end is never taken for a century" {
  (opening, joint) = each(("", "-"), ("ca. ", "? to "), ("between late ", " and the "))
  (part, noun) =
    each(("", "century"), ("early ", "c."), ("last quarter ", "century"), ("", "millennium"))
  near = Period.years(-99, 899) else panic("these years are in order")
  for era in ["", " AD", " BC"] {
    for count in 1..=21 {
      end = "{part}{count}th {noun}{era}"
      is_near = date_of(end)?.is_certainly_in(near) == true
      for number in 1..=99 {
        text = "{opening}{number}{joint}{end}"
        if is_near and number >= 10 {
          expect Date.parse(text) fails :ambiguous(at) and at == opening.size
        } else {
          expect date_of(text) == date_of("{opening}{number}th{joint}{end}")
        }
      }
    }
  }
}

test "no order of a day's words gives another day" {
  form =
    each("#", "c. #?", "before #", "# or later", "100 BC to #", "#-AD 100", "after 99 BC, by #")
  for era in ["AD", "B.C."] {
    for year in 1..=40 {
      for day in 1..=31 {
        meant = Date.parse(form.replace("#", "{day} May {year} {era}"))
        for written in [
          "{era} {year} May {day}",
          "{era} {year} May, {day}",
          "{era} {year} May {day}th",
          "{era} {year}, May {day}",
          "{era} {year}, {day} May",
          "{year} {era} May {day}",
          "{era} {day}th May {year}",
          "{era} May {day}, {year}",
        ] {
          date = date_of(form.replace("#", written)) else continue
          expect date == meant
        }
      }
    }
  }
}
