// Limits, such as "before 1850" and "1850 or later", alone and in pairs.
import circa { Date }
import ./checks { date_of, span_of }

test "limits leave one end open, or close both" {
  expect span_of("before 1850") == "open to 1849"
  expect span_of("not after 1850") == "open to 1850"
  expect span_of("after 1850") == "1851 to open"
  expect span_of("not before 1850") == "1850 to open"
  expect span_of("before about 1850") == "open to 1854"
  expect span_of("after 1800 and before 1850") == "1801 to 1849"
  expect span_of("before June 1850, after 1800") == "1801 to 1850/5/31"
  expect span_of("undated") == "open to open"
}

test "limits that leave no day between them are refused" {
  expect Date.parse("after 1850 and before 1851") fails :backwards
}

const limit_forms = [
  ("# or later", "not before #"),
  ("# or earlier", "not after #"),
  ("by #", "not after #"),
  ("pre-#", "before #"),
  ("Post-#", "after #"),
]

test "each wording of a limit takes whatever can follow before" {
  term = each(
    "c. 1850",
    "the 1850s",
    "18th century",
    "1850 (?)",
    "about the mid-5th century B.C.",
    "2nd half 19th c.",
    "June 12, 1850",
    "1850-06-12",
    "AD 79",
  )
  for (written, plain) in limit_forms {
    expect Date.parse(written.replace("#", term)) == Date.parse(plain.replace("#", term))
  }
}

test "each wording of a limit refuses what can't follow before" {
  term =
    each("1850-60", "1850 to 1860", "from 1850", "undated", "before 1850", "by 1850", "20s", "")
  for (written, _) in limit_forms { expect date_of(written.replace("#", term)) is none }
}

test "two limits can have any wordings" {
  (first, last) = each(("1800", "c. 1850?"), ("500 BC", "400 BC"), ("500 BC", "400"))
  joint = each(" and ", ", ")
  for (a, plain_a) in limit_forms {
    for (b, plain_b) in limit_forms {
      expect date_of(a.replace("#", first) + joint + b.replace("#", last))
        == date_of(plain_a.replace("#", first) + joint + plain_b.replace("#", last))
    }
  }

  expect Date.parse("post-1800 and by 1850").text() == "after 1800 and not after 1850"
}

test "a limit that's unfinished is refused where it goes wrong" {
  expect Date.parse(each("1850 or", "1850 or 1860", "1850 later")) fails :unexpected(5)
  expect Date.parse("1850-60 or later") fails :unexpected(8)
  expect Date.parse("1850 or later?") fails :unexpected(13)
  expect Date.parse(each("pre 1850", "post1850")) fails :unexpected(0)
  expect Date.parse("not by 1850") fails :unexpected(4)
  expect Date.parse(each("after 1800 and 1850", "after 1800 and about")) fails :unexpected(15)
}
