fn has_shortcut(text: [u8]) -> Bool {
  parse_short(text) is not none or parse_long_or_iso(text) is not none
}

// test/every_shape.stet compares their answers with the reader's.
test "every template is in a table" {
  expect templates.size == patterns.flat_map(choices).size
  expect short_shapes.shapes.size + long_shapes.shapes.size == templates.size + 2
}

test "common phrases take a shortcut" {
  expect has_shortcut(
    each(
      "1850",
      "Ca. 1850 (?)",
      "1765–70",
      "AD 79",
      "about 500 BC",
      "early 1700s",
      "mid-1920s",
      "n.d.",
      "1850-06-12",
      "late 17th-early 18th century",
      "June 12, 1850",
      "before 44 BC",
    )
  )
}

test "phrases that only look like common ones take no shortcut" {
  expect not has_shortcut(
    each(
      "0000",
      "18:0",
      "185?",
      "1901-05",
      "1890-15",
      "c. 1852-1850",
      "1925s",
      "0th century",
      "29 February 1851",
      "400-500 BC",
    )
  )
}

test "every template has an outline" {
  for template in templates {
    expect template.labeled_tokens() is some(labeled) and reader.outline_of(labeled) is not none
  }
}
