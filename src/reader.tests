fn outline_phrase(text: Str) -> Phrase? {
  var scanner = Scanner.new(text), list = List<Token>()
  while scanner.token is not :end | :unknown {
    list.push(scanner.token)
    scanner.advance()
  }

  outline_of(list)?.phrase()
}

// read_phrase's first claim says nothing about a phrase that has no outline.
test "the outline grammar covers a dash before a year with hyphens" {
  text = each("1700-185-", "1700–18--", "185 AD-186-", "185?-186-", "AD 150s-186-")
  expect outline_phrase(text) == read_phrase(text)
}

test "the outline grammar leaves out the dashes that are refused beside a year with hyphens" {
  expect outline_phrase(each("185-186-", "AD 085-186-", "June 185-18--", "185--186-")) is none
}
