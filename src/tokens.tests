fn tokens_of(text: Str) -> List<Token> {
  var scanner = Scanner.new(text), tokens = List<Token>()
  while scanner.token != :end {
    tokens.push(scanner.token)
    if scanner.token == :unknown { break }
    scanner.advance()
  }

  tokens
}

test "case, dots and spacing don't matter" {
  expect tokens_of(" CA.500B.C.E. (?)\n") == [:about, :number(500), :era(:bc), :question_mark]
  expect tokens_of("Mid-18TH Century") == [:part(:mid), :dash, :ordinal(18), :scale(:century)]
  expect tokens_of("n.d.") == [:undated]
}

test "a number is one token with its suffix or its thousands" {
  expect tokens_of(each("1920s", "1920's", "1920’s")) == [:plural(1920)]
  expect tokens_of("1st 2nd 3rd") == [:ordinal(1), :ordinal(2), :ordinal(3)]
  expect tokens_of("12sep") == [:number(12), :month(9)]
  expect tokens_of("30,000") == [:grouped(30_000)]
  expect tokens_of("12,1850") == [:number(12), :comma, :number(1850)]
  expect tokens_of("1850-06-12") == [:iso_day(1850, 6, 12)]
  expect tokens_of("1850-06-123").size == 5
  expect tokens_of("1850–1860") == [:number(1850), :dash, :number(1860)]
  expect tokens_of(each("100000", "100,000", "99999999999999999999999")) == [:huge_number]
}

test "a word or mark outside the vocabulary is unknown" {
  expect tokens_of(each("Ming", "millenniums", "é", "/", "(")) == [:unknown]
}

fn last_dash_in(text: Str) -> Dash? {
  var scanner = Scanner.new(text), last: Dash? = none
  while scanner.token is not :end | :unknown {
    last = scanner.dash() else last
    scanner.advance()
  }

  last
}

test "a dash is long, a hyphen, or a hyphen that touches a number of three digits" {
  expect last_dash_in(each("185–190", "185 — 190")) == :long
  expect last_dash_in(each("185-190", "085- 190", "c185-190", "June,185-190"))
    == :hyphen_after_three_digits
  expect last_dash_in(each("-1", "85 -90", "185 -190", "0185-90", "1,850-60", "4th-5th", "mid-1"))
    == :hyphen
  expect last_dash_in(each("185 to 190", "185-", "1850-06-12")) is none
}

test "a leading zero counts as a digit" {
  expect Scanner.new(each("7", "7 AD", "0")).is_at_one_digit()
  expect not Scanner.new(each("07", "17", "c7", "")).is_at_one_digit()
}
