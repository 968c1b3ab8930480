// Catalogs store these words, so a change to any of them spoils saved data. They were worked out
// apart from the package, from the layout in src/words.stet and the tables in README.md.
import circa { Date }
import ./samples { Sample }

fn check_word(phrase: Str, word: Int) {
  expect Date.parse(phrase).word == word
  expect Date.from_word(word)?.text() == phrase
}

test "each precision keeps its word" {
  check_word("12 June 1850", 7_412_824_877_135_183_872)
  check_word("February 1700", 7_382_632_836_692_934_785)
  check_word("mid 1850", 7_412_801_787_392_311_554)
  check_word("1850", 7_412_735_816_696_643_971)
  check_word("mid 1850s", 7_413_539_009_976_648_196)
  check_word("1850s", 7_412_735_816_750_498_437)
  check_word("mid 19th century", 7_409_523_043_816_030_982)
  check_word("19th century", 7_402_695_626_560_832_391)
  check_word("500 BC", 6_941_060_707_486_515_587)
  check_word("mid 2nd millennium", 7_309_123_887_107_884_169)
  check_word("2nd millennium", 7_242_056_978_341_184_778)
  check_word("3000 BC", 6_439_064_914_969_395_587)
  check_word("second quarter of the 19th century", 7_407_715_996_354_053_644)
  check_word("second half of the 19th century", 7_412_735_816_989_869_709)
  check_word("first half of the 2nd millennium BC", 6_640_063_895_840_442_126)
}

test "a century's first decade keeps its word" {
  check_word("180-", 7_402_695_626_022_257_285)
  check_word("about late 190-?", 7_423_177_329_252_823_652)
}

test "each margin keeps its word" {
  check_word("about 12 June 1850", 7_412_821_028_844_605_472)
  check_word("about February 1700", 7_382_598_751_833_477_281)
  check_word("about mid 1850", 7_412_735_816_696_647_970)
  check_word("about 1850", 7_411_731_962_610_405_795)
  check_word("about mid 1850s", 7_412_535_155_890_410_020)
  check_word("about 1850s", 7_410_727_558_822_220_453)
  check_word("about mid 19th century", 7_406_510_931_801_510_694)
  check_word("about 19th century", 7_397_675_806_373_843_879)
  check_word("about 500 BC", 6_931_020_517_356_688_424)
  check_word("about mid 2nd millennium", 7_279_003_866_474_239_145)
  check_word("about 2nd millennium", 7_191_857_676_959_520_042)
  check_word("about 3000 BC", 6_338_665_762_450_232_747)
  check_word("about second quarter of the 19th century", 7_405_707_738_425_759_276)
  check_word("about second half of the 19th century", 7_408_719_850_889_107_117)
  check_word("about first half of the 2nd millennium BC", 6_599_904_234_832_779_054)
}

test "each qualifier keeps its word on each side, and so does an open end" {
  check_word("undated", -9_223_371_487_098_976_369)
  check_word("not before 1850", 7_412_735_870_651_842_959)
  check_word("not before 1850?", 7_412_735_870_651_851_151)
  check_word("not before about 1850", 7_411_732_016_535_687_567)
  check_word("not before about 1850?", 7_411_732_016_535_695_759)
  check_word("after 1850", 7_412_936_531_523_914_127)
  check_word("after 1850?", 7_412_936_531_523_922_319)
  check_word("after about 1850", 7_411_932_677_407_758_735)
  check_word("after about 1850?", 7_411_932_677_407_766_927)
  check_word("not after 1850", -9_223_371_541_054_175_357)
  check_word("not after 1850?", -9_223_371_541_054_175_293)
  check_word("not after about 1850", -9_223_371_541_024_258_141)
  check_word("not after about 1850?", -9_223_371_541_024_258_077)
  check_word("before 1850", -9_223_371_541_060_155_501)
  check_word("before 1850?", -9_223_371_541_060_155_437)
  check_word("before about 1850", -9_223_371_541_030_238_285)
  check_word("before about 1850?", -9_223_371_541_030_238_221)
  check_word("1850s? to about 1900", 7_412_735_817_025_790_627)
}

test "the edges of the calendar and its eras keep their words" {
  check_word("1 January 79999 BC", -9_022_204_833_685_815_296)
  check_word("about 80th millennium BC", -9_072_404_678_839_069_398)
  check_word("early 5th century BC", 6_941_261_368_562_041_606)
  check_word("1st century BC", 7_021_580_695_753_769_863)
  check_word("1 BC", 7_041_258_655_356_076_419)
  check_word("AD 1", 7_041_459_865_989_939_587)
  check_word("1st century AD", 7_041_459_866_576_388_999)
  check_word("31 December 9999", 9_049_241_275_662_745_600)
  check_word("about 10th millennium", 8_798_244_213_014_304_042)
}

test "the word that AD 800- once gave still loads" {
  expect Date.from_word(8_647_645_191_464_714_885)?.text() == "8000s"
}

test "a stored word is taken back, and other numbers aren't" {
  date = Date.parse(each("about 1920?", "undated", "before 44 BC", "about 3000 BC"))
  expect Date.from_word(date.word) == date
  expect Date.from_word(date.word ^ (1 << each(14, 39))) is none
  expect [0, -1, 1850, Int.min_value(), Int.max_value()].all(word => Date.from_word(word) is none)
}

test "a damaged word is refused, or is a date that survives printing" (sample: Sample) {
  date = sample.date() else return
  for bit in 0..64 {
    if Date.from_word(date.word ^ (1 <<% bit)) is some(other) {
      expect Date.parse(other.text()) == other
    }
  }
}

test "a word that has been through a 64-bit float can load as another date" {
  word = Date.parse("1850").word
  expect word == 7_412_735_816_696_643_971
  expect F64(word).to_int() == 7_412_735_816_696_643_584
  expect Date.from_word(7_412_735_816_696_643_584)?.text() == "1 January 1850 to 31 December 1850"
}
