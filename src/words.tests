import unicode

test "words are counted as a person would count them" {
  expect count_words("") == 0
  expect count_words("  one\ttwo\r\nthree\u{a0}four ") == 4
  expect count_words("Bahá’u’lláh’s well-being") == 2
  expect count_words("light—and warmth … * * *") == 3
  expect count_words("« 19 mois ! »") == 2
  expect count_words("ما می\u{200c}خوانیم") == 2
  expect count_words("ሰላም፡ለሁሉም") == 2
}

test "a script without spaces isn't one long word" {
  expect count_words("我们是一家人。") == 6
  expect count_words("ひかりとLED") == 5
  expect count_words("สวัสดีครับ") == 3
}

test "words with no space between them are still counted" {
  expect count_words("one–two–three–four…five--six") == 6
  expect count_words("one\u{200b}two\u{200b}three\u{200b}four\u{200b}five") == 5
  expect count_words("one...two,three;four/five_six(seven)") == 7
  expect count_words("one'--'two---three") == 3
  expect count_words("یک،دو؛سه") == 3
}

test "a name or a word with marks in it is one word" {
  word = each(
    "‘Abdu’l-Bahá",
    "Kitáb-i-‘Ahd",
    "o'er",
    "well\u{2011}being",
    "e\u{301}te\u{301}",
    "to\u{ad}geth\u{ad}er",
    "प्रार्थना",
    "תנ\u{5f4}ך",
    "ինչո՞ւ",
    "Ⅻ",
    "\u{e000}\u{e001}",
  )
  expect count_words(word) == 1
}

test "a run without spaces starts a word, whatever came before it" {
  expect count_words("光ดี") == 2
  expect count_words("ดีLEDดี") == 3
  expect count_words("ดี\u{200b}ดี") == 2
  expect count_words("ꆈꌠꉙ") == 3
  expect count_words("ꦲꦤꦕꦫꦏ") == 2
}

test "every space, sign and punctuation mark parts words, but for a few hyphens and apostrophes" {
  var joiners = ""
  for code in 0..0x20000 {
    c = Char.of(u32(code)) else continue
    if not (c.is_space() or unicode.is_punctuation_or_symbol(c)) { continue }
    if count_words("a{c}b") < 2 { joiners.push_char(c) }
  }

  expect joiners == "'-՚՛՜՞\u{5f3}\u{5f4}\u{2010}\u{2011}‘’"
}

table Word   | spelling: Str {
  plain      | "light"
  number     | "19"
  hyphenated | "well-being"
  quoted     | "‘Alá’"
  persian    | "می\u{200c}خوانیم"
  chinese    | "光"
  thai       | "ดี"
}

table Gap     | spelling: Str {
  space       | " "
  line_break  | "\r\n"
  en_dash     | "–"
  em_dash     | "—"
  two_hyphens | "--"
  ellipsis    | "…"
  dots        | "..."
  comma       | ","
  zero_width  | "\u{200b}"
}

test "a text has as many words as went into it, whatever parts them" (
  parts: List<(Word, Gap, Gap?)>,
) {
  var text = ""
  for (word, gap, more) in parts {
    text.add("{word.spelling}{gap.spelling}{more?.spelling else ""}")
  }

  expect count_words(text) == parts.size
}
