// Most of these go through the sheets, so they also check that each key is used where it should be.
import ./awkward { csv_cell, one_of }
import ./loading { Sheets, all_sheets, passage_mistakes, read_community, reader_mistakes }
import ./passages { Pace }
import ./planner

// Turkish and Azerbaijani keep the dot of an i, or its lack of one, when they change its case.
fn in_each_case(word: Str) -> List<Text> {
  [
    unicode.upper(word),
    unicode.lower(word),
    unicode.upper(word.replace("i", "İ")),
    unicode.lower(word.replace("İ", "i").replace("I", "ı")),
  ]
}

test "every letter of every alphabet matches in either case, in a name and in a text" {
  for code in 0..0x20000 {
    c = Char.of(u32(code)) else continue
    if not (unicode.is_upper(c) or unicode.is_lower(c)) { continue }
    word = "a{c}"
    for other in in_each_case(word) {
      expect name_key(other) == name_key(word)
      expect wording_key(other) == wording_key(word)
    }
  }
}

test "each step of a key sees what the earlier ones have uncovered" {
  expect name_key("a \u{200f} b") == name_key("a b")
  expect name_key("\u{6d5}\u{200c}\u{650}\u{654}") == name_key("\u{647}\u{650}\u{654}")
  expect name_key("\u{626}") == name_key("\u{6cc}\u{654}")
  expect wording_key("№ 1") == wording_key("no 1")
  expect wording_key("Bahá\u{2bc}í") == wording_key("Bahai")
}

test "a name is the same with any apostrophe, so a reader can't get two limits" {
  apostrophe = each("'", "‘", "’")
  expect reader_mistakes("Rúḥu{apostrophe}lláh,English,5")
    == [`readers.csv, row 5: "Rúḥu’lláh" already has a row for english`]
}

test "a passage is on its Feast's theme, whichever keyboard or web page each was typed from" {
  (tagged, asked) = each(("Baháʼuʼlláh", "Bahá’u’lláh"), ("\u{200f}شادی", "شادی"), ("شادي", "شادی"))
  var texts = all_sheets()
  texts.passages += "\nx,English,{tagged},Book,Another text,"
  texts.feasts += "\n2027-04-28,Jamál,,{asked},5,English,"
  community = read_community(texts, Pace {})
  expect community.feasts[2].is_on_theme(community.passages[2])
}

// Each row has some ways in which one piece of a name gets typed.
table Piece   | spellings: Str {
  plain       | "a|A"
  accented    | "á|Á|a\u{301}|a\u{200d}\u{301}"
  i           | "i|I|ı|İ|I\u{307}|i\u{307}"
  i_acute     | "í|Í|ı\u{301}|İ\u{301}"
  i_dot_below | "ị|Ị|ı\u{323}|İ\u{323}|Ị\u{307}"
  z           | "z|Z"
  z_dotted    | "ż|Ż|z\u{307}"
  apostrophe  | "'|‘|’|‛|ʼ|ʻ|ʽ|ʾ|ʿ|ʹ|′|`|´|＇"
  hyphen      | "-|\u{2010}|\u{2011}"
  space       | " x|  x|\u{a0}x|\nx| \u{200f} x"
  yeh         | "ی|ي|ى"
  yeh_hamza   | "\u{626}|ي\u{654}|ی\u{654}"
  kaf         | "ک|ك"
  heh         | "ه"
  ae          | "\u{6d5}"
  heh_hamza   | "\u{6c0}|ه\u{654}|\u{6d5}\u{654}|ه\u{200c}\u{654}"
  with_kasra  | "\u{6c0}\u{650}|ه\u{654}\u{650}|ه\u{650}\u{654}"
  digit       | "۴|٤"
}

const unseen = "||\u{ad}|\u{61c}|\u{200b}|\u{200c}|\u{200e}|\u{202b}|\u{2060}|\u{2067}|\u{feff}"

// Returns a cell with the pieces, spelled as the numbers choose.
fn typed(pieces: [Piece], numbers: [u8; 16]) -> Text {
  var name = "{one_of(unseen, numbers[0])}n"
  for at, piece in pieces {
    name.add(one_of(piece.spellings, numbers[at % 8]) + one_of(unseen, numbers[8 + at % 8]))
  }

  csv_cell(name)
}

test "a name that's typed in two ways is one id, language, theme or reader" (
  pieces: List<Piece>,
  first: [u8; 16],
  second: [u8; 16],
) {
  a = typed(pieces, first)
  b = typed(pieces, second)
  texts = Sheets {
    passages: "id,language,themes,source,text\n{a},{a},{a},Book,Text",
    readers: "name,languages,max_words\n{b},{b},any",
    feasts: "date,name,minutes,languages,themes,readers\n2027-03-21,Bahá,1,{b},{b},{a}",
    picks: "date,passage,language,reader\n2027-03-21,{b},{b},{a}",
    heard: "date,passage\n2027-03-02,{b}",
  }

  community = read_community(texts, Pace {})
  program = planner.plan_year(community)[0]
  expect program.readings[0].reader is not none
  expect program.has_theme(program.feast.themes[0])
  expect program.has_language(program.feast.languages[0])
  expect community.heard[0].id == community.passages[0].id
}

test "names that differ in what's seen are different" (pieces: List<Piece>, others: List<Piece>) {
  var texts = all_sheets()
  texts.passages += "\n{typed(pieces, [0; 16])},English,,Book,One,"
  texts.passages += "\n{typed(others, [0; 16])},Español,,Libro,Uno,"
  expect read_community(texts, Pace {}).passages.size == if pieces == others { 3 } else { 4 }
}

test "a passage that's entered again from another edition is refused" {
  first = `x,English,,Book,"He said, ""Come--it is Bahá's day.""",`
  again = "y,English,,Other book,He said: “Come—it is Baha’s day”,"
  expect passage_mistakes("{first}\n{again}")
    == [`passages.csv, row 6: this is the same text as the passage "x"`]
}

// Each row has some ways in which editions print one word.
table Word | spellings: Str {
  fire     | "fire|Fire|FIRE|ﬁre|ｆｉｒｅ"
  bahai    | "Bahá’í|Baha'i|Baháʼí|BAHA\u{301}´I\u{301}"
  today    | "today|to-day|to\u{ad}day|to day"
  number   | "19|１９"
  book     | "کتاب|كِتَاب|کتـــاب|\u{fedb}\u{fe98}\u{fe8e}\u{fe8f}"
  joy      | "شادی|شادي"
  servant  | "بند\u{6c0}|بنده\u{654}|بنده|بند\u{6d5}\u{654}|بند\u{fba5}"
  name     | "الاسم|\u{671}ل\u{671}سم|\u{fb50}لا\u{656}س\u{6e1}م\u{6d6}"
  verse    | "۱۹۰|١٩٠|\u{6dd}١۹٠"
  lamp     | "ışık|IŞIK|Işık|işik|İŞİK"
  light    | "光"
  work     | "काम"
  less     | "कम"
}

const between_words = " |  |\r\n|, |. |: “|” |\" |--|—|…|، |。| \u{200f}|\u{3164}| * "

// Returns a cell with the words, printed as the numbers choose.
fn edition(words: [Word], numbers: [u8; 16]) -> Text {
  var text = "O"
  for at, word in words {
    text.add(one_of(between_words, numbers[at % 8]) + one_of(word.spellings, numbers[8 + at % 8]))
  }

  text.add(one_of(between_words, numbers[7]))
  csv_cell(text)
}

test "two ids are refused if their texts have the same words, and only then" (
  words: List<Word>,
  others: List<Word>?,
  first: [u8; 16],
  second: [u8; 16],
) {
  again = others else words
  rows = "x,English,,Book,{edition(words, first)},\ny,English,,Book,{edition(again, second)},"
  expect passage_mistakes(rows).join("")
    == if again == words {
      `passages.csv, row 6: this is the same text as the passage "x"`
    } else {
      ""
    }
}

test "texts that have no words, or differ only by a vowel sign, aren't taken for each other" {
  (one, other) = each(("♪", "* * *"), ("काम", "कम"), ("Psalm 1", "Psalm 2"))
  expect passage_mistakes("x,English,,Book,{one},\ny,English,,Book,{other},").is_empty()
}

// Unicode files these as letters, but they're marks: a stroke that stretches a word, and small
// waws and yehs that lengthen a vowel.
const marks_filed_as_letters = "\u{640}\u{6e5}\u{6e6}\u{8c9}\u{10ec5}"

test "of all that Arabic script has, only a letter or a digit makes another text" {
  for (first, last) in [(0x600, 0x6ff), (0x750, 0x77f), (0x870, 0x8ff), (0x10ec0, 0x10eff)] {
    for code in first..=last {
      c = Char.of(u32(code)) else panic("these are all characters")
      if unicode.category(c) == :unassigned { continue }
      is_read =
        (unicode.is_letter(c) or unicode.is_digit(c)) and not marks_filed_as_letters.contains("{c}")
      rows = "x,Persian,,Book,به نور,\ny,Persian,,Book,به{c} نور,"
      expect (code.hex(4), passage_mistakes(rows).is_empty()) == (code.hex(4), is_read)
    }
  }
}

test "a digit is the same in Persian and in Arabic, and differs from every other" {
  digits = "۰۱۲۳۴۵۶۷۸۹٠١٢٣٤٥٦٧٨٩".char_list()
  for one in digits {
    for other in digits {
      is_same = unicode.digit_value(one) == unicode.digit_value(other)
      texts = "x,Persian,,Book,آیه {one},\ny,Persian,,Book,آیه {other},"
      expect passage_mistakes(texts).is_empty() != is_same
      expect reader_mistakes("r{one},English,5\nr{other},English,5").is_empty() != is_same
    }
  }
}
