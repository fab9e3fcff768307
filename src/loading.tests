import ./awkward { csv_cell, one_of }
import ./planner
import ./samples { day }

const passages_csv = """
  id,language,themes,source,text,seconds
  Lamp,English,Joy," Book, 1","  One  lamp,\r\n\r\nlit. ",
  lamp,Español,unity; joy,Libro,Una lámpara,45
  well,ENGLISH,,Book,A well,
  """

const readers_csv = """
  name,languages,max_words
  Ana,español,any
  ana,english,20
  Rúḥu’lláh,English; English,ANY
  """

pub fn passage_mistakes(rows: Str) -> List<Text> {
  var loader = Loader {}
  loader.read_passages("{passages_csv}\n{rows}", Pace {}) catch e { return e.messages }
  []
}

pub fn reader_mistakes(rows: Str) -> List<Text> {
  var loader = Loader {}
  loader.read_readers("{readers_csv}\n{rows}") catch e { return e.messages }
  []
}

test "rows with one id are one passage, and their texts and sources are untouched" {
  var loader = Loader {}
  loader.read_passages(passages_csv, Pace {})
  [lamp, well] = loader.passages.values() else panic("there are two passages")
  expect lamp.id == "Lamp" and lamp.themes == ["Joy", "unity"]
  expect lamp.versions == [
    Version("English", " Book, 1", "  One  lamp,\r\n\r\nlit. "),
    Version("Español", "Libro", "Una lámpara", timed: 45),
  ]
  expect well.themes.is_empty() and well.versions == [Version("English", "Book", "A well")]
}

test "a passage needs a source, one text in each language, and a text of its own" {
  expect passage_mistakes("x,English,,,Text,") == [`passages.csv, row 5: "source" is blank`]
  expect passage_mistakes("LAMP,english,,Book,Another,")
    == [`passages.csv, row 5: "Lamp" already has a text in English`]
  expect passage_mistakes("x,English,,Book,\"one lamp, lit.\",")
    == [`passages.csv, row 5: this is the same text as the passage "Lamp"`]
  expect passage_mistakes("x,English,,Book,Text,86401")
    == [`passages.csv, row 5: "seconds" should be a whole number from 1 to 86400, and not "86401"`]
}

test "a source that can't be seen is no source" {
  expect passage_mistakes("x,English,,\u{200f},Text,") == [`passages.csv, row 5: "source" is blank`]
}

// A spreadsheet that saves in the wrong format puts a ? for each character that it can't write.
fn saved_as_ascii(text: Str) -> Text {
  text.char_list().map(c => if c <= '\u{7f}' { "{c}" } else { "?" }).join("")
}

const other_scripts = "بنده|光|काम|свет|φῶς|אור|แสง|빛|ብርሃን|𞤀𞤣"
const not_letters = " |12|۱۲|. |?|؟|!|♪|\r\n|(|* * *|\u{200f}|\u{64e}"

test "a text in any script is accepted, and is refused once saving has lost all its letters" (
  word: u8,
  before: List<u8>,
  after: List<u8>,
) {
  start = before.map(number => one_of(not_letters, number)).join("")
  end = after.map(number => one_of(not_letters, number)).join("")
  text = "{start}{one_of(other_scripts, word)}{end}"
  expect passage_mistakes("x,Other,,Book,{csv_cell(text)},").is_empty()
  lost = passage_mistakes("x,Other,,Book,{csv_cell(saved_as_ascii(text))},")
  expect lost.size == 1
    and lost[0].starts_with("passages.csv, row 5: ")
    and lost[0].contains("lost in saving")

  // One letter is enough, and a text that never had any is only refused for a ?.
  expect passage_mistakes("x,Other,,Book,{csv_cell(saved_as_ascii(text) + "a")},").is_empty()
  signs = "{start}♪{end}"
  expect passage_mistakes("x,Other,,Book,{csv_cell(signs)},").is_empty() != signs.has('?')
}

test "a reader has a limit for each language, spelled as the passages spell it" {
  var loader = Loader {}
  loader.read_passages(passages_csv, Pace {})
  loader.read_readers(readers_csv)
  expect loader.readers.values().map(reader => reader.value) == [
    Reader {
      name: "Ana",
      accepted: Map.of_pairs([("Español", Length.any_length), ("English", Length.up_to(20))]),
    },
    Reader { name: "Rúḥu’lláh", accepted: Map.of_pairs([("English", Length.any_length)]) },
  ]
}

test "a reader's limit is never guessed" {
  expect reader_mistakes("Ben,English,\nCy,English,short\nDi,;,5\nRúḥu'lláh,English,5") == [
    `readers.csv, row 5: "max_words" is blank`,
    `readers.csv, row 6: "max_words" should be a number of words, or "any", and not "short"`,
    `readers.csv, row 7: "languages" is blank`,
    `readers.csv, row 8: "Rúḥu’lláh" already has a row for english`,
  ]
}

test "a limit of no words is refused" {
  expect reader_mistakes("Ben,English,0")
    == [`readers.csv, row 5: "max_words" should be a number of words, or "any", and not "0"`]
}

pub fn all_sheets() -> Sheets {
  Sheets {
    passages: passages_csv,
    readers: readers_csv,
    feasts: """
      date,name,host,themes,minutes,languages,readers
      2027-03-21,Bahá,The Lees,JOY,12,english; español,ana
      2027-04-09,Jalál,,,5,English,
      """,
    picks: "date,passage,language,reader\n2027-03-21,WELL,,\n2027-03-21,lamp,ESPAÑOL,ANA",
    heard: "date,passage\n2027-03-20,LAMP\n2027-03-19,retired",
  }
}

pub fn mistakes(texts: Sheets) -> List<Text> {
  _ = read_community(texts, Pace {}) catch e { return e.messages }
  []
}

test "Feasts, picks and history refer to the other sheets in any case" {
  community = read_community(all_sheets(), Pace {})
  [lamp, well] = community.passages else panic("there are two passages")
  [first, second] = community.feasts else panic("there are two Feasts")
  expect first.date == day(0) and first.name == "Bahá" and first.host == "The Lees"
  expect first.themes == ["Joy"] and first.minutes == 12
  expect first.languages == ["English", "Español"]
  expect first.readers.map(reader => reader.name).join(" ") == "Ana"
  expect first.picks
    == [Pick { passage: well }, Pick { passage: lamp, language: "Español", reader: "Ana" }]
  expect second.readers.size == 2 and second.picks.is_empty() and second.host is none
  expect community.heard
    == [Hearing { date: day(-1), id: "Lamp" }, Hearing { date: day(-2), id: "retired" }]
}

test "the passages' themes are in the order of the rows, even where a translation comes later" {
  var texts = all_sheets()
  texts.passages += "\nx,English,hope; UNITY,Book,Another text,\nlamp,Français,peace,Livre,Une lampe,"
  texts.feasts += "\n2027-04-28,Jamál,,grief,5,English,"
  expect read_community(texts, Pace {}).passage_themes == ["Joy", "unity", "hope", "peace"]
}

test "the history's readers are found however they're typed, and a stranger is no mistake" {
  var texts = all_sheets()
  texts.readers += "\n=Cy,English,any"
  texts.heard =
    "date,passage,reader\n2027-03-21,a,ANA\n2027-03-21,b,'=Cy\n2027-03-21,c,Zed\n2027-03-21,d,"
  heard = read_community(texts, Pace {}).heard
  expect heard.map(hearing => hearing.reader else "-").join(" ") == "Ana =Cy - -"
}

test "an id that the schedule marks as not a formula is still found" {
  var texts = all_sheets()
  texts.passages += "\n=one,English,,Book,Another text,"
  texts.picks = "date,passage\n2027-03-21,'=one"
  texts.heard = "date,passage\n2027-03-20,'=one"
  community = read_community(texts, Pace {})
  expect community.feasts[0].picks == [Pick { passage: community.passages[2] }]
  expect community.heard == [Hearing { date: day(-1), id: "=one" }]
}

test "a Feast needs its own date, a length and known readers" {
  var texts = all_sheets()
  texts.feasts += "\n2027-03-21,A,,,5,English,\n2027-05-01,B,,,1441,English,\n2027-05-02,C,,,5,English,Zed"
  expect mistakes(texts) == [
    "feasts.csv, row 4: there's already a Feast on 2027-03-21",
    `feasts.csv, row 5: "minutes" should be a whole number from 1 to 1440, and not "1441"`,
    `feasts.csv, row 6: "Zed" isn't in readers.csv`,
  ]
}

test "a pick that makes no sense is refused, and never dropped" {
  var texts = all_sheets()
  texts.picks = """
    date,passage,language,reader
    2027-03-22,well,,
    2027-03-21,wall,,
    2027-03-21,well,Español,
    2027-03-21,well,,Rúḥu’lláh
    2027-03-21,lamp,English,
    2027-03-21,Lamp,Español,
    """
  expect mistakes(texts) == [
    "picks.csv, row 2: feasts.csv has no Feast on 2027-03-22",
    `picks.csv, row 3: "wall" isn't in passages.csv`,
    `picks.csv, row 4: "well" has no text in Español`,
    `picks.csv, row 5: "Rúḥu’lláh" isn't one of the readers that feasts.csv lists for 2027-03-21`,
    `picks.csv, row 7: "Lamp" is already picked for 2027-03-21`,
  ]
}

// The first Feast's picks are "well", and then "Lamp" in Spanish by Ana. The second has none.
fn with_closings(first: Str, second: Str) -> Sheets {
  feasts = """
    date,name,minutes,languages,closing
    2027-03-21,Bahá,12,English,{first}
    2027-04-09,Jalál,5,English,{second}
    """
  Sheets { ..all_sheets(), feasts }
}

test "a closing is matched as a pick's id is, and may be blank" {
  (cell, id) = each((" LAMP ", "Lamp"), ("we\u{200b}ll", "well"), ("'=one", "=one"))
  var texts = with_closings(" \u{200f}", cell)
  texts.passages += "\n=one,English,,Book,Another text,"
  [first, second] = read_community(texts, Pace {}).feasts else panic("there are two Feasts")
  expect first.closing is none and second.closing?.passage.id == id
}

test "a closing has to be one known passage, even at a held Feast" {
  var texts = with_closings("Farewell", "lamp; well")
  texts.heard += "\n2027-03-21,well"
  expect mistakes(texts) == [
    `feasts.csv, row 2: "Farewell" isn't in passages.csv`,
    `feasts.csv, row 3: "lamp; well" isn't in passages.csv`,
  ]
}

test "a last pick that's also the closing is read once, as the host asked" {
  community = read_community(with_closings("lamp", ""), Pace {})
  [lamp, well] = community.passages else panic("there are two passages")
  expect community.feasts[0].picks == [Pick { passage: well }]
  expect community.feasts[0].closing == Pick { passage: lamp, language: "Español", reader: "Ana" }
}

test "an earlier pick can't be the closing" {
  expect mistakes(with_closings("WELL", "well")) == [
    `picks.csv: "well" is the closing for 2027-03-21, but other picks come after it. Remove that pick, or put it last`,
  ]
}

test "a held Feast's closing is ignored, even if it's one of its picks" {
  var texts = with_closings(each("well", "lamp"), ""), without = with_closings("", "")
  texts.heard += "\n2027-03-21,retired"
  without.heard = texts.heard
  expect read_community(texts, Pace {}) == read_community(without, Pace {})
}

fn keeping(rows: Str) -> Sheets {
  text = "date,passage,language,reader\n{rows}"
  Sheets { ..all_sheets(), kept: KeptSheet { file: "old.csv", text } }
}

test "kept rows take each name's first spelling, and one that's gone is no mistake" {
  texts = keeping("""
    2027-03-21,LAMP,español,ANA
    2027-04-09,'=Gone,'=Latin,'=Zed
    2027-03-21,=gone,=LATIN,=zed
    2027-03-21,well,English,
    """)
  gone = KeptRow { id: "=Gone", language: "=Latin", reader: "=Zed" }
  [first, second] = read_community(texts, Pace {}).feasts else panic("there are two Feasts")
  expect second.kept == [gone]
  expect first.kept == [
    KeptRow { id: "Lamp", language: "Español", reader: "Ana" },
    gone,
    KeptRow { id: "well", language: "English", reader: none },
  ]
}

test "a kept name that's gone isn't one of ours, and so doesn't hide one" {
  var texts = keeping("2027-03-21,''=x,''=x,''=x\n2027-03-21,'=x,'=x,'=x")
  texts.passages += "\n=x,=x,,Book,Another text,"
  texts.readers += "\n=x,=x,any"
  expect read_community(texts, Pace {}).feasts[0].kept
    == ["'=x", "=x"].map(name => samples.row(name, name, name))
}

test "a kept row needs a Feast, a language, and a passage of its own on that date" {
  expect mistakes(keeping("""
    2027-03-22,well,English,Ana
    ,well,English,Ana
    2027-03-21,,English,Ana
    2027-03-21,well,,Ana
    2027-03-21,lamp,English,Ana
    2027-03-21,LAMP,Español,
    2027-03-21,gone,English,Ana
    2027-03-21,Gone,English,Ana
    """))
    == [
      "old.csv, row 2: feasts.csv has no Feast on 2027-03-22",
      `old.csv, row 3: "date" is blank`,
      `old.csv, row 4: "passage" is blank`,
      `old.csv, row 5: "language" is blank`,
      `old.csv, row 7: "Lamp" already has a row for 2027-03-21`,
      `old.csv, row 9: "gone" already has a row for 2027-03-21`,
    ]
}

type SheetName = passages | readers | feasts | picks | heard | kept | closings

fn damage(edit text: Text, position: Size, byte: u8?) {
  var bytes = copy text.bytes
  at = position % bytes.size
  if byte is some(value) { bytes[at] = value } else { bytes.truncate(at) }
  text = bytes.utf8_lossy()
}

test "a damaged sheet is either planned or explained" (name: SheetName, position: u16, byte: u8?) {
  var texts = all_sheets()
  match name {
    :passages => damage(edit texts.passages, position, byte)
    :readers => damage(edit texts.readers, position, byte)
    :feasts => damage(edit texts.feasts, position, byte)
    :picks => damage(edit texts.picks, position, byte)
    :heard => damage(edit texts.heard, position, byte)
    :closings => {
      texts = with_closings("lamp", "well")
      damage(edit texts.feasts, position, byte)
    }
    :kept => {
      texts = keeping("2027-03-21,lamp,Español,Ana\n2027-04-09,well,English,\n2027-04-09,a,b,c")
      if edit texts.kept is some(sheet) { damage(edit sheet.text, position, byte) }
    }
  }

  community = read_community(texts, Pace {}) catch e {
    expect not e.messages.is_empty() and e.messages.all(message => message.contains(".csv"))
    return
  }

  expect planner.plan_year(community).size
    == community.feasts.count(feast => not community.was_held(feast))
}
