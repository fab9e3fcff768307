const passages_csv = """
  id,language,themes,source,text,seconds
  Lamp,English,Joy," Book, 1","  One  lamp,\r\n\r\nlit. ",
  lamp,Español,unity; joy,Libro,Una lámpara,45
  well,ENGLISH,,Book,A well,
  """

const readers_csv = """
  name,languages,max_words
  Ana,español,any
  ana,english,20
  Rúḥu’lláh,English; English,ANY
  """

fn passage_mistakes(rows: Str) -> List<Text> {
  var loader = Loader {}
  loader.read_passages("{passages_csv}\n{rows}", Pace {}) catch e { return e.messages }
  []
}

fn reader_mistakes(rows: Str) -> List<Text> {
  var loader = Loader {}
  loader.read_readers("{readers_csv}\n{rows}") catch e { return e.messages }
  []
}

test "rows with one id are one passage, and their texts and sources are untouched" {
  var loader = Loader {}
  loader.read_passages(passages_csv, Pace {})
  [lamp, well] = loader.passages.values() else panic("there are two passages")
  expect lamp.id == "Lamp" and lamp.themes == ["Joy", "unity"]
  expect lamp.versions == [
    Version("English", " Book, 1", "  One  lamp,\r\n\r\nlit. "),
    Version("Español", "Libro", "Una lámpara", timed: 45),
  ]
  expect well.themes.is_empty() and well.versions == [Version("English", "Book", "A well")]
}

test "a passage needs a source, one text in each language, and a text of its own" {
  expect passage_mistakes("x,English,,,Text,") == [`passages.csv, row 5: "source" is blank`]
  expect passage_mistakes("LAMP,english,,Book,Another,")
    == [`passages.csv, row 5: "Lamp" already has a text in English`]
  expect passage_mistakes("x,English,,Book,\"one lamp, lit.\",")
    == [`passages.csv, row 5: this is the same text as the passage "Lamp"`]
  expect passage_mistakes("x,English,,Book,Text,86401")
    == [`passages.csv, row 5: "seconds" should be a whole number from 1 to 86400, and not "86401"`]
}

test "a reader has a limit for each language, spelled as the passages spell it" {
  var loader = Loader {}
  loader.read_passages(passages_csv, Pace {})
  loader.read_readers(readers_csv)
  expect loader.readers.values().map(reader => reader.value) == [
    Reader {
      name: "Ana",
      accepted: Map.of_pairs([("Español", Length.any_length), ("English", Length.up_to(20))]),
    },
    Reader { name: "Rúḥu’lláh", accepted: Map.of_pairs([("English", Length.any_length)]) },
  ]
}

test "a reader's limit is never guessed" {
  expect reader_mistakes("Ben,English,\nCy,English,short\nDi,;,5\nRúḥu'lláh,English,5") == [
    `readers.csv, row 5: "max_words" is blank`,
    `readers.csv, row 6: "max_words" should be a number of words, or "any", and not "short"`,
    `readers.csv, row 7: "languages" is blank`,
    `readers.csv, row 8: "Rúḥu’lláh" already has a row for english`,
  ]
}
