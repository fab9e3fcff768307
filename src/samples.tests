// Small builders for the tests. They read a word a second, with no pause.
import time
import ./feasts { Feast, KeptRow, Pick }
import ./passages { Pace, Passage, Version }
import ./readers { Length, Reader }

pub fn day(number: Int) -> time.Date {
  time.Date.of(2027, 3, 21)?.plus_days(number) else panic("the tests use nearby dates")
}

// Each version is a language and a number of words.
pub fn passage(id: Str, versions: [(Str, Int)], take themes: List<Text> = []) -> Frozen<Passage> {
  pace = Pace { words_per_minute: 60, pause: 0 }
  Frozen.of(Passage {
    id,
    themes,
    versions: versions.map(
      ((language, words)) => Version(language, "Book", "a ".repeat(words), pace)
    ),
  })
}

pub fn reader(name: Str, languages: [Str], length: Length = :any_length) -> Frozen<Reader> {
  var accepted = Map<Text, Length>()
  for language in languages { accepted[language] = length }
  Frozen.of(Reader { name, accepted })
}

pub fn row(id: Str, language: Str, take name: Text?) -> KeptRow {
  KeptRow { id, language, reader: name }
}

// A Feast of one minute in English, where Ana reads anything.
pub fn feast(take picks: List<Pick> = []) -> Feast {
  Feast {
    date: day(0),
    name: "Bahá",
    host: none,
    themes: [],
    minutes: 1,
    languages: ["en"],
    readers: [reader("Ana", ["en", "es"])],
    picks,
  }
}
