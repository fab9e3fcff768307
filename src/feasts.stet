// What a community asks of each gathering.
import time
import ./passages { Passage, minutes_in_a_day }
import ./readers { Reader }

pub type Minutes = Int where 1 <= it <= minutes_in_a_day

// A host's own choice. They may leave its language and its reader open.
pub data Pick { passage: Frozen<Passage>, language: Text? = none, reader: Text? = none }
  where if language is some(named) { passage.versions.any(version => version.language == named) }

// A row of an earlier schedule. Its passage, language or reader may since have gone.
pub data KeptRow { id: Text, language: Text, reader: Text? }

pub data Feast {
  date: time.Date,
  name: Text,
  host: Text?,
  themes: List<Text>,
  minutes: Minutes,
  languages: List<Text>,
  readers: List<Frozen<Reader>>,
  picks: List<Pick>,
  closing: Pick? = none,  // This is read last, and is otherwise like a pick.
  kept: List<KeptRow> = [],
}
  where every i in 0..picks.size {
    every j in 0..i { picks[j].passage.id != picks[i].passage.id }
  },
    if closing is some(last) {
      every pick in picks { pick.passage.id != last.passage.id }
    },
    every i in 0..kept.size {
      every j in 0..i { kept[j].id != kept[i].id }
    }

// A Feast with no theme is open to every passage.
pub fn Feast.is_on_theme(self, passage: Passage) -> Bool {
  claim result == (@themes.size == 0 or any theme in @themes { passage.themes.has(theme) })

  @themes.is_empty() or passage.themes.any(theme => @themes.has(theme))
}

pub fn Feast.suits(self, passage: Passage) -> Bool {
  @is_on_theme(passage) or passage.themes.is_empty()
}

pub fn Feast.picks_and_closing(self) -> List<Pick> {
  if @closing is some(last) { @picks + [last] } else { @picks }
}

pub fn Feast.is_pick_or_closing(self, id: Str) -> Bool {
  @picks.any(pick => pick.passage.id == id) or @closing?.passage.id == id
}

// The passage is in the program whatever else is.
pub spec fn Feast.is_set(self, id: Str) -> Bool {
  (any pick in @picks { pick.passage.id == id })
    or (@closing is some(last) and last.passage.id == id)
}

pub spec fn Feast.has_row(self, id: Str) -> Bool {
  any row in @kept { row.id == id }
}

pub fn Feast.row_for(self, id: Str) -> read KeptRow? { @kept.first_where(row => row.id == id) }

// Returns the Feast's languages that the passage hasn't been translated into.
pub fn Feast.missing_languages(self, passage: Passage) -> List<Text> {
  @languages.filter(language => passage.version_in(language) is none)
}
