// A Feast's program, and the rules that it keeps. Only this module can make or change one, so they
// hold whatever the planner prefers.
import ./feasts { Feast, KeptRow, Pick }
import ./passages { Passage, Version }
import ./readers { Reader, is_willing }
import ./words { count_words }

// Only a host's pick or a closing is ever left without a reader.
pub type Reading {
  pub readonly passage: Frozen<Passage>,
  pub readonly version: Version,
  pub readonly reader: Frozen<Reader>?,
}
  // What's read is one of the texts that were supplied for this passage.
  claim @passage.versions.has(@version)
  // Nobody is handed a language that they didn't list, or more words than they agreed to.
  claim if @reader is some(reader) { reader.accepted.has(@version.language) }
  claim if @reader is some(reader)
      and reader.accepted.get(@version.language) is some(:up_to(limit)) {
        count_words(@version.text) <= limit
      }

pub fn Reading.new(passage: Frozen<Passage>, version: Version, reader: Frozen<Reader>?) -> Reading {
  require passage.versions.has(version)
  proved require if reader is some(person) { person.accepts(version) }

  Reading { passage, version, reader }
}

pub fn Reading.as_row(self) -> KeptRow {
  claim result.id == @passage.id and result.language == @version.language
  claim result.reader == @reader?.name

  KeptRow { id: @passage.id, language: @version.language, reader: @reader?.name }
}

// This is the host's passage, in the language and by the reader that they asked for. It only goes
// without a reader if nobody at the Feast is willing.
pub spec fn honors(reading: Reading, pick: Pick, feast: Feast) -> Bool {
  reading.passage == pick.passage
    and may_be_read_in(pick, feast, reading.version)
    and match reading.reader {
      some(reader) => feast.readers.has(reader) and may_ask(pick, reader)
      none => nobody_may_read(pick, feast)
    }
}

pub spec fn nobody_may_read(pick: Pick, feast: Feast) -> Bool {
  every version in pick.passage.versions {
    not (is_open_to(pick, feast, version) and has_reader(pick, feast, version))
  }
}

// Listeners aren't given a language that isn't theirs if one of their own would do.
pub spec fn may_be_read_in(pick: Pick, feast: Feast, version: Version) -> Bool {
  is_open_to(pick, feast, version)
    and (feast.languages.has(version.language)
      or pick.language is not none
      or every other in pick.passage.versions {
        not (feast.languages.has(other.language) and has_reader(pick, feast, other))
      })
}

// If a reading that honors the pick could be as its row has it, this one is.
pub spec fn keeps_its_row(reading: Reading, pick: Pick, feast: Feast) -> Bool {
  every other: Reading {
    if honors(other, pick, feast) and feast.kept.has(other.as_row()) {
      reading.as_row() == other.as_row()
    }
  }
}

// A pick keeps to the Feast's languages, unless the host's own choices lead outside them.
spec fn is_open_to(pick: Pick, feast: Feast, version: Version) -> Bool {
  if pick.language is some(named) { return version.language == named }
  feast.languages.has(version.language)
    or pick.reader is not none
    or every other in pick.passage.versions { not feast.languages.has(other.language) }
}

spec fn may_ask(pick: Pick, reader: Reader) -> Bool {
  pick.reader is none or pick.reader == reader.name
}

spec fn has_reader(pick: Pick, feast: Feast, version: Version) -> Bool {
  any reader in feast.readers { may_ask(pick, reader) and is_willing(reader, version) }
}

pub type Program {
  pub readonly feast: Feast,
  pub readonly readings: List<Reading>,
  pub readonly seconds: Int,
}
  claim @seconds == @readings.sum(reading => reading.version.seconds)
  // No passage appears twice.
  claim every i in 0..@readings.size {
    every j in 0..i { @readings[j].passage.id != @readings[i].passage.id }
  }
  // The host's picks are all there, first and in their order.
  claim @feast.picks.size <= end_of_added(@feast, @readings)
  claim every i in 0..@feast.picks.size { honors(@readings[i], @feast.picks[i], @feast) }
  claim every i in 0..@feast.picks.size { keeps_its_row(@readings[i], @feast.picks[i], @feast) }
  // A Feast that has a closing ends with it.
  claim ends_with_closing(@readings, @feast)
  // Nobody is asked to read at a Feast that they aren't listed for.
  claim every reading in @readings {
    if reading.reader is some(reader) { @feast.readers.has(reader) }
  }
  // Only the host's picks and the closing can make it run over.
  claim end_of_added(@feast, @readings) == @feast.picks.size or @seconds <= @feast.minutes * 60
  claim every i in @feast.picks.size..end_of_added(@feast, @readings) {
    belongs_at(@feast, @readings[i])
  }

spec fn ends_with_closing(readings: [Reading], feast: Feast) -> Bool {
  closing = feast.closing else return true
  last = readings.last() else return false
  honors(last, closing, feast) and keeps_its_row(last, closing, feast)
}

spec fn end_of_added(feast: Feast, readings: [Reading]) -> Int {
  if feast.closing is none { readings.size } else { readings.size - 1 }
}

// What's added is on the theme or general, in one of the Feast's languages, and has a reader who
// will be there.
spec fn belongs_at(feast: Feast, reading: Reading) -> Bool {
  is_suitable(feast, reading.passage)
    and feast.languages.has(reading.version.language)
    and reading.reader is some(reader)
    and feast.readers.has(reader)
}

pub spec fn is_suitable(feast: Feast, passage: Passage) -> Bool {
  themes = passage.themes
  feast.themes.size == 0 or themes.size == 0 or any theme in themes { feast.themes.has(theme) }
}

pub spec fn are_picks_and_closing(readings: [Reading], feast: Feast) -> Bool {
  end_of_added(feast, readings) == feast.picks.size
    and ends_with_closing(readings, feast)
    and every i in 0..feast.picks.size {
      honors(readings[i], feast.picks[i], feast)
        and keeps_its_row(readings[i], feast.picks[i], feast)
    }
}

// Starts a program with a reading for each of the host's picks, and then for the closing.
pub fn Program.new(take feast: Feast, take picks_and_closing: List<Reading>) -> Program {
  proved require are_picks_and_closing(picks_and_closing, feast)

  seconds = picks_and_closing.sum(reading => reading.version.seconds)
  Program { feast, readings: picks_and_closing, seconds }
}

// Returns where the added readings end. Only a closing comes after them.
pub fn Program.added_end(self) -> Size {
  claim result == end_of_added(@feast, @readings)

  if @feast.closing is none { @readings.size } else { @readings.size - 1 }
}

// Returns what the host asked for at this place, or none if the reading there was added.
pub fn Program.pick_or_closing_at(self, at: Size) -> read Pick? {
  require at < @readings.size

  if at < @feast.picks.size { return @feast.picks[at] }
  if at < @added_end() { none } else { @feast.closing }
}

// Returns the readings between the picks and the closing.
pub fn Program.added(self) -> [Reading] { @readings[@feast.picks.size..@added_end()] }

// This is negative if the host's picks and the closing run over.
pub fn Program.seconds_left(self) -> Int { @feast.minutes * 60 - @seconds }

// A fifth of the time or less is left.
pub fn Program.is_nearly_full(self) -> Bool { @seconds_left() <= @feast.minutes * 60 / 5 }

pub fn Program.has(self, passage: Passage) -> Bool {
  @readings.any(reading => reading.passage.id == passage.id)
}

pub fn Program.has_theme(self, theme: Str) -> Bool {
  @readings.any(reading => reading.passage.themes.has(theme))
}

pub fn Program.has_language(self, language: Str) -> Bool {
  @readings.any(reading => reading.version.language == language)
}

pub fn Program.unheard_themes(self) -> List<Text> {
  @feast.themes.filter(theme => not @has_theme(theme))
}

pub fn Program.unheard_languages(self) -> List<Text> {
  @feast.languages.filter(language => not @has_language(language))
}

pub fn Program.can_add(self, reading: Reading) -> Bool {
  reader = reading.reader else return false
  reading.version.seconds <= @seconds_left()
    and @feast.suits(reading.passage)
    and @feast.languages.has(reading.version.language)
    and @feast.readers.has(reader)
    and not @has(reading.passage)
}

// Adds a reading after all the others, apart from the closing.
pub fn Program.add(edit self, take reading: Reading) {
  proved require @can_add(reading)

  @insert(@added_end(), reading)
}

// Adds a reading anywhere between the picks and the closing.
pub fn Program.insert(edit self, at: Size, take reading: Reading) {
  require @feast.picks.size <= at <= @added_end()
  proved require @can_add(reading)

  @seconds += reading.version.seconds
  @readings.insert(at, reading)
}
