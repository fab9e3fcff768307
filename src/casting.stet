// Chooses who reads a passage, and in which language, so that the turns are shared out.
import ./feasts { Feast, Pick }
import ./passages { Passage, Version }
import ./programs { Program, Reading, honors, keeps_its_row, may_be_read_in, nobody_may_read }
import ./readers { Reader, is_willing }

// Counts readings, by the name of the reader or the language.
pub type Casting {
  turns_this_year: Map<Text, Int> = Map(),
  turns_today: Map<Text, Int> = Map(),
  languages_today: Map<Text, Int> = Map(),
}

// `turns_taken` has a name for each reading that's already been given this year.
pub fn Casting.new(turns_taken: [Text] = []) -> Casting {
  var casting = Casting {}
  for name in turns_taken { casting.turns_this_year.increment(name) }
  casting
}

// Starts a Feast, and returns a reading for each of its host's picks, and then for its closing.
// `as_kept` has the readings in the Feast's other kept rows, whose turns count from the start.
pub fn Casting.start_feast(edit self, feast: Feast, as_kept: [Reading] = []) -> List<Reading> {
  claim programs.are_picks_and_closing(result, feast)

  picks_and_closing = feast.picks_and_closing()
  @turns_today.clear()
  @languages_today.clear()

  // Whoever the host named or a row keeps has a turn coming, if they're willing, so the picks
  // before theirs should go to others.
  for reading in as_kept { @count_turn_of(reading) }
  for pick in picks_and_closing {
    if is_reader_settled(pick, feast) { @count_turn_of(@cast_pick(pick, feast)) }
  }

  var readings = List<Reading>()
  for pick in picks_and_closing {
    reading = @cast_pick(pick, feast)
    if is_reader_settled(pick, feast) { @count_language(reading) } else { @record(reading) }
    readings.push(reading)
  }

  readings
}

pub fn Casting.record(edit self, reading: Reading) {
  @count_turn_of(reading)
  @count_language(reading)
}

fn Casting.count_turn_of(edit self, reading: Reading) {
  reader = reading.reader else return
  @turns_today.increment(reader.name)
  @turns_this_year.increment(reader.name)
}

// Records a reading whose turn was counted at the start of the Feast.
pub fn Casting.count_language(edit self, reading: Reading) {
  @languages_today.increment(reading.version.language)
}

// Returns the fairest reading that the program can add, of a version that `is_wanted` accepts.
pub fn Casting.cast_to_add(
  self,
  program: Program,
  passage: Frozen<Passage>,
  is_wanted: fn(Version) -> Bool,
) -> Reading? {
  reading = try @cast(passage, program.feast.readers, version => {
    is_wanted(version)
      and version.seconds <= program.seconds_left()
      and program.feast.languages.has(version.language)
  })

  if program.can_add(reading) { reading } else { none }
}

// Returns the fairest reading of a version that `allows` accepts, or none if nobody may read one.
fn Casting.cast(
  self,
  passage: Frozen<Passage>,
  readers: [Frozen<Reader>],
  allows: fn(Version) -> Bool,
) -> Reading? {
  claim if result is some(reading) {
    reading.passage == passage and allows(reading.version) and is_read_by(reading, readers)
  }

  claim if result is none {
    every version in passage.versions { not allows(version) or all_decline(readers, version) }
  }

  var options = List<Reading>()
  for at, version in passage.versions {
    invariant every option in options {
      option.passage == passage and allows(option.version) and is_read_by(option, readers)
    }

    invariant if options.is_empty() {
      every earlier in passage.versions[..at] {
        not allows(earlier) or all_decline(readers, earlier)
      }
    }

    if not allows(version) { continue }
    willing = readers.filter(reader => reader.accepts(version))
    reader = willing.min_by(reader => @cost(reader, version)) else continue
    options.push(Reading(passage, version, reader))
  }

  options.min_by(option => @cost(option.reader else panic("each has a reader"), option.version))
}

spec fn is_read_by(reading: Reading, readers: [Frozen<Reader>]) -> Bool {
  reading.reader is some(reader) and readers.has(reader)
}

spec fn all_decline(readers: [Frozen<Reader>], version: Version) -> Bool {
  every reader in readers { not is_willing(reader, version) }
}

// Everyone has a turn before anyone has two, as far as their languages and lengths allow.
fn Casting.cost(self, reader: Reader, version: Version) -> (Int, Int, Int) {
  (
    @turns_today.get(reader.name) else 0,
    @languages_today.get(version.language) else 0,
    @turns_this_year.get(reader.name) else 0,
  )
}

// A pick that nobody may read is kept, without a reader.
fn Casting.cast_pick(self, pick: Pick, feast: Feast) -> Reading {
  claim honors(result, pick, feast)
  claim keeps_its_row(result, pick, feast)

  if pick_as_it_was(pick, feast) is some(reading) { return reading }
  passage = pick.passage
  readers = readers_for(pick, feast)
  open = versions_for(pick, feast)
  if feast.row_for(passage.id) is some(row) {
    same = open.filter(version => version.language == row.language)
    if @cast(passage, readers, version => same.has(version)) is some(reading) { return reading }
  }

  if @cast(passage, readers, version => open.has(version)) is some(reading) { return reading }
  understood = open.first_where(version => feast.languages.has(version.language))
  Reading(passage, understood else open[0], none)
}

// Returns the reading in the pick's row, if it has a row and the rules for the pick still allow it.
fn pick_as_it_was(pick: Pick, feast: Feast) -> Reading? {
  claim if result is some(reading) {
    honors(reading, pick, feast) and feast.kept.has(reading.as_row())
  }

  claim every other: Reading {
    if honors(other, pick, feast) and feast.kept.has(other.as_row()) {
      result is some(reading) and reading.as_row() == other.as_row()
    }
  }

  row = try feast.row_for(pick.passage.id)
  readers = readers_for(pick, feast)
  open = versions_for(pick, feast)
  version = try open.first_where(version => version.language == row.language)

  // A passage has one row, and one text in each language.
  prove every other: Reading {
    if honors(other, pick, feast) and feast.kept.has(other.as_row()) {
      other.as_row() == row and other.version == version
    }
  }

  // That reading's reader is one of these, or else none of these would do.
  prove every other: Reading {
    if honors(other, pick, feast) and other.reader is some(person) {
      readers.has(person) and is_willing(person, other.version)
    }
  }

  prove every other: Reading {
    if honors(other, pick, feast) and other.reader is none { not has_a_reader(open, readers) }
  }

  if row.reader is none and not has_a_reader(open, readers) {
    return Reading(pick.passage, version, none)
  }

  reader = try readers.first_where(reader => row.reader == reader.name and reader.accepts(version))
  Reading(pick.passage, version, reader)
}

fn readers_for(pick: Pick, feast: Feast) -> List<Frozen<Reader>> {
  feast.readers.filter(reader => pick.reader is none or pick.reader == reader.name)
}

// Returns the versions in which the pick may be read.
fn versions_for(pick: Pick, feast: Feast) -> List<Version> {
  claim every version: Version {
    result.has(version)
      == (pick.passage.versions.has(version) and may_be_read_in(pick, feast, version))
  }

  claim has_a_reader(result, readers_for(pick, feast)) != nobody_may_read(pick, feast)

  allowed = pick.passage.versions.filter(
    version => pick.language is none or pick.language == version.language
  )
  understood = allowed.filter(version => feast.languages.has(version.language))

  // The host has gone outside the Feast's languages, by their choice of passage or of reader.
  is_outside = understood.is_empty()
    or (pick.reader is not none and not has_a_reader(understood, readers_for(pick, feast)))
  if is_outside { allowed } else { understood }
}

fn has_a_reader(versions: [Version], readers: [Frozen<Reader>]) -> Bool {
  versions.any(version => readers.any(reader => reader.accepts(version)))
}

// The pick's reader is known before anyone else is chosen.
fn is_reader_settled(pick: Pick, feast: Feast) -> Bool {
  pick.reader is not none or pick_as_it_was(pick, feast) is not none
}
