// A slow, plain planner, written from README.md and NOTES.md. It calls none of the real one's
// rules, and takes a word to last a second, as the samples do.
import time
import ./communities { Community, Hearing }
import ./feasts { Feast, KeptRow, Pick }
import ./passages { Passage, Version }
import ./readers { Reader }

pub fn length_of(version: Version) -> Int { version.text.words().count() }

pub fn would_read(person: Reader, version: Version) -> Bool {
  length = person.accepted.get(version.language) else return false
  if length is :up_to(limit) { length_of(version) <= limit } else { true }
}

pub fn could_fill(gathering: Feast, candidate: Passage, room: Int) -> Bool {
  is_for_other_themes = gathering.themes.size > 0
    and candidate.themes.size > 0
    and not Set.of(candidate.themes).has_any(Set.of(gathering.themes))
  not is_for_other_themes and candidate.versions.any(version => {
    gathering.languages.has(version.language)
      and length_of(version) <= room
      and gathering.readers.any(person => would_read(person, version))
  })
}

// Returns the versions in which the pick could be read, and by someone who's there.
pub fn readable_versions(gathering: Feast, pick: Pick) -> List<Version> {
  versions = pick.passage.versions
  is_outside = pick.language is not none
    or pick.reader is not none
    or not versions.any(version => gathering.languages.has(version.language))
  versions.filter(version => {
    (is_outside or gathering.languages.has(version.language))
      and (pick.language else version.language) == version.language
      and gathering.readers.any(person => {
        (pick.reader else person.name) == person.name and would_read(person, version)
      })
  })
}

// Each reading is a position in a list of passages, and a language.
pub data Selection { readings: List<(Int, Text)>, seconds: Int, unmet: Int }

// Tries every way of giving readings to these themes and languages, or to some of them.
pub fn selections(
  gathering: Feast,
  candidates: [Frozen<Passage>],
  room: Int,
  themes: [Text],
  languages: [Text],
  taken: [(Int, Text)] = [],
) -> List<Selection> {
  if themes.is_empty() and languages.is_empty() {
    return [Selection { readings: taken.sorted(), seconds: 0, unmet: 0 }]
  }

  // The first of them either goes without, or gets one of the readings that would do.
  without = if themes.is_empty() {
    selections(gathering, candidates, room, themes, languages[1..], taken)
  } else {
    selections(gathering, candidates, room, themes[1..], languages, taken)
  }

  var found = without.map(rest => Selection { ..rest, unmet: rest.unmet + 1 })
  for at, candidate in candidates {
    if taken.any(((earlier, _)) => earlier == at) { continue }
    if themes.first() is some(theme) and not candidate.themes.has(theme) { continue }
    for version in candidate.versions {
      if themes.is_empty() and version.language != languages[0] { continue }
      if not could_fill(gathering, Passage { ..candidate.value, versions: [version] }, room) {
        continue
      }

      found += selections(
        gathering,
        candidates,
        room - length_of(version),
        themes.filter(theme => not candidate.themes.has(theme)),
        languages.filter(language => language != version.language),
        taken + [(at, version.language)],
      ).map(rest => Selection { ..rest, seconds: rest.seconds + length_of(version) })
    }
  }

  found
}

// The closing gets its language and reader straight after the picks, and in the same way.
pub fn set_readings(gathering: Feast) -> List<Pick> {
  gathering.picks + [gathering.closing].filter_map(closing => closing)
}

pub data Entry { date: time.Date, id: Text, language: Text, reader: Text? }

type Model {
  passages: List<Frozen<Passage>>,
  heard: List<Hearing>,
  schedule: List<Entry> = [],
  turns: List<(time.Date, Text)> = [],
}

// Returns every reading of the year, in order.
pub fn schedule_for(community: Community) -> List<Entry> {
  held = community.heard.map(hearing => hearing.date)
  coming = community.feasts.filter(gathering => not held.has(gathering.date))
  expected = coming.flat_map(gathering => {
    ids = set_readings(gathering).map(pick => pick.passage.id) + gathering.kept.map(row => row.id)
    ids.map(id => Hearing { date: gathering.date, id })
  })

  var model = Model { passages: community.passages, heard: community.heard + expected }
  for hearing in community.heard {
    name = hearing.reader else continue
    if community.feasts.any(gathering => gathering.date == hearing.date) {
      model.turns.push((hearing.date, name))
    }
  }

  for gathering in coming.sorted_by(gathering => gathering.date) {
    model.book_turns(gathering)
    model.keep_picks(gathering)
    model.keep_rows(gathering)
    model.cover_all(gathering)
    model.fill(gathering)
    model.move_closing_last(gathering)
  }

  model.schedule
}

fn is_there_and_willing(gathering: Feast, name: Text?, version: Version) -> Bool {
  gathering.readers.any(person => name == person.name and would_read(person, version))
}

// Returns whether the pick's rules allow the language and the reader that its row has.
pub fn pick_allows(gathering: Feast, pick: Pick, row: KeptRow) -> Bool {
  readable = readable_versions(gathering, pick)
  name = row.reader else {
    named = pick.passage.versions.filter(it => (pick.language else it.language) == it.language)
    open = if pick.reader is none { understood_if_any(gathering, named) } else { named }
    return readable.is_empty() and open.any(version => version.language == row.language)
  }

  (pick.reader else name) == name and understood_if_any(gathering, readable).any(version => {
    version.language == row.language and is_there_and_willing(gathering, name, version)
  })
}

// Returns the version in a row, if it's still supplied and the row's reader would read it.
pub fn version_for_reader(gathering: Feast, passages: [Frozen<Passage>], row: KeptRow) -> Version? {
  versions = passages.filter(it => it.id == row.id).flat_map(it => it.versions)
  versions.first_where(version => {
    version.language == row.language and is_there_and_willing(gathering, row.reader, version)
  })
}

fn Model.book_turns(edit self, gathering: Feast) {
  for pick in set_readings(gathering) {
    if pick.reader is some(name) and not readable_versions(gathering, pick).is_empty() {
      @turns.push((gathering.date, name))
    }
  }

  for row in gathering.kept {
    name = row.reader else continue
    counts = match set_readings(gathering).first_where(pick => pick.passage.id == row.id) {
      some(pick) => pick.reader is none and pick_allows(gathering, pick, row)
      none => version_for_reader(gathering, @passages, row) is not none
    }

    if counts { @turns.push((gathering.date, name)) }
  }
}

fn entry_for(gathering: Feast, row: KeptRow) -> Entry {
  Entry { date: gathering.date, id: row.id, language: row.language, reader: row.reader }
}

fn Model.keep_picks(edit self, gathering: Feast) {
  for pick in set_readings(gathering) {
    var versions = understood_if_any(gathering, readable_versions(gathering, pick))
    if gathering.kept.first_where(row => row.id == pick.passage.id) is some(row) {
      if pick_allows(gathering, pick, row) {
        @schedule.push(entry_for(gathering, row))
        continue
      }

      if versions.any(it => it.language == row.language) {
        versions.retain(it => it.language == row.language)
      }
    }

    if versions.is_empty() {
      versions = pick.passage.versions.filter(it => (pick.language else it.language) == it.language)
      language = understood_if_any(gathering, versions)[0].language
      @schedule.push(Entry { date: gathering.date, id: pick.passage.id, language, reader: none })
    } else {
      @assign(gathering, pick.passage.id, versions, pick.reader)
    }
  }
}

fn Model.keep_rows(edit self, gathering: Feast) {
  first = @schedule.size
  picked = set_readings(gathering).map(pick => pick.passage.id)
  var remaining = List<KeptRow>()
  for row in gathering.kept.filter(row => not picked.has(row.id)) {
    if version_for_reader(gathering, @passages, row) is some(version)
        and @passages.any(
          it => it.id == row.id
            and could_fill(gathering, Passage { ..it.value, versions: [version] }, @room(gathering))
        ) {
      @schedule.push(entry_for(gathering, row))
    } else {
      remaining.push(row)
    }
  }

  for row in remaining {
    if @add_best(gathering, (it, version) => it.id == row.id and version.language == row.language) {
      continue
    }

    _ = @add_best(gathering, (it, _) => it.id == row.id)
  }

  ids = gathering.kept.map(row => row.id)
  @schedule[first..].sort_by(entry => ids.find(entry.id) else panic("each came from a row"))
}

fn understood_if_any(gathering: Feast, versions: [Version]) -> List<Version> {
  understood = versions.filter(version => gathering.languages.has(version.language))
  if understood.is_empty() { copy versions } else { understood }
}

fn Model.assign(edit self, gathering: Feast, id: Str, versions: [Version], named: Text?) {
  date = gathering.date
  var options = List<Entry>()
  for version in versions {
    for person in gathering.readers {
      if would_read(person, version) and (named else person.name) == person.name {
        options.push(Entry { date, id, language: version.language, reader: person.name })
      }
    }
  }

  best = options.min_by(
    option => (
      @turns.count(((day, name)) => day == date and option.reader == name),
      @schedule.count(entry => entry.date == date and entry.language == option.language),
      @turns.count(((_, name)) => option.reader == name),
    )
  ) else panic("someone is willing")
  if named is none and best.reader is some(name) { @turns.push((date, name)) }
  @schedule.push(best)
}

fn Model.cover_all(edit self, gathering: Feast) {
  themes = gathering.themes.filter(theme => @lacks_theme(gathering, theme))
  languages = gathering.languages.filter(language => @lacks_language(gathering, language))
  var by_rank = self
  by_rank.cover(gathering, true)
  by_rank.cover(gathering, false)
  unmet = themes.count(theme => by_rank.lacks_theme(gathering, theme))
    + languages.count(language => by_rank.lacks_language(gathering, language))

  if unmet > 0 and themes.size + languages.size <= 10 {
    used = @so_far(gathering).map(((candidate, _)) => candidate.id)
    open = @passages
      .filter(candidate => not used.has(candidate.id))
      .sorted_by(candidate => @preference(gathering, candidate))
    best = selections(gathering, open, @room(gathering), themes, languages)
        .min_by(it => (it.unmet, it.seconds, it.readings))
      else panic("adding nothing is one way")
    if best.unmet < unmet {
      for (at, language) in best.readings {
        _ = @add_best(
          gathering,
          (it, version) => it.id == open[at].id and version.language == language,
        )
      }

      return
    }
  }

  self = by_rank
}

fn Model.cover(edit self, gathering: Feast, keeps_to_share: Bool) {
  for theme in gathering.themes {
    if not @lacks_theme(gathering, theme) { continue }
    limit = if keeps_to_share { @share(gathering) } else { @room(gathering) }
    _ = @add_best(gathering, (it, version) => it.themes.has(theme) and length_of(version) <= limit)
  }

  for language in gathering.languages {
    if not @lacks_language(gathering, language) { continue }
    limit = if keeps_to_share { @share(gathering) } else { @room(gathering) }
    _ = @add_best(
      gathering,
      (_, version) => version.language == language and length_of(version) <= limit,
    )
  }
}

fn Model.fill(edit self, gathering: Feast) {
  while @room(gathering) * 5 > gathering.minutes * 60 {
    if not @add_best(gathering, (_, _) => true) { return }
  }

  if not gathering.kept.is_empty() { return }
  rested =
    @passages.filter(it => days_of_rest(@heard, it.id, gathering.date) > 180).map(it => it.id)
  while @add_best(gathering, (it, _) => rested.has(it.id)) {}
}

fn Model.move_closing_last(edit self, gathering: Feast) {
  closing = gathering.closing else return
  @schedule.sort_by(entry => entry.date == gathering.date and entry.id == closing.passage.id)
}

// Returns false if no passage that's wanted can be added.
fn Model.add_best(edit self, gathering: Feast, is_wanted: fn(Passage, Version) -> Bool) -> Bool {
  room = @room(gathering)
  used = @so_far(gathering).map(((candidate, _)) => candidate.id)
  var open = List<(Frozen<Passage>, List<Version>)>()
  for candidate in @passages {
    versions = candidate.versions.filter(version => {
      is_wanted(candidate, version)
        and could_fill(gathering, Passage { ..candidate.value, versions: [version] }, room)
    })

    if not versions.is_empty() and not used.has(candidate.id) { open.push((candidate, versions)) }
  }

  (best, versions) =
    open.min_by(((candidate, _)) => @preference(gathering, candidate)) else return false
  @assign(gathering, best.id, versions, none)
  @heard.push(Hearing { date: gathering.date, id: best.id })
  true
}

// The least goes first.
fn Model.preference(self, gathering: Feast, candidate: Passage) -> (Bool, Bool, Int, Int) {
  rest = days_of_rest(@heard, candidate.id, gathering.date)
  is_general = candidate.themes.is_empty() and not gathering.themes.is_empty()
  translations = candidate.versions.count(version => gathering.languages.has(version.language))
  (rest <= 45, is_general, -rest, -translations)
}

// A passage that's never heard has rested for longer than any two dates are apart.
pub fn days_of_rest(heard: [Hearing], id: Str, date: time.Date) -> Int {
  var rest = 99_999_999
  for hearing in heard {
    if hearing.id == id {
      rest = min(rest, time.days_between(hearing.date, date).abs())
    }
  }

  rest
}

fn Model.so_far(self, gathering: Feast) -> List<(Frozen<Passage>, Version)> {
  var found = List<(Frozen<Passage>, Version)>()
  for entry in @schedule.filter(entry => entry.date == gathering.date) {
    for candidate in @passages.filter(candidate => candidate.id == entry.id) {
      for version in candidate.versions {
        if version.language == entry.language { found.push((candidate, version)) }
      }
    }
  }

  found
}

fn Model.room(self, gathering: Feast) -> Int {
  gathering.minutes * 60 - @so_far(gathering).sum(((_, version)) => length_of(version))
}

fn Model.share(self, gathering: Feast) -> Int {
  themes = gathering.themes.count(theme => @lacks_theme(gathering, theme))
  languages = gathering.languages.count(language => @lacks_language(gathering, language))
  @room(gathering) / max(themes, languages)
}

fn Model.lacks_theme(self, gathering: Feast, theme: Str) -> Bool {
  @so_far(gathering).all(((candidate, _)) => not candidate.themes.has(theme))
}

fn Model.lacks_language(self, gathering: Feast, language: Str) -> Bool {
  @so_far(gathering).all(((_, version)) => version.language != language)
}
