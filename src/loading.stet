// Turns the community's sheets into the values that the planner works with.
import time
import unicode
import ./communities { Community, Hearing }
import ./feasts { Feast, KeptRow, Pick }
import ./names { Names }
import ./passages { Pace, Passage, Seconds, Version, minutes_in_a_day }
import ./readers { Length, Reader }
import ./schedule { Lookup }
import ./sheets { BadRow, DateOrder, Layout, Mistakes, Row }
import ./spelling { name_key, wording_key }

// The text of each CSV file.
pub data Sheets {
  passages: Text,
  readers: Text,
  feasts: Text,
  picks: Text,
  heard: Text,
  kept: KeptSheet? = none,
}

// An earlier schedule, and the name of its file.
pub data KeptSheet { file: Text, text: Text }

// Stops after the first sheet that has mistakes, since the later ones refer to its rows.
pub fn read_community(texts: Sheets, pace: Pace, date_order: DateOrder? = none) -> Community {
  var loader = Loader { date_order }
  loader.read_passages(texts.passages, pace)
  loader.read_readers(texts.readers)
  loader.read_feasts(texts.feasts)
  loader.check_scheduled_names()
  loader.read_picks(texts.picks)
  heard = loader.read_heard(texts.heard)
  loader.set_closings(heard)
  if texts.kept is some(sheet) { loader.read_kept(sheet) }
  Community {
    passages: loader.passages.values(),
    passage_themes: loader.passage_themes.keys(),
    reader_names: loader.readers.values().map(reader => reader.name),
    feasts: loader.feasts.values(),
    heard,
  }
}

type Loader {
  date_order: DateOrder? = none,
  languages: Names<Text> = Names(),
  themes: Names<Text> = Names(),
  passage_themes: Set<Text> = Set(),  // These leave out any that only a Feast has.
  passages: Names<Frozen<Passage>> = Names(),
  readers: Names<Frozen<Reader>> = Names(),
  feasts: Map<time.Date, Feast> = Map(),
  closings: Map<time.Date, Frozen<Passage>> = Map(),  // These wait for the picks and the history.
}

fn Loader.read_passages(edit self, text: Str, pace: Pace) {
  layout = Layout {
    file: "passages.csv",
    required: ["id", "language", "source", "text"],
    optional: ["themes", "seconds"],
  }

  var ids_by_wording = Map<Text, Text>()
  sheets.each_row(layout, text, row => {
    id = row.required("id")
    language = names.add(edit @languages, row.required("language"))
    version = Version(language, row.exact("source"), row.exact("text"), pace, timing(row))

    if looks_lost(version.text) {
      fail BadRow {
        message: `"text" has a ? but no letters, so it may have been lost in saving. Restore it, and save the sheet as "CSV UTF-8"`,
      }
    }

    // One text under two ids could appear twice in a program.
    first_id = ids_by_wording.get_or_insert(wording_key(version.text), id)
    if name_key(first_id) != name_key(id) {
      fail BadRow { message: "this is the same text as the passage \"{first_id}\"" }
    }

    themes = names.add_all(edit @themes, row.list("themes"))
    @passage_themes.extend(themes)
    @add_version(id, version, themes)
  })
}

// A spreadsheet puts a ? for each character that the format it's saving in doesn't have.
fn looks_lost(text: Str) -> Bool {
  text.has('?') and not text.chars.any(c => unicode.is_letter(c))
}

fn timing(row: Row) -> Seconds? {
  if row.optional("seconds") is none { return none }
  Seconds(row.number("seconds", minutes_in_a_day * 60))
}

fn Loader.add_version(edit self, id: Str, version: Version, themes: [Text]) {
  var passage = Passage { id, themes: copy themes, versions: [version] }
  if @passages.get(id) is some(earlier) {
    if earlier.version_in(version.language) is not none {
      fail BadRow { message: "\"{earlier.id}\" already has a text in {version.language}" }
    }

    // allow(slow-guard): it only compares this passage's few languages.
    passage = Passage {
      id: earlier.id,
      themes: earlier.themes + themes.filter(theme => not earlier.themes.has(theme)),
      versions: earlier.versions + [version],
    }
  }

  @passages.put(id, Frozen.of(passage))
}

fn Loader.read_readers(edit self, text: Str) {
  layout = Layout {
    file: "readers.csv",
    required: ["name", "languages", "max_words"],
    optional: [],
  }

  sheets.each_row(layout, text, row => {
    name = row.required("name")
    length = accepted_length(row)
    var reader = @readers.get(name)?.value else Reader { name, accepted: Map() }
    for language in names.add_all(edit @languages, row.required_list("languages")) {
      if reader.accepted.has(language) {
        fail BadRow { message: "\"{reader.name}\" already has a row for {language}" }
      }

      reader.accepted[language] = length
    }

    @readers.put(name, Frozen.of(reader))
  })
}

// A blank isn't taken to mean any length, since the reader hasn't accepted that.
fn accepted_length(row: Row) -> Length {
  cell = row.optional("max_words") else ""
  if cell.equals_no_case_ascii("any") { return :any_length }
  if cell.to_int() is some(words) and words >= 1 { return :up_to(words) }
  fail row.unexpected("max_words", "a number of words, or \"any\"")
}

fn Loader.read_feasts(edit self, text: Str) {
  layout = Layout {
    file: "feasts.csv",
    required: ["date", "name", "minutes", "languages"],
    optional: ["host", "themes", "readers", "closing"],
  }

  sheets.each_row(layout, text, row => {
    date = row.date("date", @date_order)
    if @feasts.has(date) { fail BadRow { message: "there's already a Feast on {date}" } }
    named = row.list("readers").map(name => copy (@readers.get(name) else fail no_reader(name)))
    feast = Feast {
      date,
      name: row.required("name"),
      host: row.optional("host"),
      themes: names.add_all(edit @themes, row.list("themes")),
      minutes: row.number("minutes", minutes_in_a_day),
      languages: names.add_all(edit @languages, row.required_list("languages")),
      readers: if named.is_empty() { @readers.values() } else { named },
      picks: [],
    }

    @feasts[date] = feast
    if row.optional("closing") is some(cell) {
      @closings[date] = known_passage(schedule.look_up(cell, @passages))
    }
  })
}

// Each row of schedule.csv has to mean the same when it's read back.
fn Loader.check_scheduled_names(self) {
  messages = schedule.clashes("id", @passages, passage => passage.id)
    + schedule.clashes("language", @languages, language => language)
    + schedule.clashes("reader", @readers, reader => reader.name)
  if not messages.is_empty() { fail Mistakes { messages } }
}

fn known_passage(id: Lookup<Frozen<Passage>>) -> Frozen<Passage> {
  id.found else fail BadRow { message: "\"{id.typed}\" isn't in passages.csv" }
}

fn no_reader(name: Str) -> BadRow { BadRow { message: "\"{name}\" isn't in readers.csv" } }

// Returns each Feast's items in the order of their rows. `read_row` gives a row's passage and its
// item, and `repeated` words the mistake if that Feast already has the passage.
fn Loader.read_by_date<T: Owned>(
  self,
  layout: Layout,
  text: Str,
  repeated: Str,
  read_row: fn(Row, Feast) -> (Text, T) fails BadRow,
) -> Map<time.Date, List<T>> {
  var by_date = Map<time.Date, List<T>>(), seen = Set<(time.Date, Text)>()
  sheets.each_row(layout, text, row => {
    date = schedule.date_in(row, @date_order)
    feast = @feasts.get(date) else fail BadRow { message: "feasts.csv has no Feast on {date}" }
    (id, item) = read_row(row, feast)
    if not seen.add((date, id)) { fail BadRow { message: "\"{id}\" {repeated} for {date}" } }
    by_date.get_or_insert(date, []).push(item)
  })

  by_date
}

fn Loader.read_picks(edit self, text: Str) {
  layout = schedule.pasted_layout("picks.csv")
  by_date = @read_by_date(layout, text, repeated: "is already picked", (row, feast) => {
    pick = @read_pick(row, feast)
    (pick.passage.id, pick)
  })

  for date, picks in by_date {
    // allow(slow-guard): it runs once for each Feast.
    @feasts[date].picks = picks
  }
}

fn Loader.read_pick(self, row: Row, feast: Feast) -> Pick {
  id = schedule.passage_in(row, @passages)
  passage = known_passage(id)
  var pick = Pick { passage }
  if schedule.language_in(row, @languages) is some(language) {
    if not passage.versions.any(version => language.found == version.language) {
      fail BadRow { message: "\"{id.typed}\" has no text in {language.typed}" }
    }

    pick.language = language.found
  }

  if schedule.reader_in(row, @readers) is some(reader) {
    name = reader.found?.name else fail no_reader(reader.typed)
    if not feast.readers.any(present => present.name == name) {
      fail BadRow {
        message: "\"{name}\" isn't one of the readers that feasts.csv lists for {feast.date}",
      }
    }

    pick.reader = name
  }

  pick
}

// An id that isn't known is kept, since the history may be of a passage that has been retired. A
// reader who isn't known may have left or been a guest, and has no turns to share.
fn Loader.read_heard(self, text: Str) -> List<Hearing> {
  var heard = List<Hearing>()
  sheets.each_row(schedule.pasted_layout("heard.csv"), text, row => {
    passage = schedule.passage_in(row, @passages)
    heard.push(Hearing {
      date: schedule.date_in(row, @date_order),
      id: passage.found?.id else passage.typed,
      reader: schedule.reader_in(row, @readers)?.found?.name,
    })
  })

  heard
}

// Gives each Feast that's still to be held its closing. If that's also its last pick, the two are
// one reading. An earlier pick can't be both last and in the host's order.
fn Loader.set_closings(edit self, heard: [Hearing]) {
  held = Set.of(heard.map(hearing => hearing.date))
  var messages = List<Text>()
  for date, passage in @closings {
    if held.has(date) { continue }
    edit feast = @feasts[date]
    match feast.picks.find_where(pick => pick.passage.id == passage.id) {
      none => feast.closing = Pick { passage }
      some(at) if at == feast.picks.size - 1 => feast.closing = feast.picks.pop()
      some(_) => messages.push(
        "picks.csv: \"{passage.id}\" is the closing for {date}, but other picks come after it. Remove that pick, or put it last"
      )
    }
  }

  if not messages.is_empty() { fail Mistakes { messages } }
}

// A name that's gone from the other sheets is kept, so that the plan can say what was there.
fn Loader.read_kept(edit self, sheet: KeptSheet) {
  layout = schedule.kept_layout(sheet.file)
  var gone_ids = Names<Text>(), gone_languages = Names<Text>(), gone_readers = Names<Text>()
  by_date = @read_by_date(layout, sheet.text, repeated: "already has a row", (row, _) => {
    passage = schedule.passage_in(row, @passages)
    id = passage.found?.id else names.add(edit gone_ids, passage.typed)
    named = schedule.required_language_in(row, @languages)
    language = named.found else names.add(edit gone_languages, named.typed)
    var kept = KeptRow { id, language, reader: none }
    if schedule.reader_in(row, @readers) is some(reader) {
      kept.reader = reader.found?.name else names.add(edit gone_readers, reader.typed)
    }

    (id, kept)
  })

  for date, rows in by_date {
    // allow(slow-guard): it runs once for each Feast.
    @feasts[date].kept = rows
  }
}
