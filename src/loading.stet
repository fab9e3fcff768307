// Turns the community's sheets into the values that the planner works with.
import unicode
import ./passages { Pace, Passage, Seconds, Version, minutes_in_a_day }
import ./readers { Length, Reader }
import ./sheets { BadRow, Layout, Row }

// Gives each name of one kind the spelling that it had first, so that other modules can use `==`.
type Names { by_key: Map<Text, Text> = Map() }

fn Names.add(edit self, typed: Str) -> Text { @by_key.get_or_insert(key(typed), typed) }

fn Names.add_all(edit self, typed: [Text]) -> List<Text> {
  var names = List<Text>()
  for name in typed { names.push_unique(@add(name)) }
  names
}

// Spreadsheets curl apostrophes as people type, and names such as Bahá’í are full of them.
fn key(typed: Str) -> Text {
  unicode.name_key(unicode.words(typed).join(" ").replace("’", "'").replace("‘", "'"))
}

// The maps of passages and readers are by `key`.
type Loader {
  languages: Names = Names {},
  themes: Names = Names {},
  passages: Map<Text, Frozen<Passage>> = Map(),
  readers: Map<Text, Frozen<Reader>> = Map(),
}

fn Loader.read_passages(edit self, text: Str, pace: Pace) {
  layout = Layout {
    file: "passages.csv",
    required: ["id", "language", "source", "text"],
    optional: ["themes", "seconds"],
  }

  var ids_by_wording = Map<Text, Text>()
  sheets.each_row(layout, text, row => {
    id = row.required("id")
    language = @languages.add(row.required("language"))
    version = Version(language, row.exact("source"), row.exact("text"), pace, timing(row))

    // One text under two ids could appear twice in a program.
    first_id = ids_by_wording.get_or_insert(key(version.text), id)
    if key(first_id) != key(id) {
      fail BadRow { message: "this is the same text as the passage \"{first_id}\"" }
    }

    @add_version(id, version, @themes.add_all(row.list("themes")))
  })
}

fn timing(row: Row) -> Seconds? {
  if row.optional("seconds") is none { return none }
  Seconds(row.number("seconds", minutes_in_a_day * 60))
}

fn Loader.add_version(edit self, id: Str, version: Version, themes: [Text]) {
  var passage = Passage { id, themes: copy themes, versions: [version] }
  if @passages.get(key(id)) is some(earlier) {
    if earlier.version_in(version.language) is not none {
      fail BadRow { message: "\"{earlier.id}\" already has a text in {version.language}" }
    }

    passage = Passage {
      id: earlier.id,
      themes: earlier.themes + themes.filter(theme => not earlier.themes.has(theme)),
      versions: earlier.versions + [version],
    }
  }

  @passages[key(id)] = Frozen.of(passage)
}

fn Loader.read_readers(edit self, text: Str) {
  layout = Layout {
    file: "readers.csv",
    required: ["name", "languages", "max_words"],
    optional: [],
  }

  sheets.each_row(layout, text, row => {
    name = row.required("name")
    length = accepted_length(row)
    var reader = @readers.get(key(name))?.value else Reader { name, accepted: Map() }
    for language in @languages.add_all(row.required_list("languages")) {
      if reader.accepted.has(language) {
        fail BadRow { message: "\"{reader.name}\" already has a row for {language}" }
      }

      reader.accepted[language] = length
    }

    @readers[key(name)] = Frozen.of(reader)
  })
}

// A blank isn't taken to mean any length, since the reader hasn't accepted that.
fn accepted_length(row: Row) -> Length {
  cell = row.optional("max_words") else ""
  if cell.equals_no_case_ascii("any") { return :any_length }
  if cell.to_int() is some(words) and words >= 1 { return :up_to(words) }
  fail row.unexpected("max_words", "a number of words, or \"any\"")
}
