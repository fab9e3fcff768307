// The one way to write a community for the tests that run the whole command, and ways to read back
// what it saved. `with_community`, in main.tests, starts a machine that has the community on it.
import server/scenarios { read_file, write_file }

// The rows of each sheet in the folder c, and of any kept.csv beside that folder.
pub data Folder {
  passages: List<Row>,
  readers: List<Row> = [reader("Ana")],
  feasts: List<Row>,
  picks: List<Row> = [],
  heard: List<Row> = [],
  kept: List<Row>? = none,
}

// Each cell is under its heading. It's written as it is, so use `csv_cell` if it needs quotes.
pub type Row { cells: Map<Text, Text> }

fn row(cells: [(Str, Str?)]) -> Row {
  var given = Map<Text, Text>()
  for (column, cell) in cells {
    if cell is some(text) { given[column] = text }
  }

  Row { cells: given }
}

// The usual pause adds ten seconds to these.
pub fn passage(
  id: Str,
  seconds: Int? = none,
  language: Str = "English",
  text: Str? = none,
  source: Str = "Book",
  themes: Str? = none,
) -> Row {
  timing = seconds.map(number => "{number}")
  own_words = "Words of {id}."
  row([
    ("id", id),
    ("language", language),
    ("source", source),
    ("text", text else own_words),
    ("themes", themes),
    ("seconds", timing),
  ])
}

pub fn reader(name: Str, languages: Str = "English", max_words: Str = "any") -> Row {
  row([("name", name), ("languages", languages), ("max_words", max_words)])
}

pub fn feast(
  date: Str,
  name: Str,
  minutes: Int,
  languages: Str = "English",
  themes: Str? = none,
  readers: Str? = none,
  closing: Str? = none,
) -> Row {
  row([
    ("date", date),
    ("name", name),
    ("minutes", "{minutes}"),
    ("languages", languages),
    ("themes", themes),
    ("readers", readers),
    ("closing", closing),
  ])
}

// A pick, a hearing or a kept row.
pub fn reading(date: Str, id: Str, language: Str? = none, name: Str? = none) -> Row {
  row([("date", date), ("passage", id), ("language", language), ("reader", name)])
}

// A sheet has an optional column if any of its rows gives it, even as a blank.
fn sheet(required: [Text], rows: [Row]) -> Text {
  columns = Set.of(required + rows.flat_map(it => it.cells.keys())).keys()
  var text = "{columns.join(",")}\r\n"
  for it in rows {
    text.add("{columns.map(column => it.cells.get(column) else "").join(",")}\r\n")
  }

  text
}

// Returns the path and the text of each file.
pub fn Folder.files(self) -> List<(Text, Text)> {
  var files: List<(Text, Text)> = [
    ("c/passages.csv", sheet(["id", "language", "source", "text"], @passages)),
    ("c/readers.csv", sheet(["name", "languages", "max_words"], @readers)),
    ("c/feasts.csv", sheet(["date", "name", "minutes", "languages"], @feasts)),
    ("c/picks.csv", sheet(["date", "passage"], @picks)),
    ("c/heard.csv", sheet(["date", "passage"], @heard)),
  ]
  if @kept is some(rows) {
    files.push(("kept.csv", sheet(["date", "passage", "language"], rows)))
  }

  files
}

// Replaces the sheets between two runs.
pub fn Folder.save(self) {
  for (path, text) in @files() { write_file(path, text) }
}

// For tests that could use any community. The first Feast has been held.
pub fn small_community() -> Folder {
  Folder {
    passages: [
      passage("lamp", text: "The lamp is lit.", source: "Book 1", themes: "joy"),
      passage("lamp", language: "Español", text: "La lámpara está encendida.", source: "Libro 1"),
      passage("well", text: "The well is deep.", source: "Book 2"),
    ],
    readers: [reader("Ana", "Español"), reader("Ben", max_words: "10")],
    feasts: [
      feast("2027-03-02", "‘Alá’", 1),
      feast("2027-03-21", "Bahá", 1, "English; Español", themes: "joy"),
    ],
    picks: [reading("2027-03-21", "well")],
    heard: [reading("2027-03-02", "well")],
  }
}

// A drawn test chooses among four Feasts, passages or readers, so that its choices often overlap.
pub type Small = Int where 0 <= it <= 3

// The rest read what was saved with `--out o`.
pub fn saved(name: Str) -> Text { read_file("o/{name}") else panic("the file was written") }

// Returns the lines of the schedule, without its headings.
pub fn scheduled_rows() -> List<Text> { saved("schedule.csv").lines()[1..].map(line => "{line}") }

// Returns the hash and the name of each file, apart from the plan.
pub fn pages_and_schedule() -> List<Text> {
  manifest = saved(".feast-programs")
  manifest.lines().filter(line => not line.ends_with("plan.txt")).map(line => "{line}")
}
