// A row of schedule.csv: its columns, how it's written, and how it's read back from picks.csv,
// heard.csv or the file for --keep.
import csv
import time
import ./names { Names }
import ./programs { Program }
import ./sheets { DateOrder, Layout, Row }

const columns: List<Text> = ["date", "passage", "language", "reader"]

pub fn text(year: [Program]) -> Text {
  var sheet = writer()
  sheet.write_row(columns)
  for program in year {
    for reading in program.readings {
      reader = reading.reader?.name else ""
      sheet.write_row([
        "{program.feast.date}",
        reading.passage.id,
        reading.version.language,
        reader,
      ])
    }
  }

  "\u{feff}{sheet.take_text()}"  // Without this mark, Excel doesn't read it as UTF-8.
}

// It adds a ' to a name that a spreadsheet could run as a formula, or that seems to have such a '.
fn writer() -> csv.Writer { csv.Writer.for_people(',') }

// This is for picks.csv and heard.csv, whose rows may leave the language and the reader open.
pub fn pasted_layout(file: Str) -> Layout { layout(file, required: ["date", "passage"]) }

pub fn kept_layout(file: Str) -> Layout { layout(file, required: ["date", "passage", "language"]) }

fn layout(file: Str, take required: List<Text>) -> Layout {
  optional = columns.filter(column => not required.has(column))
  Layout { file, required, optional }
}

pub fn date_in(row: Row, order: DateOrder?) -> time.Date { row.date("date", order) }

pub fn passage_in<T: Copy>(row: Row, ours: Names<T>) -> Lookup<T> {
  look_up(row.required("passage"), ours)
}

pub fn language_in<T: Copy>(row: Row, ours: Names<T>) -> Lookup<T>? {
  look_up(try row.optional("language"), ours)
}

pub fn required_language_in<T: Copy>(row: Row, ours: Names<T>) -> Lookup<T> {
  look_up(row.required("language"), ours)
}

pub fn reader_in<T: Copy>(row: Row, ours: Names<T>) -> Lookup<T>? {
  look_up(try row.optional("reader"), ours)
}

// The name in a cell, and what it stands for if it's one of ours.
pub data Lookup<T> { typed: Text, found: T? }

// The cell may have been typed, or pasted from schedule.csv. A ' is only taken for that file's mark
// if the cell isn't one of our names as it stands.
pub fn look_up<T: Copy>(cell: Str, ours: Names<T>) -> Lookup<T> {
  unmarked = csv.unescape_formula(cell)
  if unmarked != cell and ours.get(cell) is some(found) { return Lookup { typed: cell, found } }
  Lookup { typed: unmarked, found: ours.get(unmarked) }
}

// Returns a message for each name, such as =x, whose row `look_up` would take for another's: '=x.
pub fn clashes<T: Copy>(kind: Str, ours: Names<T>, name_of: fn(T) -> Text) -> List<Text> {
  ours.values().filter_map(item => {
    name = name_of(item)
    cell = cell_for(name)
    if cell == name { return none }
    other = name_of(try ours.get(cell))
    "schedule.csv would write the {kind} \"{name}\" so that it matches \"{other}\". Rename one of them"
  })
}

// Returns the cell that the file has for a name, as it's read back.
fn cell_for(name: Str) -> Text {
  var sheet = writer()
  sheet.write_row([name])
  rows = csv.rows(sheet.take_text(), ',') catch _ { panic("a Writer's text is well formed") }
  rows[0][0]
}
