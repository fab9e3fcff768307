// Reads a CSV file that a person keeps in a spreadsheet, and says in which rows its mistakes are.
import csv
import time
import unicode

// Each message names its file, and its row if it has one.
pub data Mistakes { messages: List<Text> }
pub data BadRow { message: Text }

// Any sheet may have a column of notes as well, which isn't read.
pub data Layout { file: Text, required: List<Text>, optional: List<Text> }

// Whether the month or the day is first in a date that a spreadsheet saved.
pub table DateOrder | example: Str {
  mdy               | "3/21/2027"
  dmy               | "21/3/2027"
}

pub type Row { cells: read csv.Reader }

// Calls `handle` for each row that isn't blank, and then fails if any of them had a mistake.
pub fn each_row(layout: Layout, text: Str, handle: fn(Row) fails BadRow) {
  var messages = List<Text>()
  {
    var cells = csv.named_reader(text, csv.guess_separator(text.cut('\n').0))
    cells.rename_columns(name => name.trim().lower_ascii())
    check_columns(layout, cells.names)
    while cells.next() {
      if cells.row.all(cell => looks_blank(cell)) { continue }
      {
        check_cells(cells)
        handle(Row { cells })
      } catch e {
        messages.push("{layout.file}, row {cells.row_number}: {e.message}")
      }
    }
  } catch csv.ParseError(e) {
    messages.push("{layout.file}, line {e.line}: {e.kind.message()}")
  }

  if not messages.is_empty() { fail Mistakes { messages } }
}

// A misspelled column is refused, since skipping it could lose a host's choice or a reader's limit.
fn check_columns(layout: Layout, names: [Text]) {
  known = layout.required + layout.optional + ["notes"]
  var messages = List<Text>()
  for name in layout.required {
    if not names.has(name) {
      messages.push("{layout.file}: the column \"{name}\" is missing")
    }
  }

  for name in names {
    if name.is_empty() or known.has(name) { continue }
    messages.push("{layout.file}: the column \"{name}\" isn't one of {known.join(", ")}")
  }

  if not messages.is_empty() { fail Mistakes { messages } }
}

fn check_cells(cells: csv.Reader) {
  for at, cell in cells.row {
    column = cells.names[at]
    if column.is_empty() and not looks_blank(cell) {
      fail BadRow { message: "column {at + 1} has no heading" }
    }

    for c in cell.replace("\r\n", "\n").chars {
      if is_unprintable(c) {
        code = Int(c).hex(4).upper_ascii()
        fail BadRow { message: "\"{column}\" has the character U+{code}, which can't be printed" }
      }
    }
  }
}

// A browser would drop or replace these, and the page would then differ from what was supplied.
// That includes a CR with no LF after it, which wouldn't be shown as a line break.
fn is_unprintable(c: Char) -> Bool {
  c is '\u{0}'..='\u{1f}' | '\u{7f}'..='\u{9f}' and c is not '\t' | '\n'
}

// Pasted text can leave a direction mark, or a space of no width, in a cell that looks empty.
fn looks_blank(cell: Str) -> Bool {
  for c in cell.chars {
    if not (c.is_space() or unicode.is_default_ignorable(c)) { return false }
  }

  true
}

// Returns the cell exactly as it is, with any spaces around it.
pub fn Row.exact(self, column: Str) -> Text {
  if @optional(column) is none { fail blank(column) }
  @cells.get(column) else panic("a cell that isn't blank exists")
}

pub fn Row.optional(self, column: Str) -> Text? {
  cell = unicode.trim(try @cells.get(column))
  if looks_blank(cell) { none } else { cell }
}

pub fn Row.required(self, column: Str) -> Text { @optional(column) else fail blank(column) }

// Returns the items of a cell that separates them by semicolons.
pub fn Row.list(self, column: Str) -> List<Text> {
  cell = @optional(column) else return []
  var items = List<Text>()
  for item in cell.replace("؛", ";").replace("；", ";").split(';') {
    if not looks_blank(item) { items.push(unicode.trim(item)) }
  }

  items
}

pub fn Row.required_list(self, column: Str) -> List<Text> {
  items = @list(column)
  if items.is_empty() { fail blank(column) }
  items
}

// The order is never guessed, even where only one would give a date that exists.
pub fn Row.date(self, column: Str, order: DateOrder?) -> time.Date {
  cell = @required(column)
  if time.Date.read(cell) is some(date) { return date }
  numbers = date_numbers(cell)
  known = order else {
    if numbers is none { fail @unexpected(column, "a date such as 2027-03-21") }
    fail BadRow {
      message: "to read \"{cell}\", add --dates mdy if the month is first, or --dates dmy if the day is",
    }
  }

  if numbers is some((first, second, year)) {
    (month, day) = match known {
      :mdy => (first, second)
      :dmy => (second, first)
    }

    if time.Date.of(year, month, day) is some(date) { return date }
  }

  fail @unexpected(column, "a date such as 2027-03-21 or {known.example}")
}

// Returns the three numbers of a date such as 3/21/2027 or 21.03.27, with the year in full.
fn date_numbers(cell: Str) -> (Int, Int, Int)? {
  parts = if cell.has('/') { cell.split('/').list() } else { cell.split('.').list() }
  [first, second, year] = parts else return none
  if first.size > 2 or second.size > 2 or year.size is not 2 | 4 { return none }
  century = if year.size == 2 { 2000 } else { 0 }
  (try first.parse_digits(10), try second.parse_digits(10), century + try year.parse_digits(10))
}

pub fn Row.number(self, column: Str, highest: Int) -> Int {
  claim if succeeds { 1 <= result <= highest }

  if @required(column).to_int() is some(number) and 1 <= number <= highest { return number }
  fail @unexpected(column, "a whole number from 1 to {highest}")
}

pub fn Row.unexpected(self, column: Str, expected: Str) -> BadRow {
  found = @optional(column) else return blank(column)
  BadRow { message: "\"{column}\" should be {expected}, and not \"{found}\"" }
}

fn blank(column: Str) -> BadRow { BadRow { message: "\"{column}\" is blank" } }
