// Text that's easily changed on its way through a sheet and into a page.

// These are what a spreadsheet, a CSV reader or a browser is most likely to change.
const awkward_pieces: List<Text> = [
  " ",
  "\t",
  "\n",
  "\r\n",
  "\"",
  "'",
  ",",
  ";",
  "=",
  "\\",
  "<!--",
  "</blockquote>",
  "&amp;",
  "--",
  "’",
  "e\u{301}",
  "É",
  "ﬁ",
  "\u{a0}",
  "\u{200b}",
  "\u{200f}",
  "\u{feff}",
  "\u{2028}",
  "می",
  "🌹",
]

// It has a letter somewhere, since a blank cell is refused.
pub data Wording { before: List<u8>, after: List<u8> }

pub fn Wording.written(self, letter: Str) -> Text {
  [before, after] = [@before, @after].map(numbers => {
    numbers.map(number => awkward_pieces[Int(number) % awkward_pieces.size]).join("")
  }) else panic("there are two sides")

  "{before}{letter}{after}"
}

// Returns the text as a cell of a CSV file, in quotes.
pub fn csv_cell(text: Str) -> Text { "\"{text.replace("\"", "\"\"")}\"" }

// Returns one of some choices that are parted by |, for a drawn number.
pub fn one_of(choices: Str, number: u8) -> Text {
  all = choices.split('|').list()
  all[Int(number) % all.size]
}
