// Returns each row as it was read, or else the mistakes.
fn read(text: Str) -> List<Text> {
  layout = Layout { file: "a.csv", required: ["text"], optional: ["tags", "size", "date"] }
  var rows = List<Text>()
  each_row(layout, text, row => {
    if row.optional("size") is not none { _ = row.number("size", 9) }
    if row.optional("date") is not none { _ = row.date("date", none) }
    rows.push("{row.exact("text")}|{row.list("tags").join("+")}")
  }) catch e {
    return e.messages
  }

  rows
}

test "a sheet is read as spreadsheets save it" {
  expect read("\u{feff}Text, Tags ,notes,\r\n\" a,\r\n\"\"b\"\" \",x; y;؛z,hi,\r\n,,,\r\n")
    == [" a,\r\n\"b\" |x+y+z"]
  expect read("text;tags\na, b;\"x;y\"\n") == ["a, b|x+y"]
  expect read("text\na;b\nc;d\n") == ["a;b|", "c;d|"]
  expect read("text").is_empty()
}

test "every bad row is reported, by the number that a spreadsheet shows" {
  expect read(
    "text,size,date,\n\"a\nb\",9,,\n \u{a0},1,,\nc,10,,\nd,0,,\ne,,2027-02-29,\nf,,,g\n\u{b}h,,,"
  )
    == [
      `a.csv, row 3: "text" is blank`,
      `a.csv, row 4: "size" should be a whole number from 1 to 9, and not "10"`,
      `a.csv, row 5: "size" should be a whole number from 1 to 9, and not "0"`,
      `a.csv, row 6: "date" should be a date such as 2027-03-21, and not "2027-02-29"`,
      `a.csv, row 7: column 4 has no heading`,
      `a.csv, row 8: "text" has the character U+000B, which can't be printed`,
    ]
}

// Returns the date as it was read, or else the mistake.
fn read_date(cell: Str, order: DateOrder?) -> Text {
  var found = ""
  each_row(Layout { file: "a.csv", required: ["date"], optional: [] }, "date\n{cell}", row => {
    found = "{row.date("date", order)}"
  }) catch e {
    return e.messages.join("\n")
  }

  found
}

test "a spreadsheet's date is read in the order that's given" {
  (cell, month_first, day_first) = each(
    ("3/4/2027", "2027-03-04", "2027-04-03"),
    (" 03.04.27 ", "2027-03-04", "2027-04-03"),
    ("1/12/00", "2000-01-12", "2000-12-01"),
    ("12.1.99", "2099-12-01", "2099-01-12"),
    ("1/2/1999", "1999-01-02", "1999-02-01"),
    ("2027-03-04", "2027-03-04", "2027-03-04"),
  )

  expect read_date(cell, :mdy) == month_first and read_date(cell, :dmy) == day_first
}

test "a date that doesn't exist is refused, even if it would in the other order" {
  expect read_date("2/29/28", :mdy) == "2028-02-29"
  for cell in ["21/3/2027", "2/29/27", "4/31/2027", "0/1/2027", "1/0/2027"] {
    expect read_date(cell, :mdy)
      == "a.csv, row 2: \"date\" should be a date such as 2027-03-21 or 3/21/2027, and not \"{cell}\""
  }

  expect read_date("3/21/2027", :dmy)
    == `a.csv, row 2: "date" should be a date such as 2027-03-21 or 21/3/2027, and not "3/21/2027"`
}

test "a date in any other form is refused" {
  cell = each(
    "3/4",
    "3/4/",
    "/4/27",
    "3/4/7",
    "3/4/027",
    "3/4/20270",
    "003/4/27",
    "3/004/27",
    "3/4.27",
    "3.4.27.",
    "3-4-2027",
    "2027/3/4",
    "+3/4/27",
    "3/4/-7",
    "3/ 4/27",
    "3/4/27 0:00",
    "٣/٤/27",
  )
  expect read_date(cell, each(none, DateOrder.mdy, DateOrder.dmy))
    .contains("should be a date such as")
}

test "whatever can't be seen is blank: in a cell, a list, a spare column or a whole row" {
  for code in 0x20..0xe1000 {
    c = Char.of(u32(code)) else continue
    if not (c.is_space() or unicode.is_default_ignorable(c)) or is_unprintable(c) { continue }
    expect read("text,tags,size,\na,x;{c}; {c}{c},{c},{c}\n{c},{c},{c},{c}") == ["a|x"]
    expect read("text,tags\n{c} {c},x") == [`a.csv, row 2: "text" is blank`]
  }
}

test "a missing or misspelled column is refused" {
  expect read("") == [`a.csv: the column "text" is missing`]
  expect read("text,tag\n")
    == [`a.csv: the column "tag" isn't one of text, tags, size, date, notes`]
}

test "a text isn't cut short at a stray comma or quote" {
  expect read("tags,text\nx,one, two\n")
    == ["a.csv, line 2: a row has a different number of cells than the header"]
  expect read("tags,text\nx,\"one\n") == ["a.csv, line 2: a quote isn't closed"]
}

test "every control character is refused, but for a tab and a line break" {
  for code in 0..=0xa0 {
    c = Char(u8(code))
    is_control = unicode.category(c) == :control and c != '\t' and c != '\n'
    expect read("text\n\"a{c}{c}b\"")[0].ends_with("can't be printed") == is_control
  }
}

// The proof that a page reads back as it was supplied relies on this.
test "a NUL is refused" {
  expect read("text\na\u{0}b")
    == [`a.csv, row 2: "text" has the character U+0000, which can't be printed`]
}

test "a line break that a browser wouldn't show is refused" {
  expect read("text\n\"a\rb\"")
    == [`a.csv, row 2: "text" has the character U+000D, which can't be printed`]
}
