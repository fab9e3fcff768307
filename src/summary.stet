// The year's plan as it's shown in the terminal.
import unicode
import ./planner { Community }
import ./programs { Program }
import ./warnings { minutes_and_seconds }

pub fn year_text(community: Community, year: [Program]) -> Text {
  var text = ""
  for feast in community.feasts {
    if community.was_held(feast) {
      text.add("{feast.date}  {one_line(feast.name)}  already held, according to heard.csv\n\n")
    }
  }

  for program in year { text.add("{program_text(program)}\n") }
  general = warnings.for_year(community, year)
  for warning in general { text.add("! {one_line(warning)}\n") }
  count = general.size + year.sum(program => warnings.for_program(program).size)
  "{text}{year.size.with_noun("program", "programs")}, {count.with_noun("warning", "warnings")}.\n"
}

fn program_text(program: Program) -> Text {
  feast = program.feast
  var rows = List<List<Text>>()
  for at, reading in program.readings {
    rows.push([
      "  {at + 1}.",
      one_line(reading.passage.id),
      minutes_and_seconds(reading.version.seconds),
      one_line(reading.version.language),
      one_line(reading.reader?.name else "(no reader)"),
      if at < feast.picks.size { "host's pick" } else { "" },
    ])
  }

  length = "{minutes_and_seconds(program.seconds)} of {feast.minutes}:00"
  var text = "{feast.date}  {one_line(feast.name)}  {length}\n"
  text.add(unicode.format_table(rows, [:right, :left, :right, :left, :left, :left]))
  for warning in warnings.for_program(program) { text.add("  ! {one_line(warning)}\n") }
  text
}

// A cell may have line breaks. Other control characters were refused when it was read.
fn one_line(text: Str) -> Text { unicode.words(text).join(" ") }
