// The year's plan as it's shown in the terminal.
import unicode
import ./changes
import ./communities { Community }
import ./feasts { KeptRow }
import ./programs { Program }
import ./warnings { minutes_and_seconds }

const no_reader = "(no reader)"

pub fn year_text(community: Community, year: [Program], is_keeping: Bool) -> Text {
  var text = ""
  for feast in community.feasts {
    if community.was_held(feast) {
      text.add("{feast.date}  {one_line(feast.name)}  already held, according to heard.csv\n\n")
    }
  }

  for program in year { text.add("{program_text(program)}\n") }
  general = warnings.for_year(community, year)
  for warning in general { text.add("! {one_line(warning)}\n") }
  count = general.size + year.sum(program => warnings.for_program(program).size)
  programs = year.size.with_noun("program", "programs")
  text.add("{programs}, {count.with_noun("warning", "warnings")}.\n")
  if is_keeping { text.add("Changed: {changed_dates(year)}.\n") }
  text
}

fn changed_dates(year: [Program]) -> Text {
  changed = year.filter(program => changes.of(program) is not none)
  if changed.is_empty() { return "none" }
  changed.map(program => "{program.feast.date}").join(", ")
}

fn program_text(program: Program) -> Text {
  feast = program.feast
  var rows = List<List<Text>>()
  for at, reading in program.readings {
    rows.push([
      "  {at + 1}.",
      one_line(reading.passage.id),
      minutes_and_seconds(reading.version.seconds),
      one_line(reading.version.language),
      one_line(reading.reader?.name else no_reader),
      mark(program, at),
    ])
  }

  length = "{minutes_and_seconds(program.seconds)} of {feast.minutes}:00"
  change = changes.of(program)
  var text = "{feast.date}  {one_line(feast.name)}  {length}"
  if not feast.kept.is_empty() {
    text.add(if change is none { "  unchanged" } else { "  changed" })
  }

  text.add("\n")
  text.add(unicode.format_table(rows, [:right, :left, :right, :left, :left, :left]))
  if change is some(found) {
    for row in found.was { text.add("  Was: {row_text(row)}\n") }
    for row in found.now { text.add("  Now: {row_text(row)}\n") }
  }

  for warning in warnings.for_program(program) { text.add("  ! {one_line(warning)}\n") }
  text
}

fn mark(program: Program, at: Size) -> Str {
  if at < program.feast.picks.size { return "host's pick" }
  if at < program.added_end() { "" } else { "closing" }
}

fn row_text(row: KeptRow) -> Text {
  one_line("{row.id}, {row.language}, {row.reader else no_reader}")
}

// A cell may have line breaks. Other control characters were refused when it was read.
fn one_line(text: Str) -> Text { unicode.words(text).join(" ") }
