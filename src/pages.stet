// The pages to print for a Feast, as HTML that needs no other file.
import markup
import zone
import ./feasts { Feast }
import ./passages { Version }
import ./printing { has_one_each, has_translations, joined, prints, quoted }
import ./programs { Program, Reading }

const style: Html = embed "style.html"

pub spec fn read_aloud(program: Program) -> [Version] {
  program.readings.map(reading => reading.version)
}

// What everyone at the Feast is handed.
pub fn program_page(program: Program) -> Html {
  claim prints(result.text().bytes, read_aloud(program))

  var sections = List<Html>()
  for at, reading in program.readings {
    invariant has_one_each(sections, read_aloud(program)[..at])

    sections.push("<section>{heading(at, reading)}{quotation(reading.version)}</section>\n")
  }

  document("{opening("program", program.feast)}{masthead(program.feast)}", sections)
}

// Each reading starts a page of its own, in large print.
pub fn cards_page(program: Program) -> Html {
  claim prints(result.text().bytes, read_aloud(program))

  var cards = List<Html>()
  for at, reading in program.readings {
    invariant has_one_each(cards, read_aloud(program)[..at])

    cue: Html = if at == 0 {
      "You begin."
    } else {
      "You follow {reader_name(program.readings[at - 1])}."
    }

    cards.push("""
      <section><header>
      <h2>{reader_name(reading)}</h2>
      <p>Reading {at + 1} of {program.readings.size}. {cue}</p>
      <p><bdi>{program.feast.name}</bdi> · {long_date(program.feast)}</p>
      </header>{quotation(reading.version)}</section>

      """)
  }

  document(opening("cards", program.feast), cards)
}

// Sets each reading's translations side by side, with a column for each of the Feast's languages.
pub fn translations_page(program: Program) -> Html {
  claim prints(result.text().bytes, read_aloud(program))
  claim every reading in program.readings {
    has_translations(result.text().bytes, reading.passage, program.feast.languages)
  }

  var sections = List<Html>()
  for at, reading in program.readings {
    invariant has_one_each(sections, read_aloud(program)[..at])

    sections.push(side_by_side(at, reading, program.feast))
  }

  page = document("{opening("translations", program.feast)}{masthead(program.feast)}", sections)
  prove every i in 0..sections.size {
    has_translations(page.text().bytes, program.readings[i].passage, program.feast.languages)
  } by {
    printing.translations_within(
      page.text().bytes,
      sections,
      i,
      program.readings[i].passage,
      program.feast.languages,
    )
  }

  page
}

fn side_by_side(at: Size, reading: Reading, feast: Feast) -> Html {
  claim result.text().bytes.contains(quoted(reading.version))
  claim has_translations(result.text().bytes, reading.passage, feast.languages)

  var languages = copy feast.languages
  languages.push_unique(reading.version.language)
  columns = languages.map(language => column(reading, language))
  section = row(heading(at, reading), columns)
  prove every i in 0..languages.size {
    has_translations(section.text().bytes, reading.passage, [languages[i]])
  } by {
    printing.translations_within(section.text().bytes, columns, i, reading.passage, [languages[i]])
  }

  section
}

fn row(top: Html, columns: [Html]) -> Html {
  claim result.text().bytes.contains(joined(columns))

  "<section>{top}<div class='columns'>\n{columns}</div></section>\n"
}

fn column(reading: Reading, language: Str) -> Html {
  claim every version in reading.passage.versions {
    if version.language == language { result.text().bytes.contains(quoted(version)) }
  }

  mark = if language == reading.version.language { " · read aloud" } else { "" }
  body: Html = if reading.passage.version_in(language) is some(version) {
    quotation(version)
  } else {
    "<p class='missing'>No translation was supplied.</p>"
  }

  "<div><h3><bdi>{language}</bdi>{mark}</h3>{body}</div>\n"
}

// Every page prints a passage through here, so none appears without its source.
fn quotation(version: Version) -> Html {
  claim result.text().bytes == quoted(version)

  "<blockquote dir='auto'>{version.text}</blockquote><cite dir='auto'>{version.source}</cite>"
}

fn heading(at: Size, reading: Reading) -> Html { "<h2>{at + 1}. {reader_name(reading)}</h2>" }

fn reader_name(reading: Reading) -> Html {
  reader = reading.reader else return "(reader to be arranged)"
  "<bdi>{reader.name}</bdi>"
}

fn masthead(feast: Feast) -> Html {
  var lines: List<Html> = ["<p>{long_date(feast)}</p>"]
  if not feast.themes.is_empty() { lines.push("<p dir='auto'>{feast.themes.join(" · ")}</p>") }
  if feast.host is some(host) { lines.push("<p>Hosted by <bdi>{host}</bdi></p>") }
  "<header><h1 dir='auto'>{feast.name}</h1>{lines}</header>\n"
}

fn long_date(feast: Feast) -> Text { zone.format("%-d %B %Y", feast.date.start_of_day()) }

fn opening(kind: Str, feast: Feast) -> Html {
  """
    <!doctype html>
    <html><head><meta charset="utf-8">
    <meta name="viewport" content="width=device-width, initial-scale=1">
    <title>{feast.name}, {long_date(feast)}: {kind}</title>
    {style}</head>
    <body class="{kind}">

    """
}

fn document(top: Html, sections: [Html]) -> Html {
  claim result.text().bytes.contains(joined(sections))

  claim every versions: List<Version> {
    if has_one_each(sections, versions) { prints(result.text().bytes, versions) }
  } by {
    printing.prints_joined(sections, versions)
    printing.prints_within(result.text().bytes, joined(sections), versions)
  }

  "{top}{sections}</body></html>\n"
}
