import ./awkward { csv_cell }
import ./communities { Community, Hearing }
import ./feasts { KeptRow, Pick }
import ./loading { KeptSheet, Sheets, mistakes, read_community }
import ./passages { Pace }
import ./planner
import ./samples { day }
import ./spelling { name_key }

// A spreadsheet could run some of these, and others look as if they'd been marked to prevent that.
fn names_with_signs() -> List<Text> {
  ["x", "x 1", "=x", "-1", "x,=y", "x,'=y"].flat_map(
    name => ["", "'", "''", "’"].map(start => "{start}{name}")
  )
}

// Returns the cell that schedule.csv has for the name, without its quotes.
fn in_schedule(name: Str) -> Text {
  pick = Pick { passage: samples.passage(name, [("en", 1)]) }
  year = planner.plan_year(Community { passages: [], feasts: [samples.feast([pick])], heard: [] })
  csv.rows(text(year), ',')[1][1]
}

// There are two Feasts, and each names its own id, language and reader wherever it can.
fn sheets_naming(ids: [Text], languages: [Text], readers: [Text], is_pasted: Bool) -> Sheets {
  var texts = Sheets {
    passages: "id,language,source,text",
    readers: "name,languages,max_words",
    feasts: "date,name,minutes,languages,readers,closing",
    picks: "date,passage,language,reader",
    heard: "date,passage,language,reader",
  }

  for at in 0..2 {
    own = [ids[at], languages[at], readers[at]].map(name => csv_cell(name))
    cells = [ids[at], languages[at], readers[at]].map(
      name => csv_cell(if is_pasted { in_schedule(name) } else { name })
    )
    for language in languages {
      texts.passages += "\n{own[0]},{csv_cell(language)},Book,Text {at}"
    }

    texts.readers += "\n{own[2]},{own[1]},any"
    texts.feasts += "\n{day(at)},Feast,1,{own[1]},{own[2]},{cells[0]}"
    texts.picks += "\n{day(at)},{cells.join(",")}"
    texts.heard += "\n{day(at - 19)},{cells.join(",")}"
  }

  Sheets { ..texts, kept: KeptSheet { file: "old.csv", text: texts.picks } }
}

type NameKind = id | language | reader

test "a name means itself in every sheet, typed or pasted from the schedule, or both are refused" {
  kind = each(NameKind.all)
  is_pasted = each(false, true)
  for one in names_with_signs() {
    for other in names_with_signs() {
      if name_key(one) == name_key(other) { continue }
      pair: List<Text> = [one, other]
      plain: List<Text> = ["a", "b"]
      ids = if kind == :id { pair } else { plain }
      languages = if kind == :language { pair } else { plain }
      readers = if kind == :reader { pair } else { plain }
      texts = sheets_naming(ids, languages, readers, is_pasted)
      if name_key(in_schedule(one)) == name_key(other)
          or name_key(in_schedule(other)) == name_key(one) {
        found = mistakes(texts)
        expect found.size == 1
          and found[0].contains("\"{one}\"")
          and found[0].contains("\"{other}\"")
        continue
      }

      community = read_community(texts, Pace {})
      for at, feast in community.feasts {
        (id, language, reader) = (ids[at], languages[at], readers[at])
        expect feast.closing == Pick { passage: community.passages[at], language, reader }
        expect feast.kept == [KeptRow { id, language, reader }]
        expect community.heard[at] == Hearing { date: day(at - 19), id, reader }
      }
    }
  }
}
