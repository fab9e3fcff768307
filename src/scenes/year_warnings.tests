// The warnings at the end of the plan, which are about the year as a whole.
import server/scenarios { CommandResult, run_command }
import ../main { with_community }
import ./folders { Folder, Small, feast, passage, reader, reading, scheduled_rows, small_community }

test "the year's warnings come in a fixed order, and all count" with scenarios {
  community = Folder {
    ..small_community(),
    readers: [reader("Ana"), reader("Ben", "Français")],
    feasts: [feast("2027-03-02", "A", 1, themes: "hope"), feast("2027-03-21", "B", 1)],
    picks: [reading("2027-03-02", "lamp")],
    heard: [reading("2027-03-02", "wall")],
  }

  with_community(community, () => {
    expect run_command("c --pause 28").stdout.ends_with("""
      ! heard.csv names "wall", which isn't in passages.csv.
      ! Ben has no reading at any Feast.
      ! "lamp" was picked for 2027-03-02, but heard.csv doesn't list it on that date.
      ! No Feast has these themes from passages.csv: "joy".
      1 program, 4 warnings.

      """)
  })
}

test "a reader who's on no list, or only on a held Feast's, is pointed out too" with scenarios {
  community = Folder {
    passages: [
      passage("a", 45, text: "Bake two loaves."),
      passage("b", 45, text: "The well gives to all."),
    ],
    readers: [
      reader("Ana"),
      reader("Ben"),
      reader("Cal", max_words: "1"),
      reader("Dee"),
      reader("Eli"),
    ],
    feasts: [
      feast("2027-03-21", "Bahá", 1, readers: "Dee;Eli"),
      feast("2027-04-09", "Jalál", 1, readers: "Ana;Cal"),
    ],
    heard: [reading("2027-03-21", "a", "English", "Dee")],
  }

  with_community(community, () => {
    expect run_command("c") == CommandResult {
      stdout: """
        2027-03-21  Bahá  already held, according to heard.csv

        2027-04-09  Jalál  0:55 of 1:00
          1.  b  0:55  English  Ana

        ! Ben has no reading at any Feast.
        ! Cal has no reading at any Feast.
        ! Eli has no reading at any Feast.
        1 program, 3 warnings.

        """,
    }
  })
}

// Each hearing is a date and a reader. The last two dates are those of other gatherings.
test "each reader is in the schedule, or read at a held Feast, or is pointed out in the sheet's order" (
  lists: [List<Small>; 2],
  heard: [(Small, Small)?; 3],
) with scenarios {
  names = ["Dee", "Ana", "Cal", "Ben"]
  dates = ["2027-03-21", "2027-04-09", "2027-03-02", "2027-03-20"]
  hearings = heard.filter_map(hearing => hearing)
  community = Folder {
    passages: [passage("a", 50)],
    readers: names.map(name => reader(name)) + [reader("DEE", "Español")],
    feasts: List.filled_by(2, at => {
      feast(dates[at], "Feast", 1, readers: lists[at].map(number => names[number]).join(";"))
    }),
    heard: hearings.map(((day, number)) => reading(dates[day], "a", "English", names[number])),
  }

  with_community(community, () => {
    run = run_command("c --out o")
    scheduled = scheduled_rows()
    var expected = List<Text>()
    for at, name in names {
      has_read = hearings.has((0, at)) or hearings.has((1, at))
      if scheduled.is_empty() or has_read or scheduled.any(row => row.ends_with(name)) { continue }
      expected.push("! {name} has no reading at any Feast.")
    }

    expect run.stdout.lines().filter(line => line.contains("has no reading")).join("\n")
      == expected.join("\n")
  })
}

test "a held Feast's picks that weren't heard that day are pointed out" with scenarios {
  community = Folder {
    passages: ["dawn", "lamp", "song"].map(id => passage(id, 50)),
    feasts: [feast("2027-03-21", "Bahá", 2)],
    picks: ["lamp", "song", "dawn"].map(id => reading("2027-03-21", id)),
    heard: [reading("2027-03-21", "song"), reading("2027-03-02", "lamp")],
  }

  with_community(community, () => {
    expect run_command("c") == CommandResult {
      stdout: """
        2027-03-21  Bahá  already held, according to heard.csv

        ! "lamp" was picked for 2027-03-21, but heard.csv doesn't list it on that date.
        ! "dawn" was picked for 2027-03-21, but heard.csv doesn't list it on that date.
        0 programs, 2 warnings.

        """,
    }
  })
}

// Each pair is one of the Feasts and one of the passages.
test "every pick is in a program, or was heard that day, or is named in a warning" (
  picks: List<(Small, Small)>,
  heard: List<(Small, Small)>,
) with scenarios {
  dates = ["2027-04-28", "2027-03-21", "2027-05-17", "2027-04-09"]
  picked = Set.of(picks).keys()
  community = Folder {
    passages: List.filled_by(4, at => passage("p{at}", 20)),
    feasts: dates.map(date => feast(date, "Feast", 1)),
    picks: picked.map(((day, number)) => reading(dates[day], "p{number}")),
    heard: heard.map(((day, number)) => reading(dates[day], "P{number}")),
  }

  with_community(community, () => {
    run = run_command("c --out o")
    scheduled = scheduled_rows()
    var expected = List<Text>()
    for (day, number) in picked.sorted_by(((day, _)) => dates[day]) {
      date = dates[day]
      if scheduled.has("{date},p{number},English,Ana") or heard.has((day, number)) { continue }
      expected.push(
        "! \"p{number}\" was picked for {date}, but heard.csv doesn't list it on that date."
      )
    }

    expect run.stdout.lines().filter(line => line.contains("was picked")).join("\n")
      == expected.join("\n")
  })
}

test "themes that no Feast has are pointed out" with scenarios {
  community = Folder {
    passages: [
      passage("dawn", 50, themes: "Joy"),
      passage("lamp", 50, themes: "jyo"),
      passage("song", 50, themes: `"joy, hope"`),
      passage("well", 50, themes: "unity; JYO"),
    ],
    feasts: [
      feast("2027-03-02", "‘Alá’", 1, themes: "unity"),
      feast("2027-03-21", "Bahá", 1, themes: "joy"),
    ],
    heard: [reading("2027-03-02", "well")],
  }

  with_community(community, () => {
    expect run_command("c") == CommandResult {
      stdout: """
        2027-03-02  ‘Alá’  already held, according to heard.csv

        2027-03-21  Bahá  1:00 of 1:00
          1.  dawn  1:00  English  Ana

        ! No Feast has these themes from passages.csv: "jyo", "joy, hope".
        1 program, 1 warning.

        """,
    }
  })
}

// A theme is a number, and whether it's typed in capitals.
fn themes_cell(themes: [(Small, Bool)]) -> Text {
  themes.map(((number, is_upper)) => if is_upper { "T{number}" } else { "t{number}" }).join(";")
}

// The rows of one passage may be far apart. The first Feast has been held.
test "each theme in passages.csv is some Feast's, or is listed once where it first appears" (
  rows: [(Small, List<(Small, Bool)>); 4],
  asked: [(Small, Bool)?; 2],
) with scenarios {
  passages = List.filled_by(4, at => {
    (number, themes) = rows[at]
    cell = themes_cell(themes.last_items(2))
    passage("p{number}", language: "language {at}", text: "Text {at}", themes: cell)
  })

  wanted = asked.filter_map(theme => theme)
  var seen = wanted.map(((number, _)) => number), listed = List<Text>()
  for (_, themes) in rows {
    for theme in themes.last_items(2) {
      if not seen.has(theme.0) { listed.push("\"{themes_cell([theme])}\"") }
      seen.push(theme.0)
    }
  }

  cells = asked.map(theme => theme.map(it => themes_cell([it])) else "")
  community = Folder {
    ..small_community(),
    passages,
    feasts: [
      feast("2027-03-02", "A", 1, themes: cells[0]),
      feast("2027-03-21", "B", 1, themes: cells[1]),
    ],
    picks: [],
  }

  with_community(community, () => {
    run = run_command("c")
    expect run.exit_code == 0
    expect run.stdout.lines().filter(line => line.contains("No Feast has")).join("\n")
      == if wanted.is_empty() or listed.is_empty() {
        ""
      } else {
        "! No Feast has these themes from passages.csv: {listed.join(", ")}."
      }
  })
}
