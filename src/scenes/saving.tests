// What --out writes, and what it never replaces.
import server/scenarios {
  CommandResult, check_all_or_nothing, check_concurrent, main_host, read_file, run_command,
  write_file,
}
import ../awkward { Wording, csv_cell }
import ../browser
import ../main { with_community }
import ./folders { Folder, feast, passage, reading, saved, small_community }

test "--out writes each Feast's pages, the plan and the schedule" with scenarios {
  with_community(small_community(), () => {
    run = run_command("c --out o")
    expect run == run_command("c") and read_file("o/plan.txt") == run.stdout
    expect read_file("o/schedule.csv")
      == "\u{feff}date,passage,language,reader\r\n2027-03-21,well,English,Ben\r\n2027-03-21,lamp,Español,Ana\r\n"
    for kind in ["program", "cards", "translations"] {
      page = saved("2027-03-21-{kind}.html")
      expect page.contains("<body class=\"{kind}\">")
        and page.contains("La lámpara está encendida.")
    }
  })
}

test "what's in passages.csv is what's in the saved pages" (
  english: (Wording, Wording),
  spanish: (Wording, Wording),
) with scenarios {
  texts = [english.0.written("a"), spanish.0.written("b")]
  sources = [english.1.written("c"), spanish.1.written("d")]
  languages = ["English", "Español"]
  community = Folder {
    ..small_community(),
    passages: List.filled_by(2, at => {
      passage(
        "well",
        language: languages[at],
        text: csv_cell(texts[at]),
        source: csv_cell(sources[at]),
      )
    }),
    picks: [reading("2027-03-21", "well", "English")],
  }

  with_community(community, () => {
    expect run_command("c --out o").exit_code == 0
    for (kind, count) in [("program", 1), ("cards", 1), ("translations", 2)] {
      page = browser.open(saved("2027-03-21-{kind}.html"))
      expect page.texts("blockquote") == texts[..count]
      expect page.texts("blockquote + cite") == sources[..count]
    }
  })
}

test "a file that a person added or changed is never replaced" with scenarios {
  name =
    each("printed.pdf", "2027-03-21-program.html", "drafts/a.txt", "notes.txt", ".DS_Store/a.txt")
  with_community(small_community(), () => {
    expect run_command("c --out o").exit_code == 0
    write_file("o/{name}", "mine")
    expect run_command("c --out o") == CommandResult {
      exit_code: 3,
      stderr: "feast-programs: nothing was written, since \"{name.cut('/').0}\" in o would be lost. Move it away, or choose another folder\n",
    }

    expect read_file("o/{name}") == "mine"
  })
}

test "the community's own folder is never replaced, but a file manager's litter is" with scenarios {
  with_community(small_community(), () => {
    expect run_command("c --out c").exit_code == 3 and read_file("c/picks.csv") is not none
    write_file("o/.DS_Store", "view")
    expect run_command("c --out o").exit_code == 0
  })
}

test "naming the community's folder for the output changes no file" with scenarios {
  community = Folder {
    passages: [
      passage("amen", 50, "English", "Keep us in peace."),
      passage("amen", 50, "Español", "Guárdanos en paz."),
      passage("dawn", 50, "English", "The birds begin while it is dark."),
      passage("seed", 50, "English", "A seed waits in the ground."),
    ],
    feasts: [feast("2027-03-21", "Bahá", 1)],
  }

  with_community(community, () => {
    before = main_host().edit_disk((edit disk) => disk.files)
    expect run_command("c --out c") == CommandResult {
      exit_code: 3,
      stderr: "feast-programs: nothing was written, since \"feasts.csv\" in c would be lost. Move it away, or choose another folder\n",
    }

    expect before.size == 5 and main_host().edit_disk((edit disk) => disk.files) == before
  })
}

test "a file that's named as the output folder is left alone" with scenarios {
  with_community(small_community(), () => {
    write_file("o", "mine")
    expect run_command("c --out o").exit_code == 3 and read_file("o") == "mine"
  })
}

test "a person's copy of a page, under another name, is never replaced" with scenarios {
  with_community(small_community(), () => {
    expect run_command("c --out o").exit_code == 0
    page = saved("2027-03-21-cards.html")
    write_file("o/keep.html", page)
    expect run_command("c --out o").exit_code == 3 and read_file("o/keep.html") == page
  })
}

test "whatever fails, the folder has the old plan or the new one" with scenarios {
  with_community(small_community(), () => {
    expect run_command("c --out o --pace 1").exit_code == 0
    check_all_or_nothing("c --out o")
  })
}

test "two runs at once act as if one ran after the other" with scenarios {
  with_community(
    small_community(),
    () => check_concurrent("c --out o", "c --out o --pace 1", busy: ["busy"]),
  )
}
