// Keeping an earlier schedule, with --keep.
import server/scenarios { CommandResult, check_all_or_nothing, read_file, run_command, write_file }
import ../awkward { Wording, csv_cell }
import ../main { with_community }
import ./folders { Folder, feast, pages_and_schedule, passage, reader, reading, small_community }

test "a reader who's away changes one reading, and the new schedule can be kept in turn"
    with scenarios {
  community = Folder {
    passages: ["dawn", "lamp", "song", "well", "seed"].map(id => passage(id, 50)),
    readers: ["Ana", "Ben", "Cai", "Dee"].map(name => reader(name)),
    feasts: [
      feast("2027-03-21", "Bahá", 3, readers: "Ben; Cai; Dee"),
      feast("2027-04-09", "Jalál", 2),
    ],
    kept: [
      reading("2027-03-21", "dawn", "English", "Ana"),
      reading("2027-03-21", "lamp", "English", "Ben"),
      reading("2027-03-21", "song", "English", "Cai"),
      reading("2027-04-09", "seed", "English", "Dee"),
      reading("2027-04-09", "well", "English", "Ben"),
    ],
  }

  with_community(community, () => {
    expect run_command("c --keep kept.csv --out o") == CommandResult {
      stdout: """
        2027-03-21  Bahá  3:00 of 3:00  changed
          1.  dawn  1:00  English  Dee
          2.  lamp  1:00  English  Ben
          3.  song  1:00  English  Cai
          Was: dawn, English, Ana
          Now: dawn, English, Dee

        2027-04-09  Jalál  2:00 of 2:00  unchanged
          1.  seed  1:00  English  Dee
          2.  well  1:00  English  Ben

        ! Ana has no reading at any Feast.
        2 programs, 1 warning.
        Changed: 2027-03-21.

        """,
    }

    expect run_command("c --keep o/schedule.csv --out o") == CommandResult {
      stdout: """
        2027-03-21  Bahá  3:00 of 3:00  unchanged
          1.  dawn  1:00  English  Dee
          2.  lamp  1:00  English  Ben
          3.  song  1:00  English  Cai

        2027-04-09  Jalál  2:00 of 2:00  unchanged
          1.  seed  1:00  English  Dee
          2.  well  1:00  English  Ben

        ! Ana has no reading at any Feast.
        2 programs, 1 warning.
        Changed: none.

        """,
    }
  })
}

test "new picks go first, and push out the last row" with scenarios {
  community = Folder {
    passages: ["dawn", "lamp", "song", "well"].map(id => passage(id, 50)),
    readers: ["Ana", "Ben", "Cai"].map(name => reader(name)),
    feasts: [feast("2027-03-21", "Bahá", 3), feast("2027-04-09", "Jalál", 2)],
    picks: [
      reading("2027-03-21", "dawn"),
      reading("2027-03-21", "well", name: "Ana"),
      reading("2027-04-09", "lamp"),
    ],
    kept: [
      reading("2027-03-21", "dawn", "English", "Cai"),
      reading("2027-03-21", "lamp", "English", "Ben"),
      reading("2027-03-21", "song", "English", "Ana"),
      reading("2027-04-09", "song", "English", "Ben"),
      reading("2027-04-09", "lamp", "English", "Cai"),
    ],
  }

  with_community(community, () => {
    expect run_command("c --keep kept.csv") == CommandResult {
      stdout: """
        2027-03-21  Bahá  3:00 of 3:00  changed
          1.  dawn  1:00  English  Cai  host's pick
          2.  well  1:00  English  Ana  host's pick
          3.  lamp  1:00  English  Ben
          Was: song, English, Ana
          Now: well, English, Ana

        2027-04-09  Jalál  2:00 of 2:00  changed
          1.  lamp  1:00  English  Cai  host's pick
          2.  song  1:00  English  Ben

        2 programs, 0 warnings.
        Changed: 2027-03-21, 2027-04-09.

        """,
    }
  })
}

test "a row changes its language or is dropped if nobody can read it as it was" with scenarios {
  community = Folder {
    passages: [
      passage("dawn", 50),
      passage("dawn", 50, "Español", "Palabras de dawn."),
      passage("lamp", 40),
      passage("lamp", 50, "Español", "Palabras de lamp que son muchas."),
      passage("song", 50, "Español", "Palabras de song que son muchas."),
      passage("well", 80),
      passage("well", 80, "Español", "Palabras de well."),
    ],
    readers: [reader("Ana"), reader("Ben"), reader("Luz", "Español", "3")],
    feasts: [feast("2027-03-21", "Bahá", 4, "English; Español")],
    kept: [
      reading("2027-03-21", "gone", "English", "Ana"),
      reading("2027-03-21", "lamp", "Español", "Rosa"),
      reading("2027-03-21", "song", "Español", "Luz"),
      reading("2027-03-21", "dawn", "Español", "Rosa"),
    ],
  }

  with_community(community, () => {
    expect run_command("c --keep kept.csv") == CommandResult {
      stdout: """
        2027-03-21  Bahá  3:20 of 4:00  changed
          1.  lamp  0:50  English  Ana
          2.  dawn  1:00  Español  Luz
          3.  well  1:30  English  Ben
          Was: gone, English, Ana
          Was: lamp, Español, Rosa
          Was: song, Español, Luz
          Was: dawn, Español, Rosa
          Now: lamp, English, Ana
          Now: dawn, Español, Luz
          Now: well, English, Ben

        1 program, 0 warnings.
        Changed: 2027-03-21.

        """,
    }
  })
}

test "a held Feast's rows are ignored, and a later Feast's count as hearings" with scenarios {
  community = Folder {
    passages: [
      passage("rain", 50),
      passage("dawn", 50),
      passage("long", 170),
      passage("tiny", 10),
      passage("wisp", 10),
    ],
    feasts: [
      feast("2027-03-02", "‘Alá’", 1),
      feast("2027-03-21", "Bahá", 1),
      feast("2027-04-09", "Jalál", 5),
    ],
    heard: [reading("2027-03-02", "tiny", "", "")],
    kept: [
      reading("2027-03-02", "dawn", "English", "Ana"),
      reading("2027-04-09", "long", "English", "Ana"),
      reading("2027-04-09", "rain", "English", "Ana"),
      reading("2027-04-09", "tiny", "English", "Ana"),
    ],
  }

  with_community(community, () => {
    expect run_command("c --keep kept.csv") == CommandResult {
      stdout: """
        2027-03-02  ‘Alá’  already held, according to heard.csv

        2027-03-21  Bahá  1:00 of 1:00
          1.  dawn  1:00  English  Ana

        2027-04-09  Jalál  4:20 of 5:00  unchanged
          1.  long  3:00  English  Ana
          2.  rain  1:00  English  Ana
          3.  tiny  0:20  English  Ana

        2 programs, 0 warnings.
        Changed: none.

        """,
    }
  })
}

test "a row for another theme is dropped, and --dates applies to the rows" with scenarios {
  community = Folder {
    passages: [
      passage("dawn", 50),
      passage("lamp", 50),
      passage("song", 50),
      passage("well", 20, themes: "unity"),
      passage("seed", 20, themes: "joy"),
      passage("rain", 50, themes: "joy"),
    ],
    readers: ["Ana", "Ben", "Cai"].map(name => reader(name)),
    feasts: [
      feast("2027-03-21", "Bahá", 2, themes: "joy", readers: "Ben; Cai"),
      feast("2027-04-09", "Jalál", 1, themes: "unity", readers: "Ana"),
    ],
    picks: [reading("2027-03-21", "dawn", name: "Cai")],
    kept: [
      reading("21/3/2027", "dawn", "English"),
      reading("21/3/2027", "well", "English", "Ben"),
      reading("21/3/2027", "lamp", "English", "Ana"),
      reading("21/3/2027", "song", "English", "Ben"),
    ],
  }

  with_community(community, () => {
    expect run_command("c --keep kept.csv --dates dmy") == CommandResult {
      stdout: """
        2027-03-21  Bahá  2:00 of 2:00  changed
          1.  dawn  1:00  English  Cai  host's pick
          2.  song  1:00  English  Ben
          Was: dawn, English, (no reader)
          Was: well, English, Ben
          Was: lamp, English, Ana
          Now: dawn, English, Cai
          ! Nothing is on the theme "joy".

        2027-04-09  Jalál  0:30 of 1:00
          1.  well  0:30  English  Ana
          ! It's 0:30 short, as no other suitable passage fits.

        2 programs, 2 warnings.
        Changed: 2027-03-21.

        """,
    }
  })
}

test "with --keep, the plan ends with what has changed, even if the file has no rows"
    with scenarios {
  community = Folder { ..small_community(), kept: [] }

  with_community(community, () => {
    expect run_command("c --keep kept.csv")
      == CommandResult { stdout: "{run_command("c").stdout}Changed: none.\n" }
  })
}

// The names are two ids, a language and a reader. The second passage is picked, and is too long for
// the only reader.
fn community_naming(names: [Text]) -> Folder {
  [first, second, language, name] = names.map(it => csv_cell(it)) else panic("there are four names")
  Folder {
    passages: [passage(first, 20, language, "One."), passage(second, 20, language, "Two words.")],
    readers: [reader(name, language, "1")],
    feasts: [feast("2027-03-21", "Bahá", 1, language), feast("2027-04-09", "Jalál", 1, language)],
    picks: [reading("2027-03-21", second)],
  }
}

fn expect_the_same_pages_when_kept() {
  before = run_command("c --out o").stdout
  written_before = pages_and_schedule()
  after = run_command("c --keep o/schedule.csv --out o").stdout
  expect after.count(":00  unchanged\n") == 2
  expect after.replace("  unchanged", "") == "{before}Changed: none.\n"
  expect pages_and_schedule() == written_before and read_file("o/plan.txt") == after
}

test "keeping a run's own schedule gives the same pages, whatever is in the names" (
  wordings: [Wording; 4],
) with scenarios {
  var names = List.filled_by(4, at => wordings[at].written("n{at}"))
  names[2] = names[2].replace(";", "")  // That would make it a list of two languages.
  with_community(community_naming(names), expect_the_same_pages_when_kept)
}

test "names that look like a spreadsheet's marks and formulas are kept" with scenarios {
  picked = each("'n1", " 'n1")
  with_community(community_naming(["=n0", picked, "'=n2", "'n3"]), expect_the_same_pages_when_kept)
}

test "a changed program's pages and schedule have no marks" with scenarios {
  community = Folder {
    ..small_community(),
    kept: [reading("2027-03-21", "lamp", "Español", "Gone")],
  }

  with_community(community, () => {
    expect run_command("c --out o").exit_code == 0
    afresh = pages_and_schedule()
    expect run_command("c --keep kept.csv --out o").stdout.ends_with("Changed: 2027-03-21.\n")
    expect pages_and_schedule() == afresh
  })
}

test "a mistake in the file to keep ends with 1, and nothing is written" with scenarios {
  community = Folder {
    ..small_community(),
    kept: [reading("2027-03-22", "lamp", "English", "Ana")],
  }

  with_community(community, () => {
    expect run_command("c --keep kept.csv --out o") == CommandResult {
      exit_code: 1,
      stderr: "feast-programs: kept.csv, row 2: feasts.csv has no Feast on 2027-03-22\n",
    }

    // The second of these Feasts has been held.
    for date in ["2027-03-21", "2027-03-02"] {
      kept = ["English", "Español"].map(language => reading(date, "lamp", language, "Ana"))
      Folder { ..community, kept }.save()
      expect run_command("c --keep kept.csv --out o") == CommandResult {
        exit_code: 1,
        stderr: "feast-programs: kept.csv, row 3: \"lamp\" already has a row for {date}\n",
      }
    }

    write_file("kept.csv", [0xe1])
    expect run_command("c --keep kept.csv --out o") == CommandResult {
      exit_code: 1,
      stderr: "feast-programs: kept.csv isn't UTF-8. In a spreadsheet, save it as \"CSV UTF-8\"\n",
    }

    expect read_file("o/plan.txt") is none
  })
}

test "a file to keep that can't be read ends with 2" with scenarios {
  with_community(small_community(), () => {
    expect run_command("c --keep kept.csv") == CommandResult {
      exit_code: 2,
      stderr: "feast-programs: \"kept.csv\": no such file or folder\n",
    }

    expect run_command("c --keep c").exit_code == 2
  })
}

test "the output folder's schedule isn't replaced once it's edited, even if it's being kept"
    with scenarios {
  with_community(small_community(), () => {
    expect run_command("c --out o").exit_code == 0
    edited = "date,passage,language\n2027-03-21,lamp,English"
    write_file("o/schedule.csv", edited)
    expect run_command("c --keep o/schedule.csv --out o").exit_code == 3
    expect read_file("o/schedule.csv") == edited
  })
}

test "whatever fails, the schedule that's being kept is still there or is replaced whole"
    with scenarios {
  with_community(small_community(), () => {
    expect run_command("c --out o --pace 1").exit_code == 0
    check_all_or_nothing("c --keep o/schedule.csv --out o")
  })
}
