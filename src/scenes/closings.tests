// Ending a Feast with a set passage.
import server/scenarios { CommandResult, read_file, run_command, write_file }
import ../main { with_community }
import ./folders {
  Folder, Row, Small, feast, pages_and_schedule, passage, reader, reading, saved, scheduled_rows,
}

// Ana, Ben and Cal read anything in English, and each passage takes a minute.
fn community_with(take feasts: List<Row>) -> Folder {
  Folder {
    passages: [
      passage(
        "amen",
        50,
        text: "Keep us in peace until we meet again.",
        source: "Book 1",
        themes: "peace",
      ),
      passage(
        "dawn",
        50,
        text: "The birds begin while it is dark.",
        source: "Book 2",
        themes: "joy",
      ),
      passage("bread", 50, text: "Bake two loaves.", source: "Book 3", themes: "joy"),
      passage("seed", 50, text: "A seed waits in the ground.", source: "Book 4"),
      passage("well", 50, text: "The well gives to all.", source: "Book 5"),
    ],
    readers: ["Ana", "Ben", "Cal"].map(name => reader(name)),
    feasts,
  }
}

// One Feast of three minutes, whose host has picked "seed".
fn one_pick_and(closing: Str?) -> Folder {
  Folder {
    ..community_with([feast("2027-03-21", "Bahá", 3, themes: "joy", closing: closing)]),
    picks: [reading("2027-03-21", "seed")],
  }
}

test "a closing is last however lately it was heard, and gets its reader straight after the picks"
    with scenarios {
  community = Folder { ..one_pick_and(closing: "amen"), heard: [reading("2027-03-02", "amen")] }

  with_community(community, () => {
    expect run_command("c") == CommandResult {
      stdout: """
        2027-03-21  Bahá  3:00 of 3:00
          1.  seed  1:00  English  Ana  host's pick
          2.  dawn  1:00  English  Cal
          3.  amen  1:00  English  Ben  closing

        ! No Feast has these themes from passages.csv: "peace".
        1 program, 1 warning.

        """,
    }
  })
}

test "two Feasts may have the same closing, and another may have none" with scenarios {
  community = community_with([
    feast("2027-03-21", "Bahá", 2, themes: "joy", closing: "amen"),
    feast("2027-04-09", "Jalál", 2, themes: "joy", closing: " AMEN "),
    feast("2027-04-28", "Jamál", 1, themes: "peace"),
  ])

  with_community(community, () => {
    expect run_command("c") == CommandResult {
      stdout: """
        2027-03-21  Bahá  2:00 of 2:00
          1.  dawn  1:00  English  Ben
          2.  amen  1:00  English  Ana  closing

        2027-04-09  Jalál  2:00 of 2:00
          1.  bread  1:00  English  Ana
          2.  amen   1:00  English  Cal  closing

        2027-04-28  Jamál  1:00 of 1:00
          1.  amen  1:00  English  Ben

        3 programs, 0 warnings.

        """,
    }
  })
}

test "a later Feast's closing counts as a hearing" with scenarios {
  community = community_with([
    feast("2027-03-21", "Bahá", 1, themes: "joy"),
    feast("2027-04-09", "Jalál", 2, themes: "peace", closing: "dawn"),
  ])

  with_community(community, () => {
    expect run_command("c") == CommandResult {
      stdout: """
        2027-03-21  Bahá  1:00 of 1:00
          1.  bread  1:00  English  Ana

        2027-04-09  Jalál  2:00 of 2:00
          1.  amen  1:00  English  Cal
          2.  dawn  1:00  English  Ben  closing

        2 programs, 0 warnings.

        """,
    }
  })
}

test "a closing counts toward its Feast's themes and languages" with scenarios {
  community = Folder {
    passages: [
      passage("paz", 50, "Español", "Guárdanos en paz.", themes: "peace"),
      passage("calma", 50, "Español", "Deja reposar el agua.", themes: "peace"),
      passage("seed", 50, "English", "A seed waits in the ground."),
      passage("seed", 50, "Español", "Una semilla espera en la tierra."),
    ],
    readers: [reader("Ana", "Español; English"), reader("Ben")],
    feasts: [feast("2027-03-21", "Bahá", 2, "Español; English", themes: "peace", closing: "paz")],
  }

  with_community(community, () => {
    expect run_command("c") == CommandResult {
      stdout: """
        2027-03-21  Bahá  2:00 of 2:00
          1.  seed  1:00  English  Ben
          2.  paz   1:00  Español  Ana  closing
          ! "paz" has no translation in English.

        1 program, 1 warning.

        """,
    }
  })
}

test "a closing that runs over with the picks is kept" with scenarios {
  community = Folder {
    ..community_with([feast("2027-03-21", "Bahá", 2, themes: "joy; peace", closing: "amen")]),
    picks: [reading("2027-03-21", "dawn"), reading("2027-03-21", "seed")],
  }

  with_community(community, () => {
    expect run_command("c") == CommandResult {
      stdout: """
        2027-03-21  Bahá  3:00 of 2:00
          1.  dawn  1:00  English  Ana  host's pick
          2.  seed  1:00  English  Ben  host's pick
          3.  amen  1:00  English  Cal  closing
          ! The host's picks run 1:00 over. All are kept.

        1 program, 1 warning.

        """,
    }
  })
}

test "a closing that nobody may read stays, with a warning" with scenarios {
  community = Folder {
    ..community_with([feast("2027-03-21", "Bahá", 2, themes: "joy; peace", closing: "amen")]),
    readers: [reader("Ana", max_words: "7")],
  }

  with_community(community, () => {
    expect run_command("c") == CommandResult {
      stdout: """
        2027-03-21  Bahá  2:00 of 2:00
          1.  dawn  1:00  English  Ana
          2.  amen  1:00  English  (no reader)  closing
          ! "amen" needs a reader: none of this Feast's readers has accepted 8 words in English.

        1 program, 1 warning.

        """,
    }
  })
}

test "a held Feast's closing isn't a hearing" with scenarios {
  community = Folder {
    ..community_with([
      feast("2027-03-21", "Bahá", 2, themes: "peace", closing: "dawn"),
      feast("2027-04-09", "Jalál", 3, themes: "joy", closing: "amen"),
    ]),
    heard: [reading("2027-03-21", "well")],
  }

  with_community(community, () => {
    expect run_command("c") == CommandResult {
      stdout: """
        2027-03-21  Bahá  already held, according to heard.csv

        2027-04-09  Jalál  3:00 of 3:00
          1.  dawn   1:00  English  Ben
          2.  bread  1:00  English  Cal
          3.  amen   1:00  English  Ana  closing

        1 program, 0 warnings.

        """,
    }
  })
}

test "a closing that isn't in passages.csv ends with 1" with scenarios {
  community = community_with([feast("2027-03-21", "Bahá", 2, themes: "joy", closing: "farewell")])

  with_community(community, () => {
    expect run_command("c") == CommandResult {
      exit_code: 1,
      stderr: "feast-programs: feasts.csv, row 2: \"farewell\" isn't in passages.csv\n",
    }
  })
}

test "the pages and the schedule have the closing last, with no mark" with scenarios {
  with_community(one_pick_and(closing: "amen"), () => {
    expect run_command("c --out o").exit_code == 0
    expect scheduled_rows() == [
      "2027-03-21,seed,English,Ana", "2027-03-21,dawn,English,Cal", "2027-03-21,amen,English,Ben",
    ]

    // They're just what they would be if the host had picked those readings in that order.
    with_closing = pages_and_schedule()
    schedule = saved("schedule.csv")
    one_pick_and(closing: "").save()
    write_file("c/picks.csv", schedule)
    expect run_command("c --out o").stdout.count("host's pick") == 3
    expect pages_and_schedule() == with_closing
  })
}

test "a schedule with a closing gives the same pages if it's kept, or used as picks"
    with scenarios {
  with_community(one_pick_and(closing: "amen"), () => {
    expect run_command("c --out o").exit_code == 0
    afresh = pages_and_schedule()
    expect run_command("c --keep o/schedule.csv --out o").stdout.ends_with("Changed: none.\n")
    expect pages_and_schedule() == afresh

    write_file("c/picks.csv", saved("schedule.csv"))
    expect run_command("c --out o").stdout.contains("3.  amen  1:00  English  Ben  closing\n")
    expect pages_and_schedule() == afresh
  })
}

// This knows nothing of how a pick and a closing are reconciled.
test "the picks keep their order, nothing is read twice and the closing is last, or nothing is written" (
  picks: List<Small>,
  closing: Small,
) with scenarios {
  ids = ["amen", "dawn", "bread", "seed"]
  picked = Set.of(picks).keys().map(at => "{ids[at]}")
  last = "{ids[closing]}"
  community = Folder {
    ..community_with([feast("2027-03-21", "Bahá", 3, closing: last)]),
    picks: picked.map(id => reading("2027-03-21", id)),
  }

  with_community(community, () => {
    run = run_command("c --out o")
    if picked.has(last) and picked.last() != last {
      expect run.exit_code == 1 and run.stderr.contains(last) and read_file("o/plan.txt") is none
      return
    }

    scheduled = scheduled_rows().map(row => "{row.split(',').list()[1]}")
    expect scheduled.filter(id => picked.has(id)) == picked
    expect Set.of(scheduled).size == scheduled.size and scheduled.last() == last
  })
}

test "a blank closing column changes nothing" with scenarios {
  with_community(one_pick_and(closing: ""), () => {
    run = run_command("c --out o")
    blank = pages_and_schedule()
    one_pick_and(closing: none).save()
    expect run_command("c --out o") == run and pages_and_schedule() == blank
  })
}

// One Feast of three minutes in English. Its closing, "amen", has a Spanish text too.
fn translated_closing() -> Folder {
  Folder {
    passages: [
      passage("amen", 50, "English", "Keep us in peace."),
      passage("amen", 50, "Español", "Guárdanos en paz."),
      passage("dawn", 50, "English", "The birds begin while it is dark."),
      passage("seed", 50, "English", "A seed waits in the ground."),
    ],
    readers: [reader("Ana"), reader("Ben"), reader("Luz", "Español")],
    feasts: [feast("2027-03-21", "Bahá", 3, closing: "amen")],
  }
}

test "a last pick names the closing's language and reader" with scenarios {
  community = Folder {
    ..translated_closing(),
    picks: [reading("2027-03-21", "seed"), reading("2027-03-21", "amen", "Español", "Luz")],
  }

  with_community(community, () => {
    expect run_command("c") == CommandResult {
      stdout: """
        2027-03-21  Bahá  3:00 of 3:00
          1.  seed  1:00  English  Ana  host's pick
          2.  dawn  1:00  English  Ben
          3.  amen  1:00  Español  Luz  closing

        1 program, 0 warnings.

        """,
    }
  })
}

test "a closing that's picked before another passage ends with 1" with scenarios {
  community = Folder {
    ..translated_closing(),
    picks: [reading("2027-03-21", "amen"), reading("2027-03-21", "seed")],
  }

  with_community(community, () => {
    expect run_command("c") == CommandResult {
      exit_code: 1,
      stderr: "feast-programs: picks.csv: \"amen\" is the closing for 2027-03-21, but other picks come after it. Remove that pick, or put it last\n",
    }
  })
}

test "a closing's kept row goes last, wherever it is in the file" with scenarios {
  community = Folder {
    ..translated_closing(),
    readers: [reader("Ana"), reader("Ben")],
    kept: [
      reading("2027-03-21", "amen", "English", "Ben"),
      reading("2027-03-21", "seed", "English", "Ben"),
      reading("2027-03-21", "dawn", "English", "Ana"),
    ],
  }

  with_community(community, () => {
    expect run_command("c --keep kept.csv") == CommandResult {
      stdout: """
        2027-03-21  Bahá  3:00 of 3:00  changed
          1.  seed  1:00  English  Ben
          2.  dawn  1:00  English  Ana
          3.  amen  1:00  English  Ben  closing

        1 program, 0 warnings.
        Changed: 2027-03-21.

        """,
    }
  })
}
