// These tests run the real main on a simulated machine.
import server/scenarios {
  CommandResult, check_all_or_nothing, check_concurrent, read_file, remove_file, run_command,
  start_command, write_file,
}
import ./scenes/folders { Folder, Small, pages_and_schedule, scheduled_rows, small_community }

pub fn with_community(community: Folder, scene: fn()) {
  files = community.files()
  scenarios.run(
    main,
    autostart: false,
    files: files.map(((path, text)) => (path[..], text.bytes)),
    scene,
  )
}

test "the plan is shown with its warnings" with scenarios {
  with_community(small_community(), () => {
    expect run_command("c") == CommandResult {
      stdout: """
        2027-03-02  ‘Alá’  already held, according to heard.csv

        2027-03-21  Bahá  0:24 of 1:00
          1.  well  0:12  English  Ben  host's pick
          2.  lamp  0:12  Español  Ana
          ! It's 0:36 short, as no other suitable passage fits.
          ! "well" has no translation in Español.

        1 program, 2 warnings.

        """,
    }
  })
}

test "the pace and the pause change what fits" with scenarios {
  with_community(small_community(), () => {
    expect run_command("c --pace 8 --pause 0").stdout.contains("Bahá  1:00 of 1:00")
    expect run_command("c --pace 8 --pause 1").stdout.contains("Bahá  0:31 of 1:00")
    expect run_command("c --pace 0").exit_code == 2
    expect run_command("c --pause=-1").exit_code == 2
  })
}

test "mistakes in a sheet end with 1, and a missing one with 2" with scenarios {
  with_community(small_community(), () => {
    write_file("c/picks.csv", "date,passage\n2027-03-21,wall\n2027-03-21,")
    expect run_command("c") == CommandResult {
      exit_code: 1,
      stderr: """
        feast-programs: picks.csv, row 2: "wall" isn't in passages.csv
        feast-programs: picks.csv, row 3: "passage" is blank

        """,
    }

    write_file("c/picks.csv", [0xe1])
    expect run_command("c") == CommandResult {
      exit_code: 1,
      stderr: "feast-programs: picks.csv isn't UTF-8. In a spreadsheet, save it as \"CSV UTF-8\"\n",
    }

    remove_file("c/picks.csv")
    expect run_command("c") == CommandResult {
      exit_code: 2,
      stderr: "feast-programs: \"c/picks.csv\": no such file or folder\n",
    }
  })
}

test "a reader that goes away ends the tool with 141" with scenarios {
  with_community(small_community(), () => {
    process = start_command("c")
    process.close_output()
    expect process.wait_for_exit(1m) == 141
  })
}

// Writes a sheet from its headings and its rows.
fn write_sheet(path: Str, headings: Str, rows: [Text]) {
  write_file(path, "{headings}\n{rows.join("\n")}\n")
}

fn write_kept(rows: [Text]) {
  write_sheet("kept.csv", "date,passage,language,reader", rows)
}

fn write_community(
  passages: [Text],
  readers: [Text],
  feasts: [Text],
  picks: [Text] = [],
  heard: [Text] = [],
) {
  write_sheet("c/passages.csv", "id,language,themes,source,text,seconds", passages)
  write_sheet("c/readers.csv", "name,languages,max_words", readers)
  write_sheet("c/feasts.csv", "date,name,themes,minutes,languages,readers", feasts)
  write_sheet("c/picks.csv", "date,passage,language,reader", picks)
  write_sheet("c/heard.csv", "date,passage,language,reader", heard)
}

// Ana, Ben and Cal read anything in English, and each passage takes a minute.
fn write_with_closings(feasts: [Text], picks: [Text] = [], heard: [Text] = []) {
  write_sheet("c/passages.csv", "id,language,themes,source,text,seconds", [
    "amen,English,peace,Book 1,Keep us in peace until we meet again.,50",
    "dawn,English,joy,Book 2,The birds begin while it is dark.,50",
    "bread,English,joy,Book 3,Bake two loaves.,50",
    "seed,English,,Book 4,A seed waits in the ground.,50",
    "well,English,,Book 5,The well gives to all.,50",
  ])
  write_sheet("c/readers.csv", "name,languages,max_words", [
    "Ana,English,any", "Ben,English,any", "Cal,English,any",
  ])
  write_sheet("c/feasts.csv", "date,name,themes,minutes,languages,closing", feasts)
  write_sheet("c/picks.csv", "date,passage", picks)
  write_sheet("c/heard.csv", "date,passage", heard)
}

test "a closing is last however lately it was heard, and gets its reader straight after the picks"
    with scenarios {
  with_community(small_community(), () => {
    write_with_closings(
      feasts: ["2027-03-21,Bahá,joy,3,English,amen"],
      picks: ["2027-03-21,seed"],
      heard: ["2027-03-02,amen"],
    )
    expect run_command("c") == CommandResult {
      stdout: """
        2027-03-21  Bahá  3:00 of 3:00
          1.  seed  1:00  English  Ana  host's pick
          2.  dawn  1:00  English  Cal
          3.  amen  1:00  English  Ben  closing

        ! No Feast has these themes from passages.csv: "peace".
        1 program, 1 warning.

        """,
    }
  })
}

test "two Feasts may have the same closing, and another may have none" with scenarios {
  with_community(small_community(), () => {
    write_with_closings(feasts: [
      "2027-03-21,Bahá,joy,2,English,amen",
      "2027-04-09,Jalál,joy,2,English, AMEN ",
      "2027-04-28,Jamál,peace,1,English,",
    ])
    expect run_command("c") == CommandResult {
      stdout: """
        2027-03-21  Bahá  2:00 of 2:00
          1.  dawn  1:00  English  Ben
          2.  amen  1:00  English  Ana  closing

        2027-04-09  Jalál  2:00 of 2:00
          1.  bread  1:00  English  Ana
          2.  amen   1:00  English  Cal  closing

        2027-04-28  Jamál  1:00 of 1:00
          1.  amen  1:00  English  Ben

        3 programs, 0 warnings.

        """,
    }
  })
}

test "a later Feast's closing counts as a hearing" with scenarios {
  with_community(small_community(), () => {
    write_with_closings(feasts: [
      "2027-03-21,Bahá,joy,1,English,", "2027-04-09,Jalál,peace,2,English,dawn",
    ])
    expect run_command("c") == CommandResult {
      stdout: """
        2027-03-21  Bahá  1:00 of 1:00
          1.  bread  1:00  English  Ana

        2027-04-09  Jalál  2:00 of 2:00
          1.  amen  1:00  English  Cal
          2.  dawn  1:00  English  Ben  closing

        2 programs, 0 warnings.

        """,
    }
  })
}

test "a closing counts toward its Feast's themes and languages" with scenarios {
  with_community(small_community(), () => {
    write_with_closings(feasts: ["2027-03-21,Bahá,peace,2,Español; English,paz"])
    write_sheet("c/passages.csv", "id,language,themes,source,text,seconds", [
      "paz,Español,peace,Libro 1,Guárdanos en paz.,50",
      "calma,Español,peace,Libro 2,Deja reposar el agua.,50",
      "seed,English,,Book 4,A seed waits in the ground.,50",
      "seed,Español,,Libro 4,Una semilla espera en la tierra.,50",
    ])
    write_sheet("c/readers.csv", "name,languages,max_words", [
      "Ana,Español; English,any",
      "Ben,English,any",
    ])
    expect run_command("c") == CommandResult {
      stdout: """
        2027-03-21  Bahá  2:00 of 2:00
          1.  seed  1:00  English  Ben
          2.  paz   1:00  Español  Ana  closing
          ! "paz" has no translation in English.

        1 program, 1 warning.

        """,
    }
  })
}

test "a closing that runs over with the picks is kept" with scenarios {
  with_community(small_community(), () => {
    write_with_closings(feasts: ["2027-03-21,Bahá,joy; peace,2,English,amen"], picks: [
      "2027-03-21,dawn", "2027-03-21,seed",
    ])
    expect run_command("c") == CommandResult {
      stdout: """
        2027-03-21  Bahá  3:00 of 2:00
          1.  dawn  1:00  English  Ana  host's pick
          2.  seed  1:00  English  Ben  host's pick
          3.  amen  1:00  English  Cal  closing
          ! The host's picks run 1:00 over. All are kept.

        1 program, 1 warning.

        """,
    }
  })
}

test "a closing that nobody may read stays, with a warning" with scenarios {
  with_community(small_community(), () => {
    write_with_closings(feasts: ["2027-03-21,Bahá,joy; peace,2,English,amen"])
    write_sheet("c/readers.csv", "name,languages,max_words", ["Ana,English,7"])
    expect run_command("c") == CommandResult {
      stdout: """
        2027-03-21  Bahá  2:00 of 2:00
          1.  dawn  1:00  English  Ana
          2.  amen  1:00  English  (no reader)  closing
          ! "amen" needs a reader: none of this Feast's readers has accepted 8 words in English.

        1 program, 1 warning.

        """,
    }
  })
}

test "a held Feast's closing isn't a hearing" with scenarios {
  with_community(small_community(), () => {
    write_with_closings(
      feasts: ["2027-03-21,Bahá,peace,2,English,dawn", "2027-04-09,Jalál,joy,3,English,amen"],
      heard: ["2027-03-21,well"],
    )
    expect run_command("c") == CommandResult {
      stdout: """
        2027-03-21  Bahá  already held, according to heard.csv

        2027-04-09  Jalál  3:00 of 3:00
          1.  dawn   1:00  English  Ben
          2.  bread  1:00  English  Cal
          3.  amen   1:00  English  Ana  closing

        1 program, 0 warnings.

        """,
    }
  })
}

test "a closing that isn't in passages.csv ends with 1" with scenarios {
  with_community(small_community(), () => {
    write_with_closings(feasts: ["2027-03-21,Bahá,joy,2,English,farewell"])
    expect run_command("c") == CommandResult {
      exit_code: 1,
      stderr: "feast-programs: feasts.csv, row 2: \"farewell\" isn't in passages.csv\n",
    }
  })
}

test "the pages and the schedule have the closing last, with no mark" with scenarios {
  with_community(small_community(), () => {
    write_with_closings(feasts: ["2027-03-21,Bahá,joy,3,English,amen"], picks: ["2027-03-21,seed"])
    expect run_command("c --out o").exit_code == 0
    expect scheduled_rows() == [
      "2027-03-21,seed,English,Ana", "2027-03-21,dawn,English,Cal", "2027-03-21,amen,English,Ben",
    ]

    // They're just what they would be if the host had picked those readings in that order.
    with_closing = pages_and_schedule()
    schedule = read_file("o/schedule.csv") else panic("a schedule was written")
    write_with_closings(feasts: ["2027-03-21,Bahá,joy,3,English,"])
    write_file("c/picks.csv", schedule)
    expect run_command("c --out o").stdout.count("host's pick") == 3
    expect pages_and_schedule() == with_closing
  })
}

test "a schedule with a closing gives the same pages if it's kept, or used as picks"
    with scenarios {
  with_community(small_community(), () => {
    write_with_closings(feasts: ["2027-03-21,Bahá,joy,3,English,amen"], picks: ["2027-03-21,seed"])
    expect run_command("c --out o").exit_code == 0
    afresh = pages_and_schedule()
    expect run_command("c --keep o/schedule.csv --out o").stdout.ends_with("Changed: none.\n")
    expect pages_and_schedule() == afresh

    write_file("c/picks.csv", read_file("o/schedule.csv") else panic("a schedule was written"))
    expect run_command("c --out o").stdout.contains("3.  amen  1:00  English  Ben  closing\n")
    expect pages_and_schedule() == afresh
  })
}

// This knows nothing of how a pick and a closing are reconciled.
test "the picks keep their order, nothing is read twice and the closing is last, or nothing is written" (
  picks: List<Small>,
  closing: Small,
) with scenarios {
  ids = ["amen", "dawn", "bread", "seed"]
  picked = Set.of(picks).keys().map(at => "{ids[at]}")
  last = "{ids[closing]}"
  with_community(small_community(), () => {
    write_with_closings(
      feasts: ["2027-03-21,Bahá,,3,English,{last}"],
      picks: picked.map(id => "2027-03-21,{id}"),
    )
    run = run_command("c --out o")
    if picked.has(last) and picked.last() != last {
      expect run.exit_code == 1 and run.stderr.contains(last) and read_file("o/plan.txt") is none
      return
    }

    scheduled = scheduled_rows().map(row => "{row.split(',').list()[1]}")
    expect scheduled.filter(id => picked.has(id)) == picked
    expect Set.of(scheduled).size == scheduled.size and scheduled.last() == last
  })
}

test "a blank closing column changes nothing" with scenarios {
  with_community(small_community(), () => {
    write_with_closings(feasts: ["2027-03-21,Bahá,joy,3,English,"], picks: ["2027-03-21,seed"])
    run = run_command("c --out o")
    blank = pages_and_schedule()
    write_sheet("c/feasts.csv", "date,name,themes,minutes,languages", [
      "2027-03-21,Bahá,joy,3,English",
    ])
    expect run_command("c --out o") == run and pages_and_schedule() == blank
  })
}

test "one Persian text is refused under a second id, though its edition has other marks"
    with scenarios {
  (first, second) = each(
    ("ای بند\u{6c0} من", "ای بند\u{647}\u{654} من"),
    ("ای بند\u{6c0} من", "ای بند\u{647} من"),
    ("\u{6f1} قل\u{6e1} به\u{656} \u{671}لنور", "\u{661} قل به النور"),
  )
  with_community(small_community(), () => {
    write_community(
      passages: ["a,Persian,,Book 1,{first},20", "b,Persian,,Book 2,{second},20"],
      readers: ["Ana,Persian,any"],
      feasts: ["2027-03-21,Bahá,,1,Persian,"],
    )
    expect run_command("c") == CommandResult {
      exit_code: 1,
      stderr: "feast-programs: passages.csv, row 3: this is the same text as the passage \"a\"\n",
    }
  })
}

test "Persian names match with either heh with hamza, and either kind of digit" with scenarios {
  with_community(small_community(), () => {
    write_community(
      passages: [
        "p\u{6f1},English,خان\u{6c0} خدا,Book 1,Who is at the door?,10",
        "home,English,خان\u{6c0} خدا,Book 2,The door is open.,10",
        "music,English,,Book 3,♪,10",
      ],
      readers: ["Ana,English,any"],
      feasts: ["2027-03-21,Bahá,خان\u{647}\u{654} خدا,1,English,"],
      picks: ["2027-03-21,p\u{661},,"],
    )
    expect run_command("c") == CommandResult {
      stdout: """
        2027-03-21  Bahá  1:00 of 1:00
          1.  p\u{6f1}     0:20  English  Ana  host's pick
          2.  home   0:20  English  Ana
          3.  music  0:20  English  Ana

        1 program, 0 warnings.

        """,
    }
  })
}

test "an id that starts with an apostrophe is found in heard.csv" with scenarios {
  with_community(small_community(), () => {
    write_community(
      passages: [
        "'Abdu'l-Bahá 1,English,,Book 1,Bake two loaves.,45",
        "other,English,,Book 2,The well gives to all.,45",
      ],
      readers: ["Ana,English,any"],
      feasts: ["2027-03-21,Bahá,,1,English,"],
      heard: ["2027-03-02,'Abdu'l-Bahá 1,,"],
    )
    expect run_command("c") == CommandResult {
      stdout: """
        2027-03-21  Bahá  0:55 of 1:00
          1.  other  0:55  English  Ana

        1 program, 0 warnings.

        """,
    }
  })
}

test "such a name is found in a pick, a closing and a kept row, typed or as the schedule has it"
    with scenarios {
  with_community(small_community(), () => {
    write_community(
      passages: [
        "'Abdu'l-Bahá 1,English,,Book 1,Bake two loaves.,20",
        "Abdu'l-Bahá 1,English,,Book 2,The well gives to all.,20",
        "'ilm-1,English,,Book 3,A seed waits in the ground.,20",
      ],
      readers: ["Ana,English,any", "'Ali 2,English,any"],
      feasts: [],
      picks: ["2027-03-21,'ilm-1,,'Ali 2"],
    )
    write_sheet("c/feasts.csv", "date,name,minutes,languages,closing", [
      "2027-03-21,Bahá,1,English,'Abdu'l-Bahá 1",
      "2027-04-09,Jalál,1,English,",
    ])
    write_kept([
      "2027-03-21,'ilm-1,English,'Ali 2",
      "2027-03-21,'Abdu'l-Bahá 1,English,Ana",
      "2027-04-09,''Abdu'l-Bahá 1,English,''Ali 2",
      "2027-04-09,Abdu'l-Bahá 1,English,Ana",
    ])
    expect run_command("c --keep kept.csv") == CommandResult {
      stdout: """
        2027-03-21  Bahá  1:00 of 1:00  unchanged
          1.  'ilm-1          0:30  English  'Ali 2  host's pick
          2.  'Abdu'l-Bahá 1  0:30  English  Ana     closing

        2027-04-09  Jalál  1:00 of 1:00  unchanged
          1.  'Abdu'l-Bahá 1  0:30  English  'Ali 2
          2.  Abdu'l-Bahá 1   0:30  English  Ana

        2 programs, 0 warnings.
        Changed: none.

        """,
    }
  })
}

test "two names that a row of the schedule couldn't tell apart are refused" with scenarios {
  with_community(small_community(), () => {
    write_community(
      passages: ["=x,English,,Book 1,One.,20", "'=x,English,,Book 2,Two.,20"],
      readers: ["’-Ana,@en,any", "-ana,English,any"],
      feasts: ["2027-03-21,Bahá,,1,English; '@EN,"],
    )
    expect run_command("c --out o") == CommandResult {
      exit_code: 1,
      stderr: """
        feast-programs: schedule.csv would write the id "=x" so that it matches "'=x". Rename one of them
        feast-programs: schedule.csv would write the language "@en" so that it matches "'@EN". Rename one of them
        feast-programs: schedule.csv would write the reader "-ana" so that it matches "’-Ana". Rename one of them

        """,
    }

    expect read_file("o/plan.txt") is none
  })
}

test "a text that was saved as question marks is a mistake in its row" with scenarios {
  with_community(small_community(), () => {
    write_community(
      passages: [
        "a,Persian,,Book 1,ای بنده من,20",
        "b,Persian,,Book 2,12. ?? ???? ??,20",
        "c,Persian,,Book 3,?? ???? ??,20",
        "d,Persian,,Book 4,?? ???? ??,20",
      ],
      readers: ["Ana,Persian,any"],
      feasts: ["2027-03-21,Bahá,,1,Persian,"],
    )
    message = `"text" has a ? but no letters, so it may have been lost in saving. Restore it, and save the sheet as "CSV UTF-8"`
    expect run_command("c") == CommandResult {
      exit_code: 1,
      stderr: [3, 4, 5].map(row => "feast-programs: passages.csv, row {row}: {message}\n").join(""),
    }
  })
}

test "Turkish names match across case" with scenarios {
  with_community(small_community(), () => {
    write_community(
      passages: [
        "lamp,İngilizce,ışık,Book 1,Light the lamp.,20",
        "dawn,İngilizce,ışık,Book 2,The birds begin while it is dark.,20",
      ],
      readers: ["Ana,ingilizce,any", "İpek,ingilizce,any"],
      feasts: ["2027-03-21,Bahá,Işık,1,İngilizce,"],
      picks: ["2027-03-21,dawn,,ipek"],
    )
    expect run_command("c") == CommandResult {
      stdout: """
        2027-03-21  Bahá  1:00 of 1:00
          1.  dawn  0:30  İngilizce  İpek  host's pick
          2.  lamp  0:30  İngilizce  Ana

        1 program, 0 warnings.

        """,
    }
  })
}
