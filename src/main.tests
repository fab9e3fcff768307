// These tests run the real main on a simulated machine.
import server/scenarios {
  CommandResult, check_all_or_nothing, check_concurrent, read_file, remove_file, run_command,
  start_command, write_file,
}
import ./scenes/folders { Folder, Small, pages_and_schedule, scheduled_rows, small_community }

pub fn with_community(community: Folder, scene: fn()) {
  files = community.files()
  scenarios.run(
    main,
    autostart: false,
    files: files.map(((path, text)) => (path[..], text.bytes)),
    scene,
  )
}

test "the plan is shown with its warnings" with scenarios {
  with_community(small_community(), () => {
    expect run_command("c") == CommandResult {
      stdout: """
        2027-03-02  ‘Alá’  already held, according to heard.csv

        2027-03-21  Bahá  0:24 of 1:00
          1.  well  0:12  English  Ben  host's pick
          2.  lamp  0:12  Español  Ana
          ! It's 0:36 short, as no other suitable passage fits.
          ! "well" has no translation in Español.

        1 program, 2 warnings.

        """,
    }
  })
}

test "the pace and the pause change what fits" with scenarios {
  with_community(small_community(), () => {
    expect run_command("c --pace 8 --pause 0").stdout.contains("Bahá  1:00 of 1:00")
    expect run_command("c --pace 8 --pause 1").stdout.contains("Bahá  0:31 of 1:00")
    expect run_command("c --pace 0").exit_code == 2
    expect run_command("c --pause=-1").exit_code == 2
  })
}

test "mistakes in a sheet end with 1, and a missing one with 2" with scenarios {
  with_community(small_community(), () => {
    write_file("c/picks.csv", "date,passage\n2027-03-21,wall\n2027-03-21,")
    expect run_command("c") == CommandResult {
      exit_code: 1,
      stderr: """
        feast-programs: picks.csv, row 2: "wall" isn't in passages.csv
        feast-programs: picks.csv, row 3: "passage" is blank

        """,
    }

    write_file("c/picks.csv", [0xe1])
    expect run_command("c") == CommandResult {
      exit_code: 1,
      stderr: "feast-programs: picks.csv isn't UTF-8. In a spreadsheet, save it as \"CSV UTF-8\"\n",
    }

    remove_file("c/picks.csv")
    expect run_command("c") == CommandResult {
      exit_code: 2,
      stderr: "feast-programs: \"c/picks.csv\": no such file or folder\n",
    }
  })
}

test "a reader that goes away ends the tool with 141" with scenarios {
  with_community(small_community(), () => {
    process = start_command("c")
    process.close_output()
    expect process.wait_for_exit(1m) == 141
  })
}

// Writes a sheet from its headings and its rows.
fn write_sheet(path: Str, headings: Str, rows: [Text]) {
  write_file(path, "{headings}\n{rows.join("\n")}\n")
}

fn write_kept(rows: [Text]) {
  write_sheet("kept.csv", "date,passage,language,reader", rows)
}

fn write_community(
  passages: [Text],
  readers: [Text],
  feasts: [Text],
  picks: [Text] = [],
  heard: [Text] = [],
) {
  write_sheet("c/passages.csv", "id,language,themes,source,text,seconds", passages)
  write_sheet("c/readers.csv", "name,languages,max_words", readers)
  write_sheet("c/feasts.csv", "date,name,themes,minutes,languages,readers", feasts)
  write_sheet("c/picks.csv", "date,passage,language,reader", picks)
  write_sheet("c/heard.csv", "date,passage,language,reader", heard)
}

test "one Persian text is refused under a second id, though its edition has other marks"
    with scenarios {
  (first, second) = each(
    ("ای بند\u{6c0} من", "ای بند\u{647}\u{654} من"),
    ("ای بند\u{6c0} من", "ای بند\u{647} من"),
    ("\u{6f1} قل\u{6e1} به\u{656} \u{671}لنور", "\u{661} قل به النور"),
  )
  with_community(small_community(), () => {
    write_community(
      passages: ["a,Persian,,Book 1,{first},20", "b,Persian,,Book 2,{second},20"],
      readers: ["Ana,Persian,any"],
      feasts: ["2027-03-21,Bahá,,1,Persian,"],
    )
    expect run_command("c") == CommandResult {
      exit_code: 1,
      stderr: "feast-programs: passages.csv, row 3: this is the same text as the passage \"a\"\n",
    }
  })
}

test "Persian names match with either heh with hamza, and either kind of digit" with scenarios {
  with_community(small_community(), () => {
    write_community(
      passages: [
        "p\u{6f1},English,خان\u{6c0} خدا,Book 1,Who is at the door?,10",
        "home,English,خان\u{6c0} خدا,Book 2,The door is open.,10",
        "music,English,,Book 3,♪,10",
      ],
      readers: ["Ana,English,any"],
      feasts: ["2027-03-21,Bahá,خان\u{647}\u{654} خدا,1,English,"],
      picks: ["2027-03-21,p\u{661},,"],
    )
    expect run_command("c") == CommandResult {
      stdout: """
        2027-03-21  Bahá  1:00 of 1:00
          1.  p\u{6f1}     0:20  English  Ana  host's pick
          2.  home   0:20  English  Ana
          3.  music  0:20  English  Ana

        1 program, 0 warnings.

        """,
    }
  })
}

test "an id that starts with an apostrophe is found in heard.csv" with scenarios {
  with_community(small_community(), () => {
    write_community(
      passages: [
        "'Abdu'l-Bahá 1,English,,Book 1,Bake two loaves.,45",
        "other,English,,Book 2,The well gives to all.,45",
      ],
      readers: ["Ana,English,any"],
      feasts: ["2027-03-21,Bahá,,1,English,"],
      heard: ["2027-03-02,'Abdu'l-Bahá 1,,"],
    )
    expect run_command("c") == CommandResult {
      stdout: """
        2027-03-21  Bahá  0:55 of 1:00
          1.  other  0:55  English  Ana

        1 program, 0 warnings.

        """,
    }
  })
}

test "such a name is found in a pick, a closing and a kept row, typed or as the schedule has it"
    with scenarios {
  with_community(small_community(), () => {
    write_community(
      passages: [
        "'Abdu'l-Bahá 1,English,,Book 1,Bake two loaves.,20",
        "Abdu'l-Bahá 1,English,,Book 2,The well gives to all.,20",
        "'ilm-1,English,,Book 3,A seed waits in the ground.,20",
      ],
      readers: ["Ana,English,any", "'Ali 2,English,any"],
      feasts: [],
      picks: ["2027-03-21,'ilm-1,,'Ali 2"],
    )
    write_sheet("c/feasts.csv", "date,name,minutes,languages,closing", [
      "2027-03-21,Bahá,1,English,'Abdu'l-Bahá 1",
      "2027-04-09,Jalál,1,English,",
    ])
    write_kept([
      "2027-03-21,'ilm-1,English,'Ali 2",
      "2027-03-21,'Abdu'l-Bahá 1,English,Ana",
      "2027-04-09,''Abdu'l-Bahá 1,English,''Ali 2",
      "2027-04-09,Abdu'l-Bahá 1,English,Ana",
    ])
    expect run_command("c --keep kept.csv") == CommandResult {
      stdout: """
        2027-03-21  Bahá  1:00 of 1:00  unchanged
          1.  'ilm-1          0:30  English  'Ali 2  host's pick
          2.  'Abdu'l-Bahá 1  0:30  English  Ana     closing

        2027-04-09  Jalál  1:00 of 1:00  unchanged
          1.  'Abdu'l-Bahá 1  0:30  English  'Ali 2
          2.  Abdu'l-Bahá 1   0:30  English  Ana

        2 programs, 0 warnings.
        Changed: none.

        """,
    }
  })
}

test "two names that a row of the schedule couldn't tell apart are refused" with scenarios {
  with_community(small_community(), () => {
    write_community(
      passages: ["=x,English,,Book 1,One.,20", "'=x,English,,Book 2,Two.,20"],
      readers: ["’-Ana,@en,any", "-ana,English,any"],
      feasts: ["2027-03-21,Bahá,,1,English; '@EN,"],
    )
    expect run_command("c --out o") == CommandResult {
      exit_code: 1,
      stderr: """
        feast-programs: schedule.csv would write the id "=x" so that it matches "'=x". Rename one of them
        feast-programs: schedule.csv would write the language "@en" so that it matches "'@EN". Rename one of them
        feast-programs: schedule.csv would write the reader "-ana" so that it matches "’-Ana". Rename one of them

        """,
    }

    expect read_file("o/plan.txt") is none
  })
}

test "a text that was saved as question marks is a mistake in its row" with scenarios {
  with_community(small_community(), () => {
    write_community(
      passages: [
        "a,Persian,,Book 1,ای بنده من,20",
        "b,Persian,,Book 2,12. ?? ???? ??,20",
        "c,Persian,,Book 3,?? ???? ??,20",
        "d,Persian,,Book 4,?? ???? ??,20",
      ],
      readers: ["Ana,Persian,any"],
      feasts: ["2027-03-21,Bahá,,1,Persian,"],
    )
    message = `"text" has a ? but no letters, so it may have been lost in saving. Restore it, and save the sheet as "CSV UTF-8"`
    expect run_command("c") == CommandResult {
      exit_code: 1,
      stderr: [3, 4, 5].map(row => "feast-programs: passages.csv, row {row}: {message}\n").join(""),
    }
  })
}

test "Turkish names match across case" with scenarios {
  with_community(small_community(), () => {
    write_community(
      passages: [
        "lamp,İngilizce,ışık,Book 1,Light the lamp.,20",
        "dawn,İngilizce,ışık,Book 2,The birds begin while it is dark.,20",
      ],
      readers: ["Ana,ingilizce,any", "İpek,ingilizce,any"],
      feasts: ["2027-03-21,Bahá,Işık,1,İngilizce,"],
      picks: ["2027-03-21,dawn,,ipek"],
    )
    expect run_command("c") == CommandResult {
      stdout: """
        2027-03-21  Bahá  1:00 of 1:00
          1.  dawn  0:30  İngilizce  İpek  host's pick
          2.  lamp  0:30  İngilizce  Ana

        1 program, 0 warnings.

        """,
    }
  })
}
