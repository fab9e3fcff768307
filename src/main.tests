// These tests run the real main on a simulated machine.
import server/scenarios { CommandResult, remove_file, run_command, start_command, write_file }

fn with_community(scene: fn()) {
  files = [
    (
      "c/passages.csv",
      """
        id,language,themes,source,text
        lamp,English,joy,Book 1,The lamp is lit.
        lamp,Español,,Libro 1,La lámpara está encendida.
        well,English,,Book 2,The well is deep.
        """,
    ),
    ("c/readers.csv", "name,languages,max_words\nAna,Español,any\nBen,English,10"),
    (
      "c/feasts.csv",
      """
        date,name,themes,minutes,languages
        2027-03-02,‘Alá’,,1,English
        2027-03-21,Bahá,joy,1,English; Español
        """,
    ),
    ("c/picks.csv", "date,passage\n2027-03-21,well"),
    ("c/heard.csv", "date,passage\n2027-03-02,well"),
  ]
  scenarios.run(
    main,
    autostart: false,
    files: files.map(((path, text)) => (path, text.bytes)),
    scene,
  )
}

test "the plan is shown with its warnings" with scenarios {
  with_community(() => {
    expect run_command("c") == CommandResult {
      stdout: """
        2027-03-02  ‘Alá’  already held, according to heard.csv

        2027-03-21  Bahá  0:24 of 1:00
          1.  well  0:12  English  Ben  host's pick
          2.  lamp  0:12  Español  Ana
          ! It's 0:36 short, as no other suitable passage fits.
          ! "well" has no translation in Español.

        1 program, 2 warnings.

        """,
    }
  })
}

test "the pace and the pause change what fits" with scenarios {
  with_community(() => {
    expect run_command("c --pace 8 --pause 0").stdout.contains("Bahá  1:00 of 1:00")
    expect run_command("c --pace 8 --pause 1").stdout.contains("Bahá  0:31 of 1:00")
    expect run_command("c --pace 0").exit_code == 2
    expect run_command("c --pause=-1").exit_code == 2
  })
}

test "mistakes in a sheet end with 1, and a missing one with 2" with scenarios {
  with_community(() => {
    write_file("c/picks.csv", "date,passage\n2027-03-21,wall\n2027-03-21,")
    expect run_command("c") == CommandResult {
      exit_code: 1,
      stderr: """
        feast-programs: picks.csv, row 2: "wall" isn't in passages.csv
        feast-programs: picks.csv, row 3: "passage" is blank

        """,
    }

    write_file("c/picks.csv", [0xe1])
    expect run_command("c") == CommandResult {
      exit_code: 1,
      stderr: "feast-programs: picks.csv isn't UTF-8. In a spreadsheet, save it as \"CSV UTF-8\"\n",
    }

    remove_file("c/picks.csv")
    expect run_command("c") == CommandResult {
      exit_code: 2,
      stderr: "feast-programs: \"c/picks.csv\": no such file or folder\n",
    }
  })
}

test "a reader that goes away ends the tool with 141" with scenarios {
  with_community(() => {
    process = start_command("c")
    process.close_output()
    expect process.wait_for_exit(1m) == 141
  })
}
