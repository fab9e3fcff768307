// These tests run the real main on a simulated machine. They cover the plan and the exit codes, and
// scenes/ has a file for each other topic.
import server/scenarios { CommandResult, remove_file, run_command, start_command, write_file }
import ./scenes/folders { Folder, feast, passage, reader, small_community }

pub fn with_community(community: Folder, scene: fn()) {
  files = community.files()
  scenarios.run(
    main,
    autostart: false,
    files: files.map(((path, text)) => (path[..], text.bytes)),
    scene,
  )
}

test "the plan is shown with its warnings" with scenarios {
  with_community(small_community(), () => {
    expect run_command("c") == CommandResult {
      stdout: """
        2027-03-02  ‘Alá’  already held, according to heard.csv

        2027-03-21  Bahá  0:24 of 1:00
          1.  well  0:12  English  Ben  host's pick
          2.  lamp  0:12  Español  Ana
          ! It's 0:36 short, as no other suitable passage fits.
          ! "well" has no translation in Español.

        1 program, 2 warnings.

        """,
    }
  })
}

test "the pace and the pause change what fits" with scenarios {
  with_community(small_community(), () => {
    expect run_command("c --pace 8 --pause 0").stdout.contains("Bahá  1:00 of 1:00")
    expect run_command("c --pace 8 --pause 1").stdout.contains("Bahá  0:31 of 1:00")
    expect run_command("c --pace 0").exit_code == 2
    expect run_command("c --pause=-1").exit_code == 2
  })
}

test "mistakes in a sheet end with 1, and a missing one with 2" with scenarios {
  with_community(small_community(), () => {
    write_file("c/picks.csv", "date,passage\n2027-03-21,wall\n2027-03-21,")
    expect run_command("c") == CommandResult {
      exit_code: 1,
      stderr: """
        feast-programs: picks.csv, row 2: "wall" isn't in passages.csv
        feast-programs: picks.csv, row 3: "passage" is blank

        """,
    }

    write_file("c/picks.csv", [0xe1])
    expect run_command("c") == CommandResult {
      exit_code: 1,
      stderr: "feast-programs: picks.csv isn't UTF-8. In a spreadsheet, save it as \"CSV UTF-8\"\n",
    }

    remove_file("c/picks.csv")
    expect run_command("c") == CommandResult {
      exit_code: 2,
      stderr: "feast-programs: \"c/picks.csv\": no such file or folder\n",
    }
  })
}

test "a text that was saved as question marks is a mistake in its row" with scenarios {
  community = Folder {
    passages: [
      passage("a", 20, "Persian", "ای بنده من"),
      passage("b", 20, "Persian", "12. ?? ???? ??"),
      passage("c", 20, "Persian", "?? ???? ??"),
      passage("d", 20, "Persian", "?? ???? ??"),
    ],
    readers: [reader("Ana", "Persian")],
    feasts: [feast("2027-03-21", "Bahá", 1, "Persian")],
  }

  with_community(community, () => {
    message = `"text" has a ? but no letters, so it may have been lost in saving. Restore it, and save the sheet as "CSV UTF-8"`
    expect run_command("c") == CommandResult {
      exit_code: 1,
      stderr: [3, 4, 5].map(row => "feast-programs: passages.csv, row {row}: {message}\n").join(""),
    }
  })
}

test "a reader that goes away ends the tool with 141" with scenarios {
  with_community(small_community(), () => {
    process = start_command("c")
    process.close_output()
    expect process.wait_for_exit(1m) == 141
  })
}
