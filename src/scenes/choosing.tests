// Which passages the whole command chooses for a Feast, and who reads them.
import server/scenarios { CommandResult, run_command }
import ../main { with_community }
import ./folders { Folder, feast, passage, reader, reading }

test "with a fifth of the time left, a passage that was just heard isn't added" with scenarios {
  community = Folder {
    passages: [passage("long", 230), passage("tiny", 10)],
    feasts: [feast("2027-03-21", "Bahá", 5)],
    heard: [reading("2027-03-02", "tiny")],
  }

  with_community(community, () => {
    expect run_command("c") == CommandResult {
      stdout: """
        2027-03-21  Bahá  4:00 of 5:00
          1.  long  4:00  English  Ana

        1 program, 0 warnings.

        """,
    }
  })
}

test "with a second more than a fifth left, one that was heard lately is added" with scenarios {
  community = Folder {
    passages: [passage("long", 229), passage("tiny", 10), passage("wisp", 10)],
    feasts: [feast("2027-03-21", "Bahá", 5)],
    heard: [reading("2027-03-02", "tiny"), reading("2027-02-07", "wisp")],
  }

  with_community(community, () => {
    expect run_command("c") == CommandResult {
      stdout: """
        2027-03-21  Bahá  4:19 of 5:00
          1.  long  3:59  English  Ana
          2.  wisp  0:20  English  Ana

        1 program, 0 warnings.

        """,
    }
  })
}

test "day 180 is too near for the last fifth, and so is a later pick, but day 181 isn't"
    with scenarios {
  community = Folder {
    passages: [passage("long", 230), passage("tiny", 5), passage("wisp", 5), passage("next", 5)],
    feasts: [feast("2027-03-21", "Bahá", 5), feast("2027-06-05", "Núr", 1)],
    picks: [reading("2027-06-05", "next")],
    heard: [reading("2026-09-22", "tiny"), reading("2026-09-21", "wisp")],
  }

  with_community(community, () => {
    expect run_command("c") == CommandResult {
      stdout: """
        2027-03-21  Bahá  4:15 of 5:00
          1.  long  4:00  English  Ana
          2.  wisp  0:15  English  Ana

        2027-06-05  Núr  0:45 of 1:00
          1.  next  0:15  English  Ana  host's pick
          2.  tiny  0:15  English  Ana
          3.  wisp  0:15  English  Ana
          ! It's 0:15 short, as no other suitable passage fits.

        2 programs, 1 warning.

        """,
    }
  })
}

test "a theme gets its reading in the last fifth, even if that was just heard" with scenarios {
  community = Folder {
    passages: [passage("long", 230), passage("tiny", 10, themes: "joy")],
    feasts: [feast("2027-03-21", "Bahá", 5, themes: "joy")],
    picks: [reading("2027-03-21", "long")],
    heard: [reading("2027-03-02", "tiny")],
  }

  with_community(community, () => {
    expect run_command("c") == CommandResult {
      stdout: """
        2027-03-21  Bahá  4:20 of 5:00
          1.  long  4:00  English  Ana  host's pick
          2.  tiny  0:20  English  Ana

        1 program, 0 warnings.

        """,
    }
  })
}
