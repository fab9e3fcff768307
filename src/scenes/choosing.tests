// Which passages the whole command chooses for a Feast, and who reads them.
import server/scenarios { CommandResult, run_command }
import ../main { with_community }
import ./folders { Folder, feast, passage, reader, reading }

test "with a fifth of the time left, a passage that was just heard isn't added" with scenarios {
  community = Folder {
    passages: [passage("long", 230), passage("tiny", 10)],
    feasts: [feast("2027-03-21", "Bahá", 5)],
    heard: [reading("2027-03-02", "tiny")],
  }

  with_community(community, () => {
    expect run_command("c") == CommandResult {
      stdout: """
        2027-03-21  Bahá  4:00 of 5:00
          1.  long  4:00  English  Ana

        1 program, 0 warnings.

        """,
    }
  })
}

test "with a second more than a fifth left, one that was heard lately is added" with scenarios {
  community = Folder {
    passages: [passage("long", 229), passage("tiny", 10), passage("wisp", 10)],
    feasts: [feast("2027-03-21", "Bahá", 5)],
    heard: [reading("2027-03-02", "tiny"), reading("2027-02-07", "wisp")],
  }

  with_community(community, () => {
    expect run_command("c") == CommandResult {
      stdout: """
        2027-03-21  Bahá  4:19 of 5:00
          1.  long  3:59  English  Ana
          2.  wisp  0:20  English  Ana

        1 program, 0 warnings.

        """,
    }
  })
}

test "day 180 is too near for the last fifth, and so is a later pick, but day 181 isn't"
    with scenarios {
  community = Folder {
    passages: [passage("long", 230), passage("tiny", 5), passage("wisp", 5), passage("next", 5)],
    feasts: [feast("2027-03-21", "Bahá", 5), feast("2027-06-05", "Núr", 1)],
    picks: [reading("2027-06-05", "next")],
    heard: [reading("2026-09-22", "tiny"), reading("2026-09-21", "wisp")],
  }

  with_community(community, () => {
    expect run_command("c") == CommandResult {
      stdout: """
        2027-03-21  Bahá  4:15 of 5:00
          1.  long  4:00  English  Ana
          2.  wisp  0:15  English  Ana

        2027-06-05  Núr  0:45 of 1:00
          1.  next  0:15  English  Ana  host's pick
          2.  tiny  0:15  English  Ana
          3.  wisp  0:15  English  Ana
          ! It's 0:15 short, as no other suitable passage fits.

        2 programs, 1 warning.

        """,
    }
  })
}

test "a theme gets its reading in the last fifth, even if that was just heard" with scenarios {
  community = Folder {
    passages: [passage("long", 230), passage("tiny", 10, themes: "joy")],
    feasts: [feast("2027-03-21", "Bahá", 5, themes: "joy")],
    picks: [reading("2027-03-21", "long")],
    heard: [reading("2027-03-02", "tiny")],
  }

  with_community(community, () => {
    expect run_command("c") == CommandResult {
      stdout: """
        2027-03-21  Bahá  4:20 of 5:00
          1.  long  4:00  English  Ana  host's pick
          2.  tiny  0:20  English  Ana

        1 program, 0 warnings.

        """,
    }
  })
}

test "two hyphens part words and one doesn't, for a reader's limit and for the time"
    with scenarios {
  community = Folder {
    passages: [
      passage("lamp", text: "Light five--six lamps."),
      passage("dawn", text: "Our well-being grows."),
      passage("paz", language: "Español", text: "Guárdanos en paz hasta mañana."),
    ],
    readers: [reader("Ana", "English", "3"), reader("Ana", "Español")],
    feasts: [feast("2027-03-21", "Bahá", 1, "English; Español")],
  }

  with_community(community, () => {
    expect run_command("c --pace 10 --pause 5") == CommandResult {
      stdout: """
        2027-03-21  Bahá  0:58 of 1:00
          1.  dawn  0:23  English  Ana
          2.  paz   0:35  Español  Ana
          ! "dawn" has no translation in Español.
          ! "paz" has no translation in English.

        1 program, 2 warnings.

        """,
    }
  })
}

test "a pick's named reader is never replaced, and may take it outside the Feast's languages"
    with scenarios {
  community = Folder {
    passages: [
      passage("dawn", 20, "English", "The birds begin while it is dark."),
      passage("lamp", 20, "English", "Light the lamp."),
      passage("lamp", 20, "Español", "Enciende la lámpara."),
    ],
    readers: [reader("Ana"), reader("Ben", max_words: "3"), reader("Luz", "Español")],
    feasts: [feast("2027-03-21", "Bahá", 1)],
    picks: [reading("2027-03-21", "dawn", name: "Ben"), reading("2027-03-21", "lamp", name: "Luz")],
  }

  with_community(community, () => {
    expect run_command("c") == CommandResult {
      stdout: """
        2027-03-21  Bahá  1:00 of 1:00
          1.  dawn  0:30  English  (no reader)  host's pick
          2.  lamp  0:30  Español  Luz          host's pick
          ! "dawn" needs a reader: Ben hasn't accepted 7 words in English.

        ! Ana has no reading at any Feast.
        ! Ben has no reading at any Feast.
        1 program, 3 warnings.

        """,
    }
  })
}

test "a general passage gives way, so that the theme and each language get a reading"
    with scenarios {
  community = Folder {
    passages: [
      passage("seed", 16, "English", "A seed waits in the ground."),
      passage("song", 26, "English", "Sing in the morning.", themes: "joy"),
      passage("paz", 12, "Español", "Guárdanos en paz."),
    ],
    readers: [reader("Ana"), reader("Luz", "Español")],
    feasts: [feast("2027-03-21", "Bahá", 1, "English; Español", themes: "joy")],
  }

  with_community(community, () => {
    expect run_command("c") == CommandResult {
      stdout: """
        2027-03-21  Bahá  0:58 of 1:00
          1.  song  0:36  English  Ana
          2.  paz   0:22  Español  Luz
          ! "song" has no translation in Español.
          ! "paz" has no translation in English.

        1 program, 2 warnings.

        """,
    }
  })
}
