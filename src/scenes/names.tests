// Matching names, and telling texts apart, however they were typed.
import server/scenarios { CommandResult, read_file, run_command }
import ../main { with_community }
import ./folders { Folder, feast, passage, reader, reading }

test "Turkish names match across case" with scenarios {
  community = Folder {
    passages: [
      passage("lamp", 20, "İngilizce", "Light the lamp.", themes: "ışık"),
      passage("dawn", 20, "İngilizce", "The birds begin while it is dark.", themes: "ışık"),
    ],
    readers: [reader("Ana", "ingilizce"), reader("İpek", "ingilizce")],
    feasts: [feast("2027-03-21", "Bahá", 1, "İngilizce", themes: "Işık")],
    picks: [reading("2027-03-21", "dawn", name: "ipek")],
  }

  with_community(community, () => {
    expect run_command("c") == CommandResult {
      stdout: """
        2027-03-21  Bahá  1:00 of 1:00
          1.  dawn  0:30  İngilizce  İpek  host's pick
          2.  lamp  0:30  İngilizce  Ana

        1 program, 0 warnings.

        """,
    }
  })
}

test "Persian names match with either heh with hamza, and either kind of digit" with scenarios {
  community = Folder {
    passages: [
      passage("p\u{6f1}", 10, text: "Who is at the door?", themes: "خان\u{6c0} خدا"),
      passage("home", 10, text: "The door is open.", themes: "خان\u{6c0} خدا"),
      passage("music", 10, text: "♪"),
    ],
    feasts: [feast("2027-03-21", "Bahá", 1, themes: "خان\u{647}\u{654} خدا")],
    picks: [reading("2027-03-21", "p\u{661}")],
  }

  with_community(community, () => {
    expect run_command("c") == CommandResult {
      stdout: """
        2027-03-21  Bahá  1:00 of 1:00
          1.  p\u{6f1}     0:20  English  Ana  host's pick
          2.  home   0:20  English  Ana
          3.  music  0:20  English  Ana

        1 program, 0 warnings.

        """,
    }
  })
}

test "an id that starts with an apostrophe is found in heard.csv" with scenarios {
  community = Folder {
    passages: [passage("'Abdu'l-Bahá 1", 45), passage("other", 45)],
    feasts: [feast("2027-03-21", "Bahá", 1)],
    heard: [reading("2027-03-02", "'Abdu'l-Bahá 1")],
  }

  with_community(community, () => {
    expect run_command("c") == CommandResult {
      stdout: """
        2027-03-21  Bahá  0:55 of 1:00
          1.  other  0:55  English  Ana

        1 program, 0 warnings.

        """,
    }
  })
}

test "such a name is found in a pick, a closing and a kept row, typed or as the schedule has it"
    with scenarios {
  community = Folder {
    passages: [
      passage("'Abdu'l-Bahá 1", 20, text: "Bake two loaves."),
      passage("Abdu'l-Bahá 1", 20, text: "The well gives to all."),
      passage("'ilm-1", 20, text: "A seed waits in the ground."),
    ],
    readers: [reader("Ana"), reader("'Ali 2")],
    feasts: [
      feast("2027-03-21", "Bahá", 1, closing: "'Abdu'l-Bahá 1"),
      feast("2027-04-09", "Jalál", 1),
    ],
    picks: [reading("2027-03-21", "'ilm-1", name: "'Ali 2")],
    kept: [
      reading("2027-03-21", "'ilm-1", "English", "'Ali 2"),
      reading("2027-03-21", "'Abdu'l-Bahá 1", "English", "Ana"),
      reading("2027-04-09", "''Abdu'l-Bahá 1", "English", "''Ali 2"),
      reading("2027-04-09", "Abdu'l-Bahá 1", "English", "Ana"),
    ],
  }

  with_community(community, () => {
    expect run_command("c --keep kept.csv") == CommandResult {
      stdout: """
        2027-03-21  Bahá  1:00 of 1:00  unchanged
          1.  'ilm-1          0:30  English  'Ali 2  host's pick
          2.  'Abdu'l-Bahá 1  0:30  English  Ana     closing

        2027-04-09  Jalál  1:00 of 1:00  unchanged
          1.  'Abdu'l-Bahá 1  0:30  English  'Ali 2
          2.  Abdu'l-Bahá 1   0:30  English  Ana

        2 programs, 0 warnings.
        Changed: none.

        """,
    }
  })
}

test "two names that a row of the schedule couldn't tell apart are refused" with scenarios {
  community = Folder {
    passages: [passage("=x", 20, text: "One."), passage("'=x", 20, text: "Two.")],
    readers: [reader("’-Ana", "@en"), reader("-ana")],
    feasts: [feast("2027-03-21", "Bahá", 1, "English; '@EN")],
  }

  with_community(community, () => {
    expect run_command("c --out o") == CommandResult {
      exit_code: 1,
      stderr: """
        feast-programs: schedule.csv would write the id "=x" so that it matches "'=x". Rename one of them
        feast-programs: schedule.csv would write the language "@en" so that it matches "'@EN". Rename one of them
        feast-programs: schedule.csv would write the reader "-ana" so that it matches "’-Ana". Rename one of them

        """,
    }

    expect read_file("o/plan.txt") is none
  })
}

test "one such pair of ids is enough to stop the run" with scenarios {
  community = Folder {
    passages: [passage("=x", text: "One."), passage("'=x", text: "Two.")],
    feasts: [feast("2027-03-21", "Bahá", 1)],
  }

  with_community(community, () => {
    expect run_command("c") == CommandResult {
      exit_code: 1,
      stderr: "feast-programs: schedule.csv would write the id \"=x\" so that it matches \"'=x\". Rename one of them\n",
    }
  })
}

test "one Persian text is refused under a second id, though its edition has other marks"
    with scenarios {
  (first, second) = each(
    ("ای بند\u{6c0} من", "ای بند\u{647}\u{654} من"),
    ("ای بند\u{6c0} من", "ای بند\u{647} من"),
    ("\u{6f1} قل\u{6e1} به\u{656} \u{671}لنور", "\u{661} قل به النور"),
  )
  community = Folder {
    passages: [
      passage("a", 20, "Persian", first, source: "Book 1"),
      passage("b", 20, "Persian", second, source: "Book 2"),
    ],
    readers: [reader("Ana", "Persian")],
    feasts: [feast("2027-03-21", "Bahá", 1, "Persian")],
  }

  with_community(community, () => {
    expect run_command("c") == CommandResult {
      exit_code: 1,
      stderr: "feast-programs: passages.csv, row 3: this is the same text as the passage \"a\"\n",
    }
  })
}
