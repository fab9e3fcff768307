// Recording a Feast that has been held, by pasting its rows from the schedule.
import server/scenarios { read_file, run_command, write_file }
import ../main { with_community }
import ./folders {
  Folder, Row, Small, feast, passage, reader, reading, saved, scheduled_rows, small_community,
}

test "the schedule can be used as picks, or as history" with scenarios {
  community = Folder {
    ..small_community(),
    readers: [reader("=Ana", "Español"), reader("Ben", max_words: "10")],
  }

  with_community(community, () => {
    expect run_command("c --out o").exit_code == 0
    schedule = saved("schedule.csv")
    expect schedule.contains("'=Ana")
    write_file("c/picks.csv", schedule)
    expect run_command("c --out o --pace 1").exit_code == 0
    expect read_file("o/schedule.csv") == schedule

    write_file("c/heard.csv", schedule)
    expect run_command("c --out o").stdout.contains("Bahá  already held")
    expect read_file("o/2027-03-21-cards.html") is none
  })
}

test "someone who read at a held Feast has had their turn" with scenarios {
  community = Folder {
    ..small_community(),
    readers: [reader("Ana"), reader("Ben")],
    picks: [],
    heard: [reading("2027-03-02", "well", "English", "ANA")],
  }

  with_community(community, () => {
    run = run_command("c --out o --pause 50")
    expect scheduled_rows() == ["2027-03-21,lamp,English,Ben"]
    expect not run.stdout.contains("has no reading")
  })
}

fn pasted(line: Str) -> Row {
  [date, id, language, name] = line.split(',').list() else panic("a schedule has four columns")
  reading(date, id, language, name)
}

type Words = Int where 1 <= it <= 60

test "recording Feasts that went as planned changes nothing about the rest of the year" (
  lengths: [Words; 6],
  limits: [Words; 4],
  picks: [(Small, Small?)?; 4],
  held: Small,
) with scenarios {
  dates = ["2027-03-21", "2027-04-09", "2027-04-28", "2027-05-17"]
  var community = Folder {
    passages: List.filled_by(6, at => passage("p{at}", text: "w{at} ".repeat(lengths[at]))),
    readers: List.filled_by(4, at => reader("r{at}", max_words: "{limits[at]}")),
    feasts: dates.map(date => feast(date, "Feast", 1)),
  }

  for at, date in dates {
    (picked, named) = picks[at] else continue
    community.picks.push(reading(date, "p{picked}", name: named.map(number => "r{number}") else ""))
  }

  with_community(community, () => {
    before = run_command("c --out o").stdout.lines().filter(line => line.starts_with("! "))
    planned = scheduled_rows()

    past = planned.filter(row => dates[..held].has(row.cut(',').0))
    Folder { ..community, heard: past.map(line => pasted(line)) }.save()
    after = run_command("c --out o").stdout.lines().filter(line => line.starts_with("! "))
    expect past + scheduled_rows() == planned
    expect after == before
  })
}
