// Dates as a spreadsheet saves them, and --dates.
import time
import server/scenarios { CommandResult, run_command }
import ../main { with_community }
import ../samples { day }
import ./folders { Folder, feast, passage, reading, saved, small_community }

test "with --dates, a spreadsheet's dates are read, and may be mixed with the usual ones"
    with scenarios {
  community = Folder {
    passages: ["dawn", "lamp", "song"].map(id => passage(id, 50)),
    feasts: [feast("9/4/2027", "Jalál", 2)],
    picks: [reading("2027-04-09", "song")],
    heard: [reading("21.03.27", "dawn"), reading("01/01/2026", "lamp")],
  }

  with_community(community, () => {
    expect run_command("c --dates dmy") == CommandResult {
      stdout: """
        2027-04-09  Jalál  2:00 of 2:00
          1.  song  1:00  English  Ana  host's pick
          2.  lamp  1:00  English  Ana

        1 program, 0 warnings.

        """,
    }
  })
}

test "without --dates, the order is never guessed" with scenarios {
  date = each("3/21/2027", "21.3.27", "4/4/2027")
  community = Folder { passages: [passage("dawn", 50)], feasts: [feast(date, "Bahá", 1)] }

  with_community(community, () => {
    expect run_command("c") == CommandResult {
      exit_code: 1,
      stderr: "feast-programs: feasts.csv, row 2: to read \"{date}\", add --dates mdy if the month is first, or --dates dmy if the day is\n",
    }
  })
}

test "--dates takes only mdy or dmy" with scenarios {
  with_community(small_community(), () => {
    for order in ["mdy", "dmy"] { expect run_command("c --dates {order}") == run_command("c") }
    for other in ["", "=", " ymd", " MDY", " m", " mdyy", " 0"] {
      expect run_command("c --dates{other}").exit_code == 2
    }
  })
}

data DateStyle { has_stops: Bool, pads_day: Bool, pads_month: Bool, has_short_year: Bool }

// With no style, it's written as 2027-03-21.
fn written(date: time.Date, style: DateStyle?, is_month_first: Bool) -> Text {
  chosen = style else return "{date}"
  day_text = date.day.zero_pad(if chosen.pads_day { 2 } else { 1 })
  month_text = date.month.zero_pad(if chosen.pads_month { 2 } else { 1 })
  is_short = chosen.has_short_year and 2000 <= date.year <= 2099
  year_text = if is_short { (date.year - 2000).zero_pad(2) } else { "{date.year}" }
  parts: List<Text> = if is_month_first {
    [month_text, day_text, year_text]
  } else {
    [day_text, month_text, year_text]
  }

  parts.join(if chosen.has_stops { "." } else { "/" })
}

// These run from 1999 to 2103.
type Day = Int where -10_000 <= it <= 28_000

// The first of the three Feasts has been held.
fn community_on(dates: [Text]) -> Folder {
  Folder {
    passages: List.filled_by(4, at => passage("p{at}", 20)),
    feasts: dates[..3].map(date => feast(date, "Feast", 1)),
    picks: [reading(dates[3], "p0"), reading(dates[4], "p1")],
    heard: [reading(dates[5], "p2"), reading(dates[6], "p3")],
  }
}

test "however the dates are written, the plan and the files are the same" (
  first: Day,
  styles: [DateStyle?; 7],
  is_month_first: Bool,
) with scenarios {
  dates = [0, 19, 38, 0, 38, 0, -170].map(later => day(first + later))
  styled = List.filled_by(7, at => written(dates[at], styles[at], is_month_first))
  order = if is_month_first { "mdy" } else { "dmy" }
  with_community(community_on(dates.map(date => "{date}")), () => {
    usual = run_command("c --out o")
    manifest = saved(".feast-programs")  // This has the name and the hash of every other file.
    expect usual.exit_code == 0

    community_on(styled).save()
    expect run_command("c --out o --dates {order}") == usual
    expect saved(".feast-programs") == manifest
  })
}
