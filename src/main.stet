// feast-programs COMMUNITY [--keep FILE] [--out FOLDER]
import cli
import file_trees
import io
import system
import ./loading { KeptSheet, Sheets }
import ./output { NotOurs }
import ./passages { Pace, Seconds, WordsPerMinute }
import ./planner
import ./sheets { DateOrder, Mistakes }
import ./summary

// The output folder is only replaced after a check that it holds nothing of anyone else's.
claim before file_trees.save_tree_with(replaced, _, _) {
  output.check_replaceable(replaced) returned _
}

// What's saved has the pages of every program that was planned from the community's sheets.
claim before output.replace_folder(_, files) {
  last loading.read_community returned community and any planner.plan_year(planned) returned year {
    identical(planned, community) and every program in year { output.has_pages(files, program) }
  }
}

claim never uses files except [
  files.read,
  file_trees.save_tree_with,
  file_trees.TreeWriter.add_file,
]

// Plans a year of Feast devotional programs, and shows the plan. COMMUNITY is a folder with
// passages.csv, readers.csv, feasts.csv, picks.csv and heard.csv.
data Options {
  community: cli.File,
  keep: cli.File?,  // keep the programs in this earlier schedule.csv, and show what has to change
  out: cli.File?,  // write the programs, cards and translations to this folder
  pace: WordsPerMinute = passages.usual_words_per_minute,  // words read aloud in a minute
  pause: Seconds = passages.usual_pause,  // seconds after each reading
  dates: DateOrder?,  // also read dates such as 3/21/2027 (mdy) or 21.3.27 (dmy)
}

Options is cli.Cli {
  community as "COMMUNITY",
  keep as "--keep FILE",
  out as "-o --out FOLDER",
  pace as "--pace WORDS",
  pause as "--pause SECONDS",
  dates as "--dates"
}

fn read_sheet(folder: Path, name: Str) -> Text { read_csv("{folder}/{name}", name) }

fn read_csv(path: Path, name: Str) -> Text {
  io.read_text(path) catch io.Error { reason: :not_utf8, .. } {
    fail Mistakes { messages: ["{name} isn't UTF-8. In a spreadsheet, save it as \"CSV UTF-8\""] }
  }
}

// Every file has to be there, or a misnamed one would silently lose the hosts' picks.
fn read_sheets(folder: Path, keep: cli.File?) -> Sheets {
  Sheets {
    passages: read_sheet(folder, "passages.csv"),
    readers: read_sheet(folder, "readers.csv"),
    feasts: read_sheet(folder, "feasts.csv"),
    picks: read_sheet(folder, "picks.csv"),
    heard: read_sheet(folder, "heard.csv"),
    kept: keep.map(file => KeptSheet {
      file: file.text(),
      text: read_csv(file.path(), file.text()),
    }),
  }
}

fn report(exit_code: u8, messages: [Text]) -> u8 {
  for message in messages { Log.line("feast-programs: {system.unquoted_line(message)}") }
  exit_code
}

fn main() -> u8 {
  options = cli.read<Options>("feast-programs") catch e { return cli.report(e) }
  pace = Pace { words_per_minute: options.pace, pause: options.pause }
  community = loading.read_community(
    read_sheets(options.community.path(), options.keep),
    pace,
    options.dates,
  ) catch e {
    return match e {
      Mistakes(found) => report(1, found.messages)
      io.Error(reason) => report(2, ["{reason}"])
    }
  }

  year = planner.plan_year(community)
  plan = summary.year_text(community, year, is_keeping: options.keep is not none)
  if options.out is some(out) {
    output.replace_folder(out.path(), output.files_for(year, plan)) catch e {
      return match e {
        NotOurs(found) => report(3, [
          "nothing was written, since \"{found.name}\" in {out.text()} would be lost. Move it away, or choose another folder",
        ])
        else => report(3, ["can't write {out.text()}: {e}"])
      }
    }
  }

  io.with_stdout(add => add(plan)) catch e {
    return report(3, ["the plan wasn't shown in full: {e}"])
  }

  0
}
