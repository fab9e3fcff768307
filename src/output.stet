// Writes the folder of things to print. It's replaced as a whole, so a program is never left beside
// cards from another plan.
import codec
import file_trees
import io
import sha256
import system
import ./pages { read_aloud }
import ./printing { has_translations, prints }
import ./programs { Program }
import ./schedule

pub data File { name: Text, text: Text }

// The folder holds something that a person put there or changed.
pub data NotOurs { name: Text }

// This lists each file that was written, with its hash.
const manifest_name = ".feast-programs"

// A file manager leaves these in any folder that it shows.
const desktop_litter: List<Text> = [".DS_Store", "Thumbs.db", "desktop.ini"]

// The Feast has all three pages, and each prints its readings.
pub spec fn has_pages(files: [File], program: Program) -> Bool {
  (any file in files { is_page(file, program, "program") })
    and (any file in files { is_page(file, program, "cards") })
    and any file in files {
      is_page(file, program, "translations") and every reading in program.readings {
        has_translations(file.text.bytes, reading.passage, program.feast.languages)
      }
    }
}

spec fn is_page(file: File, program: Program, kind: Str) -> Bool {
  file.name == page_name(program, kind) and prints(file.text.bytes, read_aloud(program))
}

fn page_name(program: Program, kind: Str) -> Text { "{program.feast.date}-{kind}.html" }

pub fn files_for(year: [Program], plan: Str) -> List<File> {
  claim every program in year { has_pages(result, program) }

  var files: List<File> = [
    File { name: "plan.txt", text: plan },
    File { name: "schedule.csv", text: schedule.text(year) },
  ]
  for at, program in year {
    invariant every earlier in year[..at] { has_pages(files, earlier) }

    files.push(File {
      name: page_name(program, "program"),
      text: pages.program_page(program).into_text(),
    })

    files.push(File {
      name: page_name(program, "cards"),
      text: pages.cards_page(program).into_text(),
    })

    files.push(File {
      name: page_name(program, "translations"),
      text: pages.translations_page(program).into_text(),
    })
  }

  files
}

pub fn replace_folder(folder: Path, files: [File]) {
  check_replaceable(folder)
  manifest = files.map(file => manifest_line(file.name, file.text)).join("\n")
  options = system.TreeOptions {
    max_total_bytes: Size.largest(),
    max_entries: files.size + 1,
    mode: 0o666,
    replace_target: true,
  }

  file_trees.save_tree_with(folder, options, (edit tree) => {
    for file in files { tree.add_file(file.name, fill: add => add(file.text)) }
    tree.add_file(manifest_name, fill: add => add(manifest))
  })
}

// Fails unless the folder is missing, or has only what an earlier run wrote, unchanged.
fn check_replaceable(folder: Path) {
  claim if succeeds {
    io.list_names(folder) returned _
      or io.list_names(folder) failed io.Error { reason: :missing, .. }
  }

  claim after io.list_names(_) returned names {
    if succeeds {
      every name in names { may_be_discarded(folder, name) }
    }
  }

  names = io.list_names(folder) catch io.Error { reason: :missing, .. } { return }
  manifest = if names.has(manifest_name) {
    io.read_text(path_in(folder, manifest_name))
  } else {
    ""
  }

  written = Set.of(manifest.lines())
  for at, name in names {
    invariant every earlier in names[..at] { may_be_discarded(folder, earlier) }

    path = path_in(folder, name)
    if io.stat(path)?.kind != :file { fail NotOurs { name } }
    if name == manifest_name or desktop_litter.has(name) { continue }
    if not written.has(manifest_line(name, io.read(path))) { fail NotOurs { name } }
  }
}

// Any other file has to have been read, and found in the folder's manifest by its name and hash.
spec fn may_be_discarded(folder: Path, name: Str) -> Bool {
  name == manifest_name
    or desktop_litter.has(name)
    or any io.read_text(listing, _) returned manifest {
      listing == path_in(folder, manifest_name) and any io.read(path, _) returned contents {
        path == path_in(folder, name) and manifest.lines().has(manifest_line(name, contents))
      }
    }
}

fn path_in(folder: Path, name: Str) -> Path { "{folder}/{name}" }

fn manifest_line(name: Str, contents: [u8]) -> Text {
  "{codec.hex(sha256.sha256(contents))}  {name}"
}
