// Searches for readings that give the most of a Feast's themes and languages one each. Taking them
// one at a time can use up the time, or the only passage, that a later one needed.
import ./passages { Passage, Version }
import ./programs { Program, Reading }

// Each further theme or language doubles the work.
const most_to_search_for = 10

// Each reading is a position among the ranked passages, and a language. `unmet` counts the themes
// and languages that would still have none.
pub data Cover { readings: List<(Size, Text)>, seconds: Int, unmet: Int }

// Returns the shortest of the covers that leave the fewest unmet, or none if too many are missing.
pub fn best_cover(program: Program, ranked: [Frozen<Passage>]) -> Cover? {
  themes = program.unheard_themes()
  languages = program.unheard_languages()
  missing = themes.size + languages.size
  if missing > most_to_search_for { return none }

  // This has the best cover so far for each set of them, which is written with a bit for each.
  var covers: List<Cover?> = List.filled(1 << missing, none)
  covers[0] = Cover { readings: [], seconds: 0, unmet: missing }
  for at, passage in ranked {
    options = passage.versions
      .filter(version => could_add(program, passage, version))
      .map(version => {
        meets = themes.map(theme => passage.themes.has(theme))
          + languages.map(language => language == version.language)
        (bits_of(meets), version)
      })

    // A set only grows, so going downward never extends a cover that already has this passage.
    for met in reverse 0..covers.size {
      for (meets, version) in options {
        cover = covers[met] else break
        grown = met | meets
        seconds = cover.seconds + version.seconds
        if grown == met or seconds > (covers[grown]?.seconds else program.seconds_left()) {
          continue
        }

        longer = Cover {
          readings: cover.readings + [(at, version.language)],
          seconds,
          unmet: missing - u64(grown).count_ones(),
        }

        if covers[grown] is some(rival) and rival.cost() <= longer.cost() { continue }
        covers[grown] = longer
      }
    }
  }

  covers.filter_map(cover => cover).min_by(cover => cover.cost())
}

// A tie goes to the passages that are ranked first.
fn Cover.cost(self) -> (Int, Int, List<(Size, Text)>) { (@unmet, @seconds, @readings) }

fn could_add(program: Program, passage: Frozen<Passage>, version: Version) -> Bool {
  reader = program.feast.readers.first_where(reader => reader.accepts(version)) else return false
  program.can_add(Reading(passage, version, reader))
}

fn bits_of(flags: [Bool]) -> Int {
  var bits = 0
  for flag in flags {
    bits = bits * 2 + if flag { 1 } else { 0 }
  }

  bits
}
