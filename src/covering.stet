// Gives each of a Feast's themes and languages a reading, or as many of them as there's room for.
import ./adding { add_first, add_if_possible, has_no_filler, only_appends }
import ./casting { Casting }
import ./passages { Passage, Version }
import ./programs { Program, Reading }

// Following the ranking can use up the time, or the only passage, that a later theme or language
// needed. A search doesn't, but it prefers short passages to rested ones, so its answer is only
// used if it leaves fewer without.
pub fn cover_themes_and_languages(
  edit program: Program,
  ranked: [Frozen<Passage>],
  edit casting: Casting,
) {
  claim only_appends(program, old program, ranked)
  claim if has_no_filler(old program) { has_no_filler(program) }

  var by_rank = program, casting_by_rank = casting
  cover_by_rank(edit by_rank, ranked, edit casting_by_rank)
  unmet = by_rank.unheard_themes().size + by_rank.unheard_languages().size
  if unmet > 0 and best_cover(program, ranked) is some(cover) and cover.unmet < unmet {
    for (at, language) in cover.readings {
      invariant only_appends(program, old program, ranked)
      invariant if has_no_filler(old program) { has_no_filler(program) }

      passage = ranked[at]
      serves = not program.has_language(language)
        or program.unheard_themes().any(theme => passage.themes.has(theme))
      was_added =
        add_if_possible(edit program, passage, edit casting, it => it.language == language)
      if not (serves and was_added) {
        panic("each of a cover's readings fits, and serves a theme or a language that had none")
      }
    }
  } else {
    program = by_rank
    casting = casting_by_rank
  }
}

// At first, each theme and language may take only its share of the time, so that one long passage
// doesn't crowd out the others.
fn cover_by_rank(edit program: Program, ranked: [Frozen<Passage>], edit casting: Casting) {
  claim only_appends(program, old program, ranked)
  claim if has_no_filler(old program) { has_no_filler(program) }

  themes = program.feast.themes
  languages = program.feast.languages
  for keeps_to_share in [true, false] {
    invariant if has_no_filler(old program) { has_no_filler(program) }

    for theme in themes {
      invariant if has_no_filler(old program) { has_no_filler(program) }

      if program.has_theme(theme) { continue }
      limit = if keeps_to_share { fair_share(program) } else { program.seconds_left() }
      on_theme = ranked.filter(passage => passage.themes.has(theme))
      add_first(edit program, on_theme, edit casting, version => version.seconds <= limit)
    }

    for language in languages {
      invariant if has_no_filler(old program) { has_no_filler(program) }

      if program.has_language(language) { continue }
      limit = if keeps_to_share { fair_share(program) } else { program.seconds_left() }
      add_first(edit program, ranked, edit casting, version => {
        version.language == language and version.seconds <= limit
      })
    }
  }
}

// One reading can cover both a theme and a language. Some theme or language has to be missing.
fn fair_share(program: Program) -> Int {
  program.seconds_left() / max(program.unheard_themes().size, program.unheard_languages().size)
}

// Each further theme or language doubles the work.
const most_to_search_for = 10

// Each reading is a position among the ranked passages, and a language. `unmet` counts the themes
// and languages that would still have none.
data Cover { readings: List<(Size, Text)>, seconds: Int, unmet: Int }

// Returns the shortest of the covers that leave the fewest unmet, or none if too many are missing.
fn best_cover(program: Program, ranked: [Frozen<Passage>]) -> Cover? {
  themes = program.unheard_themes()
  languages = program.unheard_languages()
  missing = themes.size + languages.size
  if missing > most_to_search_for { return none }

  // This has the best cover so far for each set of them, which is written with a bit for each.
  var covers: List<Cover?> = List.filled(1 << missing, none)
  covers[0] = Cover { readings: [], seconds: 0, unmet: missing }
  for at, passage in ranked {
    options = passage.versions
      .filter(version => could_add(program, passage, version))
      .map(version => {
        meets = themes.map(theme => passage.themes.has(theme))
          + languages.map(language => language == version.language)
        (bits_of(meets), version)
      })

    // A set only grows, so going downward never extends a cover that already has this passage.
    for met in reverse 0..covers.size {
      for (meets, version) in options {
        cover = covers[met] else break
        grown = met | meets
        seconds = cover.seconds + version.seconds
        if grown == met or seconds > (covers[grown]?.seconds else program.seconds_left()) {
          continue
        }

        longer = Cover {
          readings: cover.readings + [(at, version.language)],
          seconds,
          unmet: missing - u64(grown).count_ones(),
        }

        if covers[grown] is some(rival) and rival.cost() <= longer.cost() { continue }
        covers[grown] = longer
      }
    }
  }

  covers.filter_map(cover => cover).min_by(cover => cover.cost())
}

// A tie goes to the passages that are ranked first.
fn Cover.cost(self) -> (Int, Int, List<(Size, Text)>) { (@unmet, @seconds, @readings) }

fn could_add(program: Program, passage: Frozen<Passage>, version: Version) -> Bool {
  reader = program.feast.readers.first_where(reader => reader.accepts(version)) else return false
  program.can_add(Reading(passage, version, reader))
}

fn bits_of(flags: [Bool]) -> Int {
  var bits = 0
  for flag in flags {
    bits = bits * 2 + if flag { 1 } else { 0 }
  }

  bits
}
