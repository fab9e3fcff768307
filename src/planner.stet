// Plans a year: each Feast keeps its host's picks, and the time that's left is filled.
import time
import ./casting { Casting }
import ./covering
import ./feasts { Feast }
import ./passages { Passage, Version }
import ./programs { Program, is_suitable }
import ./readers { is_willing }
import ./rotation { Rotation }

// A passage that was read at an earlier gathering.
pub data Hearing { date: time.Date, id: Text, reader: Text? = none }

pub data Community { passages: List<Frozen<Passage>>, feasts: List<Feast>, heard: List<Hearing> }

// Planning such a Feast again would count passages as heard that never were.
pub fn Community.was_held(self, feast: Feast) -> Bool {
  claim result == any hearing in @heard { hearing.date == feast.date }

  @heard.any(hearing => hearing.date == feast.date)
}

// Returns the reader's name for each reading at a Feast that was held. Other gatherings don't
// count, or a newcomer would be first in line until they'd caught up with years of history.
pub fn Community.turns_taken(self) -> List<Text> {
  dates = Set.of(@feasts.map(feast => feast.date))
  @heard.filter(hearing => dates.has(hearing.date)).filter_map(hearing => hearing.reader)
}

// Returns a program for each Feast that's still to be held, in order of date.
pub fn plan_year(community: Community) -> List<Program> {
  // Each such Feast gets one program, and no other does. That program's copy of the Feast has the
  // same picks, readers and all else, so its claims are about what the community asked for.
  claim is_permutation(
    result.map(program => program.feast),
    community.feasts.filter(feast => not community.was_held(feast)),
  )

  claim every j in 0..result.size {
    every i in 0..j { result[i].feast.date <= result[j].feast.date }
  }

  // Nothing is added that the community didn't supply.
  claim every program in result { adds_only_from(program, community.passages) }

  // With a fifth of the time or less left, nothing that's heard within 180 days is added just to
  // fill it.
  claim every i in 0..result.size {
    every at in result[i].feast.picks.size..result[i].readings.size {
      if only_fills_last_fifth(result[i], at) {
        not is_heard_near(
          community,
          result[..i],
          result[i].readings[at].passage.id,
          result[i].feast.date,
        )
      }
    }
  }

  // The time is filled.
  claim every program in result { is_full(program, community.passages) }

  to_plan = community.feasts.filter(feast => not community.was_held(feast))
  var rotation = Rotation(), casting = Casting(community.turns_taken()), year = List<Program>()
  for hearing in community.heard { rotation.record(hearing.id, hearing.date) }
  for feast in to_plan {
    for pick in feast.picks { rotation.record(pick.passage.id, feast.date) }
  }

  in_order = to_plan.sorted_by(feast => feast.date)
  for at, feast in in_order {
    invariant identical(year.map(program => program.feast), in_order[..at])
    invariant every program in year { adds_only_from(program, community.passages) }
    invariant every program in year { is_full(program, community.passages) }

    program = plan_feast(feast, rotation.rank(community.passages, feast), edit casting)
    for added in program.readings[feast.picks.size..] {
      rotation.record(added.passage.id, feast.date)
    }

    year.push(program)
  }

  year
}

spec fn adds_only_from(program: Program, passages: [Frozen<Passage>]) -> Bool {
  every i in program.feast.picks.size..program.readings.size {
    passages.has(program.readings[i].passage)
  }
}

// A fifth of the time or less was left for this reading, and it isn't the first on any of the
// Feast's themes, or in its language.
spec fn only_fills_last_fifth(program: Program, at: Int) -> Bool {
  earlier = program.readings[..at]
  added = program.readings[at]
  earlier.sum(reading => reading.version.seconds) * 5 >= program.feast.minutes * 60 * 4
    and (any reading in earlier { reading.version.language == added.version.language })
    and every theme in program.feast.themes {
      not added.passage.themes.has(theme)
        or any reading in earlier { reading.passage.themes.has(theme) }
    }
}

spec fn is_heard_near(community: Community, earlier: [Program], id: Str, date: time.Date) -> Bool {
  any heard: time.Date {
    is_heard_on(community, earlier, id, heard) and -180 <= time.days_between(heard, date) <= 180
  }
}

// It's in the history, or is picked for a Feast that's still to be held, or is in one of the
// programs that were planned earlier.
spec fn is_heard_on(community: Community, earlier: [Program], id: Str, date: time.Date) -> Bool {
  (any hearing in community.heard { hearing.id == id and hearing.date == date })
    or (any feast in community.feasts {
      feast.date == date
        and not community.was_held(feast)
        and any pick in feast.picks { pick.passage.id == id }
    })
    or any program in earlier {
      program.feast.date == date and any reading in program.readings { reading.passage.id == id }
    }
}

spec fn is_full(program: Program, passages: [Frozen<Passage>]) -> Bool {
  every passage in passages { not has_room_for(program, passage) }
}

// The passage suits the Feast and isn't in its program, and someone there would read it in one of
// the Feast's languages in the time that's left.
spec fn has_room_for(program: Program, passage: Passage) -> Bool {
  feast = program.feast
  is_suitable(feast, passage)
    and (every reading in program.readings { reading.passage.id != passage.id })
    and any version in passage.versions {
      feast.languages.has(version.language)
        and program.seconds + version.seconds <= feast.minutes * 60
        and any reader in feast.readers { is_willing(reader, version) }
    }
}

fn plan_feast(feast: Feast, ranked: [Frozen<Passage>], edit casting: Casting) -> Program {
  claim identical(result.feast, feast) and adds_only_from(result, ranked)
  claim is_full(result, ranked)

  var program = Program(feast, casting.start_feast(feast))
  cover_themes_and_languages(edit program, ranked, edit casting)
  for at, passage in ranked {
    invariant identical(program.feast, feast) and adds_only_from(program, ranked)
    invariant is_full(program, ranked[..at])

    _ = add_if_possible(edit program, passage, edit casting, _ => true)
  }

  program
}

// Gives each of the Feast's themes and languages one reading. The search prefers short passages to
// rested ones, so its answer is only used if following the ranking would leave more without.
fn cover_themes_and_languages(
  edit program: Program,
  ranked: [Frozen<Passage>],
  edit casting: Casting,
) {
  claim identical(program.feast, old program.feast)
  claim if adds_only_from(old program, ranked) { adds_only_from(program, ranked) }

  var by_rank = program, casting_by_rank = casting
  cover_by_rank(edit by_rank, ranked, edit casting_by_rank)
  unmet = by_rank.unheard_themes().size + by_rank.unheard_languages().size
  if unmet > 0 and covering.best_cover(program, ranked) is some(cover) and cover.unmet < unmet {
    for (at, language) in cover.readings {
      was_added =
        add_if_possible(edit program, ranked[at], edit casting, it => it.language == language)
      if not was_added { panic("a cover's readings all fit") }
    }
  } else {
    program = by_rank
    casting = casting_by_rank
  }
}

// At first, each theme and language may take only its share of the time, so that one long passage
// doesn't crowd out the others.
fn cover_by_rank(edit program: Program, ranked: [Frozen<Passage>], edit casting: Casting) {
  claim identical(program.feast, old program.feast)
  claim if adds_only_from(old program, ranked) { adds_only_from(program, ranked) }

  themes = program.feast.themes
  languages = program.feast.languages
  for keeps_to_share in [true, false] {
    for theme in themes {
      if program.has_theme(theme) { continue }
      limit = if keeps_to_share { fair_share(program) } else { program.seconds_left() }
      on_theme = ranked.filter(passage => passage.themes.has(theme))
      add_first(edit program, on_theme, edit casting, version => version.seconds <= limit)
    }

    for language in languages {
      if program.has_language(language) { continue }
      limit = if keeps_to_share { fair_share(program) } else { program.seconds_left() }
      add_first(edit program, ranked, edit casting, version => {
        version.language == language and version.seconds <= limit
      })
    }
  }
}

// One reading can cover both a theme and a language. Some theme or language has to be missing.
fn fair_share(program: Program) -> Int {
  program.seconds_left() / max(program.unheard_themes().size, program.unheard_languages().size)
}

fn add_first(
  edit program: Program,
  ranked: [Frozen<Passage>],
  edit casting: Casting,
  is_wanted: fn(Version) -> Bool,
) {
  for passage in ranked {
    if add_if_possible(edit program, passage, edit casting, is_wanted) { return }
  }
}

fn add_if_possible(
  edit program: Program,
  passage: Frozen<Passage>,
  edit casting: Casting,
  is_wanted: fn(Version) -> Bool,
) -> Bool {
  reading = casting.cast(passage, program.feast.readers, version => {
    is_wanted(version)
      and version.seconds <= program.seconds_left()
      and program.feast.languages.has(version.language)
  }) else return false

  if not program.can_add(reading) { return false }

  casting.record(reading)
  program.add(reading)
  true
}
