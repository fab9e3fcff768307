// What a person should look at before the programs are handed out.
import ./communities { Community }
import ./feasts { Feast, Pick }
import ./programs { Program, Reading }

pub fn minutes_and_seconds(seconds: Int) -> Text { "{seconds / 60}:{(seconds % 60).zero_pad(2)}" }

pub fn for_program(program: Program) -> List<Text> {
  feast = program.feast
  var warnings = List<Text>()
  for at, reading in program.readings {
    if reading.reader is none and program.pick_or_closing_at(at) is some(asked) {
      warnings.push(no_reader(asked, reading))
    }
  }

  left = program.seconds_left()
  if left < 0 {
    warnings.push("The host's picks run {minutes_and_seconds(-left)} over. All are kept.")
  } else if not program.is_nearly_full() {
    warnings.push("It's {minutes_and_seconds(left)} short, as no other suitable passage fits.")
  }

  for theme in program.unheard_themes() { warnings.push("Nothing is on the theme \"{theme}\".") }
  for language in program.unheard_languages() { warnings.push("Nothing is read in {language}.") }

  for reading in program.readings {
    missing = feast.missing_languages(reading.passage)
    if missing.is_empty() { continue }
    warnings.push("\"{reading.passage.id}\" has no translation in {missing.join(" or ")}.")
  }

  warnings
}

fn no_reader(pick: Pick, reading: Reading) -> Text {
  who = if pick.reader is some(name) { "{name} hasn't" } else { "none of this Feast's readers has" }
  length = reading.version.words.with_noun("word", "words")
  "\"{pick.passage.id}\" needs a reader: {who} accepted {length} in {reading.version.language}."
}

// These often come from a misspelled id, language or theme, or a wrong date.
pub fn for_year(community: Community, year: [Program]) -> List<Text> {
  // A held Feast has no program, so each of its picks was either heard that day or is pointed out.
  claim accounts_for_picks(result, community, community.feasts)

  // While there's a Feast to plan, nobody goes all year without a reading unnoticed.
  claim year.size == 0 or every name in community.reader_names {
    reads_at_a_feast(name, community, year) or result.has(no_reading(name))
  }

  known = Set.of(community.passages.map(passage => passage.id))
  unknown = Set.of(community.heard.map(hearing => hearing.id)).difference(known)
  unknown.map(id => "heard.csv names \"{id}\", which isn't in passages.csv.")
    + left_out(community, year).map(name => no_reading(name))
    + unheard_picks(community)
    + unused_themes(community)
}

// Returns the readers who have no reading all year, if there's still a Feast to give them one.
fn left_out(community: Community, year: [Program]) -> List<Text> {
  claim every name: Text {
    result.has(name)
      == (year.size > 0
        and community.reader_names.has(name)
        and not reads_at_a_feast(name, community, year))
  }

  if year.is_empty() { return [] }
  var given_a_turn = Set.of(community.turns_taken())
  for at, program in year {
    invariant every name: Text {
      given_a_turn.has(name) == reads_at_a_feast(name, community, year[..at])
    }

    given_a_turn.extend(program.readings.filter_map(reading => reading.reader?.name))
  }

  community.reader_names.filter(name => not given_a_turn.has(name))
}

spec fn reads_at_a_feast(name: Str, community: Community, year: [Program]) -> Bool {
  (any program in year {
    any reading in program.readings { reading.reader is some(reader) and reader.name == name }
  }) or community.has_had_a_turn(name)
}

fn no_reading(name: Str) -> Text { "{name} has no reading at any Feast." }

// Another gathering that's recorded on a Feast's date makes that Feast look held.
fn unheard_picks(community: Community) -> List<Text> {
  claim accounts_for_picks(result, community, community.feasts)

  heard = Set.of(community.heard.map(hearing => (hearing.date, hearing.id)))
  in_order = community.feasts.sorted_by(feast => feast.date)
  var warnings = List<Text>()
  for at, feast in in_order {
    invariant accounts_for_picks(warnings, community, in_order[..at])

    if not community.was_held(feast) { continue }
    unheard = feast.picks.filter(pick => not heard.has((feast.date, pick.passage.id)))
    warnings += unheard.map(pick => unheard_pick(pick, feast))
  }

  warnings
}

spec fn accounts_for_picks(warnings: [Text], community: Community, feasts: [Feast]) -> Bool {
  every feast in feasts {
    every pick in feast.picks {
      not community.was_held(feast)
        or (any hearing in community.heard {
          hearing.date == feast.date and hearing.id == pick.passage.id
        })
        or warnings.has(unheard_pick(pick, feast))
    }
  }
}

fn unheard_pick(pick: Pick, feast: Feast) -> Text {
  "\"{pick.passage.id}\" was picked for {feast.date}, but heard.csv doesn't list it on that date."
}

// If no Feast has a theme, any passage may be added, and so none is shelved by its own.
fn unused_themes(community: Community) -> List<Text> {
  wanted = Set.of(community.feasts.flat_map(feast => feast.themes))
  unused = community.passage_themes.filter(theme => not wanted.has(theme))
  if wanted.is_empty() or unused.is_empty() { return [] }
  names = unused.map(theme => "\"{theme}\"").join(", ")
  ["No Feast has these themes from passages.csv: {names}."]
}
