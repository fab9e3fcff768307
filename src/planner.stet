// Plans a year: each Feast keeps its host's picks, and the time that's left is filled.
import time
import ./casting { Casting }
import ./feasts { Feast }
import ./passages { Passage, Version }
import ./programs { Program }
import ./rotation { Rotation }

// A passage that was read at an earlier gathering.
pub data Hearing { date: time.Date, id: Text }

pub data Community { passages: List<Frozen<Passage>>, feasts: List<Feast>, heard: List<Hearing> }

// Planning such a Feast again would count passages as heard that never were.
pub fn Community.was_held(self, feast: Feast) -> Bool {
  @heard.any(hearing => hearing.date == feast.date)
}

// Returns a program for each Feast that's still to be held, in order of date.
pub fn plan_year(community: Community) -> List<Program> {
  to_plan = community.feasts.filter(feast => not community.was_held(feast))
  var rotation = Rotation(), casting = Casting(), year = List<Program>()
  for hearing in community.heard { rotation.record(hearing.id, hearing.date) }
  for feast in to_plan {
    for pick in feast.picks { rotation.record(pick.passage.id, feast.date) }
  }

  for feast in to_plan.sorted_by(feast => feast.date) {
    program = plan_feast(feast, rotation.rank(community.passages, feast), edit casting)
    for added in program.readings[feast.picks.size..] {
      rotation.record(added.passage.id, feast.date)
    }

    year.push(program)
  }

  year
}

fn plan_feast(feast: Feast, ranked: [Frozen<Passage>], edit casting: Casting) -> Program {
  var program = Program(feast, casting.start_feast(feast))
  voice_each_language(edit program, ranked, edit casting)
  for passage in ranked {
    _ = add_if_possible(edit program, passage, edit casting, _ => true)
  }

  program
}

// Gives each of the Feast's languages a reading before any has a second. At first, each may take
// only its share of the time, so that one long passage doesn't crowd out the other languages.
fn voice_each_language(edit program: Program, ranked: [Frozen<Passage>], edit casting: Casting) {
  for keeps_to_share in [true, false] {
    unheard = program.feast.languages.filter(language => not program.has_language(language))
    for done, language in unheard {
      sharers = if keeps_to_share { unheard.size - done } else { 1 }
      share = program.seconds_left() / sharers
      for passage in ranked {
        is_added = add_if_possible(edit program, passage, edit casting, version => {
          version.language == language and version.seconds <= share
        })

        if is_added { break }
      }
    }
  }
}

fn add_if_possible(
  edit program: Program,
  passage: Frozen<Passage>,
  edit casting: Casting,
  is_wanted: fn(Version) -> Bool,
) -> Bool {
  reading = casting.cast(passage, program.feast.readers, version => {
    is_wanted(version)
      and version.seconds <= program.seconds_left()
      and program.feast.languages.has(version.language)
  }) else return false

  if not program.can_add(reading) { return false }

  casting.record(reading)
  program.add(reading)
  true
}
