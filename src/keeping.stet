// Starts a program from its host's picks and its closing, and from what it had when it was handed
// out.
part claims/keeping, proofs/keeping

import ./casting { Casting }
import ./feasts { Feast, KeptRow }
import ./passages { Passage, Version }
import ./programs { Program, Reading, is_suitable }
import ./readers { is_willing }

// A row that isn't a pick's or the closing's, and whose passage the community still has.
data Candidate { row: KeptRow, passage: Frozen<Passage> }

// Returns the picks, as many of the other rows as the Feast can still have, and the closing.
pub fn start_program(feast: Feast, passages: [Frozen<Passage>], edit casting: Casting) -> Program {
  claim identical(result.feast, feast) and has_only_rows(result, passages)
  claim keeps_what_it_can(result, passages)

  candidates = candidates_for(feast, passages)
  as_kept = readings_as_kept(feast, candidates)
  var program = Program(feast, casting.start_feast(feast, as_kept))
  add_as_they_were(edit program, as_kept, edit casting)
  proof all_that_can_stay_have(program, passages, candidates, as_kept)
  spec before = program
  recast_the_rest(edit program, candidates, edit casting)
  proof still_keeps(program, before, passages)
  program
}

fn candidates_for(feast: Feast, passages: [Frozen<Passage>]) -> List<Candidate> {
  claim are_the_candidates(result, feast, passages)

  feast.kept.filter(row => not feast.is_pick_or_closing(row.id)).filter_map(row => {
    passage = try passages.first_where(passage => passage.id == row.id)
    Candidate { row, passage }
  })
}

// Returns each row's own reading, if its reader is there and willing.
fn readings_as_kept(feast: Feast, candidates: [Candidate]) -> List<Reading> {
  claim are_the_readings_as_kept(result, feast, candidates)

  candidates.filter_map(candidate => {
    Candidate { row, passage } = candidate
    version = try passage.version_in(row.language)
    reader = try feast.readers.first_where(it => row.reader == it.name and it.accepts(version))
    Reading(passage, version, reader)
  })
}

fn add_as_they_were(edit program: Program, as_kept: [Reading], edit casting: Casting) {
  claim only_adds(program, old program, as_kept)
  claim every reading in as_kept { not program.can_add(reading) }

  for at, reading in as_kept {
    invariant only_adds(program, old program, as_kept)
    invariant every earlier in as_kept[..at] { not program.can_add(earlier) }

    if not program.can_add(reading) { continue }
    casting.count_language(reading)
    program.add(reading)
  }
}

// This comes second, so that a reading that has to change never takes the time of one that needn't.
fn recast_the_rest(edit program: Program, candidates: [Candidate], edit casting: Casting) {
  claim only_inserts(program, old program, candidates) and loses_nothing(program, old program)

  var place = program.feast.picks.size
  for Candidate { row, passage } in candidates {
    invariant only_inserts(program, old program, candidates) and loses_nothing(program, old program)

    if not program.has(passage) {
      reading = casting.cast_to_add(program, passage, version => version.language == row.language)
        else casting.cast_to_add(program, passage, _ => true)
        else continue
      casting.record(reading)
      program.insert(place, reading)
    }

    place += 1
  }
}
