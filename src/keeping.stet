// Starts a program from its host's picks, and from what it had when it was handed out.
import ./casting { Casting }
import ./feasts { Feast, KeptRow }
import ./passages { Passage }
import ./programs { Program, Reading }

// A row that isn't a pick's, and whose passage the community still has.
data Candidate { row: KeptRow, passage: Frozen<Passage> }

// Returns the picks, followed by as many of the other rows as the Feast can still have.
pub fn start_program(feast: Feast, passages: [Frozen<Passage>], edit casting: Casting) -> Program {
  claim identical(result.feast, feast) and has_only_rows(result, passages)

  candidates = candidates_for(feast, passages)
  booked = candidates.filter_map(candidate => candidate.as_it_was(feast))
  var program = Program(feast, casting.start_feast(feast, booked))
  for reading in booked {
    invariant identical(program.feast, feast) and has_only_rows(program, passages)

    if not program.can_add(reading) { continue }
    casting.count_language(reading)
    program.add(reading)
  }

  recast_the_rest(edit program, candidates, edit casting)
  program
}

// Each reading after the picks has a row, and is one of these passages.
spec fn has_only_rows(program: Program, passages: [Frozen<Passage>]) -> Bool {
  every reading in program.readings[program.feast.picks.size..] {
    program.feast.has_row(reading.passage.id) and passages.has(reading.passage)
  }
}

fn candidates_for(feast: Feast, passages: [Frozen<Passage>]) -> List<Candidate> {
  feast.kept.filter(row => not feast.has_pick(row.id)).filter_map(row => {
    passage = try passages.first_where(passage => passage.id == row.id)
    Candidate { row, passage }
  })
}

// Returns the row's own reading, if its reader is there and willing.
fn Candidate.as_it_was(self, feast: Feast) -> Reading? {
  version = try @passage.version_in(@row.language)
  reader = try feast.readers.first_where(it => @row.reader == it.name and it.accepts(version))
  Reading(@passage, version, reader)
}

// This comes second, so that a reading that has to change never takes the time of one that needn't.
fn recast_the_rest(edit program: Program, candidates: [Candidate], edit casting: Casting) {
  claim only_inserts(program, old program, candidates)

  var place = program.feast.picks.size
  for Candidate { row, passage } in candidates {
    invariant only_inserts(program, old program, candidates)

    if not program.has(passage) {
      reading = casting.cast_to_add(program, passage, version => version.language == row.language)
        else casting.cast_to_add(program, passage, _ => true)
        else continue
      casting.record(reading)
      program.insert(place, reading)
    }

    place += 1
  }
}

spec fn only_inserts(program: Program, before: Program, candidates: [Candidate]) -> Bool {
  picks = before.feast.picks.size
  identical(program.feast, before.feast) and every reading in program.readings[picks..] {
    before.readings[picks..].has(reading) or any it in candidates { it.passage == reading.passage }
  }
}
