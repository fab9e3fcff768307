// How a program differs from the rows that were kept for it.
import ./feasts { KeptRow }
import ./programs { Program }

// If only the order differs, both lists are empty.
pub data Change { was: List<KeptRow>, now: List<KeptRow> }

// Returns none if the program is as its rows have it, or if it has no rows.
pub fn of(program: Program) -> Change? {
  claim (result is none) == (program.feast.kept.size == 0 or is_as_it_was(program))

  // Every row and every reading is either on both sides, or is listed.
  claim if result is some(change) {
    (every row in program.feast.kept {
      change.was.has(row) != any reading in program.readings { reading.as_row() == row }
    })
      and every reading in program.readings {
        change.now.has(reading.as_row()) != program.feast.kept.has(reading.as_row())
      }
  }

  before = program.feast.kept
  if before.is_empty() { return none }
  after = program.readings.map(reading => reading.as_row())
  if after == before { return none }
  Change {
    was: before.filter(row => not after.has(row)),
    now: after.filter(row => not before.has(row)),
  }
}

spec fn is_as_it_was(program: Program) -> Bool {
  rows = program.feast.kept
  rows.size == program.readings.size
    and every i in 0..rows.size { rows[i] == program.readings[i].as_row() }
}
