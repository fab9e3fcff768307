// How a program differs from the rows that were kept for it.
import ./feasts { KeptRow }
import ./programs { Program }

// If only the order differs, both lists are empty.
pub data Change { was: List<KeptRow>, now: List<KeptRow> }

// Returns none if the program is as its rows have it, or if it has no rows.
pub fn of(program: Program) -> Change? {
  before = program.feast.kept
  if before.is_empty() { return none }
  after = program.readings.map(reading => reading.as_row())
  if after == before { return none }
  Change {
    was: before.filter(row => not after.has(row)),
    now: after.filter(row => not before.has(row)),
  }
}
