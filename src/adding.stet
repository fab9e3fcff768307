// Adds one new reading to a program, and gives its reader the turn.
part proofs/adding

import ./casting { Casting }
import ./claims/filling { chosen_before, only_fills_last_fifth }
import ./passages { Passage, Version }
import ./programs { Program, Reading }

pub fn add_first(
  edit program: Program,
  ranked: [Frozen<Passage>],
  edit casting: Casting,
  is_wanted: fn(Version) -> Bool,
) {
  claim identical(program.feast, old program.feast)
  claim identical(program, old program)
    or (program.added().last() is some(added)
      and has_one_more(program, old program, added)
      and ranked.has(added.passage)
      and is_wanted(added.version))

  for passage in ranked {
    if add_if_possible(edit program, passage, edit casting, is_wanted) { return }
  }
}

pub fn add_if_possible(
  edit program: Program,
  passage: Frozen<Passage>,
  edit casting: Casting,
  is_wanted: fn(Version) -> Bool,
) -> Bool {
  claim if not result { identical(program, old program) }
  claim if result {
    program.added().last() is some(added)
      and has_one_more(program, old program, added)
      and added.passage == passage
      and is_wanted(added.version)
  }

  // These follow from those, and keep the proof about the last fifth quick.
  claim if result {
    identical(chosen_before(program, (old program).added_end()), old program.readings)
  }

  claim every at in 0..(old program).added_end() {
    identical(chosen_before(program, at), chosen_before(old program, at))
  }

  reading = casting.cast_to_add(program, passage, is_wanted) else return false
  casting.record(reading)
  program.add(reading)
  true
}
