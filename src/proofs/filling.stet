// The rules for filling a Feast's time, in terms of the rotation that the planner keeps.
part of planner

spec fn has_every_hearing(rotation: Rotation, community: Community, earlier: [Program]) -> Bool {
  every id: Text, date: time.Date {
    rotation.hearings(id).has(date) == is_heard_on(community, earlier, id, date)
  }
}

spec fn has_rested_filler(program: Program, rotation: Rotation) -> Bool {
  every at in program.feast.picks.size..program.added_end() {
    not only_fills_last_fifth(program.feast, chosen_before(program, at), program.readings[at])
      or may_fill_last_fifth(program.feast, program.readings[at].passage, rotation)
  }
}

spec fn is_filled_from(program: Program, passages: [Frozen<Passage>], rotation: Rotation) -> Bool {
  every passage in passages {
    not has_room_for(program, passage)
      or (program.is_nearly_full() and not may_fill_last_fifth(program.feast, passage, rotation))
  }
}
