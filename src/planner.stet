// Plans a year: each Feast has its host's picks, its closing and any kept rows, and the time that's
// left is filled.
part proofs/filling

import time
import ./adding { add_if_possible, has_no_filler, only_appends }
import ./casting { Casting }
import ./claims/filling {
  adds_only_from, chosen_before, has_room_for, is_added, is_expected, is_full, is_heard_near,
  is_heard_on, is_in_history, only_fills_last_fifth, repeats_no_filler,
}
import ./communities { Community }
import ./covering
import ./feasts { Feast }
import ./keeping
import ./passages { Passage }
import ./programs { Program }
import ./rotation { Rotation }

// Returns a program for each Feast that's still to be held, in order of date.
pub fn plan_year(community: Community) -> List<Program> {
  // Each such Feast gets one program, and no other does. That program's copy of the Feast has the
  // same picks, readers and all else, so its claims are about what the community asked for.
  claim is_permutation(
    result.map(program => program.feast),
    community.feasts.filter(feast => not community.was_held(feast)),
  )

  claim every j in 0..result.size {
    every i in 0..j { result[i].feast.date <= result[j].feast.date }
  }

  // Nothing is added that the community didn't supply.
  claim every program in result { adds_only_from(program, community.passages) }

  // A kept reading only changes if its Feast can no longer have it as it was.
  claim every program in result { keeping.keeps_what_it_can(program, community.passages) }

  // With a fifth of the time or less left, nothing that's heard within 180 days is added just to
  // fill it, and a Feast with kept rows gets no new filler at all.
  claim every i in 0..result.size { repeats_no_filler(community, result[..i], result[i]) }

  // The time is filled, apart from that.
  claim every i in 0..result.size { is_full(community, result[..i], result[i]) }

  to_plan = community.feasts.filter(feast => not community.was_held(feast))
  var rotation = first_rotation(community), casting = Casting(community.turns_taken())
  var year = List<Program>()
  in_order = to_plan.sorted_by(feast => feast.date)
  for at, feast in in_order {
    invariant identical(year.map(program => program.feast), in_order[..at])
    invariant every program in year { adds_only_from(program, community.passages) }
    invariant every program in year { keeping.keeps_what_it_can(program, community.passages) }
    invariant has_every_hearing(rotation, community, year)
    invariant every i in 0..year.size { repeats_no_filler(community, year[..i], year[i]) }
    invariant every i in 0..year.size { is_full(community, year[..i], year[i]) }

    var program = keeping.start_program(feast, community.passages, edit casting)
    spec started = program
    add_new_readings(edit program, rotation.rank(community.passages, feast), rotation, edit casting)
    proof keeping.keeps_when_extended(program, started, community.passages)

    // The rotation has every hearing, so what `add_new_readings` claims of it holds of the sheets
    // too.
    prove every id: Text {
      rotation.is_well_rested(id, feast.date) != is_heard_near(community, year, id, feast.date)
    }

    prove repeats_no_filler(community, year, program)
    prove is_full(community, year, program)
    ids = program.added().map(added => added.passage.id)
    prove every id: Text { ids.has(id) == is_added(program, id, feast.date) }
    rotation.record_all(ids, feast.date)
    year.push(program)
  }

  year
}

// Returns the hearings that are known before anything is planned.
fn first_rotation(community: Community) -> Rotation {
  claim has_every_hearing(result, community, [])

  var rotation = Rotation()
  for at, hearing in community.heard {
    invariant every id: Text, date: time.Date {
      rotation.hearings(id).has(date) == is_in_history(community.heard[..at], id, date)
    }

    rotation.record(hearing.id, hearing.date)
  }

  for at, feast in community.feasts {
    invariant every id: Text, date: time.Date {
      rotation.hearings(id).has(date)
        == (is_in_history(community.heard, id, date)
          or is_expected(community, community.feasts[..at], id, date))
    }

    if not community.was_held(feast) {
      rotation.record_all(feast.picks_and_closing().map(pick => pick.passage.id), feast.date)
      rotation.record_all(feast.kept.map(row => row.id), feast.date)
    }
  }

  rotation
}

fn add_new_readings(
  edit program: Program,
  ranked: [Frozen<Passage>],
  rotation: Rotation,
  edit casting: Casting,
) {
  claim only_appends(program, old program, ranked)
  claim if has_no_filler(old program) { has_rested_filler(program, rotation) }
  claim is_filled_from(program, ranked, rotation)

  feast = program.feast
  covering.cover_themes_and_languages(edit program, ranked, edit casting)
  for at, passage in ranked {
    invariant only_appends(program, old program, ranked)
    invariant if has_no_filler(old program) { has_rested_filler(program, rotation) }
    invariant is_filled_from(program, ranked[..at], rotation)

    if program.is_nearly_full() and not may_fill_last_fifth(feast, passage, rotation) { continue }
    _ = add_if_possible(edit program, passage, edit casting, _ => true)
  }
}

// A program that has been handed out isn't printed again just for that.
fn may_fill_last_fifth(feast: Feast, passage: Passage, rotation: Rotation) -> Bool {
  feast.kept.is_empty() and rotation.is_well_rested(passage.id, feast.date)
}
