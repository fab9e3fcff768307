// What it means for a Feast's time to be filled. This is only for claims, and works out when a
// passage is heard from the sheets and the programs, and not from the planner's own record.
import time
import ../communities { Community, Hearing }
import ../feasts { Feast }
import ../passages { Passage }
import ../programs { Program, Reading, is_suitable }
import ../readers { is_willing }

pub spec fn adds_only_from(program: Program, passages: [Frozen<Passage>]) -> Bool {
  every i in program.feast.picks.size..program.added_end() {
    passages.has(program.readings[i].passage)
  }
}

// `earlier` has the programs that were planned before this one.
pub spec fn repeats_no_filler(community: Community, earlier: [Program], program: Program) -> Bool {
  every at in program.feast.picks.size..program.added_end() {
    not only_fills_last_fifth(program.feast, chosen_before(program, at), program.readings[at])
      or (program.feast.kept.size == 0
        and not is_heard_near(
          community,
          earlier,
          program.readings[at].passage.id,
          program.feast.date,
        ))
  }
}

// The closing is read last, but it's there before anything is added.
pub spec fn chosen_before(program: Program, at: Int) -> [Reading] {
  program.readings[..at] + program.readings[program.added_end()..]
}

pub spec fn is_full(community: Community, earlier: [Program], program: Program) -> Bool {
  every passage in community.passages {
    not has_room_for(program, passage)
      or (leave_a_fifth_or_less(program.readings, program.feast)
        and (program.feast.kept.size > 0
          or is_heard_near(community, earlier, passage.id, program.feast.date)))
  }
}

// The passage suits the Feast and isn't in its program, and someone there would read it in one of
// the Feast's languages in the time that's left.
pub spec fn has_room_for(program: Program, passage: Passage) -> Bool {
  feast = program.feast
  is_suitable(feast, passage)
    and (every reading in program.readings { reading.passage.id != passage.id })
    and any version in passage.versions {
      feast.languages.has(version.language)
        and program.seconds + version.seconds <= feast.minutes * 60
        and any reader in feast.readers { is_willing(reader, version) }
    }
}

// The reading is new, it's added with a fifth of the time or less left, and it isn't the first in
// its language or on any of the Feast's themes.
pub spec fn only_fills_last_fifth(feast: Feast, before: [Reading], added: Reading) -> Bool {
  not feast.has_row(added.passage.id)
    and leave_a_fifth_or_less(before, feast)
    and (any reading in before { reading.version.language == added.version.language })
    and every theme in feast.themes {
      not added.passage.themes.has(theme)
        or any reading in before { reading.passage.themes.has(theme) }
    }
}

spec fn leave_a_fifth_or_less(readings: [Reading], feast: Feast) -> Bool {
  readings.sum(reading => reading.version.seconds) * 5 >= feast.minutes * 60 * 4
}

pub spec fn is_heard_near(
  community: Community,
  earlier: [Program],
  id: Str,
  date: time.Date,
) -> Bool {
  any heard: time.Date {
    is_heard_on(community, earlier, id, heard) and -180 <= time.days_between(heard, date) <= 180
  }
}

pub spec fn is_heard_on(
  community: Community,
  earlier: [Program],
  id: Str,
  date: time.Date,
) -> Bool {
  is_in_history(community.heard, id, date)
    or is_expected(community, community.feasts, id, date)
    or any program in earlier { is_added(program, id, date) }
}

pub spec fn is_in_history(heard: [Hearing], id: Str, date: time.Date) -> Bool {
  any hearing in heard { hearing.id == id and hearing.date == date }
}

// A held Feast's picks, closing and rows only count if they're in the history.
pub spec fn is_expected(community: Community, feasts: [Feast], id: Str, date: time.Date) -> Bool {
  any feast in feasts {
    feast.date == date and not community.was_held(feast) and (feast.has_row(id) or feast.is_set(id))
  }
}

pub spec fn is_added(program: Program, id: Str, date: time.Date) -> Bool {
  added = program.readings[program.feast.picks.size..program.added_end()]
  program.feast.date == date and any reading in added { reading.passage.id == id }
}
