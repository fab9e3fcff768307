// What each step of keeping does, and why a row that can stay does.
part of keeping

// Each reading that's been added has a row, and is one of these passages.
spec fn has_only_rows(program: Program, passages: [Frozen<Passage>]) -> Bool {
  every reading in program.added() {
    program.feast.has_row(reading.passage.id) and passages.has(reading.passage)
  }
}

spec fn are_the_candidates(
  candidates: [Candidate],
  feast: Feast,
  passages: [Frozen<Passage>],
) -> Bool {
  (every it in candidates {
    feast.kept.has(it.row) and passages.has(it.passage) and it.passage.id == it.row.id
  })
    and every row in feast.kept {
      if not feast.is_set(row.id) and passages.first_where(it => it.id == row.id) is some(passage) {
        any it in candidates { it.row == row and it.passage == passage }
      }
    }
}

spec fn are_the_readings_as_kept(
  as_kept: [Reading],
  feast: Feast,
  candidates: [Candidate],
) -> Bool {
  (every reading in as_kept {
    any it in candidates { is_reading_of(reading, it, feast) }
  })
    and every it in candidates {
      every version in it.passage.versions {
        if is_still_willing(feast, it.row, version) {
          any reading in as_kept {
            is_reading_of(reading, it, feast) and reading.version == version
          }
        }
      }
    }
}

spec fn is_reading_of(reading: Reading, candidate: Candidate, feast: Feast) -> Bool {
  reading.passage == candidate.passage
    and reading.version.language == candidate.row.language
    and reading.reader is some(reader)
    and feast.readers.has(reader)
    and candidate.row.reader == reader.name
}

spec fn only_adds(program: Program, before: Program, readings: [Reading]) -> Bool {
  identical(program.feast, before.feast)
    and every reading in program.added() { before.added().has(reading) or readings.has(reading) }
}

spec fn only_inserts(program: Program, before: Program, candidates: [Candidate]) -> Bool {
  identical(program.feast, before.feast) and every reading in program.added() {
    before.added().has(reading) or any it in candidates { it.passage == reading.passage }
  }
}

spec fn loses_nothing(program: Program, before: Program) -> Bool {
  identical(program.feast, before.feast)
    and (every reading in before.readings { program.readings.has(reading) })
    and seconds_spoken_for(before.feast, program.readings)
      >= seconds_spoken_for(before.feast, before.readings)
}

proof fn all_that_can_stay_have(
  program: Program,
  passages: [Frozen<Passage>],
  candidates: [Candidate],
  as_kept: [Reading],
) {
  require are_the_candidates(candidates, program.feast, passages)
  require are_the_readings_as_kept(as_kept, program.feast, candidates)
  require every reading in program.added() { as_kept.has(reading) }
  require every reading in as_kept { not program.can_add(reading) }
  claim keeps_what_it_can(program, passages) and has_only_rows(program, passages)

  feast = program.feast

  // So far there are only picks, the closing, and rows as they were,
  prove every reading in as_kept { feast.kept.has(reading.as_row()) }
  prove every reading in program.readings {
    feast.is_set(reading.passage.id) or feast.kept.has(reading.as_row())
  }

  // so all of the time that's used is spoken for.
  prove seconds_spoken_for(feast, program.readings) == program.seconds
}

proof fn still_keeps(program: Program, before: Program, passages: [Frozen<Passage>]) {
  require keeps_what_it_can(before, passages), loses_nothing(program, before)
  claim keeps_what_it_can(program, passages)
}

// New readings take nothing from the kept ones.
pub proof fn keeps_when_extended(program: Program, before: Program, passages: [Frozen<Passage>]) {
  require keeps_what_it_can(before, passages), identical(program.feast, before.feast)
  require before.added_end() <= program.added_end()
  require every i in 0..before.added_end() { identical(program.readings[i], before.readings[i]) }
  require identical(program.readings[program.added_end()..], before.readings[before.added_end()..])
  claim keeps_what_it_can(program, passages)

  at = before.added_end()
  prove identical(
    program.readings,
    before.readings[..at] + program.readings[at..program.added_end()] + before.readings[at..],
  )

  still_keeps(program, before, passages)
}
