// What it means for a kept reading to change only if it has to. This is only for claims.
part of keeping

// A row that isn't a pick's or the closing's stays as it is if it suits the Feast and its reader is
// there and willing, unless it's too long for what's left by those and by the rows that do stay.
pub spec fn keeps_what_it_can(program: Program, passages: [Frozen<Passage>]) -> Bool {
  feast = program.feast
  every row in feast.kept {
    if passages.first_where(it => it.id == row.id) is some(passage) {
      every version in passage.versions {
        if could_stay(feast, row, passage, version) {
          (any reading in program.readings { reading.as_row() == row })
            or seconds_spoken_for(feast, program.readings) + version.seconds > feast.minutes * 60
        }
      }
    }
  }
}

spec fn could_stay(feast: Feast, row: KeptRow, passage: Passage, version: Version) -> Bool {
  not feast.is_set(row.id)
    and is_suitable(feast, passage)
    and feast.languages.has(row.language)
    and is_still_willing(feast, row, version)
}

spec fn is_still_willing(feast: Feast, row: KeptRow, version: Version) -> Bool {
  version.language == row.language
    and any reader in feast.readers { row.reader == reader.name and is_willing(reader, version) }
}

// The time that's taken by the picks, the closing and the readings that are as their rows have
// them.
spec fn seconds_spoken_for(feast: Feast, readings: [Reading]) -> Int {
  readings.sum(reading => {
    is_spoken_for = feast.is_set(reading.passage.id) or feast.kept.has(reading.as_row())
    if is_spoken_for { reading.version.seconds } else { 0 }
  })
}
