// What adding readings does to a program.
part of adding

// The program is as it was before, apart from some of these passages just before any closing.
pub spec fn only_appends(program: Program, before: Program, passages: [Frozen<Passage>]) -> Bool {
  identical(program.feast, before.feast)
    and before.added_end() <= program.added_end()
    and (every i in 0..before.added_end() { identical(program.readings[i], before.readings[i]) })
    and identical(program.readings[program.added_end()..], before.readings[before.added_end()..])
    and every i in before.added_end()..program.added_end() {
      passages.has(program.readings[i].passage)
    }
}

spec fn has_one_more(program: Program, before: Program, added: Reading) -> Bool {
  at = before.added_end()
  identical(program.readings, before.readings[..at] + [added] + before.readings[at..])
}

// Whatever has been added in the last fifth serves a theme or a language.
pub spec fn has_no_filler(program: Program) -> Bool {
  every at in program.feast.picks.size..program.added_end() {
    not only_fills_last_fifth(program.feast, chosen_before(program, at), program.readings[at])
  }
}
