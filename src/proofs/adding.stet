// What adding readings does to a program.
part of adding

// The program is as it was before, apart from some of these passages just before any closing.
pub spec fn only_appends(program: Program, before: Program, passages: [Frozen<Passage>]) -> Bool {
  identical(program.feast, before.feast)
    and before.closing_at() <= program.closing_at()
    and (every i in 0..before.closing_at() { identical(program.readings[i], before.readings[i]) })
    and identical(program.readings[program.closing_at()..], before.readings[before.closing_at()..])
    and every i in before.closing_at()..program.closing_at() {
      passages.has(program.readings[i].passage)
    }
}

spec fn has_one_more(program: Program, before: Program, added: Reading) -> Bool {
  at = before.closing_at()
  identical(program.readings, before.readings[..at] + [added] + before.readings[at..])
}

// Whatever has been added in the last fifth serves a theme or a language.
pub spec fn has_no_filler(program: Program) -> Bool {
  every at in program.feast.picks.size..program.closing_at() {
    not only_fills_last_fifth(program.feast, chosen_before(program, at), program.readings[at])
  }
}
