import ./samples { feast, passage, reader }

fn read_by(name: Str, chosen: Frozen<Passage>) -> Reading {
  require ["en", "es"].has(chosen.versions[0].language)

  Reading(chosen, chosen.versions[0], reader(name, ["en", "es"]))
}

test "a program fills to the second, and no further" {
  var program = Program(feast(), [])
  program.add(read_by("Ana", passage("a", [("en", 40)])))
  expect program.seconds_left() == 20
  expect program.can_add(read_by("Ana", passage("b", [("en", 20)])))
  expect not program.can_add(read_by("Ana", passage("b", [("en", 21)])))
}

test "a passage can't be added again in another language" {
  both = passage("a", [("en", 5), ("es", 5)])
  var program = Program(Feast { ..feast(), languages: ["en", "es"] }, [])
  program.add(read_by("Ana", both))
  expect not program.can_add(Reading(both, both.versions[1], reader("Ana", ["es"])))
}

test "what's added needs the Feast's theme or none, its language and one of its readers" {
  program = Program(Feast { ..feast(), themes: ["joy"] }, [])
  general = passage("a", [("en", 5)])
  expect program.can_add(read_by("Ana", general))
  expect program.can_add(read_by("Ana", passage("b", [("en", 5)], ["hope", "joy"])))
  expect not program.can_add(read_by("Ana", passage("c", [("en", 5)], ["grief"])))
  expect not program.can_add(read_by("Ana", passage("d", [("es", 5)])))
  expect not program.can_add(read_by("Ben", general))
  expect not program.can_add(Reading(general, general.versions[0], none))
}

test "a reader is the Feast's own, and not a namesake who accepts more" {
  program = Program(Feast { ..feast(), readers: [reader("Ana", ["en", "es"], :up_to(1))] }, [])
  expect not program.can_add(read_by("Ana", passage("a", [("en", 5)])))
}

test "a host's pick may run over" {
  long = passage("a", [("en", 100)])
  program = Program(feast([Pick { passage: long }]), [read_by("Ana", long)])
  expect program.seconds_left() == -40
}
