import ./feasts { KeptRow }
import ./samples { feast, passage, reader, row }

// Returns the language and the reader of each pick.
fn Casting.cast_all(edit self, gathering: Feast) -> Text {
  readings = @start_feast(gathering)
  readings.map(reading => "{reading.version.language}:{reading.reader?.name else "-"}").join(" ")
}

fn cast_alone(gathering: Feast) -> Text {
  var casting = Casting()
  casting.cast_all(gathering)
}

fn open_picks(ids: [Str]) -> List<Pick> {
  ids.map(id => Pick { passage: passage(id, [("en", 10), ("es", 12)]) })
}

fn three_readers() -> List<Frozen<Reader>> {
  [reader("Ana", ["en"]), reader("Ben", ["en"]), reader("Cy", ["en"])]
}

test "turns are shared within a Feast, and from one Feast to the next" {
  gathering = Feast { ..feast(open_picks(["a", "b"])), readers: three_readers() }
  var casting = Casting()
  expect casting.cast_all(gathering) == "en:Ana en:Ben"
  expect casting.cast_all(gathering) == "en:Cy en:Ana"
  expect casting.cast_all(gathering) == "en:Ben en:Cy"
}

test "languages alternate" {
  expect cast_alone(Feast { ..feast(open_picks(["a", "b", "c"])), languages: ["en", "es"] })
    == "en:Ana es:Ana en:Ana"
}

test "a reader whom the host named isn't given the other picks first" {
  var picks = open_picks(["a", "b"])
  picks[1].reader = "Ana"
  expect cast_alone(Feast { ..feast(picks), readers: three_readers() }) == "en:Ben en:Ana"
}

test "a long pick goes to someone who accepts its length" {
  readers = [reader("Ana", ["en"], :up_to(9)), reader("Ben", ["en"], :up_to(10))]
  expect cast_alone(Feast { ..feast(open_picks(["a", "b"])), readers }) == "en:Ben en:Ben"
}

test "a pick that nobody at the Feast may read in its languages has no reader" {
  readers = [reader("Ana", ["en"], :up_to(9)), reader("Ben", ["es"])]
  expect cast_alone(Feast { ..feast(open_picks(["a"])), readers }) == "en:-"
  expect cast_alone(Feast { ..feast(open_picks(["a"])), readers: [] }) == "en:-"
}

test "a named reader who hasn't accepted the pick is neither given it nor replaced" {
  var picks = open_picks(["a"])
  picks[0].reader = "Ana"
  readers = [reader("Ana", ["en"], :up_to(9)), reader("Ben", ["en"])]
  expect cast_alone(Feast { ..feast(picks), readers }) == "en:-"
}

test "a named reader who hasn't accepted the pick doesn't lose a turn by it" {
  var picks = open_picks(["a"]) + [Pick { passage: passage("b", [("en", 1)]) }]
  picks[0].reader = "Ana"
  readers = [reader("Ana", ["en"], :up_to(9)), reader("Ben", ["en"])]
  expect cast_alone(Feast { ..feast(picks), readers }) == "en:- en:Ana"
}

test "a named reader who isn't at the Feast isn't given the pick" {
  var picks = open_picks(["a"])
  picks[0].reader = "Ben"
  expect cast_alone(feast(picks)) == "en:-"
}

test "a host can go outside the Feast's languages" {
  var picks = open_picks(["a", "b"])
  picks[0].language = "es"
  picks[1].reader = "Ben"
  picks.push(Pick { passage: passage("c", [("fa", 5), ("es", 5)]) })
  readers = [reader("Ana", ["en", "es"]), reader("Ben", ["es"])]
  expect cast_alone(Feast { ..feast(picks), readers }) == "es:Ana es:Ben es:Ana"
}

// Both languages are the Feast's. Ana reads either, and Ben and Cy one each.
fn bilingual(take picks: List<Pick>, take kept: List<KeptRow>) -> Feast {
  readers = [reader("Ana", ["en", "es"]), reader("Ben", ["en"]), reader("Cy", ["es"])]
  Feast { ..feast(picks), languages: ["en", "es"], readers, kept }
}

test "a pick keeps its row's language and reader, or else the language, or else neither" {
  (language, name, expected) = each(
    ("es", "Cy", "es:Cy"),
    ("es", "Ben", "es:Ana"),
    ("es", "Gone", "es:Ana"),
    ("fa", "Cy", "en:Ana"),
  )
  expect cast_alone(bilingual(open_picks(["a"]), [row("a", language, name)])) == expected
}

test "the host's own choice of reader or language goes before the row's" {
  kept: List<KeptRow> = [row("a", "es", "Cy")]
  pick = open_picks(["a"])[0]
  expect cast_alone(bilingual([Pick { ..pick, reader: "Ana" }], kept)) == "es:Ana"
  expect cast_alone(bilingual([Pick { ..pick, reader: "Ben" }], kept)) == "en:Ben"
  expect cast_alone(bilingual([Pick { ..pick, language: "en" }], kept)) == "en:Ana"
}

test "a row doesn't take a pick outside the Feast's languages, but the host still can" {
  kept: List<KeptRow> = [row("a", "es", "Ana")]
  pick = open_picks(["a"])[0]
  expect cast_alone(Feast { ..feast([pick]), kept }) == "en:Ana"
  expect cast_alone(Feast { ..feast([Pick { ..pick, reader: "Ana" }]), kept }) == "en:Ana"
  expect cast_alone(Feast { ..feast([Pick { ..pick, language: "es" }]), kept }) == "es:Ana"
}

test "a pick that had no reader stays so only while nobody may read it" {
  gathering = bilingual(open_picks(["a"]), [row("a", "es", none)])
  expect cast_alone(gathering) == "es:Ana"
  expect cast_alone(Feast { ..gathering, readers: [reader("Ben", ["en"])] }) == "en:Ben"
  expect cast_alone(Feast { ..gathering, readers: [] }) == "es:-"
}

test "a reader who keeps a pick isn't given the other picks first" {
  kept: List<KeptRow> = [row("b", "en", "Ana")]
  expect cast_alone(Feast { ..feast(open_picks(["a", "b"])), readers: three_readers(), kept })
    == "en:Ben en:Ana"
}

test "a named pick and its row are one turn, and a row that the host overrules is none" {
  var picks = open_picks(["a", "b", "c", "d"])
  picks[0].reader = "Ana"
  kept: List<KeptRow> = [row("a", "en", each("Ana", "Ben"))]
  expect cast_alone(Feast { ..feast(picks), readers: three_readers(), kept })
    == "en:Ana en:Ben en:Cy en:Ana"
}

test "a pick that keeps its row is one turn, and no more" {
  kept: List<KeptRow> = [row("a", "en", "Ana")]
  picks = open_picks(["a", "b", "c", "d"])
  expect cast_alone(Feast { ..feast(picks), readers: three_readers(), kept })
    == "en:Ana en:Ben en:Cy en:Ana"
}
