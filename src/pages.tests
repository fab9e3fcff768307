import ./feasts { Pick }
import ./passages { Passage }
import ./planner { Community }
import ./samples { feast, passage, reader }

fn plan(take gathering: Feast) -> Program {
  planner.plan_year(Community { passages: [], feasts: [gathering], heard: [] })[0]
}

// Returns what a browser would show in each element that begins with `opening`.
fn contents(page: Html, opening: Str) -> List<Text> {
  page.text().split_text(opening).list()[1..].map(rest => {
    rest.cut('<').0
      .replace("&lt;", "<")
      .replace("&gt;", ">")
      .replace("&quot;", "\"")
      .replace("&#39;", "'")
      .replace("&#13;", "\r")
      .replace("&amp;", "&")
  })
}

fn texts(page: Html) -> List<Text> { contents(page, "<blockquote dir='auto'>") }
fn sources(page: Html) -> List<Text> { contents(page, "<cite dir='auto'>") }

fn expect_printed_exactly(text: Text, source: Text, translated: Text, translated_source: Text) {
  versions = [Version("en", source, text), Version("es", translated_source, translated)]
  pick = Pick { passage: Frozen.of(Passage { id: "a", themes: [], versions }), language: "es" }
  program = plan(Feast { ..feast([pick]), languages: ["en", "es"] })
  for page in [program_page(program), cards_page(program)] {
    expect texts(page) == [translated] and sources(page) == [translated_source]
  }

  expect texts(translations_page(program)) == [text, translated]
  expect sources(translations_page(program)) == [source, translated_source]
}

test "every page has the whole text and its source" (a: Text, b: Text, c: Text, d: Text) {
  expect_printed_exactly(a, b, c, d)
}

test "markup, spacing, accents and direction marks are printed as supplied" {
  expect_printed_exactly(
    "\n  <b>\"A\" &amp; 'B'</b>\r\n\r\n\te\u{301} é ",
    "</cite><script>",
    "\u{200f}می\u{200c}خوانیم\u{a0}۱۹",
    "Bahá’í & co.",
  )
}

fn two_readings() -> Program {
  picks = [Pick { passage: passage("a", [("en", 1)]) }, Pick { passage: passage("b", [("fa", 2)]) }]
  plan(Feast { ..feast(picks), host: "<Lee>", themes: ["joy"], readers: [reader("A & B", ["en"])] })
}

test "the program names the Feast, its host and each reader" {
  page = program_page(two_readings())
  expect texts(page) == ["a ", "a a "]
  for part in [
    "<h1 dir='auto'>Bahá</h1><p>21 March 2027</p><p dir='auto'>joy</p>",
    "Hosted by <bdi>&lt;Lee&gt;</bdi>",
    "<h2>1. <bdi>A &amp; B</bdi></h2>",
    "<h2>2. (reader to be arranged)</h2>",
  ] {
    expect page.text().contains(part)
  }
}

test "a card tells its reader when to read" {
  expect cards_page(two_readings()).text().contains("Reading 1 of 2. You begin.")
  expect cards_page(two_readings())
    .text()
    .contains("Reading 2 of 2. You follow <bdi>A &amp; B</bdi>.")
}

test "listeners see what's read aloud, and where a translation is missing" {
  page = translations_page(two_readings())
  expect texts(page) == ["a ", "a a "]
  expect page.text().contains("<bdi>en</bdi></h3><p class='missing'>")
  expect page.text().contains("<bdi>fa</bdi> · read aloud")
}
