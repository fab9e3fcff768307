import ./browser { Medium }
import ./communities { Community }
import ./feasts { Pick }
import ./passages { Passage }
import ./planner
import ./samples { feast, passage, reader }

fn plan(take gathering: Feast) -> Program {
  planner.plan_year(Community { passages: [], feasts: [gathering], heard: [] })[0]
}

fn texts(page: Html) -> List<Text> { browser.open(page.text()).texts("blockquote") }
fn sources(page: Html) -> List<Text> { browser.open(page.text()).texts("blockquote + cite") }

fn expect_printed_exactly(text: Text, source: Text, translated: Text, translated_source: Text) {
  versions = [Version("en", source, text), Version("es", translated_source, translated)]
  pick = Pick { passage: Frozen.of(Passage { id: "a", themes: [], versions }), language: "es" }
  program = plan(Feast { ..feast([pick]), languages: ["en", "es"] })
  for page in [program_page(program), cards_page(program)] {
    expect texts(page) == [translated] and sources(page) == [translated_source]
  }

  expect texts(translations_page(program)) == [text, translated]
  expect sources(translations_page(program)) == [source, translated_source]
}

test "every page has the whole text and its source" (a: Text, b: Text, c: Text, d: Text) {
  expect_printed_exactly(a, b, c, d)
}

test "markup, spacing, accents and direction marks are printed as supplied" {
  expect_printed_exactly(
    "\n  <b>\"A\" &amp; 'B'</b>\r\n\r\n\te\u{301} é ",
    "</cite><script>",
    "\u{200f}می\u{200c}خوانیم\u{a0}۱۹",
    "Bahá’í & co.",
  )
}

fn two_readings() -> Program {
  picks = [Pick { passage: passage("a", [("en", 1)]) }, Pick { passage: passage("b", [("fa", 2)]) }]
  plan(Feast { ..feast(picks), host: "<Lee>", themes: ["joy"], readers: [reader("A & B", ["en"])] })
}

test "the program names the Feast, its host and each reader" {
  page = program_page(two_readings())
  expect texts(page) == ["a ", "a a "]
  for part in [
    "<h1 dir='auto'>Bahá</h1><p>21 March 2027</p><p dir='auto'>joy</p>",
    "Hosted by <bdi>&lt;Lee&gt;</bdi>",
    "<h2>1. <bdi>A &amp; B</bdi></h2>",
    "<h2>2. (reader to be arranged)</h2>",
  ] {
    expect page.text().contains(part)
  }
}

test "a card tells its reader when to read" {
  expect cards_page(two_readings()).text().contains("Reading 1 of 2. You begin.")
  expect cards_page(two_readings())
    .text()
    .contains("Reading 2 of 2. You follow <bdi>A &amp; B</bdi>.")
}

type ReaderName = ana | ben | cy

// A name over the wrong text would have someone read what they haven't accepted.
test "each text is under its own reader's name, and its own language" (
  wishes: List<(ReaderName?, Bool)>,
) {
  var picks = List<Pick>()
  for at, (name, is_spanish) in wishes {
    versions = ["en", "es"].map(language => Version(language, "Book", "{language} {at}"))
    picks.push(Pick {
      passage: Frozen.of(Passage { id: "p{at}", themes: [], versions }),
      language: if is_spanish { "es" } else { "en" },
      reader: name?.name else "someone absent",
    })
  }

  readers = ReaderName.all.map(name => reader(name.name, ["en", "es"]))
  program = plan(Feast { ..feast(picks), languages: ["en", "es"], readers })
  names = wishes.map(((name, _)) => "{name?.name else "(reader to be arranged)"}")
  numbered = List.filled_by(names.size, at => "{at + 1}. {names[at]}")
  aloud = List.filled_by(picks.size, at => "{picks[at].language else ""} {at}")

  handout = browser.open(program_page(program).text())
  expect handout.texts("section > h2") == numbered and handout.texts("h2 + blockquote") == aloud
  cards = browser.open(cards_page(program).text())
  expect cards.texts("header > h2") == names and cards.texts("header + blockquote") == aloud

  parallel = browser.open(translations_page(program).text())
  expect parallel.texts("section > h2") == numbered
  expect parallel.texts("h3").join("|")
    == wishes
      .map(((_, is_spanish)) => {
        if is_spanish { "en|es · read aloud" } else { "en · read aloud|es" }
      })
      .join("|")
  expect parallel.texts("h3 + blockquote")
    == picks.flat_map(pick => pick.passage.versions.map(version => version.text))
}

test "listeners see what's read aloud, and where a translation is missing" {
  page = translations_page(two_readings())
  expect texts(page) == ["a ", "a a "]
  expect page.text().contains("<bdi>en</bdi></h3><p class='missing'>")
  expect page.text().contains("<bdi>fa</bdi> · read aloud")
}

fn three_readings() -> Program {
  picks = ["a", "b", "c"].map(id => Pick { passage: passage(id, [("en", 1), ("es", 1)]) })
  plan(Feast { ..feast(picks), languages: ["en", "es"] })
}

fn any_page() -> browser.Page {
  program = three_readings()
  html = each(program_page(program), cards_page(program), translations_page(program))
  browser.open(html.text(), each(Medium.all))
}

test "a card's passage is in 24-point type, and nothing on it is under 18" {
  page = browser.open(cards_page(three_readings()).text(), each(Medium.all))
  expect page.find("blockquote").map(at => page.font_points(at)) == [24.0, 24.0, 24.0]
  for at, element in page.elements {
    if ["h1", "h2", "h3", "p", "bdi", "cite"].has(element.tag) {
      expect page.font_points(at) >= 18.0
    }
  }
}

test "each card after the first starts a new sheet" {
  page = browser.open(cards_page(three_readings()).text())
  expect page.find("body > section").map(at => page.style(at, "break-before") else "auto")
    == ["auto", "page", "page"]
  expect page.find("body > section > blockquote").size == 3
}

test "a text and its source keep their line breaks, spaces and direction, and wrap at the margin" {
  page = any_page()
  quoted = page.find("blockquote") + page.find("cite")
  expect quoted.size >= 6
  for at in quoted {
    expect page.style(at, "white-space") == "pre-wrap"
    expect page.style(at, "overflow-wrap") == "anywhere"
    expect page.style(at, "unicode-bidi") == "plaintext"
    expect page.font_points(at) >= 10.0
  }

  for at in page.find("cite") { expect page.style(at, "break-before") == "avoid" }
}

// Before you add to these, make sure that it can't hide, clip or alter a text, as `height`,
// `overflow` and `text-transform` can.
const harmless_properties = """
  font font-size font-style font-weight text-align unicode-bidi white-space overflow-wrap
  margin margin-top margin-bottom padding max-width border border-bottom gap grid-template-columns
  page size break-before break-inside break-after orphans widows
  """

const harmless_settings = "display:block display:grid color:#000 background:#fff"

test "no rule of the style can hide, clip or alter a text" {
  for rule in any_page().rules {
    expect harmless_properties.words().has(rule.property)
      or harmless_settings.words().has("{rule.property}:{rule.value}")
    expect not rule.value.words().any(word => word.starts_with("-"))
  }
}

test "every page tells the browser that it's UTF-8" {
  program = three_readings()
  html = each(program_page(program), cards_page(program), translations_page(program))
  expect html.text().starts_with("<!doctype html>\n<html><head><meta charset=\"utf-8\">")
}

test "translations stand side by side, on a sheet that's turned sideways" {
  page = browser.open(translations_page(three_readings()).text())
  expect page.find("section > .columns > div > blockquote").size == 6
  for at in page.find(".columns") {
    expect page.style(at, "display") == "grid"
    expect page.style(at, "grid-template-columns") == "repeat(auto-fit, minmax(14em, 1fr))"
  }

  expect page.style(page.find("body")[0], "page") == "wide"
  expect page.rules.has(browser.Rule {
    selector: ["@page", "wide"],
    property: "size",
    value: "landscape",
  })
}
