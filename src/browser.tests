// As much of a browser as the tests need: it reads a page's elements, and works out which of the
// style's rules apply to each. It panics at any markup or selector that it doesn't know, so that
// a change to the pages can't get past it.

pub type Medium = screen | print

// `parent` and `previous` are positions in the page's list of elements.
pub data Element { tag: Text, class: Text?, parent: Size?, previous: Size?, text: Text = "" }
pub data Rule { selector: List<Text>, property: Text, value: Text }
pub data Page { elements: List<Element>, rules: List<Rule> }

const known_tags =
  "html head meta title style body header section div h1 h2 h3 p bdi blockquote cite"

pub fn open(html: Str, medium: Medium = :print) -> Page {
  var elements = List<Element>(), unclosed = List<Size>()
  for piece in html.split('<').list()[1..] {
    (markup, some(text)) = piece.cut('>') else panic("a tag isn't closed")
    if markup.strip_prefix("/") is some(tag) {
      closed = unclosed.pop() else panic("</{tag}> closes nothing")
      if elements[closed].tag != tag { panic("</{tag}> closes another element") }
    } else if markup != "!doctype html" {
      elements.push(element(markup, unclosed.last(), elements))
      if not markup.starts_with("meta ") { unclosed.push(elements.size - 1) }
    }

    for at in unclosed { elements[at].text.add(unescaped(text)) }
  }

  css = elements.filter(found => found.tag == "style").map(style => style.text).join("")
  Page { elements, rules: rules_in(css, medium) }
}

fn element(markup: Str, parent: Size?, earlier: [Element]) -> Element {
  words = markup.words().list()
  if not known_tags.words().has(words[0]) { panic("<{markup}> is an unknown tag") }
  previous = earlier.find_last_where(sibling => sibling.parent == parent)
  var made = Element { tag: words[0], class: none, parent, previous }
  for attribute in words[1..] {
    if attribute.strip_prefix("class=") is some(quoted) {
      made.class = quoted.trim_chars(ascii_set("'\""))
    } else if attribute != "dir='auto'" and made.tag != "meta" {
      panic("<{markup}> has an unknown attribute")
    }
  }

  made
}

fn unescaped(text: Str) -> Text {
  text
    .replace("&lt;", "<")
    .replace("&gt;", ">")
    .replace("&quot;", "\"")
    .replace("&#39;", "'")
    .replace("&#13;", "\r")
    .replace("&amp;", "&")
}

fn rules_in(css: Str, medium: Medium) -> List<Rule> {
  parts = css.split_text("/*").list()
  uncommented = parts[0] + parts[1..].map(part => part.cut_text("*/").1 else "").join("")
  var rules = List<Rule>(), applies = true
  for block in uncommented.split('}') {
    match block.split('{').map(part => part.trim()) {
      [""] => applies = true
      ["@media screen", selectors, body] => {
        applies = medium == :screen
        if applies { rules += declared(selectors, body) }
      }
      [selectors, body] => if applies { rules += declared(selectors, body) }
      else => panic("{block} is an unknown kind of rule")
    }
  }

  rules
}

fn declared(selectors: Str, body: Str) -> List<Rule> {
  var rules = List<Rule>()
  for written in selectors.split(',') {
    selector = written.words().map(word => "{word}")
    for declaration in body.split(';').filter(part => not part.is_blank()) {
      (name, some(value)) = declaration.cut(':') else panic("{declaration} has no value")
      if value.contains("!") { panic("{declaration} changes which rule wins") }
      rules.push(Rule { selector, property: name.trim(), value: value.trim() })
      if name.trim() == "font" {
        size = value.words().first_where(word => word.has('/')) else panic("{value} has no size")
        rules.push(Rule { selector, property: "font-size", value: size.cut('/').0 })
      }
    }
  }

  rules
}

// Returns the positions of the elements that match.
pub fn Page.find(self, selector: Str) -> List<Size> {
  words = selector.words().map(word => "{word}")
  List.filled_by(@elements.size, at => Size(at)).filter(at => @matches(at, words))
}

pub fn Page.texts(self, selector: Str) -> List<Text> {
  @find(selector).map(at => @elements[at].text)
}

fn Page.matches(self, position: Size?, selector: [Text]) -> Bool {
  if selector.any(word => word.find_in(ascii_set(":#[*~")) is not none) {
    panic("{selector.join(" ")} is an unknown kind of selector")
  }

  at = position else return false
  found = @elements[at]
  (tag, class) = selector[selector.size - 1].cut('.')
  if tag != "" and tag != found.tag { return false }
  if class is some(name) and found.class != name { return false }
  before = selector[..selector.size - 1]
  match before.last() else return true {
    ">" => @matches(found.parent, before[..before.size - 1])
    "+" => @matches(found.previous, before[..before.size - 1])
    else => @has_ancestor(at, before)
  }
}

fn Page.has_ancestor(self, at: Size, selector: [Text]) -> Bool {
  parent = @elements[at].parent else return false
  @matches(parent, selector) or @has_ancestor(parent, selector)
}

// Returns the value from the most specific rule for this element, and of those the last.
pub fn Page.style(self, at: Size, property: Str) -> Text? {
  matching = @rules.filter(rule => rule.property == property and @matches(at, rule.selector))
  matching
    .sorted_by(
      rule => (
        rule.selector.count(word => word.has('.')),
        rule.selector.count(word => word[0].is_letter()),
      )
    )
    .last()?.value
}

pub fn Page.font_points(self, at: Size) -> F64 {
  inherited = if @elements[at].parent is some(parent) { @font_points(parent) } else { 12.0 }
  size = @style(at, "font-size") else return inherited
  if size.strip_suffix("pt")?.to_float() is some(points) { return points }
  inherited * (size.strip_suffix("em")?.to_float() else panic("{size} is in an unknown unit"))
}
