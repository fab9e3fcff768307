// Says when two things that people typed are the same. A key is only compared, and never printed.
import unicode

// Names match whatever their case and spacing, and whichever keyboard or web page they came from.
pub fn name_key(typed: Str) -> Text {
  // Invisible marks go first, since one can stand between two spaces, or a letter and its accent.
  spaced = unicode.words(visible(typed)).join(" ")

  // The heh is mended before decomposing, which would leave an ae in its place.
  folded = unicode.name_key(heh_in_name(spaced))

  // Letters are matched last. Folding has given İ its dot, and decomposing bares a letter that had
  // a mark, such as the i of í or the yeh of ئ.
  var key = ""
  for c in with_one_i(unicode.nfd(folded)).chars { key.push_char(common_form(c)) }
  key
}

// Texts match if they have the same letters and digits, since editions differ in all the rest. One
// that has none, such as a sign that stands for music, is compared as a name.
pub fn wording_key(text: Str) -> Text {
  // Decomposing goes before folding, since a sign such as № can hold a capital. It also takes the
  // marks off their letters, so that they can be left out.
  folded = unicode.fold_full(unicode.nfkd(text))

  // Letters are matched before anything is left out, or an apostrophe such as ʼ, which Unicode
  // counts as a letter, would stay.
  var letters = ""
  for typed in heh_in_text(with_one_i(folded)).chars {
    c = without_wasla(common_form(typed))
    if is_part_of_wording(c) { letters.push_char(c) }
  }

  if letters.is_empty() { name_key(text) } else { letters }
}

fn visible(typed: Str) -> Text {
  var text = ""
  for c in typed.chars {
    if not unicode.is_default_ignorable(c) { text.push_char(c) }
  }

  text
}

fn is_part_of_wording(c: Char) -> Bool {
  if c <= '\u{7f}' { return c is 'a'..='z' | '0'..='9' }
  category = unicode.category(c)
  if c.is_space() or is_sign(category) { return false }
  if unicode.is_default_ignorable(c) or c == '\u{640}' { return false }  // It stretches Arabic.

  // Accents and the common Arabic vowel marks have no script of their own, whereas Indic and Thai
  // vowels do. Arabic's other marks include small letters, such as a waw that lengthens a vowel.
  match unicode.script(c) {
    :inherited => false
    :arabic => category is not :nonspacing_mark | :modifier_letter
    else => true
  }
}

table is_sign(category: unicode.Category) -> Bool {
  :open_punctuation or :close_punctuation or :initial_punctuation or :final_punctuation => true
  :connector_punctuation or :dash_punctuation or :other_punctuation => true
  :math_symbol or :currency_symbol or :modifier_symbol or :other_symbol => true
  :format => true  // One of these marks the end of a verse.
  else    => false
}

// Returns one character for all those that people type for the same thing, depending on their
// keyboard or their publisher.
fn common_form(c: Char) -> Char {
  match c {
    // Names such as Bahá’í are full of apostrophes, and each publisher has its own.
    '‘' | '’' | '‛' | '′' | '`' | '´' | '＇' | '\u{2b9}' | '\u{2bb}'..='\u{2bf}' => '\''
    '\u{2010}' | '\u{2011}' => '-'

    // Where an Arabic keyboard has a yeh, a kaf and digits, a Persian one has its own.
    '\u{649}' | '\u{64a}' => '\u{6cc}'
    '\u{643}' => '\u{6a9}'
    '\u{660}'..='\u{669}' => Char.of(u32(Int(c) - 0x660 + 0x6f0)) else panic("it's a Persian digit")
    else => c
  }
}

const dot_above = '\u{307}'

// Turkish has an i with a dot and one without, and a sheet can't say which an I is the capital of.
// So they're one letter. The text is folded and decomposed, which makes İ an i and a dot.
fn with_one_i(text: Str) -> Text {
  merged = text.replace("ı", "i")
  if not merged.contains("{dot_above}") { return merged }

  // The dot may come after the letter's other marks.
  var undotted = "", letter: Char? = none
  for c in merged.chars {
    if unicode.category(c) != :nonspacing_mark { letter = c }
    if c != dot_above or letter != 'i' { undotted.push_char(c) }
  }

  undotted
}

// People type the heh with hamza as one character, or as a heh and a hamza. Unicode doesn't count
// those as one, but takes the first for an ae and a hamza. So in a name, an ae is a heh if it has
// that hamza. In a text, where marks don't count, it always is.
const heh = "\u{647}"
const ae = "\u{6d5}"
const hamza = "\u{654}"
const heh_with_hamza = "\u{6c0}"

// Composing joins an ae to its hamza, even if a vowel mark was typed between them.
fn heh_in_name(name: Str) -> Text { unicode.nfc(name).replace(heh_with_hamza, "{heh}{hamza}") }

fn heh_in_text(decomposed: Str) -> Text { decomposed.replace(ae, heh) }

// The wasla is a mark on an alef, but decomposing doesn't take it off.
fn without_wasla(c: Char) -> Char {
  if c == '\u{671}' { '\u{627}' } else { c }
}
