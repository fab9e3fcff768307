// Says when two things that people typed are the same. A key is only compared, and never printed.
import unicode

// Names match whatever their case and spacing, and whichever keyboard or web page they came from.
pub fn name_key(typed: Str) -> Text {
  var visible = ""
  for c in typed.chars {
    if not unicode.is_default_ignorable(c) { visible.push_char(c) }
  }

  // Unicode doesn't count the two ways of writing a heh with hamza as one.
  spaced = unicode.words(visible).join(" ")
  folded = unicode.name_key(unicode.nfc(spaced).replace("\u{6c0}", "\u{647}\u{654}"))

  // The Turkish İ folds to an i with a combining dot, which may come after the letter's other
  // marks.
  var key = "", is_on_i = false
  for part in unicode.nfd(folded).chars {
    c = usual_form(part)
    if unicode.category(c) != :nonspacing_mark { is_on_i = c == 'i' }
    if not (is_on_i and c == '\u{307}') { key.push_char(c) }
  }

  key
}

// Texts match if they have the same letters and digits, since editions differ in all the rest. One
// that has none, such as a sign that stands for music, is compared as a name.
pub fn wording_key(text: Str) -> Text {
  var letters = ""
  for typed in unicode.fold_full(unicode.nfkd(text)).chars {
    c = plain_letter(usual_form(typed))
    if is_part_of_wording(c) { letters.push_char(c) }
  }

  if letters.is_empty() { name_key(text) } else { letters }
}

fn is_part_of_wording(c: Char) -> Bool {
  if c <= '\u{7f}' { return c is 'a'..='z' | '0'..='9' }
  if c.is_space() or unicode.is_punctuation_or_symbol(c) { return false }
  if unicode.is_default_ignorable(c) or c == '\u{640}' { return false }  // It stretches Arabic.

  category = unicode.category(c)
  if category == :format { return false }  // One of these marks the end of a verse.

  // Accents and the common Arabic vowel marks have no script of their own, whereas Indic and Thai
  // vowels do. Arabic's other marks include small letters, such as a waw that lengthens a vowel.
  match unicode.script(c) {
    :inherited => false
    :arabic => category is not :nonspacing_mark | :modifier_letter
    else => true
  }
}

// These letters have a mark that decomposing them doesn't cleanly take off.
fn plain_letter(c: Char) -> Char {
  match c {
    '\u{671}' => '\u{627}'  // The alef with wasla
    '\u{6d5}' => '\u{647}'  // U+06C0, the heh with hamza, leaves this ae and not a heh.
    else => c
  }
}

// Returns one character for all those that are typed in its place, and can hardly be told from it.
fn usual_form(c: Char) -> Char {
  match c {
    // Names such as Bahá’í are full of apostrophes, and each publisher has its own.
    '‘' | '’' | '‛' | '′' | '`' | '´' | '＇' | '\u{2b9}' | '\u{2bb}'..='\u{2bf}' => '\''
    '\u{2010}' | '\u{2011}' => '-'
    'ı' => 'i'                          // Either may be meant by an I.
    '\u{649}' | '\u{64a}' => '\u{6cc}'  // The Arabic yeh, and the Persian
    '\u{643}' => '\u{6a9}'              // The Arabic kaf, and the Persian
    '\u{660}'..='\u{669}' => Char.of(u32(Int(c) - 0x660 + 0x6f0)) else panic("it's a Persian digit")
    else => c
  }
}
