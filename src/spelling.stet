// Says when two things that people typed are the same. A key is only compared, and never printed.
import unicode

// Names match whatever their case and spacing, and whichever keyboard or web page they came from.
pub fn name_key(typed: Str) -> Text {
  var visible = ""
  for c in typed.chars {
    if not unicode.is_default_ignorable(c) { visible.push_char(usual_form(c)) }
  }

  unicode.name_key(unicode.words(visible).join(" "))
}

// Texts match if they have the same letters and digits, since editions differ in all the rest. One
// that has none, such as a sign that stands for music, is compared as a name.
pub fn wording_key(text: Str) -> Text {
  var letters = ""
  for typed in unicode.fold_full(unicode.nfkd(text)).chars {
    c = usual_form(typed)
    if is_part_of_wording(c) { letters.push_char(c) }
  }

  if letters.is_empty() { name_key(text) } else { letters }
}

fn is_part_of_wording(c: Char) -> Bool {
  if c <= '\u{7f}' { return c is 'a'..='z' | '0'..='9' }
  if c.is_space() or unicode.is_punctuation_or_symbol(c) { return false }
  if unicode.is_default_ignorable(c) or c == '\u{640}' { return false }  // It stretches Arabic.

  // Accents and Arabic vowel marks have no script of their own, whereas Indic and Thai vowels do.
  unicode.script(c) != :inherited
}

// Returns one character for all those that are typed in its place, and can hardly be told from it.
fn usual_form(c: Char) -> Char {
  match c {
    // Names such as Bahá’í are full of apostrophes, and each publisher has its own.
    '‘' | '’' | '‛' | '′' | '`' | '´' | '＇' | '\u{2b9}' | '\u{2bb}'..='\u{2bf}' => '\''
    '\u{2010}' | '\u{2011}' => '-'
    '\u{649}' | '\u{64a}' => '\u{6cc}'  // The Arabic yeh, and the Persian
    '\u{643}' => '\u{6a9}'              // The Arabic kaf, and the Persian
    else => c
  }
}
