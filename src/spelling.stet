// Says when two things that people typed are the same. A key is only compared, and never printed.
import unicode

// Names match whatever their case and spacing, and whichever keyboard or web page they came from.
pub fn name_key(typed: Str) -> Text {
  var visible = ""
  for c in typed.chars {
    if not unicode.is_default_ignorable(c) { visible.push_char(usual_form(c)) }
  }

  unicode.name_key(unicode.words(visible).join(" "))
}

// Returns one character for all those that are typed in its place, and can hardly be told from it.
fn usual_form(c: Char) -> Char {
  match c {
    // Names such as Bahá’í are full of apostrophes, and each publisher has its own.
    '‘' | '’' | '‛' | '′' | '`' | '´' | '＇' | '\u{2b9}' | '\u{2bb}'..='\u{2bf}' => '\''
    '\u{2010}' | '\u{2011}' => '-'
    '\u{649}' | '\u{64a}' => '\u{6cc}'  // The Arabic yeh, and the Persian
    '\u{643}' => '\u{6a9}'              // The Arabic kaf, and the Persian
    else => c
  }
}
