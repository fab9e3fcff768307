// Counts words, which is what a reader's limit is measured in. Where there's doubt it counts more,
// so that nobody is handed a longer text than they accepted.
import unicode

// Returns how many characters make a word in a script that has no spaces between its words.
// Without this, a page of Chinese would count as one.
table characters_per_word(script: unicode.Script) -> Int? {
  :han or :hiragana or :katakana or :bopomofo or :yi => 1
  :thai or :lao or :khmer or :myanmar or :tibetan => 4
  :tai_le or :new_tai_lue or :tai_tham or :tai_viet or :javanese or :balinese or :buginese => 4
  else => none
}

// An accent or an apostrophe neither starts a word nor ends it.
type Role = letter | hyphen | accent | gap

// Whatever isn't known to belong in a word is a gap, since editions part words in so many ways.
fn role_of(c: Char) -> Role {
  match c {
    'a'..='z' => :letter  // These are so common that it pays not to look them up.
    '-' | '\u{2010}' | '\u{2011}' => :hyphen
    '\'' | '‘' | '’' => :accent
    '\u{55a}'..='\u{55c}' | '\u{55e}' | '\u{5f3}' | '\u{5f4}' => :accent  // Armenian and Hebrew
    '\u{200b}' => :gap  // This is a space with no width, though its category is `format`.
    else => role_of_category(unicode.category(c))
  }
}

table role_of_category(category: unicode.Category) -> Role {
  :uppercase_letter or :lowercase_letter or :titlecase_letter => :letter
  :modifier_letter or :other_letter or :private_use or :unassigned => :letter
  :decimal_number or :letter_number => :letter
  :nonspacing_mark or :spacing_mark or :enclosing_mark or :format => :accent
  else                              => :gap
}

// `room` is how many more characters fit in the word.
type Place = between_words | in_word | after_hyphen | in_unspaced_word(room: Int)

pub fn count_words(text: Str) -> Size {
  var words: Size = 0, place = Place.between_words
  for c in text.chars {
    if c > '\u{7f}' and characters_per_word(unicode.script(c)) is some(size) {
      if place is :in_unspaced_word(room) and 0 < room < size {
        place = :in_unspaced_word(room - 1)
      } else {
        words += 1
        place = :in_unspaced_word(size - 1)
      }

      continue
    }

    match role_of(c) {
      :letter => {
        if place is not :in_word | :after_hyphen { words += 1 }
        place = :in_word
      }
      // One hyphen joins, and two are a dash.
      :hyphen => place = if place is :in_word { :after_hyphen } else { :between_words }
      :accent => {}
      :gap => place = :between_words
    }
  }

  words
}
