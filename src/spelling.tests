// Turkish and Azerbaijani keep the dot of an i, or its lack of one, when they change its case.
fn in_each_case(word: Str) -> List<Text> {
  [
    unicode.upper(word),
    unicode.lower(word),
    unicode.upper(word.replace("i", "İ")),
    unicode.lower(word.replace("İ", "i").replace("I", "ı")),
  ]
}

test "every letter of every alphabet matches in either case, in a name and in a text" {
  for code in 0..0x20000 {
    c = Char.of(u32(code)) else continue
    if not (unicode.is_upper(c) or unicode.is_lower(c)) { continue }
    word = "a{c}"
    for other in in_each_case(word) {
      expect name_key(other) == name_key(word)
      expect wording_key(other) == wording_key(word)
    }
  }
}
