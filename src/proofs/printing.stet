// What's printed in a part of a page is printed in the whole.
part of printing

pub spec fn joined(parts: [Html]) -> [u8] { parts.flat_map(part => part.text().bytes) }

pub proof fn prints_within(outer: [u8], inner: [u8], versions: [Version]) {
  require outer.contains(inner), prints(inner, versions)
  claim prints(outer, versions)

  prove every start in 0..=outer.size {
    if appears_at(outer, inner, start) { prints(outer, versions) }
  } by {
    prints_from(outer, inner, start, versions)
  }
}

proof fn prints_from(outer: [u8], inner: [u8], start: Int, versions: [Version]) {
  require appears_at(outer, inner, start), prints(inner, versions)
  claim prints(outer, versions)
  decreases versions.size

  if versions.last() is some(last) {
    earlier = versions[..versions.size - 1]
    prove every at in 0..=inner.size {
      if prints(inner[..at], earlier) and inner[at..].contains(quoted(last)) {
        prints(outer, versions)
      }
    } by {
      prints_from(outer[..start + at], inner[..at], start, earlier)
      prove appears_at(outer[start + at..], inner[at..], 0)
    }
  }
}

pub proof fn prints_joined(parts: [Html], versions: [Version]) {
  require has_one_each(parts, versions)
  claim prints(joined(parts), versions)
  decreases parts.size

  if parts.last() is some(last) {
    earlier = parts[..parts.size - 1]
    prints_joined(earlier, versions[..versions.size - 1])

    // The last part comes straight after the earlier ones,
    prove joined(parts) == joined(earlier) + last.text().bytes

    // so a cut at the start of it leaves those on one side,
    prove joined(parts)[..joined(earlier).size] == joined(earlier)

    // and it on the other.
    prove joined(parts)[joined(earlier).size..] == last.text().bytes
  }
}

pub proof fn translations_within(
  page: [u8],
  parts: [Html],
  at: Int,
  passage: Passage,
  languages: [Text],
) {
  require 0 <= at < parts.size, page.contains(joined(parts))
  require has_translations(parts[at].text().bytes, passage, languages)
  claim has_translations(page, passage, languages)
}
