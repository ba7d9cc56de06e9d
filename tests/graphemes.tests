// Compares cuts and matches with what Unicode says is drawn as one character (UAX 29). The laws and
// the slow model can't, since they go by the package's own classes.

import invisibles { Classes }
import unicode

// Returns each visible character that Unicode takes as part of `base` when it comes next.
fn continuations(base: Str) -> List<Char> {
  classes = Classes.standard()
  var found = List<Char>()
  for code in 0..=0x10ffff {
    c = Char.of(u32(code)) else continue
    if unicode.grapheme_count("{base}{c}") == 1 and not classes.of(c).is_hidden { found.push(c) }
  }

  found
}

fn is_split(base: Str, next: Char) -> Bool {
  text = "{base}{next}"
  invisibles.shorten(text, base.size).text != "" or not invisibles.search(text, [base]).is_empty()
}

test "no cut falls and no match ends before any character that continues a letter or a syllable" {
  base = each("a", "가")
  all = continuations(base)
  expect all.size > 2_000
  expect all.filter(c => is_split(base, c)).map(c => Int(c).hex(4)) == []
}
