// Compares cuts and matches with what Unicode says is drawn as one character (UAX 29). The laws and
// the slow model can't, since they go by the package's own classes.

import invisibles { Classes, Policy }
import unicode

import ./generated { hidden_chars, visible_chars }
import ./helpers { every_char }

// Returns each visible character that Unicode takes as part of `base` when it comes next.
fn continuations(base: Str) -> List<Char> {
  classes = Classes.standard()
  every_char().filter(c => unicode.grapheme_count("{base}{c}") == 1 and not classes.of(c).is_hidden)
}

fn is_split(base: Str, next: Char) -> Bool {
  text = "{base}{next}"
  invisibles.shorten(text, base.size).text != "" or not invisibles.search(text, [base]).is_empty()
}

test "no cut falls and no match ends before a character that continues a letter or a syllable" {
  // Unicode treats these vowel signs of Kirat Rai as Hangul's. README.md warns that we don't.
  kirat_rai = "16d63 16d67 16d68 16d69 16d6a"
  (base, split) = each(("a", ""), ("가", kirat_rai))
  all = continuations(base)
  expect all.size > 2_000
  expect all.filter(c => is_split(base, c)).map(c => Int(c).hex(4)).join(" ") == split
}

test "cleaning takes a trailing letter or cluster part for any other of its kind" {
  var plain = Classes.standard()
  plain.assign("\u{ff9e}", :letter)
  plain.assign("\u{e33}", :unspaced_letter)
  plain.assign("\u{1161}", :cluster_part)

  trailing = each('\u{ff9e}', '\u{e33}', '\u{1161}')
  policy = each(Policy {}, Policy.lenient())
  for hidden in hidden_chars {
    for other in visible_chars {
      text = "{other}{hidden}{trailing}{hidden}{other}"
      expect invisibles.clean(text, policy) == invisibles.clean(text, policy, plain)
    }
  }
}
