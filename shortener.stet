// Finds the last place to cut a cleaned text that fits a limit and breaks nothing.

import ./class { Item }
import ./classes { Classes }
import ./proofs/cuts { best_cut, is_cut }
import ./proofs/nesting { closers_for }
import ./proofs/pass { class_of }
import ./proofs/report { encoded }
import ./proofs/shortening
import ./proofs/terms { awaited_by, visible }
import ./scopes { Scopes }
import ./tokens { Token }

// Both closers take this many bytes.
const closer_size = 3

// Returns how many characters stay. That leaves room for a closer for each direction control that's
// open there, which cleaning them adds.
pub fn last_cut(cleaned: [Char], limit: Int, classes: Classes) -> Size {
  claim result == best_cut(classes, cleaned, limit, cleaned.size)

  text = tokens.read(cleaned, classes)
  var end = 0, bytes = 0, seen = 0, nest = Scopes.new()
  for at, char in cleaned {
    invariant end == best_cut(classes, cleaned, limit, at)
    invariant bytes == encoded(cleaned[..at]).size and seen == visible(classes, cleaned[..at]).size
    invariant closers_for(nest.open) == awaited_by(classes, cleaned[..at])

    bytes += char.utf8_size()
    prove bytes == encoded(cleaned[..at + 1]).size
    if bytes > limit {
      proof shortening.none_fits_later(classes, cleaned, limit, at, cleaned.size)
      break
    }

    class = classes.of(char)
    prove class == class_of(classes, char)
    if not class.is_hidden { seen += 1 }
    _ = nest.read(Item { char, class })
    proof pass.awaits_one_more(classes, cleaned, at)
    proof shortening.closing_adds_only_bytes(classes, cleaned[..at + 1])
    prove seen == visible(classes, cleaned[..at + 1]).size
    prove if at + 1 < cleaned.size {
      class_of(classes, cleaned[at + 1]) == classes.of(cleaned[at + 1])
    }

    prove is_cut(classes, cleaned, at + 1)
      == (ends_token(cleaned, at, classes) and may_cut_at(text, seen))
    fits = closer_size * nest.open.size <= limit - bytes
    if fits and ends_token(cleaned, at, classes) and may_cut_at(text, seen) { end = at + 1 }
  }

  end
}

// Whether `cleaned[at]` is the last of a visible character and its selector or tags.
fn ends_token(cleaned: [Char], at: Size, classes: Classes) -> Bool {
  class = classes.of(cleaned[at])
  (not class.is_hidden or class.is_selector_or_tag())
    and not (cleaned.get(at + 1) is some(next) and classes.of(next).is_selector_or_tag())
}

// Whether a cut may fall after the first `end` tokens.
fn may_cut_at(text: [Token], end: Size) -> Bool {
  last = text.get(end - 1) else return false
  tokens.may_end_at(text, end)
    and last.class is not :virama
    and not tokens.starts_cr_lf(text, end - 1)
}
