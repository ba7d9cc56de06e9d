// Cuts a cleaned text at the last place that fits a limit and breaks nothing.

import ./class { Item }
import ./classes { Classes }
import ./scopes { Scopes }
import ./tokens { Token }

// Both closers take this many bytes.
const closer_size = 3

// Returns the start of the text, with a closer for each direction control that's open there.
pub fn cut(cleaned: [Char], limit: Int, classes: Classes) -> List<Char> {
  start = cleaned[..last_cut(cleaned, limit, classes)]
  start + closers_due(start, classes)
}

fn closers_due(chars: [Char], classes: Classes) -> List<Char> {
  var nest = Scopes.new()
  for char in chars { nest.skip(Item { char, class: classes.of(char) }) }
  nest.open.map(scope => scope.kind.closer).reversed()
}

// Returns how many characters stay.
fn last_cut(cleaned: [Char], limit: Int, classes: Classes) -> Size {
  text = tokens.read(cleaned, classes)
  var end = 0, bytes = 0, seen = 0, nest = Scopes.new()
  for at, char in cleaned {
    bytes += char.utf8_size()
    if bytes > limit { break }
    class = classes.of(char)
    if not class.is_hidden { seen += 1 }
    nest.skip(Item { char, class })
    fits = closer_size * nest.open.size <= limit - bytes
    if fits and ends_token(cleaned, at, classes) and may_cut_at(text, seen) { end = at + 1 }
  }

  end
}

// Whether `cleaned[at]` is the last of a visible character and its selector or tags.
fn ends_token(cleaned: [Char], at: Size, classes: Classes) -> Bool {
  class = classes.of(cleaned[at])
  (not class.is_hidden or class.is_selector_or_tag())
    and not (cleaned.get(at + 1) is some(next) and classes.of(next).is_selector_or_tag())
}

// Whether a cut may fall after the first `end` tokens.
fn may_cut_at(text: [Token], end: Size) -> Bool {
  last = text.get(end - 1) else return false
  tokens.may_end_at(text, end)
    and last.class is not :virama
    and not tokens.starts_cr_lf(text, end - 1)
}
