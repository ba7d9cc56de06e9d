// Cuts a cleaned text at the last place that fits a limit and breaks nothing.

import ./classes { Classes }
import ./tokens { Token }

pub fn cut(cleaned: [Char], limit: Int, classes: Classes) -> List<Char> {
  cleaned[..last_cut(cleaned, limit, classes)]
}

// Returns how many characters stay.
fn last_cut(cleaned: [Char], limit: Int, classes: Classes) -> Size {
  text = tokens.read(cleaned, classes)
  var end = 0, bytes = 0, seen = 0
  for at, char in cleaned {
    bytes += char.utf8_size()
    if bytes > limit { break }
    if not classes.of(char).is_hidden { seen += 1 }
    if ends_token(cleaned, at, classes) and may_cut_at(text, seen) { end = at + 1 }
  }

  end
}

// Whether `cleaned[at]` is the last of a visible character and its selector or tags.
fn ends_token(cleaned: [Char], at: Size, classes: Classes) -> Bool {
  class = classes.of(cleaned[at])
  (not class.is_hidden or class.is_selector_or_tag())
    and not (cleaned.get(at + 1) is some(next) and classes.of(next).is_selector_or_tag())
}

// Whether a cut may fall after the first `end` tokens.
fn may_cut_at(text: [Token], end: Size) -> Bool {
  last = text.get(end - 1) else return false
  tokens.may_end_at(text, end)
    and last.class is not :virama
    and not tokens.starts_cr_lf(text, end - 1)
}
