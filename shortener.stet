// Finds the last place to cut a cleaned text that fits a limit and breaks nothing.

import bitset { BitSet }

import ./class { Item }
import ./classes { Classes }
import ./proofs/cuts { best_cut }
import ./proofs/nesting { closers_for }
import ./proofs/pass { class_of }
import ./proofs/report { encoded }
import ./proofs/shortening { allows_cut_after, is_room }
import ./proofs/spanning { has_nothing_adrift }
import ./proofs/terms { awaited_by, is_balanced, visible }
import ./scopes { Scopes }
import ./spans
import ./tokens

// Both closers take this many bytes.
const closer_size = 3

// Returns how many characters stay. That leaves room for a closer for each direction control that's
// open there, which cleaning them adds.
pub fn last_cut(cleaned: [Char], limit: Int, classes: Classes) -> Size {
  proved require limit >= 0, is_balanced(classes, cleaned, []), has_nothing_adrift(classes, cleaned)
  claim result == best_cut(classes, cleaned, limit, cleaned.size)

  room = count_that_fits(cleaned, limit, classes)
  may_cut_after = allowed_cuts(cleaned, room + 1, classes)

  // One more character shows whether the last span runs past the room.
  places = spans.find(cleaned.first_items(room + 1), classes)
  for at, span in reverse places {
    proof shortening.tries_span(classes, cleaned, limit, room, places, at)
    if span.end <= room and may_cut_after.has(at) { return span.end }
  }

  0
}

// Returns the most characters that fit together with the closers that are due after them.
fn count_that_fits(cleaned: [Char], limit: Int, classes: Classes) -> Size {
  proved require limit >= 0, is_balanced(classes, cleaned, [])
  claim is_room(classes, cleaned, limit, result)

  var bytes = 0, nest = Scopes.new()
  for at, char in cleaned {
    invariant bytes == encoded(cleaned[..at]).size and bytes + closer_size * nest.open.size <= limit
    invariant closers_for(nest.open) == awaited_by(classes, cleaned[..at])

    prove class_of(classes, char) == classes.of(char)
    proof pass.awaits_one_more(classes, cleaned, at)
    bytes += char.utf8_size()
    _ = nest.read(Item { char, class: classes.of(char) })
    if closer_size * nest.open.size > limit - bytes { return at }
  }

  cleaned.size
}

// Returns those of the first `count` visible characters that a cut may fall after. Tokens take a
// lot of memory, so only a bit is kept for each, and they're gone before the spans are found.
fn allowed_cuts(cleaned: [Char], count: Size, classes: Classes) -> BitSet {
  claim every at: Int {
    result.has(at) == (at < count and allows_cut_after(classes, cleaned, at))
  }

  text = tokens.read(cleaned, classes)
  var allowed = BitSet.new()
  for at in 0..min(count, text.size) {
    is_allowed = tokens.may_end_at(text, at + 1)
      and text[at].class is not :virama
      and not tokens.starts_cr_lf(text, at)
    if is_allowed { allowed.add(at) }
  }

  allowed
}
