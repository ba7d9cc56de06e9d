// Finds each visible character together with its kept selector or tags. A match takes in whole
// spans, and a cut falls only at the end of one.

import ./classes { Classes }
import ./decision { Decision }
import ./proofs/pass { class_of }
import ./proofs/spanning { are_exact, are_spans_of, has_nothing_adrift }

// These count characters, and not bytes.
pub data Span { start: Size, end: Size }

// Returns a span for each visible character. `decisions` are those that were made about `chars`. A
// clean text needs none, since nothing would be removed from it.
pub fn find(chars: [Char], classes: Classes, decisions: [Decision] = []) -> List<Span> {
  spec is_clean = decisions.is_empty() and has_nothing_adrift(classes, chars)

  claim are_spans_of(result, classes, chars)
  claim if is_clean { are_exact(result, classes, chars) }

  var spans = List<Span>(), offset = 0, next = 0

  // A character that has a decision is hidden, so it needs no room. This is only an estimate.
  spans.reserve(max(chars.size - decisions.size, 0))
  for at, char in chars {
    invariant 0 <= offset <= 4 * at and are_spans_of(spans, classes, chars[..at])

    class = classes.of(char)
    prove class == class_of(classes, char)
    if not class.is_hidden {
      spans.push(Span { start: at, end: at + 1 })
    } else if class.is_selector_or_tag() {
      // The decisions are in order, so each is passed only once. No closer is added before a
      // selector or a tag, so the first decision at its offset is its own.
      while next < decisions.size and decisions[next].offset < offset { next += 1 }
      is_removed = next < decisions.size and decisions[next].action() is :removed
      if not is_removed and edit spans.last() is some(span) { span.end = at + 1 }
    }

    offset += char.utf8_size()
  }

  spans
}
