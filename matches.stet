// Says where each hit stands in the text that the caller passed in.

import ./classes { Classes }
import ./decision { Decision }
import ./finder { Hit }
import ./proofs/occurrences { are_in_order, found_by, visible_before }
import ./proofs/pass
import ./proofs/report { encoded }
import ./proofs/searching { found_of }
import ./proofs/terms { visible }

pub data Match {
  // The phrase's index in the list that was passed in.
  phrase: Size,
  // Byte offsets in the text that was passed in, so the match is `text[start..end]`.
  start: Size,
  end: Size,
  // Where it starts, counted from 1, in visible code points.
  line: Size,
  column: Size,
}

// The bytes from a visible character to the end of its kept selector or tags, if it has any.
data Span { start: Size, end: Size }

// `decisions` are those that were made about `chars`, and `hits` were found in its cleaned text.
pub fn locate(hits: [Hit], chars: [Char], decisions: [Decision], classes: Classes) -> List<Match> {
  proved require are_in_order(found_of(hits), visible(classes, chars).size)
  claim found_by(classes, chars, result) == found_of(hits)

  spans = visible_spans(chars, decisions, classes)
  hits.map(hit => Match {
    phrase: hit.phrase,
    start: spans[hit.start].start,
    end: spans[hit.end - 1].end,
    line: hit.line,
    column: hit.column,
  })
}

// Whether each span takes in its own visible character, and no other.
spec fn are_spans_of(spans: [Span], classes: Classes, chars: [Char]) -> Bool {
  every at, span in spans {
    span.start <= span.end <= encoded(chars).size
      and visible_before(classes, chars, span.start) == at
      and visible_before(classes, chars, span.end) == at + 1
  }
}

fn visible_spans(chars: [Char], decisions: [Decision], classes: Classes) -> List<Span> {
  claim are_spans_of(result, classes, chars) and result.size == visible(classes, chars).size

  var attached = Set<Size>()
  for made in decisions {
    if made.action() is :kept and classes.of(made.char).is_selector_or_tag() {
      attached.add(made.offset)
    }
  }

  var spans = List<Span>(), start = 0
  for at, char in chars {
    invariant start == encoded(chars[..at]).size
      and spans.size == visible(classes, chars[..at]).size
    invariant are_spans_of(spans, classes, chars[..at])

    prove pass.class_of(classes, char) == classes.of(char)
    end = start + char.utf8_size()
    if not classes.of(char).is_hidden {
      spans.push(Span { start, end })
    } else if attached.has(start) and edit spans.last() is some(span) {
      span.end = end
    }

    start = end
  }

  spans
}
