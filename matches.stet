// Says where each hit stands in the text that the caller passed in.

import ./classes { Classes }
import ./decision { Decision }
import ./finder { Hit }
import ./proofs/occurrences { are_in_order, found_by }
import ./proofs/report { encoded }
import ./proofs/searching { found_of }
import ./proofs/spanning
import ./proofs/terms { visible }
import ./spans

pub data Match {
  // The phrase's index in the list that was passed in.
  phrase: Size,
  // Byte offsets in the text that was passed in, so the match is `text[start..end]`.
  start: Size,
  end: Size,
  // Where it starts, counted from 1, in visible code points.
  line: Size,
  column: Size,
}

// `decisions` are those that were made about `chars`, and `hits` were found in its cleaned text.
pub fn locate(hits: [Hit], chars: [Char], decisions: [Decision], classes: Classes) -> List<Match> {
  proved require are_in_order(found_of(hits), visible(classes, chars).size)
  claim found_by(classes, chars, result) == found_of(hits)

  places = spans.find(chars, classes, decisions)
  var matches = List<Match>(), passed = 0, offset = 0
  matches.reserve(hits.size)
  for at, hit in hits {
    invariant found_by(classes, chars, matches) == found_of(hits[..at])
    invariant passed == if at == 0 { 0 } else { places[hits[at - 1].end - 1].end }
    invariant offset == encoded(chars[..passed]).size and offset <= 4 * passed

    prove found_of(hits)[at].start == hit.start
    span = hit.span(places)
    prove visible(classes, chars[..passed]).size <= hit.start
    prove passed <= span.start < span.end <= chars.size
    proof spanning.counts_in_bytes_too(classes, chars, span.start)
    proof spanning.counts_in_bytes_too(classes, chars, span.end)
    start = offset + bytes_between(chars, passed, span.start)
    end = start + bytes_between(chars, span.start, span.end)
    matches.push(Match { phrase: hit.phrase, start, end, line: hit.line, column: hit.column })
    passed = span.end
    offset = end
  }

  matches
}

fn bytes_between(chars: [Char], start: Size, end: Size) -> Size {
  require start <= end <= chars.size
  claim result <= 4 * (end - start)
  claim result == encoded(chars[..end]).size - encoded(chars[..start]).size

  var bytes = 0
  for at in start..end { bytes += chars[at].utf8_size() }

  bytes
}
