// Puts a replacement in the place of each hit, without unbalancing the direction controls.

import ./class { Item }
import ./classes { Classes }
import ./finder { Hit }
import ./neighbors { line_break }
import ./proofs/occurrences { are_in_order, with_replaced }
import ./proofs/searching { found_of }
import ./proofs/splicing { controls_are_hidden, slices_alike }
import ./proofs/terms { visible }
import ./scopes { Scopes }
import ./spans { Span }

// `hits` were found in `cleaned`. The result has to be cleaned again, since hidden characters have
// new neighbors in it.
pub fn splice(cleaned: [Char], hits: [Hit], replacement: [Char], classes: Classes) -> List<Char> {
  spec seen = visible(classes, cleaned)
  spec shown = visible(classes, replacement)
  spec all = found_of(hits)

  proved require are_in_order(all, seen.size)
  claim visible(classes, result) == with_replaced(seen, all, shown)

  inserted = balance(replacement, classes)
  places = spans.find(cleaned, classes)
  var spliced = List<Char>(), copied = 0
  spec var passed = 0
  for at, hit in hits {
    invariant passed == if at == 0 { 0 } else { all[at - 1].end }
    invariant 0 <= copied <= cleaned.size and 0 <= passed <= seen.size
    invariant visible(classes, cleaned[..copied]).size == passed
    invariant visible(classes, spliced) == with_replaced(seen[..passed], all[..at], shown)

    Span { start, end } = hit.span(places)
    prove passed <= hit.start
    proof slices_alike(classes, cleaned, copied, start)
    spliced.extend(cleaned[copied..start])
    prove visible(classes, spliced) == with_replaced(seen[..hit.start], all[..at], shown)
    spliced.extend(inserted)
    proof controls_are_hidden(classes, unpaired_controls(cleaned[start..end]))
    spliced.append(unpaired_controls(cleaned[start..end]))
    prove visible(classes, spliced) == with_replaced(seen[..hit.start], all[..at], shown) + shown
    copied = end
    spec passed = hit.end
  }

  proof slices_alike(classes, cleaned, copied, cleaned.size)
  spliced.extend(cleaned[copied..])
  spliced
}

// Returns the direction controls whose partners are outside this part of a cleaned text. Its pairs
// nest, so a closer belongs to the last opener that's still unpaired.
fn unpaired_controls(part: [Char]) -> List<Char> {
  claim every c in result { scopes.control(c) is not none }

  var unpaired = List<Char>()
  for char in part {
    control = scopes.control(char) else continue
    if control is :closes(_) and unpaired.last() is some(last) and scopes.is_opener(last) {
      _ = unpaired.pop()
    } else {
      unpaired.push(char)
    }
  }

  unpaired
}

// Drops the stray closers and adds the missing ones, as cleaning would. It judges nothing else,
// since that depends on where the replacement lands.
fn balance(chars: [Char], classes: Classes) -> List<Char> {
  claim visible(classes, result) == visible(classes, chars)

  var balanced = List<Char>(), nest = Scopes.new()
  for at, char in chars {
    invariant visible(classes, balanced) == visible(classes, chars[..at])

    step = nest.read(Item { char, class: classes.of(char) })
    for kind in step.left_open { balanced.push(kind.closer) }
    if step.role is not :stray_closer { balanced.push(char) }
  }

  for kind in nest.read(line_break).left_open { balanced.push(kind.closer) }
  balanced
}
