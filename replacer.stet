// Puts a replacement in the place of each hit, without unbalancing the direction controls.

import ./class { Item }
import ./classes { Classes }
import ./finder { Hit }
import ./neighbors { line_break }
import ./scopes { Scope, Scopes }

// `hits` were found in `cleaned`. The result has to be cleaned again, since hidden characters have
// new neighbors in it.
pub fn splice(cleaned: [Char], hits: [Hit], replacement: [Char], classes: Classes) -> List<Char> {
  inserted = balance(replacement, classes)
  places = visible_places(cleaned, classes)
  var spliced = List<Char>(), copied = 0
  for hit in hits {
    start = places[hit.start]
    end = skip_selector_or_tags(cleaned, places[hit.end - 1] + 1, classes)
    spliced.extend(cleaned[copied..start])
    spliced.extend(inserted)
    spliced.append(unpaired_controls(cleaned[start..end]))
    copied = end
  }

  spliced.extend(cleaned[copied..])
  spliced
}

// Returns the index of each visible character.
fn visible_places(chars: [Char], classes: Classes) -> List<Size> {
  var places = List<Size>()
  for at, char in chars {
    if not classes.of(char).is_hidden { places.push(at) }
  }

  places
}

fn skip_selector_or_tags(cleaned: [Char], from: Size, classes: Classes) -> Size {
  var at = from
  while at < cleaned.size and classes.of(cleaned[at]).is_selector_or_tag() { at += 1 }
  at
}

// Returns the direction controls whose partners are outside this part of a cleaned text. Its pairs
// nest, so a closer belongs to the last opener that's still unpaired.
fn unpaired_controls(part: [Char]) -> List<Char> {
  var unpaired = List<Char>()
  for char in part {
    control = scopes.control(char) else continue
    if control is :closes(_) and unpaired.last() is some(last) and scopes.is_opener(last) {
      _ = unpaired.pop()
    } else {
      unpaired.push(char)
    }
  }

  unpaired
}

// Drops the stray closers and adds the missing ones, as cleaning would. It judges nothing else,
// since that depends on where the replacement lands.
fn balance(chars: [Char], classes: Classes) -> List<Char> {
  var balanced = List<Char>(), nest = Scopes.new()
  for char in chars {
    balanced.append(close_before(edit nest, Item { char, class: classes.of(char) }))
    match scopes.control(char) {
      some(:opens(kind)) => nest.push(Scope { kind, is_kept: true })
      some(:closes(kind)) => if nest.close(kind) is :closes_nothing { continue }
      none => {}
    }

    balanced.push(char)
  }

  balanced + close_before(edit nest, line_break)
}

// Ends the scopes that `next` cuts off, and returns their closers.
fn close_before(edit nest: Scopes, next: Item) -> List<Char> {
  var closers = List<Char>()
  while nest.is_cut_off_by(next) { closers.push(nest.pop().kind.closer) }
  closers
}
