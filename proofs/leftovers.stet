// Why each hidden character of a cleaned text serves a purpose there.

import ../class { Item }
import ../classes { Classes }
import ../neighbors { Ahead, Behind }
import ../policy { Policy }
import ./context { ahead_is_right, is_ahead, is_behind }
import ./pairs { allows_direction }
import ./pass {
  Scope, ahead_of, ahead_of_first, class_of, closer, closers_of, ends_before, first_item, keeps,
  open_after, output, reason_for,
}
import ./purposes { Place, end_of, place_of }
import ./terms { awaited_by }
import ./twice

// An opener has been kept only if its line allows one.
spec fn may_be_open(policy: Policy, behind: Behind, open: [Scope], ahead: Ahead) -> Bool {
  allows_direction(policy, behind, ahead) or every scope in open { not scope.is_kept }
}

pub proof fn keeps_for_a_purpose(
  policy: Policy,
  behind: Behind,
  open: [Scope],
  place: Place,
  ahead: Ahead,
) {
  spec item = Item { char: place.char, class: place.class }
  spec reason = reason_for(policy, behind, behind.last, open, item, ahead)

  require is_behind(behind, place.before), is_ahead(ahead, place.after)

  claim if reason.action is :kept { place.serves(reason, policy) }
}

// The pass has written `written`, and has `chars` left to read.
pub proof fn all_serve(
  policy: Policy,
  classes: Classes,
  written: [Char],
  behind: Behind,
  open: [Scope],
  chars: [Char],
  at: Int,
) {
  spec whole = written + output(policy, classes, behind, open, chars)

  require written.size <= at < whole.size, class_of(classes, whole[at]).is_hidden
  require is_behind(behind, end_of(classes, written))
  require may_be_open(policy, behind, open, ahead_of(classes, closers_of(open), chars))
  decreases (chars.size, open.size)

  claim place_of(classes, whole, at).has_purpose(policy)

  item = first_item(classes, chars)
  due = awaited_by(classes, whole[..at + 1])
  pass.follows_nesting(open, item)
  if ends_before(open, item) {
    scope = open[open.size - 1]
    outer = open[..open.size - 1]
    next = behind.then(closer(scope.kind), Ahead {})
    if not scope.is_kept {
      all_serve(policy, classes, written, behind, outer, chars, at)
    } else if at > written.size {
      prove whole == (written + [scope.kind.closer]) + output(policy, classes, next, outer, chars)
      all_serve(policy, classes, written + [scope.kind.closer], next, outer, chars, at)
    } else {
      twice.sees_the_same_ahead(policy, classes, next, outer, chars, due)
      ahead_is_right(classes, due, whole[at + 1..])
      prove whole[..at] == written
        and whole[at + 1..] == output(policy, classes, next, outer, chars)
    }
  } else {
    rest = chars[1..]
    ahead = ahead_of_first(classes, open, chars)
    is_kept = keeps(policy, behind, open, item, ahead)
    next = behind.then(item, ahead)
    next_open = open_after(open, item.char, is_kept)
    tail = output(policy, classes, next, next_open, rest)
    if not is_kept {
      all_serve(policy, classes, written, behind, next_open, rest, at)
    } else if at > written.size {
      prove whole == (written + [item.char]) + tail
      all_serve(policy, classes, written + [item.char], next, next_open, rest, at)
    } else {
      // The rules would keep it again if they saw the cleaned text ahead.
      second = ahead_of(classes, due, tail)
      twice.sees_the_same_ahead(policy, classes, next, next_open, rest, due)
      pass.awaits_one_more(classes, whole, at)
      prove first_item(classes, whole[at..]) == item
      pairs.stays_filled(policy, classes, behind, open, chars, awaited_by(classes, whole[..at]))
      prove keeps(policy, behind, open, item, second)
      prove whole[..at] == written and whole[at] == item.char and whole[at + 1..] == tail
      ahead_is_right(classes, due, tail)
      keeps_for_a_purpose(policy, behind, open, place_of(classes, whole, at), second)
    }
  }
}
