// Why each hidden character of a cleaned text serves a purpose there.

import ../class { Item }
import ../classes { Classes }
import ../decision { Reason }
import ../neighbors { Ahead, Behind }
import ../policy { Policy }
import ../scopes { Scope }
import ./context { is_ahead, is_behind, sees_the_start }
import ./pass {
  ahead_of, class_of, closer, first_item, is_cut_off, keeps, open_after, output, reason_for,
}
import ./purposes { Place, end_of, place_of }
import ./twice

// An opener has been kept only if its line allows one.
spec fn may_be_open(policy: Policy, behind: Behind, open: [Scope], ahead: Ahead) -> Bool {
  policy.direction is :all_lines
    or (policy.direction is :right_to_left
      and (behind.has_right_to_left or ahead.has_right_to_left))
    or every scope in open { not scope.is_kept }
}

pub proof fn keeps_for_a_purpose(
  policy: Policy,
  behind: Behind,
  open: [Scope],
  place: Place,
  ahead: Ahead,
) {
  spec reason =
    reason_for(policy, behind, open, Item { char: place.char, class: place.class }, ahead)

  require is_behind(behind, place.before), is_ahead(ahead, place.after)

  claim if reason.action is :kept { place.serves(reason, policy) }
}

// The pass has written `written`, and has `chars` left to read.
pub proof fn all_serve(
  policy: Policy,
  classes: Classes,
  written: [Char],
  behind: Behind,
  open: [Scope],
  chars: [Char],
  at: Int,
) {
  spec whole = written + output(policy, classes, behind, open, chars)

  require written.size <= at < whole.size, class_of(classes, whole[at]).is_hidden
  require is_behind(behind, end_of(classes, written))
  require may_be_open(policy, behind, open, ahead_of(classes, chars))
  decreases (chars.size, open.size)

  claim place_of(classes, whole, at).has_purpose(policy)

  item = first_item(classes, chars)
  if is_cut_off(open, item) {
    scope = open[open.size - 1]
    outer = open[..open.size - 1]
    next = behind.then(closer(scope.kind), Ahead {})
    if not scope.is_kept {
      all_serve(policy, classes, written, behind, outer, chars, at)
    } else if at > written.size {
      prove whole == (written + [scope.kind.closer]) + output(policy, classes, next, outer, chars)
      all_serve(policy, classes, written + [scope.kind.closer], next, outer, chars, at)
    } else {
      twice.sees_the_same_ahead(policy, classes, next, outer, chars)
      prove whole[..at] == written
        and whole[at + 1..] == output(policy, classes, next, outer, chars)
    }
  } else {
    rest = chars[1..]
    ahead = ahead_of(classes, rest)
    is_kept = keeps(policy, behind, open, item, ahead)
    next = behind.then(item, ahead)
    next_open = open_after(open, item.char, is_kept)
    tail = output(policy, classes, next, next_open, rest)
    if not is_kept {
      all_serve(policy, classes, written, behind, next_open, rest, at)
    } else if at > written.size {
      prove whole == (written + [item.char]) + tail
      all_serve(policy, classes, written + [item.char], next, next_open, rest, at)
    } else {
      // The rules would keep it again if they saw the cleaned text ahead.
      second = ahead_of(classes, tail)
      twice.sees_the_same_ahead(policy, classes, next, next_open, rest)
      prove keeps(policy, behind, open, item, second)
      prove whole[..at] == written and whole[at] == item.char and whole[at + 1..] == tail
      sees_the_start(classes, tail)
      keeps_for_a_purpose(policy, behind, open, place_of(classes, whole, at), second)
    }
  }
}
