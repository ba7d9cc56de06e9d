// Why the pass leaves visible characters alone, and leaves nothing open.

import ../classes { Classes }
import ../neighbors { Ahead, Behind }
import ../policy { Policy }
import ./pass { Scope, ahead_of_first, closer, ends_before, first_item, keeps, open_after, output }
import ./terms { is_balanced, visible }

pub proof fn keeps_visible(
  policy: Policy,
  classes: Classes,
  behind: Behind,
  open: [Scope],
  chars: [Char],
) {
  decreases (chars.size, open.size)
  claim visible(classes, output(policy, classes, behind, open, chars)) == visible(classes, chars)

  item = first_item(classes, chars)
  if ends_before(open, item) {
    scope = open[open.size - 1]
    next = if scope.is_kept { behind.then(closer(scope.kind), Ahead {}) } else { behind }
    keeps_visible(policy, classes, next, open[..open.size - 1], chars)
  } else if chars.size > 0 {
    ahead = ahead_of_first(classes, open, chars)
    is_kept = keeps(policy, behind, open, item, ahead)
    next = if is_kept { behind.then(item, ahead) } else { behind }
    keeps_visible(policy, classes, next, open_after(open, item.char, is_kept), chars[1..])
  }
}

// The closers that the text written so far is waiting for.
spec fn awaited(open: [Scope]) -> [Char] {
  scope = open.last() else return []
  awaited(open[..open.size - 1]) + if scope.is_kept { [scope.kind.closer] } else { [] }
}

pub proof fn balances(
  policy: Policy,
  classes: Classes,
  behind: Behind,
  open: [Scope],
  chars: [Char],
) {
  decreases (chars.size, open.size)
  claim is_balanced(classes, output(policy, classes, behind, open, chars), awaited(open))

  item = first_item(classes, chars)
  if ends_before(open, item) {
    scope = open[open.size - 1]
    next = if scope.is_kept { behind.then(closer(scope.kind), Ahead {}) } else { behind }
    balances(policy, classes, next, open[..open.size - 1], chars)
  } else if chars.size > 0 {
    ahead = ahead_of_first(classes, open, chars)
    is_kept = keeps(policy, behind, open, item, ahead)
    next = if is_kept { behind.then(item, ahead) } else { behind }
    balances(policy, classes, next, open_after(open, item.char, is_kept), chars[1..])
  }
}
