// Why a joiner in an allowed context is kept.

import ../class { Item }
import ../classes { Classes }
import ../neighbors { Ahead, Behind }
import ../policy { Policy }
import ../scopes { Scope }
import ./context { ahead_is_right, describes }
import ./pass { ahead_of, class_of, closer, first_item, is_cut_off, keeps, open_after, output }
import ./terms { is_allowed_joiner, is_in_gap, visible }

proof fn is_kept_or_repeated(
  policy: Policy,
  classes: Classes,
  behind: Behind,
  open: [Scope],
  chars: [Char],
  at: Int,
) {
  spec item = first_item(classes, chars[at..])

  require 0 <= at < chars.size,
    is_allowed_joiner(policy, classes, chars, at),
    describes(behind, classes, chars[..at])

  claim item == behind.last or keeps(policy, behind, open, item, ahead_of(classes, chars[at + 1..]))

  ahead_is_right(classes, chars[at + 1..])
}

// The pass has read as far as `from`. It either writes the joiner at `at`, or has just written it.
pub proof fn survives(
  policy: Policy,
  classes: Classes,
  behind: Behind,
  open: [Scope],
  chars: [Char],
  from: Int,
  at: Int,
) {
  spec count = visible(classes, chars[from..at]).size

  require 0 <= from <= at < chars.size,
    is_allowed_joiner(policy, classes, chars, at),
    describes(behind, classes, chars[..from])
  decreases (at - from, open.size)

  claim is_in_gap(classes, output(policy, classes, behind, open, chars[from..]), count, chars[at])
    or (count == 0 and behind.last == Item { char: chars[at], class: class_of(classes, chars[at]) })

  item = first_item(classes, chars[from..])
  if is_cut_off(open, item) {
    scope = open[open.size - 1]
    next = if scope.is_kept { behind.then(closer(scope.kind), Ahead {}) } else { behind }
    survives(policy, classes, next, open[..open.size - 1], chars, from, at)
  } else if from < at {
    ahead = ahead_of(classes, chars[from + 1..])
    is_kept = keeps(policy, behind, open, item, ahead)
    next = if is_kept { behind.then(item, ahead) } else { behind }
    survives(policy, classes, next, open_after(open, item.char, is_kept), chars, from + 1, at)
  } else {
    is_kept_or_repeated(policy, classes, behind, open, chars, at)
  }
}
