// Why the pass removes what the policy rules out everywhere.

import ../classes { Classes }
import ../neighbors { Ahead, Behind }
import ../policy { Policy }
import ./pass { Scope, ahead_of_first, closer, ends_before, first_item, keeps, open_after, output }
import ./terms { has_no_override, visible }

pub proof fn keeps_nothing_if_strict(
  classes: Classes,
  behind: Behind,
  open: [Scope],
  chars: [Char],
) {
  require every scope in open { not scope.is_kept }
  decreases (chars.size, open.size)
  claim output(Policy.strict(), classes, behind, open, chars) == visible(classes, chars)

  item = first_item(classes, chars)
  if ends_before(open, item) {
    keeps_nothing_if_strict(classes, behind, open[..open.size - 1], chars)
  } else if chars.size > 0 {
    ahead = ahead_of_first(classes, open, chars)
    is_kept = keeps(Policy.strict(), behind, open, item, ahead)
    next = if is_kept { behind.then(item, ahead) } else { behind }
    keeps_nothing_if_strict(classes, next, open_after(open, item.char, is_kept), chars[1..])
  }
}

pub proof fn keeps_no_override(
  policy: Policy,
  classes: Classes,
  behind: Behind,
  open: [Scope],
  chars: [Char],
) {
  require not policy.overrides
  decreases (chars.size, open.size)
  claim has_no_override(output(policy, classes, behind, open, chars))

  item = first_item(classes, chars)
  if ends_before(open, item) {
    scope = open[open.size - 1]
    next = if scope.is_kept { behind.then(closer(scope.kind), Ahead {}) } else { behind }
    keeps_no_override(policy, classes, next, open[..open.size - 1], chars)
  } else if chars.size > 0 {
    ahead = ahead_of_first(classes, open, chars)
    is_kept = keeps(policy, behind, open, item, ahead)
    next = if is_kept { behind.then(item, ahead) } else { behind }
    keeps_no_override(policy, classes, next, open_after(open, item.char, is_kept), chars[1..])
  }
}
