// Why the pass removes what can't be needed.

import ../class { Item }
import ../classes { Classes }
import ../neighbors { Ahead, Behind }
import ../policy { Policy }
import ../rules
import ./pass {
  Scope, ahead_of, ahead_of_first, closer, closers_of, first_item, ends_before, keeps, open_after,
  output,
}
import ./terms { awaited_after, has_no_override, is_plain, looks_plain, visible }

proof fn sees_plain_text_ahead(classes: Classes, awaited: [Char], chars: [Char]) {
  spec ahead = ahead_of(classes, awaited, chars)

  require looks_plain(classes, chars)
  decreases chars.size

  claim is_plain(ahead.visible) and is_plain(ahead.base) and not ahead.has_right_to_left

  if chars.size > 0 {
    sees_plain_text_ahead(classes, awaited_after(awaited, first_item(classes, chars)), chars[1..])
  }
}

spec fn is_plain_behind(behind: Behind) -> Bool {
  is_plain(behind.last.class)
    and is_plain(behind.visible)
    and is_plain(behind.base)
    and not (behind.has_joiner or behind.has_right_to_left or behind.is_in_flag)
}

proof fn default_rules_refuse(item: Item, behind: Behind, ahead: Ahead) {
  require is_plain_behind(behind)
  require is_plain(ahead.visible), is_plain(ahead.base), not ahead.has_right_to_left
  claim rules.judge(item, behind, ahead, Policy {}).reason.action is :removed
}

pub proof fn keeps_nothing_hidden(
  policy: Policy,
  classes: Classes,
  behind: Behind,
  open: [Scope],
  chars: [Char],
) {
  require every scope in open { not scope.is_kept }
  require policy == Policy.strict()
    or (policy == Policy {} and is_plain_behind(behind) and looks_plain(classes, chars))
  decreases (chars.size, open.size)
  claim output(policy, classes, behind, open, chars) == visible(classes, chars)

  item = first_item(classes, chars)
  if ends_before(open, item) {
    keeps_nothing_hidden(policy, classes, behind, open[..open.size - 1], chars)
  } else if chars.size > 0 {
    ahead = ahead_of_first(classes, open, chars)
    if policy != Policy.strict() {
      sees_plain_text_ahead(classes, awaited_after(closers_of(open), item), chars[1..])

      // With plain text on both sides, no rule of the default policy applies.
      default_rules_refuse(item, behind, ahead)
    }

    is_kept = keeps(policy, behind, open, item, ahead)
    next = if is_kept { behind.then(item, ahead) } else { behind }
    keeps_nothing_hidden(policy, classes, next, open_after(open, item.char, is_kept), chars[1..])
  }
}

pub proof fn keeps_no_override(
  policy: Policy,
  classes: Classes,
  behind: Behind,
  open: [Scope],
  chars: [Char],
) {
  require not policy.overrides
  decreases (chars.size, open.size)
  claim has_no_override(output(policy, classes, behind, open, chars))

  item = first_item(classes, chars)
  if ends_before(open, item) {
    scope = open[open.size - 1]
    next = if scope.is_kept { behind.then(closer(scope.kind), Ahead {}) } else { behind }
    keeps_no_override(policy, classes, next, open[..open.size - 1], chars)
  } else if chars.size > 0 {
    ahead = ahead_of_first(classes, open, chars)
    is_kept = keeps(policy, behind, open, item, ahead)
    next = if is_kept { behind.then(item, ahead) } else { behind }
    keeps_no_override(policy, classes, next, open_after(open, item.char, is_kept), chars[1..])
  }
}
