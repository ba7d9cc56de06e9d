// Why an opener that's kept still has content in the cleaned text.

import ../classes { Classes }
import ../neighbors { Ahead, Behind }
import ../policy { Policy }
import ../scopes
import ./pass {
  Scope, ahead_of, ahead_of_first, closer, closers_of, ends_before, first_item, keeps, open_after,
  output,
}
import ./terms { awaited_after, filled_depth, has_content_first }

pub spec fn allows_direction(policy: Policy, behind: Behind, ahead: Ahead) -> Bool {
  policy.direction is :all_lines
    or (policy.direction is :right_to_left
      and (behind.has_right_to_left or ahead.has_right_to_left))
}

// The scopes that end before the next content were all removed, so no closer is written before it.
proof fn writes_content_first(
  policy: Policy,
  classes: Classes,
  behind: Behind,
  open: [Scope],
  chars: [Char],
) {
  spec filled = filled_depth(classes, closers_of(open), chars)

  require filled > 0, every at in filled..open.size { not open[at].is_kept }
  require allows_direction(policy, behind, ahead_of(classes, closers_of(open), chars))
  require behind.has_control, behind.last.class is not :direction_mark
  require behind.tally.count(:direction_mark) == 0
  decreases (chars.size, open.size)

  claim has_content_first(classes, output(policy, classes, behind, open, chars))

  item = first_item(classes, chars)
  pass.follows_nesting(open, item)
  if ends_before(open, item) {
    writes_content_first(policy, classes, behind, open[..open.size - 1], chars)
  } else if item.class.is_hidden and item.class is not :direction_mark {
    ahead = ahead_of_first(classes, open, chars)
    is_kept = keeps(policy, behind, open, item, ahead)
    next = if is_kept { behind.then(item, ahead) } else { behind }
    writes_content_first(policy, classes, next, open_after(open, item.char, is_kept), chars[1..])
  }
}

proof fn content_fills_every_pair(classes: Classes, awaited: [Char], chars: [Char]) {
  decreases chars.size
  claim if has_content_first(classes, chars) {
    filled_depth(classes, awaited, chars) == awaited.size
  }

  if chars.size > 0 {
    content_fills_every_pair(
      classes,
      awaited_after(awaited, first_item(classes, chars)),
      chars[1..],
    )
  }
}

// If `chars` starts with an opener that's kept, a second pass would find its pair filled too.
pub proof fn stays_filled(
  policy: Policy,
  classes: Classes,
  behind: Behind,
  open: [Scope],
  chars: [Char],
  awaited: [Char],
) {
  require chars.size > 0

  spec item = first_item(classes, chars)
  spec ahead = ahead_of_first(classes, open, chars)
  spec next_open = open_after(open, item.char, true)
  spec tail = output(policy, classes, behind.then(item, ahead), next_open, chars[1..])
  spec is_kept_opener =
    scopes.control(item.char) is some(:opens(_)) and keeps(policy, behind, open, item, ahead)

  claim if is_kept_opener {
    has_content_first(classes, tail)
      and ahead_of(classes, awaited_after(awaited, item), tail).fills_scope
  }

  if is_kept_opener {
    pass.follows_nesting(open, item)
    writes_content_first(policy, classes, behind.then(item, ahead), next_open, chars[1..])
    content_fills_every_pair(classes, awaited_after(awaited, item), tail)
  }
}

pub proof fn none_is_empty(
  policy: Policy,
  classes: Classes,
  behind: Behind,
  open: [Scope],
  chars: [Char],
  at: Int,
) {
  spec written = output(policy, classes, behind, open, chars)

  require 0 <= at < written.size, scopes.control(written[at]) is some(:opens(_))
  decreases (chars.size, open.size)

  claim has_content_first(classes, written[at + 1..])

  item = first_item(classes, chars)
  if ends_before(open, item) {
    scope = open[open.size - 1]
    next = if scope.is_kept { behind.then(closer(scope.kind), Ahead {}) } else { behind }
    left = if scope.is_kept { at - 1 } else { at }
    none_is_empty(policy, classes, next, open[..open.size - 1], chars, left)
  } else {
    ahead = ahead_of_first(classes, open, chars)
    is_kept = keeps(policy, behind, open, item, ahead)
    next = if is_kept { behind.then(item, ahead) } else { behind }
    left = if is_kept { at - 1 } else { at }
    if left < 0 {
      stays_filled(policy, classes, behind, open, chars, [])
    } else {
      none_is_empty(policy, classes, next, open_after(open, item.char, is_kept), chars[1..], left)
    }
  }
}
