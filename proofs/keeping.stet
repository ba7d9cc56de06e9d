// Why a hidden character that goes by its neighbors is kept, up to its limit, where they give it a
// purpose that the policy allows.

import ../classes { Classes }
import ../limits { limit_on }
import ../neighbors { Ahead, Behind }
import ../policy { Policy }
import ./context { ahead_is_right, describes }
import ./pass {
  Scope, ahead_at, ahead_of_first, closer, closers_of, ends_before, first_item, keeps, open_after,
  output,
}
import ./purposes { place_of }
import ./runs { tallied }
import ./terms {
  awaited_after, awaited_by, count_in_gap, is_allowed_joiner, is_in_gap, limited_kind, visible,
}

pub spec fn is_allowed(policy: Policy, classes: Classes, chars: [Char], at: Int) -> Bool {
  require 0 <= at < chars.size

  place = place_of(classes, chars, at)
  is_allowed_joiner(policy, classes, chars, at)
    or (place.goes_by_neighbors() and place.has_purpose(policy))
}

pub proof fn is_kept_unless_surplus(
  policy: Policy,
  classes: Classes,
  behind: Behind,
  open: [Scope],
  chars: [Char],
  at: Int,
) {
  spec item = first_item(classes, chars[at..])

  require 0 <= at < chars.size,
    is_allowed(policy, classes, chars, at),
    describes(behind, classes, chars[..at])

  claim item == behind.last
    or (limit_on(item) is some(limit) and not behind.tally.has_room(limit))
    or keeps(policy, behind, open, item, ahead_at(classes, chars, at + 1))

  ahead_is_right(classes, awaited_by(classes, chars[..at + 1]), chars[at + 1..])
}

// The pass has read as far as `from`. It writes the character at `at`, has just written it, or has
// reached the limit by then.
pub proof fn keeps_up_to_limit(
  policy: Policy,
  classes: Classes,
  behind: Behind,
  open: [Scope],
  chars: [Char],
  from: Int,
  at: Int,
) {
  spec count = visible(classes, chars[from..at]).size
  spec written = output(policy, classes, behind, open, chars[from..])
  spec wanted = first_item(classes, chars[at..])

  require 0 <= from <= at < chars.size,
    is_allowed(policy, classes, chars, at),
    describes(behind, classes, chars[..from])
  require awaited_after(closers_of(open), first_item(classes, chars[from..]))
    == awaited_by(classes, chars[..from + 1])
  decreases (at - from, open.size)

  claim is_in_gap(classes, written, count, chars[at])
    or (count == 0 and behind.last == wanted)
    or (limited_kind(wanted) is some(kind)
      and place_of(classes, chars, at).may_be_over_limit()
      and kind.most
        <= count_in_gap(classes, written, count, kind)
          + if count == 0 { tallied(behind, kind) } else { 0 })

  item = first_item(classes, chars[from..])
  pass.follows_nesting(open, item)
  if ends_before(open, item) {
    scope = open[open.size - 1]
    next = if scope.is_kept { behind.then(closer(scope.kind), Ahead {}) } else { behind }
    keeps_up_to_limit(policy, classes, next, open[..open.size - 1], chars, from, at)
  } else if from < at {
    ahead = ahead_of_first(classes, open, chars[from..])
    is_kept = keeps(policy, behind, open, item, ahead)
    next = if is_kept { behind.then(item, ahead) } else { behind }
    pass.awaits_one_more(classes, chars, from + 1)
    keeps_up_to_limit(
      policy,
      classes,
      next,
      open_after(open, item.char, is_kept),
      chars,
      from + 1,
      at,
    )
  } else {
    is_kept_unless_surplus(policy, classes, behind, open, chars, at)
  }
}
