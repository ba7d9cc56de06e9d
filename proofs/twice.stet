// Why a second cleaning changes nothing. At each character that the first pass wrote, the second
// has the same text behind it, and sees enough of the same text ahead to keep that character.

import ../class { Item }
import ../classes { Classes }
import ../neighbors { Ahead, Behind }
import ../policy { Policy }
import ../rules
import ../scopes
import ./pairs { allows_direction }
import ./pass {
  Scope, ahead_of, ahead_of_first, closer, closers_of, ends_before, first_item, keeps, open_after,
  output,
}
import ./sequences
import ./terms { awaited_after, starts_with_flag_tags }

// The joiner that a non-joiner's purpose may depend on is sure to be kept.
spec fn keeps_next_joiner(policy: Policy, behind: Behind, first: Ahead, second: Ahead) -> Bool {
  if not (policy.cursive_joiners and behind.base.joins_next()) { return true }
  if first.has_joiner_past_mark { return second.has_joiner and second.has_joiner_past_mark }
  second.has_joiner
    or not first.has_joiner
    or behind.last.class is :joiner
    or not behind.tally.has_room(:joiner)
}

// So is the opener that a direction mark's purpose may depend on.
spec fn keeps_direction(policy: Policy, behind: Behind, first: Ahead, second: Ahead) -> Bool {
  if not (allows_direction(policy, behind, first) and behind.tally.has_room(:opener)) {
    return true
  }

  rules.has_allowed_opener(second, policy) or not rules.has_allowed_opener(first, policy)
}

// What the second pass is sure to see ahead, given what the first one saw.
spec fn looks_alike(policy: Policy, behind: Behind, first: Ahead, second: Ahead) -> Bool {
  second.visible == first.visible
    and second.base == first.base
    and second.has_right_to_left == first.has_right_to_left
    and keeps_next_joiner(policy, behind, first, second)
    and keeps_direction(policy, behind, first, second)
}

// `awaited` is the closers that are due in the second pass, which make no difference.
pub proof fn sees_the_same_ahead(
  policy: Policy,
  classes: Classes,
  behind: Behind,
  open: [Scope],
  chars: [Char],
  awaited: [Char],
) {
  decreases (chars.size, open.size)
  claim looks_alike(
    policy,
    behind,
    ahead_of(classes, closers_of(open), chars),
    ahead_of(classes, awaited, output(policy, classes, behind, open, chars)),
  )

  item = first_item(classes, chars)
  pass.follows_nesting(open, item)
  if ends_before(open, item) {
    scope = open[open.size - 1]
    next = if scope.is_kept { behind.then(closer(scope.kind), Ahead {}) } else { behind }
    due = if scope.is_kept { awaited_after(awaited, closer(scope.kind)) } else { awaited }
    sees_the_same_ahead(policy, classes, next, open[..open.size - 1], chars, due)
  } else if chars.size > 0 {
    ahead = ahead_of_first(classes, open, chars)
    is_kept = keeps(policy, behind, open, item, ahead)
    next = if is_kept { behind.then(item, ahead) } else { behind }
    due = if is_kept { awaited_after(awaited, item) } else { awaited }
    sees_the_same_ahead(
      policy,
      classes,
      next,
      open_after(open, item.char, is_kept),
      chars[1..],
      due,
    )
    pairs.stays_filled(policy, classes, behind, open, chars, awaited)
  }
}

pub proof fn keeps_a_whole_flag(
  policy: Policy,
  classes: Classes,
  behind: Behind,
  open: [Scope],
  chars: [Char],
) {
  require policy.emoji, behind.is_in_flag, behind.last.class is not :flag_end
  require starts_with_flag_tags(classes, chars)

  claim starts_with_flag_tags(classes, output(policy, classes, behind, open, chars))

  sequences.copies_tags(policy, classes, behind, open, chars, 5)
}

proof fn makes_no_new_flag(
  policy: Policy,
  classes: Classes,
  behind: Behind,
  open: [Scope],
  chars: [Char],
) {
  require not (policy.emoji and behind.is_in_flag)
  decreases (chars.size, open.size)
  claim first_item(classes, output(policy, classes, behind, open, chars)).class is not :flag_tag

  item = first_item(classes, chars)
  if ends_before(open, item) {
    makes_no_new_flag(policy, classes, behind, open[..open.size - 1], chars)
  } else if chars.size > 0 {
    next_open = open_after(open, item.char, false)
    makes_no_new_flag(policy, classes, behind, next_open, chars[1..])
  }
}

// The second pass meets only the openers that were kept.
spec fn kept_scopes(open: [Scope]) -> [Scope] {
  scope = open.last() else return []
  kept_scopes(open[..open.size - 1]) + if scope.is_kept { [scope] } else { [] }
}

// It meets a flag's tags only if the policy keeps them.
spec fn second_behind(policy: Policy, behind: Behind) -> Behind {
  Behind { ..behind, is_in_flag: behind.is_in_flag and policy.emoji }
}

proof fn keeps_again(
  policy: Policy,
  behind: Behind,
  open: [Scope],
  item: Item,
  first: Ahead,
  second: Ahead,
) {
  require item.class is :invisible or scopes.control(item.char) is none
  require keeps(policy, behind, open, item, first)
  require looks_alike(policy, behind.then(item, first), first, second)
  require second.fills_scope or scopes.control(item.char) is not some(:opens(_))
  claim keeps(policy, second_behind(policy, behind), kept_scopes(open), item, second)
}

pub proof fn changes_nothing(
  policy: Policy,
  classes: Classes,
  behind: Behind,
  open: [Scope],
  chars: [Char],
) {
  spec once = output(policy, classes, behind, open, chars)

  decreases (chars.size, open.size)

  claim output(policy, classes, second_behind(policy, behind), kept_scopes(open), once) == once

  item = first_item(classes, chars)
  if ends_before(open, item) {
    scope = open[open.size - 1]
    next = if scope.is_kept { behind.then(closer(scope.kind), Ahead {}) } else { behind }
    changes_nothing(policy, classes, next, open[..open.size - 1], chars)
  } else if chars.size > 0 {
    rest = chars[1..]
    ahead = ahead_of_first(classes, open, chars)
    is_kept = keeps(policy, behind, open, item, ahead)
    next = if is_kept { behind.then(item, ahead) } else { behind }
    next_open = open_after(open, item.char, is_kept)
    changes_nothing(policy, classes, next, next_open, rest)
    if is_kept {
      tail = output(policy, classes, next, next_open, rest)
      awaited = closers_of(kept_scopes(open))
      due = awaited_after(awaited, item)
      second = ahead_of(classes, due, tail)
      pass.follows_nesting(open, item)
      pairs.stays_filled(policy, classes, behind, open, chars, awaited)
      sees_the_same_ahead(policy, classes, next, next_open, rest, due)
      keeps_again(policy, behind, open, item, ahead, second)
      if item.class is :black_flag {
        if policy.emoji and next.is_in_flag {
          keeps_a_whole_flag(policy, classes, next, next_open, rest)
        } else {
          makes_no_new_flag(policy, classes, next, next_open, rest)
        }
      }

      prove second_behind(policy, behind).then(item, second) == second_behind(policy, next)
      prove open_after(kept_scopes(open), item.char, true) == kept_scopes(next_open)
      prove not ends_before(kept_scopes(open), item)
      prove once == [item.char] + tail
      prove once[1..] == tail and first_item(classes, once) == item
    } else {
      prove kept_scopes(next_open) == kept_scopes(open)
    }
  }
}
