// Why a run of selectors, tags or copies can't survive behind a character that would excuse one,
// and why the other runs stay within their limits.

import ../classes { Classes }
import ../neighbors { Ahead, Behind, line_break }
import ../policy { Policy }
import ../rules
import ./context { ahead_is_right, is_behind }
import ./pass { Scope, ahead_of_first, closer, ends_before, first_item, keeps, open_after, output }
import ./purposes { Side, end_of, is_well_placed, place_of }
import ./terms { Limited, awaited_by, is_flag, is_within_limit }
import ./twice

// If the pass thinks that it's in a flag, the cleaned text has one there, from `start` to `end`.
spec fn knows_flag(
  policy: Policy,
  classes: Classes,
  behind: Behind,
  whole: [Char],
  next: Int,
  start: Int,
  end: Int,
) -> Bool {
  not (policy.emoji and behind.is_in_flag)
    or (start < next < end and is_flag(classes, whole, start, end))
}

// The pass remembers just what it has written since the last visible character.
spec fn knows_gap(behind: Behind, side: Side) -> Bool {
  (side.has_control or not behind.has_control)
    and side.has_boundary == (behind.tally.count(:word_boundary) > 0)
    and side.cluster_controls == behind.tally.count(:cluster_control)
}

// The pass has written `whole[..at]`, and keeps `whole[at]` when it sees `ahead`.
proof fn keeps_in_a_good_place(
  policy: Policy,
  classes: Classes,
  behind: Behind,
  open: [Scope],
  ahead: Ahead,
  whole: [Char],
  flag: (Int, Int),
  at: Int,
) {
  spec item = first_item(classes, whole[at..])
  spec place = place_of(classes, whole, at)

  require 0 <= at < whole.size, keeps(policy, behind, open, item, ahead)
  require behind.last == if at == 0 { line_break } else { first_item(classes, whole[at - 1..]) }
  require is_behind(behind, place.before), knows_gap(behind, place.before)
  require knows_flag(policy, classes, behind, whole, at, flag.0, flag.1)
  require ahead.visible == place.after.visible
  require if item.class is :direction_mark and behind.tally.has_room(:opener) {
    place.after.has_control or not rules.has_allowed_opener(ahead, policy)
  }

  claim is_well_placed(classes, whole, at)
}

// The pass has written `whole[..from]`, and has `chars` left to read.
pub proof fn all_are_well_placed(
  policy: Policy,
  classes: Classes,
  behind: Behind,
  open: [Scope],
  chars: [Char],
  whole: [Char],
  from: Int,
  flag: (Int, Int),
  at: Int,
) {
  require 0 <= from <= at < whole.size,
    whole[from..] == output(policy, classes, behind, open, chars)
  require behind.last == if from == 0 { line_break } else { first_item(classes, whole[from - 1..]) }
  require is_behind(behind, end_of(classes, whole[..from]))
  require knows_gap(behind, end_of(classes, whole[..from]))
  require knows_flag(policy, classes, behind, whole, from, flag.0, flag.1)
  decreases (chars.size, open.size)
  claim is_well_placed(classes, whole, at)

  item = first_item(classes, chars)
  if ends_before(open, item) {
    scope = open[open.size - 1]
    outer = open[..open.size - 1]
    next = behind.then(closer(scope.kind), Ahead {})
    if not scope.is_kept {
      all_are_well_placed(policy, classes, behind, outer, chars, whole, from, flag, at)
    } else if from < at {
      all_are_well_placed(policy, classes, next, outer, chars, whole, from + 1, flag, at)
    }
  } else {
    rest = chars[1..]
    ahead = ahead_of_first(classes, open, chars)
    is_kept = keeps(policy, behind, open, item, ahead)
    next = behind.then(item, ahead)
    next_open = open_after(open, item.char, is_kept)
    tail = whole[from + 1..]
    pass.follows_nesting(open, item)
    prove if is_kept {
      whole[from] == item.char and tail == output(policy, classes, next, next_open, rest)
    }

    if not is_kept {
      all_are_well_placed(policy, classes, behind, next_open, rest, whole, from, flag, at)
    } else if from == at {
      due = awaited_by(classes, whole[..at + 1])
      twice.sees_the_same_ahead(policy, classes, next, next_open, rest, due)
      ahead_is_right(classes, due, tail)
      prove first_item(classes, whole[at..]) == item
      keeps_in_a_good_place(policy, classes, behind, open, ahead, whole, flag, at)
    } else if policy.emoji and item.class is :black_flag and next.is_in_flag {
      twice.keeps_a_whole_flag(policy, classes, next, next_open, rest)
      prove is_flag(classes, whole, from, from + 7)
      started = (from, from + 7)
      all_are_well_placed(policy, classes, next, next_open, rest, whole, from + 1, started, at)
    } else {
      all_are_well_placed(policy, classes, next, next_open, rest, whole, from + 1, flag, at)
    }
  }
}

pub spec fn tallied(behind: Behind, kind: Limited) -> Int {
  match kind {
    :joiner => behind.tally.count(:joiner)
    :non_joiner => behind.tally.count(:non_joiner)
    :opener => behind.tally.count(:opener)
    :direction_mark => behind.tally.count(:direction_mark)
    :soft_hyphen => behind.tally.count(:soft_hyphen)
    :mongolian_separator => behind.tally.count(:mongolian_separator)
    :grapheme_joiner => behind.tally.count(:grapheme_joiner)
  }
}

pub proof fn stays_within_limit(
  policy: Policy,
  classes: Classes,
  behind: Behind,
  open: [Scope],
  chars: [Char],
  kind: Limited,
) {
  require tallied(behind, kind) <= kind.most
  decreases (chars.size, open.size)
  claim is_within_limit(
    classes,
    output(policy, classes, behind, open, chars),
    kind,
    tallied(behind, kind),
  )

  item = first_item(classes, chars)
  if ends_before(open, item) {
    scope = open[open.size - 1]
    next = if scope.is_kept { behind.then(closer(scope.kind), Ahead {}) } else { behind }
    stays_within_limit(policy, classes, next, open[..open.size - 1], chars, kind)
  } else if chars.size > 0 {
    ahead = ahead_of_first(classes, open, chars)
    is_kept = keeps(policy, behind, open, item, ahead)
    next = if is_kept { behind.then(item, ahead) } else { behind }
    stays_within_limit(
      policy,
      classes,
      next,
      open_after(open, item.char, is_kept),
      chars[1..],
      kind,
    )
  }
}
