// Why the rules are told the truth about the text on each side of a character.

import ../class { Item }
import ../classes { Classes }
import ../neighbors { Ahead, Behind }
import ../policy { Policy }
import ./pass { State, ahead_of, ends_before, first_item, state_after }
import ./purposes { Side, end_of, start_of }
import ./terms { awaited_after, first_visible, last_visible, visible }

// A joiner that was removed isn't in `behind`, but may be in the text.
pub spec fn is_behind(behind: Behind, side: Side) -> Bool {
  behind.visible == side.visible
    and behind.base == side.base
    and behind.has_right_to_left == side.has_right_to_left
    and (side.has_joiner or not behind.has_joiner)
    and (side.has_boundary or behind.tally.count(:word_boundary) == 0)
    and side.cluster_controls >= behind.tally.count(:cluster_control)
    and side.joiners >= behind.tally.count(:joiner)
    and side.non_joiners >= behind.tally.count(:non_joiner)
    and side.openers >= behind.tally.count(:opener)
    and side.direction_marks >= behind.tally.count(:direction_mark)
    and side.soft_hyphens >= behind.tally.count(:soft_hyphen)
    and side.mongolian_separators >= behind.tally.count(:mongolian_separator)
    and side.grapheme_joiners >= behind.tally.count(:grapheme_joiner)
    and (behind.has_joiner or behind.tally.count(:joiner) == 0)
    and (behind.has_control or behind.tally.count(:opener) == 0)
    and (behind.last.class.is_hidden or behind.last.class == side.visible)
    and (side.visible is :black_flag or not behind.is_in_flag)
}

pub spec fn is_ahead(ahead: Ahead, side: Side) -> Bool {
  ahead.visible == side.visible
    and ahead.base == side.base
    and ahead.has_right_to_left == side.has_right_to_left
    and ahead.has_joiner == side.has_joiner
    and ahead.fills_scope == side.fills_pair
    and ahead.has_embedding_or_isolate == side.has_embedding_or_isolate
    and (side.has_control or not (ahead.has_embedding_or_isolate or ahead.has_override))
}

pub proof fn ahead_is_right(classes: Classes, awaited: [Char], chars: [Char]) {
  spec ahead = ahead_of(classes, awaited, chars)

  decreases chars.size

  claim is_ahead(ahead, start_of(classes, awaited, chars))
  claim ahead.visible == first_visible(classes, chars, false)
  claim ahead.base == first_visible(classes, chars, true)

  if chars.size > 0 {
    ahead_is_right(classes, awaited_after(awaited, first_item(classes, chars)), chars[1..])
  }
}

pub spec fn describes(behind: Behind, classes: Classes, read: [Char]) -> Bool {
  behind.visible == last_visible(classes, read, false)
    and behind.base == last_visible(classes, read, true)
    and is_behind(behind, end_of(classes, read))
}

spec fn has_read(state: State, classes: Classes, read: [Char]) -> Bool {
  describes(state.behind, classes, read) and visible(classes, state.kept) == visible(classes, read)
}

proof fn closing_changes_no_context(state: State, classes: Classes, read: [Char], next: Item) {
  require has_read(state, classes, read)
  decreases state.open.size
  claim has_read(state.closed_before(next), classes, read)

  if ends_before(state.open, next) {
    closing_changes_no_context(state.closing_one(), classes, read, next)
  }
}

// The state in which `chars[at]` is judged.
pub spec fn state_at(policy: Policy, classes: Classes, chars: [Char], at: Int) -> State {
  require 0 <= at <= chars.size

  state_after(policy, classes, chars, at).closed_before(first_item(classes, chars[at..]))
}

pub proof fn behind_is_right(policy: Policy, classes: Classes, chars: [Char], at: Int) {
  require 0 <= at <= chars.size
  decreases at
  claim has_read(state_at(policy, classes, chars, at), classes, chars[..at])

  if at > 0 { behind_is_right(policy, classes, chars, at - 1) }

  closing_changes_no_context(
    state_after(policy, classes, chars, at),
    classes,
    chars[..at],
    first_item(classes, chars[at..]),
  )
}
