// Why direction marks are counted anew after each direction control that's kept or added.

import ../class { Item }
import ../classes { Classes }
import ../policy { Policy }
import ./context { state_at }
import ./decisions
import ./keeping
import ./pass { State, class_of, cleaned, ends_before, first_item, last_state, output, state_after }
import ./purposes { place_of }
import ./report { Entry, direction_marks_from, encoded }
import ./terms { is_control, is_in_gap, visible }

// Once `control` has been reported, no more than `most` direction marks are counted.
spec fn counts_from(state: State, control: Entry, most: Int) -> Bool {
  not state.entries.has(control)
    or (control.offset <= state.offset and state.behind.tally.count(:direction_mark) <= most)
}

spec fn knows_last(state: State) -> Bool {
  not state.behind.last.class.is_hidden or state.kept.last() == state.behind.last.char
}

proof fn closing_counts_none(state: State, next: Item, control: Entry, most: Int) {
  spec closed = state.closed_before(next)

  require most >= 0
  decreases state.open.size

  claim if counts_from(state, control, most) { counts_from(closed, control, most) }
  claim if knows_last(state) { knows_last(closed) }
  claim closed.offset == state.offset
  claim if closed.entries.has(control) {
    state.entries.has(control) or control.offset == state.offset
  }

  if ends_before(state.open, next) {
    closing_counts_none(state.closing_one(), next, control, most)
  }
}

proof fn counts_anew(policy: Policy, classes: Classes, chars: [Char], count: Int, control: Entry) {
  spec state = state_after(policy, classes, chars, count)

  require 0 <= count <= chars.size, is_control(control.char), control.reason.action is not :removed
  decreases count

  claim counts_from(state, control, direction_marks_from(classes, chars[..count], control.offset))
  claim knows_last(state)

  if count > 0 {
    before = state_after(policy, classes, chars, count - 1)
    most = direction_marks_from(classes, chars[..count - 1], control.offset)
    counts_anew(policy, classes, chars, count - 1, control)
    decisions.reports_so_far(policy, classes, chars, count - 1)
    closing_counts_none(before, first_item(classes, chars[count - 1..]), control, most)
  }
}

proof fn is_reported_in_time(
  policy: Policy,
  classes: Classes,
  chars: [Char],
  count: Int,
  entry: Entry,
) {
  spec state = state_after(policy, classes, chars, count)

  require 0 <= count <= chars.size, entry.offset < state.offset
  require last_state(policy, classes, chars).entries.has(entry)
  decreases chars.size - count

  claim state.entries.has(entry)

  closing_counts_none(state, first_item(classes, chars[count..]), entry, 0)
  if count < chars.size {
    is_reported_in_time(policy, classes, chars, count + 1, entry)
  }
}

proof fn ends_in_gap(classes: Classes, written: [Char], rest: [Char], c: Char) {
  require written.last() == c, class_of(classes, c).is_hidden
  decreases written.size
  claim is_in_gap(classes, written + rest, visible(classes, written).size, c)

  if written.size > 1 { ends_in_gap(classes, written[1..], rest, c) }
}

pub proof fn stays_after(policy: Policy, classes: Classes, chars: [Char], control: Entry, at: Int) {
  spec place = place_of(classes, chars, at)

  require 0 <= at < chars.size, place.is_allowed_direction_mark(policy)
  require last_state(policy, classes, chars).entries.has(control)
  require is_control(control.char), control.reason.action is not :removed
  require control.offset < encoded(chars[..at]).size
  require direction_marks_from(classes, chars[..at], control.offset) < 4

  claim is_in_gap(
    classes,
    cleaned(policy, classes, chars),
    visible(classes, chars[..at]).size,
    chars[at],
  )

  before = state_at(policy, classes, chars, at)
  after = state_after(policy, classes, chars, at + 1)
  decisions.reports_so_far(policy, classes, chars, at)
  is_reported_in_time(policy, classes, chars, at, control)
  counts_anew(policy, classes, chars, at, control)
  context.behind_is_right(policy, classes, chars, at)
  keeping.is_kept_unless_surplus(policy, classes, before.behind, before.open, chars, at)

  // Either it's kept, or it repeats the one that just was.
  prove after.kept.last() == chars[at]
  prove visible(classes, after.kept) == visible(classes, chars[..at])
  pass.splits_at(policy, classes, chars, at + 1)
  rest = output(policy, classes, after.behind, after.open, chars[at + 1..])
  ends_in_gap(classes, after.kept, rest, chars[at])
}
