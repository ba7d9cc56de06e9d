// Why the reason that's given for a hidden character is true of its place in the text.

import ../class { Item }
import ../classes { Classes }
import ../neighbors { Ahead, Behind }
import ../policy { Policy }
import ./context { is_ahead, is_behind, state_at }
import ./decisions
import ./leftovers { keeps_for_a_purpose }
import ./pass { Scope, State, ahead_at, ends_before, first_item, last_state, reason_for }
import ./purposes { Place, place_of }
import ./report { Entry, encoded }
import ./terms { awaited_by }

proof fn gives_a_true_reason(
  policy: Policy,
  behind: Behind,
  standing: Item,
  open: [Scope],
  place: Place,
  ahead: Ahead,
) {
  spec item = Item { char: place.char, class: place.class }

  require is_behind(behind, place.before), is_ahead(ahead, place.after)
  require place.class is :invisible or not (place.is_opener() or place.is_closer())

  claim place.is_explained_by(reason_for(policy, behind, standing, open, item, ahead), policy)

  keeps_for_a_purpose(Policy.lenient(), behind, open, place, ahead)
}

proof fn closing_loses_no_entry(state: State, next: Item, entry: Entry) {
  decreases state.open.size
  claim if state.entries.has(entry) { state.closed_before(next).entries.has(entry) }
  claim state.closed_before(next).offset == state.offset

  if ends_before(state.open, next) { closing_loses_no_entry(state.closing_one(), next, entry) }
}

proof fn loses_no_entry(policy: Policy, classes: Classes, chars: [Char], count: Int, entry: Entry) {
  spec state = pass.state_after(policy, classes, chars, count)

  require 0 <= count <= chars.size, state.entries.has(entry)
  decreases chars.size - count

  claim last_state(policy, classes, chars).entries.has(entry)

  closing_loses_no_entry(state, first_item(classes, chars[count..]), entry)
  if count < chars.size { loses_no_entry(policy, classes, chars, count + 1, entry) }
}

pub proof fn explains(policy: Policy, classes: Classes, chars: [Char], at: Int) {
  spec place = place_of(classes, chars, at)

  require 0 <= at < chars.size, place.class.is_hidden

  claim any entry in last_state(policy, classes, chars).entries {
    entry.offset == encoded(chars[..at]).size
      and entry.char == chars[at]
      and place.is_explained_by(entry.reason, policy)
  }

  state = state_at(policy, classes, chars, at)
  item = first_item(classes, chars[at..])
  ahead = ahead_at(classes, chars, at + 1)
  reason = reason_for(policy, state.behind, state.last_standing, state.open, item, ahead)
  made = Entry { offset: state.offset, char: item.char, reason }
  context.behind_is_right(policy, classes, chars, at)
  context.ahead_is_right(classes, awaited_by(classes, chars[..at + 1]), chars[at + 1..])
  gives_a_true_reason(policy, state.behind, state.last_standing, state.open, place, ahead)
  decisions.reports_so_far(policy, classes, chars, at)
  closing_loses_no_entry(pass.state_after(policy, classes, chars, at), item, made)
  loses_no_entry(policy, classes, chars, at + 1, made)
}
