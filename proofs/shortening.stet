// Why a cut's size can be counted as the text is read, why its closers balance it, why cleaning
// it again adds just those, and why it still fits then.

import ../classes { Classes }
import ../neighbors { Ahead, Behind }
import ../policy { Policy }
import ../spans { Span }
import ./cuts { best_cut, closed, cut_to, is_cut, is_fitting_cut }
import ./occurrences { signs }
import ./pass {
  Scope, ahead_of, ahead_of_first, closer, closers_of, ends_before, first_item, keeps, open_after,
  output,
}
import ./report { encoded }
import ./safety
import ./spanning { are_exact, are_spans_of }
import ./terms { awaited_after, awaited_by, extends_previous, filled_depth, is_balanced, visible }

spec fn are_closers(chars: [Char]) -> Bool {
  every c in chars { c is '\u{202c}' | '\u{2069}' }
}

proof fn awaits_closers(classes: Classes, chars: [Char]) {
  decreases chars.size
  claim are_closers(awaited_by(classes, chars))

  if chars.size > 0 { awaits_closers(classes, chars[..chars.size - 1]) }
}

proof fn closers_add_only_bytes(classes: Classes, start: [Char], closers: [Char]) {
  require are_closers(closers)
  decreases closers.size
  claim encoded(start + closers).size == encoded(start).size + 3 * closers.size
  claim visible(classes, start + closers) == visible(classes, start)

  if closers.size > 0 {
    closers_add_only_bytes(classes, start, closers[..closers.size - 1])
  }
}

proof fn closing_adds_only_bytes(classes: Classes, start: [Char]) {
  claim encoded(closed(classes, start)).size
    == encoded(start).size + 3 * awaited_by(classes, start).size
  claim visible(classes, closed(classes, start)) == visible(classes, start)

  awaits_closers(classes, start)
  closers_add_only_bytes(classes, start, awaited_by(classes, start).reversed())
}

pub proof fn shows_what_is_before_the_cut(
  policy: Policy,
  classes: Classes,
  cleaned: [Char],
  limit: Int,
) {
  spec start = cleaned[..best_cut(classes, cleaned, limit, cleaned.size)]

  claim visible(classes, pass.cleaned(policy, classes, cut_to(classes, cleaned, limit)))
    == visible(classes, start)

  closing_adds_only_bytes(classes, start)
  safety.keeps_visible(policy, classes, Behind {}, [], closed(classes, start))
}

pub proof fn leaves_no_later_cut(
  classes: Classes,
  cleaned: [Char],
  limit: Int,
  at: Int,
  count: Int,
) {
  require at <= count, is_fitting_cut(classes, cleaned, limit, at)
  decreases max(count, 0)
  claim at <= best_cut(classes, cleaned, limit, count)

  if at < count { leaves_no_later_cut(classes, cleaned, limit, at, count - 1) }
}

proof fn closers_balance(classes: Classes, awaited: [Char]) {
  require are_closers(awaited)
  decreases awaited.size
  claim is_balanced(classes, awaited.reversed(), awaited)

  if awaited.size > 0 { closers_balance(classes, awaited[..awaited.size - 1]) }
}

// In a balanced text, all that matters of the first `at` characters is which closers they await.
proof fn rest_can_be_swapped(classes: Classes, chars: [Char], at: Int, rest: [Char]) {
  spec awaited = awaited_by(classes, chars[..at])

  require 0 <= at <= chars.size, is_balanced(classes, chars, [])
  decreases at

  claim is_balanced(classes, chars[at..], awaited)
  claim is_balanced(classes, chars[..at] + rest, []) == is_balanced(classes, rest, awaited)

  if at > 0 {
    rest_can_be_swapped(classes, chars, at - 1, [chars[at - 1]] + rest)
  }
}

pub proof fn closing_balances(classes: Classes, chars: [Char], at: Int) {
  require 0 <= at <= chars.size, is_balanced(classes, chars, [])
  claim is_balanced(classes, closed(classes, chars[..at]), [])

  awaited = awaited_by(classes, chars[..at])
  awaits_closers(classes, chars[..at])
  closers_balance(classes, awaited)
  rest_can_be_swapped(classes, chars, at, awaited.reversed())
}

// The bytes that the first `count` characters take up, with their closers.
spec fn closed_size(classes: Classes, chars: [Char], count: Int) -> Int {
  require 0 <= count <= chars.size

  encoded(chars[..count]).size + 3 * awaited_by(classes, chars[..count]).size
}

// A closer takes up just the room that was saved for it, so a longer start is never smaller.
proof fn closed_size_rises(classes: Classes, chars: [Char], earlier: Int, later: Int) {
  require 0 <= earlier <= later <= chars.size, is_balanced(classes, chars, [])
  decreases later
  claim closed_size(classes, chars, earlier) <= closed_size(classes, chars, later)

  if earlier < later {
    closed_size_rises(classes, chars, earlier, later - 1)
    rest_can_be_swapped(classes, chars, later - 1, [])
  }
}

// Whether `room` characters fit, and one more wouldn't.
pub spec fn is_room(classes: Classes, chars: [Char], limit: Int, room: Int) -> Bool {
  0 <= room <= chars.size
    and closed_size(classes, chars, room) <= limit
    and (room == chars.size or closed_size(classes, chars, room + 1) > limit)
}

proof fn fits_within_room(classes: Classes, chars: [Char], limit: Int, room: Int, at: Int) {
  require 0 <= at <= chars.size,
    is_balanced(classes, chars, []),
    is_room(classes, chars, limit, room)
  claim is_fitting_cut(classes, chars, limit, at) == (at <= room and is_cut(classes, chars, at))

  closing_adds_only_bytes(classes, chars[..at])
  if at <= room {
    closed_size_rises(classes, chars, at, room)
  } else {
    closed_size_rises(classes, chars, room + 1, at)
  }
}

// What the visible characters have to be, for a cut to fall after the one at `at`.
pub spec fn allows_cut_after(classes: Classes, cleaned: [Char], at: Int) -> Bool {
  last = signs(classes, cleaned).get(at) else return false
  if last.class is :virama { return false }
  next = signs(classes, cleaned).get(at + 1) else return true
  not (next.is_joined or extends_previous(next.class))
    and not (last.char == '\r' and next.char == '\n')
}

// If the best cut isn't after a later span, it's at the end of this one or before its start.
pub proof fn tries_span(
  classes: Classes,
  cleaned: [Char],
  limit: Int,
  room: Int,
  places: [Span],
  at: Int,
) {
  spec read = cleaned[..min(room + 1, cleaned.size)]
  spec best = best_cut(classes, cleaned, limit, cleaned.size)
  spec end = places[at].end

  require is_balanced(classes, cleaned, []), is_room(classes, cleaned, limit, room)
  require are_spans_of(places, classes, read), are_exact(places, classes, read)
  require 0 <= at < places.size, visible(classes, cleaned[..best]).size <= at + 1

  claim if end <= room and allows_cut_after(classes, cleaned, at) {
    best == end
  } else {
    visible(classes, cleaned[..best]).size <= at
  }

  fits_within_room(classes, cleaned, limit, room, best)
  if end <= room and allows_cut_after(classes, cleaned, at) {
    leaves_no_later_cut(classes, cleaned, limit, end, cleaned.size)
  }
}

proof fn closers_are_not_seen_ahead(
  classes: Classes,
  awaited: [Char],
  chars: [Char],
  closers: [Char],
) {
  require are_closers(closers)
  decreases chars.size + closers.size
  claim filled_depth(classes, awaited, chars + closers) == filled_depth(classes, awaited, chars)
  claim ahead_of(classes, awaited, chars + closers) == ahead_of(classes, awaited, chars)

  next = awaited_after(awaited, first_item(classes, chars + closers))
  if chars.size > 0 {
    closers_are_not_seen_ahead(classes, next, chars[1..], closers)
  } else if closers.size > 0 {
    closers_are_not_seen_ahead(classes, next, [], closers[1..])
  }
}

// At the end of a text, a closer is only kept where the pass would have added it.
proof fn last_closers_change_nothing(
  policy: Policy,
  classes: Classes,
  behind: Behind,
  open: [Scope],
  chars: [Char],
  closers: [Char],
) {
  require are_closers(closers)
  decreases (chars.size + closers.size, open.size)
  claim output(policy, classes, behind, open, chars + closers)
    == output(policy, classes, behind, open, chars)

  whole = chars + closers
  item = first_item(classes, whole)
  if ends_before(open, item) {
    scope = open[open.size - 1]
    next = if scope.is_kept { behind.then(closer(scope.kind), Ahead {}) } else { behind }
    last_closers_change_nothing(policy, classes, next, open[..open.size - 1], chars, closers)
  } else if whole.size > 0 {
    (rest, later) = if chars.size > 0 { (chars[1..], closers) } else { (chars, closers[1..]) }
    prove whole[1..] == rest + later
    closers_are_not_seen_ahead(classes, awaited_after(closers_of(open), item), rest, later)
    ahead = ahead_of_first(classes, open, whole)
    is_kept = keeps(policy, behind, open, item, ahead)
    next = if is_kept { behind.then(item, ahead) } else { behind }
    next_open = open_after(open, item.char, is_kept)
    last_closers_change_nothing(policy, classes, next, next_open, rest, later)
  }
}

pub proof fn cleaning_adds_the_closers(policy: Policy, classes: Classes, start: [Char]) {
  claim pass.cleaned(policy, classes, start)
    == pass.cleaned(policy, classes, closed(classes, start))

  awaits_closers(classes, start)
  closers = awaited_by(classes, start).reversed()
  last_closers_change_nothing(policy, classes, Behind {}, [], start, closers)
}

spec fn byte_count(chars: [Char]) -> Int { chars.sum(c => utf8_of(Int(c)).size) }

proof fn counts_bytes(chars: [Char]) {
  decreases chars.size
  claim encoded(chars).size == byte_count(chars)

  if chars.size > 0 { counts_bytes(chars[..chars.size - 1]) }
}

proof fn adds_no_closer(
  policy: Policy,
  classes: Classes,
  behind: Behind,
  open: [Scope],
  chars: [Char],
) {
  require is_balanced(classes, chars, closers_of(open))
  decreases chars.size
  claim byte_count(output(policy, classes, behind, open, chars)) <= byte_count(chars)

  item = first_item(classes, chars)

  // The pass only adds a closer for a scope that's left open.
  prove not ends_before(open, item)
  if chars.size > 0 {
    ahead = ahead_of_first(classes, open, chars)
    is_kept = keeps(policy, behind, open, item, ahead)
    next = if is_kept { behind.then(item, ahead) } else { behind }
    adds_no_closer(policy, classes, next, open_after(open, item.char, is_kept), chars[1..])
  }
}

pub proof fn cleaning_adds_no_bytes(policy: Policy, classes: Classes, chars: [Char]) {
  require is_balanced(classes, chars, [])
  claim encoded(pass.cleaned(policy, classes, chars)).size <= encoded(chars).size

  adds_no_closer(policy, classes, Behind {}, [], chars)
  counts_bytes(chars)
}
