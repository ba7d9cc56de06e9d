// The cleaner's pass, written as a recursion that proofs can follow. It calls the real rules, so it
// says nothing by itself. The cleaner is proved to equal it, and the laws are proved of it.

import ../class { Class, Item }
import ../classes { Classes }
import ../decision { Reason }
import ../limits
import ../neighbors { Ahead, Behind, line_break }
import ../policy { Policy }
import ../scopes { Kind }
import ./report { Entry }
import ./terms { awaited_after, awaited_by, fills_pair, starts_with_flag_tags }

pub spec data Scope { kind: Kind, is_kept: Bool }

pub spec fn class_of(classes: Classes, c: Char) -> Class {
  opaque

  claim if scopes.control(c) is not none { result is :invisible }
  claim if c is '\n'..='\r' | '\u{85}' | '\u{2028}' | '\u{2029}' { result is :line_break }

  classes.of(c)
}

pub spec fn first_item(classes: Classes, chars: [Char]) -> Item {
  if chars.size == 0 {
    line_break
  } else {
    Item { char: chars[0], class: class_of(classes, chars[0]) }
  }
}

// What is ahead at the start of `chars`, where the closers in `awaited` are due.
pub spec fn ahead_of(classes: Classes, awaited: [Char], chars: [Char]) -> Ahead {
  decreases chars.size

  if chars.size == 0 { return Ahead {} }
  item = first_item(classes, chars)
  ahead_of(classes, awaited_after(awaited, item), chars[1..])
    .preceded_by(item, fills_pair(classes, awaited, chars), starts_with_flag_tags(classes, chars))
}

// What is ahead once `count` characters of a whole text have been read.
pub spec fn ahead_at(classes: Classes, chars: [Char], count: Int) -> Ahead {
  require 0 <= count <= chars.size

  ahead_of(classes, awaited_by(classes, chars[..count]), chars[count..])
}

// What comes after the first of `chars`.
pub spec fn ahead_of_first(classes: Classes, open: [Scope], chars: [Char]) -> Ahead {
  require chars.size > 0

  ahead_of(classes, awaited_after(closers_of(open), first_item(classes, chars)), chars[1..])
}

pub spec fn closers_of(open: [Scope]) -> [Char] {
  claim result.size == open.size
  claim result.has(Kind.isolate.closer) == (open.count(scope => scope.kind is :isolate) > 0)

  innermost = open.last() else return []
  closers_of(open[..open.size - 1]) + [innermost.kind.closer]
}

pub spec fn closer(kind: Kind) -> Item { Item { char: kind.closer, class: :invisible } }

pub spec fn ends_before(open: [Scope], next: Item) -> Bool {
  open.size > 0
    and (next.class is :line_break
      or (next.char == Kind.isolate.closer
        and open[open.size - 1].kind is :embedding
        and open.count(scope => scope.kind is :isolate) > 0))
}

pub spec fn keeps(policy: Policy, behind: Behind, open: [Scope], item: Item, ahead: Ahead) -> Bool {
  if not item.class.is_hidden { return true }
  match scopes.control(item.char) {
    none | some(:opens(_)) =>
      limits.judge(item, behind, ahead, policy, behind.last).0.action is :kept
    some(:closes(kind)) => open.size > 0 and open[open.size - 1] == Scope { kind, is_kept: true }
  }
}

pub spec fn open_after(open: [Scope], c: Char, is_kept: Bool) -> [Scope] {
  match scopes.control(c) {
    some(:opens(kind)) => open + [Scope { kind, is_kept }]
    some(:closes(kind)) if open.size > 0 and open[open.size - 1].kind == kind =>
      open[..open.size - 1]
    else => open
  }
}

// The pass's scopes nest as UAX 9 says.
pub proof fn follows_nesting(open: [Scope], item: Item) {
  spec awaited = awaited_after(closers_of(open), item)

  require item.class.is_hidden or scopes.control(item.char) is none

  claim if ends_before(open, item) {
    awaited_after(closers_of(open[..open.size - 1]), item) == awaited
  } else {
    closers_of(open_after(open, item.char, true)) == awaited
      and closers_of(open_after(open, item.char, false)) == awaited
  }
}

// What the pass writes for the rest of a text, from a given state.
pub spec fn output(
  policy: Policy,
  classes: Classes,
  behind: Behind,
  open: [Scope],
  chars: [Char],
) -> [Char] {
  decreases (chars.size, open.size)

  item = first_item(classes, chars)
  if ends_before(open, item) {
    scope = open[open.size - 1]
    outer = open[..open.size - 1]
    if not scope.is_kept { return output(policy, classes, behind, outer, chars) }
    return [scope.kind.closer]
      + output(policy, classes, behind.then(closer(scope.kind), Ahead {}), outer, chars)
  }

  if chars.size == 0 { return [] }
  rest = chars[1..]
  ahead = ahead_of_first(classes, open, chars)
  if keeps(policy, behind, open, item, ahead) {
    [item.char]
      + output(policy, classes, behind.then(item, ahead), open_after(open, item.char, true), rest)
  } else {
    output(policy, classes, behind, open_after(open, item.char, false), rest)
  }
}

pub spec fn cleaned(policy: Policy, classes: Classes, chars: [Char]) -> [Char] {
  output(policy, classes, Behind {}, [], chars)
}

pub spec fn reason_for(
  policy: Policy,
  behind: Behind,
  standing: Item,
  open: [Scope],
  item: Item,
  ahead: Ahead,
) -> Reason {
  claim result.action is not :added
  claim if item.class.is_hidden {
    (result.action is :kept) == keeps(policy, behind, open, item, ahead)
  }

  match scopes.control(item.char) {
    none | some(:opens(_)) => limits.judge(item, behind, ahead, policy, standing).0
    some(:closes(kind)) if open.size == 0 or open[open.size - 1].kind != kind => :closes_nothing
    some(:closes(_)) => if open[open.size - 1].is_kept { :ends_direction } else { :opener_removed }
  }
}

// The cleaner's state.
pub spec data State {
  kept: List<Char>,
  entries: List<Entry>,
  behind: Behind,
  last_standing: Item,
  open: List<Scope>,
  offset: Int,
}

pub spec fn State.closing_one(self) -> State {
  scope = @open.last() else return self
  outer = State { ..self, open: @open[..@open.size - 1] }
  if not scope.is_kept { return outer }
  outer.reporting(scope.kind.closer, :left_open).keeping(closer(scope.kind), Ahead {})
}

pub spec fn State.closed_before(self, next: Item) -> State {
  decreases @open.size

  if ends_before(@open, next) { @closing_one().closed_before(next) } else { self }
}

pub spec fn State.keeping(self, item: Item, ahead: Ahead) -> State {
  State {
    ..self,
    kept: @kept + [item.char],
    behind: @behind.then(item, ahead),
    last_standing: item,
  }
}

pub spec fn State.reporting(self, char: Char, reason: Reason) -> State {
  State { ..self, entries: @entries + [Entry { offset: @offset, char, reason }] }
}

spec fn State.stands(self, item: Item, ahead: Ahead, policy: Policy) -> Bool {
  scopes.control(item.char) is not some(:closes(_))
    and limits.judge(item, @behind, ahead, policy, @last_standing).1
}

pub spec fn State.reading(self, item: Item, ahead: Ahead, policy: Policy) -> State {
  is_kept = keeps(policy, @behind, @open, item, ahead)
  reason = reason_for(policy, @behind, @last_standing, @open, item, ahead)
  reported = if item.class.is_hidden { @reporting(item.char, reason) } else { self }
  next = State {
    ..reported,
    last_standing: if @stands(item, ahead, policy) { item } else { @last_standing },
    open: open_after(@open, item.char, is_kept),
    offset: @offset + item.char.utf8_size(),
  }

  if is_kept { next.keeping(item, ahead) } else { next }
}

// The state once `count` characters have been read.
pub spec fn state_after(policy: Policy, classes: Classes, chars: [Char], count: Int) -> State {
  decreases max(count, 0)

  if not (0 < count <= chars.size) {
    return State {
      kept: [],
      entries: [],
      behind: Behind {},
      last_standing: line_break,
      open: [],
      offset: 0,
    }
  }

  item = first_item(classes, chars[count - 1..])
  state_after(policy, classes, chars, count - 1)
    .closed_before(item)
    .reading(item, ahead_at(classes, chars, count), policy)
}

pub spec fn last_state(policy: Policy, classes: Classes, chars: [Char]) -> State {
  state_after(policy, classes, chars, chars.size).closed_before(line_break)
}

// The whole text that the pass will have written once it has read `rest`.
pub spec fn State.finished(self, policy: Policy, classes: Classes, rest: [Char]) -> [Char] {
  @kept + output(policy, classes, @behind, @open, rest)
}

proof fn closing_is_a_step(state: State, policy: Policy, classes: Classes, rest: [Char]) {
  decreases state.open.size

  spec next = first_item(classes, rest)

  claim state.closed_before(next).finished(policy, classes, rest)
    == state.finished(policy, classes, rest)
  claim not ends_before(state.closed_before(next).open, next)
  claim awaited_after(closers_of(state.closed_before(next).open), next)
    == awaited_after(closers_of(state.open), next)

  if ends_before(state.open, next) {
    closing_is_a_step(state.closing_one(), policy, classes, rest)
  }
}

pub proof fn awaits_one_more(classes: Classes, chars: [Char], at: Int) {
  require 0 <= at < chars.size
  claim awaited_by(classes, chars[..at + 1])
    == awaited_after(awaited_by(classes, chars[..at]), first_item(classes, chars[at..]))
}

// What has been written at any point, followed by what's still to be written, is the cleaned text.
pub proof fn splits_at(policy: Policy, classes: Classes, chars: [Char], count: Int) {
  require 0 <= count <= chars.size
  decreases count
  claim state_after(policy, classes, chars, count).finished(policy, classes, chars[count..])
    == cleaned(policy, classes, chars)
  claim closers_of(state_after(policy, classes, chars, count).open)
    == awaited_by(classes, chars[..count])

  if count > 0 {
    rest = chars[count - 1..]
    before = state_after(policy, classes, chars, count - 1)
    splits_at(policy, classes, chars, count - 1)
    closing_is_a_step(before, policy, classes, rest)
    item = first_item(classes, rest)
    follows_nesting(before.closed_before(item).open, item)
    awaits_one_more(classes, chars, count - 1)
  }
}

pub proof fn ends_with_cleaned_text(policy: Policy, classes: Classes, chars: [Char]) {
  claim last_state(policy, classes, chars).kept == cleaned(policy, classes, chars)

  splits_at(policy, classes, chars, chars.size)
  closing_is_a_step(state_after(policy, classes, chars, chars.size), policy, classes, [])
}
