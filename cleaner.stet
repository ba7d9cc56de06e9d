// The pass over a text that applies the rules to each of its characters.

import ./class { Class, Item }
import ./classes { Classes }
import ./decision { Decision, Reason }
import ./limits
import ./neighbors { Ahead, Behind, line_break }
import ./policy { Policy }
import ./proofs/nesting { closers_for, lasting, paired, role_of }
import ./proofs/pass
import ./proofs/report { entries_of }
import ./proofs/terms { awaited_by, filled_depth, starts_with_flag_tags }
import ./regions
import ./scopes { Kind, Role, Scopes }

pub data Outcome { kept: List<Char>, decisions: List<Decision> }

pub fn run(chars: [Char], policy: Policy, classes: Classes) -> Outcome {
  claim result.kept == pass.cleaned(policy, classes, chars) by {
    pass.ends_with_cleaned_text(policy, classes, chars)
  }

  claim entries_of(result.decisions) == pass.last_state(policy, classes, chars).entries

  (char_classes, aheads) = look_ahead(chars, classes)
  var cleaner = Cleaner {}
  for at, char in chars {
    invariant cleaner.kept_openers.size == cleaner.scopes.open.size
    invariant cleaner.state() == pass.state_after(policy, classes, chars, at)

    item = Item { char, class: char_classes[at] }
    prove item == pass.first_item(classes, chars[at..])
    cleaner.read(item, aheads[at], policy)
  }

  _ = cleaner.advance_scopes(line_break)
  Outcome { kept: cleaner.kept, decisions: cleaner.decisions }
}

// Returns each character's class, which is slow to look up again, and what comes after it. One
// backward pass finds it all, where a search from each hidden character would take quadratic time
// on a long run of them.
fn look_ahead(chars: [Char], classes: Classes) -> (List<Class>, List<Ahead>) {
  claim result.0.size == chars.size and result.1.size == chars.size
  claim every at in 0..chars.size { result.0[at] == pass.class_of(classes, chars[at]) }
  claim every at in 0..chars.size { result.1[at] == pass.ahead_at(classes, chars, at + 1) }

  depths = nesting_depths(chars, classes)
  var char_classes = List.filled(chars.size, Class.other)
  var aheads = List.filled(chars.size, Ahead {}), ahead = Ahead {}

  // How many of the scopes that are open here last until something fills them. None is open after a
  // line break, so none lasts past one.
  var filled: Size = 0
  for at in reverse 0..chars.size {
    invariant char_classes.size == chars.size
    invariant every later in at..chars.size {
      char_classes[later] == pass.class_of(classes, chars[later])
    }

    invariant ahead == pass.ahead_at(classes, chars, at)
    invariant filled == filled_depth(classes, awaited_by(classes, chars[..at]), chars[at..])

    aheads[at] = ahead
    item = Item { char: chars[at], class: classes.of(chars[at]) }
    prove item == pass.first_item(classes, chars[at..])
    char_classes[at] = item.class
    filled = if item.class.fills_scope() { depths[at] } else { min(filled, depths[at]) }
    has_flag_tags =
      item.class is :flag_tag and regions.starts_with_code(chars[at..], char_classes[at..])
    prove has_flag_tags == starts_with_flag_tags(classes, chars[at..])
    ahead = ahead.preceded_by(item, 0 < depths[at] <= filled, has_flag_tags)
  }

  (char_classes, aheads)
}

// Returns how many scopes are open before each character.
fn nesting_depths(chars: [Char], classes: Classes) -> List<Size> {
  claim result.size == chars.size
  claim every at in 0..chars.size { result[at] == awaited_by(classes, chars[..at]).size }

  var depths = List.filled(chars.size, Size(0)), nest = Scopes.new()
  for at, char in chars {
    invariant closers_for(nest.open) == awaited_by(classes, chars[..at])

    prove pass.class_of(classes, char) == classes.of(char)

    // Most text is outside any scope, and this saves looking up its classes.
    if nest.open.is_empty() and scopes.control(char) is none { continue }
    depths[at] = nest.open.size
    _ = nest.read(Item { char, class: classes.of(char) })
  }

  depths
}

type Cleaner {
  kept: List<Char> = [],
  decisions: List<Decision> = [],
  behind: Behind = Behind {},
  // This can be a character that was removed, so `behind` can't hold it. It affects only reasons.
  last_standing: Item = line_break,
  scopes: Scopes = Scopes.new(),
  // Whether each open scope's opener was kept. One that was removed still has a scope, so that its
  // closer doesn't end some other one.
  kept_openers: List<Bool> = [],
  // How many bytes of the text have been read.
  offset: Size = 0,
}

spec fn Cleaner.state(self) -> pass.State { @state_in(@scopes.open) }

// Partway through a character, `kept_openers` is still about the scopes that were open before it.
spec fn Cleaner.state_in(self, kinds: [Kind]) -> pass.State {
  pass.State {
    kept: @kept,
    entries: entries_of(@decisions),
    behind: @behind,
    last_standing: @last_standing,
    open: paired(kinds, @kept_openers),
    offset: @offset,
  }
}

fn Cleaner.read(edit self, item: Item, ahead: Ahead, policy: Policy) {
  proved require item.class.is_hidden or scopes.control(item.char) is none
  proved require @kept_openers.size == @scopes.open.size

  claim @kept_openers.size == @scopes.open.size
  claim @state() == (old self).state().closed_before(item).reading(item, ahead, policy)

  role = @advance_scopes(item)
  if item.class.is_hidden {
    reason: Reason = match role {
      :opener | :other => @judge(item, ahead, policy)
      :closer => if @pop_was_kept() { :ends_direction } else { :opener_removed }
      :stray_closer => :closes_nothing
    }

    if role is :opener { @kept_openers.push(reason.action is :kept) }
    @decisions.push(Decision { offset: @offset, char: item.char, reason })
    if reason.action is :kept { @keep(item, ahead) }
  } else {
    @keep(item, ahead)
  }

  @offset += item.char.utf8_size()
}

// Adds a closer for each kept opener that's left open before `next`, and returns the role of
// `next`.
inline fn Cleaner.advance_scopes(edit self, next: Item) -> Role {
  spec before = old @scopes.open
  spec lasted = before[..lasting(before, next)]

  proved require next.class.is_hidden or scopes.control(next.char) is none
  proved require @kept_openers.size == @scopes.open.size

  claim @state_in(before) == (old self).state().closed_before(next)
  claim @kept_openers.size == lasted.size and result == role_of(lasted, next.char)
  claim @scopes.open == nesting.open_after(lasted, next.char)

  step = @scopes.read(next)
  for ended, kind in step.left_open {
    invariant @kept_openers.size == before.size - ended
    invariant @state_in(before).closed_before(next) == (old self).state().closed_before(next)

    proof nesting.ends_the_same_scopes(before, @kept_openers, next)
    spec closed = @state_in(before).closing_one()
    prove kind == before[@kept_openers.size - 1]
    if @pop_was_kept() {
      @decisions.push(Decision { offset: @offset, char: kind.closer, reason: :left_open })
      @keep(Item { char: kind.closer, class: :invisible }, Ahead {})
    }

    prove @state_in(before) == closed
  }

  proof nesting.ends_the_same_scopes(before, @kept_openers, next)
  step.role
}

fn Cleaner.pop_was_kept(edit self) -> Bool { @kept_openers.remove(@kept_openers.size - 1) }

fn Cleaner.judge(edit self, item: Item, ahead: Ahead, policy: Policy) -> Reason {
  (reason, stands) = limits.judge(item, @behind, ahead, policy, @last_standing)
  if stands { @last_standing = item }
  reason
}

fn Cleaner.keep(edit self, item: Item, ahead: Ahead) {
  @kept.push(item.char)
  @last_standing = item
  @behind = @behind.then(item, ahead)
}
