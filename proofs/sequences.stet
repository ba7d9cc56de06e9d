// Why a character keeps its selector, and a flag its tags.

import ../classes { Classes }
import ../neighbors { Behind }
import ../policy { Policy }
import ./context { state_at }
import ./pass {
  Scope, ahead_at, ahead_of, ahead_of_first, class_of, cleaned, closers_of, first_item, output,
}
import ./terms { awaited_by, from_visible, is_allowed_selector, is_flag, is_intact, visible }

proof fn skips_what_was_written(classes: Classes, written: [Char], rest: [Char]) {
  require rest.size > 0, not class_of(classes, rest[0]).is_hidden
  decreases written.size
  claim from_visible(classes, written + rest, visible(classes, written).size) == rest

  if written.size > 0 { skips_what_was_written(classes, written[1..], rest) }
}

// What the pass writes after the visible character at `at`.
spec fn written_after(policy: Policy, classes: Classes, chars: [Char], at: Int) -> [Char] {
  require 0 <= at < chars.size

  state = state_at(policy, classes, chars, at)
  behind = state.behind.then(first_item(classes, chars[at..]), ahead_at(classes, chars, at + 1))
  output(policy, classes, behind, state.open, chars[at + 1..])
}

proof fn finds_its_place(policy: Policy, classes: Classes, chars: [Char], at: Int) {
  require 0 <= at < chars.size, not class_of(classes, chars[at]).is_hidden
  claim from_visible(classes, cleaned(policy, classes, chars), visible(classes, chars[..at]).size)
    == [chars[at]] + written_after(policy, classes, chars, at)

  kept = state_at(policy, classes, chars, at).kept
  rest = [chars[at]] + written_after(policy, classes, chars, at)
  pass.splits_at(policy, classes, chars, at + 1)

  // The first part has the same visible characters as the text before `at`.
  prove cleaned(policy, classes, chars) == kept + rest
  context.behind_is_right(policy, classes, chars, at)
  skips_what_was_written(classes, kept, rest)
}

pub proof fn keeps_selector(policy: Policy, classes: Classes, chars: [Char], at: Int) {
  require is_allowed_selector(policy, classes, chars, at)
  claim is_intact(classes, chars, at - 1, at + 1, cleaned(policy, classes, chars))

  finds_its_place(policy, classes, chars, at - 1)
  context.behind_is_right(policy, classes, chars, at - 1)
  context.ahead_is_right(
    classes,
    closers_of(state_at(policy, classes, chars, at - 1).open),
    chars[at + 1..],
  )
  prove chars[at..][1..] == chars[at + 1..]
  prove written_after(policy, classes, chars, at - 1).first() == chars[at]
}

// `chars` starts with `count` tags and an end tag.
pub proof fn copies_tags(
  policy: Policy,
  classes: Classes,
  behind: Behind,
  open: [Scope],
  chars: [Char],
  count: Int,
) {
  require 0 <= count < chars.size, class_of(classes, chars[count]) is :flag_end
  require every at in 0..count { class_of(classes, chars[at]) is :flag_tag }
  decreases count
  claim if policy.emoji and behind.is_in_flag and behind.last.class is not :flag_end {
    chars[..count + 1].is_prefix_of(output(policy, classes, behind, open, chars))
  }

  if count > 0 {
    next = behind.then(first_item(classes, chars), ahead_of_first(classes, open, chars))
    copies_tags(policy, classes, next, open, chars[1..], count - 1)
  }
}

pub proof fn keeps_flag(policy: Policy, classes: Classes, chars: [Char], start: Int, end: Int) {
  require policy.emoji, is_flag(classes, chars, start, end)
  claim is_intact(classes, chars, start, end, cleaned(policy, classes, chars))

  state = state_at(policy, classes, chars, start)
  tags = chars[start + 1..]
  awaited = awaited_by(classes, chars[..start + 1])
  behind = state.behind.then(first_item(classes, chars[start..]), ahead_of(classes, awaited, tags))
  finds_its_place(policy, classes, chars, start)
  copies_tags(policy, classes, behind, state.open, tags, end - start - 2)
}
