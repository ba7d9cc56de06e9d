// The pass over a text that applies the rules to each of its characters.

import ./class { Item }
import ./classes { Classes }
import ./decision { Decision }
import ./neighbors { Ahead, Behind }
import ./policy { Policy }
import ./rules

pub data Outcome { kept: List<Char>, decisions: List<Decision> }

pub fn run(chars: [Char], policy: Policy, classes: Classes) -> Outcome {
  aheads = look_ahead(chars, classes)
  var kept = List<Char>(), decisions = List<Decision>(), behind = Behind {}, offset: Size = 0
  for at, char in chars {
    item = Item { char, class: classes.of(char) }
    var is_kept = true
    if item.class.is_hidden {
      reason = rules.judge(item, behind, aheads[at], policy)
      decisions.push(Decision { offset, char, reason })
      is_kept = reason.action is :kept
    }

    if is_kept {
      kept.push(char)
      behind = behind.then(item, aheads[at])
    }

    offset += char.utf8_size()
  }

  Outcome { kept, decisions }
}

// Returns what comes after each character. One backward pass finds it all, where a search from each
// hidden character would take quadratic time on a long run of them.
fn look_ahead(chars: [Char], classes: Classes) -> List<Ahead> {
  var aheads = List.filled(chars.size, Ahead {}), ahead = Ahead {}
  for at in reverse 0..chars.size {
    aheads[at] = ahead
    ahead = ahead.preceded_by(classes.of(chars[at]))
  }

  aheads
}
