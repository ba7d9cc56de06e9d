// The pass over a text that applies the rules to each of its characters.

import ./classes { Classes }
import ./decision { Decision }

pub data Outcome { kept: List<Char>, decisions: List<Decision> }

pub fn run(chars: [Char], classes: Classes) -> Outcome {
  var outcome = Outcome { kept: [], decisions: [] }, offset: Size = 0
  for char in chars {
    if classes.of(char).is_hidden {
      outcome.decisions.push(Decision { offset, char, reason: :no_purpose })
    } else {
      outcome.kept.push(char)
    }

    offset += char.utf8_size()
  }

  outcome
}
