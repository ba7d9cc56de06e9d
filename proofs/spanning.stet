// What spans are, and why a cleaned text's selectors and tags are straight after their character.

import ../classes { Classes }
import ../neighbors { Behind }
import ../policy { Policy }
import ../spans { Span }
import ./cuts { is_attached }
import ./leftovers
import ./occurrences { visible_before }
import ./pass { class_of }
import ./purposes { is_well_placed, place_of }
import ./report { encoded }
import ./runs
import ./terms { visible }

pub spec fn is_in_span(classes: Classes, c: Char) -> Bool {
  not class_of(classes, c).is_hidden or is_attached(class_of(classes, c))
}

// Whether each span starts at its own visible character, and takes in no other.
pub spec fn are_spans_of(all: [Span], classes: Classes, chars: [Char]) -> Bool {
  all.size == visible(classes, chars).size and every count, span in all {
    span.start < span.end <= chars.size
      and not class_of(classes, chars[span.start]).is_hidden
      and visible(classes, chars[..span.start]).size == count
      and visible(classes, chars[..span.end]).size == count + 1
  }
}

// Whether the spans take in every selector and tag, and nothing else that's hidden.
pub spec fn are_exact(all: [Span], classes: Classes, chars: [Char]) -> Bool {
  every at, c in chars {
    is_in_span(classes, c)
      == (all.get(visible(classes, chars[..at + 1]).size - 1) is some(span) and at < span.end)
  }
}

// Whether each selector or tag is straight after a visible character, or after another of them.
pub spec fn has_nothing_adrift(classes: Classes, chars: [Char]) -> Bool {
  every at, c in chars {
    not is_attached(class_of(classes, c)) or (at > 0 and is_in_span(classes, chars[at - 1]))
  }
}

proof fn is_not_adrift(policy: Policy, classes: Classes, chars: [Char], at: Int) {
  require 0 <= at < chars.size, is_well_placed(classes, chars, at)
  require place_of(classes, chars, at).has_purpose(policy)
  claim if is_attached(class_of(classes, chars[at])) {
    at > 0 and is_in_span(classes, chars[at - 1])
  }
}

pub proof fn cleaning_leaves_nothing_adrift(policy: Policy, classes: Classes, chars: [Char]) {
  spec cleaned = pass.cleaned(policy, classes, chars)

  claim has_nothing_adrift(classes, cleaned)

  prove every at, c in cleaned {
    not is_attached(class_of(classes, c)) or (at > 0 and is_in_span(classes, cleaned[at - 1]))
  } by {
    runs.all_are_well_placed(policy, classes, Behind {}, [], chars, cleaned, 0, (0, 0), at)
    if class_of(classes, c).is_hidden {
      leftovers.all_serve(policy, classes, [], Behind {}, [], chars, at)
      is_not_adrift(policy, classes, cleaned, at)
    }
  }
}

pub proof fn counts_in_bytes_too(classes: Classes, chars: [Char], count: Int) {
  spec offset = encoded(chars[..count]).size

  require 0 <= count <= chars.size
  decreases chars.size

  claim offset <= encoded(chars).size
  claim visible_before(classes, chars, offset) == visible(classes, chars[..count]).size

  if count < chars.size { counts_in_bytes_too(classes, chars[..chars.size - 1], count) }
}
