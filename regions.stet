// Knows the codes that a flag's tags may spell. Other tags could carry a message, so this rule
// alone goes by characters and not just by classes.

import ./class { Class }
import ./proofs/terms { is_region_code }

// England, Scotland and Wales.
const codes = ["gbeng", "gbsct", "gbwls"]
const code_size = 5

// A tag's code point is this much more than its letter's.
const first_tag = 0xe0000

// Whether `chars` starts with the tags of a code and then an end tag. `char_classes` has the class
// of each of them.
pub fn starts_with_code(chars: [Char], char_classes: [Class]) -> Bool {
  require chars.size == char_classes.size
  claim result
    == (chars.size > 5
      and is_region_code(chars[..5])
      and char_classes[5] is :flag_end
      and every at in 0..5 { char_classes[at] is :flag_tag })

  char_classes.get(code_size) == :flag_end
    and char_classes[..code_size].all(class => class is :flag_tag)
    and codes.any(code => spells(chars[..code_size], code))
}

fn spells(tags: [Char], code: Str) -> Bool {
  require tags.size == code.size

  for at, tag in tags {
    if Int(tag) != first_tag + Int(code[at]) { return false }
  }

  true
}
