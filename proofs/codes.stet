// Why reading tags backward finds the codes of England, Scotland and Wales, and no others.

import ../classes { Classes }
import ../regions { CodeEnd }
import ./pass { ahead_of, class_of, first_item }
import ./terms { awaited_after, is_flag }

// The part of `ahead_of` that reads tags, from `chars[at]` on.
spec fn code_from(classes: Classes, chars: [Char], at: Int) -> CodeEnd? {
  decreases max(chars.size - at, 0)

  char = try chars.get(at)
  match class_of(classes, char) {
    :flag_end => :empty
    :flag_tag if code_from(classes, chars, at + 1) is some(rest) => rest.preceded_by(char)
    else => none
  }
}

proof fn reads_code(classes: Classes, awaited: [Char], chars: [Char], at: Int) {
  require 0 <= at <= chars.size
  decreases chars.size - at
  claim ahead_of(classes, awaited, chars[at..]).flag_tags == code_from(classes, chars, at)

  if at < chars.size {
    reads_code(classes, awaited_after(awaited, first_item(classes, chars[at..])), chars, at + 1)
  }
}

pub proof fn sees_just_the_flags(classes: Classes, awaited: [Char], chars: [Char], start: Int) {
  require 0 <= start < chars.size, class_of(classes, chars[start]) is :black_flag
  claim (ahead_of(classes, awaited, chars[start + 1..]).flag_tags is some(:whole))
    == is_flag(classes, chars, start, start + 7)

  prove (code_from(classes, chars, start + 1) is some(:whole))
      == is_flag(classes, chars, start, start + 7) by {
    unfold code_from(classes, chars, start + 1) 7
  }

  reads_code(classes, awaited, chars, start + 1)
}
