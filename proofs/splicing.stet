// Why slicing a text at a hit slices its visible characters in the same place.

import ../classes { Classes }
import ../scopes
import ./pass { class_of }
import ./terms { visible }

pub proof fn slices_alike(classes: Classes, chars: [Char], from: Int, to: Int) {
  spec start = visible(classes, chars[..from]).size
  spec end = visible(classes, chars[..to]).size

  require 0 <= from <= chars.size, 0 <= to <= chars.size, start <= end
  require to == chars.size or not class_of(classes, chars[to]).is_hidden

  claim from <= to and visible(classes, chars[from..to]) == visible(classes, chars)[start..end]
}

pub proof fn controls_are_hidden(classes: Classes, chars: [Char]) {
  require every c in chars { scopes.control(c) is not none }
  decreases chars.size
  claim visible(classes, chars) == []

  if chars.size > 0 { controls_are_hidden(classes, chars[1..]) }
}
