// The classes that a caller passes in: Unicode's, with any changes of their own.

import ./class { Class }
import ./scopes
import ./standard

pub type Classes { assigned: Map<Char, Class> }

// Line breaks and direction controls keep their classes, or a control could be left open.
pub data FixedClass { char: Char }

FixedClass is Shown {
  fn text(self) -> Text {
    "U+{Int(@char).hex(4).upper_ascii()} is a line break or a direction control, so its class is fixed"
  }
}

pub fn Classes.standard() -> Classes { Classes { assigned: Map() } }

pub fn Classes.of(self, c: Char) -> Class {
  claim never panics
  claim terminates

  fixed_class(c) else @assigned.get(c) else standard.class_of(c)
}

// Gives a class to each character of `chars`. A call that fails changes nothing.
pub fn Classes.assign(edit self, chars: Str, class: Class) fails FixedClass {
  spec named = chars.char_list()

  claim fails == named.any(c => is_fixed(c) and (old self).of(c) != class)
  claim every c: Char {
    @of(c) == if succeeds and named.has(c) { class } else { (old self).of(c) }
  }

  @assign_all(chars.char_list(), class)
}

// The same, for the characters from `first` to `last`, including both.
pub fn Classes.assign_range(edit self, first: Char, last: Char, class: Class) fails FixedClass {
  require first <= last
  claim fails == any c: Char {
    first <= c <= last and is_fixed(c) and (old self).of(c) != class
  }

  claim every c: Char {
    @of(c) == if succeeds and first <= c <= last { class } else { (old self).of(c) }
  }

  var chars = List<Char>()
  for code in u32(first)..=u32(last) {
    invariant every c: Char { chars.has(c) == (first <= c and u32(c) < code) }

    if Char.of(code) is some(c) { chars.push(c) }  // Surrogates aren't characters.
  }

  @assign_all(chars, class)
}

fn Classes.assign_all(edit self, chars: [Char], class: Class) fails FixedClass {
  claim fails == any c: Char { chars.has(c) and is_fixed(c) and (old self).of(c) != class }
  claim every c: Char {
    @of(c) == if succeeds and chars.has(c) { class } else { (old self).of(c) }
  }

  for char in chars {
    if fixed_class(char) is some(fixed) and fixed != class { fail FixedClass { char } }
  }

  for char in chars { @assigned[char] = class }
}

spec fn is_fixed(c: Char) -> Bool {
  c is '\n'..='\r' | '\u{85}' | '\u{2028}'..='\u{202e}' | '\u{2066}'..='\u{2069}'
}

fn fixed_class(c: Char) -> Class? {
  if c is '\n'..='\r' | '\u{85}' | '\u{2028}' | '\u{2029}' { return :line_break }
  if scopes.control(c) is none { none } else { :invisible }
}
