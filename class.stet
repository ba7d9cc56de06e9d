// The classes that the rules know characters by.

// What a character is, as far as the rules care. A class that says `is_hidden` is judged, and the
// others are its neighbors.
pub table Class            | is_hidden: Bool | is_letter: Bool | is_right_to_left: Bool {
  // Anything visible that has no other class.
  other                    | false           | false           | false
  // Whitespace takes up room, so it counts as visible.
  space                    | false           | false           | false
  line_break               | false           | false           | false
  letter                   | false           | true            | false
  // A letter of a script that has no spaces between its words, such as Thai or Khmer.
  unspaced_letter          | false           | true            | false
  ideograph                | false           | true            | false
  // A right-to-left letter that doesn't join its neighbors, as in Hebrew.
  right_to_left_letter     | false           | true            | true
  // A digit or a sign of a right-to-left script.
  right_to_left_sign       | false           | false           | true
  // A cursive letter that joins on both sides, such as Arabic beh.
  dual_joining_letter      | false           | true            | true
  // A cursive letter that joins only the one before it, such as Arabic alef.
  right_joining_letter     | false           | true            | true
  // It joins on both sides too, but isn't written from right to left.
  mongolian_letter         | false           | true            | false
  // A combining mark that many scripts share, such as an acute accent.
  accent                   | false           | false           | false
  // A combining mark of one script, such as a Bengali vowel sign or a Hebrew point.
  script_mark              | false           | false           | false
  // The mark that takes away a consonant's vowel in Indian scripts.
  virama                   | false           | false           | false
  // A mathematical or other sign that may have variant shapes.
  symbol                   | false           | false           | false
  // A Hangul jamo, a Duployan stroke or a musical symbol, which a `cluster_control` lays out.
  cluster_part             | false           | false           | false
  // Each of these three is drawn as part of the character before it, so no cut falls and no match
  // ends before one. Cleaning takes it for the class without `trailing_`.
  trailing_letter          | false           | true            | false
  trailing_unspaced_letter | false           | true            | false
  trailing_cluster_part    | false           | false           | false
  emoji                    | false           | false           | false
  skin_tone                | false           | false           | false
  // The emoji that starts the flag of a region, such as Scotland.
  black_flag               | false           | false           | false
  // Two of these make the flag of a country.
  flag_letter              | false           | false           | false
  // A digit, # or *.
  keycap_base              | false           | false           | false
  // The mark that draws a key around a `keycap_base`.
  keycap                   | false           | false           | false

  // Anything hidden that has no other class. Direction controls have this one, since they go by
  // how they nest, and every other such character is removed.
  invisible                | true            | false           | false
  joiner                   | true            | false           | false
  non_joiner               | true            | false           | false
  // The zero-width space, and the word joiner, which is its opposite.
  word_boundary            | true            | false           | false
  soft_hyphen              | true            | false           | false
  grapheme_joiner          | true            | false           | false
  // Variation selectors 15 and 16, which choose between a text and an emoji style.
  emoji_selector           | true            | false           | false
  // Variation selectors 1 to 14.
  variant_selector         | true            | false           | false
  // Variation selectors 17 to 256.
  ideograph_selector       | true            | false           | false
  // Mongolian's free variation selectors, and the separator that comes before a vowel or a suffix.
  mongolian_selector       | true            | false           | false
  mongolian_separator      | true            | false           | false
  cluster_control          | true            | false           | false
  // A tag that can be part of a region's code, and the tag that ends the code.
  flag_tag                 | true            | false           | false
  flag_end                 | true            | false           | false
  // LRM, RLM and ALM. Unlike a direction control, these leave nothing open.
  direction_mark           | true            | false           | false
}

// Whether it's a combining mark. In a name, "mark" by itself never means a direction mark.
pub fn Class.is_mark(self) -> Bool { self is :accent | :script_mark | :virama | :keycap }

// Whether it's drawn as part of the visible character before it.
pub fn Class.extends_previous(self) -> Bool {
  @is_mark()
    or self is :skin_tone | :trailing_letter | :trailing_unspaced_letter | :trailing_cluster_part
}

pub fn Class.is_unspaced(self) -> Bool { self is :unspaced_letter | :trailing_unspaced_letter }

pub fn Class.is_cluster_part(self) -> Bool { self is :cluster_part | :trailing_cluster_part }

pub fn Class.is_emoji(self) -> Bool { self is :emoji | :black_flag }

// Whether a joiner between it and `next` would make one emoji of the two.
pub fn Class.can_join_emoji(self, next: Class) -> Bool {
  (@is_emoji() or self is :skin_tone) and next.is_emoji()
}

pub fn Class.is_tag(self) -> Bool { self is :flag_tag | :flag_end }

// If one of these is kept, it's part of the visible character before it.
pub fn Class.is_selector_or_tag(self) -> Bool {
  @is_tag()
    or self is :emoji_selector | :variant_selector | :ideograph_selector | :mongolian_selector
}

// Whether it would join a cursive letter that came after it.
pub fn Class.joins_next(self) -> Bool { self is :dual_joining_letter | :mongolian_letter }

// Whether it would join a cursive letter that came before it.
pub fn Class.joins_previous(self) -> Bool { @joins_next() or self is :right_joining_letter }

// Whether a pair of direction controls around it has something to act on. A direction mark counts,
// since one that was let out of its isolate would act on the rest of the line.
pub fn Class.fills_scope(self) -> Bool {
  self is :direction_mark or not (@is_hidden or self is :line_break)
}

// A character together with its class.
pub data Item { char: Char, class: Class }
