// The words that the laws in proved.stet are stated in. They call none of the cleaner's rules, and
// take only each character's class from the package.

import ../class { Class, Item }
import ../classes { Classes }
import ../policy { Policy }
import ./pass { class_of, first_item }

pub spec fn visible(classes: Classes, chars: [Char]) -> [Char] {
  chars.filter(c => not class_of(classes, c).is_hidden)
}

pub spec fn is_control(c: Char) -> Bool { c is '\u{202a}'..='\u{202e}' | '\u{2066}'..='\u{2069}' }

// Whether each direction control has its own closer in its own line, properly nested, and each
// closer has an opener. `awaited` is the closers that are already due, innermost last.
pub spec fn is_balanced(classes: Classes, chars: [Char], awaited: [Char]) -> Bool {
  if chars.size == 0 { return awaited.size == 0 }
  rest = chars[1..]
  match chars[0] {
    '\u{202a}' | '\u{202b}' | '\u{202d}' | '\u{202e}' =>
      is_balanced(classes, rest, awaited + ['\u{202c}'])
    '\u{2066}' | '\u{2067}' | '\u{2068}' => is_balanced(classes, rest, awaited + ['\u{2069}'])
    '\u{202c}' | '\u{2069}' => awaited.size > 0
      and awaited[awaited.size - 1] == chars[0]
      and is_balanced(classes, rest, awaited[..awaited.size - 1])
    '\n'..='\r' | '\u{85}' | '\u{2028}' | '\u{2029}' =>
      awaited.size == 0 and is_balanced(classes, rest, awaited)
    // The caller may have added line breaks.
    else => (awaited.size == 0 or class_of(classes, chars[0]) is not :line_break)
      and is_balanced(classes, rest, awaited)
  }
}

// The closers that are due after one more character, in a text that needn't be balanced. These are
// rules X2 to X8 of UAX 9.
pub spec fn awaited_after(awaited: [Char], item: Item) -> [Char] {
  decreases awaited.size
  claim if item.char == '\u{2069}' { result.size <= awaited.size }

  if item.class is :line_break { return [] }
  match item.char {
    '\u{202a}' | '\u{202b}' | '\u{202d}' | '\u{202e}' => awaited + ['\u{202c}']
    '\u{2066}' | '\u{2067}' | '\u{2068}' => awaited + ['\u{2069}']
    '\u{202c}' | '\u{2069}' if awaited.last() == item.char => awaited[..awaited.size - 1]
    '\u{2069}' if awaited.has('\u{2069}') => awaited_after(awaited[..awaited.size - 1], item)
    else => awaited
  }
}

// The closers that are due at the end of `chars`.
pub spec fn awaited_by(classes: Classes, chars: [Char]) -> [Char] {
  if chars.size == 0 { return [] }
  last = chars.size - 1
  awaited_after(awaited_by(classes, chars[..last]), first_item(classes, chars[last..]))
}

// What a pair of direction controls has to hold, or else be empty.
pub spec fn is_content(class: Class) -> Bool {
  class is :direction_mark or (not class.is_hidden and class is not :line_break)
}

// Whether there's content before the first closer, and before the line ends.
pub spec fn has_content_first(classes: Classes, chars: [Char]) -> Bool {
  if chars.size == 0 or chars[0] is '\u{202c}' | '\u{2069}' { return false }
  class = class_of(classes, chars[0])
  is_content(class) or (class.is_hidden and has_content_first(classes, chars[1..]))
}

// How many of `awaited` are still due at the line's next content. The others' pairs get no more.
pub spec fn filled_depth(classes: Classes, awaited: [Char], chars: [Char]) -> Int {
  decreases chars.size
  claim 0 <= result <= awaited.size

  item = first_item(classes, chars)
  if item.class is :line_break { return 0 }
  if is_content(item.class) { return awaited.size }
  min(awaited.size, filled_depth(classes, awaited_after(awaited, item), chars[1..]))
}

// Whether `chars` has content inside the innermost pair that's open.
pub spec fn fills_pair(classes: Classes, awaited: [Char], chars: [Char]) -> Bool {
  awaited.size > 0 and filled_depth(classes, awaited, chars) == awaited.size
}

// The kinds of hidden character that only a few of may stay in one place.
pub table Limited     | most: Int {
  joiner              | 2
  non_joiner          | 2
  opener              | 4
  direction_mark      | 4
  soft_hyphen         | 1
  mongolian_separator | 1
  grapheme_joiner     | 1
}

pub spec fn limited_kind(item: Item) -> Limited? {
  match item.class {
    _ if item.char is '\u{202a}' | '\u{202b}' | '\u{202d}' | '\u{202e}' => :opener
    _ if item.char is '\u{2066}'..='\u{2068}' => :opener
    :joiner => :joiner
    :non_joiner => :non_joiner
    :direction_mark => :direction_mark
    :soft_hyphen => :soft_hyphen
    :mongolian_separator => :mongolian_separator
    :grapheme_joiner => :grapheme_joiner
    else => none
  }
}

// Whether no run has too many of a kind, where the one that `chars` continues has `count` already.
// A visible character ends a run. For direction marks, so does a direction control.
pub spec fn is_within_limit(classes: Classes, chars: [Char], kind: Limited, count: Int) -> Bool {
  if count > kind.most { return false }
  if chars.size == 0 { return true }
  item = first_item(classes, chars)
  ends_run = not item.class.is_hidden or (kind is :direction_mark and is_control(item.char))
  next = if ends_run { 0 } else if limited_kind(item) == kind { count + 1 } else { count }
  is_within_limit(classes, chars[1..], kind, next)
}

// Whether `c` is among the hidden characters that follow the first `count` visible ones.
pub spec fn is_in_gap(classes: Classes, chars: [Char], count: Int, c: Char) -> Bool {
  if chars.size == 0 { return false }
  if class_of(classes, chars[0]).is_hidden {
    (count == 0 and chars[0] == c) or is_in_gap(classes, chars[1..], count, c)
  } else {
    count > 0 and is_in_gap(classes, chars[1..], count - 1, c)
  }
}

// How many of those hidden characters are of this kind.
pub spec fn count_in_gap(classes: Classes, chars: [Char], count: Int, kind: Limited) -> Int {
  claim result >= 0

  if chars.size == 0 { return 0 }
  item = first_item(classes, chars)
  if item.class.is_hidden {
    count_in_gap(classes, chars[1..], count, kind)
      + if count == 0 and limited_kind(item) == kind { 1 } else { 0 }
  } else if count > 0 {
    count_in_gap(classes, chars[1..], count - 1, kind)
  } else {
    0
  }
}

// These repeat class.stet on purpose, so that a slip there breaks a proof.
pub spec fn is_letter(class: Class) -> Bool {
  is_unspaced(class)
    or class is :letter | :trailing_letter | :ideograph | :right_to_left_letter
    or class is :dual_joining_letter | :right_joining_letter | :mongolian_letter
}

pub spec fn is_unspaced(class: Class) -> Bool {
  class is :unspaced_letter | :trailing_unspaced_letter
}

pub spec fn is_cluster_part(class: Class) -> Bool {
  class is :cluster_part | :trailing_cluster_part
}

pub spec fn is_right_to_left(class: Class) -> Bool {
  class is :right_to_left_letter | :right_to_left_sign
    or class is :dual_joining_letter | :right_joining_letter
}

pub spec fn is_mark(class: Class) -> Bool { class is :accent | :script_mark | :virama | :keycap }

// Whether it's a combining mark, a skin tone or a trailing character, each of which is drawn as one
// with the character before it.
pub spec fn extends_previous(class: Class) -> Bool {
  is_mark(class)
    or class is :skin_tone | :trailing_letter | :trailing_unspaced_letter | :trailing_cluster_part
}

pub spec fn is_emoji_part(class: Class) -> Bool { class is :emoji | :black_flag | :skin_tone }

// The hidden classes that change how a letter and its marks are drawn.
pub spec fn shapes_its_neighbors(class: Class) -> Bool {
  class is :joiner | :non_joiner | :grapheme_joiner
    or class is :variant_selector | :ideograph_selector | :mongolian_selector
}

spec fn is_skipped(class: Class, skips_marks: Bool) -> Bool {
  class.is_hidden or (skips_marks and is_mark(class))
}

pub spec fn first_visible(classes: Classes, chars: [Char], skips_marks: Bool) -> Class {
  if chars.size == 0 { return :line_break }
  class = class_of(classes, chars[0])
  if is_skipped(class, skips_marks) {
    first_visible(classes, chars[1..], skips_marks)
  } else {
    class
  }
}

pub spec fn last_visible(classes: Classes, chars: [Char], skips_marks: Bool) -> Class {
  if chars.size == 0 { return :line_break }
  class = class_of(classes, chars[chars.size - 1])
  if is_skipped(class, skips_marks) {
    last_visible(classes, chars[..chars.size - 1], skips_marks)
  } else {
    class
  }
}

// Whether `chars[at]` is a joiner or a non-joiner between neighbors where the policy allows one.
pub spec fn is_allowed_joiner(policy: Policy, classes: Classes, chars: [Char], at: Int) -> Bool {
  if not (0 <= at < chars.size) { return false }
  class = class_of(classes, chars[at])
  before = last_visible(classes, chars[..at], false)
  after = first_visible(classes, chars[at + 1..], false)
  base_before = last_visible(classes, chars[..at], true)
  base_after = first_visible(classes, chars[at + 1..], true)
  joins_before = base_before is :dual_joining_letter | :mongolian_letter
  joins_after = base_after is :dual_joining_letter | :right_joining_letter | :mongolian_letter

  is_in_emoji = match class {
    :joiner => before is :emoji | :black_flag | :skin_tone and after is :emoji | :black_flag
    else => before is :flag_letter and after is :flag_letter
  }

  is_cursive = if class is :joiner {
    joins_before or joins_after
  } else {
    joins_before and joins_after
  }

  is_in_conjunct = before is :virama or (is_letter(base_before) and after is :virama | :script_mark)
  class is :joiner | :non_joiner
    and ((policy.emoji and is_in_emoji)
      or (policy.cursive_joiners and is_cursive)
      or (policy.conjunct_joiners and is_in_conjunct)
      or (policy.ligature_joiners and is_letter(base_before) and is_letter(after)))
}

// The rest of the text, from the visible character that has `count` others before it.
pub spec fn from_visible(classes: Classes, chars: [Char], count: Int) -> [Char] {
  if chars.size == 0 { return [] }
  if class_of(classes, chars[0]).is_hidden { return from_visible(classes, chars[1..], count) }
  if count == 0 { chars } else { from_visible(classes, chars[1..], count - 1) }
}

// Whether `cleaned` has `chars[start..end]` in one piece, after as many visible characters as
// before.
pub spec fn is_intact(
  classes: Classes,
  chars: [Char],
  start: Int,
  end: Int,
  cleaned: [Char],
) -> Bool {
  0 <= start < end <= chars.size
    and chars[start..end].is_prefix_of(
      from_visible(classes, cleaned, visible(classes, chars[..start]).size)
    )
}

// Whether `chars[at]` is a selector that the policy allows, straight after a character that takes
// it.
pub spec fn is_allowed_selector(policy: Policy, classes: Classes, chars: [Char], at: Int) -> Bool {
  if not (0 < at < chars.size) { return false }
  previous = class_of(classes, chars[at - 1])
  base = last_visible(classes, chars[..at], true)
  is_keycap = previous is :keycap_base and first_visible(classes, chars[at + 1..], false) is :keycap
  match class_of(classes, chars[at]) {
    :emoji_selector => policy.emoji and (previous is :emoji | :black_flag or is_keycap)
    :ideograph_selector => policy.variants and previous is :ideograph
    :mongolian_selector =>
      policy.script_controls and not previous.is_hidden and base is :mongolian_letter
    :variant_selector => policy.variants
      and not previous.is_hidden
      and (is_unspaced(base) or base is :symbol | :ideograph | :mongolian_letter)
    else => false
  }
}

// Whether `chars[start..end]` is a black flag, the tags of England, Scotland or Wales, and an end
// tag.
pub spec fn is_flag(classes: Classes, chars: [Char], start: Int, end: Int) -> Bool {
  0 <= start
    and end <= chars.size
    and end == start + 7
    and is_region_code(chars[start + 1..end - 1])
    and class_of(classes, chars[start]) is :black_flag
    and class_of(classes, chars[end - 1]) is :flag_end
    and every at in start + 1..end - 1 { class_of(classes, chars[at]) is :flag_tag }
}

// Whether `chars` starts with what has to follow such a black flag.
pub spec fn starts_with_flag_tags(classes: Classes, chars: [Char]) -> Bool {
  chars.size > 5
    and is_region_code(chars[..5])
    and class_of(classes, chars[5]) is :flag_end
    and every at in 0..5 { class_of(classes, chars[at]) is :flag_tag }
}

pub spec fn is_region_code(tags: [Char]) -> Bool {
  tags == ['\u{e0067}', '\u{e0062}', '\u{e0065}', '\u{e006e}', '\u{e0067}']  // gbeng
    or tags == ['\u{e0067}', '\u{e0062}', '\u{e0073}', '\u{e0063}', '\u{e0074}']  // gbsct
    or tags == ['\u{e0067}', '\u{e0062}', '\u{e0077}', '\u{e006c}', '\u{e0073}']  // gbwls
}

// The visible classes of ordinary English, Russian or Greek.
pub spec fn is_plain(class: Class) -> Bool {
  class is :letter | :trailing_letter | :accent | :keycap_base | :space | :line_break | :other
}

pub spec fn has_no_override(chars: [Char]) -> Bool {
  every c in chars { c != '\u{202d}' and c != '\u{202e}' }
}
