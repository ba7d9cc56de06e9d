// The words that the laws about searching and replacing are stated in. They're written from the
// README, and have to stay independent of the code that searches, and of Class's helpers.

import ../class { Class }
import ../classes { Classes }
import ../matches { Match }
import ../policy { Policy }
import ./pass { class_of }
import ./purposes { end_of }
import ./report { encoded }
import ./terms { extends_previous, is_emoji_part, visible }

// A visible character, whether it's joined to the one before it, and the tags after it. A joiner
// joins two emoji, and the two letters of a country's flag need none.
pub spec data Sign { char: Char, class: Class, is_joined: Bool, tags: List<Char> }

pub spec fn signs(classes: Classes, chars: [Char]) -> [Sign] {
  claim result.map(sign => sign.char) == visible(classes, chars)
  claim if result.size == 0 {
    end_of(classes, chars).visible is :line_break
  } else {
    not result[0].is_joined
  }

  char = chars.last() else return []
  class = class_of(classes, char)
  earlier = signs(classes, chars[..chars.size - 1])
  if class is :flag_tag | :flag_end and earlier.last() is some(flag) {
    return earlier[..earlier.size - 1] + [Sign { ..flag, tags: flag.tags + [char] }]
  }

  if class.is_hidden { return earlier }
  before = end_of(classes, chars[..chars.size - 1])
  is_in_emoji =
    before.joiners > 0 and is_emoji_part(before.visible) and class is :emoji | :black_flag
  is_in_flag = class is :flag_letter
    and earlier.last() is some(first)
    and first.class is :flag_letter
    and not first.is_joined
  earlier + [Sign { char, class, is_joined: is_in_emoji or is_in_flag, tags: [] }]
}

// Whether the place before `seen[at]` is inside a country's flag. It goes by the visible characters
// alone, and counts the letters where `signs` pairs them.
pub spec fn splits_flag(classes: Classes, seen: [Char], at: Int) -> Bool {
  0 <= at < seen.size
    and class_of(classes, seen[at]) is :flag_letter
    and flag_letters_before(classes, seen, at) % 2 == 1
}

pub spec fn flag_letters_before(classes: Classes, seen: [Char], at: Int) -> Int {
  decreases max(at, 0)
  claim result >= 0

  previous = seen.get(at - 1) else return 0
  if class_of(classes, previous) is not :flag_letter { return 0 }
  flag_letters_before(classes, seen, at - 1) + 1
}

// Only the joiners and tags that cleaning keeps count.
pub spec fn kept_signs(policy: Policy, classes: Classes, text: Str) -> [Sign] {
  // No real text is this long, but a user's release needs this function to have a value for any.
  if text.size > Size.max_items() { return [] }
  signs(classes, pass.cleaned(policy, classes, text.char_list()))
}

pub spec fn kept_signs_of_each(policy: Policy, classes: Classes, phrases: [Str]) -> [[Sign]] {
  phrases.map(phrase => kept_signs(policy, classes, phrase))
}

pub spec fn occurs_at(text: [Sign], start: Int, phrase: [Sign]) -> Bool {
  end = start + phrase.size
  0 <= start < end <= text.size
    and text[start..end] == phrase
    and not phrase[0].is_joined
    and (end == text.size or not (text[end].is_joined or extends_previous(text[end].class)))
}

// Whether a phrase is the longest of those that occur at `start`, and the first of that length.
pub spec fn wins_at(text: [Sign], start: Int, phrases: [[Sign]], index: Int) -> Bool {
  0 <= index < phrases.size
    and occurs_at(text, start, phrases[index])
    and every other in 0..phrases.size {
      not occurs_at(text, start, phrases[other])
        or phrases[other].size < phrases[index].size
        or (phrases[other].size == phrases[index].size and index <= other)
    }
}

pub spec fn line_and_column(text: [Sign], at: Int) -> (Int, Int) {
  decreases max(at, 0)

  previous = text.get(at - 1) else return (1, 1)
  (line, column) = line_and_column(text, at - 1)
  is_in_cr_lf = previous.char == '\r' and at < text.size and text[at].char == '\n'
  if previous.class is :line_break and not is_in_cr_lf { (line + 1, 1) } else { (line, column + 1) }
}

// A match, whose `start` and `end` count visible characters.
pub spec data Found { phrase: Int, start: Int, end: Int, line: Int, column: Int }

// Whether none is empty, overlaps the next or goes past `size` visible characters.
pub spec fn are_in_order(all: [Found], size: Int) -> Bool {
  (every found in all { 0 <= found.start < found.end <= size })
    and every at in 1..all.size { all[at - 1].end <= all[at].start }
}

// The matches that start among the first `count` signs: the winner at each place that no earlier
// match covers.
pub spec fn winners(text: [Sign], phrases: [[Sign]], count: Int) -> [Found] {
  decreases max(count, 0)

  if count <= 0 { return [] }
  start = count - 1
  earlier = winners(text, phrases, start)
  if earlier.last() is some(last) and start < last.end { return earlier }
  phrase = winner_at(text, start, phrases) else return earlier
  (line, column) = line_and_column(text, start)
  earlier + [Found { phrase, start, end: start + phrases[phrase].size, line, column }]
}

pub spec fn winner_at(text: [Sign], start: Int, phrases: [[Sign]]) -> Int? {
  opaque

  claim if result is some(index) { wins_at(text, start, phrases, index) }

  range_list(0, phrases.size).find_where(index => wins_at(text, start, phrases, index))
}

// What a search has to find.
pub spec fn expected(policy: Policy, classes: Classes, text: Str, phrases: [Str]) -> [Found] {
  seen = kept_signs(policy, classes, text)
  winners(seen, kept_signs_of_each(policy, classes, phrases), seen.size)
}

// How many visible characters start before the byte `offset`.
pub spec fn visible_before(classes: Classes, chars: [Char], offset: Int) -> Int {
  claim if offset >= encoded(chars).size { result == visible(classes, chars).size }

  last = chars.last() else return 0
  rest = chars[..chars.size - 1]
  visible_before(classes, rest, offset)
    + if encoded(rest).size < offset and not class_of(classes, last).is_hidden { 1 } else { 0 }
}

// Says which visible characters of `chars` each match's bytes take in.
pub spec fn found_by(classes: Classes, chars: [Char], given: [Match]) -> [Found] {
  given.map(one => Found {
    phrase: one.phrase,
    start: visible_before(classes, chars, one.start),
    end: visible_before(classes, chars, one.end),
    line: one.line,
    column: one.column,
  })
}

// The visible characters `seen`, with `inserted` in the place of each match.
pub spec fn with_replaced(seen: [Char], all: [Found], inserted: [Char]) -> [Char] {
  decreases all.size

  last = all.last() else return seen
  if not (0 <= last.start <= last.end <= seen.size) { return [] }
  with_replaced(seen[..last.start], all[..all.size - 1], inserted) + inserted + seen[last.end..]
}
