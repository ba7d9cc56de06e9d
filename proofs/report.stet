// The words that the laws about decisions and labels are stated in.

import ../classes { Classes }
import ../decision { Decision, Reason }
import ../labels
import ./pass { class_of }

// A decision whose offset has no limit, so that a proof can build one.
pub spec data Entry { offset: Int, char: Char, reason: Reason }

pub spec fn entries_of(decisions: [Decision]) -> [Entry] {
  decisions.map(made => Entry { offset: made.offset, char: made.char, reason: made.reason })
}

// Where the entry's character ends in the text that was passed in. One that was added has no room
// there.
pub spec fn Entry.end(self) -> Int {
  @offset + if @reason.action is :added { 0 } else { @char.utf8_size() }
}

pub spec fn encoded(chars: [Char]) -> [u8] {
  last = chars.last() else return []
  encoded(chars[..chars.size - 1]) + utf8_of(Int(last))
}

// Each hidden character with its byte offset, in order.
pub spec fn hidden_places(classes: Classes, chars: [Char]) -> [(Int, Char)] {
  last = chars.last() else return []
  before = chars[..chars.size - 1]
  hidden_places(classes, before)
    + if class_of(classes, last).is_hidden { [(encoded(before).size, last)] } else { [] }
}

// How many direction marks there are from the byte `offset` on.
pub spec fn direction_marks_from(classes: Classes, chars: [Char], offset: Int) -> Int {
  hidden_places(classes, chars)
    .count(((at, c)) => at >= offset and class_of(classes, c) is :direction_mark)
}

// Each character that's said to be kept or removed, with its byte offset, in order.
pub spec fn judged_places(entries: [Entry]) -> [(Int, Char)] {
  entries
    .filter(entry => entry.reason.action is not :added)
    .map(entry => (entry.offset, entry.char))
}

pub type Removal = dropping | labeling

// The text after doing what each entry says, and nothing else.
pub spec fn edited(text: [u8], entries: [Entry], removal: Removal) -> [u8] {
  decreases entries.size

  last = entries.last() else return text
  if last.offset < 0 or last.end() > text.size { return [] }
  replacement = match last.reason.action {
    :kept => text[last.offset..last.end()]
    :added => utf8_of(Int(last.char))
    :removed => if removal is :labeling { labels.label(last.char).bytes } else { [] }
  }

  edited(text[..last.offset], entries[..entries.size - 1], removal)
    + replacement
    + text[last.end()..]
}

// Whether the entries are in order, don't overlap, and never split a character of the text.
pub spec fn are_in_place(text: [u8], entries: [Entry]) -> Bool {
  (every entry in entries { is_edge(text, entry.offset) and is_edge(text, entry.end()) })
    and every at in 1..entries.size { entries[at - 1].end() <= entries[at].offset }
}

spec fn is_edge(text: [u8], at: Int) -> Bool {
  0 <= at <= text.size and not is_continuation_byte(text, at)
}
