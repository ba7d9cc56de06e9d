// Why the decisions cover every hidden character, and say what was really done.

import ../class { Item }
import ../classes { Classes }
import ../neighbors { Ahead, line_break }
import ../policy { Policy }
import ./pass { State, ahead_at, first_item, last_state, state_after }
import ./report { Entry, are_in_place, edited, encoded, hidden_places, judged_places }

proof fn encodes_chars(chars: [Char]) {
  decreases chars.size
  claim is_utf8(encoded(chars)) and utf8_chars(encoded(chars)) == chars.map(c => Int(u32(c)))

  if chars.last() is some(last) {
    encodes_chars(chars[..chars.size - 1])
    utf8_push(encoded(chars[..chars.size - 1]), Int(last))
  }
}

pub proof fn encodes_text(text: Str) {
  require text.size <= Size.max_items()
  claim encoded(text.char_list()) == text.bytes

  encodes_chars(text.char_list())
  utf8_back(encoded(text.char_list()), text.bytes)
}

pub proof fn offsets_rise(chars: [Char], earlier: Int, later: Int) {
  require 0 <= earlier < later <= chars.size
  decreases later
  claim encoded(chars[..earlier]).size < encoded(chars[..later]).size

  if earlier < later - 1 { offsets_rise(chars, earlier, later - 1) }
}

proof fn leaves_the_next(read: [u8], next: Char, entries: [Entry]) {
  spec bytes = utf8_of(Int(next))

  require are_in_place(read, entries)

  claim are_in_place(read + bytes, entries)
  claim edited(read + bytes, entries, :dropping) == edited(read, entries, :dropping) + bytes
}

// The decisions so far turn the bytes that have been read into what has been written.
spec fn is_accounted_for(state: State, read: [u8]) -> Bool {
  state.offset == read.size
    and are_in_place(read, state.entries)
    and edited(read, state.entries, :dropping) == encoded(state.kept)
}

proof fn closing_is_reported(state: State, next: Item, read: [u8]) {
  require is_accounted_for(state, read)
  decreases state.open.size
  claim is_accounted_for(state.closed_before(next), read)
  claim judged_places(state.closed_before(next).entries) == judged_places(state.entries)

  if pass.ends_before(state.open, next) { closing_is_reported(state.closing_one(), next, read) }
}

proof fn reading_is_reported(state: State, item: Item, ahead: Ahead, policy: Policy, read: [u8]) {
  spec next = state.reading(item, ahead, policy)

  require is_accounted_for(state, read)

  claim is_accounted_for(next, read + utf8_of(Int(item.char)))
  claim judged_places(next.entries)
    == judged_places(state.entries)
      + if item.class.is_hidden { [(read.size, item.char)] } else { [] }

  leaves_the_next(read, item.char, state.entries)
  prove utf8_of(Int(item.char)).size == item.char.utf8_size()
}

pub proof fn reports_so_far(policy: Policy, classes: Classes, chars: [Char], count: Int) {
  spec state = state_after(policy, classes, chars, count)

  require 0 <= count <= chars.size
  decreases count

  claim is_accounted_for(state, encoded(chars[..count]))
  claim judged_places(state.entries) == hidden_places(classes, chars[..count])

  if count > 0 {
    before = state_after(policy, classes, chars, count - 1)
    item = first_item(classes, chars[count - 1..])
    read = encoded(chars[..count - 1])
    reports_so_far(policy, classes, chars, count - 1)
    closing_is_reported(before, item, read)
    reading_is_reported(
      before.closed_before(item),
      item,
      ahead_at(classes, chars, count),
      policy,
      read,
    )
  }
}

pub proof fn reports_all(policy: Policy, classes: Classes, chars: [Char]) {
  spec entries = last_state(policy, classes, chars).entries

  claim edited(encoded(chars), entries, :dropping) == encoded(pass.cleaned(policy, classes, chars))
  claim are_in_place(encoded(chars), entries)
  claim judged_places(entries) == hidden_places(classes, chars)

  reports_so_far(policy, classes, chars, chars.size)
  closing_is_reported(state_after(policy, classes, chars, chars.size), line_break, encoded(chars))
  pass.ends_with_cleaned_text(policy, classes, chars)
}
