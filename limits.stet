// Limits how many hidden characters of a kind stay between two visible ones. Real text needs only a
// few, and a longer run could carry a message.

import ./class { Item }
import ./scopes

// Joiners and non-joiners are counted apart.
const most_joiners = 2
const most_openers = 4
const most_direction_marks = 4

pub type JoinerCount = u8 where it <= most_joiners
pub type OpenerCount = u8 where it <= most_openers
pub type DirectionMarkCount = u8 where it <= most_direction_marks

// How many of each have been kept since the last visible character.
pub data Tally {
  joiners: JoinerCount = 0,
  non_joiners: JoinerCount = 0,
  openers: OpenerCount = 0,
  // This one also starts again after each direction control.
  direction_marks: DirectionMarkCount = 0,
  // Only one of each of these stays.
  has_soft_hyphen: Bool = false,
  has_mongolian_separator: Bool = false,
  has_grapheme_joiner: Bool = false,
}

pub fn Tally.has_room_for(self, item: Item) -> Bool {
  match item.class {
    :joiner => @has_room_for_joiner()
    :non_joiner => @non_joiners < most_joiners
    :direction_mark => @direction_marks < most_direction_marks
    :soft_hyphen => not @has_soft_hyphen
    :mongolian_separator => not @has_mongolian_separator
    :grapheme_joiner => not @has_grapheme_joiner
    else => @has_room_for_opener() or not scopes.is_opener(item.char)
  }
}

pub fn Tally.has_room_for_joiner(self) -> Bool { @joiners < most_joiners }

pub fn Tally.has_room_for_opener(self) -> Bool { @openers < most_openers }

// Returns the tally once `item` has been kept.
pub fn Tally.then(self, item: Item) -> Tally {
  if not item.class.is_hidden { return Tally {} }
  if not @has_room_for(item) { return self }
  match item.class {
    :joiner => Tally { ..self, joiners: @joiners + 1 }
    :non_joiner => Tally { ..self, non_joiners: @non_joiners + 1 }
    :direction_mark => Tally { ..self, direction_marks: @direction_marks + 1 }
    :soft_hyphen => Tally { ..self, has_soft_hyphen: true }
    :mongolian_separator => Tally { ..self, has_mongolian_separator: true }
    :grapheme_joiner => Tally { ..self, has_grapheme_joiner: true }
    else => match scopes.control(item.char) {
      some(:opens(_)) => Tally { ..self, openers: @openers + 1, direction_marks: 0 }
      some(:closes(_)) => Tally { ..self, direction_marks: 0 }
      none => self
    }
  }
}
