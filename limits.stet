// Says how many hidden characters of each kind may stay between two visible ones, and which reason
// the others get. Real text needs only a few, and a longer run could carry a message.

import ./class { Item }
import ./decision { Reason }
import ./neighbors { Ahead, Behind }
import ./policy { Policy }
import ./rules
import ./scopes

// A copy of the character that was just kept is `:repeated`. Any other that's over its limit gets
// `:no_purpose`, unless the rules remove it anyway, and then it gets their reason.
//
// `parts_copies` affects only reasons. It says whether one that's over its limit still stands
// between its neighbors. If so, and the later one is a copy of the earlier and over its own limit,
// that one gets `:no_purpose` too, since it repeated nothing in the text.
pub table Limit       | most: u8 | parts_copies: Bool {
  joiner              | 2        | true
  non_joiner          | 2        | true
  opener              | 4        | true
  // These are also counted anew after each direction control.
  direction_mark      | 4        | true
  soft_hyphen         | 1        | true
  mongolian_separator | 1        | true
  grapheme_joiner     | 1        | true
  // A word ends only once.
  word_boundary       | 1        | false
  // Between two notes, a beam, a tie, a slur and a phrase can each end and begin. Hangul needs two.
  cluster_control     | 8        | false
}

pub fn limit_on(item: Item) -> Limit? {
  match item.class {
    :joiner => :joiner
    :non_joiner => :non_joiner
    :direction_mark => :direction_mark
    :soft_hyphen => :soft_hyphen
    :mongolian_separator => :mongolian_separator
    :grapheme_joiner => :grapheme_joiner
    :word_boundary => :word_boundary
    :cluster_control => :cluster_control
    else => if scopes.is_opener(item.char) { :opener } else { none }
  }
}

// How many have been kept since the last visible character, for each `Limit`.
pub data Tally { counts: [u8; 9] = [0; 9] }

pub fn Tally.count(self, limit: Limit) -> u8 { @counts[Int(limit)] }

pub fn Tally.has_room(self, limit: Limit) -> Bool { @count(limit) < limit.most }

// Returns the tally once `item` has been kept.
pub fn Tally.then(self, item: Item) -> Tally {
  if not item.class.is_hidden { return Tally {} }
  var counts = @counts
  if limit_on(item) is some(limit) and @has_room(limit) { counts[Int(limit)] += 1 }
  if scopes.control(item.char) is not none { counts[Int(Limit.direction_mark)] = 0 }
  Tally { counts }
}

// Returns the reason for any hidden character but a closer, and whether it stands between its
// neighbors even if it's removed. `last_standing` is the last character that did, or that was kept.
pub fn judge(
  item: Item,
  behind: Behind,
  ahead: Ahead,
  policy: Policy,
  last_standing: Item,
) -> (Reason, Bool) {
  repeats_kept = repeats(item, behind.last)
  repeats_standing = repeats(item, last_standing)
  if repeats_kept and repeats_standing { return (:repeated, true) }

  verdict = rules.judge(item, behind, ahead, policy)
  reason = if repeats_kept { Reason.repeated } else { verdict.reason }
  if verdict.is_wanted and limit_on(item) is some(limit) and not behind.tally.has_room(limit) {
    would_stay = reason.action is :kept or (limit.parts_copies and not repeats_standing)
    return (if would_stay { :no_purpose } else { reason }, limit.parts_copies)
  }

  (reason, verdict.is_wanted)
}

// Openers nest, and a region's code may have a double letter.
fn repeats(item: Item, last: Item) -> Bool {
  item == last and item.class is not :flag_tag and not scopes.is_opener(item.char)
}
