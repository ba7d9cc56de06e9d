// What was done with each hidden character, and why.

import ./labels

pub type Action = kept | removed | added

pub table Reason  | action: Action | explanation: Str {
  joins_emoji     | :kept          | "it joins two emoji into one"
  shapes_letter   | :kept          | "it changes how a cursive letter joins"
  forms_conjunct  | :kept          | "it chooses how a letter and its mark combine"
  sets_ligature   | :kept          | "it asks for a ligature or prevents one"
  styles_emoji    | :kept          | "it chooses between an emoji and its text style"
  spells_flag     | :kept          | "it is part of a region's flag"
  prevents_flag   | :kept          | "it stops two letters from turning into a flag"
  selects_variant | :kept          | "it chooses a variant of the character before it"
  lays_out_script | :kept          | "its script needs it to lay out its neighbors"
  bounds_word     | :kept          | "it says where words end in a script that has no spaces"
  hyphenates      | :kept          | "it says where a word may be hyphenated"
  sets_direction  | :kept          | "it sets the direction of the text beside it"
  ends_direction  | :kept          | "it closes a direction control"
  no_purpose      | :removed       | "it serves no purpose where it stands"
  not_allowed     | :removed       | "the policy doesn't allow it here"
  left_to_right   | :removed       | "its line has no right-to-left text"
  forces_order    | :removed       | "it forces a reading order, which can disguise the text"
  opener_removed  | :removed       | "the direction control that it closes was removed"
  closes_nothing  | :removed       | "it has no direction control to close"
  repeated        | :removed       | "it repeats the one before it"
  left_open       | :added         | "a direction control was left open"
}

pub data Decision {
  // Where the character starts in the text that was passed in, in bytes. For one that was added,
  // it's where it was put.
  offset: Size,
  char: Char,
  reason: Reason,
}

pub fn Decision.action(self) -> Action { @reason.action }

// It has only printable ASCII, so it can't disguise the log that it's written to.
pub Decision is Shown {
  fn text(self) -> Text {
    "byte {@offset}: {@action()} {labels.label(@char)}, since {@reason.explanation}"
  }
}
