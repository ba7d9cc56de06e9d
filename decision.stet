// What was done with each hidden character, and why.

pub type Action = kept | removed

pub table Reason | action: Action | explanation: Str {
  no_purpose     | :removed       | "it serves no purpose where it stands"
}

pub data Decision {
  // Where the character starts in the text that was passed in, in bytes.
  offset: Size,
  char: Char,
  reason: Reason,
}

pub fn Decision.action(self) -> Action { @reason.action }
