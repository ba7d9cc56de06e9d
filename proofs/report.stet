// The words that the laws about decisions and labels are stated in.

import ../decision { Decision, Reason }

// A decision whose offset has no limit, so that a proof can build one.
pub spec data Entry { offset: Int, char: Char, reason: Reason }

pub spec fn entries_of(decisions: [Decision]) -> [Entry] {
  decisions.map(made => Entry { offset: made.offset, char: made.char, reason: made.reason })
}
