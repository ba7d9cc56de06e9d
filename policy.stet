// The contexts in which hidden characters may stay. The defaults suit prose in any language.
pub data Policy {
  // What emoji are built with.
  emoji: Bool = true,
  // Joiners that change the shape of a cursive letter, as in Persian.
  cursive_joiners: Bool = true,
  // Joiners after a virama, or before a script's own combining mark, as in Indian scripts.
  conjunct_joiners: Bool = true,
  // Joiners between any two letters, which ask for a ligature or prevent one.
  ligature_joiners: Bool = false,
}

// Keeps no hidden character at all.
pub fn Policy.strict() -> Policy {
  Policy { emoji: false, cursive_joiners: false, conjunct_joiners: false }
}

// Keeps every hidden character that could serve a purpose where it stands.
pub fn Policy.lenient() -> Policy { Policy { ligature_joiners: true } }
