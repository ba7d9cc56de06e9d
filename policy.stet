// The contexts in which hidden characters may stay. The defaults suit prose in any language.
pub data Policy {
  // What emoji are built with.
  emoji: Bool = true,
  // Joiners that change the shape of a cursive letter, as in Persian.
  cursive_joiners: Bool = true,
  // Joiners after a virama, or before a script's own combining mark, as in Indian scripts.
  conjunct_joiners: Bool = true,
  // Joiners between any two letters, which ask for a ligature or prevent one.
  ligature_joiners: Bool = false,
  // Variation selectors on ideographs, mathematical signs and other characters that have variants.
  variants: Bool = true,
  // Mongolian's selectors, Hangul's fillers, the grapheme joiner and the like.
  script_controls: Bool = true,
  // Zero-width spaces and word joiners in scripts that have no spaces, such as Thai.
  word_boundaries: Bool = true,
  // Soft hyphens inside words.
  soft_hyphens: Bool = false,
  // The lines in which characters that set a direction may stay.
  direction: Lines = :right_to_left,
  // Overrides too, in those lines. They can make text read backward.
  overrides: Bool = false,
}

// `right_to_left` is the lines that have a right-to-left letter, digit or sign anywhere in them.
pub type Lines = no_lines | right_to_left | all_lines

// Keeps no hidden character at all.
pub fn Policy.strict() -> Policy {
  Policy {
    emoji: false,
    cursive_joiners: false,
    conjunct_joiners: false,
    variants: false,
    script_controls: false,
    word_boundaries: false,
    direction: :no_lines,
  }
}

// Allows every context that the rules know of.
pub fn Policy.lenient() -> Policy {
  Policy { ligature_joiners: true, soft_hyphens: true, direction: :all_lines, overrides: true }
}
