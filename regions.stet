// Knows the codes that a flag's tags may spell: gbeng, gbsct and gbwls. Other tags could carry a
// message, so this rule alone goes by characters and not just by classes.

// How much of a code has been read, going back from its end tag. Most cases are named for their
// letters. `region` is eng, sct or wls.
pub type CodeEnd = empty | g | ng | t | ct | s | ls | region | b_region | whole

// Returns none if no code ends that way.
pub fn CodeEnd.preceded_by(self, tag: Char) -> CodeEnd? {
  with_letter(try u8.of(Int(tag) - 0xe0000), self)
}

table with_letter(letter: u8, rest: CodeEnd) -> CodeEnd? {
  'g' | :empty    => :g
  'n' | :g        => :ng
  'e' | :ng       => :region
  't' | :empty    => :t
  'c' | :t        => :ct
  's' | :ct       => :region
  's' | :empty    => :s
  'l' | :s        => :ls
  'w' | :ls       => :region
  'b' | :region   => :b_region
  'g' | :b_region => :whole
  _   | _         => none
}
