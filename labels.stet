// Visible labels for hidden characters.

import ./decision { Decision }
import ./proofs/report { are_in_place, edited, entries_of }

// Returns `text` with a label for each character that was removed, and with the added closers.
// `decisions` are those that were made about this same text.
pub fn apply(text: Str, decisions: [Decision]) -> Text {
  spec entries = entries_of(decisions)

  proved require are_in_place(text, entries)
  claim result.bytes == edited(text, entries, :labeling)

  var labeled = "", copied = 0
  spec var judged = 0
  for at, decision in decisions {
    invariant judged == if at == 0 { 0 } else { entries[at - 1].end() }
    invariant 0 <= copied <= judged <= text.size and text.is_boundary(copied)
    invariant labeled.bytes + text.bytes[copied..judged]
      == edited(text.bytes[..judged], entries[..at], :labeling)

    spec judged = entries[at].end()
    labeled.add(text[copied..decision.offset])
    copied = decision.offset
    match decision.action() {
      :kept => {}
      :added => labeled.push_char(decision.char)
      :removed => {
        labeled.add(label(decision.char))
        copied += decision.char.utf8_size()
      }
    }
  }

  labeled.add(text[copied..])
  labeled
}

// Returns a label in printable ASCII. A tag's label shows its letter, since tags can spell a
// message.
pub fn label(c: Char) -> Text {
  code = Int(c)
  if short_name(c) is some(name) { return "[{name}]" }
  match code {
    0xfe00..=0xfe0f => "[VS{code - 0xfe00 + 1}]"
    0xe0100..=0xe01ef => "[VS{code - 0xe0100 + 17}]"
    0xe0020..=0xe007e => "[TAG {Char(u8(code - 0xe0000))}]"
    else => "[U+{code.hex(4).upper_ascii()}]"
  }
}

table short_name(c: Char) -> Str? {
  '\u{0}'     => "NUL"
  '\u{8}'     => "BS"
  '\u{1b}'    => "ESC"
  '\u{7f}'    => "DEL"
  '\u{ad}'    => "SHY"
  '\u{34f}'   => "CGJ"
  '\u{61c}'   => "ALM"
  '\u{180e}'  => "MVS"
  '\u{200b}'  => "ZWSP"
  '\u{200c}'  => "ZWNJ"
  '\u{200d}'  => "ZWJ"
  '\u{200e}'  => "LRM"
  '\u{200f}'  => "RLM"
  '\u{202a}'  => "LRE"
  '\u{202b}'  => "RLE"
  '\u{202c}'  => "PDF"
  '\u{202d}'  => "LRO"
  '\u{202e}'  => "RLO"
  '\u{2060}'  => "WJ"
  '\u{2066}'  => "LRI"
  '\u{2067}'  => "RLI"
  '\u{2068}'  => "FSI"
  '\u{2069}'  => "PDI"
  '\u{feff}'  => "BOM"
  '\u{e007f}' => "END TAG"
  else        => none
}
