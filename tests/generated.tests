// Builds texts and classes from the values that a test generates.

import invisibles { Class, Classes }

import ./helpers { flag }

// A few characters of each kind, so that they often meet.
pub const visible_chars: List<Char> = "aé1 \n\r\u{2028}אباکกᠠ葛∩❤🏴🏽🇳\u{94d}\u{301}\u{9c1}\u{20e3}\u{1100}\u{1161}\u{e33}\u{ff9e}".char_list()

pub const hidden_chars: List<Char> = [
  '\u{0}', '\u{ad}', '\u{34f}', '\u{115f}', '\u{1160}', '\u{180b}', '\u{180c}', '\u{180e}',
  '\u{200b}', '\u{200c}', '\u{200d}', '\u{200e}', '\u{200f}', '\u{2060}', '\u{202a}', '\u{202b}',
  '\u{202c}', '\u{202d}', '\u{202e}', '\u{2066}', '\u{2067}', '\u{2068}', '\u{2069}', '\u{fe00}',
  '\u{fe0f}', '\u{e0061}', '\u{e007f}', '\u{e0100}',
]

const codes: List<Text> = ["gbeng", "gbsct", "gbwls", "usaa", "gbwct"]

pub type Piece = visible(u8) | hidden(u8) | flag(u8)

pub fn text_of(pieces: [Piece]) -> Text {
  var text = ""
  for piece in pieces {
    match piece {
      :visible(pick) => text.push_char(visible_chars[Int(pick) % visible_chars.size])
      :hidden(pick) => text.push_char(hidden_chars[Int(pick) % hidden_chars.size])
      :flag(pick) => text.add(flag(codes[Int(pick) % codes.size]))
    }
  }

  text
}

// Returns every text of `length` characters from `alphabet`.
pub fn all_texts(alphabet: Str, length: Int) -> List<Text> {
  var texts: List<Text> = [""]
  for _ in 0..length {
    texts = texts.flat_map(text => alphabet.char_list().map(c => "{text}{c}"))
  }

  texts
}

pub data Change { pick: u8, class: Class }

// Gives other classes to some of the characters that `text_of` uses.
pub fn classes_with(changes: [Change]) -> Classes {
  chars = visible_chars + hidden_chars
  var classes = Classes.standard()
  for change in changes {
    // A change to a line break or a direction control is refused, which classes.tests checks.
    classes.assign("{chars[Int(change.pick) % chars.size]}", change.class) catch _ {}
  }

  classes
}

// Whether a generated character is hidden. Only one whose class was changed is looked up.
pub fn is_hidden(c: Char, classes: Classes) -> Bool {
  if classes.of(c) != Classes.standard().of(c) { return classes.of(c).is_hidden }
  hidden_chars.has(c) or Int(c) >= 0xe0000
}
