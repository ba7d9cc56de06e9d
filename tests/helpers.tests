// What the tests share. They write a hidden character by its name, as in "a<ZWJ>b", so that a
// reader can see it.

import invisibles { Policy, Reason }

const names: List<(Text, Text)> = [
  ("<ZWSP>", "\u{200b}"),
  ("<ZWNJ>", "\u{200c}"),
  ("<ZWJ>", "\u{200d}"),
  ("<WJ>", "\u{2060}"),
  ("<LRM>", "\u{200e}"),
  ("<RLM>", "\u{200f}"),
  ("<ALM>", "\u{61c}"),
  ("<LRE>", "\u{202a}"),
  ("<RLE>", "\u{202b}"),
  ("<PDF>", "\u{202c}"),
  ("<LRO>", "\u{202d}"),
  ("<RLO>", "\u{202e}"),
  ("<LRI>", "\u{2066}"),
  ("<RLI>", "\u{2067}"),
  ("<FSI>", "\u{2068}"),
  ("<PDI>", "\u{2069}"),
  ("<SHY>", "\u{ad}"),
  ("<CGJ>", "\u{34f}"),
  ("<VS1>", "\u{fe00}"),
  ("<VS15>", "\u{fe0e}"),
  ("<VS16>", "\u{fe0f}"),
  ("<VS17>", "\u{e0100}"),
]

pub fn spell(named: Str) -> Text {
  var text: Text = named
  for (name, char) in names { text = text.replace(name, char) }
  text
}

pub fn name_hidden(text: Str) -> Text {
  var named: Text = text
  for (name, char) in names { named = named.replace(char, name) }
  named
}

pub fn cleaned(named: Str, policy: Policy = Policy {}) -> Text {
  name_hidden(invisibles.clean(spell(named), policy).text)
}

pub fn reasons(named: Str, policy: Policy = Policy {}) -> List<Reason> {
  invisibles.clean(spell(named), policy).decisions.map(decision => decision.reason)
}

// Returns ASCII text as the hidden tag characters that stand for it.
pub fn tags(ascii: Str) -> Text {
  Text.from_chars(ascii.char_list().map(c => Char.of(0xe0000 + u32(c)) else panic("it's ASCII")))
}

// Returns a black flag, with the tags that spell `code` and the end tag.
pub fn flag(code: Str) -> Text { "🏴{tags(code)}\u{e007f}" }

// Returns every code point but the surrogates, which aren't characters.
pub fn every_char() -> List<Char> {
  var all = List<Char>()
  for code in 0..=0x10ffff {
    if Char.of(u32(code)) is some(c) { all.push(c) }
  }

  all
}
