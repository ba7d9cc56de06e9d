import invisibles { Classes, Policy }

import ./helpers { every_char, name_hidden, spell, tags }

fn annotated(named: Str, policy: Policy = Policy {}) -> Text {
  name_hidden(invisibles.annotate(spell(named), policy).text)
}

test "what would be removed is labeled, and the rest is as in the cleaned text" {
  expect annotated("") == ""
  expect annotated("é<ZWSP>👩<ZWJ><ZWJ>💻<SHY>") == "é[ZWSP]👩<ZWJ>[ZWJ]💻[SHY]"
  expect annotated("photo<RLO>gnp.exe") == "photo[RLO]gnp.exe"
  expect annotated("<RLI>א<ZWSP>\n<PDI>") == "<RLI>א[ZWSP]<PDI>\n[PDI]"
}

test "a strict policy labels every hidden character" {
  expect annotated("<RLI>א👩<ZWJ>💻", Policy.strict()) == "[RLI]א👩[ZWJ]💻"
}

test "a message in tags can be read" {
  expect annotated("ok{tags("Hi!")}\u{e007f}") == "ok[TAG H][TAG i][TAG !][END TAG]"
}

test "the caller's classes say what is labeled" {
  var classes = Classes.standard()
  classes.assign("\u{2800}", :invisible)
  classes.assign("\u{1b}", :other)
  classes.assign("\u{e000}", :emoji)
  expect invisibles.annotate("\u{1b}a\u{2800}\u{e000}\u{fe0f}", classes: classes).text
    == "\u{1b}a[U+2800]\u{e000}\u{fe0f}"
}

fn labels(chars: Str) -> Text { chars.char_list().map(invisibles.label).join("") }

// The abbreviations are those of Unicode's NameAliases.txt.
test labels {
  "\u{0}\u{8}\u{1b}\u{7f}"                   => "[NUL][BS][ESC][DEL]"
  "\u{ad}\u{34f}\u{180e}"                    => "[SHY][CGJ][MVS]"
  "\u{200b}\u{200c}\u{200d}\u{2060}\u{feff}" => "[ZWSP][ZWNJ][ZWJ][WJ][BOM]"
  "\u{200e}\u{200f}\u{61c}"                  => "[LRM][RLM][ALM]"
  "\u{202a}\u{202b}\u{202c}\u{202d}\u{202e}" => "[LRE][RLE][PDF][LRO][RLO]"
  "\u{2066}\u{2067}\u{2068}\u{2069}"         => "[LRI][RLI][FSI][PDI]"
  "\u{e001f}\u{e0020}\u{e007e}\u{e0080}"     => "[U+E001F][TAG  ][TAG ~][U+E0080]"
  "\u{fdff}\u{fe10}\u{e00ff}\u{e01f0}"       => "[U+FDFF][U+FE10][U+E00FF][U+E01F0]"
}

test "selectors are numbered, and a character with no short name has its code" {
  expect annotated("<VS1><VS16><VS17>\u{e01ef}") == "[VS1][VS16][VS17][VS256]"
  expect annotated("\u{1}\u{3164}\u{e0001}") == "[U+0001][U+3164][U+E0001]"
}

test "each hidden character has its own label, in printable ASCII" {
  classes = Classes.standard()
  var seen = Set<Text>()
  for c in every_char() {
    if not classes.of(c).is_hidden { continue }
    label = invisibles.label(c)
    expect label.bytes.all(byte => byte is ' '..='~') and not seen.has(label)
    seen.add(label)
  }
}

test "a decision reads as a sentence" {
  expect "{invisibles.clean("a\u{202e}b").decisions[0]}"
    == "byte 1: removed [RLO], since it forces a reading order, which can disguise the text"
}
