import invisibles { Policy }

import ./helpers { name_hidden, spell, tags }

fn annotated(named: Str, policy: Policy = Policy {}) -> Text {
  name_hidden(invisibles.annotate(spell(named), policy).text)
}

test "what would be removed is labeled, and the rest is as in the cleaned text" {
  expect annotated("") == ""
  expect annotated("é<ZWSP>👩<ZWJ><ZWJ>💻<SHY>") == "é[ZWSP]👩<ZWJ>[ZWJ]💻[SHY]"
  expect annotated("photo<RLO>gnp.exe") == "photo[RLO]gnp.exe"
  expect annotated("<RLI>א<ZWSP>\n<PDI>") == "<RLI>א[ZWSP]<PDI>\n[PDI]"
}

test "a strict policy labels every hidden character" {
  expect annotated("<RLI>א👩<ZWJ>💻", Policy.strict()) == "[RLI]א👩[ZWJ]💻"
}

test "a message in tags can be read" {
  expect annotated("ok{tags("Hi!")}\u{e007f}") == "ok[TAG H][TAG i][TAG !][END TAG]"
}

test "selectors are numbered, and a character with no short name has its code" {
  expect annotated("<VS1><VS16><VS17>\u{e01ef}") == "[VS1][VS16][VS17][VS256]"
  expect annotated("\u{1}\u{3164}\u{e0001}") == "[U+0001][U+3164][U+E0001]"
}

test "each hidden character has its own label, in printable ASCII" {
  classes = invisibles.Classes.standard()
  var seen = Set<Text>()
  for code in 0..=0x10ffff {
    c = Char.of(u32(code)) else continue
    if not classes.of(c).is_hidden { continue }
    label = invisibles.label(c)
    expect label.bytes.all(byte => byte is ' '..='~') and not seen.has(label)
    seen.add(label)
  }
}

test "a decision reads as a sentence" {
  expect "{invisibles.clean("a\u{202e}b").decisions[0]}"
    == "byte 1: removed [RLO], since it forces a reading order, which can disguise the text"
}
