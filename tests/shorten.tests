// Examples of shortening.

import invisibles { Classes, Policy, Shortened }

import ./helpers { flag, name_hidden, spell }

// Returns what's left of a text that has to be too long.
fn cut(
  named: Str,
  limit: Int,
  policy: Policy = Policy {},
  classes: Classes = Classes.standard(),
) -> Text {
  shortened = invisibles.shorten(spell(named), limit, policy, classes)
  expect shortened.was_too_long
  name_hidden(shortened.text)
}

fn fitting(named: Str) -> Shortened { Shortened { text: spell(named), was_too_long: false } }

test "junk takes up no room" {
  text = spell("\u{feff}in<SHY>voice<ZWSP>")
  expect invisibles.shorten(text, each(7, 8, Int.max_value())) == fitting("invoice")
  expect cut(text, 6) == "invoic"
  expect cut(text, 0) == ""
  expect invisibles.shorten(each("", "\u{200b}"), 0) == fitting("")
}

test "what's kept takes up room, but isn't left at the cut" {
  text = "\u{feff}in<SHY>voice<ZWSP>"
  expect cut(text, 7, Policy.lenient()) == "in<SHY>voi"
  expect cut(text, 4, Policy.lenient()) == "in"
  expect cut("می<ZWNJ>رود", 8) == "می"
  expect cut("می<ZWNJ>رود", 9) == "می<ZWNJ>ر"
  expect cut("<RLM>א", 4) == ""
}

test "a text is too long even if only its last hidden characters don't fit" {
  expect cut("א!<RLM>", 5) == "א!"
  expect invisibles.shorten(spell("א!<RLM>"), 6) == fitting("א!<RLM>")
}

test "joined emoji stay together, and spaces aren't trimmed" {
  text = spell("Hi 👩<ZWJ>🚀!")
  expect invisibles.shorten(text, 15) == fitting(text)
  expect cut(text, 14) == "Hi 👩<ZWJ>🚀"
  expect cut(text, 13) == "Hi "
  expect cut(text, 10, Policy.strict()) == "Hi 👩"
}

test "a skin tone or a combining mark stays with what it follows" {
  expect cut("👍🏽👍🏽", 15) == "👍🏽"
  expect cut("👍🏽👍🏽", 7) == ""
  expect cut("👍<ZWSP>🏽", 7) == ""
  expect cut("cafe\u{301}s", 5) == "caf"
  expect cut("cafe\u{301}s", 6) == "cafe\u{301}"
  expect cut("a1<VS16>\u{20e3}", 7) == "a"
}

test "so does the vowel AM, a voicing mark, a note's stem, and Hangul's vowel or final" {
  thai = "\u{e19}\u{e49}\u{e33}\u{e14}\u{e35}"
  expect cut(thai, 8) == ""
  expect cut(thai, 9) == "\u{e19}\u{e49}\u{e33}"
  expect cut("\u{e99}\u{ec9}\u{eb3}", 8) == ""
  expect cut("ｶﾞｽ", 5) == ""
  expect cut("ｶﾞｽ", 6) == "ｶﾞ"
  expect cut("\u{1d158}\u{1d165}", 4) == ""

  hangul = "\u{1112}\u{1161}\u{11ab}\u{1100}\u{1173}\u{11af}"
  expect cut(hangul, 6) == ""
  expect cut(hangul, 15) == "\u{1112}\u{1161}\u{11ab}"
}

test "so does a kept selector, and a flag's tags" {
  expect cut("a❤<VS16>b", 6) == "a"
  expect cut("a❤<VS16>b", 7) == "a❤<VS16>"

  england = flag("gbeng")
  scotland = flag("gbsct")
  expect cut(england + scotland, 55) == england
  expect cut(england + scotland, 27) == ""
}

test "the characters that README.md says a cut can split are split" {
  expect cut("\u{1100}\u{1100}\u{1161}", 8) == "\u{1100}"
  expect cut("\u{600}\u{661}", 3) == "\u{600}"
  expect cut("\u{16d43}\u{16d63}\u{16d67}", 11) == "\u{16d43}\u{16d63}"
}

test "any other region's tags take up no room" {
  expect invisibles.shorten(flag("ustx"), 4) == fitting("🏴")
}

test "no cut falls after a virama" {
  expect invisibles.shorten("नमस्ते", 18) == fitting("नमस्ते")
  expect cut("नमस्ते", 17) == "नम"
  expect cut("അവന്<ZWJ>", 14) == "അവ"
  expect cut("அவன் x", 12) == "அவ"
}

test "no cut falls between CR and LF" {
  expect cut("ab\r\ncd", 3) == "ab"
  expect cut("ab\r\ncd", 4) == "ab\r\n"
  expect cut("ab\r<LRM>\ncd", 6, Policy.lenient()) == "ab"
  expect cut("ab\r\r\n", 4) == "ab\r"
}

test "no cut falls inside a country's flag" {
  expect cut("🇺🇸🇪🇸", 12) == "🇺🇸"
  expect cut("🇺<ZWSP>🇸🇪🇸", 10) == ""
  expect cut("🇺<ZWSP>🇸🇪🇸", 15) == "🇺<ZWSP>🇸"
  expect cut("🇺🇸🇪!", 12) == "🇺🇸🇪"
}

test "a direction control that the cut leaves open is closed, within the limit" {
  text = "a <RLI>אב<PDI> c"
  expect cut(text, 9) == "a "
  expect cut(text, 10) == "a <RLI>א<PDI>"
  expect cut(text, 12) == "a <RLI>אב<PDI>"
  expect cut(text, 13) == "a <RLI>אב<PDI> "
}

test "the innermost is closed first, and only those that are still open" {
  expect cut("<RLI>א<LRE>ab<PDF>ב<PDI>", 15) == "<RLI>א<LRE>a<PDF><PDI>"
  expect cut("<RLI>א<PDI><RLE>בג<PDF>", 16) == "<RLI>א<PDI><RLE>ב<PDF>"
  expect cut("<RLI>א\nbc", 10) == "<RLI>א<PDI>\nb"
  expect cut("a<RLO>bc", 8, Policy.lenient()) == "a<RLO>b<PDF>"
}

test "a closer that cleaning adds can make a text too long" {
  expect cut("<RLI>אב", 9) == "<RLI>א<PDI>"
  expect invisibles.shorten(spell("<RLI>אב"), 10) == fitting("<RLI>אב<PDI>")
}

test "a line that loses its right-to-left text loses its direction controls too" {
  text = "pay <RLI>100 - 5<PDI> now א"
  expect invisibles.shorten(spell(text), 24) == fitting(text)
  expect cut(text, 21) == "pay 100 - 5 now"
  expect cut(text, 21, Policy.lenient()) == "pay <RLI>100 - 5<PDI> now"
  expect cut("<RLI>אבג<PDI>", 10) == "<RLI>אב<PDI>"
}

test "the cut doesn't move to fill the room that cleaning again frees" {
  expect cut("pay <RLI>100 - 5<PDI> now א", 13) == "pay 100"
  expect cut("<RLM>abc א", 6) == "abc"
  expect cut("a!<RLM> b א", 7) == "a! b"
}

test "the caller's classes say what's junk and where a cut may fall" {
  var classes = Classes.standard()
  classes.assign("-", :invisible)
  classes.assign("'", :accent)
  classes.assign("\u{ff9e}", :letter)
  expect cut("a-b-c'd", 3, classes: classes) == "ab"
  expect cut("ｶﾞｽ", 5, classes: classes) == "ｶ"
}
