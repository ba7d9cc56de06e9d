// Examples of replacing.

import invisibles { Classes, Policy }

import ./helpers { flag, name_hidden, spell, tags }

fn replaced(named: Str, phrases: [Str], replacement: Str, policy: Policy = Policy {}) -> Text {
  name_hidden(invisibles.replace(spell(named), phrases, spell(replacement), policy).text)
}

test "the matches are the search's, and the text around them is cleaned" {
  text = spell("\u{feff}my pass<ZWSP>word<ZWSP>\r\nא pass<LRE>w<PDF>ord, pass")
  phrases = ["pass", "pass\u{ad}word", "password"]
  masked = invisibles.replace(text, phrases, "***")
  expect masked.text == "my ***\r\nא ***, ***"
  expect masked.matches == invisibles.search(text, phrases)
  expect replaced("a<ZWSP>b", ["", "\u{200b}"], "x") == "ab"
  expect replaced("a<ZWSP>b", [], "x") == "ab"
}

test "the new text is cleaned again, but isn't searched again" {
  expect replaced("ب<ZWNJ>ت", ["ت"], "x") == "بx"
  expect replaced("ب<ZWNJ>ت", ["ت"], "ب") == "ب<ZWNJ>ب"
  expect replaced("א <LRI>name<PDI>!", ["name"], "") == "א !"
  expect replaced("aaaaa", ["aa"], "a") == "aaa"
}

test "what the first cleaning removed doesn't come back" {
  expect replaced("<RLE>a<PDF> name", ["name"], "א") == "a א"
}

test "so a template's isolate stays only if the policy keeps it in every line" {
  template = "<FSI>NAME<PDI>: 5 stars"
  name = "\u{5d3}\u{5df}"
  expect replaced(template, ["NAME"], name) == "{name}: 5 stars"
  expect replaced(template, ["NAME"], name, Policy { direction: :all_lines })
    == "<FSI>{name}<PDI>: 5 stars"
}

test "where two phrases overlap, the rest of the later one is left" {
  masked = invisibles.replace("my password", ["my pass", "password"], "***")
  expect masked.text == "***word"
  expect masked.matches == [invisibles.Match { phrase: 0, start: 0, end: 7, line: 1, column: 1 }]
}

test "a match takes its selector or its tags with it" {
  expect replaced("I ❤<ZWSP><VS16> cafe<ZWSP>\u{301}", ["❤", "cafe"], "☺") == "I ☺ cafe\u{301}"

  scotland = flag("gbsct")
  expect replaced(scotland, [scotland], "🏴") == "🏴"
}

test "no selector or tag is left after a replacement, whether it was kept or removed" {
  expect replaced(each("❤<VS16><VS16><VS15>!", "❤<ZWSP><VS16>!"), ["❤"], "*") == "*!"
  expect replaced("a<VS16>!", ["a"], "*") == "*!"

  scotland = flag("gbsct")
  expect replaced("{scotland}{tags("a").repeat(60)}!", [scotland], "*") == "*!"
}

test "a country's flag is replaced whole or not at all" {
  expect replaced("🇺🇸🇪🇸 🇸🇪", ["🇸🇪"], "*") == "🇺🇸🇪🇸 *"
}

test "a control whose partner is outside the match stays after the replacement" {
  text = "א <LRI>my pass<PDI><RLI>word ב<PDI>"
  expect invisibles.search(spell(text), ["password"])
    == [invisibles.Match { phrase: 0, start: 9, end: 23, line: 1, column: 6 }]
  expect replaced(text, ["password"], "***") == "א <LRI>my ***<PDI><RLI> ב<PDI>"
}

test "so does one whose partner is in another match, and a closer that cleaning added" {
  expect replaced("א a<LRI>b a<PDI>b", ["ab"], "*") == "א *<LRI> *<PDI>"
  expect replaced("א <LRI>a\nb c", ["a\nb"], "*") == "א <LRI>*<PDI> c"
}

test "the replacement's controls are balanced by themselves" {
  text = "א <LRI>name x<PDI>"
  expect replaced(text, ["name"], "<PDI><RLE>ב") == "א <LRI><RLE>ב<PDF> x<PDI>"
  expect replaced(text, ["name"], "<RLI><LRE>a<PDI>b") == "א <LRI><RLI><LRE>a<PDF><PDI>b x<PDI>"
  expect replaced(text, ["name"], "<RLE>a\nב<PDF>") == "א <LRI><RLE>a<PDF><PDI>\nב x"
}

test "the replacement's hidden characters are judged where they land" {
  expect replaced("ب- a-", ["-"], "<ZWNJ>ت") == "ب<ZWNJ>ت aت"
  expect replaced("א -\n-", ["-"], "<LRI>a") == "א <LRI>a<PDI>\na"
}

test "both cleanings and the search go by the caller's policy and classes" {
  expect replaced("a<SHY>b-", ["-"], "<SHY>c", Policy.lenient()) == "a<SHY>b<SHY>c"
  expect replaced("👩<ZWJ>🚀", ["👩"], "❤<VS16>", Policy.strict()) == "❤🚀"

  var classes = Classes.standard()
  classes.assign("-", :invisible)
  expect invisibles.replace("a-b-c", ["ab"], "x-y", classes: classes).text == "xyc"
}
