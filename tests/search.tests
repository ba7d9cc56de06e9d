// Examples of searching.

import invisibles { Classes, Policy }

import ./helpers { flag, spell, tags }

// Each match is written as its phrase's index, its bytes, and its line and column.
fn found(
  named: Str,
  phrases: [Str],
  policy: Policy = Policy {},
  classes: Classes = Classes.standard(),
) -> List<Text> {
  spelled = phrases.map(phrase => spell(phrase))
  invisibles.search(spell(named), spelled, policy, classes)
    .map(hit => "#{hit.phrase} {hit.start}..{hit.end} {hit.line}:{hit.column}")
}

test "hidden characters are skipped in the text and in the phrases" {
  text = "\u{feff}my pass<ZWSP>word<ZWSP>\r\nא pass<LRE>w<PDF>ord, pass"
  expect found(text, ["pass", "pass<SHY>word", "password"])
    == ["#1 6..17 1:4", "#1 25..39 2:3", "#0 41..45 2:13"]
}

test "a Persian word is found with or without its non-joiner" {
  expect found("می<ZWNJ>رود", ["میرود"]) == ["#0 0..13 1:1"]
  expect found("میرود", ["می<ZWNJ>رود"]) == ["#0 0..10 1:1"]
}

test "joined emoji match only as a whole, and a skin tone stays with its emoji" {
  text = "👩<ZWJ>🚀 👩🏽 👩<ZWSP>🚀"
  expect found(text, ["👩"]) == ["#0 21..25 1:7"]
  expect found(text, ["🚀"]) == ["#0 28..32 1:8"]
  expect found(text, ["👩<ZWJ>🚀"]) == ["#0 0..11 1:1"]
  expect found(text, ["👩🚀"]) == ["#0 21..32 1:7"]
  expect found(text, ["👩"], Policy.strict()) == ["#0 0..4 1:1", "#0 21..25 1:7"]
  expect found("👍<ZWSP>🏽", ["👍"]) == []
}

test "it only matters whether emoji are joined, and not by how many joiners" {
  expect found("א👩<ZWJ><RLM><ZWJ>🚀", ["<ZWJ>👩<VS16><ZWJ>🚀<ZWJ>"]) == ["#0 2..19 1:2"]
}

test "a joiner that's kept between a letter and an emoji is skipped" {
  expect found("ب<ZWJ>🚀<ZWJ>ب", ["🚀"]) == ["#0 5..9 1:2"]
}

test "flags have to agree on their kept tags" {
  text = flag("gbeng") + flag("gbsct")
  expect found(text, [flag("gbsct")]) == ["#0 28..56 1:2"]
  expect found(text, ["🏴"]) == []
  expect found("🏴", [flag("gbsct")]) == []
  expect found(flag("x"), ["🏴"]) == ["#0 0..4 1:1"]
  expect found(text, [flag("gbsct")], Policy.strict()) == ["#0 0..4 1:1", "#0 28..32 1:2"]
}

test "any other region's flag counts as a bare black flag" {
  expect found(flag("ustx") + flag("gbsct"), ["🏴"]) == ["#0 0..4 1:1"]
}

test "so does a flag with junk among its tags" {
  text = "🏴{tags("gb")}<ZWSP>{tags("sct")}\u{e007f}"
  expect found(text, [flag("gbsct")]) == []
  expect found(text, ["🏴"]) == ["#0 0..4 1:1"]
}

test "no match starts or ends inside a country's flag" {
  expect found("🇺🇸🇪🇸", ["🇸🇪", "🇺", "🇸", "🇺🇸🇪", "🇸🇪🇸"]) == []
  expect found("🇺🇸🇪🇸", ["🇪🇸"]) == ["#0 8..16 1:3"]
  expect found("🇺🇸🇪🇸", ["🇺🇸🇪🇸"]) == ["#0 0..16 1:1"]
}

test "flag letters pair off as if there were no hidden characters" {
  policy = each(Policy {}, Policy.strict())
  expect found("🇺<ZWSP>🇸🇪🇸", ["🇺🇸"], policy) == ["#0 0..11 1:1"]
  expect found("🇺<ZWSP>🇸🇪🇸", ["🇸🇪"], policy) == []
  expect found("🇺🇸", ["🇺<ZWSP>🇸"], policy) == ["#0 0..8 1:1"]
}

test "a flag letter that's left over stands alone, and the next run pairs off anew" {
  expect found("🇺🇸🇪", ["🇪"]) == ["#0 8..12 1:3"]
  expect found("🇺 🇸🇪", ["🇺", "🇸🇪"]) == ["#0 0..4 1:1", "#1 5..13 1:3"]
  expect found("👩<ZWJ>🚀🇸🇪", ["🇸🇪"]) == ["#0 11..19 1:3"]
}

test "a match ends after a kept selector, and never before a combining mark" {
  expect found("I ❤<ZWSP><VS16> cafe<ZWSP>\u{301}", ["❤", "cafe"]) == ["#0 2..11 1:3"]
  expect found("❤<VS16><VS16>a<VS16>", ["❤", "a"]) == ["#0 0..6 1:1", "#1 9..10 1:2"]
  expect found("葛<VS17>∩<VS1>ᠭ\u{180b}\u{180e}", ["葛", "∩", "ᠭ"])
    == ["#0 0..7 1:1", "#1 7..13 1:2", "#2 13..19 1:3"]
  expect found("1<VS16>\u{20e3} क\u{94d} ক\u{9c1}", ["1", "क", "ক"]) == []
}

test "nor does one end before a voicing mark or the vowel AM" {
  expect found("ﾊｽﾞ ﾊｽ", ["ﾊｽ"]) == ["#0 10..16 1:5"]
  expect invisibles.replace("ﾊｽﾞ ﾊｽ", ["ﾊｽ"], "*").text == "ﾊｽﾞ *"

  water = "\u{e19}\u{e49}<ZWSP>\u{e33}"
  expect found(water, ["\u{e19}\u{e49}"]) == []
  expect found(water, ["\u{e19}\u{e49}\u{e33}"]) == ["#0 0..12 1:1"]
}

test "one does end before a voicing mark that the caller calls a letter" {
  var classes = Classes.standard()
  classes.assign("\u{ff9e}", :letter)
  expect found("ｶﾞｽ", ["ｶ"], classes: classes) == ["#0 0..3 1:1"]
}

test "a match takes in no selector or tag that's removed, unless a kept one follows" {
  expect found("❤<VS16><VS16><VS15>!", ["❤"]) == ["#0 0..6 1:1"]
  expect found("❤<ZWSP><VS16>!", ["❤"]) == ["#0 0..9 1:1"]
  expect found("❤<VS1><VS16>!", ["❤"]) == ["#0 0..9 1:1"]
  expect found("a<VS16>!", ["a"]) == ["#0 0..1 1:1"]

  scotland = flag("gbsct")
  expect found("{scotland}{tags("a").repeat(60)}!", [scotland]) == ["#0 0..28 1:1"]
}

test "the earliest match wins, then the longest, then the first listed" {
  expect found("aaaaa", ["aa"]) == ["#0 0..2 1:1", "#0 2..4 1:3"]
  expect found("abcd", ["bcd", "ab"]) == ["#1 0..2 1:1"]
  expect found("ab", ["a<ZWSP><ZWSP>", "ab", "ab"]) == ["#1 0..2 1:1"]
}

test "phrases that start alike are told apart, in whatever order they're listed" {
  expect found("abcd abce abc abd ab ac", ["abcd", "ab", "abce", "", "abd", "ab", "abcde"])
    == ["#0 0..4 1:1", "#2 5..9 1:6", "#1 10..12 1:11", "#4 14..17 1:15", "#1 18..20 1:19"]
}

test "a phrase that can't end there doesn't stand in another's way" {
  expect found("cafe\u{301}", ["cafe", "caf"]) == ["#1 0..3 1:1"]
}

test "a phrase with nothing visible never matches" {
  expect found("a<ZWSP>b", ["", "<ZWSP>"]) == []
  expect found("a<ZWSP>b", []) == []
  expect found("", ["", "a"]) == []
}

test "case, composed accents and look-alike letters aren't folded" {
  expect found("Pass café \u{440}ass", ["pass", "cafe\u{301}"]) == []
}

test "each line end starts one new line, and a match can cross it" {
  end = each("\n", "\r", "\u{b}", "\u{c}", "\u{85}", "\u{2028}", "\u{2029}", "\r\n", "\r\u{200b}\n")
  size = end.size + 2
  expect found("a{end}bc", ["a{end}b", "c"]) == ["#0 0..{size} 1:1", "#1 {size}..{size + 1} 2:2"]
}

test "a record separator starts no line, and takes no column" {
  expect found("<RLI>א\u{1e}ב", ["ב"]) == ["#0 6..8 1:2"]
}

test "the LF of a CR LF is in the line that they end" {
  expect found("a\r\n\n\rb", ["\n", "b"]) == ["#0 2..3 1:3", "#0 3..4 2:1", "#1 5..6 4:1"]
}

test "the caller's classes say what's hidden, what joins and what ends a line" {
  var classes = Classes.standard()
  classes.assign("-", :invisible)
  classes.assign("+", :joiner)
  classes.assign("|", :line_break)
  classes.assign("\u{200b}", :other)
  expect found("a<ZWSP>b|-a-b", ["ab"], classes: classes) == ["#0 7..10 2:1"]
  expect found("👩+🚀", ["👩", "👩<ZWJ>🚀"], classes: classes) == ["#1 0..9 1:1"]
}
