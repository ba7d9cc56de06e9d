// The limits on how many hidden characters of a kind stay between two visible ones.

import invisibles { Classes, Policy, Reason }

import ./generated { all_texts, hidden_chars, visible_chars }
import ./helpers { cleaned, reasons, spell }

fn times(count: Size, reason: Reason) -> List<Reason> { List.filled(count, reason) }

test "two joiners and two non-joiners stay" {
  text = "ب{"<ZWJ><ZWNJ>".repeat(500)}ب"
  policy = each(Policy {}, Policy.lenient())
  expect cleaned(text, policy) == "ب<ZWJ><ZWNJ><ZWJ><ZWNJ>ب"
  expect reasons(text, policy) == times(4, :shapes_letter) + times(996, :no_purpose)
}

test "a non-joiner goes if its only purpose was a joiner that's over the limit" {
  text = "ب{"<ZWJ><ZWNJ>".repeat(500)} x"
  expect cleaned(text) == "ب<ZWJ><ZWNJ><ZWJ> x"
  expect reasons(text) == times(3, :shapes_letter) + times(997, :no_purpose)
}

test "a non-joiner stays for a joiner past a combining mark, where the count starts again" {
  expect cleaned("ب{"<ZWJ><ZWNJ>".repeat(3)}\u{64e}<ZWJ> ")
    == "ب<ZWJ><ZWNJ><ZWJ><ZWNJ>\u{64e}<ZWJ> "
}

test "four direction marks stay" {
  text = "א {"<LRM><RLM><ALM>".repeat(300)}x"
  expect cleaned(text) == "א <LRM><RLM><ALM><LRM>x"
  expect reasons(text) == times(4, :sets_direction) + times(896, :no_purpose)
}

test "the count of direction marks starts again only after a control that stays" {
  four = "<LRM><RLM><LRM><RLM>"
  six = "{four}<LRM><RLM>"
  expect cleaned("א {six}<RLI>{six}<RLE>{six}<PDI>{six}")
    == "א {four}<RLI>{four}<RLE>{four}<PDF><PDI>{four}"

  for removed in ["<RLO>", "<PDF>", "<RLI><PDI>"] {
    expect cleaned("א {four}{removed}{four}x") == "א {four}x"
  }
}

test "four openers stay, each with its closer" {
  text = "א {"<RLE><LRI>".repeat(50)}x"
  expect cleaned(text) == "א <RLE><LRI><RLE><LRI>x<PDI><PDF><PDI><PDF>"
  expect reasons(text) == times(4, :sets_direction) + times(96, :no_purpose) + times(4, :left_open)
}

test "openers count whether or not they nest, and an extra one takes its own closer" {
  pair = "<RLI><LRM><PDI>"
  expect cleaned("א{pair.repeat(5)}") == "א{pair.repeat(4)}<LRM>"
  expect reasons("א{pair.repeat(5)}")[12..] == [:no_purpose, :sets_direction, :opener_removed]
}

test "one soft hyphen and one Mongolian separator stay" {
  text = "ᠠ{"<SHY>\u{180e}".repeat(500)}ᠠ"
  expect cleaned(text, Policy.lenient()) == "ᠠ<SHY>\u{180e}ᠠ"
  expect reasons(text, Policy.lenient())
    == times(1, :hyphenates) + times(1, :lays_out_script) + times(998, :no_purpose)
}

test "one Mongolian separator stays at each edge of a line" {
  run = "\u{180e}<ZWJ>\u{180e}"
  expect cleaned("{run}ᠠ{run}\n{run}ᠠ") == "\u{180e}<ZWJ>ᠠ\u{180e}<ZWJ>\n\u{180e}<ZWJ>ᠠ"
}

test "one grapheme joiner stays before each mark, even past a direction control" {
  text = "ب<CGJ><RLI><CGJ>\u{64e}<CGJ>\u{654}<PDI>"
  expect cleaned(text) == "ب<CGJ><RLI>\u{64e}<CGJ>\u{654}<PDI>"
  expect reasons(text)[2] == :no_purpose
}

test "those three are counted by class, and a doubled one is still a repeat" {
  (before, char, after) =
    each(("a", '\u{ad}', "b"), ("ᠠ", '\u{180e}', "ᠠ"), ("ب", '\u{34f}', "\u{64e}"))
  var classes = Classes.standard()
  classes.assign("~", classes.of(char))
  report = invisibles.clean("{before}~{char}{after}", Policy.lenient(), classes)
  expect report.text == "{before}~{after}" and report.decisions[1].reason == :no_purpose
  expect reasons("{before}{char}{char}{after}", Policy.lenient())[1] == :repeated
}

test "a joiner that a limit leaves doubled goes too, as it would in a second cleaning" {
  expect cleaned("a<SHY><ZWJ><SHY><ZWJ>b", Policy.lenient()) == "a<SHY><ZWJ>b"
}

test "removed characters don't count toward a limit" {
  expect cleaned("<ZWNJ><ZWJ><ZWJ><ZWNJ><ZWJ><ZWNJ>ب") == "<ZWJ><ZWNJ><ZWJ><ZWNJ>ب"
  expect cleaned("א {"<LRM>".repeat(5)}<RLM>") == "א <LRM><RLM>"
  expect cleaned("{"<RLO><LRI><PDI>".repeat(4)}<RLE>א") == "<RLE>א<PDF>"
}

test "one that would have gone anyway keeps its reason" {
  expect reasons("ب<ZWJ><ZWNJ><ZWJ><ZWNJ><ZWSP><ZWNJ>ب").last() == :repeated
  expect reasons("ب{"<ZWJ><ZWNJ>".repeat(3)}<ZWNJ>ب").last() == :repeated
  expect reasons("א <LRM><RLM><LRM><RLM><ZWJ><RLM>").last() == :repeated
  expect reasons("{"<RLE>".repeat(4)}<RLO>א")[4] == :forces_order
}

test "one word boundary stays, and only a copy of that one is called a repeat" {
  text = "ก<ZWSP><WJ><WJ><ZWSP>ข"
  expect cleaned(text) == "ก<ZWSP>ข"
  expect reasons(text) == [:bounds_word, :no_purpose, :no_purpose, :repeated]

  refusing = Policy { word_boundaries: false }
  expect cleaned("ก<ZWSP><WJ>ข", refusing) == "กข"
  expect reasons("ก<ZWSP><WJ>ข", refusing) == [:not_allowed, :not_allowed]
}

test "eight cluster controls stay, and only a copy of the last is called a repeat" {
  eight = "\u{115f}\u{1160}".repeat(4)
  text = "\u{1100}{eight}\u{1160}\u{115f}\u{115f}\u{1160}\u{1161}"
  expect cleaned(text) == "\u{1100}{eight}\u{1161}"
  expect reasons(text)
    == times(8, :lays_out_script) + [:repeated, :no_purpose, :no_purpose, :repeated]
}

test "an extra direction mark parts a joiner from its copy, but an extra word boundary doesn't" {
  expect reasons("🇳<ZWSP><ZWNJ><WJ><ZWNJ>🇴").last() == :repeated
  expect reasons("ب<ZWJ><LRM><RLM><LRM><RLM><ZWJ><LRM><ZWJ> ").last() == :no_purpose
}

test "a non-joiner that lost its joiner gets its own reason, until it's over the limit itself" {
  expect reasons("ب<ZWJ><ZWNJ><ZWJ><ZWNJ><ZWJ>a")[3..] == [:not_allowed, :no_purpose]
  expect reasons("ب<ZWNJ><ZWJ><ZWNJ><ZWJ><ZWNJ><ZWNJ><ZWJ>a")[4..]
    == [:no_purpose, :not_allowed, :no_purpose]
}

test "the labeled version shows all that is over a limit" {
  expect invisibles.annotate(spell("{"<RLE>".repeat(5)}א{"<PDF>".repeat(5)}")).text
    == spell("{"<RLE>".repeat(4)}[RLE]א[PDF]{"<PDF>".repeat(4)}")
}

test "runs within the limits stay as they are" {
  text = each(
    "ل<ZWJ><ZWNJ><ZWJ>ا",
    "א<LRM><RLE>ב<PDF>",
    "א!?<RLI><RLM><PDI>",
    "<RLE><RLE><RLE>א<PDF><PDF><PDF>",
    "א <LRM><RLM><LRM><RLM><RLI><LRM><PDI>x",
    "א <LRM><RLM><LRM><RLM><RLI><ALM>x<PDI>",
    "{"<RLE>א".repeat(6)}{"<PDF>".repeat(6)}",
  )

  expect cleaned(text) == text
}

// This doesn't look at which characters have limits, so it would find a kind that lacks one.
test "no two hidden characters can carry a message of any length" {
  policy = each(Policy {}, Policy.lenient())
  before = each(visible_chars)
  for unit in all_texts(Text.from_chars(hidden_chars), 2) {
    for after in [before, 'ب', '\u{9c1}'] {
      short = invisibles.clean("{before}{unit.repeat(5)}{after}", policy).text
      expect invisibles.clean("{before}{unit.repeat(6)}{after}", policy).text == short
    }
  }
}
