// An opener with no visible character and no direction mark inside it.

import invisibles { Decision, Policy }

import ./helpers { cleaned, reasons, spell }

test "an empty pair doesn't hide a word from a search" {
  report = invisibles.clean(spell("א pass<LRE><PDF>word"))
  expect report.text == "א password"
  expect report.decisions == [
    Decision { offset: 7, char: '\u{202a}', reason: :no_purpose },
    Decision { offset: 10, char: '\u{202c}', reason: :opener_removed },
  ]
}

test "an empty pair serves no purpose under any policy, in any line" (policy: Policy) {
  for text in ["א<RLI><PDI>b", "a<LRE><PDF>b", "<RLO><PDF>א"] {
    expect reasons(text, policy) == [:no_purpose, :opener_removed]
  }
}

test "an empty pair doesn't shelter a direction mark inside a word" {
  text = "א pass<LRM><LRI><PDI>word"
  expect cleaned(text) == "א password"
  expect invisibles.annotate(spell(text)).text == "א pass[LRM][LRI][PDI]word"
  expect cleaned("א pass<LRI><PDI><LRM>word") == "א password"
}

test "a pair that holds only junk and other empty pairs is empty, and gets no closer" {
  text = "א<RLI><RLE><ZWSP><PDI>ב"
  expect cleaned(text) == "אב"
  expect reasons(text) == [:no_purpose, :no_purpose, :no_purpose, :opener_removed]
}

test "an empty pair takes nothing else with it" {
  expect cleaned("א<RLI><PDI><RLE><PDF>b") == "אb"
  expect cleaned("ب<RLI><ZWNJ><PDI>ب") == "ب<ZWNJ>ب"
  expect cleaned("א<LRM><RLE><LRI><PDI>ב<PDF>") == "א<LRM><RLE>ב<PDF>"
  expect cleaned("א!<RLI><PDI><RLM>") == "א!<RLM>"
}

test "a direction mark fills a pair at any depth" {
  text = "א!<RLE><LRI><RLM><PDI><PDF>?"
  expect cleaned(text) == text
}

test "a closer empties a pair only if it ends that pair" {
  expect cleaned("<RLI><PDF>א") == "<RLI>א<PDI>"
  expect cleaned("א<RLE><PDI>ב") == "א<RLE>ב<PDF>"
  expect cleaned("<RLI>א<RLE><PDI>ב") == "<RLI>א<PDI>ב"
  expect cleaned("<RLI>א\n<RLE><PDI>ב") == "<RLI>א<PDI>\n<RLE>ב<PDF>"
}
