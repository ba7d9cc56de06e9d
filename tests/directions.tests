import invisibles { Decision, Policy }

import ./helpers { cleaned, reasons, spell }

const all_lines = Policy { direction: :all_lines }

test "a direction mark stays in a line that has right-to-left text" {
  text = each("C++<LRM> א", "א C++<LRM>", "<RLM>(א)", "٨<RLM>/١", "א!<RLM><LRM>1")
  expect cleaned(text) == text
  expect reasons(text).all(reason => reason == :sets_direction)
  expect reasons(text, Policy.strict()).all(reason => reason == :not_allowed)
}

test "a direction mark in any other line stays only if the policy asks" {
  text = each("<LRM>555 0100", "א\n1<RLM>", "1<RLM>\rא")
  expect reasons(text) == [:left_to_right]
  expect cleaned(text, all_lines) == text
}

test "so a date that's alone in its line loses its direction marks by default" {
  date = "8<RLM>/1<RLM>/2027"
  expect cleaned(date) == "8/1/2027"
  expect reasons(date) == [:left_to_right, :left_to_right]
  expect cleaned(date, all_lines) == date
}

test "a direction mark inside a word is removed" {
  expect cleaned("א<RLM>ב pass<LRM>word", all_lines) == "אב password"
  expect cleaned("می<ZWNJ><RLM>خواهم") == "می<ZWNJ>خواهم"
  expect reasons("א!<RLM><RLM>") == [:sets_direction, :repeated]
}

test "a direction mark doesn't part a letter from its point or accent" {
  expect cleaned("ש<RLM>\u{5b8}ל cafe<LRM>\u{301}") == "ש\u{5b8}ל cafe\u{301}"
}

test "a direction mark between letters stays if it keeps a word apart from a control's text" {
  text = each("א<LRM><RLE>ב<PDF><LRM>", "א a<RLM><LRI>b<PDI>c", "<LRE>a<PDF><LRM><RLM>b א")
  expect cleaned(text) == text
}

test "a direction mark inside a word goes if the control beside it does" {
  text = each("א<LRM><RLO>ב<PDF>", "א<RLO><LRM>ב<PDF>")
  expect cleaned(text) == "אב"
  expect cleaned(text, Policy { overrides: true }) == text
}

test "a direction mark at the end of a line stays inside its isolate" {
  expect cleaned("א!?<RLI><RLM><PDI>") == "א!?<RLI><RLM><PDI>"
}

test "controls that are closed stay as they are" {
  text = each(
    "a <RLI>א!<PDI> b",
    "<RLE>א <LRE>C++<PDF><PDF>",
    "<FSI><FSI>א<PDI><PDI>",
    "<RLE>א<PDF><LRM>b",
  )

  expect cleaned(text) == text
}

test "a control that is open at the end of its line is closed there" {
  end = each("", "\n", "\r\n", "\r", "\u{b}", "\u{c}", "\u{85}", "\u{2028}", "\u{2029}")
  expect cleaned("<RLE>א<LRI>a<LRE>b{end}") == "<RLE>א<LRI>a<LRE>b<PDF><PDI><PDF>{end}"
}

test "a record separator ends no line" {
  text = "<RLI>א\u{1e}ב"
  expect cleaned(text) == "<RLI>אב<PDI>"
  expect invisibles.clean(spell(text)).decisions.last()
    == Decision { offset: 8, char: '\u{2069}', reason: :left_open }
}

test "a closer on the next line closes nothing" {
  text = "<RLI>א\nב<PDI>"
  expect cleaned(text) == "<RLI>א<PDI>\nב"
  expect invisibles.clean(spell(text)).decisions == [
    Decision { offset: 0, char: '\u{2067}', reason: :sets_direction },
    Decision { offset: 5, char: '\u{2069}', reason: :left_open },
    Decision { offset: 8, char: '\u{2069}', reason: :closes_nothing },
  ]
}

test "an isolate's closer ends the embeddings inside it, but not the other way around" {
  expect cleaned("<LRI>a<RLE>b<RLE>c<PDI>d", all_lines) == "<LRI>a<RLE>b<RLE>c<PDF><PDF><PDI>d"
  expect cleaned("<RLE>a<LRI>b<PDF>c<PDI>d<PDF>", all_lines) == "<RLE>a<LRI>bc<PDI>d<PDF>"
  expect cleaned("<RLE>a<PDI>b<PDF>", all_lines) == "<RLE>ab<PDF>"
}

test "an override goes with its own closer, and leaves the others alone" {
  text = "<RLE>א<LRO>b<PDF>c<PDF>d"
  expect cleaned(text) == "<RLE>אbc<PDF>d"
  expect reasons(text) == [:sets_direction, :forces_order, :opener_removed, :ends_direction]
  expect cleaned(text, Policy { overrides: true }) == text
}

test "an opener with nothing left in its line is removed, and not closed" {
  expect cleaned("א<RLI><ZWSP>\nב<RLE><PDF>") == "א\nב"
}

test "well-known disguises are undone" {
  expect cleaned("photo<RLO>gnp.exe") == "photognp.exe"
  expect cleaned("/*<RLO> \} <LRI>if (admin)<PDI> <LRI> begin */") == "/* \} if (admin)  begin */"
  expect cleaned("<LRE>555 0100<PDF>") == "555 0100"
}
