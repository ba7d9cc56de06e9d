import invisibles { Policy }

import ./helpers { cleaned, reasons }

const all_lines = Policy { direction: :all_lines }

test "a mark stays in a line that has right-to-left text" {
  text = each("C++<LRM> א", "א C++<LRM>", "<RLM>(א)", "٨<RLM>/١", "א!<RLM><LRM>1")
  expect cleaned(text) == text
  expect reasons(text).all(reason => reason == :sets_direction)
  expect reasons(text, Policy.strict()).all(reason => reason == :not_allowed)
}

test "a mark in any other line stays only if the policy asks" {
  text = each("<LRM>555 0100", "א\n1<RLM>", "1<RLM>\rא")
  expect reasons(text) == [:left_to_right]
  expect cleaned(text, all_lines) == text
}

test "a mark inside a word is removed" {
  expect cleaned("א<RLM>ב pass<LRM>word", all_lines) == "אב password"
  expect cleaned("می<ZWNJ><RLM>خواهم") == "می<ZWNJ>خواهم"
  expect reasons("א!<RLM><RLM>") == [:sets_direction, :repeated]
}
