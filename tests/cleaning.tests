// The first examples of cleaning. Each kind of hidden character that can stay has its own file.

import invisibles { Classes, Decision, Report, clean }

import ./helpers { cleaned }

test "text with nothing hidden comes back as it was" {
  text = each("", "plain", "a\tb\r\nc\u{a0}d\u{2028}", "e\u{301} 日本語 😀")
  expect clean(text) == Report { text, decisions: [] }
}

test cleaned {
  "pass\u{200b}word"           => "password"
  "\u{feff}name,age"           => "name,age"
  "hy\u{ad}phen\u{ad}ation"    => "hyphenation"
  "a\u{0}b\u{7f}c\u{9b}"       => "abc"
  "12\u{1f}34"                 => "1234"
  "👍\u{200b}🏽"               => "👍🏽"
  "\u{1b}[1mbold"              => "[1mbold"
  "it’s a pass\u{200b}word 😀" => "it’s a password 😀"
  "ad\u{3164}min\u{2063}"      => "admin"
  "\u{200b}\u{2060}\u{200c}"   => ""
}

test "each hidden character is reported at its byte offset" {
  expect clean("é\u{200b}😀\u{0}").decisions == [
    Decision { offset: 2, char: '\u{200b}', reason: :no_purpose },
    Decision { offset: 9, char: '\u{0}', reason: :no_purpose },
  ]
}

test "the caller's classes say what is hidden" {
  var classes = Classes.standard()
  classes.assign("\u{2800}", :invisible)
  classes.assign("\u{1b}", :other)
  expect clean("\u{1b}[1ma\u{2800}b", classes: classes).text == "\u{1b}[1mab"
}
