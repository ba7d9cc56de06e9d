// Tries the rules of NOTES.md on generated texts. The checks here use nothing of the package but
// its public calls.

import invisibles { Classes, Policy }

import ./generated { Change, Piece, all_texts, classes_with, is_hidden, text_of }

fn visible_part(text: Str, classes: Classes) -> List<Char> {
  text.char_list().filter(c => not is_hidden(c, classes))
}

// Follows rules X2 to X7 of UAX 9 through a line. Returns the openers that govern each visible
// character, and last, those that are open at its end.
fn governing_openers(line: [Char], classes: Classes = Classes.standard()) -> List<List<Char>> {
  var open = List<Char>(), found = List<List<Char>>()
  for c in line {
    match c {
      '\u{202a}' | '\u{202b}' | '\u{202d}' | '\u{202e}' | '\u{2066}'..='\u{2068}' => open.push(c)
      '\u{202c}' => if open.last() is some(top) and top < '\u{2066}' { _ = open.pop() }
      '\u{2069}' => if open.find_last_where(o => o >= '\u{2066}') is some(at) { open.truncate(at) }
      else => if not is_hidden(c, classes) { found.push(open) }
    }
  }

  found.push(open)
  found
}

fn leaves_nothing_open(text: Str) -> Bool {
  text.char_list()
    .split_where(c => c is '\n' | '\r' | '\u{2028}')
    .all(line => governing_openers(line).last() is some(open) and open.is_empty())
}

fn check_rules(text: Str, policy: Policy, classes: Classes = Classes.standard()) {
  report = invisibles.clean(text, policy, classes)
  annotated = invisibles.annotate(text, policy, classes)
  expect visible_part(report.text, classes) == visible_part(text, classes)
  expect leaves_nothing_open(report.text) and leaves_nothing_open(annotated.text)
  expect invisibles.clean(report.text, policy, classes).text == report.text
  expect annotated.decisions == report.decisions

  // Walking the text with its decisions has to use them all, and arrive at both results.
  var cleaned = "", labeled = "", offset = 0, rest = report.decisions[..]
  for c in "{text}\n".chars {
    while rest.first() is some(next) and next.offset == offset and next.action() is :added {
      cleaned.push_char(next.char)
      labeled.push_char(next.char)
      rest = rest[1..]
    }

    var is_kept = true
    if is_hidden(c, classes) {
      expect rest[0].offset == offset and rest[0].char == c
      is_kept = rest[0].action() is :kept
      rest = rest[1..]
    }

    if is_kept { cleaned.push_char(c) }
    labeled.add(if is_kept { "{c}" } else { invisibles.label(c) })
    offset += c.utf8_size()
  }

  expect rest.is_empty() and cleaned == "{report.text}\n" and labeled == "{annotated.text}\n"
}

test "the rules hold under any policy and classes" (
  pieces: List<Piece>,
  policy: Policy,
  changes: List<Change>,
) {
  text = text_of(pieces)
  for classes in [Classes.standard(), classes_with(changes)] {
    for tried in [policy, Policy {}, Policy.lenient()] { check_rules(text, tried, classes) }
    expect invisibles.clean(text, Policy.strict(), classes).text.char_list()
      == visible_part(text, classes)
  }
}

test "clean and annotate use the default policy unless they're given one" {
  // Every field of a policy decides about something here.
  text = "❤\u{fe0f} ب\u{200c}ب क्\u{200d} c\u{200d}t ∩\u{fe00} ᠭ\u{180b} ก\u{200b}ข"
    + " a\u{ad}b \u{202e}c\u{200f}\n\u{200f}"

  expect invisibles.clean(text) == invisibles.clean(text, Policy {})
  expect invisibles.annotate(text) == invisibles.annotate(text, Policy {})
  expect invisibles.clean(text, Policy.lenient()).decisions
    .all(made => made.action() is not :removed)
}

test "the rules hold however the controls nest" {
  for text in all_texts("א\n\u{202b}\u{202e}\u{202c}\u{2067}\u{2069}", 5) {
    check_rules(text, Policy {})
  }
}

test "under a lenient policy, each character is governed by the controls that it was before" {
  for text in all_texts("a\u{202b}\u{202e}\u{202c}\u{2067}\u{2069}", 6) {
    before = governing_openers(text.char_list())
    after = governing_openers(invisibles.clean(text, Policy.lenient()).text.char_list())

    // These texts are so short that five openers can only govern a character as one run.
    expect before[..before.size - 1].map(open => copy open.first_items(4))
      == after[..after.size - 1]
  }
}

// Returns whether each beh and alef is drawn joined to what's before it, and to what's after it,
// by section 9.2 of the Unicode Standard.
fn letter_shapes(text: Str) -> List<(Bool, Bool)> {
  chars = " {text} ".char_list().filter(c => c is not '\u{64e}' | '\u{200b}')
  var shapes = List<(Bool, Bool)>()
  for at, c in chars {
    if c is not 'ب' | 'ا' { continue }
    shapes.push(
      (chars[at - 1] is 'ب' | '\u{200d}', c == 'ب' and chars[at + 1] is 'ب' | 'ا' | '\u{200d}')
    )
  }

  shapes
}

test "cleaning joiners never changes the shape of an Arabic letter" {
  for text in all_texts("با \u{64e}\u{200b}\u{200c}\u{200d}", 5) {
    expect letter_shapes(invisibles.clean(text).text) == letter_shapes(text)
  }
}
