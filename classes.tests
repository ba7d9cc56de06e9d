test "an assigned class replaces the standard one, and the latest wins" {
  var classes = Classes.standard()
  classes.assign_range('\u{e000}', '\u{e00f}', :emoji)
  classes.assign("\u{2800}\u{e001}", :invisible)
  expect classes.of('\u{e000}') == :emoji and classes.of('\u{e00f}') == :emoji
  expect classes.of('\u{2800}') == :invisible and classes.of('\u{e001}') == :invisible
  expect classes.of('\u{e010}') == :other and classes.of('a') == :letter
}

test "a range may span the surrogates" {
  var classes = Classes.standard()
  classes.assign_range('\u{d7ff}', '\u{e000}', :symbol)
  expect classes.assigned.size == 2
}

test "a line break or a direction control can't be given another class" {
  var classes = Classes.standard()
  expect classes.assign("a\u{202e}", :other) fails FixedClass { char: '\u{202e}' }
  expect classes.assign_range('\u{0}', '\u{1f}', :invisible) fails FixedClass { char: '\n' }
  expect classes.assigned.is_empty()
  expect classes.assign("\n\u{1e}", :line_break) succeeds
  expect "{FixedClass { char: '\n' }}"
    == "U+000A is a line break or a direction control, so its class is fixed"
}

test "the fixed classes are the standard ones" {
  for code in 0..0x3000 {
    c = Char.of(u32(code)) else continue
    expect Classes.standard().of(c) == standard.class_of(c)
  }
}
