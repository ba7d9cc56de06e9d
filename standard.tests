import ./tests/helpers { every_char }

test class_of {
  'a'         => :letter
  'é'         => :letter
  'क'         => :letter
  ' '         => :space
  '\t'        => :space
  '\u{a0}'    => :space
  '\u{2800}'  => :other
  '7'         => :keycap_base
  '\r'        => :line_break
  '\u{2028}'  => :line_break
  'ก'         => :unspaced_letter
  '葛'        => :ideograph
  '\u{5d0}'   => :right_to_left_letter  // Hebrew alef
  '\u{621}'   => :right_to_left_letter  // Arabic hamza
  '\u{661}'   => :right_to_left_sign    // Arabic digit one
  '\u{628}'   => :dual_joining_letter   // beh
  '\u{640}'   => :dual_joining_letter   // tatweel
  '\u{6cc}'   => :dual_joining_letter   // Persian yeh
  '\u{627}'   => :right_joining_letter  // alef
  '\u{632}'   => :right_joining_letter  // zain, the last of a range
  '\u{1820}'  => :mongolian_letter
  '\u{301}'   => :accent
  '\u{64e}'   => :accent       // fatha
  '\u{9c1}'   => :script_mark  // Bengali vowel sign u
  '\u{94d}'   => :virama
  '∩'         => :symbol
  '\u{1100}'  => :cluster_part
  '❤'         => :emoji
  '↔'         => :emoji
  '\u{1f3fd}' => :skin_tone
  '\u{0}'     => :invisible
  '\u{1b}'    => :invisible
  '\u{202e}'  => :invisible
  '\u{3164}'  => :invisible
  '\u{feff}'  => :invisible
  '\u{e0041}' => :invisible
}

test "the hidden characters are the ignorable ones, the controls and the annotation marks" {
  for c in every_char() {
    is_control = unicode.category(c) is :control and not c.is_space()
    is_annotation_mark = c is '\u{fff9}'..='\u{fffb}'
    expect class_of(c).is_hidden
      == (unicode.is_default_ignorable(c) or is_control or is_annotation_mark)
  }
}

test "the lists that are searched are in order" {
  expect other_signs_with_variants.is_sorted() and right_to_left_blocks.is_sorted()
  expect right_joining.is_sorted() and dual_joining.is_sorted()
}
