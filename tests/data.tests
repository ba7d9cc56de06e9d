// Checks the standard class of every code point, since the laws are proved only in terms of
// classes. What's expected comes from ICU (see reference/make.py), from Unicode's properties, or
// from a list here, and never from standard.stet.

import invisibles { Class, Classes }
import unicode

import ./helpers { every_char, tags }

const icu_properties: [u8] = embed "reference/properties.txt"

fn span(first: Int, last: Int) -> Set<Int> {
  Set.of(List.filled_by(last - first + 1, i => first + i))
}

fn listed(chars: Str) -> Set<Int> { Set.of(chars.char_list().map(c => Int(c))) }

fn parse_code(hex: Str) -> Int { Int(hex.parse_digits(16) else panic("it's hexadecimal")) }

// Returns the code points in one paragraph of ICU's properties.
fn in_icu(name: Str) -> Set<Int> {
  text = icu_properties.utf8() else panic("it's ASCII")
  paragraph = text.split_text("\n\n").first_where(p => p.starts_with("{name} "))
    else panic("the file has this property")

  var codes = Set<Int>()
  for range in paragraph[name.size..].words() {
    (first, last) = range.cut('-')
    codes.add_all(span(parse_code(first), parse_code(last else panic("it's a range"))))
  }

  codes
}

// Returns the code points that have any of these properties, scripts or categories.
fn having(names: Str) -> Set<Int> {
  var codes = Set<Int>()
  for name in names.words() {
    bounds = unicode.property_ranges(name) else panic("Unicode has this property")
    for range in bounds.chunks(2) { codes.add_all(span(range[0], range[1])) }
  }

  codes
}

fn letters_of(scripts: Str) -> Set<Int> { having(scripts).intersection(having("Letter")) }

fn members(wanted: [Class]) -> Set<Int> {
  classes = Classes.standard()
  Set.of(every_char().filter(c => wanted.has(classes.of(c))).map(c => Int(c)))
}

// Names the code points that only `a` has, so that a failure is short enough to read.
fn outside(a: Set<Int>, b: Set<Int>) -> List<Text> { a.difference(b).map(code => code.hex(4)) }

fn expect_members(classes: [Class], expected: Set<Int>) {
  found = members(classes)
  expect outside(expected, found) == []
  expect outside(found, expected) == []
}

test "the letters that join have ICU's joining types" {
  expect_members([:right_joining_letter], in_icu("right_joining"))

  // A few of these don't join, but counting them can only keep more joiners.
  mongolian = letters_of("Mongolian Phags_Pa").union(listed("\u{1807}\u{180a}"))
  expect_members([:mongolian_letter], mongolian)

  since_unicode_15 = listed("\u{88f}\u{10ec2}\u{10ec3}\u{10ec4}\u{10ec6}\u{10ec7}")
  joining = in_icu("dual_joining").union(in_icu("left_joining")).union(since_unicode_15)
  expect_members(
    [:dual_joining_letter],
    joining.difference(mongolian).difference(listed("\u{200d}")),
  )
}

// The visible characters that cursive letters join across, though Unicode doesn't call them marks.
fn transparent_signs() -> Set<Int> { in_icu("transparent").intersection(in_icu("right_to_left")) }

test "right-to-left text is known in every script that has it, and in no other" {
  found = members([
    :right_to_left_letter,
    :right_to_left_sign,
    :dual_joining_letter,
    :right_joining_letter,
  ])
  expect outside(in_icu("right_to_left"), found.union(transparent_signs())) == []

  // Unicode sets these blocks aside for right-to-left scripts.
  var blocks = span(0x590, 0x8ff).union(span(0xfb1d, 0xfdff)).union(span(0xfe70, 0xfeff))
  blocks.add_all(span(0x10800, 0x10fff).union(span(0x1e800, 0x1efff)))
  expect outside(found, blocks) == []
  expect members([:right_to_left_sign]).intersection(having("Letter")).is_empty()
}

test "the scripts without spaces are those that need a dictionary to break lines, and three more" {
  since_unicode_15 = letters_of("Tai_Yo")
  expected = in_icu("complex_context").union(letters_of("Tibetan Javanese Balinese"))
  expect_members([:unspaced_letter, :trailing_unspaced_letter], expected.union(since_unicode_15))
}

test "every letter counts as one, unless it's hidden, an emoji, a sign or part of a cluster" {
  letters = having("Letter Ideographic").difference(having("Mark Default_Ignorable_Code_Point"))
  joining = members([:dual_joining_letter, :right_joining_letter, :mongolian_letter])
  others = letters
    .difference(joining)
    .difference(members([:emoji, :symbol, :cluster_part, :trailing_cluster_part]))
  expect_members(
    [
      :letter,
      :trailing_letter,
      :unspaced_letter,
      :trailing_unspaced_letter,
      :ideograph,
      :right_to_left_letter,
    ],
    others.difference(transparent_signs()),
  )
  expect_members([:ideograph], letters.intersection(having("Ideographic")))
}

test "every combining mark counts as one, unless it's hidden or part of a cluster" {
  since_unicode_15 = listed("\u{113ce}\u{113cf}\u{113d0}\u{1612f}")
  expect_members([:virama], in_icu("virama").union(since_unicode_15))

  marks = having("Mark").difference(having("Default_Ignorable_Code_Point"))
  others = marks.difference(members([:virama, :keycap, :cluster_part, :trailing_cluster_part]))
  widespread = having("Inherited Common Cyrillic")
  expect_members([:accent], others.intersection(widespread))
  expect_members([:script_mark], others.difference(widespread).union(transparent_signs()))
}

test "the parts of emoji" {
  expect_members([:emoji], having("Extended_Pictographic").difference(listed("🏴")))
  expect_members([:black_flag], listed("🏴"))
  expect_members([:skin_tone], having("Emoji_Modifier"))
  expect_members([:flag_letter], having("Regional_Indicator"))
  expect_members([:keycap_base], having("Emoji").intersection(having("ASCII")))
  expect_members([:keycap], listed("\u{20e3}"))
  expect_members([:flag_tag], listed(tags("abcdefghijklmnopqrstuvwxyz0123456789")))
  expect_members([:flag_end], listed("\u{e007f}"))
}

test "the selectors, and the signs that have variants" {
  expect_members([:variant_selector], span(0xfe00, 0xfe0d))
  expect_members([:emoji_selector], listed("\u{fe0e}\u{fe0f}"))
  expect_members([:ideograph_selector], having("Variation_Selector").difference(span(0, 0xffff)))
  expect_members(
    [:mongolian_selector],
    having("Mongolian").intersection(having("Variation_Selector")),
  )
  expect_members([:mongolian_separator], listed("\u{180e}"))

  math = having("Math")
    .difference(having("ASCII Emoji Mark Arabic Hebrew Garay Default_Ignorable_Code_Point"))
  punctuation = listed("‘’‚‛“”、。").union(span(0xff01, 0xff1f))
  hieroglyphs = span(0x13000, 0x143ff).difference(having("Mark"))
  expect_members([:symbol], math.union(punctuation).union(hieroglyphs))
}

test "the joiners, boundaries and direction marks" {
  expect_members([:joiner], listed("\u{200d}"))
  expect_members([:non_joiner], listed("\u{200c}"))
  expect_members([:grapheme_joiner], listed("\u{34f}"))
  expect_members([:word_boundary], listed("\u{200b}\u{2060}"))
  expect_members([:soft_hyphen], listed("\u{ad}"))

  controls = span(0x202a, 0x202e).union(span(0x2066, 0x2069))
  expect_members([:direction_mark], having("Bidi_Control").difference(controls))
}

test "whitespace is a line break or a space" {
  line_breaks = listed("\n\r\u{b}\u{c}\u{85}\u{2028}\u{2029}")
  expect_members([:line_break], line_breaks)
  expect_members([:space], having("White_Space").difference(line_breaks))
}

test "the clusters of Hangul, Duployan and music" {
  jamo = span(0x1100, 0x11ff).union(span(0xa960, 0xa97c)).union(span(0xd7b0, 0xd7fb))
  all = jamo.union(span(0x1bc00, 0x1bca3)).union(span(0x1d100, 0x1d1ff))
  ignorable = having("Default_Ignorable_Code_Point")
  expect_members([:cluster_control], all.intersection(ignorable))
  expect_members([:cluster_part, :trailing_cluster_part], all.difference(ignorable))
}

test "what's drawn as part of the character before it, but isn't cleaned as a mark" {
  expect_members([:trailing_unspaced_letter], listed("\u{e33}\u{eb3}"))
  expect_members([:trailing_letter], listed("\u{ff9e}\u{ff9f}"))

  marks = span(0x1bc00, 0x1bc9f).union(span(0x1d100, 0x1d1ff)).intersection(having("Mark"))
  jamo = span(0x1161, 0x11ff).union(span(0xd7b0, 0xd7fb))
  expect marks.size == 32
  expect_members([:trailing_cluster_part], marks.union(jamo))
}
