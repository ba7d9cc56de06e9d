// The hidden characters that aren't joiners, and don't set a direction.

import invisibles { Policy, Reason }

import ./helpers { cleaned, reasons }

const samples: List<(Text, Reason, Policy)> = [
  ("❤<VS16>", :styles_emoji, Policy { emoji: false }),
  ("☺<VS15>", :styles_emoji, Policy { emoji: false }),
  ("1<VS16>\u{20e3}", :styles_emoji, Policy { emoji: false }),
  ("葛<VS17>城", :selects_variant, Policy { variants: false }),
  ("侮<VS1>", :selects_variant, Policy { variants: false }),
  ("∩<VS1>", :selects_variant, Policy { variants: false }),
  ("က\u{1031}<VS1>", :selects_variant, Policy { variants: false }),
  ("ᠭ\u{180b}", :lays_out_script, Policy { script_controls: false }),
  ("ᠷ\u{180e}ᠠ", :lays_out_script, Policy { script_controls: false }),
  ("ל\u{5b7}<CGJ>\u{5b4}ם", :lays_out_script, Policy { script_controls: false }),
  ("ب\u{64e}<CGJ>\u{654}", :lays_out_script, Policy { script_controls: false }),
  ("\u{115f}\u{1161}", :lays_out_script, Policy { script_controls: false }),
  ("\u{1100}\u{1160}", :lays_out_script, Policy { script_controls: false }),
  ("สวัสดี<ZWSP>ครับ", :bounds_word, Policy { word_boundaries: false }),
  ("ខ្មែរ<WJ>ក", :bounds_word, Policy { word_boundaries: false }),
  ("\u{e19}\u{e49}\u{e33}<ZWSP>\u{e14}\u{e35}", :bounds_word, Policy { word_boundaries: false }),
  ("ใช้<ZWSP>Stet", :bounds_word, Policy { word_boundaries: false }),
  ("ปี<ZWSP>2570", :bounds_word, Policy { word_boundaries: false }),
  (")<ZWSP>และ", :bounds_word, Policy { word_boundaries: false }),
  ("hy<SHY>phen", :hyphenates, Policy { soft_hyphens: false }),
]

test "each is kept in its context, unless the policy says otherwise" {
  (text, reason, refusing) = samples[each(0..samples.size)]
  expect cleaned(text, Policy.lenient()) == text
  expect reasons(text, Policy.lenient()) == [reason]
  expect reasons(text) == if reason is :hyphenates { [Reason.not_allowed] } else { [reason] }
  expect reasons(text, refusing) == [:not_allowed]
  expect reasons(text, Policy.strict()) == [:not_allowed]
}

test "each is removed outside its context, under any policy" {
  text = each(
    "a<VS16>",
    "1<VS16>2",
    "👍🏽<VS16>",
    "a<VS1>",
    "=<VS1>",
    "😀<VS17>",
    "a\u{180e}b",
    "ᠭ\u{180e}\u{18a9}",
    "a<CGJ>b",
    "cafe<CGJ>\u{301}",
    "한\u{1160}글",
    "ก<ZWSP> ข",
    "ก\u{a0}<ZWSP>ข",
    "ก<ZWSP>",
    "日<ZWSP>本",
    "end<SHY> ",
    "1<SHY>2",
  )

  expect reasons(text, Policy.lenient()) == [:no_purpose]
}

test "the real sequences that README.md lists as lost are lost" {
  text = each(
    "{each("0\u{10ac5}\u{10ac6}\u{10ad6}\u{10ad7}\u{10ae1}".char_list())}<VS1>",
    "{each("1", "#", "*")}{each("<VS15>", "<VS16>")}",
    "◌<ZWJ>\u{94d}",
  )

  expect reasons(text, Policy.lenient()) == [:no_purpose]
}

test "a word doesn't end between a letter and its own mark" {
  expect cleaned("ก<ZWSP>\u{e34}น ខ<WJ>\u{17d2}ម") == "ก\u{e34}น ខ\u{17d2}ម"
}

test "a joined emoji keeps its selectors" {
  text = each("🏳<VS16><ZWJ>🌈", "👁<VS16><ZWJ>🗨<VS16>", "🏃🏽<ZWJ>♀<VS16><ZWJ>➡<VS16>")
  expect cleaned(text) == text
}

test "a message in selectors is reduced to one selector" {
  expect cleaned("❤<VS16><VS15><VS1><VS17><VS16>") == "❤<VS16>"
  expect cleaned("葛<VS17>\u{e0101}<VS1>\u{e0102}") == "葛<VS17>"
}

test "a message in word boundaries is reduced to one boundary" {
  message = "<ZWSP><WJ>".repeat(100)
  expect cleaned("ก{message}ข 🇺🇸{message}🇬🇧") == "ก<ZWSP>ข 🇺🇸<ZWSP>🇬🇧"
}

test "a Mongolian letter keeps one selector, straight after it, and its separator" {
  expect cleaned("ᠭ{"\u{180b}\u{180c}".repeat(100)}\u{180e}ᠠ") == "ᠭ\u{180b}\u{180e}ᠠ"
  expect cleaned("a \u{180b}ᠠ") == "a ᠠ"
}

test "a Mongolian selector goes if a kept joiner parts it from its letter" {
  policy = each(Policy {}, Policy.lenient())
  expect cleaned("\u{182d}<ZWJ>\u{180b}", policy) == "\u{182d}<ZWJ>"
  expect reasons("\u{182d}<ZWJ>\u{180b}", policy) == [:shapes_letter, :no_purpose]
}

test "a message in cluster controls is reduced to as many as two notes can need" {
  // A beam, a tie, a slur and a phrase all end, and then begin again.
  needed = "\u{1d174}\u{1d176}\u{1d178}\u{1d17a}\u{1d179}\u{1d177}\u{1d175}\u{1d173}"
  expect cleaned("\u{1d160}{needed.repeat(100)}\u{1d160}") == "\u{1d160}{needed}\u{1d160}"
}

test "junk before a selector doesn't cost the selector" {
  expect cleaned("❤<ZWSP><VS16> #<SHY><VS16><WJ>\u{20e3}") == "❤<VS16> #<VS16>\u{20e3}"
  expect cleaned("葛<ZWSP><VS17> ∩<ZWSP><VS1>") == "葛<VS17> ∩<VS1>"
  expect cleaned("ᠭ<ZWSP>\u{180b}<ZWJ>") == "ᠭ\u{180b}<ZWJ>"
}
