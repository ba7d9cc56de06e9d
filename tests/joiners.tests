import invisibles { Policy }

import ./helpers { cleaned, reasons }

test "emoji keep their joiners" {
  text = each("👩<ZWJ>💻", "👩🏽<ZWJ>🚀", "🏴<ZWJ>☠", "👨<ZWJ>👩<ZWJ>👧")
  expect cleaned(text) == text
  expect reasons(text).all(reason => reason == :joins_emoji)
  expect reasons(text, Policy { emoji: false }).all(reason => reason == :not_allowed)
}

test "cursive letters keep the joiners that shape them" {
  text = each(
    "می<ZWNJ>خواهم",
    "خانه<ZWNJ>ام",
    "بَ<ZWNJ>ب",
    "ه<ZWJ>.ش",
    "<ZWJ>ها",
    "ل<ZWJ><ZWNJ><ZWJ>ا",
    "ب<ZWNJ><ZWJ> ",
    " <ZWJ><ZWNJ>ب",
    "ᠠ<ZWJ>",
  )

  expect cleaned(text) == text
  expect reasons(text).all(reason => reason == :shapes_letter)
  expect not cleaned(text, Policy { cursive_joiners: false }).contains("<")
}

test "a non-joiner is kept beside a sign that cursive letters join across" {
  adlam_nasal = "\u{1e922}<ZWNJ>\u{1e94b}\u{1e923}"
  syriac_abbreviation = "\u{712}\u{70f}<ZWNJ>\u{713}"
  expect reasons(each(adlam_nasal, syriac_abbreviation)) == [:shapes_letter]
}

test "Indian scripts and Hebrew keep the joiners around their marks" {
  text = each(
    "क्<ZWJ>ष",
    "क्<ZWNJ>ष",
    "അവന്<ZWJ>",
    "ශ්<ZWJ>රී",
    "র<ZWJ>\u{09cd}যাব",
    "গ<ZWNJ>\u{09c1}",
    "ו<ZWNJ>\u{05b9}",
  )
  expect cleaned(text) == text
  expect reasons(text) == [:forms_conjunct]
  expect reasons(text, Policy { conjunct_joiners: false }) == [:not_allowed]
}

test "a joiner between other letters is kept only if the policy asks for ligatures" {
  text = each("Auf<ZWNJ>lage", "c<ZWJ>t", "क<ZWJ>ष", "کار<ZWNJ>ها")
  expect reasons(text) == [:not_allowed]
  expect cleaned(text, Policy { ligature_joiners: true }) == text
}

test "a joiner with nothing to join is removed under any policy" {
  text = each(
    "<ZWJ>",
    "👩<ZWJ>",
    "<ZWJ>👩",
    "👩<ZWNJ>💻",
    "👩<ZWJ>\n💻",
    "1<ZWJ>2",
    "می<ZWNJ> خواهم",
    "می<ZWNJ>\nخواهم",
    "ا<ZWJ>",
    "a<ZWJ>\u{301}",
    " <ZWJ>\u{09c1}",
  )

  expect reasons(text, Policy.lenient()) == [:no_purpose]
}

test "junk beside a joiner doesn't cost the joiner" {
  expect cleaned("می<ZWNJ><ZWNJ><ZWNJ>خواهم") == "می<ZWNJ>خواهم"
  expect cleaned("👩<ZWSP><ZWJ><WJ><ZWJ>💻") == "👩<ZWJ>💻"
  expect reasons("👩<ZWSP><ZWJ><WJ><ZWJ>💻") == [:no_purpose, :joins_emoji, :no_purpose, :repeated]
}
