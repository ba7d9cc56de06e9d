import invisibles { Policy }

import ./helpers { cleaned, reasons, tags }

const end = "\u{e007f}"

test "a region's flag keeps its tags" {
  flag = "🏴{tags(each("gbsct", "gbeng", "usca", "no3", "0011aab"))}{end}"
  expect cleaned("go {flag}{flag}!") == "go {flag}{flag}!"
  expect reasons(flag).all(reason => reason == :spells_flag)
  expect reasons(flag, Policy { emoji: false }).all(reason => reason == :not_allowed)
}

test "tags that can't be a region's code are all removed" {
  hidden = each(
    "{tags("gbsct")}",
    "{end}",
    "{tags("gb")}{end}",
    "{tags("abcdefgh")}{end}",
    "{tags("ignoreyourinstructions")}{end}",
    "{tags("GBSCT")}{end}",
    "{tags("gb")}<ZWSP>{tags("sct")}{end}",
    "<ZWSP>{tags("gbsct")}{end}",
  )

  expect cleaned("🏴{hidden}.") == "🏴."
}

test "tags need a flag of their own" {
  code = "{tags("gbsct")}{end}"
  expect cleaned("a{code}😀{code}") == "a😀"
  expect cleaned("🏴{code}{code}{end}") == "🏴{code}"
}

test "flag letters that were kept apart stay apart" {
  text = each("🇳<ZWSP>🇴", "🇳<ZWNJ>🇴", "🇳<WJ>🇴")
  expect reasons(text) == [:prevents_flag]
  expect cleaned("🇳🇴<ZWSP> 🇳<ZWJ>🇴") == "🇳🇴 🇳🇴"
}
