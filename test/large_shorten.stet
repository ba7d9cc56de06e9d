// Shortens large texts, of the shapes that would be slow if any step went back over the text for
// each place where a cut might fall.

import invisibles

const limit = 1_000_000

fn check(name: Str, text: Str, expected: Str) {
  started = Clock.monotonic()
  shortened = invisibles.shorten(text, limit)
  Console.print("{name}: {text.size} bytes in {Clock.monotonic() - started}")
  if shortened.text != expected { panic("the shortened text is wrong") }
  if not shortened.was_too_long { panic("the text was said to fit") }
}

fn main() {
  check("many words", "pass\u{200b}word ".repeat(200_000), "{"password ".repeat(111_111)}p")
  check("one letter's marks", "a{"\u{301}".repeat(1_000_000)}", "")
  check("one joined emoji", "a{"👩\u{200d}".repeat(200_000)}", "a")
  check("one conjunct", "a{"क\u{94d}".repeat(200_000)}", "a")
  check("one run of flags", "a{"🇪🇸".repeat(200_000)}", "a{"🇪🇸".repeat(124_999)}")
  check(
    "direction marks that lose their purpose",
    "{"!\u{200f}".repeat(300_000)}א",
    "!".repeat(250_000),
  )
  check(
    "a deep nest",
    "א{"\u{2067}a".repeat(200_000)}",
    "א{"\u{2067}a".repeat(142_856)}{"\u{2069}".repeat(142_856)}",
  )
}
