// Searches and replaces in large texts, of the shapes that would be slow if any step went back over
// the text for each match.

import invisibles { Match }

const count = 200_000

// Returns the matches, once it has checked the text that replacing them by * gives.
fn check(name: Str, text: Str, phrases: [Str], expected: Str) -> List<Match> {
  started = Clock.monotonic()
  matches = invisibles.search(text, phrases)
  replaced = invisibles.replace(text, phrases, "*")
  Console.print("{name}: {text.size} bytes in {Clock.monotonic() - started}")
  if replaced.text != expected { panic("the replaced text is wrong") }
  if replaced.matches != matches { panic("the matches differ") }
  matches
}

fn main() {
  matches =
    check("many matches", "pass\u{200b}word ".repeat(count), ["password"], "* ".repeat(count))
  last = Match { phrase: 0, start: 2_399_988, end: 2_399_999, line: 1, column: 1_799_992 }
  if matches.size != count or matches.last() != last { panic("the matches are wrong") }

  _ = check("many lines", "ab\r\n".repeat(count), ["b"], "a*\r\n".repeat(count))
  _ = check("one long gap", "a{"\u{200b}\u{200d}".repeat(count)}b", ["ab"], "*")

  near_misses = "a".repeat(count)
  _ = check("near misses", near_misses, ["{"a".repeat(100)}b"], near_misses)

  scotland = "🏴\u{e0067}\u{e0062}\u{e0073}\u{e0063}\u{e0074}\u{e007f}"
  _ = check("flags", scotland.repeat(count), ["🏴", scotland], "*".repeat(count))

  _ = check("one run of flags", "🇪🇸".repeat(count), ["🇸🇪", "🇪🇸"], "*".repeat(count))

  _ = check(
    "a deep nest",
    "א{"a\u{2067}b".repeat(count)}!",
    ["ab"],
    "א{"*\u{2067}".repeat(count)}!{"\u{2069}".repeat(count)}",
  )

  words = List.filled_by(2_000, number => "{number * 7919};")
  _ = check("many phrases", words.join("").repeat(100), words, "*".repeat(count))
}
