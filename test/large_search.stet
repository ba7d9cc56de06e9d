// Searches and replaces in large texts, of the shapes that would be slow if any step went back over
// the text for each match.

import invisibles { Match }

const count = 200_000

// For a search and a replacement together. It leaves room for a slow or busy machine.
const time_limit = 40s

// Returns the matches, once it has checked the text that replacing them by * gives.
fn check(name: Str, text: Str, phrases: [Str], expected: Str) -> List<Match> {
  started = Clock.monotonic()
  matches = invisibles.search(text, phrases)
  replaced = invisibles.replace(text, phrases, "*")
  taken = Clock.monotonic() - started
  Console.print("{name}: {text.size} bytes in {taken}")
  if taken > time_limit { panic("it was too slow") }
  if replaced.text != expected { panic("the replaced text is wrong") }
  if replaced.matches != matches { panic("the matches differ") }
  matches
}

fn check_links() {
  links = List.filled_by(100_000, number => "https://site{number}.example/")
  fox = "The quick brown fox jumps over the lazy dog.\n".repeat(25_000)
  weather = "the weather here has held for three months, though\n".repeat(20_000)
  _ = check("no links", fox, links, fox)
  _ = check("many an h, but no links", weather, links, weather)

  matches = check(
    "many links",
    "see https://site7.example.org/ or https://site99999.exam\u{200b}ple/\n".repeat(20_000),
    links,
    "see https://site7.example.org/ or *\n".repeat(20_000),
  )
  expected = List.filled_by(20_000, at => Match {
    phrase: 99_999,
    start: 64 * at + 34,
    end: 64 * at + 63,
    line: at + 1,
    column: 35,
  })

  if matches != expected { panic("the matches are wrong") }
}

fn check_hidden_messages() {
  tag = "\u{e0061}"
  lines = "Please read this.{tag.repeat(60)}\n".repeat(50_000)
  reads = check("tags in each line", lines, ["read"], "Please * this.\n".repeat(50_000))
  expected = List.filled_by(50_000, at => Match {
    phrase: 0,
    start: 258 * at + 7,
    end: 258 * at + 11,
    line: at + 1,
    column: 8,
  })

  if reads != expected { panic("the matches are wrong") }

  flag = "🏴{tag.repeat(2_500_000)}\u{e007f}"
  if not check("a phrase in tags", flag, ["a"], "🏴").is_empty() { panic("a tag matched") }
  check_only_match(check("a long run of tags", flag, ["🏴"], "*"), 4)

  selectors = "a{"\u{fe00}\u{e0100}".repeat(1_500_000)}b"
  check_only_match(check("a long run of selectors", selectors, ["ab"], "*"), 10_500_002)
}

fn check_only_match(matches: [Match], end: Size) {
  expected = Match { phrase: 0, start: 0, end, line: 1, column: 1 }
  if matches != [expected] { panic("the matches are wrong") }
}

fn main() {
  matches =
    check("many matches", "pass\u{200b}word ".repeat(count), ["password"], "* ".repeat(count))
  last = Match { phrase: 0, start: 2_399_988, end: 2_399_999, line: 1, column: 1_799_992 }
  if matches.size != count or matches.last() != last { panic("the matches are wrong") }

  _ = check("many lines", "ab\r\n".repeat(count), ["b"], "a*\r\n".repeat(count))
  _ = check("one long gap", "a{"\u{200b}\u{200d}".repeat(count)}b", ["ab"], "*")

  near_misses = "a".repeat(count)
  _ = check("near misses", near_misses, ["{"a".repeat(100)}b"], near_misses)

  scotland = "🏴\u{e0067}\u{e0062}\u{e0073}\u{e0063}\u{e0074}\u{e007f}"
  _ = check("flags", scotland.repeat(count), ["🏴", scotland], "*".repeat(count))

  _ = check("one run of flags", "🇪🇸".repeat(count), ["🇸🇪", "🇪🇸"], "*".repeat(count))

  _ = check(
    "a deep nest",
    "א{"a\u{2067}b".repeat(count)}!",
    ["ab"],
    "א{"*\u{2067}".repeat(count)}!{"\u{2069}".repeat(count)}",
  )

  words = List.filled_by(2_000, number => "{number * 7919};")
  _ = check("many phrases", words.join("").repeat(100), words, "*".repeat(count))

  check_links()
  check_hidden_messages()
}
