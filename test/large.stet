// Cleans large texts of the shapes that would be slow if any step searched its neighbors.

import invisibles

const count = 1_000_000

fn check(name: Str, text: Str, expected: Str) {
  started = Clock.monotonic()
  report = invisibles.clean(text)
  Console.print("{name}: {text.size} bytes in {Clock.monotonic() - started}")
  if report.text != expected { panic("the cleaned text is wrong") }
  if invisibles.annotate(text).decisions != report.decisions { panic("the decisions differ") }
}

fn main() {
  prose = "Plain text, café. می\u{200c}خواهم क्\u{200d}ष 日本語 👩\u{200d}🚀\n".repeat(count / 5)
  check("prose", prose, prose)
  ascii = "plain text ".repeat(count)
  check("ASCII", ascii, ascii)
  check("one long gap", "a{"\u{200b}\u{200d}\u{200e}".repeat(count)}b", "ab")
  check("a long run of tags", "🏴{"\u{e0061}".repeat(count)}\u{e007f}", "🏴")

  joiners = "\u{200d}\u{200c}"
  check("a long run of joiners", "ب{joiners.repeat(count)}ب", "ب{joiners.repeat(2)}ب")

  marks = "\u{64e}\u{200c}".repeat(count)
  check("joiners among marks", "ب{marks}ب", "ب{marks}ب")

  check("a deep empty nest", "א{"\u{2067}\u{202b}".repeat(count)}{"\u{2069}".repeat(count)}ב", "אב")

  openers = "\u{202b}".repeat(count)
  check(
    "stray closers in a deep nest",
    "{openers}א{"\u{2069}".repeat(count)}",
    "{"\u{202b}".repeat(4)}א{"\u{202c}".repeat(4)}",
  )
}
