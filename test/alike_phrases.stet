// Searches for long lists of phrases that are alike in each way that phrases can be, in texts that
// are full of them and of near misses. That should cost about as much as reading the list and the
// text, and not their product.

import invisibles

const bits = 14

// How many times as long as the reading a search may take. It leaves room for a busy machine.
const most_slowdown = 10

// The phrases of a list differ only in the middle, where each spells its number in these.
table Digits | zero: Str | one: Str {
  letters    | "a"       | "b"
  nothing    | "a"       | "a"
  junk       | "a"       | "a\u{200b}"
  lengths    | ""        | "a"
  joiners    | "❤"       | "❤\u{200d}"
  tags       | "🏴"      | "🏴\u{e0067}\u{e0062}\u{e0073}\u{e0063}\u{e0074}\u{e007f}"
}

fn Digits.spell(self, number: Int) -> Text {
  var text = ""
  for bit in 0..bits {
    text.add(if ((number >> bit) & 1) == 0 { @zero } else { @one })
  }

  text
}

fn timed_search(text: Str, phrases: [Str], expected: Size) -> Duration {
  started = Clock.monotonic()
  if invisibles.search(text, phrases).size != expected { panic("the matches are wrong") }
  Clock.monotonic() - started
}

fn main() {
  for digits in Digits.all {
    for (start, end) in [("https://www.", "/"), ("", ".example.org/"), ("www.", ".org/")] {
      phrases = List.filled_by(1 << bits, number => "{start}{digits.spell(number)}{end}")

      // Each phrase comes once without its last character, once before an accent, and once whole.
      text = phrases.map(one => "{one.trim_suffix("/")} {one}\u{301} {one}\n").join("")
      reading = timed_search(text, [], 0) + timed_search("", phrases, 0)
      taken = timed_search(text, phrases, phrases.size)
      Console.print("{start}{digits.name}{end}: read in {reading}, searched in {taken}")
      if taken > reading * most_slowdown + 1s { panic("it was too slow") }
    }
  }
}
