// Finds phrases among the tokens of a cleaned text.

import ./classes { Classes }
import ./cleaner
import ./policy { Policy }
import ./tokens { Token }

// A match, whose `start` and `end` count visible characters. So it's the same in a text and in its
// cleaned text.
pub data Hit { phrase: Size, start: Size, end: Size, line: Size, column: Size }

pub fn find(cleaned: [Char], phrases: [Str], policy: Policy, classes: Classes) -> List<Hit> {
  patterns = phrases.map(
    phrase => tokens.read(cleaner.run(phrase.char_list(), policy, classes).kept, classes)
  )
  scan(tokens.read(cleaned, classes), patterns)
}

fn scan(text: [Token], patterns: [List<Token>]) -> List<Hit> {
  starting_with = by_first_char(patterns)
  var hits = List<Hit>(), free_from = 0, line = 1, column = 1
  for start, token in text {
    if start >= free_from
        and starting_with.get(token.char) is some(candidates)
        and longest_at(text, start, patterns, candidates) is some(phrase) {
      free_from = start + patterns[phrase].size
      hits.push(Hit { phrase, start, end: free_from, line, column })
    }

    if ends_line(text, start) {
      line += 1
      column = 1
    } else {
      column += 1
    }
  }

  hits
}

// Returns the indexes of the patterns that start with each character, in order.
fn by_first_char(patterns: [List<Token>]) -> Map<Char, List<Size>> {
  var indexes = Map<Char, List<Size>>()
  for index, pattern in patterns {
    if pattern.first() is some(first) { indexes.get_or_insert(first.char, []).push(index) }
  }

  indexes
}

// Returns the longest of the candidates that match at `start`, or the first of them in a tie.
fn longest_at(text: [Token], start: Size, patterns: [List<Token>], candidates: [Size]) -> Size? {
  var best: Size? = none, longest = 0
  for index in candidates {
    if patterns[index].size > longest and matches_at(text, start, patterns[index]) {
      best = index
      longest = patterns[index].size
    }
  }

  best
}

// A pattern's first token is never joined, so no match starts inside a joined emoji.
fn matches_at(text: [Token], start: Size, pattern: [Token]) -> Bool {
  end = start + pattern.size
  end <= text.size and text[start..end] == pattern and may_end_at(text, end)
}

fn may_end_at(text: [Token], end: Size) -> Bool {
  next = text.get(end) else return true
  not (next.is_joined or next.class.is_mark() or next.class is :skin_tone)
}

fn ends_line(text: [Token], at: Size) -> Bool {
  text[at].class is :line_break and not (text[at].char == '\r' and text.get(at + 1)?.char == '\n')
}
