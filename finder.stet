// Finds phrases among the tokens of a cleaned text.

import ./classes { Classes }
import ./cleaner
import ./policy { Policy }
import ./proofs/occurrences {
  are_in_order, kept_signs_of_each, line_and_column, occurs_at, signs, winner_at, winners, wins_at,
}
import ./proofs/searching { found_of, signs_of, signs_of_each }
import ./proofs/terms { visible }
import ./tokens { Token }

// A match, whose `start` and `end` count visible characters. So it's the same in a text and in its
// cleaned text.
pub data Hit { phrase: Size, start: Size, end: Size, line: Size, column: Size }

pub fn find(cleaned: [Char], phrases: [Str], policy: Policy, classes: Classes) -> List<Hit> {
  spec text = signs(classes, cleaned)

  claim found_of(result) == winners(text, kept_signs_of_each(policy, classes, phrases), text.size)
  claim are_in_order(found_of(result), visible(classes, cleaned).size) by {
    searching.are_occurrences(text, kept_signs_of_each(policy, classes, phrases), text.size)
  }

  patterns = phrases.map(
    phrase => tokens.read(cleaner.run(phrase.char_list(), policy, classes).kept, classes)
  )
  scan(tokens.read(cleaned, classes), patterns)
}

fn scan(text: [Token], patterns: [List<Token>]) -> List<Hit> {
  claim found_of(result) == winners(signs_of(text), signs_of_each(patterns), text.size)

  index = index_by_first_char(patterns)
  var hits = List<Hit>(), free_from = 0, line = 1, column = 1
  for start in 0..text.size {
    invariant found_of(hits) == winners(signs_of(text), signs_of_each(patterns), start)
    invariant free_from == (hits.last()?.end else 0)
    invariant (line, column) == line_and_column(signs_of(text), start)

    if start >= free_from and longest_at(text, start, patterns, index) is some(phrase) {
      free_from = start + patterns[phrase].size
      hits.push(Hit { phrase, start, end: free_from, line, column })
    }

    if ends_line(text, start) {
      line += 1
      column = 1
    } else {
      column += 1
    }
  }

  hits
}

// The phrases that start with each character, so that a long list isn't tried at every place.
type Index = Map<Char, List<Size>>

spec fn is_index_of(index: Index, patterns: [List<Token>]) -> Bool {
  (every _, listed in index {
    every phrase in listed { phrase < patterns.size }
  })
    and every phrase, pattern in patterns {
      pattern.size == 0 or (index.get(pattern[0].char) is some(listed) and listed.has(phrase))
    }
}

fn index_by_first_char(patterns: [List<Token>]) -> Index {
  claim is_index_of(result, patterns)

  var index: Index = Map()
  for phrase, pattern in patterns {
    invariant is_index_of(index, patterns[..phrase])

    if pattern.first() is some(first) { index.get_or_insert(first.char, []).push(phrase) }
  }

  index
}

// Returns the longest phrase that matches at `start`, or the first of them in a tie.
fn longest_at(text: [Token], start: Size, patterns: [List<Token>], index: Index) -> Size? {
  spec phrases = signs_of_each(patterns)

  proved require start < text.size, is_index_of(index, patterns)
  claim result == winner_at(signs_of(text), start, phrases)

  prove every other in 0..patterns.size {
    if occurs_at(signs_of(text), start, phrases[other]) {
      patterns[other].size > 0 and patterns[other][0].char == text[start].char
    }
  }

  candidates = index.get(text[start].char) else return none
  var best: Size? = none
  for at, phrase in candidates {
    invariant if best is some(held) {
      held < patterns.size and occurs_at(signs_of(text), start, phrases[held])
    }

    invariant every other in candidates[..at] {
      if other < patterns.size and occurs_at(signs_of(text), start, phrases[other]) {
        not beats(patterns, other, best)
      }
    }

    if matches_at(text, start, patterns[phrase]) and beats(patterns, phrase, best) { best = phrase }
  }

  proof searching.has_one_winner(signs_of(text), start, phrases, best else 0)
  prove if best is some(held) { wins_at(signs_of(text), start, phrases, held) }
  best
}

fn beats(patterns: [List<Token>], phrase: Size, best: Size?) -> Bool {
  held = best else return true
  patterns[phrase].size > patterns[held].size
    or (patterns[phrase].size == patterns[held].size and phrase < held)
}

fn matches_at(text: [Token], start: Size, pattern: [Token]) -> Bool {
  claim result == occurs_at(signs_of(text), start, signs_of(pattern))

  end = start + pattern.size
  start < end <= text.size
    and text[start..end] == pattern
    and not text[start].is_joined
    and tokens.may_end_at(text, end)
}

fn ends_line(text: [Token], at: Size) -> Bool {
  text[at].class is :line_break and not tokens.starts_cr_lf(text, at)
}
