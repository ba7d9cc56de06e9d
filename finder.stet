// Finds phrases among the tokens of a cleaned text.

import ./classes { Classes }
import ./cleaner
import ./policy { Policy }
import ./proofs/occurrences {
  are_in_order, kept_signs_of_each, line_and_column, occurs_at, signs, winner_at, winners,
}
import ./proofs/prefixes { is_trie_of, leader_of, wins_within }
import ./proofs/searching { found_of, signs_of, signs_of_each }
import ./proofs/terms { visible }
import ./spans { Span }
import ./tokens { Token }
import ./trie { Trie }

// A match, whose `start` and `end` count visible characters. So it's the same in a text and in its
// cleaned text.
pub data Hit { phrase: Size, start: Size, end: Size, line: Size, column: Size }

// Returns where it is in a text, given the spans of that text's visible characters.
pub fn Hit.span(self, places: [Span]) -> Span {
  require @start < @end <= places.size

  Span { start: places[@start].start, end: places[@end - 1].end }
}

pub fn find(cleaned: [Char], phrases: [Str], policy: Policy, classes: Classes) -> List<Hit> {
  spec text = signs(classes, cleaned)

  claim found_of(result) == winners(text, kept_signs_of_each(policy, classes, phrases), text.size)
  claim are_in_order(found_of(result), visible(classes, cleaned).size) by {
    searching.are_occurrences(text, kept_signs_of_each(policy, classes, phrases), text.size)
  }

  phrase_tokens = phrases.map(
    phrase => tokens.read(cleaner.run(phrase.char_list(), policy, classes).kept, classes)
  )
  scan(tokens.read(cleaned, classes), phrase_tokens)
}

fn scan(text: [Token], phrases: [List<Token>]) -> List<Hit> {
  claim found_of(result) == winners(signs_of(text), signs_of_each(phrases), text.size)

  if phrases.is_empty() { return [] }
  index = Trie.new(phrases)
  var hits = List<Hit>(), free_from = 0, line = 1, column = 1
  for start in 0..text.size {
    // The hits so far are the matches that start before here.
    invariant found_of(hits) == winners(signs_of(text), signs_of_each(phrases), start)
    invariant free_from == (hits.last()?.end else 0)
    invariant (line, column) == line_and_column(signs_of(text), start)

    if start >= free_from and longest_at(text, start, phrases, index) is some(phrase) {
      free_from = start + phrases[phrase].size
      hits.push(Hit { phrase, start, end: free_from, line, column })
    }

    if ends_line(text, start) {
      line += 1
      column = 1
    } else {
      column += 1
    }
  }

  hits
}

// Returns the longest phrase that matches at `start`, or the first of them in a tie.
fn longest_at(text: [Token], start: Size, phrases: [List<Token>], index: Trie) -> Size? {
  spec wanted = signs_of_each(phrases)
  spec seen = signs_of(text)

  proved require start < text.size, is_trie_of(index, phrases)
  claim result == winner_at(seen, start, wanted)

  var leader = index.root, best: Size? = none
  for at in start..text.size {
    invariant leader < phrases.size and leader_of(index, phrases, text[start..at]) == leader

    // `best` beats every phrase that ends by here.
    invariant wins_within(seen, start, wanted, best, at - start)

    proof prefixes.meets_all(index, phrases, text, start, at + 1, best)
    leader = index.next(phrases, leader, at - start, text[at]) else break
    prove leader_of(index, phrases, text[start..at + 1]) == leader
    if start + phrases[leader].size == at + 1 and may_match(text, start, at + 1) { best = leader }
  }

  prove wins_within(seen, start, wanted, best, text.size - start)
  proof searching.has_one_winner(seen, start, wanted, best else 0)
  best
}

fn may_match(text: [Token], start: Size, end: Size) -> Bool {
  require start < end <= text.size
  claim result == occurs_at(signs_of(text), start, signs_of(text[start..end]))

  not text[start].is_joined and tokens.may_end_at(text, end)
}

fn ends_line(text: [Token], at: Size) -> Bool {
  text[at].class is :line_break and not tokens.starts_cr_lf(text, at)
}
