// Why the search finds the winners, and why they leave out no occurrence.

import ../classes { Classes }
import ../finder { Hit }
import ../tokens { Token }
import ./occurrences { Found, Sign, kept_signs, occurs_at, signs, winner_at, winners, wins_at }

pub spec fn signs_of(read: [Token]) -> [Sign] {
  read.map(token => Sign {
    char: token.char,
    class: token.class,
    is_joined: token.is_joined,
    tags: token.tags,
  })
}

pub spec fn signs_of_each(patterns: [List<Token>]) -> [[Sign]] {
  patterns.map(pattern => signs_of(pattern))
}

pub spec fn found_of(hits: [Hit]) -> [Found] {
  hits.map(hit => Found {
    phrase: hit.phrase,
    start: hit.start,
    end: hit.end,
    line: hit.line,
    column: hit.column,
  })
}

pub proof fn has_one_winner(text: [Sign], start: Int, phrases: [[Sign]], index: Int) {
  claim if wins_at(text, start, phrases, index) { winner_at(text, start, phrases) == index }
}
