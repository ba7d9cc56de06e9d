// Why following a text through the trie meets every phrase that the text starts with.

import ../tokens { Token }
import ../trie { Edge, Trie }
import ./occurrences { Sign, occurs_at }
import ./searching { signs_of, signs_of_each }

// Whether `phrase` is shorter than `other`, or as long and listed no later.
pub spec fn leads(patterns: [List<Token>], phrase: Int, other: Int) -> Bool {
  0 <= phrase < patterns.size
    and 0 <= other < patterns.size
    and (patterns[phrase].size < patterns[other].size
      or (patterns[phrase].size == patterns[other].size and phrase <= other))
}

pub spec fn leader_of(trie: Trie, patterns: [List<Token>], prefix: [Token]) -> Size? {
  decreases prefix.size

  token = prefix.last() else return trie.root
  size = try Size.of(prefix.size - 1)
  leader = try leader_of(trie, patterns, prefix[..prefix.size - 1])
  if leader < patterns.size and patterns[leader].get(size) == token { return leader }
  trie.forks.get(Edge { leader, size, token })
}

// Whether each fork goes to a phrase that starts with its prefix and its token.
pub spec fn are_forks_of(trie: Trie, patterns: [List<Token>]) -> Bool {
  trie.root < patterns.size and every edge, next in trie.forks {
    edge.leader < patterns.size
      and next < patterns.size
      and edge.size <= patterns[edge.leader].size
      and edge.size < patterns[next].size
      and patterns[next][..edge.size] == patterns[edge.leader][..edge.size]
      and patterns[next][edge.size] == edge.token
  }
}

// Whether following a phrase ends at that phrase, or at an earlier copy of it.
pub spec fn is_reached(trie: Trie, patterns: [List<Token>], phrase: Int) -> Bool {
  0 <= phrase < patterns.size
    and leader_of(trie, patterns, patterns[phrase]) is some(leader)
    and leads(patterns, leader, phrase)
}

pub spec fn is_trie_of(trie: Trie, patterns: [List<Token>]) -> Bool {
  are_forks_of(trie, patterns)
    and every phrase in 0..patterns.size { is_reached(trie, patterns, phrase) }
}

pub spec fn extends(later: Trie, earlier: Trie) -> Bool {
  later.root == earlier.root and every edge, next in earlier.forks { later.forks.get(edge) == next }
}

pub proof fn keeps_leader(earlier: Trie, later: Trie, patterns: [List<Token>], prefix: [Token]) {
  require extends(later, earlier)
  decreases prefix.size
  claim if leader_of(earlier, patterns, prefix) is some(leader) {
    leader_of(later, patterns, prefix) == leader
  }

  if prefix.size > 0 {
    keeps_leader(earlier, later, patterns, prefix[..prefix.size - 1])
  }
}

pub proof fn starts_its_leader(trie: Trie, patterns: [List<Token>], prefix: [Token]) {
  require are_forks_of(trie, patterns)
  decreases prefix.size
  claim if leader_of(trie, patterns, prefix) is some(leader) {
    leader < patterns.size
      and prefix.size <= patterns[leader].size
      and patterns[leader][..prefix.size] == prefix
  }

  if prefix.size > 0 { starts_its_leader(trie, patterns, prefix[..prefix.size - 1]) }
}

proof fn passes_each_prefix(trie: Trie, patterns: [List<Token>], whole: [Token], size: Int) {
  require 0 <= size <= whole.size, leader_of(trie, patterns, whole) is not none
  decreases whole.size
  claim leader_of(trie, patterns, whole[..size]) is not none

  if size < whole.size {
    passes_each_prefix(trie, patterns, whole[..whole.size - 1], size)
  }
}

// What the leader of `size` tokens of the text says of a phrase that occurs there.
proof fn meets_occurrence(
  trie: Trie,
  patterns: [List<Token>],
  text: [Token],
  start: Int,
  size: Int,
  phrase: Int,
) {
  require is_trie_of(trie, patterns), 0 <= phrase < patterns.size
  require 0 <= start, 0 <= size, start + size <= text.size

  claim if occurs_at(signs_of(text), start, signs_of(patterns[phrase]))
      and size <= patterns[phrase].size {
    leader_of(trie, patterns, text[start..start + size]) is some(leader)
      and (size < patterns[phrase].size
        or (leader <= phrase and patterns[leader] == patterns[phrase]))
  }

  if occurs_at(signs_of(text), start, signs_of(patterns[phrase]))
      and size <= patterns[phrase].size {
    passes_each_prefix(trie, patterns, patterns[phrase], size)
    starts_its_leader(trie, patterns, patterns[phrase])
  }
}

// Whether `best` occurs at `start`, and beats each phrase of up to `size` signs that does.
pub spec fn wins_within(
  text: [Sign],
  start: Int,
  phrases: [[Sign]],
  best: Size?,
  size: Int,
) -> Bool {
  held = best
    else return every phrase in phrases { phrase.size > size or not occurs_at(text, start, phrase) }
  held < phrases.size
    and phrases[held].size <= size
    and occurs_at(text, start, phrases[held])
    and every other in 0..phrases.size {
      not (occurs_at(text, start, phrases[other]) and phrases[other].size <= size)
        or phrases[other].size < phrases[held].size
        or (phrases[other].size == phrases[held].size and held <= other)
    }
}

// What the leader of `text[start..end]` says of the winner.
pub proof fn meets_all(
  trie: Trie,
  patterns: [List<Token>],
  text: [Token],
  start: Int,
  end: Int,
  best: Size?,
) {
  spec seen = signs_of(text)
  spec phrases = signs_of_each(patterns)
  spec size = end - start

  require is_trie_of(trie, patterns), 0 <= start < end <= text.size
  require wins_within(seen, start, phrases, best, size - 1)

  claim if leader_of(trie, patterns, text[start..end]) is some(leader) {
    leader < patterns.size
      and if patterns[leader].size == size and occurs_at(seen, start, signs_of(text[start..end])) {
        wins_within(seen, start, phrases, leader, size)
      } else {
        wins_within(seen, start, phrases, best, size)
      }
  } else {
    wins_within(seen, start, phrases, best, text.size - start)
  }

  starts_its_leader(trie, patterns, text[start..end])
  prove every phrase in 0..patterns.size {
    if occurs_at(seen, start, phrases[phrase]) and size <= phrases[phrase].size {
      leader_of(trie, patterns, text[start..end]) is some(leader)
        and (size < phrases[phrase].size
          or (leader <= phrase and patterns[leader] == patterns[phrase]))
    }
  } by {
    meets_occurrence(trie, patterns, text, start, size, phrase)
  }
}
