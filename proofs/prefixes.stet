// Why following a text through the trie meets every phrase that the text starts with.

import ../tokens { Token }
import ../trie { Edge, Trie }
import ./occurrences { Sign, occurs_at }
import ./searching { signs_of, signs_of_each }

// Whether `phrase` is shorter than `other`, or as long and listed no later.
pub spec fn leads(phrases: [List<Token>], phrase: Int, other: Int) -> Bool {
  0 <= phrase < phrases.size
    and 0 <= other < phrases.size
    and (phrases[phrase].size < phrases[other].size
      or (phrases[phrase].size == phrases[other].size and phrase <= other))
}

pub spec fn leader_of(trie: Trie, phrases: [List<Token>], prefix: [Token]) -> Size? {
  decreases prefix.size

  token = prefix.last() else return trie.root
  size = try Size.of(prefix.size - 1)
  leader = try leader_of(trie, phrases, prefix[..prefix.size - 1])
  if leader < phrases.size and phrases[leader].get(size) == token { return leader }
  trie.forks.get(Edge { leader, size, token })
}

// Whether each fork goes to a phrase that starts with its prefix and its token.
pub spec fn are_forks_of(trie: Trie, phrases: [List<Token>]) -> Bool {
  trie.root < phrases.size and every edge, next in trie.forks {
    edge.leader < phrases.size
      and next < phrases.size
      and edge.size <= phrases[edge.leader].size
      and edge.size < phrases[next].size
      and phrases[next][..edge.size] == phrases[edge.leader][..edge.size]
      and phrases[next][edge.size] == edge.token
  }
}

// Whether following a phrase ends at that phrase, or at an earlier copy of it.
pub spec fn is_reached(trie: Trie, phrases: [List<Token>], phrase: Int) -> Bool {
  0 <= phrase < phrases.size
    and leader_of(trie, phrases, phrases[phrase]) is some(leader)
    and leads(phrases, leader, phrase)
}

pub spec fn is_trie_of(trie: Trie, phrases: [List<Token>]) -> Bool {
  are_forks_of(trie, phrases)
    and every phrase in 0..phrases.size { is_reached(trie, phrases, phrase) }
}

pub spec fn extends(later: Trie, earlier: Trie) -> Bool {
  later.root == earlier.root and every edge, next in earlier.forks { later.forks.get(edge) == next }
}

pub proof fn keeps_leader(earlier: Trie, later: Trie, phrases: [List<Token>], prefix: [Token]) {
  require extends(later, earlier)
  decreases prefix.size
  claim if leader_of(earlier, phrases, prefix) is some(leader) {
    leader_of(later, phrases, prefix) == leader
  }

  if prefix.size > 0 {
    keeps_leader(earlier, later, phrases, prefix[..prefix.size - 1])
  }
}

pub proof fn starts_its_leader(trie: Trie, phrases: [List<Token>], prefix: [Token]) {
  require are_forks_of(trie, phrases)
  decreases prefix.size
  claim if leader_of(trie, phrases, prefix) is some(leader) {
    leader < phrases.size
      and prefix.size <= phrases[leader].size
      and phrases[leader][..prefix.size] == prefix
  }

  if prefix.size > 0 { starts_its_leader(trie, phrases, prefix[..prefix.size - 1]) }
}

proof fn passes_each_prefix(trie: Trie, phrases: [List<Token>], whole: [Token], size: Int) {
  require 0 <= size <= whole.size, leader_of(trie, phrases, whole) is not none
  decreases whole.size
  claim leader_of(trie, phrases, whole[..size]) is not none

  if size < whole.size {
    passes_each_prefix(trie, phrases, whole[..whole.size - 1], size)
  }
}

// What the leader of `size` tokens of the text says of a phrase that occurs there.
proof fn meets_occurrence(
  trie: Trie,
  phrases: [List<Token>],
  text: [Token],
  start: Int,
  size: Int,
  phrase: Int,
) {
  require is_trie_of(trie, phrases), 0 <= phrase < phrases.size
  require 0 <= start, 0 <= size, start + size <= text.size

  claim if occurs_at(signs_of(text), start, signs_of(phrases[phrase]))
      and size <= phrases[phrase].size {
    leader_of(trie, phrases, text[start..start + size]) is some(leader)
      and (size < phrases[phrase].size or (leader <= phrase and phrases[leader] == phrases[phrase]))
  }

  if occurs_at(signs_of(text), start, signs_of(phrases[phrase])) and size <= phrases[phrase].size {
    passes_each_prefix(trie, phrases, phrases[phrase], size)
    starts_its_leader(trie, phrases, phrases[phrase])
  }
}

// Whether `best` occurs at `start`, and beats each phrase of up to `size` signs that does.
pub spec fn wins_within(
  text: [Sign],
  start: Int,
  phrases: [[Sign]],
  best: Size?,
  size: Int,
) -> Bool {
  held = best
    else return every phrase in phrases { phrase.size > size or not occurs_at(text, start, phrase) }
  held < phrases.size
    and phrases[held].size <= size
    and occurs_at(text, start, phrases[held])
    and every other in 0..phrases.size {
      not (occurs_at(text, start, phrases[other]) and phrases[other].size <= size)
        or phrases[other].size < phrases[held].size
        or (phrases[other].size == phrases[held].size and held <= other)
    }
}

// What the leader of `text[start..end]` says of the winner.
pub proof fn meets_all(
  trie: Trie,
  phrases: [List<Token>],
  text: [Token],
  start: Int,
  end: Int,
  best: Size?,
) {
  spec seen = signs_of(text)
  spec wanted = signs_of_each(phrases)
  spec size = end - start

  require is_trie_of(trie, phrases), 0 <= start < end <= text.size
  require wins_within(seen, start, wanted, best, size - 1)

  claim if leader_of(trie, phrases, text[start..end]) is some(leader) {
    leader < phrases.size
      and if phrases[leader].size == size and occurs_at(seen, start, signs_of(text[start..end])) {
        wins_within(seen, start, wanted, leader, size)
      } else {
        wins_within(seen, start, wanted, best, size)
      }
  } else {
    wins_within(seen, start, wanted, best, text.size - start)
  }

  starts_its_leader(trie, phrases, text[start..end])
  prove every phrase in 0..phrases.size {
    if occurs_at(seen, start, wanted[phrase]) and size <= wanted[phrase].size {
      leader_of(trie, phrases, text[start..end]) is some(leader)
        and (size < wanted[phrase].size
          or (leader <= phrase and phrases[leader] == phrases[phrase]))
    }
  } by {
    meets_occurrence(trie, phrases, text, start, size, phrase)
  }
}
