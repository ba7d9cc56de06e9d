// A tree of the phrases' prefixes, so that a search follows all the phrases at once.
//
// A prefix is known by its size and its leader, which is the shortest phrase that starts with it,
// or the first of those in a tie. So a prefix is a whole phrase just if its leader ends there, and
// the tree only has to store the places where a phrase parts from a leader.

import ./proofs/prefixes { are_forks_of, is_reached, is_trie_of, leader_of, leads }
import ./tokens { Token }

// A prefix, and a token that comes after it.
pub data Edge { leader: Size, size: Size, token: Token }

// `root` leads the empty prefix. `forks` has the new leader for each edge that leaves the old one.
pub data Trie { root: Size, forks: Map<Edge, Size> }

pub fn Trie.new(patterns: [List<Token>]) -> Trie {
  require patterns.size > 0
  claim is_trie_of(result, patterns)

  order = shortest_first(patterns)
  var trie = Trie { root: order[0], forks: Map() }
  for at, phrase in order {
    // No leader comes later in the order than the phrase that was added last.
    invariant every _, leader in trie.forks { at > 0 and leads(patterns, leader, order[at - 1]) }
    invariant every added in order[..at] { is_reached(trie, patterns, added) }

    trie.add(patterns, phrase)
  }

  trie
}

fn shortest_first(patterns: [List<Token>]) -> List<Size> {
  claim result.size == patterns.size
  claim every phrase in result { phrase < patterns.size }
  claim every phrase in 0..patterns.size { result.has(phrase) }
  claim every later in 0..result.size {
    every earlier in 0..=later { leads(patterns, result[earlier], result[later]) }
  }

  var phrases = List.filled_by(patterns.size, phrase => Size(phrase))
  phrases.sort_by_int(phrase => patterns[phrase].size)  // Ties keep their order.
  phrases
}

// The phrase only becomes the leader of the prefixes that had none, so it has to come in its turn.
fn Trie.add(edit self, patterns: [List<Token>], phrase: Size) {
  proved require are_forks_of(self, patterns), leads(patterns, @root, phrase)
  proved require every _, leader in @forks { leads(patterns, leader, phrase) }

  claim @root == old @root and are_forks_of(self, patterns)
  claim every _, leader in @forks { leads(patterns, leader, phrase) }
  claim is_reached(self, patterns, phrase)
  claim every other in 0..patterns.size {
    if is_reached(old self, patterns, other) { is_reached(self, patterns, other) }
  } by {
    prefixes.keeps_leader(old self, self, patterns, patterns[other])
  }

  var leader = @root
  for size, token in patterns[phrase] {
    invariant prefixes.extends(self, old self) and are_forks_of(self, patterns)
    invariant every _, other in @forks { leads(patterns, other, phrase) }
    invariant leads(patterns, leader, phrase)
    invariant leader_of(self, patterns, patterns[phrase][..size]) == leader

    spec before = self
    proof prefixes.starts_its_leader(self, patterns, patterns[phrase][..size])
    if patterns[leader].get(size) != token {
      leader = @forks.get_or_insert(Edge { leader, size, token }, phrase)
    }

    proof prefixes.keeps_leader(before, self, patterns, patterns[phrase][..size])
  }
}

// Returns a prefix's leader once `token` is added to it, or none if no phrase goes on that way.
pub fn Trie.next(self, patterns: [List<Token>], leader: Size, size: Size, token: Token) -> Size? {
  require leader < patterns.size

  if patterns[leader].get(size) == token { return leader }
  @forks.get(Edge { leader, size, token })
}
