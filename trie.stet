// A tree of the phrases' prefixes, so that a search follows all the phrases at once.
//
// A prefix is known by its size and its leader, which is the shortest phrase that starts with it,
// or the first of those in a tie. So a prefix is a whole phrase just if its leader ends there, and
// the tree only has to store the places where a phrase parts from a leader.

import ./proofs/prefixes { are_forks_of, is_reached, is_trie_of, leader_of, leads }
import ./tokens { Token }

// A prefix, and a token that comes after it.
pub data Edge { leader: Size, size: Size, token: Token }

// `root` leads the empty prefix. `forks` has the new leader for each edge that leaves the old one.
pub data Trie { root: Size, forks: Map<Edge, Size> }

pub fn Trie.new(phrases: [List<Token>]) -> Trie {
  require phrases.size > 0
  claim is_trie_of(result, phrases)

  order = shortest_first(phrases)
  var trie = Trie { root: order[0], forks: Map() }
  for at, phrase in order {
    // No leader comes later in the order than the phrase that was added last.
    invariant every _, leader in trie.forks { at > 0 and leads(phrases, leader, order[at - 1]) }
    invariant every added in order[..at] { is_reached(trie, phrases, added) }

    trie.add(phrases, phrase)
  }

  trie
}

fn shortest_first(phrases: [List<Token>]) -> List<Size> {
  claim result.size == phrases.size
  claim every phrase in result { phrase < phrases.size }
  claim every phrase in 0..phrases.size { result.has(phrase) }
  claim every later in 0..result.size {
    every earlier in 0..=later { leads(phrases, result[earlier], result[later]) }
  }

  var order = List.filled_by(phrases.size, phrase => Size(phrase))
  order.sort_by_int(phrase => phrases[phrase].size)  // Ties keep their order.
  order
}

// The phrase only becomes the leader of the prefixes that had none, so it has to come in its turn.
fn Trie.add(edit self, phrases: [List<Token>], phrase: Size) {
  proved require are_forks_of(self, phrases), leads(phrases, @root, phrase)
  proved require every _, leader in @forks { leads(phrases, leader, phrase) }

  claim @root == old @root and are_forks_of(self, phrases)
  claim every _, leader in @forks { leads(phrases, leader, phrase) }
  claim is_reached(self, phrases, phrase)
  claim every other in 0..phrases.size {
    if is_reached(old self, phrases, other) { is_reached(self, phrases, other) }
  } by {
    prefixes.keeps_leader(old self, self, phrases, phrases[other])
  }

  var leader = @root
  for size, token in phrases[phrase] {
    invariant prefixes.extends(self, old self) and are_forks_of(self, phrases)
    invariant every _, other in @forks { leads(phrases, other, phrase) }
    invariant leads(phrases, leader, phrase)
    invariant leader_of(self, phrases, phrases[phrase][..size]) == leader

    spec before = self
    proof prefixes.starts_its_leader(self, phrases, phrases[phrase][..size])
    if phrases[leader].get(size) != token {
      leader = @forks.get_or_insert(Edge { leader, size, token }, phrase)
    }

    proof prefixes.keeps_leader(before, self, phrases, phrases[phrase][..size])
  }
}

// Returns a prefix's leader once `token` is added to it, or none if no phrase goes on that way.
pub fn Trie.next(self, phrases: [List<Token>], leader: Size, size: Size, token: Token) -> Size? {
  require leader < phrases.size

  if phrases[leader].get(size) == token { return leader }
  @forks.get(Edge { leader, size, token })
}
