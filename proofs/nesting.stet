// What `Scopes.read` does, why that's what UAX 9 says, and how the pass's scopes follow it.

import ../class { Item }
import ../scopes { Kind, Role }
import ./pass { Scope }
import ./terms { awaited_after }

pub spec fn closers_for(open: [Kind]) -> [Char] {
  claim result.size == open.size
  claim result.has(Kind.isolate.closer) == (open.count(kind => kind is :isolate) > 0)

  innermost = open.last() else return []
  closers_for(open[..open.size - 1]) + [innermost.closer]
}

// How many of the open scopes last until `next`.
pub spec fn lasting(open: [Kind], next: Item) -> Int {
  claim 0 <= result <= open.size

  innermost = open.last() else return 0
  ends_isolate = next.char == Kind.isolate.closer and open.count(kind => kind is :isolate) > 0
  if next.class is :line_break or (ends_isolate and innermost is :embedding) {
    lasting(open[..open.size - 1], next)
  } else {
    open.size
  }
}

pub spec fn role_of(open: [Kind], c: Char) -> Role {
  match scopes.control(c) {
    some(:opens(_)) => :opener
    some(:closes(kind)) => if open.last() == kind { :closer } else { :stray_closer }
    none => :other
  }
}

pub spec fn open_after(open: [Kind], c: Char) -> [Kind] {
  match scopes.control(c) {
    some(:opens(kind)) => open + [kind]
    some(:closes(kind)) if open.last() == kind => open[..open.size - 1]
    else => open
  }
}

pub proof fn follows_uax_9(open: [Kind], item: Item) {
  require item.class.is_hidden or scopes.control(item.char) is none
  decreases open.size
  claim closers_for(open_after(open[..lasting(open, item)], item.char))
    == awaited_after(closers_for(open), item)

  if lasting(open, item) < open.size { follows_uax_9(open[..open.size - 1], item) }
}

// The first of `kinds`, each with whether its opener was kept.
pub spec fn paired(kinds: [Kind], kept: [Bool]) -> [Scope] {
  decreases kept.size
  claim result.size == kept.size
  claim every at, scope in result {
    scope.is_kept == kept[at] and (at >= kinds.size or scope.kind == kinds[at])
  }

  is_kept = kept.last() else return []
  kind = kinds.get(kept.size - 1) else Kind.embedding
  paired(kinds, kept[..kept.size - 1]) + [Scope { kind, is_kept }]
}

// The pass goes on ending scopes until just those that last are left.
pub proof fn ends_the_same_scopes(kinds: [Kind], kept: [Bool], next: Item) {
  require lasting(kinds, next) <= kept.size <= kinds.size
  decreases kinds.size
  claim pass.ends_before(paired(kinds, kept), next) == (lasting(kinds, next) < kept.size)

  if kept.size < kinds.size { ends_the_same_scopes(kinds[..kinds.size - 1], kept, next) }
}
