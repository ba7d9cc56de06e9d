// Pairs each direction control with its closer, as Unicode's bidirectional algorithm does (UAX 9).

import ./class { Item }
import ./decision { Reason }
import ./proofs/pass { closers_of }
import ./proofs/terms { awaited_after }

// An override is a kind of embedding, since the same character closes both.
pub table Kind | closer: Char {
  embedding    | '\u{202c}'
  isolate      | '\u{2069}'
}

pub type Control = opens(Kind) | closes(Kind)

pub table control(c: Char) -> Control? {
  '\u{202a}' or '\u{202b}' or '\u{202d}' or '\u{202e}' => :opens(:embedding)
  '\u{202c}'              => :closes(:embedding)
  '\u{2066}'..='\u{2068}' => :opens(:isolate)
  '\u{2069}'              => :closes(:isolate)
  else                    => none
}

pub fn is_opener(c: Char) -> Bool { control(c) is some(:opens(_)) }

pub fn is_override(c: Char) -> Bool { c is '\u{202d}' | '\u{202e}' }

// An opener that was removed still has a scope, so that its closer doesn't end some other one.
pub data Scope { kind: Kind, is_kept: Bool }

// The scopes that are open, innermost last. The count saves searching them at each stray closer.
pub type Scopes { pub readonly open: List<Scope>, isolates: Size }
  claim @isolates == @open.count(scope => scope.kind is :isolate)

pub fn Scopes.new() -> Scopes { Scopes { open: [], isolates: 0 } }

pub fn Scopes.push(edit self, scope: Scope) {
  @open.push(scope)
  if scope.kind is :isolate { @isolates += 1 }
}

pub fn Scopes.pop(edit self) -> Scope {
  require @open.size > 0

  scope = @open.remove(@open.size - 1)
  if scope.kind is :isolate { @isolates -= 1 }
  scope
}

// Whether the innermost scope has to be closed before `next`, for lack of a closer of its own. A
// line break ends every scope, and an isolate's closer ends the embeddings inside that isolate.
pub fn Scopes.is_cut_off_by(self, next: Item) -> Bool {
  innermost = @open.last() else return false
  next.class is :line_break
    or (next.char == Kind.isolate.closer and innermost.kind is :embedding and @isolates > 0)
}

// Judges a closer, and ends its scope if it has one.
pub fn Scopes.close(edit self, kind: Kind) -> Reason {
  if @open.last()?.kind != kind { return :closes_nothing }
  if @pop().is_kept { :ends_direction } else { :opener_removed }
}

// Opens and ends the scopes that `item` does, without judging it.
pub fn Scopes.skip(edit self, item: Item) {
  proved require item.class.is_hidden or control(item.char) is none
  claim closers_of(@open) == awaited_after(closers_of(old @open), item)
  claim terminates

  while @is_cut_off_by(item) {
    invariant awaited_after(closers_of(@open), item) == awaited_after(closers_of(old @open), item)
    decreases @open.size

    proof pass.follows_nesting(@open, item)
    _ = @pop()
  }

  proof pass.follows_nesting(@open, item)
  match control(item.char) {
    some(:opens(kind)) => @push(Scope { kind, is_kept: false })
    some(:closes(kind)) => _ = @close(kind)
    none => {}
  }
}
