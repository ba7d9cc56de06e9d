// Pairs each direction control with its closer, as Unicode's bidirectional algorithm does (UAX 9).

import ./class { Item }
import ./proofs/nesting { closers_for, lasting, role_of }
import ./proofs/terms { awaited_after }

// An override is a kind of embedding, since the same character closes both.
pub table Kind | closer: Char {
  embedding    | '\u{202c}'
  isolate      | '\u{2069}'
}

pub type Control = opens(Kind) | closes(Kind)

pub table control(c: Char) -> Control? {
  '\u{202a}' or '\u{202b}' or '\u{202d}' or '\u{202e}' => :opens(:embedding)
  '\u{202c}'              => :closes(:embedding)
  '\u{2066}'..='\u{2068}' => :opens(:isolate)
  '\u{2069}'              => :closes(:isolate)
  else                    => none
}

pub fn is_opener(c: Char) -> Bool { control(c) is some(:opens(_)) }

pub fn is_override(c: Char) -> Bool { c is '\u{202d}' | '\u{202e}' }

// What a character does to the scopes. A stray closer has none to close.
pub type Role = opener | closer | stray_closer | other

// `left_open` is the scopes that end just before the character without a closer of their own,
// innermost first.
pub data Step { left_open: List<Kind>, role: Role }

// The scopes that are open, innermost last. The count saves searching them at each stray closer.
pub type Scopes { pub readonly open: List<Kind>, isolates: Size }
  claim @isolates == @open.count(kind => kind is :isolate)

pub fn Scopes.new() -> Scopes { Scopes { open: [], isolates: 0 } }

// Opens and ends the scopes that the text's next character does. At the end of a text, pass it a
// line break. It's inline because it runs for every character, and seldom has anything to do.
pub inline fn Scopes.read(edit self, item: Item) -> Step {
  spec before = old @open
  spec count = lasting(before, item)

  proved require item.class.is_hidden or control(item.char) is none

  claim closers_for(@open) == awaited_after(closers_for(before), item)
  claim result.left_open == before[count..].reversed()
  claim result.role == role_of(before[..count], item.char)
  claim @open == nesting.open_after(before[..count], item.char)
  claim terminates

  proof nesting.follows_uax_9(@open, item)
  if control(item.char) is none and item.class is not :line_break {
    return Step { left_open: [], role: :other }
  }

  var left_open = List<Kind>()
  while @ends_before(item) {
    invariant @open.size <= before.size and @open == before[..@open.size]
    invariant lasting(@open, item) == count and left_open == before[@open.size..].reversed()
    decreases @open.size

    left_open.push(@pop())
  }

  role: Role = match control(item.char) {
    some(:opens(kind)) => {
      @push(kind)
      :opener
    }
    some(:closes(kind)) if @open.last() == kind => {
      _ = @pop()
      :closer
    }
    some(:closes(_)) => :stray_closer
    none => :other
  }

  Step { left_open, role }
}

// Whether the innermost scope ends before `next`, for lack of a closer of its own. A line break
// ends every scope, and an isolate's closer ends the embeddings inside that isolate.
fn Scopes.ends_before(self, next: Item) -> Bool {
  innermost = @open.last() else return false
  next.class is :line_break
    or (next.char == Kind.isolate.closer and innermost is :embedding and @isolates > 0)
}

fn Scopes.push(edit self, kind: Kind) {
  @open.push(kind)
  if kind is :isolate { @isolates += 1 }
}

fn Scopes.pop(edit self) -> Kind {
  require @open.size > 0

  kind = @open.remove(@open.size - 1)
  if kind is :isolate { @isolates -= 1 }
  kind
}
