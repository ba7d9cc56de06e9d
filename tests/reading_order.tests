// Checks that cleaning doesn't change the order in which a well-formed line reads. The model of
// that order is written from UAX 9, and uses nothing of the package.

import invisibles { Policy }

import ./helpers { name_hidden, spell }

const lrm = '\u{200e}'
const rlm = '\u{200f}'
const singles = ['a', 'א', '!', lrm, rlm]

table Pair | opener: Char | closer: Char | parity: Int {
  lre      | '\u{202a}'   | '\u{202c}'   | 0
  rle      | '\u{202b}'   | '\u{202c}'   | 1
  rlo      | '\u{202e}'   | '\u{202c}'   | 1
  lri      | '\u{2066}'   | '\u{2069}'   | 0
  rli      | '\u{2067}'   | '\u{2069}'   | 1
}

fn is_letter(c: Char) -> Bool { c is 'a' | 'א' }

fn is_visible(c: Char) -> Bool { is_letter(c) or c == '!' }

// `depth` counts the isolates around it. A direction is the parity of a level, and a neutral
// character has none.
data Placed { char: Char, level: Int, depth: Int, direction: Int? }

// Rules X1 to X9, which drop the controls of embeddings, and leave those of isolates as neutrals.
fn place(line: Str, base: Int) -> List<Placed> {
  var placed = List<Placed>(), outer = List<Placed>()
  var here = Placed { char: ' ', level: base, depth: 0, direction: none }
  for char in line.chars {
    if char is '\u{202c}' | '\u{2069}' { here = outer.pop() else panic("it's well formed") }
    if char is not '\u{202a}'..='\u{202e}' {
      own: Int? = if char == 'a' or char == lrm {
        0
      } else if char == 'א' or char == rlm {
        1
      } else {
        none
      }

      placed.push(Placed { ..here, char, direction: here.direction else own })
    }

    pair = Pair.all.first_where(each_pair => each_pair.opener == char) else continue
    outer.push(here)
    here.level += if here.level % 2 == pair.parity { 2 } else { 1 }
    here.depth += if pair is :lri | :rli { 1 } else { 0 }
    here.direction = if pair is :rlo { 1 } else { none }
  }

  placed
}

// The direction that a neutral has on one side, by rules X10 and N1. `side` is nearest first.
fn direction_beside(neutral: Placed, side: [Placed], base: Int) -> Int {
  for other in side {
    if other.depth > neutral.depth { continue }
    if other.level != neutral.level { return max(other.level, neutral.level) % 2 }
    if other.direction is some(direction) { return direction }
  }

  max(base, neutral.level) % 2
}

// Rules N1, N2, I1 and I2.
fn resolved_level(placed: [Placed], at: Int, base: Int) -> Int {
  own = placed[at]
  before = own.direction else direction_beside(own, placed[..at].reversed(), base)
  after = own.direction else direction_beside(own, placed[at + 1..], base)
  if before == after and before != own.level % 2 { own.level + 1 } else { own.level }
}

// Says for each two visible characters whether the later one is drawn on the left. By rule L2, it
// is if the lowest level from one to the other is odd.
fn reading_order(line: Str, base: Int) -> List<Bool> {
  placed = place(line, base)
  levels = List.filled_by(placed.size, at => resolved_level(placed, at, base))
  var order = List<Bool>()
  for first in 0..placed.size {
    var lowest = levels[first]
    for last in first + 1..placed.size {
      lowest = min(lowest, levels[last])
      if is_visible(placed[first].char) and is_visible(placed[last].char) {
        order.push(lowest % 2 == 1)
      }
    }
  }

  order
}

// README.md names three kinds of thing that are removed even though they can reorder a line. One is
// a direction mark inside a word, with no control beside it.
fn has_direction_mark_in_word(chars: [Char]) -> Bool {
  first = chars.find_where(is_letter) else return false
  last = chars.find_last_where(is_letter) else return false
  chars[first..last].split_where(is_letter)
    .any(gap => gap.size > 0 and gap.all(c => c == lrm or c == rlm))
}

// Another is an empty isolate, along with the empty pairs around it.
fn without_empty_pairs(line: Str) -> Text {
  var rest: Text = line
  while Pair.all.first_where(each_pair => rest.contains(each_pair.empty())) is some(pair) {
    rest = rest.replace(pair.empty(), "")
  }

  rest
}

fn Pair.empty(self) -> Text { "{@opener}{@closer}" }

// The third is the end of a run of more than four openers, or more than four alternating direction
// marks.
fn has_long_run(chars: [Char]) -> Bool {
  chars.split_where(is_visible)
      .any(gap => gap.count(c => Pair.all.any(pair => pair.opener == c)) > 4)
    or chars.split_where(c => c != lrm and c != rlm).any(marks => marks.chunks_by(c => c).size > 4)
}

// A line that has an empty isolate has to read as it would without its empty pairs.
fn is_reordered(line: Str) -> Bool {
  filled = without_empty_pairs(line)
  if has_direction_mark_in_word(filled.char_list()) or has_long_run(filled.char_list()) {
    return false
  }

  expected = if filled.count("\u{2069}") < line.count("\u{2069}") { filled[..] } else { line }
  cleaned = invisibles.clean(line, Policy.lenient()).text
  [0, 1].any(base => reading_order(cleaned, base) != reading_order(expected, base))
}

// Returns every well-formed line of this many characters, where a pair of controls counts as one.
fn all_lines(size: Int) -> List<Text> {
  if size == 0 { return [""] }
  var lines = all_lines(size - 1).flat_map(rest => singles.map(c => "{c}{rest}"))
  for inner_size in 0..size {
    rests = all_lines(size - 1 - inner_size)
    for inner in all_lines(inner_size) {
      for pair in Pair.all {
        lines.append(rests.map(rest => "{pair.opener}{inner}{pair.closer}{rest}"))
      }
    }
  }

  lines
}

test "the model of reading order" {
  expect reading_order("aא!", 0) == [false, false, false]
  expect reading_order("aא!", 1) == [true, true, true]
  expect reading_order(spell("aא!<RLM>"), 0) == [false, false, true]
  expect reading_order(spell("aא!<RLI><RLM><PDI>"), 0) == [false, false, false]
  expect reading_order(spell("<RLO>aa<PDF>"), 0) == [true]
}

test "under a lenient policy, every short well-formed line reads as it did" {
  expect all_lines(each(1..=4)).filter(line => is_reordered(line)).map(line => name_hidden(line))
    == []
}

type Step = single(u8) | open(Pair) | close

test "under a lenient policy, a longer one does too" (steps: List<Step>) {
  var line = "", open = List<Pair>()
  for step in steps.first_items(30) {
    match step {
      :single(pick) => line.push_char(singles[Int(pick) % singles.size])
      :open(pair) => {
        line.push_char(pair.opener)
        open.push(pair)
      }
      :close => if open.pop() is some(pair) { line.push_char(pair.closer) }
    }
  }

  for pair in reverse open { line.push_char(pair.closer) }
  expect not is_reordered(line)
}
