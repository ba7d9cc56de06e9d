// Compares the cleaner with a slow model of the rules for direction marks and controls. The model
// is written from README.md and NOTES.md, for the default policy and one right-to-left line.

import invisibles

import ./generated { all_texts }
import ./helpers { spell }

const pdf = '\u{202c}'
const pdi = '\u{2069}'
const rle = '\u{202b}'
const rli = '\u{2067}'
const rlo = '\u{202e}'

fn is_direction_mark(c: Char) -> Bool { c is '\u{200e}' | '\u{200f}' }

fn is_visible(c: Char) -> Bool { c is 'א' | '!' }

// Returns where each opener's scope ends, by the opener's position.
fn scope_ends(line: [Char]) -> Map<Int, Int> {
  var ends = Map<Int, Int>(), open = List<Int>()
  for at, c in line {
    if [rle, rli, rlo].has(c) {
      open.push(at)
      ends[at] = line.size
    } else if c == pdf and open.last() is some(start) and line[start] != rli {
      ends[start] = at
      _ = open.pop()
    } else if c == pdi and open.find_last_where(opener => line[opener] == rli) is some(depth) {
      for opener in open.split_off(depth) { ends[opener] = at }
    }
  }

  ends
}

fn model(line: [Char]) -> Text {
  var wanted = scope_ends(line)
  wanted.retain(
    (start, end) => line[start] != rlo
      and line[start..end].any(c => is_visible(c) or is_direction_mark(c))
  )

  var kept = List<Char>(), due = List<(Int, Char)>()
  for at in 0..=line.size {
    for (end, closer) in reverse due {
      if end == at { kept.push(closer) }
    }

    c = line.get(at) else break
    gap = copy kept[(kept.find_last_where(is_visible) else 0)..]
    if wanted.get(at) is some(end) and gap.count(other => other == rle or other == rli) < 4 {
      kept.push(c)
      due.push((end, if c == rli { pdi } else { pdf }))
    } else if is_direction_mark(c) {
      marks = gap.size - 1 - (gap.find_last_where(other => not is_direction_mark(other)) else 0)
      next = at + (line[at..].find_where(is_visible) else (line.size - at))
      splits_word = gap[0] == 'א'
        and line.get(next) == 'א'
        and gap[1..].all(is_direction_mark)
        and not wanted.any((start, _) => at < start < next)

      if marks < 4 and kept.last() != c and not splits_word { kept.push(c) }
    } else if is_visible(c) {
      kept.push(c)
    }
  }

  Text.from_chars(kept)
}

fn check(rest: Str) {
  line = "א{rest}"
  expect invisibles.clean(line).text == model(line.char_list())
}

test "every short line is cleaned as the model says" {
  for rest in all_texts(spell("א<LRM><RLE><RLO><PDF><RLI><PDI>"), 6) { check(rest) }
}

// Some are runs already, so that the limits are often reached.
const pieces: List<Text> = [
  "א", "!", "<LRM>", "<LRM><RLM>", "<RLM><LRM><RLM>", "<RLE>", "<RLI>", "<RLO>", "<RLI><RLE><RLE>",
  "<PDF>", "<PDI>",
]

test "a longer one is too" (picks: List<u8>) {
  check(spell(picks.map(pick => pieces[Int(pick) % pieces.size]).join("")))
}
