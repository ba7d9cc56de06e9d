// Compares search and replace with a slow model.

import invisibles { Classes, Match, Policy }

import ./generated { Change, Piece, all_texts, classes_with, text_of }
import ./helpers { spell }
import ./model { Model, Seen, closer_of, splits_flag }

fn Model.matches_at(self, text: [Seen], at: Size, phrase: [Seen]) -> Bool {
  if phrase.is_empty() or (at > 0 and text[at - 1].joins_next) { return false }
  if splits_flag(text, at) or splits_flag(text, at + phrase.size) { return false }
  for index, wanted in phrase {
    got = text.get(at + index) else return false
    if (got.char, got.joins_next, got.tags) != (wanted.char, wanted.joins_next, wanted.tags) {
      return false
    }
  }

  next = text.get(at + phrase.size) else return true
  not @extends_previous(next.char)
}

fn Model.line_and_column(self, text: [Seen], at: Size) -> (Size, Size) {
  // A CR that's before an LF ends no line, and takes up a column.
  chars = Text.from_chars(text.map(seen => seen.char)).replace("\r\n", "?\n").char_list()
  lines = chars[..at].split_where(c => @classes.of(c) is :line_break)
  (lines.size, lines[lines.size - 1].size + 1)
}

fn Model.search(self, text: Str, phrases: [Str]) -> List<Match> {
  seen = @see(text)
  var candidates = List<(Size, Int, Size)>()
  for phrase, spelled in phrases {
    wanted = @see(spelled)
    for at in 0..seen.size {
      if @matches_at(seen, at, wanted) { candidates.push((at, -wanted.size, phrase)) }
    }
  }

  var matches = List<Match>()
  for (at, minus_size, phrase) in candidates.sorted() {
    if matches.any(other => other.end > seen[at].start) { continue }
    (line, column) = @line_and_column(seen, at)
    matches.push(Match {
      phrase,
      start: seen[at].start,
      end: seen[at - minus_size - 1].end,
      line,
      column,
    })
  }

  matches
}

// Returns each direction control of a cleaned text in order, between its offset and its partner's.
fn controls(cleaned: Str) -> List<(Int, Char, Int)> {
  var found = List<(Int, Char, Int)>(), open = List<(Int, Char)>(), offset = 0
  for c in cleaned.chars {
    if closer_of(c) is not none { open.push((offset, c)) }
    if c is '\u{202c}' | '\u{2069}' {
      (start, opener) = open.remove(open.size - 1)
      found.extend([(start, opener, offset), (offset, c, start)])
    }

    offset += c.utf8_size()
  }

  found.sorted()
}

fn Model.replace(self, text: Str, phrases: [Str], replacement: Str) -> Text {
  cleaned = @clean(text)
  var spliced = "", copied = 0
  for found in @search(cleaned, phrases) {
    spliced += cleaned[copied..found.start] + @balance(replacement)
    for (offset, c, partner) in controls(cleaned) {
      if found.start <= offset < found.end and not (found.start <= partner < found.end) {
        spliced.push_char(c)
      }
    }

    copied = found.end
  }

  @clean(spliced + cleaned[copied..])
}

fn Model.check(self, text: Str, phrases: [Str], replacement: Str) {
  matches = @search(text, phrases)
  expect invisibles.search(text, phrases, @policy, @classes) == matches
  expect invisibles.replace(text, phrases, replacement, @policy, @classes)
    == invisibles.Replaced { text: @replace(text, phrases, replacement), matches }
}

// A phrase is cut from the text, so that it often matches. It may be stripped of what's hidden.
data Excerpt { start: u8, size: u8, is_bare: Bool }

fn Excerpt.of(self, text: Str) -> Text {
  chars = text.char_list()
  phrase = Text.from_chars(chars[Int(@start) % (chars.size + 1)..].first_items(Int(@size) % 12))
  if @is_bare { invisibles.clean(phrase, Policy.strict()).text } else { phrase }
}

test "search and replace agree with the model under any policy and classes" (
  pieces: List<Piece>,
  excerpts: List<Excerpt>,
  replacement: List<Piece>,
  policy: Policy,
  changes: List<Change>,
) {
  text = text_of(pieces)
  phrases = excerpts.map(excerpt => excerpt.of(text))
  for classes in [Classes.standard(), classes_with(changes)] {
    for tried in [policy, Policy {}, Policy.lenient()] {
      Model { policy: tried, classes }.check(text, phrases, text_of(replacement))
    }
  }
}

test "search and replace agree with the model on every short text of emoji" {
  for text in all_texts(spell("❤🏽ب\u{301}<ZWJ><VS16><ZWSP>"), 5) {
    Model {}.check(text, ["❤", "❤❤", "❤\u{200d}❤", "🏽\u{200d}❤", "ب❤"], "☺")
  }
}

test "search and replace agree with the model on every short text of flag letters" {
  for text in all_texts(spell("🇸🇪a<ZWSP>"), 6) {
    Model {}.check(text, ["🇸", "🇸🇪", "🇪🇸🇪", "🇪a", "a🇪", "🇪\u{200b}🇪"], "🇸")
  }
}

test "search and replace agree with the model however the controls in a match or a replacement nest" {
  for part in all_texts(spell("\n<LRM><RLE><PDF><RLI><PDI>"), 4) {
    Model {}.check(spell("א<LRI><LRE>x a{part}b ב<PDF>y<PDI>z"), ["ab", "a\nb"], "*")
    Model {}.check(spell("א<LRI><LRE>x a ב<PDF>y<PDI>z"), ["a"], "{part}*")
  }
}
