// Compares search, replace and shorten with a slow model. It's written from their rules, and takes
// nothing from the package but `clean` and each character's class.

import invisibles { Classes, Match, Policy, Shortened }

import ./generated { Change, Piece, all_texts, classes_with, text_of }
import ./helpers { spell }

// A visible character, with what's kept after it.
data Seen {
  char: Char,
  start: Size,
  end: Size,
  joins_next: Bool = false,
  ends_pair: Bool = false,
  tags: Text = "",
}

data Model { policy: Policy = Policy {}, classes: Classes = Classes.standard() }

fn Model.clean(self, text: Str) -> Text { invisibles.clean(text, @policy, @classes).text }

fn Model.see(self, text: Str) -> List<Seen> {
  var seen = List<Seen>(), start = 0
  for char in text.chars {
    end = start + char.utf8_size()
    if not @classes.of(char).is_hidden { seen.push(Seen { char, start, end }) }
    start = end
  }

  for made in invisibles.clean(text, @policy, @classes).decisions {
    if made.action() is not :kept { continue }
    edit before = seen.last_where(other => other.start < made.offset) else continue
    if made.reason is :joins_emoji { before.joins_next = true }
    if made.reason is :spells_flag { before.tags.push_char(made.char) }
    if made.reason is :spells_flag or @classes.of(made.char).name.ends_with("selector") {
      before.end = made.offset + made.char.utf8_size()
    }
  }

  letters = seen.map(one => if @classes.of(one.char) is :flag_letter { "F" } else { "-" })
  for at, sign in letters.join("").replace("FF", "()").bytes { seen[at].ends_pair = sign == ')' }

  seen
}

// Whether the place before `text[at]` is between two flag letters that pair off.
fn splits_flag(text: [Seen], at: Size) -> Bool { text.get(at)?.ends_pair else false }

// Whether it's drawn as part of the character before it.
fn Model.extends_previous(self, c: Char) -> Bool {
  class = @classes.of(c)
  class is :accent | :script_mark | :virama | :keycap | :skin_tone
    or class.name.starts_with("trailing")
}

fn Model.matches_at(self, text: [Seen], at: Size, phrase: [Seen]) -> Bool {
  if phrase.is_empty() or (at > 0 and text[at - 1].joins_next) { return false }
  if splits_flag(text, at) or splits_flag(text, at + phrase.size) { return false }
  for index, wanted in phrase {
    got = text.get(at + index) else return false
    if (got.char, got.joins_next, got.tags) != (wanted.char, wanted.joins_next, wanted.tags) {
      return false
    }
  }

  next = text.get(at + phrase.size) else return true
  not @extends_previous(next.char)
}

fn Model.line_and_column(self, text: [Seen], at: Size) -> (Size, Size) {
  // A CR that's before an LF ends no line, and takes up a column.
  chars = Text.from_chars(text.map(seen => seen.char)).replace("\r\n", "?\n").char_list()
  lines = chars[..at].split_where(c => @classes.of(c) is :line_break)
  (lines.size, lines[lines.size - 1].size + 1)
}

fn Model.search(self, text: Str, phrases: [Str]) -> List<Match> {
  seen = @see(text)
  var candidates = List<(Size, Int, Size)>()
  for phrase, spelled in phrases {
    wanted = @see(spelled)
    for at in 0..seen.size {
      if @matches_at(seen, at, wanted) { candidates.push((at, -wanted.size, phrase)) }
    }
  }

  var matches = List<Match>()
  for (at, minus_size, phrase) in candidates.sorted() {
    if matches.any(other => other.end > seen[at].start) { continue }
    (line, column) = @line_and_column(seen, at)
    matches.push(Match {
      phrase,
      start: seen[at].start,
      end: seen[at - minus_size - 1].end,
      line,
      column,
    })
  }

  matches
}

table closer_of(c: Char) -> Char? {
  '\u{202a}' or '\u{202b}' or '\u{202d}' or '\u{202e}' => '\u{202c}'
  '\u{2066}'..='\u{2068}' => '\u{2069}'
  else                    => none
}

fn Model.balance(self, text: Str) -> Text {
  var balanced = List<Char>(), due = List<Char>()
  for c in text.chars {
    if c is '\u{202c}' | '\u{2069}' {
      depth = due.find_last_where(closer => closer == c) else continue
      if c == '\u{2069}' or depth == due.size - 1 { balanced += due.split_off(depth).reversed() }
    } else {
      if @classes.of(c) is :line_break { balanced += due.split_off(0).reversed() }
      if closer_of(c) is some(closer) { due.push(closer) }
      balanced.push(c)
    }
  }

  Text.from_chars(balanced + due.reversed())
}

// Returns each direction control of a cleaned text in order, between its offset and its partner's.
fn controls(cleaned: Str) -> List<(Int, Char, Int)> {
  var found = List<(Int, Char, Int)>(), open = List<(Int, Char)>(), offset = 0
  for c in cleaned.chars {
    if closer_of(c) is not none { open.push((offset, c)) }
    if c is '\u{202c}' | '\u{2069}' {
      (start, opener) = open.remove(open.size - 1)
      found.extend([(start, opener, offset), (offset, c, start)])
    }

    offset += c.utf8_size()
  }

  found.sorted()
}

fn Model.replace(self, text: Str, phrases: [Str], replacement: Str) -> Text {
  cleaned = @clean(text)
  var spliced = "", copied = 0
  for found in @search(cleaned, phrases) {
    spliced += cleaned[copied..found.start] + @balance(replacement)
    for (offset, c, partner) in controls(cleaned) {
      if found.start <= offset < found.end and not (found.start <= partner < found.end) {
        spliced.push_char(c)
      }
    }

    copied = found.end
  }

  @clean(spliced + cleaned[copied..])
}

fn Model.check(self, text: Str, phrases: [Str], replacement: Str) {
  matches = @search(text, phrases)
  expect invisibles.search(text, phrases, @policy, @classes) == matches
  expect invisibles.replace(text, phrases, replacement, @policy, @classes)
    == invisibles.Replaced { text: @replace(text, phrases, replacement), matches }
}

// A phrase is cut from the text, so that it often matches. It may be stripped of what's hidden.
data Excerpt { start: u8, size: u8, is_bare: Bool }

fn Excerpt.of(self, text: Str) -> Text {
  chars = text.char_list()
  phrase = Text.from_chars(chars[Int(@start) % (chars.size + 1)..].first_items(Int(@size) % 12))
  if @is_bare { invisibles.clean(phrase, Policy.strict()).text } else { phrase }
}

test "both agree with the model under any policy and classes" (
  pieces: List<Piece>,
  excerpts: List<Excerpt>,
  replacement: List<Piece>,
  policy: Policy,
  changes: List<Change>,
) {
  text = text_of(pieces)
  phrases = excerpts.map(excerpt => excerpt.of(text))
  for classes in [Classes.standard(), classes_with(changes)] {
    for tried in [policy, Policy {}, Policy.lenient()] {
      Model { policy: tried, classes }.check(text, phrases, text_of(replacement))
    }
  }
}

test "both agree with the model on every short text of emoji" {
  for text in all_texts(spell("❤🏽ب\u{301}<ZWJ><VS16><ZWSP>"), 5) {
    Model {}.check(text, ["❤", "❤❤", "❤\u{200d}❤", "🏽\u{200d}❤", "ب❤"], "☺")
  }
}

test "both agree with the model on every short text of flag letters" {
  for text in all_texts(spell("🇸🇪a<ZWSP>"), 6) {
    Model {}.check(text, ["🇸", "🇸🇪", "🇪🇸🇪", "🇪a", "a🇪", "🇪\u{200b}🇪"], "🇸")
  }
}

test "both agree with the model however the controls in a match or a replacement nest" {
  for part in all_texts(spell("\n<LRM><RLE><PDF><RLI><PDI>"), 4) {
    Model {}.check(spell("א<LRI><LRE>x a{part}b ב<PDF>y<PDI>z"), ["ab", "a\nb"], "*")
    Model {}.check(spell("א<LRI><LRE>x a ב<PDF>y<PDI>z"), ["a"], "{part}*")
  }
}

// Returns every text that a cut may leave.
fn Model.cuts(self, cleaned: Str) -> List<Text> {
  seen = @see(cleaned)
  var cuts: List<Text> = [""]
  for at, last in seen {
    if last.joins_next or splits_flag(seen, at + 1) { continue }
    if @classes.of(last.char) is :virama { continue }
    if seen.get(at + 1) is some(next) {
      if (last.char, next.char) == ('\r', '\n') { continue }
      if @extends_previous(next.char) { continue }
    }

    cuts.push(@balance(cleaned[..last.end]))
  }

  cuts
}

fn Model.check_limits(self, text: Str, limits: [Int]) {
  cleaned = @clean(text)
  cuts = @cuts(cleaned)
  for limit in limits {
    longest = cuts.last_where(cut => cut.size <= limit) else panic("the empty text fits")
    was_too_long = cleaned.size > limit
    expect invisibles.shorten(text, limit, @policy, @classes)
      == Shortened { text: if was_too_long { @clean(longest) } else { cleaned }, was_too_long }
  }
}

test "shorten agrees with the model under any policy and classes" (
  pieces: List<Piece>,
  picks: [u16; 4],
  policy: Policy,
  changes: List<Change>,
) {
  text = text_of(pieces)
  for classes in [Classes.standard(), classes_with(changes)] {
    for tried in [policy, Policy {}, Policy.lenient()] {
      model = Model { policy: tried, classes }
      size = model.clean(text).size
      model.check_limits(text, picks.map(pick => Int(pick) % (size + 2)))
    }
  }
}

test "shorten agrees with the model on every short text of emoji, of letters and of controls" {
  model = Model { policy: Policy.lenient() }
  alphabet = each("❤🏽🇸<ZWJ><VS16><ZWSP>", "क\u{94d}\r\n<ZWJ><LRM>", "a\n<RLE><PDF><RLI><PDI>")
  for start in all_texts(spell(alphabet), 4) {
    text = "{start}❤"
    model.check_limits(text, List.filled_by(model.clean(text).size + 1, limit => limit))
  }
}
