// What the slow models of searching and of shortening share. They're written from the rules, and
// take nothing from the package but `clean` and each character's class.

import invisibles { Classes, Policy }

// A visible character, with what's kept after it.
pub data Seen {
  char: Char,
  start: Size,
  end: Size,
  joins_next: Bool = false,
  ends_pair: Bool = false,
  tags: Text = "",
}

pub data Model { policy: Policy = Policy {}, classes: Classes = Classes.standard() }

pub fn Model.clean(self, text: Str) -> Text { invisibles.clean(text, @policy, @classes).text }

pub fn Model.see(self, text: Str) -> List<Seen> {
  var seen = List<Seen>(), start = 0
  for char in text.chars {
    end = start + char.utf8_size()
    if not @classes.of(char).is_hidden { seen.push(Seen { char, start, end }) }
    start = end
  }

  for made in invisibles.clean(text, @policy, @classes).decisions {
    if made.action() is not :kept { continue }
    edit before = seen.last_where(other => other.start < made.offset) else continue
    if made.reason is :joins_emoji { before.joins_next = true }
    if made.reason is :spells_flag { before.tags.push_char(made.char) }
    if made.reason is :spells_flag or @classes.of(made.char).name.ends_with("selector") {
      before.end = made.offset + made.char.utf8_size()
    }
  }

  letters = seen.map(one => if @classes.of(one.char) is :flag_letter { "F" } else { "-" })
  for at, sign in letters.join("").replace("FF", "()").bytes { seen[at].ends_pair = sign == ')' }

  seen
}

// Whether the place before `text[at]` is between two flag letters that pair off.
pub fn splits_flag(text: [Seen], at: Size) -> Bool { text.get(at)?.ends_pair else false }

// Whether it's drawn as part of the character before it.
pub fn Model.extends_previous(self, c: Char) -> Bool {
  class = @classes.of(c)
  class is :accent | :script_mark | :virama | :keycap | :skin_tone
    or class.name.starts_with("trailing")
}

pub table closer_of(c: Char) -> Char? {
  '\u{202a}' or '\u{202b}' or '\u{202d}' or '\u{202e}' => '\u{202c}'
  '\u{2066}'..='\u{2068}' => '\u{2069}'
  else                    => none
}

pub fn Model.balance(self, text: Str) -> Text {
  var balanced = List<Char>(), due = List<Char>()
  for c in text.chars {
    if c is '\u{202c}' | '\u{2069}' {
      depth = due.find_last_where(closer => closer == c) else continue
      if c == '\u{2069}' or depth == due.size - 1 { balanced += due.split_off(depth).reversed() }
    } else {
      if @classes.of(c) is :line_break { balanced += due.split_off(0).reversed() }
      if closer_of(c) is some(closer) { due.push(closer) }
      balanced.push(c)
    }
  }

  Text.from_chars(balanced + due.reversed())
}
