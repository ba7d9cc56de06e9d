// Compares shorten with a slow model.

import invisibles { Classes, Policy, Shortened }

import ./generated { Change, Piece, all_texts, classes_with, text_of }
import ./helpers { spell }
import ./model { Model, splits_flag }

// Returns every text that a cut may leave.
fn Model.cuts(self, cleaned: Str) -> List<Text> {
  seen = @see(cleaned)
  var cuts: List<Text> = [""]
  for at, last in seen {
    if last.joins_next or splits_flag(seen, at + 1) { continue }
    if @classes.of(last.char) is :virama { continue }
    if seen.get(at + 1) is some(next) {
      if (last.char, next.char) == ('\r', '\n') { continue }
      if @extends_previous(next.char) { continue }
    }

    cuts.push(@balance(cleaned[..last.end]))
  }

  cuts
}

fn Model.check_limits(self, text: Str, limits: [Int]) {
  cleaned = @clean(text)
  cuts = @cuts(cleaned)
  for limit in limits {
    longest = cuts.last_where(cut => cut.size <= limit) else panic("the empty text fits")
    was_too_long = cleaned.size > limit
    expect invisibles.shorten(text, limit, @policy, @classes)
      == Shortened { text: if was_too_long { @clean(longest) } else { cleaned }, was_too_long }
  }
}

test "shorten agrees with the model under any policy and classes" (
  pieces: List<Piece>,
  picks: [u16; 4],
  policy: Policy,
  changes: List<Change>,
) {
  text = text_of(pieces)
  for classes in [Classes.standard(), classes_with(changes)] {
    for tried in [policy, Policy {}, Policy.lenient()] {
      model = Model { policy: tried, classes }
      size = model.clean(text).size
      model.check_limits(text, picks.map(pick => Int(pick) % (size + 2)))
    }
  }
}

test "shorten agrees with the model on every short text of emoji, of letters and of controls" {
  model = Model { policy: Policy.lenient() }
  alphabet = each("❤🏽🇸<ZWJ><VS16><ZWSP>", "क\u{94d}\r\n<ZWJ><LRM>", "a\n<RLE><PDF><RLI><PDI>")
  for start in all_texts(spell(alphabet), 4) {
    text = "{start}❤"
    model.check_limits(text, List.filled_by(model.clean(text).size + 1, limit => limit))
  }
}
