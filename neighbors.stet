// What the rules may know about the text on each side of a character.
//
// A second cleaning has to see what the first one saw, or it could decide differently. So nothing
// here may depend on a character that ends up being removed.

import ./class { Class, Item }
import ./limits { Tally }
import ./scopes

// The start and the end of the text count as line breaks.
pub const line_break = Item { char: '\n', class: :line_break }

// Describes the text that has been kept so far. The defaults are for the start of a line.
pub data Behind {
  // The last character, whether it's visible or hidden.
  last: Item = line_break,
  // The last visible character.
  visible: Class = :line_break,
  // The last visible character that isn't a combining mark.
  base: Class = :line_break,
  // Whether a joiner has been kept since `base`.
  has_joiner: Bool = false,
  // Whether a direction control has been kept since `visible`.
  has_control: Bool = false,
  tally: Tally = Tally {},
  // Whether the line has had any right-to-left text.
  has_right_to_left: Bool = false,
  // Whether the tags that come next complete a flag.
  is_in_flag: Bool = false,
}

// Describes the text that is still to come. The defaults are for the end of a line.
pub data Ahead {
  // The next visible character.
  visible: Class = :line_break,
  // The next visible character that isn't a combining mark.
  base: Class = :line_break,
  // Whether a joiner comes before `base`. It only matters where that joiner is sure to be kept.
  has_joiner: Bool = false,
  // Whether one comes between a combining mark and `base`, where joiners are counted anew.
  has_joiner_past_mark: Bool = false,
  // Whether a visible character or a direction mark comes before the innermost open scope ends.
  fills_scope: Bool = false,
  // Whether each of these comes before `visible`, and isn't empty. They too only matter where one
  // is sure to be kept.
  has_embedding_or_isolate: Bool = false,
  has_override: Bool = false,
  // Whether the rest of the line has any right-to-left text.
  has_right_to_left: Bool = false,
  // Whether the tags of a region's code and an end tag come straight away. They are kept or removed
  // together.
  has_flag_tags: Bool = false,
}

// Returns what is behind once `item` has been kept. `ahead` is what comes after it.
pub fn Behind.then(self, item: Item, ahead: Ahead) -> Behind {
  class = item.class
  is_base = not class.is_hidden and not class.is_mark()
  Behind {
    last: item,
    visible: if class.is_hidden { @visible } else { class },
    base: if is_base { class } else { @base },
    has_joiner: class is :joiner or (@has_joiner and not is_base),
    has_control: class.is_hidden and (@has_control or scopes.control(item.char) is not none),
    tally: @tally.then(item),
    has_right_to_left: class.is_right_to_left or (@has_right_to_left and class is not :line_break),
    is_in_flag: match class {
      :black_flag => ahead.has_flag_tags
      :flag_tag => @is_in_flag
      else => false
    },
  }
}

// Returns what is ahead from one character earlier, where that character is `item`. The caller
// works out `fills_scope` and `has_flag_tags`, since they depend on more of the text than that.
pub fn Ahead.preceded_by(self, item: Item, fills_scope: Bool, has_flag_tags: Bool) -> Ahead {
  class = item.class
  is_base = not class.is_hidden and not class.is_mark()
  is_filled_opener = @fills_scope and scopes.is_opener(item.char)
  is_override = is_filled_opener and scopes.is_override(item.char)
  is_other_opener = is_filled_opener and not is_override
  Ahead {
    visible: if class.is_hidden { @visible } else { class },
    base: if is_base { class } else { @base },
    has_joiner: class is :joiner or (@has_joiner and not is_base),
    has_joiner_past_mark: if class.is_hidden {
      @has_joiner_past_mark
    } else {
      @has_joiner and not is_base
    },
    fills_scope,
    has_embedding_or_isolate: class.is_hidden and (@has_embedding_or_isolate or is_other_opener),
    has_override: class.is_hidden and (@has_override or is_override),
    has_right_to_left: class.is_right_to_left or (@has_right_to_left and class is not :line_break),
    has_flag_tags,
  }
}
