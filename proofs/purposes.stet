// Says when a hidden character serves a purpose, for the laws in proved.stet. It's written from the
// README's table of policies, and has to stay independent of rules.stet and of Class's helpers.

import ../class { Class, Item }
import ../classes { Classes }
import ../decision { Reason }
import ../policy { Policy }
import ./pass { class_of, first_item }
import ./terms {
  awaited_after, awaited_by, count_in_gap, fills_pair, is_cluster_part, is_flag, is_in_gap,
  is_letter, is_mark, is_right_to_left, is_unspaced, limited_kind, visible,
}

// The text on one side of a character.
pub spec data Side {
  // The nearest visible character, and the nearest one that isn't a mark.
  visible: Class,
  base: Class,
  // Whether there's a joiner nearer than `base`.
  has_joiner: Bool,
  // Whether the innermost pair of direction controls has content on this side, if it's the later.
  fills_pair: Bool = false,
  // Whether each of these is nearer than `visible`. An embedding or isolate needs content to count.
  has_control: Bool = false,
  has_embedding_or_isolate: Bool = false,
  has_boundary: Bool = false,
  // How many of these are.
  cluster_controls: Int = 0,
  joiners: Int = 0,
  non_joiners: Int = 0,
  openers: Int = 0,
  direction_marks: Int = 0,
  soft_hyphens: Int = 0,
  mongolian_separators: Int = 0,
  grapheme_joiners: Int = 0,
  // Whether this side of the line has right-to-left text.
  has_right_to_left: Bool,
}

spec fn edge() -> Side {
  Side { visible: :line_break, base: :line_break, has_joiner: false, has_right_to_left: false }
}

spec fn Side.with_nearest(self, char: Char, class: Class) -> Side {
  if class.is_hidden {
    kind = limited_kind(Item { char, class })
    return Side {
      ..self,
      has_joiner: @has_joiner or class is :joiner,
      has_control: @has_control or char is '\u{202a}'..='\u{202e}' | '\u{2066}'..='\u{2069}',
      has_embedding_or_isolate: @has_embedding_or_isolate
        or (opens_embedding_or_isolate(char) and @fills_pair),
      has_boundary: @has_boundary or class is :word_boundary,
      cluster_controls: @cluster_controls + if class is :cluster_control { 1 } else { 0 },
      joiners: @joiners + if kind == :joiner { 1 } else { 0 },
      non_joiners: @non_joiners + if kind == :non_joiner { 1 } else { 0 },
      openers: @openers + if kind == :opener { 1 } else { 0 },
      direction_marks: @direction_marks + if kind == :direction_mark { 1 } else { 0 },
      soft_hyphens: @soft_hyphens + if kind == :soft_hyphen { 1 } else { 0 },
      mongolian_separators: @mongolian_separators
        + if kind == :mongolian_separator { 1 } else { 0 },
      grapheme_joiners: @grapheme_joiners + if kind == :grapheme_joiner { 1 } else { 0 },
    }
  }

  if is_mark(class) {
    return Side {
      visible: class,
      base: @base,
      has_joiner: @has_joiner,
      has_right_to_left: @has_right_to_left,
    }
  }

  has_right_to_left = is_right_to_left(class) or (@has_right_to_left and class is not :line_break)
  Side { visible: class, base: class, has_joiner: false, has_right_to_left }
}

pub spec fn end_of(classes: Classes, chars: [Char]) -> Side {
  claim is_mark(result.visible) or result.visible == result.base
  claim result.joiners >= 0

  last = chars.last() else return edge()
  end_of(classes, chars[..chars.size - 1]).with_nearest(last, class_of(classes, last))
}

pub spec fn start_of(classes: Classes, awaited: [Char], chars: [Char]) -> Side {
  decreases chars.size

  if chars.size == 0 { return edge() }
  first = first_item(classes, chars)
  rest = start_of(classes, awaited_after(awaited, first), chars[1..])
  Side {
    ..rest.with_nearest(first.char, first.class),
    fills_pair: fills_pair(classes, awaited, chars),
  }
}

// A character where it stands.
pub spec data Place { before: Side, char: Char, class: Class, after: Side }

pub spec fn place_of(classes: Classes, chars: [Char], at: Int) -> Place {
  require 0 <= at < chars.size

  Place {
    before: end_of(classes, chars[..at]),
    char: chars[at],
    class: class_of(classes, chars[at]),
    after: start_of(classes, awaited_by(classes, chars[..at + 1]), chars[at + 1..]),
  }
}

spec fn opens_embedding_or_isolate(char: Char) -> Bool {
  char is '\u{202a}' | '\u{202b}' | '\u{2066}'..='\u{2068}'
}

pub spec fn Place.is_opener(self) -> Bool { @is_override() or opens_embedding_or_isolate(@char) }

spec fn Place.is_override(self) -> Bool { @char is '\u{202d}' | '\u{202e}' }

pub spec fn Place.is_closer(self) -> Bool { @char is '\u{202c}' | '\u{2069}' }

// Whether it's a direction control, or a direction mark with one between the same visible
// neighbors.
pub spec fn Place.is_at_edge_of_control(self) -> Bool {
  @is_opener()
    or @is_closer()
    or (@class is :direction_mark and (@before.has_control or @after.has_control))
}

pub spec fn Place.is_in_right_to_left_line(self) -> Bool {
  @before.has_right_to_left or @after.has_right_to_left
}

spec fn Place.is_between_letters(self) -> Bool {
  is_letter(@before.base) and is_letter(@after.visible)
}

pub spec fn Place.is_in_word(self) -> Bool {
  @is_between_letters() or (is_letter(@before.base) and is_mark(@after.visible))
}

pub spec fn Place.has_purpose(self, policy: Policy) -> Bool {
  if @is_closer() { return @may_set_direction(policy) }
  any reason: Reason { @serves(reason, policy) }
}

// Whether a purpose is enough to keep it, up to any limit. The others also depend on which hidden
// ones are kept.
pub spec fn Place.goes_by_neighbors(self) -> Bool {
  match @class {
    :joiner | :soft_hyphen | :mongolian_separator | :grapheme_joiner => true
    :word_boundary | :cluster_control => not @is_surplus()
    :non_joiner => not @before.has_joiner
    :direction_mark => not @is_in_word() or @after.has_embedding_or_isolate
    else => @is_opener()
  }
}

pub spec fn Place.is_allowed_direction_mark(self, policy: Policy) -> Bool {
  @class is :direction_mark and @goes_by_neighbors() and @has_purpose(policy)
}

// Whether as many of its kind as may stay come before it, between the same visible characters.
pub spec fn Place.may_be_over_limit(self) -> Bool {
  kind = limited_kind(Item { char: @char, class: @class }) else return false
  kind.most <= match kind {
    :joiner => @before.joiners
    :non_joiner => @before.non_joiners
    :opener => @before.openers
    :direction_mark => @before.direction_marks
    :soft_hyphen => @before.soft_hyphens
    :mongolian_separator => @before.mongolian_separators
    :grapheme_joiner => @before.grapheme_joiners
  }
}

// Whether `cleaned` has `chars[at]` between the same two visible characters. One that came late in
// its run is let off, but only if `cleaned` has a whole limit's worth of its kind there.
pub spec fn is_kept_up_to_limit(classes: Classes, chars: [Char], at: Int, cleaned: [Char]) -> Bool {
  require 0 <= at < chars.size

  gap = visible(classes, chars[..at]).size
  if is_in_gap(classes, cleaned, gap, chars[at]) { return true }
  kind = limited_kind(first_item(classes, chars[at..])) else return false
  place_of(classes, chars, at).may_be_over_limit()
    and count_in_gap(classes, cleaned, gap, kind) >= kind.most
}

// Whether it's fair to give `reason` for keeping or removing the character. A Place doesn't say
// which of the hidden characters before it were kept, so the reasons that turn on that are loosely
// held.
pub spec fn Place.is_explained_by(self, reason: Reason, policy: Policy) -> Bool {
  match reason {
    :no_purpose =>
      @may_be_over_limit() or not (@goes_by_neighbors() and @has_purpose(Policy.lenient()))
    :not_allowed =>
      @has_purpose(Policy.lenient()) and not (@goes_by_neighbors() and @has_purpose(policy))
    :left_to_right => (@class is :direction_mark or @is_opener())
      and policy.direction is :right_to_left
      and not @is_in_right_to_left_line()
    :forces_order => @is_override() and not policy.overrides
    :opener_removed | :closes_nothing => @is_closer()
    :repeated => not (@is_opener() or @is_closer() or @class is :flag_tag)
    else => @serves(reason, policy)
  }
}

// Whether the character does what `reason` says, and the policy allows that.
pub spec fn Place.serves(self, reason: Reason, policy: Policy) -> Bool {
  is_joiner = @class is :joiner | :non_joiner
  match reason {
    :joins_emoji => policy.emoji
      and @class is :joiner
      and @before.visible is :emoji | :black_flag | :skin_tone
      and @after.visible is :emoji | :black_flag
    :styles_emoji => policy.emoji
      and @class is :emoji_selector
      and (@before.visible is :emoji | :black_flag
        or (@before.visible is :keycap_base and @after.visible is :keycap))
    :spells_flag =>
      policy.emoji and @class is :flag_tag | :flag_end and @before.visible is :black_flag
    :prevents_flag => policy.emoji
      and @class is :non_joiner | :word_boundary
      and @before.visible is :flag_letter
      and @after.visible is :flag_letter
    :shapes_letter => policy.cursive_joiners and @shapes_letter()
    :forms_conjunct => policy.conjunct_joiners
      and is_joiner
      and (@before.visible is :virama
        or (is_letter(@before.base) and @after.visible is :virama | :script_mark))
    :sets_ligature => policy.ligature_joiners and is_joiner and @is_between_letters()
    :selects_variant => policy.variants and @selects_variant()
    :lays_out_script => policy.script_controls and @lays_out_script()
    :bounds_word => policy.word_boundaries
      and @class is :word_boundary
      and (is_unspaced(@before.base) or is_unspaced(@after.visible))
      and @before.base is not :space | :line_break
      and @after.visible is not :space | :line_break
      and not is_mark(@after.visible)
    :hyphenates => policy.soft_hyphens and @class is :soft_hyphen and @is_between_letters()
    :sets_direction => @may_set_direction(policy)
      and (@class is :direction_mark or (@is_opener() and @after.fills_pair))
      and (policy.overrides or not @is_override())
    // Another law says that each closer has an opener.
    :ends_direction => @is_closer()
    else => false
  }
}

spec fn Place.shapes_letter(self) -> Bool {
  joins_before = @before.base is :dual_joining_letter | :mongolian_letter
  joins_after = @after.base is :dual_joining_letter | :right_joining_letter | :mongolian_letter
  would_join = (joins_before or @before.has_joiner) and (joins_after or @after.has_joiner)
  (joins_before or joins_after) and (@class is :joiner or (@class is :non_joiner and would_join))
}

spec fn Place.selects_variant(self) -> Bool {
  match @class {
    :ideograph_selector => @before.visible is :ideograph
    :variant_selector =>
      is_unspaced(@before.base) or @before.base is :symbol | :ideograph | :mongolian_letter
    else => false
  }
}

spec fn Place.lays_out_script(self) -> Bool {
  match @class {
    :mongolian_selector => @before.base is :mongolian_letter
    :mongolian_separator => (@before.base is :mongolian_letter
        or @after.visible is :mongolian_letter)
      and not is_mark(@after.visible)
    :cluster_control => is_cluster_part(@before.visible) or is_cluster_part(@after.visible)
    :grapheme_joiner => (is_right_to_left(@before.base) and is_mark(@after.visible))
      or (is_letter(@before.base) and @after.visible is :script_mark)
    else => false
  }
}

pub spec fn Place.may_set_direction(self, policy: Policy) -> Bool {
  policy.direction is :all_lines
    or (policy.direction is :right_to_left and @is_in_right_to_left_line())
}

// Whether those before it have already done all that its class can do in one place. A word ends
// once, and each of music's four kinds of span can end and begin.
spec fn Place.is_surplus(self) -> Bool {
  (@class is :word_boundary and @before.has_boundary)
    or (@class is :cluster_control and @before.cluster_controls >= 8)
}

// What a hidden character has to have before it, besides the right visible neighbors.
pub spec fn is_well_placed(classes: Classes, chars: [Char], at: Int) -> Bool {
  require 0 <= at < chars.size

  place = place_of(classes, chars, at)
  if place.is_surplus() { return false }
  previous = if at == 0 { '\n' } else { chars[at - 1] }
  match place.class {
    :emoji_selector | :variant_selector | :ideograph_selector | :mongolian_selector =>
      not class_of(classes, previous).is_hidden
    :flag_tag | :flag_end => any start in 0..at {
      any end in at + 1..=chars.size { is_flag(classes, chars, start, end) }
    }
    :direction_mark if place.is_in_word() =>
      previous != place.char and place.is_at_edge_of_control()
    else =>
      not place.class.is_hidden or previous != place.char or place.is_opener() or place.is_closer()
  }
}
