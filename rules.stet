// Judges a hidden character by its neighbors. limits.stet then removes repeats and long runs.

import ./class { Class, Item }
import ./decision { Reason }
import ./neighbors { Ahead, Behind }
import ./policy { Policy }
import ./scopes

// What the rules make of a hidden character, before limits.stet has its say. `is_wanted` is whether
// it would have a purpose that the policy allows if no run had a limit.
pub data Verdict { reason: Reason, is_wanted: Bool }

// Judges any hidden character but the closer of a direction control.
pub fn judge(item: Item, behind: Behind, ahead: Ahead, policy: Policy) -> Verdict {
  reason = judge_context(item, behind, ahead, policy)

  // A non-joiner may have lost its purpose only because the joiner after it is over the limit.
  is_before_joiner = item.class is :non_joiner and behind.base.joins_next() and ahead.has_joiner
  is_wanted = reason.action is :kept or (policy.cursive_joiners and is_before_joiner)
  Verdict { reason, is_wanted }
}

fn judge_context(item: Item, behind: Behind, ahead: Ahead, policy: Policy) -> Reason {
  if scopes.is_opener(item.char) { return judge_opener(item.char, behind, ahead, policy) }
  if item.class is :direction_mark { return judge_direction_mark(behind, ahead, policy) }
  if purpose(item.class, behind, ahead, policy) is some(reason) { return reason }
  if purpose(item.class, behind, ahead, Policy.lenient()) is none {
    :no_purpose
  } else {
    :not_allowed
  }
}

fn judge_opener(opener: Char, behind: Behind, ahead: Ahead, policy: Policy) -> Reason {
  if not ahead.fills_scope { return :no_purpose }
  if scopes.is_override(opener) and not policy.overrides { return :forces_order }
  judge_line(behind, ahead, policy)
}

// Letters have a direction of their own, so a direction mark inside a word can only split it. One
// beside a direction control is at the edge of that control's text, where it can matter.
fn judge_direction_mark(behind: Behind, ahead: Ahead, policy: Policy) -> Reason {
  has_opener = has_allowed_opener(ahead, policy) and behind.tally.has_room(:opener)
  if is_in_word(behind, ahead) and not (behind.has_control or has_opener) { return :no_purpose }
  judge_line(behind, ahead, policy)
}

pub fn has_allowed_opener(ahead: Ahead, policy: Policy) -> Bool {
  ahead.has_embedding_or_isolate or (ahead.has_override and policy.overrides)
}

// Says whether the line is one in which a direction may be set.
fn judge_line(behind: Behind, ahead: Ahead, policy: Policy) -> Reason {
  match policy.direction {
    :no_lines => :not_allowed
    :right_to_left if not (behind.has_right_to_left or ahead.has_right_to_left) => :left_to_right
    :right_to_left | :all_lines => :sets_direction
  }
}

// Returns a reason to keep a hidden character, if the policy allows one.
fn purpose(class: Class, behind: Behind, ahead: Ahead, policy: Policy) -> Reason? {
  match class {
    :non_joiner | :word_boundary if policy.emoji and is_between_flag_letters(behind, ahead) =>
      :prevents_flag
    :flag_tag | :flag_end if policy.emoji and behind.is_in_flag => :spells_flag
    :joiner | :non_joiner => joiner_purpose(class, behind, ahead, policy)
    :emoji_selector if policy.emoji and has_emoji_style(behind, ahead) => :styles_emoji
    :variant_selector if policy.variants and has_variants(behind) => :selects_variant
    :ideograph_selector if policy.variants and behind.last.class is :ideograph => :selects_variant
    :word_boundary if policy.word_boundaries and is_in_unspaced_text(behind, ahead) => :bounds_word
    :soft_hyphen if policy.soft_hyphens and is_between_letters(behind, ahead) => :hyphenates
    else => if policy.script_controls and lays_out_script(class, behind, ahead) {
      :lays_out_script
    } else {
      none
    }
  }
}

fn joiner_purpose(class: Class, behind: Behind, ahead: Ahead, policy: Policy) -> Reason? {
  if policy.emoji and class is :joiner and is_between_emoji(behind, ahead) { return :joins_emoji }
  if policy.cursive_joiners and shapes_letter(class, behind, ahead) { return :shapes_letter }
  if policy.conjunct_joiners and is_in_conjunct(behind, ahead) { return :forms_conjunct }
  if policy.ligature_joiners and is_between_letters(behind, ahead) { return :sets_ligature }
  none
}

fn is_between_emoji(behind: Behind, ahead: Ahead) -> Bool {
  behind.visible.can_join_emoji(ahead.visible)
}

fn is_between_flag_letters(behind: Behind, ahead: Ahead) -> Bool {
  behind.visible is :flag_letter and ahead.visible is :flag_letter
}

// A joiner gives a joined shape to a letter on either side. A non-joiner only does something
// between two things that would join, one of which may be a joiner that is kept.
fn shapes_letter(class: Class, behind: Behind, ahead: Ahead) -> Bool {
  from_behind = behind.base.joins_next()
  from_ahead = ahead.base.joins_previous()
  if class is :joiner { return from_behind or from_ahead }
  has_joiner_ahead =
    ahead.has_joiner and (behind.tally.has_room(:joiner) or ahead.has_joiner_past_mark)
  (from_behind and (from_ahead or has_joiner_ahead)) or (behind.has_joiner and from_ahead)
}

// A joiner may end a word after a virama, as it does in Malayalam.
fn is_in_conjunct(behind: Behind, ahead: Ahead) -> Bool {
  behind.visible is :virama or (behind.base.is_letter and ahead.visible is :virama | :script_mark)
}

fn is_between_letters(behind: Behind, ahead: Ahead) -> Bool {
  behind.base.is_letter and ahead.visible.is_letter
}

fn is_in_word(behind: Behind, ahead: Ahead) -> Bool {
  behind.base.is_letter and (ahead.visible.is_letter or ahead.visible.is_mark())
}

// A selector has to come straight after its character, so a run of them can't carry a message.
fn has_emoji_style(behind: Behind, ahead: Ahead) -> Bool {
  behind.last.class.is_emoji() or (behind.last.class is :keycap_base and ahead.visible is :keycap)
}

// Some of Myanmar's variants are of marks, so this goes by the base.
fn has_variants(behind: Behind) -> Bool {
  not behind.last.class.is_hidden
    and (behind.base.is_unspaced() or behind.base is :symbol | :ideograph | :mongolian_letter)
}

// A space already ends a word, but a digit or a bracket may not. No word ends before its own mark.
fn is_in_unspaced_text(behind: Behind, ahead: Ahead) -> Bool {
  if ahead.visible.is_mark() { return false }
  (behind.base.is_unspaced() and ahead.visible is not :space | :line_break)
    or (ahead.visible.is_unspaced() and behind.base is not :space | :line_break)
}

fn lays_out_script(class: Class, behind: Behind, ahead: Ahead) -> Bool {
  match class {
    :mongolian_selector => behind.base is :mongolian_letter and not behind.last.class.is_hidden
    :mongolian_separator => (behind.base is :mongolian_letter or ahead.visible is :mongolian_letter)
      and not ahead.visible.is_mark()
    :grapheme_joiner => orders_marks(behind, ahead)
    :cluster_control => behind.visible.is_cluster_part() or ahead.visible.is_cluster_part()
    else => false
  }
}

// Hebrew, Arabic and a few other scripts use a grapheme joiner to keep their marks in order. Before
// the accent of a Latin letter, it would only hide the word from a search.
fn orders_marks(behind: Behind, ahead: Ahead) -> Bool {
  (behind.base.is_right_to_left and ahead.visible.is_mark())
    or (behind.base.is_letter and ahead.visible is :script_mark)
}
