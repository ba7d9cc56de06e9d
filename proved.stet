// The laws that are proved of the package's calls, for every text, policy and set of classes. Their
// terms are in terms.stet, purposes.stet, report.stet, occurrences.stet and cuts.stet, in proofs/.
// The package's users can't import this file.

import ./invisibles { Classes, Policy, annotate, clean, replace, search, shorten }
import ./neighbors { Behind }
import ./proofs/cuts { best_cut, cut_to, is_fitting_cut }
import ./proofs/decisions
import ./proofs/direction_marks
import ./proofs/keeping
import ./proofs/leftovers
import ./proofs/occurrences { found_by, kept_signs, kept_signs_of_each, occurs_at, splits_flag }
import ./proofs/pairs
import ./proofs/pass { class_of }
import ./proofs/purposes { is_kept_up_to_limit, is_well_placed, place_of }
import ./proofs/reasons
import ./proofs/removal
import ./proofs/report {
  Entry, direction_marks_from, edited, encoded, entries_of, hidden_places, judged_places,
}
import ./proofs/runs
import ./proofs/safety
import ./proofs/searching
import ./proofs/sequences
import ./proofs/shortening
import ./proofs/terms {
  Limited, extends_previous, has_content_first, has_no_override, is_allowed_joiner,
  is_allowed_selector, is_balanced, is_control, is_emoji_part, is_flag, is_in_gap, is_intact,
  is_letter, is_mark, is_plain, is_region_code, is_within_limit, shapes_its_neighbors, visible,
}
import ./proofs/twice

// SPEC.md's four laws.

pub proof fn visible_characters_never_change(text: Str, policy: Policy, classes: Classes) {
  claim visible(classes, clean(text, policy, classes).text.char_list())
    == visible(classes, text.char_list())

  safety.keeps_visible(policy, classes, Behind {}, [], text.char_list())
}

// It's still between the same two visible characters, whatever else was hidden there, unless two of
// its kind came before it there and two are left.
pub proof fn an_allowed_joiner_is_kept(text: Str, policy: Policy, classes: Classes, at: Size) {
  spec chars = text.char_list()

  require at < chars.size, is_allowed_joiner(policy, classes, chars, at)

  claim is_kept_up_to_limit(classes, chars, at, clean(text, policy, classes).text.char_list())

  keeping.keeps_up_to_limit(policy, classes, Behind {}, [], chars, 0, at)
}

pub proof fn no_control_outlives_its_line(text: Str, policy: Policy, classes: Classes) {
  claim is_balanced(classes, clean(text, policy, classes).text.char_list(), [])

  safety.balances(policy, classes, Behind {}, [], text.char_list())
}

pub proof fn cleaning_twice_is_cleaning_once(text: Str, policy: Policy, classes: Classes) {
  spec once = clean(text, policy, classes).text

  claim clean(once, policy, classes).text == once

  twice.changes_nothing(policy, classes, Behind {}, [], text.char_list())
}

// What's kept.

// The law on joiners goes for word boundaries, soft hyphens, script controls, direction marks and
// openers too.
pub proof fn what_has_a_purpose_is_kept(text: Str, policy: Policy, classes: Classes, at: Size) {
  spec chars = text.char_list()
  spec place = place_of(classes, chars, at)

  require at < chars.size, place.goes_by_neighbors(), place.has_purpose(policy)

  claim is_kept_up_to_limit(classes, chars, at, clean(text, policy, classes).text.char_list())

  keeping.keeps_up_to_limit(policy, classes, Behind {}, [], chars, 0, at)
}

// The law above lets a direction mark go after any four others. But those before a direction
// control that's kept or added don't count.
pub proof fn direction_marks_are_counted_anew_after_a_control(
  text: Str,
  policy: Policy,
  classes: Classes,
  decision: Size,
  at: Size,
) {
  spec chars = text.char_list()
  spec cleaned = clean(text, policy, classes)
  spec control = entries_of(cleaned.decisions)[decision]

  require at < chars.size, place_of(classes, chars, at).is_allowed_direction_mark(policy)
  require decision < cleaned.decisions.size, control.offset < encoded(chars[..at]).size
  require is_control(control.char), control.reason.action is not :removed
  require direction_marks_from(classes, chars[..at], control.offset) < 4

  claim is_in_gap(classes, cleaned.text.char_list(), visible(classes, chars[..at]).size, chars[at])

  direction_marks.stays_after(policy, classes, chars, control, at)
}

// The same from the text alone, for an opener that's sure to be kept.
pub proof fn a_direction_mark_stays_after_an_allowed_opener(
  text: Str,
  policy: Policy,
  classes: Classes,
  opener_at: Size,
  at: Size,
) {
  spec chars = text.char_list()
  spec cleaned = clean(text, policy, classes)
  spec opener = place_of(classes, chars, opener_at)

  require opener_at < at < chars.size,
    place_of(classes, chars, at).is_allowed_direction_mark(policy)
  require opener.is_opener(), opener.has_purpose(policy), not opener.may_be_over_limit()
  require direction_marks_from(classes, chars[..at], encoded(chars[..opener_at]).size) < 4

  claim is_in_gap(classes, cleaned.text.char_list(), visible(classes, chars[..at]).size, chars[at])

  control = Entry {
    offset: encoded(chars[..opener_at]).size,
    char: opener.char,
    reason: :sets_direction,
  }

  reasons.explains(policy, classes, chars, opener_at)
  decisions.offsets_rise(chars, opener_at, at)
  direction_marks.stays_after(policy, classes, chars, control, at)
}

pub proof fn a_character_keeps_its_selector(text: Str, policy: Policy, classes: Classes, at: Size) {
  spec chars = text.char_list()

  require is_allowed_selector(policy, classes, chars, at)

  claim is_intact(classes, chars, at - 1, at + 1, clean(text, policy, classes).text.char_list())

  sequences.keeps_selector(policy, classes, chars, at)
}

pub proof fn a_flag_keeps_its_tags(
  text: Str,
  policy: Policy,
  classes: Classes,
  start: Size,
  end: Size,
) {
  spec chars = text.char_list()

  require policy.emoji, is_flag(classes, chars, start, end)

  claim is_intact(classes, chars, start, end, clean(text, policy, classes).text.char_list())

  sequences.keeps_flag(policy, classes, chars, start, end)
}

// What's removed. A cleaner that removed nothing but stray closers would obey the laws above.

pub proof fn whatever_stays_hidden_has_a_purpose(
  text: Str,
  policy: Policy,
  classes: Classes,
  at: Size,
) {
  spec cleaned = clean(text, policy, classes).text.char_list()

  require at < cleaned.size, place_of(classes, cleaned, at).class.is_hidden

  claim place_of(classes, cleaned, at).has_purpose(policy)

  leftovers.all_serve(policy, classes, [], Behind {}, [], text.char_list(), at)
}

// A selector is straight after its character, a tag is in a whole flag, word boundaries and cluster
// controls don't pile up, and nothing else is doubled.
pub proof fn whatever_stays_hidden_is_well_placed(
  text: Str,
  policy: Policy,
  classes: Classes,
  at: Size,
) {
  spec cleaned = clean(text, policy, classes).text.char_list()

  require at < cleaned.size

  claim is_well_placed(classes, cleaned, at)

  runs.all_are_well_placed(policy, classes, Behind {}, [], text.char_list(), cleaned, 0, (0, 0), at)
}

// So tags can't carry a message. This one goes by code points, and takes in Unicode's whole block.
pub proof fn no_tag_is_left_outside_the_three_flags(text: Str, policy: Policy, at: Size) {
  spec cleaned = clean(text, policy, Classes.standard()).text.char_list()

  require at < cleaned.size, cleaned[at] is '\u{e0000}'..='\u{e007f}'

  claim any start in 0..at {
    at < start + 7 <= cleaned.size
      and cleaned[start] == '\u{1f3f4}'
      and is_region_code(cleaned[start + 1..start + 6])
      and cleaned[start + 6] == '\u{e007f}'
  }

  whatever_stays_hidden_has_a_purpose(text, policy, Classes.standard(), at)
  whatever_stays_hidden_is_well_placed(text, policy, Classes.standard(), at)
}

// No closer at all comes between an opener and its content, so it doesn't matter which is its own.
pub proof fn no_empty_pair_is_left(text: Str, policy: Policy, classes: Classes, at: Size) {
  spec cleaned = clean(text, policy, classes).text.char_list()

  require at < cleaned.size, place_of(classes, cleaned, at).is_opener()

  claim has_content_first(classes, cleaned[at + 1..])

  pairs.none_is_empty(policy, classes, Behind {}, [], text.char_list(), at)
}

pub proof fn no_run_is_over_its_limit(text: Str, policy: Policy, classes: Classes, kind: Limited) {
  claim is_within_limit(classes, clean(text, policy, classes).text.char_list(), kind, 0)

  runs.stays_within_limit(policy, classes, Behind {}, [], text.char_list(), kind)
}

// So a zero-width space never stays in an English word, whatever else is in the text.
pub proof fn plain_neighbors_hide_nothing_but_direction(text: Str, classes: Classes, at: Size) {
  spec cleaned = clean(text, Policy {}, classes).text.char_list()
  spec place = place_of(classes, cleaned, at)

  require at < cleaned.size, place.class.is_hidden
  require is_plain(place.before.base), is_plain(place.before.visible)
  require is_plain(place.after.visible), is_plain(place.after.base)

  claim place.is_in_right_to_left_line()
  claim place.class is :direction_mark or place.is_opener() or place.is_closer()

  whatever_stays_hidden_has_a_purpose(text, Policy {}, classes, at)
}

// Anything else between a letter and its own mark could only hide the word from a search.
pub proof fn only_what_shapes_a_letter_parts_it_from_its_mark(
  text: Str,
  policy: Policy,
  classes: Classes,
  at: Size,
) {
  spec cleaned = clean(text, policy, classes).text.char_list()
  spec place = place_of(classes, cleaned, at)

  require at < cleaned.size, place.class.is_hidden
  require is_letter(place.before.base), is_mark(place.after.visible)

  claim shapes_its_neighbors(place.class) or place.is_at_edge_of_control()

  whatever_stays_hidden_has_a_purpose(text, policy, classes, at)
  whatever_stays_hidden_is_well_placed(text, policy, classes, at)
}

pub proof fn a_strict_policy_leaves_nothing_hidden(text: Str, classes: Classes) {
  claim clean(text, Policy.strict(), classes).text.char_list() == visible(classes, text.char_list())

  removal.keeps_nothing_if_strict(classes, Behind {}, [], text.char_list())
}

pub proof fn an_override_needs_permission(text: Str, policy: Policy, classes: Classes) {
  require not policy.overrides
  claim has_no_override(clean(text, policy, classes).text.char_list())

  removal.keeps_no_override(policy, classes, Behind {}, [], text.char_list())
}

// What the caller is told.

pub proof fn each_hidden_character_has_one_decision(text: Str, policy: Policy, classes: Classes) {
  claim judged_places(entries_of(clean(text, policy, classes).decisions))
    == hidden_places(classes, text.char_list())

  decisions.reports_all(policy, classes, text.char_list())
}

pub proof fn each_reason_fits_its_place(text: Str, policy: Policy, classes: Classes, at: Size) {
  spec chars = text.char_list()
  spec place = place_of(classes, chars, at)

  require at < chars.size, place.class.is_hidden

  claim any entry in entries_of(clean(text, policy, classes).decisions) {
    entry.offset == encoded(chars[..at]).size and place.is_explained_by(entry.reason, policy)
  }

  reasons.explains(policy, classes, chars, at)
}

pub proof fn the_decisions_say_what_was_done(text: Str, policy: Policy, classes: Classes) {
  spec cleaned = clean(text, policy, classes)

  claim cleaned.text.bytes == edited(text, entries_of(cleaned.decisions), :dropping)

  decisions.reports_all(policy, classes, text.char_list())
  decisions.encodes_text(text)
}

// With the law above, the two texts differ only in having a label or nothing for what's removed.
pub proof fn labels_show_what_cleaning_removes(text: Str, policy: Policy, classes: Classes) {
  spec made = clean(text, policy, classes).decisions
  spec labeled = annotate(text, policy, classes)

  claim entries_of(labeled.decisions) == entries_of(made)
  claim labeled.text.bytes == edited(text, entries_of(made), :labeling)
}

// What a search finds. `search` itself claims exactly which matches it returns.

pub proof fn each_match_shows_its_phrase(
  text: Str,
  phrases: [Str],
  policy: Policy,
  classes: Classes,
  at: Size,
) {
  spec all = found_by(classes, text.char_list(), search(text, phrases, policy, classes))
  spec found = all[at]

  require at < all.size

  claim visible(classes, text.char_list())[found.start..found.end]
    == visible(classes, phrases[found.phrase].char_list())
  claim found.start < found.end and (at == 0 or all[at - 1].end <= found.start)

  seen = kept_signs(policy, classes, text)
  searching.are_occurrences(seen, kept_signs_of_each(policy, classes, phrases), seen.size)
  searching.signs_are_what_is_visible(policy, classes, phrases[found.phrase])
}

pub proof fn no_match_splits_a_flag(
  text: Str,
  phrases: [Str],
  policy: Policy,
  classes: Classes,
  at: Size,
) {
  spec all = found_by(classes, text.char_list(), search(text, phrases, policy, classes))
  spec seen = visible(classes, text.char_list())

  require at < all.size

  claim not splits_flag(classes, seen, all[at].start)
  claim not splits_flag(classes, seen, all[at].end)

  signs = kept_signs(policy, classes, text)
  searching.are_occurrences(signs, kept_signs_of_each(policy, classes, phrases), signs.size)
  searching.signs_are_what_is_visible(policy, classes, text)
  searching.pairs_flag_letters(classes, signs, all[at].start)
  searching.pairs_flag_letters(classes, signs, all[at].end)
}

// The match may be another one that overlaps it.
pub proof fn each_occurrence_starts_in_a_match(
  text: Str,
  phrases: [Str],
  policy: Policy,
  classes: Classes,
  index: Size,
  start: Size,
) {
  spec seen = kept_signs(policy, classes, text)

  require index < phrases.size, occurs_at(seen, start, kept_signs(policy, classes, phrases[index]))

  claim any found in found_by(classes, text.char_list(), search(text, phrases, policy, classes)) {
    found.start <= start < found.end
  }

  searching.covers(seen, kept_signs_of_each(policy, classes, phrases), seen.size, index, start)
}

// This one asks nothing at all about hidden characters.
pub proof fn nothing_hides_a_phrase_without_emoji(
  text: Str,
  phrases: [Str],
  policy: Policy,
  classes: Classes,
  index: Size,
  start: Size,
) {
  spec seen = visible(classes, text.char_list())
  spec wanted = visible(classes, phrases[index].char_list())
  spec end = start + wanted.size

  require index < phrases.size, start < end <= seen.size, seen[start..end] == wanted
  require every c in wanted { not is_emoji_part(class_of(classes, c)) }
  require end == seen.size or not extends_previous(class_of(classes, seen[end]))
  require not splits_flag(classes, seen, start), not splits_flag(classes, seen, end)

  claim any found in found_by(classes, text.char_list(), search(text, phrases, policy, classes)) {
    found.start <= start < found.end
  }

  searching.signs_are_what_is_visible(policy, classes, text)
  searching.signs_are_what_is_visible(policy, classes, phrases[index])
  signs = kept_signs(policy, classes, text)
  phrase = kept_signs(policy, classes, phrases[index])
  searching.pairs_flag_letters(classes, signs, start)
  searching.pairs_flag_letters(classes, signs, end)
  searching.are_joined_alike(classes, signs, start, phrase, phrase.size)
  each_occurrence_starts_in_a_match(text, phrases, policy, classes, index, start)
}

// They're the same phrases, over the same visible characters, at the same lines and columns.
pub proof fn a_text_and_its_cleaned_text_match_alike(
  text: Str,
  phrases: [Str],
  policy: Policy,
  classes: Classes,
) {
  spec cleaned = clean(text, policy, classes).text

  claim found_by(classes, cleaned.char_list(), search(cleaned, phrases, policy, classes))
    == found_by(classes, text.char_list(), search(text, phrases, policy, classes))

  twice.changes_nothing(policy, classes, Behind {}, [], text.char_list())
}

// `replace` itself claims which visible characters its text has.
pub proof fn a_replaced_text_is_clean(
  text: Str,
  phrases: [Str],
  replacement: Str,
  policy: Policy,
  classes: Classes,
) {
  spec replaced = replace(text, phrases, replacement, policy, classes).text

  claim clean(replaced, policy, classes).text == replaced
  claim is_balanced(classes, replaced.char_list(), [])

  safety.balances(policy, classes, Behind {}, [], replaced.char_list())
}

// What's left of a shortened text. `shorten` itself claims exactly where it cuts.

pub proof fn a_shortened_text_fits(text: Str, limit: Int, policy: Policy, classes: Classes) {
  require limit >= 0

  claim shorten(text, limit, policy, classes).text.size <= limit

  cleaned = clean(text, policy, classes).text.char_list()
  no_control_outlives_its_line(text, policy, classes)
  shortening.closing_balances(classes, cleaned, best_cut(classes, cleaned, limit, cleaned.size))
  shortening.cleaning_adds_no_bytes(policy, classes, cut_to(classes, cleaned, limit))
  decisions.encodes_text(shorten(text, limit, policy, classes).text)
}

// So every law about a cleaned text holds of it too, such as that no control outlives its line.
pub proof fn a_shortened_text_is_clean(text: Str, limit: Int, policy: Policy, classes: Classes) {
  spec shortened = shorten(text, limit, policy, classes).text

  require limit >= 0

  claim clean(shortened, policy, classes).text == shortened

  cleaning_twice_is_cleaning_once(text, policy, classes)
}

pub proof fn a_shortened_text_shows_the_start(
  text: Str,
  limit: Int,
  policy: Policy,
  classes: Classes,
) {
  require limit >= 0

  claim visible(classes, shorten(text, limit, policy, classes).text.char_list())
    .is_prefix_of(visible(classes, text.char_list()))

  visible_characters_never_change(text, policy, classes)
}

// This one goes by the visible characters of the caller's text alone.
pub proof fn a_cut_breaks_no_mark_flag_or_line_end(
  text: Str,
  limit: Int,
  policy: Policy,
  classes: Classes,
) {
  spec seen = visible(classes, text.char_list())
  spec count = visible(classes, shorten(text, limit, policy, classes).text.char_list()).size

  require limit >= 0, 0 < count < seen.size

  claim not extends_previous(class_of(classes, seen[count]))
  claim class_of(classes, seen[count - 1]) is not :virama
  claim not (seen[count - 1] == '\r' and seen[count] == '\n')
  claim not splits_flag(classes, seen, count)

  cleaned = clean(text, policy, classes).text.char_list()
  visible_characters_never_change(text, policy, classes)
  shortening.shows_what_is_before_the_cut(policy, classes, cleaned, limit)
  searching.signs_are_what_is_visible(policy, classes, text)
  searching.pairs_flag_letters(classes, kept_signs(policy, classes, text), count)
}

// Only the second cleaning can take any of it away, and that takes nothing visible.
pub proof fn all_that_fits_is_left(
  text: Str,
  limit: Int,
  policy: Policy,
  classes: Classes,
  at: Size,
) {
  spec cleaned = clean(text, policy, classes).text.char_list()

  require limit >= 0, is_fitting_cut(classes, cleaned, limit, at)

  claim cleaned[..at].is_prefix_of(cut_to(classes, cleaned, limit))
  claim visible(classes, cleaned[..at])
    .is_prefix_of(visible(classes, shorten(text, limit, policy, classes).text.char_list()))

  shortening.leaves_no_later_cut(classes, cleaned, limit, at, cleaned.size)
  shortening.shows_what_is_before_the_cut(policy, classes, cleaned, limit)
}
