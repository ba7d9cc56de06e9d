// The words that the laws about shortening are stated in. They're written from the README, and have
// to stay independent of the code that shortens, and of Class's helpers.

import ../class { Class }
import ../classes { Classes }
import ./occurrences { signs }
import ./pass { class_of }
import ./report { encoded }
import ./terms { awaited_by, extends_previous, visible }

pub spec fn is_attached(class: Class) -> Bool {
  class is :emoji_selector | :variant_selector | :ideograph_selector | :mongolian_selector
    or class is :flag_tag | :flag_end
}

// Whether a cut may fall after the first `at` characters of a cleaned text.
pub spec fn is_cut(classes: Classes, cleaned: [Char], at: Int) -> Bool {
  if not (0 < at <= cleaned.size) { return at == 0 }
  previous = class_of(classes, cleaned[at - 1])
  if previous.is_hidden and not is_attached(previous) { return false }
  if at < cleaned.size and is_attached(class_of(classes, cleaned[at])) { return false }

  count = visible(classes, cleaned[..at]).size
  last = signs(classes, cleaned).get(count - 1) else return false
  if last.class is :virama { return false }
  next = signs(classes, cleaned).get(count) else return true
  not (next.is_joined or extends_previous(next.class))
    and not (last.char == '\r' and next.char == '\n')
}

// The start of a text, with the closers that are due there, innermost first.
pub spec fn closed(classes: Classes, start: [Char]) -> [Char] {
  start + awaited_by(classes, start).reversed()
}

pub spec fn is_fitting_cut(classes: Classes, cleaned: [Char], limit: Int, at: Int) -> Bool {
  is_cut(classes, cleaned, at) and encoded(closed(classes, cleaned[..at])).size <= limit
}

// The last cut that fits, among the first `count` characters.
pub spec fn best_cut(classes: Classes, cleaned: [Char], limit: Int, count: Int) -> Int {
  decreases max(count, 0)
  claim 0 <= result <= cleaned.size
  claim result == 0 or is_fitting_cut(classes, cleaned, limit, result)

  if count <= 0 { return 0 }
  if is_fitting_cut(classes, cleaned, limit, count) { return count }
  best_cut(classes, cleaned, limit, count - 1)
}

// What has to be left of a cleaned text that's too long.
pub spec fn cut_to(classes: Classes, cleaned: [Char], limit: Int) -> [Char] {
  closed(classes, cleaned[..best_cut(classes, cleaned, limit, cleaned.size)])
}
