// Why the search finds the winners, and why they leave out no occurrence.

import ../classes { Classes }
import ../finder { Hit }
import ../neighbors { Behind }
import ../policy { Policy }
import ../tokens { Token }
import ./leftovers
import ./occurrences {
  Found, Sign, are_in_order, kept_signs, occurs_at, signs, splits_flag, winner_at, winners, wins_at,
}
import ./pass { class_of }
import ./purposes { end_of }
import ./safety
import ./terms { is_emoji_part, visible }

pub spec fn signs_of(read: [Token]) -> [Sign] {
  read.map(token => Sign {
    char: token.char,
    class: token.class,
    is_joined: token.is_joined,
    tags: token.tags,
  })
}

pub spec fn signs_of_each(phrases: [List<Token>]) -> [[Sign]] {
  phrases.map(phrase => signs_of(phrase))
}

pub spec fn found_of(hits: [Hit]) -> [Found] {
  hits.map(hit => Found {
    phrase: hit.phrase,
    start: hit.start,
    end: hit.end,
    line: hit.line,
    column: hit.column,
  })
}

pub proof fn has_one_winner(text: [Sign], start: Int, phrases: [[Sign]], index: Int) {
  claim if wins_at(text, start, phrases, index) { winner_at(text, start, phrases) == index }
}

// Returns the winner among the first `count` phrases.
spec fn best_of(text: [Sign], start: Int, phrases: [[Sign]], count: Int) -> Int? {
  require 0 <= count <= phrases.size
  decreases count
  claim if result is some(best) {
    wins_at(text, start, phrases[..count], best)
  } else {
    every index in 0..count { not occurs_at(text, start, phrases[index]) }
  }

  if count == 0 { return none }
  last = count - 1
  earlier = best_of(text, start, phrases, last)
  if not occurs_at(text, start, phrases[last]) { return earlier }
  if earlier is some(best) and phrases[best].size >= phrases[last].size { best } else { last }
}

pub proof fn covers(text: [Sign], phrases: [[Sign]], count: Int, index: Int, start: Int) {
  require 0 <= index < phrases.size, occurs_at(text, start, phrases[index]), start < count
  decreases count
  claim any found in winners(text, phrases, count) { found.start <= start < found.end }

  if start < count - 1 {
    covers(text, phrases, count - 1, index, start)
  } else {
    are_occurrences(text, phrases, start)
    has_one_winner(text, start, phrases, best_of(text, start, phrases, phrases.size) else 0)
  }
}

pub proof fn are_occurrences(text: [Sign], phrases: [[Sign]], count: Int) {
  spec all = winners(text, phrases, count)

  decreases max(count, 0)

  claim every found in all {
    0 <= found.phrase < phrases.size
      and found.start < count
      and found.end == found.start + phrases[found.phrase].size
      and occurs_at(text, found.start, phrases[found.phrase])
  }

  claim are_in_order(all, text.size)

  if count > 0 { are_occurrences(text, phrases, count - 1) }
}

// Only an emoji is joined or has tags, apart from flag letters, which pair off.
pub spec fn are_bare_but_for_emoji(classes: Classes, all: [Sign]) -> Bool {
  every at, sign in all {
    sign.class == class_of(classes, sign.char)
      and (sign.tags.size == 0 or sign.class is :black_flag)
      and if sign.class is :flag_letter {
        sign.is_joined
          == (at > 0 and all[at - 1].class is :flag_letter and not all[at - 1].is_joined)
      } else {
        not sign.is_joined
          or (at > 0 and is_emoji_part(all[at - 1].class) and is_emoji_part(sign.class))
      }
  }
}

proof fn start_is_bare(policy: Policy, classes: Classes, chars: [Char], count: Int) {
  spec cleaned = pass.cleaned(policy, classes, chars)
  spec all = signs(classes, cleaned[..count])

  require 0 <= count <= cleaned.size
  decreases count

  claim are_bare_but_for_emoji(classes, all)
  claim if all.last() is some(last) { last.class == end_of(classes, cleaned[..count]).visible }

  if count > 0 {
    start_is_bare(policy, classes, chars, count - 1)
    if class_of(classes, cleaned[count - 1]) is :flag_tag | :flag_end {
      leftovers.all_serve(policy, classes, [], Behind {}, [], chars, count - 1)
      prove end_of(classes, cleaned[..count - 1]).visible is :black_flag
    }
  }
}

pub proof fn signs_are_what_is_visible(policy: Policy, classes: Classes, text: Str) {
  spec all = kept_signs(policy, classes, text)

  claim all.map(sign => sign.char) == visible(classes, text.char_list())
  claim are_bare_but_for_emoji(classes, all)

  chars = text.char_list()
  safety.keeps_visible(policy, classes, Behind {}, [], chars)
  start_is_bare(policy, classes, chars, pass.cleaned(policy, classes, chars).size)
}

pub proof fn pairs_flag_letters(classes: Classes, all: [Sign], at: Int) {
  spec seen = all.map(sign => sign.char)

  require are_bare_but_for_emoji(classes, all), 0 <= at
  decreases at

  claim splits_flag(classes, seen, at)
    == (at < all.size and all[at].class is :flag_letter and all[at].is_joined)

  if at > 0 { pairs_flag_letters(classes, all, at - 1) }
}

// A phrase's flag letters pair off as the text's do, if it doesn't start inside a pair.
pub proof fn are_joined_alike(
  classes: Classes,
  text: [Sign],
  start: Int,
  phrase: [Sign],
  count: Int,
) {
  require are_bare_but_for_emoji(classes, text), are_bare_but_for_emoji(classes, phrase)
  require 0 <= start < text.size, 0 <= count <= phrase.size, start + phrase.size <= text.size
  require every at, sign in phrase {
    sign.char == text[start + at].char and not is_emoji_part(sign.class)
  }

  require not text[start].is_joined
  decreases count

  claim every at in 0..count { text[start + at] == phrase[at] }

  if count > 0 { are_joined_alike(classes, text, start, phrase, count - 1) }
}
