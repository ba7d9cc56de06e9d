// Removes or reveals the hidden characters that serve no purpose where they stand. It keeps those
// that scripts and emoji need, and closes direction controls that were left open. It also searches
// and replaces through hidden characters, and shortens a text without breaking what it shows.

pub module

import ./class
import ./classes as class_sets
import ./cleaner { Outcome }
import ./decision
import ./finder
import ./labels
import ./matches as matching
import ./neighbors { Behind }
import ./policy as policies
import ./proofs/cuts { cut_to }
import ./proofs/decisions as reporting
import ./proofs/occurrences { expected, found_by, with_replaced }
import ./proofs/pass
import ./proofs/report { edited, entries_of }
import ./proofs/safety
import ./proofs/shortening
import ./proofs/spanning
import ./proofs/terms { visible }
import ./proofs/twice
import ./replacer
import ./shortener

pub type Class = class.Class
pub type Classes = class_sets.Classes
pub type FixedClass = class_sets.FixedClass
pub type Policy = policies.Policy
pub type Lines = policies.Lines
pub type Action = decision.Action
pub type Reason = decision.Reason
pub type Decision = decision.Decision
pub type Match = matching.Match

// `decisions` has one entry for each hidden character and each closer that was added, in the order
// of the text.
pub data Report { text: Text, decisions: List<Decision> }

// The matches' offsets are in the text that was passed in, and not in the new one.
pub data Replaced { text: Text, matches: List<Match> }

// `was_too_long` is about the cleaned text, and not the one that was passed in.
pub data Shortened { text: Text, was_too_long: Bool }

// Returns the text without the hidden characters that serve no purpose, and with every direction
// control closed by the end of its line.
pub fn clean(
  text: Str,
  policy: Policy = Policy {},
  classes: Classes = Classes.standard(),
) -> Report {
  // proved.stet says what follows from these.
  claim result.text.char_list() == pass.cleaned(policy, classes, text.char_list())
  claim entries_of(result.decisions) == pass.last_state(policy, classes, text.char_list()).entries
  claim never panics
  claim terminates

  outcome = cleaner.run(text.char_list(), policy, classes)
  Report { text: Text.from_chars(outcome.kept), decisions: outcome.decisions }
}

// Like `clean`, but puts a label such as [ZWSP] in place of each character that it would remove.
// With `Policy.strict()`, that's every hidden character.
pub fn annotate(
  text: Str,
  policy: Policy = Policy {},
  classes: Classes = Classes.standard(),
) -> Report {
  claim entries_of(result.decisions) == pass.last_state(policy, classes, text.char_list()).entries
  claim result.text.bytes == edited(text, entries_of(result.decisions), :labeling)
  claim never panics
  claim terminates

  decisions = cleaner.run(text.char_list(), policy, classes).decisions
  proof reporting.reports_all(policy, classes, text.char_list())
  proof reporting.encodes_text(text)
  Report { text: labels.apply(text, decisions), decisions }
}

// Returns where the phrases are in the text, in order. Hidden characters are skipped, apart from a
// kept joiner between two emoji and a flag's kept tags. No match splits a country's flag. Matches
// don't overlap: the earliest wins, then the one with the most visible characters, then the phrase
// that's listed first.
pub fn search(
  text: Str,
  phrases: [Str],
  policy: Policy = Policy {},
  classes: Classes = Classes.standard(),
) -> List<Match> {
  claim found_by(classes, text.char_list(), result) == expected(policy, classes, text, phrases)
  claim never panics
  claim terminates

  chars = text.char_list()
  outcome = cleaner.run(chars, policy, classes)
  hits = finder.find(outcome.kept, phrases, policy, classes)
  proof safety.keeps_visible(policy, classes, Behind {}, [], chars)
  matching.locate(hits, chars, outcome.decisions, classes)
}

// Returns the cleaned text with `replacement` in place of each of `search`'s matches, cleaned again
// but not searched again. A direction control whose partner is outside its match stays, after the
// replacement. The replacement's own controls are balanced first.
pub fn replace(
  text: Str,
  phrases: [Str],
  replacement: Str,
  policy: Policy = Policy {},
  classes: Classes = Classes.standard(),
) -> Replaced {
  spec found = found_by(classes, text.char_list(), result.matches)
  spec written = result.text.char_list()

  claim result.matches == search(text, phrases, policy, classes)
  claim visible(classes, written) == with_replaced(
    visible(classes, text.char_list()),
    found,
    visible(classes, replacement.char_list()),
  )
  claim written == pass.cleaned(policy, classes, written)
  claim never panics
  claim terminates

  chars = text.char_list()
  Outcome { kept, decisions } = take cleaner.run(chars, policy, classes)
  hits = finder.find(kept, phrases, policy, classes)
  proof safety.keeps_visible(policy, classes, Behind {}, [], chars)

  // The matches come first, so that `chars` and `decisions` are freed before the new text is built.
  matches = matching.locate(hits, chars, decisions, classes)
  spliced = replacer.splice(kept, hits, replacement.char_list(), classes)
  Replaced { text: clean_again(spliced, policy, classes), matches }
}

// Returns the cleaned text if it fits in `limit` bytes, or else as much of its start as does. The
// cut falls where a match could end, but not after a virama or between CR and LF. The direction
// controls that it leaves open are closed, within the limit. What's left is then cleaned again.
pub fn shorten(
  text: Str,
  limit: Int,
  policy: Policy = Policy {},
  classes: Classes = Classes.standard(),
) -> Shortened {
  spec cleaned = clean(text, policy, classes).text

  require limit >= 0

  claim result.was_too_long == (cleaned.size > limit)
  claim if result.was_too_long {
    result.text.char_list()
      == pass.cleaned(policy, classes, cut_to(classes, cleaned.char_list(), limit))
  } else {
    result.text == cleaned
  }

  claim never panics
  claim terminates

  // Taking the outcome apart frees its decisions, which a borrow of `kept` would hold to the end.
  Outcome { kept, .. } = take cleaner.run(text.char_list(), policy, classes)
  whole = Text.from_chars(kept)
  if whole.size <= limit { return Shortened { text: whole, was_too_long: false } }
  proof safety.balances(policy, classes, Behind {}, [], text.char_list())
  proof spanning.cleaning_leaves_nothing_adrift(policy, classes, text.char_list())
  left = kept[..shortener.last_cut(kept, limit, classes)]
  proof shortening.cleaning_adds_the_closers(policy, classes, left)
  Shortened { text: clean_again(left, policy, classes), was_too_long: true }
}

// An edit gives hidden characters new neighbors, among which they may have no purpose.
fn clean_again(chars: [Char], policy: Policy, classes: Classes) -> Text {
  spec written = result.char_list()

  claim written == pass.cleaned(policy, classes, chars)
  claim visible(classes, written) == visible(classes, chars)
  claim written == pass.cleaned(policy, classes, written)

  proof safety.keeps_visible(policy, classes, Behind {}, [], chars)
  proof twice.changes_nothing(policy, classes, Behind {}, [], chars)
  Text.from_chars(cleaner.run(chars, policy, classes).kept)
}

// Returns the label that `annotate` uses for a character.
pub fn label(c: Char) -> Text { labels.label(c) }
