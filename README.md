# invisibles

A Stet package that removes or reveals the hidden characters that serve no purpose where they stand,
such as a zero-width space in a word or an override in a file name. It keeps those that Persian,
Indian scripts and emoji need, closes direction controls that were left open, and gives a reason for
each decision. It also searches and replaces through hidden characters, and shortens a text to fit a
limit.

Add it with `stet add PATH/TO/THIS/FOLDER text/invisibles`, and then:

```stet
import text/invisibles { Classes, Policy }

fn main() {
  pasted = "in\u{ad}voice\u{200b} 👩\u{200d}🚀"
  report = invisibles.clean(pasted)
  Console.print(report.text)                       // invoice, and the astronaut in one piece
  Console.print(invisibles.annotate(pasted).text)  // in[SHY]voice[ZWSP], and the astronaut
  for decision in report.decisions { Console.print("{decision}") }

  // For user names, keep nothing hidden, and count a blank Braille cell as hidden too.
  var classes = Classes.standard()
  classes.assign("\u{2800}", :invisible)
  Console.print(invisibles.clean("admin\u{2800}", Policy.strict(), classes).text)  // admin
}
```

The decisions print as:

    byte 2: removed [SHY], since the policy doesn't allow it here
    byte 9: removed [ZWSP], since it serves no purpose where it stands
    byte 17: kept [ZWJ], since it joins two emoji into one

demo/main.stet is a longer example.

## Calls
| Call | What it returns |
|-|-|
| `clean(text, policy, classes)` | A `Report`, with the cleaned `text` and the `decisions`. The last two arguments are optional. |
| `annotate(text, policy, classes)` | The same, with a label such as `[ZWSP]` in place of each character that `clean` removes. With `Policy.strict()`, every hidden character is labeled. |
| `label(char)` | That label. |
| `search(text, phrases, policy, classes)` | Each `Match` of a phrase, in order. The policy and classes are optional here too. |
| `replace(text, phrases, replacement, policy, classes)` | A `Replaced`, with those `matches` and the new `text`. |
| `shorten(text, limit, policy, classes)` | A `Shortened`, with a `text` of at most `limit` UTF-8 bytes, and whether the cleaned text `was_too_long`. |

A `Decision` has the `char`, its byte `offset` in your text, a `reason` (see decision.stet) and an
`action()`, which is `:kept`, `:removed` or `:added`. Time and memory grow in step with the text.

## Searching and replacing
```stet
import text/invisibles

fn main() {
  pasted = "\u{feff}my pass\u{200b}word"
  for found in invisibles.search(pasted, ["pass", "password"]) {
    Console.print("phrase {found.phrase} at {found.line}:{found.column}")  // phrase 1 at 1:4
    Console.print("bytes {found.start} to {found.end}")                    // bytes 6 to 17
  }

  Console.print(invisibles.replace(pasted, ["password"], "***").text)  // my ***
}
```

A phrase matches where its visible characters are the text's, code point for code point, even inside
a word or across lines. One with nothing visible never matches. **Case, composed accents and
look-alike letters aren't folded.** So `pass` doesn't find `Pass`, é doesn't find e with a combining
accent, and a Latin a doesn't find a Cyrillic one.
- Hidden characters in the text and the phrase are skipped, but the two have to agree on whether a
  kept joiner joins two emoji, and on a flag's kept tags. "Kept" means that cleaning that text or
  phrase would keep it, so a flag with junk among its tags counts as a bare black flag.
- No match starts or ends between two joined emoji, or ends before a combining mark, a skin tone or
  a trailing character, such as Thai's vowel AM (see Classes).
- No match starts or ends inside a country's flag, so 🇸🇪 isn't found in 🇺🇸🇪🇸. Flag letters pair off
  from the first of their run, as if there were no hidden characters. A letter that's left over
  stands alone.
- Matches don't overlap. The earliest wins, then the one with the most visible characters, then the
  phrase that's listed first.

A `Match` has its `phrase`, as an index in your list, and its `start` and `end` as byte offsets in
your text. It runs from its first visible character through its last, and through that one's kept
selector or tags. Its `line` and `column` count from 1, as if there were no hidden characters.
Columns count code points, and CR LF is one line end.

`replace` cleans the text, puts the replacement in place of each match, and cleans that again. **It
doesn't search again,** so the new text can have a phrase in it: replacing `ab` by nothing in `aabb`
gives `ab`.
- A match's hidden characters go with it, apart from the direction controls whose partners are
  outside that match. Those stay, in order, straight after the replacement.
- The replacement's stray closers go, and what it leaves open is closed. Otherwise its hidden
  characters are judged where they land.

For given phrases and replacement, time and memory grow in step with the text. The search follows
all the phrases at once, however alike they start or end, so looking for 100,000 links in a megabyte
takes about a second. There are two limits:
- **A very long phrase that nearly matches everywhere is slow.** From each visible character, the
  search reads on for as long as any phrase agrees with the text, which can add up to minutes.
- **Each call reads the whole list again.** With a long list, search many short texts as one.

## Shortening
```stet
import text/invisibles

fn main() {
  Console.print(invisibles.shorten("in\u{ad}voice\u{200b}", 7).text)  // invoice

  preview = invisibles.shorten("Hi 👩\u{200d}🚀!", 13)
  Console.print("[{preview.text}] {preview.was_too_long}")  // [Hi ] true
}
```

`shorten` cleans the text first, so junk takes up no room. If the cleaned text fits, that's the
answer. Otherwise you get as much of its start as fits, which may be nothing. No dots are added, and
spaces aren't trimmed. The policy and classes are optional, and a limit below zero panics.
- The cut falls where a match could end: after a visible character and its kept selector or tags,
  never between joined emoji or inside a country's flag, and never before a combining mark, a skin
  tone or a trailing character. Nor does it fall after a virama, or between CR and LF. It may fall
  inside a word.
- **Direction controls that the cut leaves open are closed.** Each closer takes 3 bytes of the
  limit.
- What's left is then cleaned again, with the same policy and classes. That removes a hidden
  character whose purpose was cut off, such as a direction mark in a line whose right-to-left text
  is gone. The cut doesn't move to fill the room that this frees.

Time and memory grow in step with the whole text, however small the limit is.

## Policies
`Policy {}` suits prose in any language. Change any field, as in `Policy { soft_hyphens: true }`.
`Policy.strict()` turns them all off, and `Policy.lenient()` turns them all on.

| Field | Default | What it keeps |
|-|-|-|
| `emoji` | true | A joiner between two emoji, one style selector after an emoji or in a keycap, and the tags of the flags of England, Scotland and Wales |
| `cursive_joiners` | true | A non-joiner between two letters that would join, and a joiner beside a letter that can, as in Persian |
| `conjunct_joiners` | true | A joiner or non-joiner after a virama, or between a letter and a virama or a script's own mark |
| `ligature_joiners` | false | A joiner or non-joiner between any two letters |
| `variants` | true | One variation selector after an ideograph, a mathematical sign or the like |
| `script_controls` | true | Mongolian's selectors and separator, Hangul's fillers and the grapheme joiner, beside what they act on |
| `word_boundaries` | true | A zero-width space or word joiner next to Thai, Khmer and the like, where there's no space, but not before a combining mark |
| `soft_hyphens` | false | A soft hyphen between two letters |
| `direction` | `:right_to_left` | Direction marks, embeddings and isolates, in lines that have right-to-left text. It can also be `:all_lines` or `:no_lines`. |
| `overrides` | false | Direction overrides too, in those lines |

## Empty pairs and long runs
Under every policy, an empty pair is removed. That's an opening direction control, with its closer
if it has one, that has no visible character and no direction mark inside it, at any depth.

Every policy cuts long runs short, too. Between two visible characters, or between one and the edge
of its line, no more than these stay, of those that the other rules would keep:
- the first two joiners and the first two non-joiners
- the first four openers, each with its closer
- the first four direction marks, counted anew after each direction control that's kept or added
- the first soft hyphen, the first Mongolian separator and the first grapheme joiner
- the first word boundary, which is a zero-width space or a word joiner
- the first eight cluster controls, which lay out Hangul, Duployan and music

These are counted by class. A hidden character that repeats the one just kept is removed too, unless
it's a flag's tag or a direction control.

An empty pair's opener and a character that's cut get the reason `:no_purpose`. **Removing an empty
isolate, or cutting a run, may change how that line is drawn.**

What's kept can still reorder a line that has right-to-left text. **A message can still be spread
thinly through a long text,** in joiners, direction marks and controls, selectors, and the choice
among three flags. So use `Policy.strict()` for source code, names and keys.

## Classes
The rules know a character only by its class, such as `:emoji`, `:virama` or `:joiner`. class.stet
lists them. `Classes.standard()` follows Unicode 17, with Unicode 15's joining types. There, the
hidden characters are the default ignorable ones, the interlinear annotation marks, and the control
characters other than tabs and line breaks. Spaces of any width are visible.

A trailing character is drawn as part of the one before it, so no cut falls and no match ends before
it. But cleaning doesn't take it for a combining mark. There are three such classes:

| Class | Its standard members | Cleaned as |
|-|-|-|
| `:trailing_unspaced_letter` | The Thai and Lao vowel AM, as in น้ำ | `:unspaced_letter` |
| `:trailing_letter` | The halfwidth voicing marks, as in ｶﾞ | `:letter` |
| `:trailing_cluster_part` | Hangul's vowel and final jamo, and the 32 marks of music and Duployan | `:cluster_part` |

Those classes don't cover all that Unicode draws as one character. **A cut or a match can still
split** Kirat Rai's vowel signs, a Hangul initial from the initial or syllable after it, or a
prefixed sign such as Arabic's U+0600 from what follows.

Since the rules don't know exact sequences, every policy loses the hidden character of these real
ones:
- a slashed zero, which is 0 and U+FE00
- the alternate forms of five Manichaean letters, which are U+10AC5, U+10AC6, U+10AD6, U+10AD7 or
  U+10AE1, and U+FE00
- a digit, # or * in text or emoji style (U+FE0E or U+FE0F) with no keycap after it
- a joiner between a dotted circle and a virama

They also keep some that do nothing, such as an undefined variant of an ideograph.

A flag's tags are the one exception to going by class, since they can spell a message. They're kept
only where they spell exactly `gbeng`, `gbsct` or `gbwls`, for England, Scotland and Wales. **Every
other region loses its flag,** under every policy. Its tags and end tag are said to serve no
purpose, and a bare black flag is left.

`assign(chars, class)` and `assign_range(first, last, class)` change the classes. Use `:invisible`
to have a character removed, or `:other` to have it left alone. They fail with `FixedClass` if that
would change the class of a line break or a direction control. `assign_range` panics if `first`
comes after `last`.

## What's proved
These hold for every text, policy and set of classes (proved.stet and invisibles.stet). A "purpose"
is one of the contexts in the table of policies, and proofs/purposes.stet says exactly what they
are. An "opener" is a direction control that starts an embedding, an override or an isolate, and a
"closer" ends one. The proofs about searching take a few claims of Stet's own library on trust.

"Visible", "hidden", "letter", "emoji", "right-to-left", "combining mark" and "trailing character"
mean what the classes say, and which class a character has is only tested.

**What's safe**
- After cleaning, the visible characters are the same code points, in the same order. Two that a
  removed character kept apart may now be drawn as one.
- In the cleaned text, every opener has its own closer in its own line, and every closer has an
  opener. That goes for line breaks that you add to the classes too.
- Cleaning twice gives the same text as cleaning once.
- `clean`, `annotate`, `search`, `replace` and `shorten` always return, unless memory runs out or a
  limit is below zero.
- `assign` and `assign_range` change just the characters that you name. Given a range that's in
  order, they fail only if one of those has a fixed class that would change, and then they change
  nothing.

**What's kept,** if the policy allows it
- Each of these stays between its visible neighbors, if they give it a purpose. One that's there
  several times is only proved to stay at least once.
  - a joiner, a non-joiner, a soft hyphen, a grapheme joiner or Mongolian's separator
  - the first word boundary there, and the first 8 cluster controls, such as Hangul's fillers
  - an opener whose pair isn't empty
  - a direction mark that isn't inside a word, or that has a non-empty embedding or isolate opening
    between it and the next visible character
- The exception is a long run. A character may go if the limit for its kind was already reached
  between those neighbors, and then a full limit's worth of that kind is left there.
- Direction marks are counted anew after each direction control that's kept or added, so the limit
  never removes one of the first four after such a control.
- An emoji, a keycap, an ideograph, a Mongolian letter or a sign with variants keeps the selector
  that's straight after it, if that's a kind of selector that it takes.
- The flags of England, Scotland and Wales stay in one piece.

**What's removed**
- Every hidden character in the cleaned text has a purpose there that the policy allows. So no
  override is left unless the policy allows them, and nothing hidden is under `Policy.strict()`.
- No empty pair is left. After each opener, a visible character or a direction mark comes before any
  closer does.
- No run of joiners, non-joiners, openers, direction marks, soft hyphens, Mongolian separators or
  grapheme joiners is left over its limit.
- A selector is left only straight after a visible character, and a direction mark inside a word
  only if a direction control is there too.
- A tag is left only in a whole flag of England, Scotland or Wales. With the standard classes, that
  goes for every character from U+E0000 to U+E007F.
- At most one word boundary and 8 cluster controls are left between two visible characters. Nothing
  hidden is left straight after a copy of itself, apart from tags and direction controls.
- Between a letter and its combining mark, only joiners and selectors are left, apart from direction
  controls and the direction marks beside them.
- Under the default policy, nothing hidden is left between plain neighbors, whatever else is in the
  text. The exception is direction marks and controls, in a line that has right-to-left text. Plain
  means the classes `letter`, `trailing_letter`, `keycap_base`, `space`, `line_break` and `other`,
  with or without an `accent`. In the standard classes, those take in ASCII and accented Latin
  letters.

**What you're told**
- Each hidden character has exactly one decision, in order and at its byte offset.
- Doing what the decisions say to your text gives the cleaned text.
- A reason for keeping a character is a purpose that it has there. `:left_to_right` and
  `:forces_order` are only given where they're true. For the other reasons, the proof rules out
  some wrong uses, and the rest is only tested.
- `annotate` makes the same decisions as `clean`. Its text is the cleaned text, with `label(char)`
  in the place of each character that was removed.

**What's found and replaced**
- `search` finds exactly the matches that the rules above give (proofs/occurrences.stet), with their
  lines and columns.
- The visible characters that begin within a match's bytes are just its phrase's. That its `start`
  and `end` never fall inside a character, so that you can slice your text there, is only tested.
- No hidden character can hide a phrase, other than a kept joiner between emoji or a flag's kept
  tags. Even those can't hide a phrase that has no emoji or skin tone.
- Wherever a phrase could match, some match covers at least its first character. If two overlap, the
  rest of the one that loses may be in no match.
- No match starts or ends inside a country's flag.
- A text and its cleaned text match the same phrases at the same lines and columns.
- `replace` returns the search's matches. Its text has your text's visible characters, with the
  replacement's in place of each match's.
- Cleaning a replaced text changes nothing, and no direction control in it stays open past its line.

**What's left of a shortened text**
- It's never over its limit, and its visible characters are the first ones of your text, in order.
- It's said to be too long just when the cleaned text is, and otherwise it's the cleaned text.
- A text that's too long is cut at the last place that the rules above allow (proofs/cuts.stet) and
  that fits with its closers. You get just what cleaning that start and those closers gives.
- No cut parts a character from its combining mark, skin tone or trailing character, a virama from
  the next visible character, CR from LF, or the letters of a country's flag.
- Cleaning it changes nothing, and no direction control in it stays open past its line.

## What's only tested
- A match's exact byte offsets: that they fall between characters, and which hidden characters at
  its edges it takes in. Also which hidden characters a replaced text keeps.
  tests/search_model.tests has a slow model of both calls.
- Which class each character has. tests/data.tests checks every code point, against Unicode's
  properties, ICU's (tests/reference/) or a list. ICU's are from Unicode 15, so nothing independent
  checks the joining types of six later Arabic letters.
- That no cut falls and no match ends before any visible character that Unicode counts as part of a
  Latin letter or a Hangul syllable before it, apart from five vowel signs of Kirat Rai. Also that
  trailing characters are cleaned as the table above says (tests/graphemes.tests).
- The labels, the wording of the reasons, and the defaults of a policy.
- That a selector is kept when there's junk before it, a non-joiner when it needs the joiner before
  it for its purpose, and a direction mark inside a word when it follows a control or comes before
  an override.
- Which closer goes with which opener, so that a lenient policy leaves each character under the same
  direction controls, up to the limit on openers. The proof is only that they balance.
- That what's left of a long run is exactly its first few. tests/direction_model.tests has a slow
  model of marks and controls.
- That a well-formed line reads in the same order after a lenient cleaning, unless it has a
  direction mark inside a word or a run over a limit. One that has an empty isolate reads as it
  would without its empty pairs. The test's lines have no digits, brackets or first-strong isolates.
  With digits it can fail: in a right-to-left line, removing the junk from `10-[CGJ]20` swaps the
  order in which the two numbers are drawn.
- That a joiner is dropped as `:repeated` only straight after a kept copy of itself, so that a
  joiner, a non-joiner and a joiner all stay.
- When else `:repeated` is given, which reason a removed closer gets, and the choice between
  `:no_purpose` and `:not_allowed` where it depends on other hidden characters. That includes the
  reason for an empty pair's opener, and for a character over a limit.
- That cleaning joiners doesn't change the shape of an Arabic letter, unless a run is cut.
- That texts of millions of characters are cleaned quickly, whatever their shape (test/large.stet),
  and that large ones are searched, replaced and shortened quickly (test/large_search.stet and
  test/large_shorten.stet), however alike the phrases are (test/alike_phrases.stet).
- That a program that adds the package can be released, whichever calls it makes (test/release.sh,
  and slow/release_every_mix.sh for every set of the calls).
