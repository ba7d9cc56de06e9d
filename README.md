# invisibles

Pasted text often carries characters that you can't see. A zero-width space can hide a word from a
search, and a direction override can disguise a file name. But Persian, Indian scripts and emoji
need some of those same characters, so you can't just remove them all.

This Stet package judges each hidden character by its neighbors. It removes or labels those that
serve no purpose, keeps those that do, closes any direction control that was left open, and gives a
reason for each decision. It can also search and replace through hidden characters, and shorten a
text to fit a limit.

## Getting started
Add the package from your project's folder:

```sh
stet add PATH/TO/THIS/FOLDER text/invisibles
```

Then put this in src/main.stet, and run it with `stet run src/main.stet`:

```stet
import text/invisibles

fn main() {
  // The word has a soft hyphen in it, and a zero-width space after it.
  pasted = "in\u{ad}voice\u{200b}"
  report = invisibles.clean(pasted)
  Console.print(report.text)
  for decision in report.decisions { Console.print("{decision}") }
  Console.print(invisibles.annotate(pasted).text)
}
```

It prints:

```text
invoice
byte 2: removed [SHY], since the policy doesn't allow it here
byte 9: removed [ZWSP], since it serves no purpose where it stands
in[SHY]voice[ZWSP]
```

A *policy* says which purposes count, and the *classes* say what kind of character each one is. The
defaults suit prose in any language. demo/main.stet is a longer example, which changes both.

## Before you rely on it
- **By default, a line with no right-to-left text loses its direction characters.** That spoils an
  Arabic date or a Hebrew amount that's alone in a table's cell, and a template's isolates.
  `Policy { direction: :all_lines }` keeps them.
- **Removing a control character can merge two fields or numbers.** `12`, U+001F and `34` become
  `1234`, so split your records before you clean them.
- **Cleaning can change how a line is drawn.** Removing an empty isolate or the end of a long run
  may do that. So can removing junk beside digits: in a right-to-left line, taking the grapheme
  joiner out of `10-[CGJ]20` swaps the order in which the two numbers are drawn.
- **A cleaned text can still mislead.** What's kept can reorder a line that has right-to-left text.
  A message can be spread thinly through a long text, in joiners, direction marks and controls,
  selectors, and the choice among three flags. Use `Policy.strict()` for source code, names and
  keys.
- **A cut or a match can still split a few characters.** It can split Kirat Rai's vowel signs, a
  Hangul initial from the initial or syllable after it, or a prefixed sign such as Arabic's U+0600
  from what follows.
- **Cleaning needs about twenty times the text's size in memory.** Searching, replacing and
  shortening need about forty times.
- **A program that says `must not panic` can't be released with a call of `clean`.** One that says
  `must only panic explicitly` can.

## Calls
Every call that takes a policy and classes lets you leave them out.

| Call | What it returns |
|-|-|
| `clean(text, policy, classes)` | A `Report`, with the cleaned `text` and the `decisions`. |
| `annotate(text, policy, classes)` | The same, with a label such as `[ZWSP]` in place of each character that `clean` removes. With `Policy.strict()`, every hidden character is labeled. |
| `label(char)` | That label. |
| `search(text, phrases, policy, classes)` | Each `Match` of a phrase, in order. |
| `replace(text, phrases, replacement, policy, classes)` | A `Replaced`, with those `matches` and the new `text`. |
| `shorten(text, limit, policy, classes)` | A `Shortened`, with a `text` of at most `limit` UTF-8 bytes, and whether the cleaned text `was_too_long`. |

A `Decision` has the `char`, its byte `offset` in your text, a `reason` (see decision.stet) and an
`action()`, which is `:kept`, `:removed` or `:added`. Time and memory grow in step with the text.

## Policies
`Policy {}` suits prose in any language. Change any field, as in `Policy { soft_hyphens: true }`.
`Policy.strict()` turns them all off, and `Policy.lenient()` turns them all on.

| Field | Default | What it keeps |
|-|-|-|
| `emoji` | true | A joiner between two emoji, one style selector after an emoji or in a keycap, and the tags of the flags of England, Scotland and Wales |
| `cursive_joiners` | true | A non-joiner between two letters that would join, and a joiner beside a letter that can, as in Persian |
| `conjunct_joiners` | true | A joiner or non-joiner after a virama, or between a letter and a virama or a script's own mark |
| `ligature_joiners` | false | A joiner or non-joiner between any two letters |
| `variants` | true | One variation selector after an ideograph, a mathematical sign or the like |
| `script_controls` | true | Mongolian's selectors and separator, Hangul's fillers and the grapheme joiner, beside what they act on |
| `word_boundaries` | true | A zero-width space or word joiner next to Thai, Khmer and the like, where there's no space, but not before a combining mark |
| `soft_hyphens` | false | A soft hyphen between two letters |
| `direction` | `:right_to_left` | Direction marks, embeddings and isolates, in lines that have right-to-left text. It can also be `:all_lines` or `:no_lines`. |
| `overrides` | false | Direction overrides too, in those lines |

## Empty pairs and long runs
An *opener* is a direction control that starts an embedding, an override or an isolate, and a
*closer* ends one. Every policy removes an empty pair. That's an opener, with its closer if it has
one, that has no visible character and no direction mark inside it, at any depth.

Every policy limits long runs, too. Between two visible characters, or between one and the edge of
its line, no more than these stay, of those that the other rules would keep:
- the first two joiners and the first two non-joiners
- the first four openers, each with its closer
- the first four direction marks, counted anew after each direction control that's kept or added
- the first soft hyphen, the first Mongolian separator and the first grapheme joiner
- the first word boundary, which is a zero-width space or a word joiner
- the first eight cluster controls, which lay out Hangul, Duployan and music

These are counted by class. An empty pair's opener gets the reason `:no_purpose`, and so does a
character that's over its limit. A hidden character that repeats the one just kept is removed as
`:repeated`, unless it's a flag's tag or a direction control.

## Classes
The rules know a character only by its class, such as `:emoji`, `:virama` or `:joiner`. class.stet
lists them. The default, `Classes.standard()`, follows Unicode 17, with Unicode 15's joining types.
There, the hidden characters are the default ignorable ones, the interlinear annotation marks, and
the control characters other than tabs and line breaks. Spaces of any width are visible.

A trailing character is drawn as part of the one before it, so no cut falls and no match ends before
it. But cleaning doesn't take it for a combining mark. There are three such classes:

| Class | Its standard members | Cleaned as |
|-|-|-|
| `:trailing_unspaced_letter` | The Thai and Lao vowel AM, as in น้ำ | `:unspaced_letter` |
| `:trailing_letter` | The halfwidth voicing marks, as in ｶﾞ | `:letter` |
| `:trailing_cluster_part` | Hangul's vowel and final jamo, and the 32 marks of music and Duployan | `:cluster_part` |

Since the rules don't know exact sequences, every policy loses the hidden character of these real
ones:
- a slashed zero, which is 0 and U+FE00
- the alternate forms of five Manichaean letters, which are U+10AC5, U+10AC6, U+10AD6, U+10AD7 or
  U+10AE1, and U+FE00
- a digit, # or * in text or emoji style (U+FE0E or U+FE0F) with no keycap after it
- a joiner between a dotted circle and a virama

They also keep some that do nothing, such as an undefined variant of an ideograph.

A flag's tags are the one exception to going by class, since they can spell a message. They're kept
only where they spell exactly `gbeng`, `gbsct` or `gbwls`, for England, Scotland and Wales. **Every
other region loses its flag,** under every policy. Its tags and end tag are said to serve no
purpose, and a bare black flag is left.

`assign(chars, class)` and `assign_range(first, last, class)` change the classes. Use `:invisible`
to have a character removed, or `:other` to have it left alone. They fail with `FixedClass` if that
would change the class of a line break or a direction control. `assign_range` panics if `first`
comes after `last`.

```stet
import text/invisibles { Classes, Policy }

fn main() {
  // For user names, keep nothing hidden, and count a blank Braille cell as hidden too.
  var classes = Classes.standard()
  classes.assign("\u{2800}", :invisible)
  Console.print(invisibles.clean("admin\u{2800}", Policy.strict(), classes).text)  // admin
}
```

## Searching and replacing
```stet
import text/invisibles

fn main() {
  pasted = "\u{feff}my pass\u{200b}word"
  for found in invisibles.search(pasted, ["pass", "password"]) {
    Console.print("phrase {found.phrase} at {found.line}:{found.column}")  // phrase 1 at 1:4
    Console.print("bytes {found.start} to {found.end}")                    // bytes 6 to 17
  }

  Console.print(invisibles.replace(pasted, ["password"], "***").text)  // my ***
}
```

A phrase matches where its visible characters are the text's, code point for code point, even inside
a word or across lines. One with nothing visible never matches. **Case, composed accents and
look-alike letters aren't folded.** So `pass` doesn't find `Pass`, é doesn't find e with a combining
accent, and a Latin a doesn't find a Cyrillic one.
- Hidden characters in the text and the phrase are skipped, but the two have to agree on whether a
  kept joiner joins two emoji, and on a flag's kept tags. "Kept" means that cleaning that text or
  phrase would keep it, so a flag with junk among its tags counts as a bare black flag.
- No match starts or ends between two joined emoji, or ends before a combining mark, a skin tone or
  a trailing character, such as Thai's vowel AM (see Classes).
- No match starts or ends inside a country's flag, so 🇸🇪 isn't found in 🇺🇸🇪🇸. Flag letters pair off
  from the first of their run, as if there were no hidden characters. A letter that's left over
  stands alone.
- Matches don't overlap. The earliest wins, then the one with the most visible characters, then the
  phrase that's listed first. The rest of the one that loses may be in no match, so replacing
  `my pass` and `password` by `***` in `my password` gives `***word`.

A `Match` has its `phrase`, as an index in your list, and its `start` and `end` as byte offsets in
your text. It runs from its first visible character through its last, and through that one's kept
selector or tags. Its `line` and `column` count from 1, as if there were no hidden characters.
Columns count code points, and CR LF is one line end.

`replace` cleans the text, puts the replacement in place of each match, and cleans that again. **It
doesn't search again,** so the new text can have a phrase in it: replacing `ab` by nothing in `aabb`
gives `ab`.
- A match's hidden characters go with it, apart from the direction controls whose partners are
  outside that match. Those stay, in order, straight after the replacement.
- The replacement's stray closers go, and what it leaves open is closed. Otherwise its hidden
  characters are judged where they land.

For given phrases and replacement, time and memory grow in step with the text. The search follows
all the phrases at once, however alike they start or end, so looking for 100,000 links in a megabyte
takes about a second. There are two limits:
- **A very long phrase that nearly matches everywhere is slow.** From each visible character, the
  search reads on for as long as any phrase agrees with the text, which can add up to minutes.
- **Each call reads the whole list again.** With a long list, search many short texts as one.

## Shortening
```stet
import text/invisibles

fn main() {
  Console.print(invisibles.shorten("in\u{ad}voice\u{200b}", 7).text)  // invoice

  preview = invisibles.shorten("Hi 👩\u{200d}🚀!", 13)
  Console.print("[{preview.text}] {preview.was_too_long}")  // [Hi ] true
}
```

`shorten` cleans the text first, so junk takes up no room. If the cleaned text fits, that's the
answer. Otherwise you get as much of its start as fits, which may be nothing. No dots are added, and
spaces aren't trimmed. A limit below zero panics.
- The cut falls where a match could end: after a visible character and its kept selector or tags,
  never between joined emoji or inside a country's flag, and never before a combining mark, a skin
  tone or a trailing character. Nor does it fall after a virama, or between CR and LF. It may fall
  inside a word.
- **Direction controls that the cut leaves open are closed.** Each closer takes 3 bytes of the
  limit.
- What's left is then cleaned again, with the same policy and classes. That removes a hidden
  character that has lost its purpose, such as a direction mark in a line whose right-to-left text
  is gone. The cut doesn't move to fill the room that this frees.

Time and memory grow in step with the whole text, however small the limit is.

## What's proved
Stet proves these promises for every text, policy and set of classes. proved.stet and
invisibles.stet state them exactly. Words such as "visible", "letter" and "emoji" mean what the
classes say, and a "purpose" is one of the contexts in the table of policies. The proofs take some
claims of Stet's own library on trust.

The four main promises are about cleaning:
1. **Visible characters never change.** They are the same code points, in the same order, though two
   that a removed character kept apart may now be drawn as one.
2. **A joiner that your policy allows is kept** between the same visible neighbors, unless its run
   is over the limit. One that's there several times is proved to stay at least once.
3. **No direction control stays open past the end of its line,** and every closer has an opener.
4. **Cleaning twice gives the same text as cleaning once.**

These are proved too:
- **Other characters that your policy allows are kept.** The promise about joiners also covers
  non-joiners, soft hyphens, word boundaries, cluster controls, grapheme joiners, Mongolian
  separators, openers whose pair isn't empty, and direction marks that aren't inside a word. An
  allowed selector stays if it's straight after its character, and the three regions' flags stay
  whole.
- **Whatever stays hidden has a purpose** that the policy allows, so `Policy.strict()` leaves
  nothing hidden. There's no empty pair, no run over its limit and no tag outside the three flags.
  By default, nothing hidden is left between plain neighbors such as English letters, apart from
  direction characters in a line that has right-to-left text.
- **The report says what was done.** Each hidden character has one decision, in order and at its
  offset, and following the decisions gives the cleaned text. A reason for keeping a character is a
  purpose that it has there. `annotate` makes the same decisions, and labels just what's removed.
- **A search finds exactly the matches that its rules give,** with their lines and columns, and it
  finds the same ones in the cleaned text. No hidden character can hide a phrase that has no emoji
  or skin tone, and no match splits a country's flag.
- **Replacing changes no visible character outside the matches,** and puts the replacement's visible
  characters in place of each one.
- **A shortened text fits its limit,** and shows the first of your visible characters. It's cut only
  if it was too long, and then at the last place that fits and that its rules allow.
- **A replaced or shortened text is clean,** so cleaning it changes nothing and it leaves no
  direction control open.
- **`clean`, `annotate`, `search`, `replace` and `shorten` always return,** unless memory runs out
  or a limit is below zero.
- **Assigning a class changes just the characters that you name,** and changes nothing if it fails.

## What's only tested
- **The class of each character is only tested.** The tests check every code point against Unicode's
  properties, ICU's or a list, and compare cuts and matches with Unicode's boundaries after a Latin
  letter and a Hangul syllable. Nothing independent checks the joining types of six Arabic letters
  that are newer than Unicode 15.
- **A match's exact byte offsets are only tested,** including that you can slice your text there. So
  is which hidden characters a replaced text keeps.
- **Some rules that depend on other hidden characters are only tested.** Those keep a selector that
  has junk before it, a non-joiner that needs the joiner before it, and a direction mark inside a
  word that follows a control or comes before an override. They also say which closer goes with
  which opener, and that what's left of a long run is its first few.
- **The reasons for removing a character are partly only tested.** `:left_to_right` and
  `:forces_order` are proved to be true where they're given, and the choice among the others is
  tested. So are the labels, the wording of the reasons and a policy's defaults.
- **How a cleaned text is drawn is only tested.** Arabic letters keep their shapes unless a run is
  over its limit. After a lenient cleaning, a well-formed line reads in the same order unless it has
  an empty isolate, a direction mark inside a word or a run over a limit. The lines in that test
  have no digits, brackets or first-strong isolates.
- **Speed and memory are only tested.** The tests time texts of millions of characters and long
  lists of similar phrases, and count each call's work and memory on smaller texts.
- **Releasing a program that adds the package is only tested,** for each of the calls.

## Working on the package
invisibles.stet has the calls. cleaner.stet makes the pass over a text, rules.stet judges a
character by its neighbors, and limits.stet limits runs. proved.stet states the laws, and proofs/
has their terms and lemmas. NOTES.md has the rules that must always hold, and the finer ones that
this page leaves out.

| Where | What it holds | How to run it |
|-|-|-|
| tests/ | Tests of the public calls, by topic. Each `*_model.tests` compares a call with a slow model. helpers.tests, generated.tests and model.tests hold what they share. | `stet test` |
| A .tests file beside a module | Tests of that module's private parts. | `stet test` |
| test/ | Programs that time large texts, a Python script that counts the calls' work and memory, and a script that releases users' programs and runs this page's first example. | `stet test --scripts` |
| slow/ | A script that takes too long to run for every change. It releases a program for every set of the calls. | `slow/release_every_mix.sh` |

A change has to pass `stet prove --thorough`, and then `stet test --thorough --scripts`.
