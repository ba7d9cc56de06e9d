# invisibles

A Stet package that removes or reveals the hidden characters that serve no purpose where they stand,
such as a zero-width space in a word or an override in a file name. It keeps those that Persian,
Indian scripts and emoji need, closes direction controls that were left open, and gives a reason for
each decision.

Add it with `stet add PATH/TO/THIS/FOLDER text/invisibles`, and then:

```stet
import text/invisibles { Classes, Policy }

fn main() {
  pasted = "in\u{ad}voice\u{200b} 👩\u{200d}🚀"
  report = invisibles.clean(pasted)
  Console.print(report.text)                       // invoice, and the astronaut in one piece
  Console.print(invisibles.annotate(pasted).text)  // in[SHY]voice[ZWSP], and the astronaut
  for decision in report.decisions { Console.print("{decision}") }

  // For user names, keep nothing hidden, and count a blank Braille cell as hidden too.
  var classes = Classes.standard()
  classes.assign("\u{2800}", :invisible)
  Console.print(invisibles.clean("admin\u{2800}", Policy.strict(), classes).text)  // admin
}
```

The decisions print as:

    byte 2: removed [SHY], since the policy doesn't allow it here
    byte 9: removed [ZWSP], since it serves no purpose where it stands
    byte 17: kept [ZWJ], since it joins two emoji into one

demo/main.stet is a longer example.

## Calls
| Call | What it returns |
|-|-|
| `clean(text, policy, classes)` | A `Report`, with the cleaned `text` and the `decisions`. The last two arguments are optional. |
| `annotate(text, policy, classes)` | The same, with a label such as `[ZWSP]` in place of each character that `clean` removes. With `Policy.strict()`, every hidden character is labeled. |
| `label(char)` | That label. |

A `Decision` has the `char`, its byte `offset` in your text, a `reason` (see decision.stet) and an
`action()`, which is `:kept`, `:removed` or `:added`. Time and memory grow in step with the text.

## Policies
`Policy {}` suits prose in any language. Change any field, as in `Policy { soft_hyphens: true }`.
`Policy.strict()` turns them all off, and `Policy.lenient()` turns them all on.

| Field | Default | What it keeps |
|-|-|-|
| `emoji` | true | A joiner between two emoji, one style selector after an emoji or in a keycap, and the tags of a flag such as Scotland's |
| `cursive_joiners` | true | A non-joiner between two letters that would join, and a joiner beside a letter that can, as in Persian |
| `conjunct_joiners` | true | A joiner or non-joiner after a virama, or between a letter and a virama or a script's own mark |
| `ligature_joiners` | false | A joiner or non-joiner between any two letters |
| `variants` | true | One variation selector after an ideograph, a mathematical sign or the like |
| `script_controls` | true | Mongolian's selectors, Hangul's fillers and the grapheme joiner, beside what they act on |
| `word_boundaries` | true | A zero-width space or word joiner next to Thai, Khmer and the like, where there's no space |
| `soft_hyphens` | false | A soft hyphen between two letters |
| `direction` | `:right_to_left` | Direction marks, embeddings and isolates, in lines that have right-to-left text. It can also be `:all_lines` or `:no_lines`. |
| `overrides` | false | Direction overrides too, in those lines |

What's kept can still reorder a line that has right-to-left text, or carry a message in a run of
alternating joiners or marks. So use `Policy.strict()` for source code, names and keys.

## Classes
The rules know a character only by its class, such as `:emoji`, `:virama` or `:joiner`. class.stet
lists them. `Classes.standard()` follows Unicode 17, with Unicode 15's joining types. There, the
hidden characters are the default ignorable ones, the interlinear annotation marks, and the control
characters other than tabs and line breaks. Spaces of any width are visible.

`assign(chars, class)` and `assign_range(first, last, class)` change the classes. Use `:invisible`
to have a character removed, or `:other` to have it left alone. They fail with `FixedClass` if that
would change the class of a line break or a direction control.

## What's proved
These hold of the text that `clean` returns, for every input and every set of classes
(proved.stet). "Visible" and "hidden" mean what the classes say.
- The visible characters are the same, and in the same order.
- A joiner or non-joiner whose visible neighbors make a context that the policy allows is still
  between those neighbors. A doubled one is there at least once.
- Every direction control has its own closer in its own line, and every closer has an opener.
- Cleaning twice gives the same text as cleaning once.
- No override is left unless the policy allows overrides.
- Nothing hidden is left under `Policy.strict()`.
- Nor is anything under the default policy, if the visible characters are all of the classes
  `letter`, `accent`, `keycap_base`, `space`, `line_break` and `other`. In the standard classes,
  those take in ASCII and accented Latin letters, but not curly quotes, which have variants.

## What's only tested
- Which class each character has.
- The contexts of the hidden characters that aren't joiners, and of a non-joiner beside a joiner.
- That cleaning joiners doesn't change the shape of an Arabic letter, and that a lenient policy
  leaves each character under the same direction controls.
- The decisions, with their offsets and reasons, and everything about `annotate`. The indexes and
  sums that they use are checked at run time.
- That texts of millions of characters are cleaned quickly, whatever their shape (test/large.stet).
