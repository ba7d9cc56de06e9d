# Notes

## Open questions
- **Should the rest of what Unicode draws as one character stay together too?** We keep to the
  owner's list of trailing characters. So a cut may still fall, and a match end, between two vowel
  signs of Kirat Rai (U+16D63 and U+16D67 to U+16D6A), between a Hangul initial and another initial
  or a whole syllable, and after a prefixed sign such as Arabic's U+0600.

## Rules that must always hold
1. After cleaning, every character that I can see is still there, in the same order, and none is
   added. That means code points, so two that a removed character kept apart may merge, as 👍 and a
   skin tone do.
2. A joiner that stands where my policy allows one is never lost. No policy allows one that's over
   the limit in rule 8.
3. No direction control stays open past the end of its line.
4. Cleaning twice gives the same text as cleaning once.
5. I'm told what happened to every hidden character, and why.
6. The labeled version shows exactly what cleaning would remove, and changes nothing else.
7. No empty pair of direction controls is left in a cleaned text.
8. Between two visible characters, or between one and the edge of its line, no more are left than
   two joiners, two non-joiners, four openers, four direction marks, one soft hyphen, one Mongolian
   separator and one grapheme joiner, counted by class. The count of marks starts again after each
   direction control that's kept or added.
9. No hidden character can hide a phrase from a search, other than a kept joiner between emoji or a
   flag's kept tags. So a text and its cleaned text match the same phrases at the same lines and
   columns.
10. Replacing changes no visible character outside the matches.
11. A replaced text is clean: cleaning it changes nothing, and no direction control stays open past
    its line.
12. No match starts or ends inside a country's flag, and no cut falls there. Flag letters pair off
    from the first of their run, as if there were no hidden characters.
13. A shortened text is clean, so that cleaning it changes nothing, and is never over its limit.
14. A shortened text's visible characters are the first ones of my text, in order.
15. A program that adds the package can be released, whichever calls it makes.
16. With the standard classes, no tag is left in a cleaned text outside the flags of England,
    Scotland and Wales.

## Other rules
- The rules go by classes, and not by exact sequences, apart from a region's code. The standard
  classes are the default, and the user can change any but those of line breaks and direction
  controls.
- A line ends at LF, CR, VT, FF, NEL, U+2028 and U+2029, and at the end of the text. U+001C to
  U+001E don't end one. They are removed like any control character.
- By default, direction marks and controls are removed from a line with no right-to-left text.
- A hidden character is judged by the visible ones around it and by the hidden ones that are kept,
  so junk beside a joiner doesn't cost the joiner.
- A hidden character that repeats the one just kept is removed, unless it's a flag's tag or a
  direction control. So a doubled joiner is cut to one.
- Between two visible characters, only the first zero-width space or word joiner is kept, and only
  the first 8 of Hangul's, Duployan's or music's controls. Two notes can need that many.
- A character that's over a limit of rule 8 is said to serve no purpose, if it would otherwise have
  stayed. That holds even where it only follows a kept copy of itself because something between
  them was cut. One that the other rules remove gets their reason.
- A Mongolian variation selector is kept only straight after its letter or that letter's mark, so
  one that follows a kept joiner is removed.
- A non-joiner between a cursive letter and a joiner is kept, since it changes the letter's shape.
  It goes if that joiner is over the limit, unless it has another purpose.
- Adlam's nasalization sign and Syriac's abbreviation mark count as marks, since letters join across
  them. Like other marks, they don't make a line right-to-left by themselves.
- A flag's tags and end tag come straight after its black flag. If anything else is among them, they
  are all removed. The black flag and the end tag go by class. The five tags need both their code
  points and the class `flag_tag`, so a user's classes can't add a code.
- A zero-width space, word joiner or non-joiner between two flag letters is kept, so that they don't
  become a flag.
- A direction mark inside a word is removed under every policy, unless a control that's kept comes
  before it between the same visible characters, or an opener that's kept comes after it. Inside a
  word means between two letters, or between a letter and its combining mark.
- An opener with no visible character and no direction mark inside it, at any depth, is removed
  wherever it stands, and no closer is added for it. Under every policy, its reason is that it
  serves no purpose.
- When an opener is removed, so is its closer. A closer that closes nothing is removed.
- An embedding that is open at the end of its isolate gets a closer there.
- A byte order mark is removed even at the start of the text. So is the ESC of a terminal's escape
  sequence, whose other characters are visible and stay.
- A search goes by the classes too. A line break that the user adds starts a new line, and the
  combining marks are the classes `accent`, `script_mark`, `virama` and `keycap`. A user who gives a
  trailing character another class, such as `letter`, lets a match end and a cut fall before it.
- CR LF is one line end even with hidden characters between the two. A match may start or end
  between them, and the LF is then in the CR's line, one column on. No cut falls between them.
- The selector that a match ends after may be of any kind, including Mongolian's. Any other hidden
  character at a match's edge is outside it, and is judged again beside the replacement.
- In replacing, a control's partner is the one that it has in the cleaned text, so a closer that
  cleaning added counts.
- No cut falls after a virama even where it ends a word, as in Tamil, or has a kept joiner or
  selector after it.
- If only the hidden characters at the end of a cleaned text don't fit, it's still too long.
