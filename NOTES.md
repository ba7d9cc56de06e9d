# Notes

## Rules that must always hold
1. No visible character changes. A cleaned text has all of mine, in the same order, and no others. A
   replaced text differs only in its matches, and a shortened text has my first ones. That means
   code points, so two that a removed character kept apart may merge, as 👍 and a skin tone do.
2. A joiner that stands where my policy allows one is never lost. No policy allows one that's over
   its limit.
3. Every text that I get from cleaning, replacing or shortening is clean. That means all of these:
   - Cleaning it again changes nothing.
   - No direction control stays open past the end of its line, and no pair of them is empty.
   - No run of hidden characters is over the limits that README.md lists.
   - With the standard classes, no tag is left outside the flags of England, Scotland and Wales.
4. I'm told what happened to every hidden character, and why. The labeled version shows exactly what
   cleaning would remove, and changes nothing else.
5. No hidden character can hide a phrase from a search, other than a kept joiner between emoji or a
   flag's kept tags. So a text and its cleaned text match the same phrases at the same lines and
   columns.
6. No match starts or ends inside a country's flag, and no cut falls there.
7. A shortened text is never over its limit.
8. A program that adds the package can be released, whichever calls it makes, unless it says
   `must not panic`.
9. For given phrases and replacement, a hidden character costs no more work in a long text than in a
   short one, whether it's kept or removed.

## Other rules
These are the ones that neither SPEC.md nor README.md gives.

**Cleaning**
- A line ends at LF, CR, VT, FF, NEL, U+2028 and U+2029, and at the end of the text. U+001C to
  U+001E don't end one. They are removed like any control character.
- A byte order mark is removed even at the start of the text. So is the ESC of a terminal's escape
  sequence, whose other characters are visible and stay.
- A hidden character is judged by the visible ones around it and by the hidden ones that are kept,
  so junk beside a joiner doesn't cost the joiner.
- A character that's over its limit is said to serve no purpose, if it would otherwise have stayed.
  That holds even where it only follows a kept copy of itself because something between them was
  over a limit too. Word boundaries and cluster controls differ: one that's over its limit is said
  to be repeated whenever the last character kept is a copy of it. A character that the other rules
  remove gets their reason.
- A Mongolian variation selector is kept only straight after its letter or that letter's mark, so
  one that follows a kept joiner is removed.
- A non-joiner between a cursive letter and a joiner is kept, since it changes the letter's shape.
  It goes if that joiner is over the limit, unless it has another purpose.
- Adlam's nasalization sign and Syriac's abbreviation mark count as combining marks, since letters
  join across them. Like the others, they don't make a line right-to-left by themselves.
- A flag's tags and end tag come straight after its black flag. If anything else is among them, they
  are all removed. The black flag and the end tag go by class. The five tags need both their code
  points and the class `flag_tag`, so a user's classes can't add a code.
- A zero-width space, word joiner or non-joiner between two flag letters is kept, so that they don't
  become a flag.

**Direction**
- A direction mark inside a word is removed under every policy, unless a control that's kept comes
  before it between the same visible characters, or an opener that's kept comes after it. Inside a
  word means between two letters, or between a letter and its combining mark.
- When an opener is removed, so is its closer, and none is added for it. A closer that closes
  nothing is removed.
- An embedding that is open at the end of its isolate gets a closer there.

**Searching, replacing and shortening**
- These go by the classes too. A line break that the user adds starts a new line, and the combining
  marks are the classes `accent`, `script_mark`, `virama` and `keycap`. A user who gives a trailing
  character another class, such as `letter`, lets a match end and a cut fall before it.
- CR LF is one line end even with hidden characters between the two. A match may start or end
  between them, and the LF is then in the CR's line, one column on.
- The selector that a match ends after may be of any kind, including Mongolian's. Any other hidden
  character at a match's edge is outside it, and is judged again beside the replacement.
- In replacing, a control's partner is the one that it has in the cleaned text, so a closer that
  cleaning added counts.
- No cut falls after a virama even where it ends a word, as in Tamil, or has a kept joiner or
  selector after it.
- If only the hidden characters at the end of a cleaned text don't fit, it's still too long.
