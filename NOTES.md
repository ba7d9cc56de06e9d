# Notes

## Open questions
- **Is a doubled joiner "in a context that the policy allows"?** We say that the first one is, and
  that its copy isn't. A doubled non-joiner is a common slip in Persian, and it breaks searches.
- **Who supplies the character classes?** The spec says that the user passes them in. We ship
  Unicode's as the default, and the user can change any of them, apart from those of line breaks
  and direction controls. Rule 3 couldn't hold if those could change.
- **Where does a line end?** We end it at LF, CR, VT, FF, NEL, U+2028 and U+2029, and at the end of
  the text.

## Rules that must always hold
1. Every character that I can see is still there, in the same order, and none is added.
2. A joiner that stands where my policy allows one is never lost.
3. No direction control stays open past the end of its line.
4. Cleaning twice gives the same text as cleaning once.
5. I'm told what happened to every hidden character, and why.
6. The labeled version shows exactly what cleaning would remove, and changes nothing else.
