# Reviews

## 2027-01-08, at 4b182ae
One bug, which is of speed. I found no panic, and no answer that breaks a rule in NOTES.md. Below, a
label in brackets stands for its character, and the policy and classes are the defaults.

### What I tried
All of it went through a built program that took the package by `stet add`.
- 300,000 random texts, under many policies, against my own model of `search`, `replace` and
  `shorten`, which took its cleaning from the package. It checked exact offsets and hidden
  characters. None differed.
- 50,000 of them with random classes, through `clean`, `annotate`, `replace` and `shorten`. None
  panicked.
- 880,000 real translations. I cleaned them and read samples of each kind of removal, then cut them
  at 16, 31 and 64 bytes and compared the cuts with ICU's character boundaries.
- Runs of a million or more openers, closers, tags, marks and selectors, which took 1.3 s at most.
  Then long phrases, long lists of phrases, and gaps that README.md and NOTES.md name.

### Bug: a search for a long list of links takes minutes
- **Input:** `search`, with the 100,000 phrases `https://site0.example/` to
  `https://site99999.example/`. The text is `The quick brown fox jumps over the lazy dog.` and LF,
  25,000 times, which is 1.1 MB.
- **Right answer:** no matches, within seconds. Checking pasted text against a list of blocked links
  is an ordinary use, and this text doesn't even have `ht` in it. With `Https` for `https` in each
  phrase, the same call takes 0.3 s.
- **What it did:** it found no matches, in 99 s. With `the weather here has held for three months,
  though` and LF, 20,000 times (1.0 MB), I stopped it after 9 minutes. On that text, the first
  10,000 phrases took 22 s, and the first 1,000 took 0.9 s.

README.md says that every phrase that starts with a character is tried there, but not that this can
take minutes. Varied phrases are fine: 19,000 Russian words in 3.9 MB of Russian took 2.7 s.

### For the owner to decide
These follow the rules as README.md and NOTES.md give them, but could hurt a user.
1. **A cut can split a Thai, Lao or halfwidth Japanese character.** `น้ำ` (water) shortened to 8
   gives `น้`, without its vowel. That vowel, U+0E33, was cut from its letter in 35 of the 2,860
   real Thai translations that were too long for 64 bytes. Lao's U+0EB3 is the same. `ｶﾞｽ` shortened
   to 5 gives `ｶ`, so "ga" becomes "ka". A match can end there too: replacing `ﾊｽ` by `*` in `ﾊｽﾞ`
   gives `*ﾞ`. Unicode calls these letters and not combining marks, but counts each as part of the
   character before it.
2. **A cut or a match can end before 32 real combining marks,** those of music and Duployan. The
   quarter note U+1D158 U+1D165 shortened to 4 gives a head with no stem. The ticket says "never
   before a combining mark", and NOTES.md makes the exception. Likewise U+1112 U+1161 U+11AB (한)
   shortened to 6 gives the jamo of 하, as README.md warns.
3. **Cleaning can change a number.** `1[ZWSP]3⁄4`, which is one and three quarters with a fraction
   slash, gives `13⁄4`. So does the same with an invisible plus, U+2064. Each is said to serve no
   purpose.
4. **An English line can keep controls that reorder it.** `pay [RLI]100 - 5[PDI] now א` shortened to
   21 gives `pay [RLI]100 - 5[PDI] now`, whose pair cleaning would remove. That's the second open
   question in NOTES.md. `clean` keeps the pair too if the line has an Arabic comma or the
   noncharacter U+FDD0 in place of the aleph, since both count as right-to-left text.
5. **Masking can leave a listed word readable.** With the phrases `my pass` and `password`,
   replacing by `***` in `my password` gives `***word`. `password` followed by U+0301 isn't found.
   Replacing `password` by nothing in `passpasswordword` gives `password`.
6. **A flag that's drawn can still be split.** `🇺[ZWSP]🇸🇪` is clean, and is a lone letter and then
   Sweden. Shortening it to 11 gives `🇺[ZWSP]🇸`, and `🇸🇪` isn't found in it, since letters pair off
   as if nothing were hidden.
7. **A Tamil word that fits can lose its last letter.** `தமிழ் மொழி` shortened to 15 gives `தமி`,
   though the first word is 15 bytes, since it ends in a virama.
8. **A typed label looks like a real one.** `annotate` gives the same text for a zero-width space as
   for the six ASCII characters of its label. Only the decisions tell them apart.
