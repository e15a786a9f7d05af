# Notes

## Rules that must always hold
1. Swapping the two lines changes neither the verdict nor its reason.
2. Initials alone never produce a full match, and nor do initials and titles.
3. Having no surname is never an error.
4. Each part of a name is used in at most one pairing.
5. A match never overlooks a part of either name in the best pair, other than a title.
6. Nobody is called different because the server paired the parts badly, when a better way exists.
7. A match never rests on a title joined behind a word.
8. A slip in spelling can earn a review, but never a match. Where both names write their words
   apart, that holds whichever words stand beside it. The one exception is a word that a name has
   twice, in two forms, which can hide a slip: "Ramesh Rameshbhai" matches "Ramesh Rameshbai".
9. Nobody passes on a relative's name. A verdict is never better than the best that one applicant's
   name from each line gets alone, and no part of a relative is ever paired with an applicant's.
10. Adding an alias or a relative to a line never turns another verdict into `different`.
11. Only the endings that the tables list play a part in a reply, and listing one never turns
    another verdict into `different`.
12. In a match, every initial begins its word as that word is written. A listed abbreviation, such
    as "SK" for "Shaikh", isn't an initial.

## Other rules
These are the ones that neither SPEC.md nor README.md gives.

- **Reading.** Spaces, dots, commas, dashes and round brackets separate parts. Case, accents,
  apostrophes and invisible characters are ignored. That goes for a marker's letters too, where they
  don't end a word, so "S/O'Varna" has no marker. Spaces may precede a marker's colon.
- **Errors.** The left line's error is given before the right's. After `name_too_long` and
  `unclear_line`, a line's error is that of the first applicant's name that has one, then
  `too_many_parts` for those names in all, and then the relative's.
- **A name of titles.** If every part is a title, the last isn't set aside. But one that the
  variants list is kept instead if a comma or a bracket follows it, as in "Kumari (Smt.)".
- **Pairing a title.** A title that could be set aside may be paired instead, so "Sri Devi" matches
  both "Devi" and "Sridevi", and "Dr. Ravi" matches "D. R. Ravi". But it's never the initial of a
  word, and never pairs with another such title, or with initials that are joined backward.
- **A man's or a woman's title** counts even if it's paired, so "Sri Devi" and "Smt. Sridevi" need
  review. One that's repeated counts twice, in one name or in two of the applicant's. A marker is a
  title of its own, so S/O isn't the same one as "Shri".
- **The shape of initials.** A part has it if it has one or two letters, or no vowel after its first
  letter ("APJ", but not "Ansh"), or three that begin with two consonants, unless the second is h,
  l, r or w ("RKA", but not "Jha"). So "Jo" alone needs review until the variants list it.
- **An initial** is the first one or two letters of its word, even in capitals ("Th.", or "RA" for
  "Ravi"). It's `possible_initials` if it begins the word only after the spelling rules ("W." for
  "Varnekar"), or begins only another spelling ("P." for "Fani"). It's that too if it could hide a
  slip: two words are close, each name has its own more often than the other does, and each could
  pair as `initial`.
- **Joining.** Only neighboring parts are joined, in their written order, or in either order if
  there are two. The variants or the abbreviations may replace one part of a joined word. If it also
  takes in initials, it needs review. A pairing that's of no other doubtful kind is `joined_title`
  if a title that could be set aside is joined behind a part that isn't one, whichever was written
  first. Failing that, it's `regrouped` if it has several parts on both sides, counting titles.
- **A close spelling** is one edit away if the longer word has 4 to 7 letters, or up to two with 8
  or more. A word and several joined parts may differ by just one. Parts that pair in no other way
  are also close in two cases. Both keep those limits, count edits without the spelling rules, and
  take in no title that could be set aside.
  - Two single words, neither shaped like initials, where one is close to an entry in the other's
    row of variants, a word that the other abbreviates, or an entry in that word's row.
  - A word, not shaped like initials, that's one edit from joined parts of which some but not all
    are, so long as each of those has exactly two letters ("Zia Ul").
- **Endings.** If several fit, the best result counts. Parts that pair in any way but
  `close_spelling` aren't tried again, so "Md" and "Mohammedbhai" are `possible_initials`. What's
  left of a part is read as initials if it has their shape, and is a title only if the whole part
  is, but full words go by the parts as they were written. An ending may be listed twice, or as a
  title too. With "shri" listed, "Rajshri" matches "Raj", and so "Shri Raj".
- **A first word** is tried last, and no ending comes off for it. It's a full word that begins a
  single part, as both are written or as both are respelled, and that part can't be a title that
  could be set aside. It takes in the one letter after it only if the rest of the longer part begins
  with that, respelled if the words are. It does so even if the word alone pairs by an ending, so
  "Ramesh B." and "Rameshbhai" are `first_word`.
- **Ties.** Among pairings with the same verdict, the reply shows one that leaves the fewest parts
  unpaired. Of those, it shows one with the fewest that are `regrouped`, and of those that are
  equally good, one with the fewest of the kind `ending`, and then of the kind `first_word`.
