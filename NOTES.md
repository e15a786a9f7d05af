# Notes

## Rules that must always hold
1. Swapping the two lines changes neither the verdict nor its reason.
2. Initials alone never produce a full match, and nor do initials and titles. Initials are known by
   their shape, as below.
3. Having no surname is never an error.
4. Each part of a name is used in at most one pairing.
5. A match never overlooks a part of either name in the best pair, other than a title.
6. Nobody is called different because the server paired the parts badly, when a better way exists.
7. A match never rests on a title joined behind a word.
8. A slip in spelling can earn a review, but never a match. Where both names write their words
   apart, that holds whichever words stand beside it. The one exception is a word that a name has
   twice, in two forms, which can hide a slip: "Ramesh Rameshbhai" matches "Ramesh Rameshbai".
9. Nobody passes on a relative's name. A verdict is never better than the best that one applicant's
   name from each line gets alone, and no part of a relative is ever paired with an applicant's.
10. Adding an alias or a relative to a line never turns another verdict into `different`.
11. With no `endings` in the tables, endings play no part in any reply.
12. Listing an ending never turns another verdict into `different`.
13. In a match, every initial begins its word as that word is written. A listed abbreviation, such
    as "SK" for "Shaikh", isn't an initial.

## Other rules
- Spaces, dots, commas, dashes and round brackets separate parts. Case, accents, apostrophes and
  invisible characters are ignored.
- Other scripts are refused with an error, and so is a slash or a colon that isn't a marker's.
- A marker's letters are read as a name's are, so accents, apostrophes and invisible characters are
  ignored there too, and don't end a word: "S/O'Varna" has no marker. Spaces may precede its colon.
- The left line's error is given before the right's. After `name_too_long` and `unclear_line`, a
  line's error is that of the first applicant's name that has one, then `too_many_parts` for those
  names in all, and then the relative's.
- A title that's on two of the applicant's names counts twice, as it does if one name repeats it. A
  marker is a title of its own, so S/O isn't the same one as "Shri".
- A word is shaped like initials if it has one or two letters, or no vowel after its first letter
  ("APJ", but not "Ansh"), or three that begin with two consonants, unless the second is h, l, r or
  w ("RKA", but not "Jha"). A word that the variants list never is. So "MAK" matches "MAK", and "Jo"
  alone needs review until it's listed.
- An initial stands for a word in a match only beside two pairings of full words.
- A title counts as a full word only if the variants list it, as tables.json does for "Kumari". So
  "Divya Sri K." and "Divya Sri Kondal" need review until "sri" is listed.
- A changed surname is different, as with "Sunita Sharma" and "Sunita Verma".
- Two letters may stand for a word in a match, even in capitals: "RA" for "Ravi", "KR" for "Kumar"
  and "MD" for "Mohammed".
- A listed abbreviation or title needs review as the initials of several parts, unless it's in
  capitals in a name that has small letters. A dot after it makes no difference to that.
- A title may be set aside or paired. So "Sri Devi" matches both "Devi" and "Sridevi", and
  "Dr. Ravi" matches "D. R. Ravi". But one that could be set aside never pairs with initials that
  are joined backward, so "R. D. Ravi" has extra parts.
- A listed title is a title only at the start of a name, or after a comma, a bracket or another
  title. If every part is one, the last isn't set aside. But one that the variants list is kept
  instead if a comma or a bracket follows it, as in "Kumari (Smt.)".
- Two capitals in a name that has small letters are initials and not a title, as in "MS Varnekar".
  In "MS VARNEKAR" they're a title.
- A listed title in two capitals with a dot directly after them is a title wherever "Dr." would be.
- If a title in two capitals has no partner, and the other name has no part with the same two
  letters, a match takes two pairings of full words.
- A title that was set aside is never the initial of a word, and no initial stands for one. It
  counts as a man's or a woman's even if it's paired, so "Sri Devi" and "Smt. Sridevi" need review.
- Only neighboring parts are joined, in their written order, or in either order if there are two.
  In a joined word, the rows of variants or the abbreviations may replace one part. If it also
  takes in initials, it needs review.
- A pairing with several parts on both sides is `regrouped`, unless it's of another doubtful kind.
- A pairing that joins a title behind a part that isn't one is `joined_title`, whichever was written
  first, unless it's of another doubtful kind. Only a part that could be set aside is such a title.
- An initial may be the first two letters of its word ("Th."). One that begins the word only after
  the spelling rules needs review ("F." for "Phani", or "W." for "Varnekar"), and so does the first
  letter of any other spelling ("P." for "Fani", or "B." for "Vijay").
- If two words are close, each name has its own more often than the other does, and each word could
  pair as `initial`, then those pairings are `possible_initials`. So "Amit A." and "Amita A." show
  the slip.
- A spelling is close if it's one edit away and the longer word has 4 to 7 letters, or up to two
  edits away with 8 or more. A word and several joined parts may differ by just one.
- Parts that pair in no other way are also close in two cases. Both keep those limits, count edits
  without the spelling rules, and take in no title that could be set aside.
  - Two single words, neither shaped like initials, where one is close to an entry in the other's
    row of variants, a word that the other abbreviates, or an entry in that word's row.
  - A word, not shaped like initials, that's one edit from joined parts of which some but not all
    are, so long as each of those has exactly two letters ("Zia Ul").
- Two single parts that don't pair, or only as `close_spelling`, are tried again with each listed
  ending off one of them, and the best result counts. It's `ending` if they're then the same,
  variants or an abbreviation, and otherwise the kind that they then have. Parts that already pair
  in another way aren't tried again, so "Md" and "Mohammedbhai" are `possible_initials`.
- Parts that still don't pair are `first_word` if one is a full word, and the other is a single part
  that begins with it and has three or more letters after it, as both are written or as both are
  respelled. Neither may be a title that could be set aside, and no ending comes off for this.
- That pairing may take in one letter that's written directly after the shorter word, if the rest of
  the longer begins with it. Where the words are respelled, so is the letter. It does so even if the
  word alone pairs by an ending, so "Ramesh B." and "Rameshbhai" are `first_word`.
- What's left without an ending is read as initials if it has their shape, and is a title only if
  the whole part is. Whether a pairing has full words goes by the parts as they were written.
- An ending may be listed twice, or as a title too. With "shri" listed, "Rajshri" matches "Raj", and
  so "Shri Raj", whose title is set aside and not joined.
- Among pairings with the same verdict, the reply shows one that leaves the fewest parts unpaired.
  Of those, it shows one with the fewest that are `regrouped`, and of those that are equally good,
  one with the fewest of the kind `ending`, and then of the kind `first_word`.
- "Ravi S/O Shri Kiran" matches "Ravi S/O Smt. Kiran", since a mother is often written under her
  husband's name.
- There's no limit per sender, since the server is stateless and for a private network.
