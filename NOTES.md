# Notes

## Open questions
- **How much may an initial prove?** The spec only rules out a match on initials alone. Here
  "R. Sharma" and "Ramesh Sharma" need review, since R. could be his sister Rekha. An initial may
  stand for a word in a match only beside two pairings of words that are written out.
- **Is a changed surname a variation?** Here it isn't. "Sunita Sharma" and "Sunita Verma" are
  different, since nothing tells them from "Ramesh Kumar" and "Suresh Kumar".
- **Which short words are initials?** A word of one or two letters could be. So could one with no
  vowel after its first letter ("APJ", but not "Ansh"), and one of three that begins with two
  consonants, unless the second is h, l, r or w ("RKA", but not "Jha"). A word that the variants
  list never is, so "Jo" alone needs review until it's listed.
- **Should a short name in capitals need review?** "MAK" and "AKU" can't be told from "RAM" and
  "ANU", so each matches itself, even if it was meant as initials. That bends rule 2. The
  alternative is a review for everyone whose only word is that short, until it's listed.
- **Can a title count as a word of a name?** Only if the variants list it too, as tables.json does
  for "Kumari". Otherwise it says no more than initials do, wherever it stands. So "R. K. Prof"
  needs review even against itself, and so does "Divya Sri K." against "Divya Sri Kondal" until
  "sri" is listed.
- **May two letters stand for a word in a match?** They do for "Th." and "Md.", and so for capitals
  that may be two initials. "RA Mohan Varnekar" matches "Ravi Mohan Varnekar", and "KR Varnekar"
  matches "Kumar Varnekar". The alternative is a review for capitals, including "MD Tanvir".
- **May "Sri" and "Shri" be either titles or words in a match?** They are, so "Sri Devi" matches
  "Devi" as well as "Sridevi". The alternative is a review, which every "Shri Ravi" would get
  against "Ravi".
- **Should other scripts, "S/O" and "@" be understood?** The spec speaks only of romanized names, so
  they're refused with an error, and the clerk types just the name, in a to z.

## Rules that must always hold
1. Swapping the two names never changes the verdict.
2. Initials alone never produce a full match, and nor do initials and titles.
3. Having no surname is never an error.
4. Each part of a name is used in at most one pairing.
5. A match never overlooks a part of either name, other than a title.
6. Nobody is called different because the server paired the parts badly, when a better way exists.
7. A match never rests on a title joined behind a word.
8. A slip in spelling can earn a review, but never a match.

## Other rules
- Spaces, dots, commas, dashes and round brackets separate parts. Case, accents, apostrophes and
  invisible characters are ignored.
- A listed title is a title only at the start of a name, or after a comma, a bracket or another
  title. If every part is one, the last isn't set aside. But one that the variants list is kept
  instead if a comma or a bracket follows it, as in "Kumari (Smt.)".
- Two capitals in a name that has small letters are initials and not a title, as in "MS Varnekar".
  In "MS VARNEKAR" they're a title.
- A listed title in two capitals with a dot directly after them is a title wherever "Dr." would be.
- If a title in two capitals has no partner, and the other name has no part with the same two
  letters, a match takes two pairings of full words.
- A title that was set aside is never the initial of a word, and no initial stands for one. It
  counts as a man's or a woman's even if it's paired, so "Sri Devi" and "Smt. Sridevi" need review.
- Only neighboring parts are joined, in their written order, or in either order if there are two.
  In a joined word, the rows of variants or the abbreviations may replace one part. If it also
  takes in initials, it needs review.
- A pairing that joins a title behind a part that isn't one is `joined_title`, whichever was written
  first, unless it's of another doubtful kind. Only a part that could be set aside is such a title.
- An initial may be the first two letters of its word ("Th."), or its first letter after the
  spelling rules ("F." for "Phani"). The first letter of any other spelling needs review ("P." for
  "Fani", or "B." for "Vijay").
- A spelling is close if it's one edit away and the longer word has 4 to 7 letters, or up to two
  edits away with 8 or more. A word and several joined parts may differ by just one.
- Parts that pair in no other way are also close in two cases. Both keep those limits, count edits
  without the spelling rules, and take in no title that could be set aside.
  - Two single words, neither shaped like initials, where one is close to an entry in the other's
    row of variants, a word that the other abbreviates, or an entry in that word's row.
  - A word, not shaped like initials, that's one edit from joined parts of which some but not all
    are, so long as each of those has exactly two letters ("Zia Ul").
- Among pairings with the same verdict, the reply shows one that leaves the fewest parts unpaired.
