# Notes

## Open questions
- **How much may an initial prove?** The spec only rules out a match on initials alone. Here
  "R. Sharma" and "Ramesh Sharma" need review, since R. could be his sister Rekha. An initial may
  stand for a word in a match only beside two pairings of words that are written out.
- **Is a changed surname a variation?** Here it isn't. "Sunita Sharma" and "Sunita Verma" are
  different, since nothing tells them from "Ramesh Kumar" and "Suresh Kumar".

## Rules that must always hold
1. Swapping the two names never changes the verdict.
2. Initials alone never produce a full match.
3. Having no surname is never an error.
4. Each part of a name is used in at most one pairing.
5. A match never overlooks a part of either name, other than a title.
6. Nobody is called different because the server paired the parts badly, when a better way exists.
