# Reviews

## 2027-01-07, at 94097e7

One bug was found. All cases are from the built server, with the shipped tables.

### Bug: a name that's one letter off gets a full match, depending on the word beside it

| Left | Right | The pairing that's shown |
|-|-|-|
| Kamal Anil Varnekar | Kamala Anil Varnekar | Kamal Anil = Kamala Anil, `variant` |
| Amit Ahuja | Amita Ahuja | Amit Ahuja = Amita Ahuja, `variant` |
| Rajan Nair | Raja Nair | Rajan Nair = Raja Nair, `variant` |
| Anita Verma | Nita Varma | Anita Verma = Nita Varma, `variant` |
| Md. Danish Varnekar | Mohammed Anish Varnekar | Md Danish = Mohammed Anish, `abbreviation` |
| Shri Ishan Varnekar | Sri Shan Varnekar | Shri Ishan = Sri Shan, `variant` |

- **The program** replies `match`, `all_parts_agree` to each, so a brother passes as his sister and
  nobody is asked to look.
- **The right answer** is `needs_review`, `doubtful_pairing`, with the given names as
  `close_spelling`. Rule 8 in NOTES.md says that a slip never earns a match, and Kamal / Kamala is
  README.md's own example of one. Both documents write these words apart, and no table makes them
  the same. "Kamal Mohan Varnekar" / "Kamala Mohan Varnekar" does need review, and so do
  "Anita Verma" / "Nita Verma" and "Danish Varnekar" / "Anish Varnekar".
- **It reaches lines too.** "Ravi Varnekar S/O Kamal Anil" / "Ravi Varnekar S/O Kamala Anil" is a
  `match`, and should be `relatives_conflict`. "Raju @ Kamal Anil" / "Raju @ Kamala Anil" is a
  `match`, and should be `aliases_conflict`.

### For the owner to decide

These follow the written rules, but could hurt someone.

Turned away as `different`:
- With an ending on both sides, the tables' abbreviations don't apply: "Mohdbhai Varnekar" /
  "Mohammedbhai Varnekar". Nor are two women's endings alike: "Ushaben" / "Ushabai".
- An ending on a joined or a short name: "Ramesh Chandra" / "Rameshchandrabhai", and "Omben" / "Om".
- A changed surname: "Sunita Sharma" / "Sunita Verma".
- Two capitals read the wrong way: "DR. Meena Tara" / "Devi Rani Meena", and "DR Meena Varnekar" /
  "Meena Tara Varnekar".

Given a `match`, though they may be two people:
- An ending says nothing of sex, even against a marker: "Kiranbhai" / "Smt. Kiran", and
  "Kiranben Varnekar" / "Kiran Varnekar S/O Dinesh".
- A title may pair with a name: "Shreeben Varnekar" / "Shri Varnekar", by `ending`, and
  "Shri Raj" / "Raj Shri".
- A nickname alone is enough: "Raju" / "Raju @ Rajesh Kondal".
- A marker typed in words is part of the name: "Ravi son of Dinesh" / "Dinesh son of Ravi".
- Initials that read as a word, a title or an abbreviation: "MAK" / "MAK", "MS KIRAN VARNEKAR" /
  "KM KIRAN VARNEKAR", and "SK Varnekar" / "Shaikh Varnekar".

Sent to review:
- "Rameshbhai" / "Rajesh" is `close_spelling`, where the ticket's words would make it `ending`.
  That's the open question in NOTES.md, and the program's reading is the safer one.
- "Ravi Mishra S/O Ram" / "Ravi Mishra S/O Ram Avtar Mishra" is `relatives_conflict`, since Ram is
  shown as the initials R. A. M. With "Ram Kumar Mishra" it's a `match`.
- Listing endings can, rarely, turn a `match` into a review. It happened once in the random lines
  below, with the relatives "Kr, Rao" and "K Raobehn".

### What was tried, with nothing else found

- About 130 pairs by hand, on endings, joins, titles, initials, aliases, markers and accents.
- 72,000 random pairs of lines. Each was also sent swapped, with accents and invisible characters
  added, and to a server with no endings. The first two never changed a reason, and endings never
  made lines `different`.
- Malformed, deeply nested and 65 KB datagrams, other scripts, and lines at the limits. A minute's
  search for a slow line reached 0.16 s.
- Thirty terminals at once, senders that had gone away, a restart, and a second server on one port.
- Tables that are empty, cut short or wrong, and one with 100,000 rows and 5,000 endings.

## 2027-01-07, at f45293d

A second review of the same code found two more bugs, and more cases of the one above. All cases are
from the built server, with the shipped tables.

### Bug: two initials match one word that doesn't begin with them

| Left | Right | The pairing that's shown |
|-|-|-|
| SR Meena Varnekar | Shruti Meena Varnekar | SR = Shruti, `initial` |
| DR Kiran Varnekar | Dhruv Kiran Varnekar | DR = Dhruv, `initial` |
| RI Mohan Varnekar | Reena Mohan Varnekar | RI = Reena, `initial` |
| AM Mohan Varnekar | Aamir Mohan Varnekar | AM = Aamir, `initial` |

- **The program** replies `match`, `all_parts_agree` to each, so the second initial is overlooked.
- **The right answer** is `needs_review`, `doubtful_pairing`, by `possible_initials`, as for "RM" and
  "Ravi" in README.md. NOTES.md lets an initial be the first two letters of its word, or its first
  letter after the spelling rules, and "SR" is neither for "Shruti". "SK Meena Varnekar" and
  "S. R. Meena Varnekar" do need review against "Shruti Meena Varnekar".
- **It reaches relatives too.** "Ravi Varnekar S/O DR Kondal" / "Ravi Varnekar S/O Dhruv Kondal" is a
  `match`. It should be `relatives_conflict`, as it is with "Dinesh Kondal".

### Bug: a title matches initials that spell it backward

| Left | Right | The pairing that's shown |
|-|-|-|
| Mr. Varnekar | R. M. Varnekar | Mr = R M, `joined` |
| Ms. Tara | Tara S. M. | Ms = S M, `joined` |
| Dr. Meena Varnekar | R. D. Meena Varnekar | Dr = R D, `joined` |
| Mr. K. Varnekar | K. R. M. Varnekar | Mr = R M, `joined` |

- **The program** replies `match`, `all_parts_agree` to each. So any "Mr. Varnekar" passes as
  R. M. Varnekar, on the surname alone.
- **The right answer** is `needs_review`, `extra_parts`, with the title set aside and both initials
  unpaired. That's what "Mr. Varnekar" gets against "R. K. Varnekar", and against "RM Varnekar".
  NOTES.md lets "Dr." pair with "D. R.", which is the same writing, and lets two parts join in either
  order. Together they permit this, but nobody writes "R. M." for "Mr.", and NOTES.md also says that
  no initial stands for a title.

### More cases of the first review's bug

It's still there, and a fix should be tried on these too. Each is a `match`, and should need review
as a `close_spelling`, by rule 8.

- The word before a slip can hide it, as well as the word after: "Isha Kumar" / "Isha Kumari", and
  "Anil Kamal" / "Anil Kamala", by `variant`. "Usha Kumar" / "Usha Kumari" does need review.
- Two slips can cancel with no spelling rule at all: "Anita Kamal" / "Nita Kamala", and "Anita Ram" /
  "Nita Rama", by `joined`. "Anita Kamal" / "Nita Kamal" does need review.

### For the owner to decide

NOTES.md and a test disagree on this one:
- "Abdul Q. Varnekar" matches "Abdul Karim Varnekar", and "W. Mohan Varnekar" matches
  "Vijay Mohan Varnekar". NOTES.md says that the first letter of another spelling needs review, as
  "P." does for "Fani". But src/judge.tests expects "W." to match "Varnekar".

The rest follow the written rules, but could hurt someone.

Turned away as `different`:
- A joined name against its first word, with or without an initial: "Ramkumar Varnekar" against
  "Ram K. Varnekar" or "Ram Varnekar". "Ram Kumar Varnekar" matches "Ram K. Varnekar". This looks
  like the commonest of these cases, and README.md doesn't warn of it.
- A title's initial, with a surname missing: "Kumari Tara Varnekar" / "K. Tara".
- A title after the surname, with no comma: "Varnekar Smt. Kiran" / "Kiran Dinesh Varnekar".

Given a `match`, though they may be two people:
- The rule for "ow" changes a first letter: "Owais Ahmed Varnekar" / "A. Ahmed Varnekar".
- A wife under her husband's name: "Mrs. Ravi Varnekar" / "Ravi Varnekar".
- A given name that's also a title: "Shree Dinesh Varnekar" / "Dinesh Varnekar", who may be her
  father.
- A title after the surname is read as initials: "Mr. S. Kiran Varnekar" / "Varnekar Mrs. Kiran",
  and "Varnekar Mr. Kiran" / "Smt. Meena Ravi Kiran Varnekar".
- So is an abbreviation, which can hide a word: "Md. Ali Varnekar" / "Mohammed Danish Ali Varnekar",
  and "Ram Pd. Varnekar" / "Ram Prasad Dubey Varnekar".
- One man is the husband in one line and the father in the other: "Tara W/O Dinesh Varnekar" /
  "Tara D/O Dinesh Varnekar".

Sent to review:
- The same line twice, if an alias is shaped like initials: "AJ @ Ajay Varnekar" is
  `aliases_conflict` with itself.
- "Md. Danish" / "Md. Danish Mirza" is shown as Md = Danish Mirza and Danish = Md, which leaves
  fewer parts unpaired. As two fathers, they're `relatives_conflict`.

### What was tried, with nothing else found

- About 140 pairs by hand, mostly on initials against titles, spelling rules and backward joins.
- 300,000 pairs built from a known answer: one person on two documents, two people who differ in one
  name, and a father with and without his surname.
- Requests with escapes, a byte order mark, wrong types, extra members and ids at their limit, and
  an empty datagram. IPv6, and a host's name in `--listen`.
- Tables through a link or a pipe, replaced while in use, or with repeated or misspelled keys.
- Five-second floods of a slow line, at up to 5,000 a second. The server peaked at 185 MB, and
  answered within a second of each flood's end. SIGTERM during a flood exited with 0 at once.
