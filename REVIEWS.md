# Reviews

## 2027-01-07, at 94097e7

One bug was found. All cases are from the built server, with the shipped tables.

### Bug: a name that's one letter off gets a full match, depending on the word beside it

| Left | Right | The pairing that's shown |
|-|-|-|
| Kamal Anil Varnekar | Kamala Anil Varnekar | Kamal Anil = Kamala Anil, `variant` |
| Amit Ahuja | Amita Ahuja | Amit Ahuja = Amita Ahuja, `variant` |
| Rajan Nair | Raja Nair | Rajan Nair = Raja Nair, `variant` |
| Anita Verma | Nita Varma | Anita Verma = Nita Varma, `variant` |
| Md. Danish Varnekar | Mohammed Anish Varnekar | Md Danish = Mohammed Anish, `abbreviation` |
| Shri Ishan Varnekar | Sri Shan Varnekar | Shri Ishan = Sri Shan, `variant` |

- **The program** replies `match`, `all_parts_agree` to each, so a brother passes as his sister and
  nobody is asked to look.
- **The right answer** is `needs_review`, `doubtful_pairing`, with the given names as
  `close_spelling`. Rule 8 in NOTES.md says that a slip never earns a match, and Kamal / Kamala is
  README.md's own example of one. Both documents write these words apart, and no table makes them
  the same. "Kamal Mohan Varnekar" / "Kamala Mohan Varnekar" does need review, and so do
  "Anita Verma" / "Nita Verma" and "Danish Varnekar" / "Anish Varnekar".
- **It reaches lines too.** "Ravi Varnekar S/O Kamal Anil" / "Ravi Varnekar S/O Kamala Anil" is a
  `match`, and should be `relatives_conflict`. "Raju @ Kamal Anil" / "Raju @ Kamala Anil" is a
  `match`, and should be `aliases_conflict`.

### For the owner to decide

These follow the written rules, but could hurt someone.

Turned away as `different`:
- With an ending on both sides, the tables' abbreviations don't apply: "Mohdbhai Varnekar" /
  "Mohammedbhai Varnekar". Nor are two women's endings alike: "Ushaben" / "Ushabai".
- An ending on a joined or a short name: "Ramesh Chandra" / "Rameshchandrabhai", and "Omben" / "Om".
- A changed surname: "Sunita Sharma" / "Sunita Verma".
- Two capitals read the wrong way: "DR. Meena Tara" / "Devi Rani Meena", and "DR Meena Varnekar" /
  "Meena Tara Varnekar".

Given a `match`, though they may be two people:
- An ending says nothing of sex, even against a marker: "Kiranbhai" / "Smt. Kiran", and
  "Kiranben Varnekar" / "Kiran Varnekar S/O Dinesh".
- A title may pair with a name: "Shreeben Varnekar" / "Shri Varnekar", by `ending`, and
  "Shri Raj" / "Raj Shri".
- A nickname alone is enough: "Raju" / "Raju @ Rajesh Kondal".
- A marker typed in words is part of the name: "Ravi son of Dinesh" / "Dinesh son of Ravi".
- Initials that read as a word, a title or an abbreviation: "MAK" / "MAK", "MS KIRAN VARNEKAR" /
  "KM KIRAN VARNEKAR", and "SK Varnekar" / "Shaikh Varnekar".

Sent to review:
- "Rameshbhai" / "Rajesh" is `close_spelling`, where the ticket's words would make it `ending`.
  That's the open question in NOTES.md, and the program's reading is the safer one.
- "Ravi Mishra S/O Ram" / "Ravi Mishra S/O Ram Avtar Mishra" is `relatives_conflict`, since Ram is
  shown as the initials R. A. M. With "Ram Kumar Mishra" it's a `match`.
- Listing endings can, rarely, turn a `match` into a review. It happened once in the random lines
  below, with the relatives "Kr, Rao" and "K Raobehn".

### What was tried, with nothing else found

- About 130 pairs by hand, on endings, joins, titles, initials, aliases, markers and accents.
- 72,000 random pairs of lines. Each was also sent swapped, with accents and invisible characters
  added, and to a server with no endings. The first two never changed a reason, and endings never
  made lines `different`.
- Malformed, deeply nested and 65 KB datagrams, other scripts, and lines at the limits. A minute's
  search for a slow line reached 0.16 s.
- Thirty terminals at once, senders that had gone away, a restart, and a second server on one port.
- Tables that are empty, cut short or wrong, and one with 100,000 rows and 5,000 endings.
