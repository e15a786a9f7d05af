# Name Variation Verdicts

A stateless UDP server that judges whether two written names could be the same. It allows for word
order, initials, joined words, titles, abbreviations, endings such as "bhai" and romanized
spellings. It replies `match`, `needs_review` or `different`, and shows how the parts were paired.
Each side may be a document's whole name line, with aliases and a relative.

## Running it

    stet build
    tmp/main --listen 127.0.0.1:9000 --tables tables.json

Then ask it, here from bash:

    exec 3<>/dev/udp/127.0.0.1/9000
    printf '{"id":"7","compare":["Smt. Laxmi R. Warnekar","VARNEKAR Lakshmi Ravi"]}' >&3
    timeout 2 dd bs=64k count=1 status=none <&3

The reply is this, on one line:

    {"id":"7","verdict":"match","reason":"all_parts_agree","pairings":[
    {"left":["Laxmi"],"right":["Lakshmi"],"how":"variant"},
    {"left":["R"],"right":["Ravi"],"how":"initial"},
    {"left":["Warnekar"],"right":["VARNEKAR"],"how":"variant"}],
    "unpaired":{"left":[],"right":[]},"titles":{"left":["Smt"],"right":[]}}

Keep it on a private network. It doesn't check senders, names travel unencrypted, and a reply can be
about ten times the size of its request. A few hundred crafted requests a second from one sender
can keep the rest waiting. SIGTERM stops it. A bad option or table exits with 2.

## The protocol

A request is one datagram of JSON, with an `id` of 1 to 64 bytes and the two lines in `compare`. The
reply repeats the id. If none comes in two seconds, send the request again. A datagram that isn't a
JSON object with a `compare`, in UTF-8 and with no key repeated, gets no reply.

For two names, the server finds the pairing of parts with the best verdict. The first `reason` that
fits is given:

| `verdict` | `reason` | When |
|-|-|-|
| `different` | `parts_conflict` | Each name has a part with no partner |
| `needs_review` | `extra_parts` | Just one has, as when a surname is missing |
| `needs_review` | `doubtful_pairing` | A pairing is one of the last six kinds below |
| `needs_review` | `titles_conflict` | One has a man's title, and the other a woman's, besides any that they share |
| `needs_review` | `initials_only` | No pairing has a full word, rather than initials or a title, on both sides |
| `needs_review` | `too_few_full_words` | Only one pairing has full words, and either an initial stands for a word, or a title in two capitals has no partner and isn't in the other name |
| `match` | `all_parts_agree` | None of those |

| `how` | For example |
|-|-|
| `same` | Meena, MEENA |
| `joined` | Ravi Mohan, Ravimohan |
| `variant` | Laxmi, Lakshmi |
| `abbreviation` | Md., Mohammed |
| `ending` | Rameshbhai, Ramesh; or Geetaben, Gita |
| `initial` | R., Ravi; or RM, Ravi Mohan |
| `regrouped` | Venkatarama Krishna, Venkata Ramakrishna |
| `close_spelling` | Kamal, Kamala; or Rameshbhai, Rajesh; or Mohd, Mohammod; or Zia Ul, Ziyaul |
| `joined_initial` | V. Arun, Varun; or Noor Ul, Nurul; or Md Al Tanvir, Mohammedaltanvir |
| `joined_title` | Shri Raj, Rajshri; or Km. Raj, Rajkumari (but Sri Devi, Sridevi is `joined`) |
| `possible_initials` | RM, Ravi; or RAM, Ravi Anil Mohan; or Md., Mohammed Danish; or F., Phani; or B., Vijay (also spelled Bijay) |
| `first_word` | Ram, Ramkumar; or Ram K., Ramkumar; or Lakshmi, Laxminarayan |

`unpaired` lists the parts that have no partner, and `titles` the titles that were set aside.

A request that can't be judged gets a reply such as
`{"id":"7","error":"empty_name","message":"the left name has no letters"}`. The errors are
`bad_request`, `name_too_long` (a line of over 400 bytes), `unclear_line` (a second marker, or an
"@" after a marker), `empty_name` (any name of the line has no letters), `too_many_parts` (over 12
in all the applicant's names, or in the relative's, counting titles) and `unsupported_writing` (a
digit, a letter that isn't a to z with or without an accent, or a symbol other than an "@" or a
marker's). An error is never a verdict on the person.

### Aliases and a relative

A line such as "Raju @ Rajendra Varnekar S/O Dinesh" has the applicant's names, separated by "@",
and then perhaps one marker and a relative's name. The markers are S/O, D/O, W/O and C/O, in either
case, with or without spaces around the slash or a colon after. Neither letter may belong to a
longer word. Each name is read as if it were sent alone.

Each of the applicant's names on the left is compared with each on the right, and the reply is about
the best pair. That's the one whose reason is latest in the table above, then with the fewest
unpaired parts, then the first written on the left, and then on the right. The relatives are
compared with each other only if both are parents (S/O or D/O) or both are husbands (W/O).

A match drops to `needs_review` with the first of these that fits. Other verdicts stand.

| `reason` | When |
|-|-|
| `titles_conflict` | As above, on the titles of all the applicant's names together. S/O counts as a man's title, and D/O and W/O as the same woman's title, though `titles` doesn't list them. A relative's titles don't count |
| `aliases_conflict` | Each line has an applicant's name that matches none of the other's, since two people can share a nickname |
| `relatives_conflict` | The relatives are different, or a pairing shown for them is doubtful. One document may name the mother, so it's only a review |

If either line has an "@", the reply lists the names outside the best pair, in written order:

    "aliases":{"left":[["Raju"]],"right":[]}

If either has a marker, it shows the relatives, with each marker in this form. If they were
compared, `comparison` has their `verdict`, `reason`, `pairings`, `unpaired` and `titles`.

    "relatives":{"left":{"marker":"S/O","parts":["Late","Dinesh"]},"right":null,"comparison":null}

## What a clerk should know

A verdict is about the writing alone, and the writing can mislead. These are the known limits.

**Aliases and relatives**

- Type "@" for "alias" or "urf", and S/O, D/O, W/O or C/O for "son of", "daughter of", "wife of" or
  "care of". Those words are read as parts of the name, since Alias is also a given name. So
  "Ravi son of Dinesh" matches "Dinesh son of Ravi".
- If a document has two relatives, or a relative's alias, type just one of those names.
- A nickname is enough if it's all that one document has, so "Raju" matches "Raju @ Rajesh Kondal".
  But an alias that's shaped like initials matches nothing, so "AJ @ Ajay Varnekar" needs review
  even against itself.
- A husband is never compared with a father, so "Tara W/O Dinesh" matches "Tara D/O Dinesh".
- Part of a relative's name can be taken for initials, and then it needs review. That happens to
  "Ram" against "Ram Avtar Mishra", and to "Md. Danish" against "Md. Danish Mirza".

**Titles**

- A title is set aside only at the start of a name, or after a comma, a bracket or another title. So
  type "Varnekar, Smt. Kiran" with its comma. Without one, it's different from
  "Kiran Dinesh Varnekar", and "Varnekar Mrs. Kiran" matches "Mr. S. Kiran Varnekar".
- A title that only one name has is no evidence. So "Mrs. Ravi Varnekar" matches "Ravi Varnekar",
  who may be her husband, and "Shree Dinesh Varnekar" matches "Dinesh Varnekar", even if Shree is
  her given name.
- A title may pair with the same word anywhere in the other name. So "Shri Raj" matches "Raj Shri",
  who may be his wife, since the writing can't tell that from "Kumari Tara" and "Tara Kumari".
- No initial stands for a title, so "Kumari Tara Varnekar" is different from "K. Tara".

**Two capitals that spell a title**

- They're read as a title if a dot directly follows, or if the whole name is in capitals, even where
  they were meant as initials. So "DR. Meena Varnekar" matches "Meena Varnekar", and
  "DR. Meena Tara" is different from "Devi Rani Meena".
- With no dot, in a name that has small letters, they're read as initials, even where they were
  meant as a title. So "DR Meena Varnekar" is different from "Meena Tara Varnekar".
- A match leaves out such a title only beside two full words, or if the other name has the same two
  letters. So "MS VARNEKAR" and "KM VARNEKAR" need review, but so do "MR RAVI" and "RAVI", and
  "KM TARA" and "KUMARI TARA". And "MS KIRAN VARNEKAR" matches "KM KIRAN VARNEKAR", though those may
  be two people's initials.

**Initials**

- Initials that read as a word, such as "MAK", are taken as one. So "MAK" matches "MAK", whoever
  they stand for. In the same way, "SK Varnekar" matches "Shaikh Varnekar" as an abbreviation.
- A listed abbreviation or title matches several words as their initials only if it's in capitals in
  a name that has small letters, with or without a dot. So "SK Ravi Varnekar" matches
  "Suresh Kumar Ravi Varnekar", but "SK RAVI VARNEKAR" needs review. And "MD. Ali Varnekar" matches
  "Mohammed Danish Ali Varnekar", even where it was meant as just Mohammed.
- "Amit A. Kumar Ahuja" matches "Anil A. Kumar Ahuja", who may be his brother, since each "A." may
  stand for the other's given name.

**Endings**

- An ending isn't a man's or a woman's title, since a woman's middle name is often her father's or
  her husband's. So "Kiranbhai" matches "Smt. Kiran", and "Kiranben" matches "Kiran S/O Dinesh".
- What's left without one may pair with a title, so "Shreeben Varnekar" matches "Shri Varnekar".
- An ending never comes off both words. So "Kiranbhai" and "Kiranben" are different, but so are
  "Ushaben" and "Ushabai", and "Mohdbhai" and "Mohammedbhai".

**Slips, spaces and changed words**

- A changed surname makes two names different, as with "Sunita Sharma" and "Sunita Verma".
- A slip in spelling needs review, even beside an initial, as in "Amit A. Kumar Ahuja" and
  "Amita A. Kumar Ahuja". But a word that a name has twice, in two forms, can hide one. So
  "Ramesh Rameshbhai" matches "Ramesh Rameshbai", and "Kr. Kumar Ravi Varnekar" matches
  "Kr. Krumar Ravi Varnekar".
- A space in another place looks like a slip, so several parts never match several others as a
  whole. "Venkatarama Krishna" and "Venkata Ramakrishna" need review, though they may well be one
  person.
- One word can still match several, and a letter can be lost where they join. So "Rama Anand"
  matches "Ramanand", but "Amita Ahuja" also matches "Amitahuja".
- A word that begins another needs review if three or more letters follow, whether or not they're a
  word. So "Ram" and "Ramesh" need review, but "Ram" and "Ramji" are different. Only a whole first
  word counts, so "Ramkumar" is different from "Kumar", "Ramlal" and "Rambhai". It takes in only an
  initial that's directly after it, so "K. Ram" and "Ramkumar" leave K unpaired.

## The tables

They're read once, at the start. tables.json is a small set to begin from, which someone who knows
the region's names should review. Each table is optional, and its entries are in lower-case a to z.

- `titles` has the lists `male`, `female` and `neutral`. A title has two or more letters.
- `abbreviations` gives the words that each one can stand for.
- `spellings` has rules such as `["ee", "i"]`. They're applied in order to both names, and none may
  make a word longer.
- `variants` has rows of spellings that are the same name. A word belongs to one row. List a short
  name such as "om" here, so that it isn't taken for initials, and a title such as "kumari" if it
  should count as a word of a name.
- `endings` lists what one document may add to a word, such as "bhai". An ending has two or more
  letters. Two single parts that don't pair, or only as `close_spelling`, are tried again with one
  ending off one of them. It has to be spelled as it's listed, and leave three letters. It's never
  taken off both, so "Kiranbhai" and "Kiranben" are different. What's left may still be a slip or
  have a doubtful initial, and then it needs review, as it would without the ending.

## What's proved, and what's tested

The proofs hold for any tables that the server accepts. A *plain* name has only the letters a to z
in either case, spaces, dots, commas, hyphens and round brackets. A *full word* has two or more
letters, and is neither shaped like initials nor listed as a title, unless the variants list it.
NOTES.md gives those shapes, and "MAK" doesn't have one.

Proved of plain names, from the text that the clerk typed:

- The parts are the name's words, with none dropped or changed.
- A name of 1 to 12 words and up to 400 bytes is never refused, so having no surname is no error.
- Initials and titles alone never match. In a match, each name has a full word.

Proved of all lines, in terms of the names that they were split into:

- Swapping the lines changes neither the verdict nor its reason, nor whether they're refused.
- Nobody passes on a relative's name. The reply pairs one applicant's name from each line, and gives
  the reason that those two get alone, except that a match may drop to review. No other such pair
  has a better reason, which means one that's later in the first table.
- A match drops with the first of the three conflicts that fits, and otherwise stands.
- Adding an alias or a relative never turns another verdict into `different`.
- Two parents or two husbands are compared as if sent alone, and no other relatives are.
- Two texts with no "@" or slash are judged as two names, and get no `aliases` or `relatives`.

Proved of any two names, once they're split into parts. For lines, these are about the best pair,
before any conflict drops its match to review:

- A match has a pairing with a full word on each side.
- It has two of those if any pairing is `initial`. An `abbreviation` needs no second one, so
  "SK Varnekar" matches "Shaikh Varnekar".
- It also has two if it leaves out a title that's two capitals from A to Z, such as "MS", and the
  other name has no part with those letters.
- Only a listed title is ever set aside, and never a single letter.
- A name with a man's title never matches one with a woman's, if both titles were set aside and
  neither is also in the other name, in any spelling.
- A match never rests on a title joined behind a part that isn't one. That means a title that could
  be set aside, so not the last word of "Raj Shri".
- In a match, such a title is paired with several initials only if they spell it in written order.
- No pairing in a match has several parts on both sides.
- The reply shows each part exactly once: in one pairing, or unpaired, or as a title.
- Each pairing's `how` is true of its parts and the tables, as src/relations.stet defines it.
- In a pairing that's `initial`, each word begins, as it's written, with the letter or letters that
  stand for it. Two words may be in either order, so "MR" can stand for "Ravi Mohan".
- Parts that are paired by `ending` are two single parts. With one listed ending off one of them,
  which leaves three letters or more, they're the same word, variants, or the same once an
  abbreviation is written out. Being close isn't enough.
- The reason is the first in the first table that fits. So a match leaves only titles unpaired, and
  has no doubtful pairing and no titles that conflict. Names are different just when the reply shows
  an unpaired part of each.
- No other choice among the possible pairings that were found has a better verdict.
- A name is never called different from one that has all of its words, in any order.

Proved of the step that tries parts again without an ending, which comes before `first_word`:

- It takes no possible pairing away, and changes none but from `close_spelling` to `ending`.
- It adds or changes no possible pairing of joined parts, and none at all if no endings are listed.

Proved of the server:

- Working out the answer to any datagram ends, and doesn't panic. That leaves out running out of
  memory, time or stack.
- What's sent is that answer, and goes only to the sender. Handling it logs and saves nothing.

The rest is only tested:

- How a name that isn't plain is split, or refused. So for a name with accents or an apostrophe,
  it's only tested that one word is enough, that no word is dropped, and that two capitals are seen.
- How a line with an "@" or a slash is split into names, or refused.
- That the code ranks the reasons in the first table's order, which of several pairs with the same
  reason is shown, and the names and markers that `aliases` and `relatives` list.
- Which of a name's listed titles are set aside, that a repeated one counts twice, and how the
  tables' file is read.
- That every possible pairing is found, other than of a word with itself. This is tested with the
  shipped tables and with generated ones, and on names of up to twelve parts.
- That an abbreviation or a title matches several words as initials only if it's in capitals in a
  name that has small letters.
- That a slip in one word earns no match where both names write their words apart, whichever words
  or initials stand beside it. NOTES.md has one exception, for a word that a name has twice.
- That the pairings shown leave the fewest parts unpaired, and are `regrouped` only where needed.
- That listing an ending never turns a whole verdict into `different`. It can change which pairings
  are shown for the relatives, and so, rarely, drop a match to review.
- How a request's JSON is read, that a request gets its reply, and starting and stopping.

A usual request takes about 0.15 ms. The worst names that could be crafted took about 0.1 s, and
lines whose relatives are such names too take twice as long.

## The code

A request goes through these files in src/: main (the socket), protocol (JSON), lines, names and
words (splitting), and line_judge, which gives each pair of names to judge. That finds the
candidates with runs, pairings and closeness, chooses among them with search and alignments, and
decides with verdicts. Only the claims use relations and src/proofs/. The top-level proofs/ has
searches that `stet prove` saved. NOTES.md has the finer rules.
