# Name Variation Verdicts

People who apply to an identity program can be turned away because two documents write their name
differently. This program is a stateless UDP server that helps a clerk to decide such cases. The
clerk's terminal sends both spellings. The server replies `match`, `needs_review` or `different`,
and shows how it paired the parts of the two names.

It allows for word order, initials, joined words, titles, abbreviations, endings such as "bhai" and
romanized spellings. Each side may be a document's whole name line, with aliases and a relative.

## Running it

Build the server and start it from the top of the project:

    stet build
    tmp/main --listen 127.0.0.1:9000 --tables tables.json

It prints `listening on 127.0.0.1:9000`, and keeps that terminal until you stop it with Ctrl-C or
SIGTERM. So open a second terminal, and ask it from bash:

    exec 3<>/dev/udp/127.0.0.1/9000
    printf '{"id":"7","compare":["Smt. Laxmi R. Warnekar","VARNEKAR Lakshmi Ravi"]}' >&3
    timeout 2 dd bs=64k count=1 status=none <&3

The reply is this, on one line:

    {"id":"7","verdict":"match","reason":"all_parts_agree","pairings":[
    {"left":["Laxmi"],"right":["Lakshmi"],"how":"variant"},
    {"left":["R"],"right":["Ravi"],"how":"initial"},
    {"left":["Warnekar"],"right":["VARNEKAR"],"how":"variant"}],
    "unpaired":{"left":[],"right":[]},"titles":{"left":["Smt"],"right":[]}}

If an option or a table is wrong, the server says why and exits with 2.

Keep it on a private network. It doesn't check or limit senders, names travel unencrypted, and a
reply can be about ten times the size of its request. A usual request takes about 0.15 ms. But the
worst names that could be crafted took about 0.1 s, and twice that with such relatives too, so a few
hundred crafted requests a second from one sender can keep the rest waiting.

## The protocol

A request is one datagram of JSON, with an `id` of 1 to 64 bytes and the two lines in `compare`. The
reply repeats the id. If none comes in two seconds, send the request again. A datagram that isn't a
JSON object with a `compare`, in UTF-8 and with no key repeated, gets no reply.

The server splits each name into *parts*, which are its words, initials and titles. A *pairing* says
that some parts of one name stand for some of the other. A *full word* is a part of two or more
letters that's neither shaped like initials, as "RK" and "APJ" are, nor listed as a title. A word
that the tables list among the variants counts as one even so, unless it stands as a title.

Of all the ways to pair two names, the server chooses one with the best verdict. It gives the first
`reason` that fits:

| `verdict` | `reason` | When |
|-|-|-|
| `different` | `parts_conflict` | Each name has a part with no partner |
| `needs_review` | `extra_parts` | Just one has, as when a surname is missing |
| `needs_review` | `doubtful_pairing` | A pairing is of a doubtful kind |
| `needs_review` | `titles_conflict` | One has a man's title, and the other a woman's, besides any that they share |
| `needs_review` | `initials_only` | No pairing has a full word on both sides |
| `needs_review` | `too_few_full_words` | Only one pairing has full words, and either an initial stands for a word, or a title in two capitals has no partner and isn't in the other name |
| `match` | `all_parts_agree` | None of those |

Each pairing has a `how`, which is its kind. The last six are *doubtful*.

| `how` | For example |
|-|-|
| `same` | Meena, MEENA |
| `joined` | Ravi Mohan, Ravimohan |
| `variant` | Laxmi, Lakshmi |
| `abbreviation` | Md., Mohammed |
| `ending` | Rameshbhai, Ramesh; or Geetaben, Gita |
| `initial` | R., Ravi; or RM, Ravi Mohan |
| `regrouped` | Venkatarama Krishna, Venkata Ramakrishna |
| `close_spelling` | Kamal, Kamala; or Rameshbhai, Rajesh; or Mohd, Mohammod; or Zia Ul, Ziyaul |
| `joined_initial` | V. Arun, Varun; or Noor Ul, Nurul; or Md Al Tanvir, Mohammedaltanvir |
| `joined_title` | Shri Raj, Rajshri; or Km. Raj, Rajkumari (but Sri Devi, Sridevi is `joined`) |
| `possible_initials` | RM, Ravi; or RAM, Ravi Anil Mohan; or Md., Mohammed Danish; or F., Phani; or B., Vijay (also spelled Bijay) |
| `first_word` | Ram, Ramkumar; or Ram K., Ramkumar; or Lakshmi, Laxminarayan |

`unpaired` lists the parts that have no partner, and `titles` the titles that were set aside.

A request that can't be judged gets a reply such as
`{"id":"7","error":"empty_name","message":"the left name has no letters"}`. The errors are
`bad_request`, `name_too_long` (a line of over 400 bytes), `unclear_line` (a second marker, or an
"@" after a marker), `empty_name` (any name of the line has no letters), `too_many_parts` (over 12
in all the applicant's names, or in the relative's, counting titles) and `unsupported_writing` (a
digit, a letter that isn't a to z with or without an accent, or a symbol other than an "@" or a
marker's). An error is never a verdict on the person.

### Aliases and a relative

A line such as "Raju @ Rajendra Varnekar S/O Dinesh" has the applicant's names, separated by "@",
and then perhaps one marker and a relative's name. The markers are S/O, D/O, W/O and C/O, in either
case, with or without spaces around the slash or a colon after. Neither letter may belong to a
longer word. Each name is read as if it were sent alone.

Each of the applicant's names on the left is compared with each on the right, and the reply is about
the best pair. That's the one whose reason is latest in the table above, then with the fewest
unpaired parts, then the first written on the left, and then on the right. The relatives are
compared with each other only if both are parents (S/O or D/O) or both are husbands (W/O).

A match drops to `needs_review` with the first of these that fits. Other verdicts stand.

| `reason` | When |
|-|-|
| `titles_conflict` | As above, on the titles of all the applicant's names together. S/O counts as a man's title, and D/O and W/O as the same woman's title, though `titles` doesn't list them. A relative's titles don't count |
| `aliases_conflict` | Each line has an applicant's name that matches none of the other's, since two people can share a nickname |
| `relatives_conflict` | The relatives are different, or a pairing shown for them is doubtful. One document may name the mother, so it's only a review |

If either line has an "@", the reply lists the names outside the best pair, in written order:

    "aliases":{"left":[["Raju"]],"right":[]}

If either has a marker, it shows the relatives, with each marker in this form. If they were
compared, `comparison` has their `verdict`, `reason`, `pairings`, `unpaired` and `titles`.

    "relatives":{"left":{"marker":"S/O","parts":["Late","Dinesh"]},"right":null,"comparison":null}

## What a clerk should know

A verdict is about the writing alone, and the writing can mislead. These are the known limits.

**Aliases and relatives**

- Type "@" for "alias" or "urf", and S/O, D/O, W/O or C/O for "son of", "daughter of", "wife of" or
  "care of". Those words are read as parts of the name, since Alias is also a given name. So
  "Ravi son of Dinesh" matches "Dinesh son of Ravi".
- If a document has two relatives, or a relative's alias, type just one of those names.
- A nickname is enough if it's all that one document has, so "Raju" matches "Raju @ Rajesh Kondal".
  But an alias that's shaped like initials matches nothing, so "AJ @ Ajay Varnekar" needs review
  even against itself.
- A husband is never compared with a father, so "Tara W/O Dinesh" matches "Tara D/O Dinesh".
- Part of a relative's name can be taken for initials, and then it needs review. That happens to
  "Ram" against "Ram Avtar Mishra", and to "Md. Danish" against "Md. Danish Mirza".

**Titles**

- A title is set aside only at the start of a name, or after a comma, a bracket or another title. So
  type "Varnekar, Smt. Kiran" with its comma. Without one, it's different from
  "Kiran Dinesh Varnekar", and "Varnekar Mrs. Kiran" matches "Mr. S. Kiran Varnekar".
- A title that only one name has is no evidence. So "Mrs. Ravi Varnekar" matches "Ravi Varnekar",
  who may be her husband, and "Shree Dinesh Varnekar" matches "Dinesh Varnekar", even if Shree is
  her given name.
- A title may pair with the same word anywhere in the other name. So "Shri Raj" matches "Raj Shri",
  who may be his wife, since the writing can't tell that from "Kumari Tara" and "Tara Kumari".
- No initial stands for a title, so "Kumari Tara Varnekar" is different from "K. Tara".

**Two capitals that spell a title**

- They're read as a title if a dot directly follows, or if the whole name is in capitals, even where
  they were meant as initials. So "DR. Meena Varnekar" matches "Meena Varnekar", and
  "DR. Meena Tara" is different from "Devi Rani Meena".
- With no dot, in a name that has small letters, they're read as initials, even where they were
  meant as a title. So "DR Meena Varnekar" is different from "Meena Tara Varnekar".
- A match leaves out such a title only beside two full words, or if the other name has the same two
  letters. So "MS VARNEKAR" and "KM VARNEKAR" need review, but so do "MR RAVI" and "RAVI", and
  "KM TARA" and "KUMARI TARA". And "MS KIRAN VARNEKAR" matches "KM KIRAN VARNEKAR", though those may
  be two people's initials.

**Initials**

- Initials that read as a word, such as "MAK", are taken as one. So "MAK" matches "MAK", whoever
  they stand for. In the same way, "SK Varnekar" matches "Shaikh Varnekar" as an abbreviation.
- A listed abbreviation or title matches several words as their initials only if it's in capitals in
  a name that has small letters, with or without a dot. So "SK Ravi Varnekar" matches
  "Suresh Kumar Ravi Varnekar", but "SK RAVI VARNEKAR" needs review. And "MD. Ali Varnekar" matches
  "Mohammed Danish Ali Varnekar", even where it was meant as just Mohammed.
- "Amit A. Kumar Ahuja" matches "Anil A. Kumar Ahuja", who may be his brother, since each "A." may
  stand for the other's given name.

**Endings**

- An ending isn't a man's or a woman's title, since a woman's middle name is often her father's or
  her husband's. So "Kiranbhai" matches "Smt. Kiran", and "Kiranben" matches "Kiran S/O Dinesh".
- What's left without one may pair with a title, so "Shreeben Varnekar" matches "Shri Varnekar".
- An ending never comes off both words. So "Kiranbhai" and "Kiranben" are different, but so are
  "Ushaben" and "Ushabai", and "Mohdbhai" and "Mohammedbhai".

**Slips, spaces and changed words**

- A changed surname makes two names different, as with "Sunita Sharma" and "Sunita Verma".
- A slip in spelling needs review, even beside an initial, as in "Amit A. Kumar Ahuja" and
  "Amita A. Kumar Ahuja". But a word that a name has twice, in two forms, can hide one. So
  "Ramesh Rameshbhai" matches "Ramesh Rameshbai", and "Kr. Kumar Ravi Varnekar" matches
  "Kr. Krumar Ravi Varnekar".
- A space in another place looks like a slip, so several parts never match several others as a
  whole. "Venkatarama Krishna" and "Venkata Ramakrishna" need review, though they may well be one
  person.
- One word can still match several, and a letter can be lost where they join. So "Rama Anand"
  matches "Ramanand", but "Amita Ahuja" also matches "Amitahuja".
- A word that begins another needs review if three or more letters follow, whether or not they're a
  word. So "Ram" and "Ramesh" need review, but "Ram" and "Ramji" are different. Only a whole first
  word counts, so "Ramkumar" is different from "Kumar", "Ramlal" and "Rambhai". It takes in only an
  initial that's directly after it, so "K. Ram" and "Ramkumar" leave K unpaired.

## The tables

They're read once, at the start. tables.json is a small set to begin from, which someone who knows
the region's names should review. Each table is optional, and its entries are in lower-case a to z.

- `titles` has the lists `male`, `female` and `neutral`. A title has two or more letters.
- `abbreviations` gives the words that each one can stand for.
- `spellings` has rules such as `["ee", "i"]`. They're applied in order to both names, and none may
  make a word longer.
- `variants` has rows of spellings that are the same name. A word belongs to one row. List a short
  name such as "om" here, so that it isn't taken for initials, and a title such as "kumari" if it
  should count as a word of a name.
- `endings` lists what one document may add to a word, such as "bhai". An ending has two or more
  letters. Two single parts that don't pair, or only as `close_spelling`, are tried again with one
  ending off one of them. It has to be spelled as it's listed, and leave three letters. What's left
  may still be a slip or have a doubtful initial, and then it needs review, as it would without the
  ending.

## What's proved, and what's tested

`stet prove --thorough` checks the proofs, which hold for any tables that the server accepts.
`stet test --thorough --scripts` runs the tests.

### Proved

**The four rules of SPEC.md**

- Swapping the two lines changes neither the verdict nor its reason, nor whether they're refused.
- Initials and titles alone never match, since a match pairs a full word with a full word.
- Having no surname is never an error. A *plain* name of 1 to 12 words and up to 400 bytes is never
  refused, and its parts are just the words that were typed. A plain name has only the letters a to
  z in either case, spaces, dots, commas, hyphens and round brackets.
- Each part of the two names is used in at most one pairing. The reply shows it exactly once: in a
  pairing, or unpaired, or as a title.

**Nobody is turned away for how the parts were paired**

- Two names get the first reason in the table that fits. So they're different just when each has a
  part with no partner, other than a title.
- No other choice among the pairings that the server found has a better verdict.
- A name is never called different from one that has all of its words, in any order.
- The step that tries two parts again without an ending never loses a pairing that they had, and
  changes none but from `close_spelling` to `ending`. It does nothing to joined parts, or if no
  endings are listed. Parts are only tried as `first_word` after that step.

**A match rests on enough**

- A match leaves only titles unpaired, and has no doubtful pairing. Only a listed title is ever set
  aside, and never a single letter.
- It has two pairings of full words if an initial stands for a word. The same goes if it leaves out
  a title in two plain capitals, such as "MS", whose letters the other name doesn't have as a part.
- It never pairs several parts of one name with several of the other.
- It never joins a title behind a word, as "Rajshri" would for "Shri Raj". It pairs a title with
  several initials only if they spell it in order. Both are about a title that stands where it could
  be set aside.
- A name with a man's title never matches one with a woman's, if both titles could be set aside and
  neither is also in the other name, in any spelling.

**The reply is true**

- Each pairing's `how` is true of its parts and the tables, as src/relations.stet defines it.
- An `initial` begins its word as that word is written. Two words may be in either order, so "MR"
  can stand for "Ravi Mohan".
- An `ending` pairs two single parts. With one listed ending off one of them, which leaves three
  letters or more, they're the same word, variants, or the same once an abbreviation is written out.

**Aliases and relatives**

- Nobody passes on a relative's name. The reply is about one applicant's name from each line, and no
  other two get a reason that's later in the first table. What's said above of two names is about
  those two.
- The lines get the reason that those names get alone, except that a match drops to review with the
  first of the three conflicts that fits.
- Adding an alias or a relative never turns another verdict into `different`.
- Two parents or two husbands are compared as if sent alone, and no other relatives are.
- Two texts with no "@" or slash are judged as two names, and get no `aliases` or `relatives`.

**The server**

- Working out the answer to any datagram ends, and doesn't crash, unless it runs out of memory, time
  or stack.
- What's sent is that answer, and it goes only to the sender. Handling it logs and saves nothing.

### Only tested

- **Reading names.** Tests cover how a name that isn't plain is split or refused, such as one with
  accents or an apostrophe, and how a line with an "@" or a slash is split into names. They also
  cover which of a name's listed titles are set aside, and that a repeated one counts twice. The
  proofs about verdicts start from the parts that were read.
- **Finding pairings.** It's proved that a word is found to pair with itself, but only tested that
  every other pairing is found. The tests use the shipped tables and generated ones, and names of up
  to twelve parts.
- **Slips and short forms.** Tests show that a slip in one word earns no match where both names
  write their words apart, unless a name has that word twice in two forms. They also show when an
  abbreviation or a title may match several words as their initials.
- **Choosing what to show.** Tests show that the pairings leave the fewest parts unpaired, and are
  `regrouped` only where that's needed. They cover the order of the reasons, which of two equally
  good pairs of names is shown, and what `aliases` and `relatives` list.
- **Listing an ending.** Tests show that this never turns a verdict into `different`. It can change
  which pairings are shown for the relatives, and so, rarely, drop a match to review.
- **Running.** Tests cover how the tables' file and a request's JSON are read, that a request gets
  its reply, and how the server starts and stops.

## The code

A request goes through these files in src/. NOTES.md has the finer rules that they follow.

| Files | What they do |
|-|-|
| main, protocol | They receive a datagram, read its JSON and send the reply. |
| end_to_end | It takes two typed lines to their reply, and has the claims about that whole way. |
| tables, lines, names, words | They read the tables, and split a line into names and parts. |
| line_judge, judge | They judge two lines, and each pair of names. |
| candidates, runs, pairings | They list each pairing that two names could have. |
| pairing_order | It has the order in which the kinds of pairing are tried. |
| pairing_rules, initials, closeness | They have the test for each kind. |
| hidden_slips | It doubts the initials that could hide a slip. |
| search, alignments | They choose the best pairings, and break ties. |
| verdicts, replies | They give those pairings their reason, and lay out the reply. |

The claims on `reply_for` in end_to_end.stet say that initials alone never match, and that having no
surname is no error. `swapping_never_changes_the_reply` is below them, and the claims on `Alignment`
say that no part is used twice. Only claims use relations.stet and the lemmas in src/proofs/. The
top-level proofs/ has searches that `stet prove` saved.

A module's tests are beside it, and src/judging/ has those that go by subject, such as initials or
endings. test/run.stet tries the built server over a real socket. Every name in a test is invented.
