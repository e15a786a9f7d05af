# Name Variation Verdicts

A stateless UDP server that judges whether two written names could be the same. It allows for word
order, initials, joined words, titles, abbreviations and romanized spellings. It replies `match`,
`needs_review` or `different`, and shows how the parts were paired.

## Running it

    stet build
    tmp/main --listen 127.0.0.1:9000 --tables tables.json

Then ask it, here from bash:

    exec 3<>/dev/udp/127.0.0.1/9000
    printf '{"id":"7","compare":["Smt. Laxmi R. Warnekar","VARNEKAR Lakshmi Ravi"]}' >&3
    timeout 2 dd bs=64k count=1 status=none <&3

The reply is this, on one line:

    {"id":"7","verdict":"match","reason":"all_parts_agree","pairings":[
    {"left":["Laxmi"],"right":["Lakshmi"],"how":"variant"},
    {"left":["R"],"right":["Ravi"],"how":"initial"},
    {"left":["Warnekar"],"right":["VARNEKAR"],"how":"variant"}],
    "unpaired":{"left":[],"right":[]},"titles":{"left":["Smt"],"right":[]}}

Keep it on a private network. It doesn't check senders, names travel unencrypted, and a reply can be
about ten times the size of its request. SIGTERM stops it. A bad option or table exits with 2.

## The protocol

A request is one datagram of JSON, with an `id` of 1 to 64 bytes and the two names in `compare`. The
reply repeats the id. If none comes in two seconds, send the request again. A datagram that isn't a
JSON object with a `compare` gets no reply.

The server finds the pairing of parts with the best verdict. The first `reason` that fits is given:

| `verdict` | `reason` | When |
|-|-|-|
| `different` | `parts_conflict` | Each name has a part with no partner |
| `needs_review` | `extra_parts` | Just one has, as when a surname is missing |
| `needs_review` | `doubtful_pairing` | A pairing is one of the last three kinds below |
| `needs_review` | `titles_conflict` | One has a man's title, and the other a woman's |
| `needs_review` | `initials_only` | No pairing has a full word on both sides, or a name has just initials and titles |
| `needs_review` | `too_few_full_words` | An initial stands for a word, and only one pairing has full words |
| `match` | `all_parts_agree` | None of those |

| `how` | For example |
|-|-|
| `same` | Meena, MEENA |
| `joined` | Ravi Mohan, Ravimohan |
| `variant` | Laxmi, Lakshmi |
| `abbreviation` | Md., Mohammed |
| `initial` | R., Ravi; or RM, Ravi Mohan |
| `close_spelling` | Kamal, Kamala |
| `joined_initial` | V. Arun, Varun |
| `possible_initials` | RM, Ravi; or RAM, Ravi Anil Mohan |

`unpaired` lists the parts that have no partner, and `titles` the titles that were set aside.

A request that can't be judged gets a reply such as
`{"id":"7","error":"empty_name","message":"the left name has no letters"}`. The errors are
`bad_request`, `empty_name`, `name_too_long` (over 400 bytes), `too_many_parts` (over 12, counting
titles) and `unsupported_writing` (a digit, a symbol, or a letter that isn't a to z with or without
an accent). An error is never a verdict on the person.

## The tables

They're read once, at the start. tables.json is a small set to begin from, which someone who knows
the region's names should review. Each table is optional, and its entries are in lower-case a to z.

- `titles` has the lists `male`, `female` and `neutral`. A title has two or more letters.
- `abbreviations` gives the words that each one can stand for.
- `spellings` has rules such as `["ee", "i"]`. They're applied in order to both names, and none may
  make a word longer.
- `variants` has rows of spellings that are the same name. A word belongs to one row. List a short
  name such as "om" here, so that it isn't taken for initials, and a title such as "kumari" if it
  can be someone's only name.

## What's proved, and what's tested

These are proved for any tables, and any two names once they've been split into parts:

- Swapping the names changes neither the verdict nor its reason.
- Initials and titles alone never match. A match always has a pairing with a full word on each side,
  and a single letter is never a full word.
- Each part is used in at most one pairing.
- In a match, every part but a title is paired.
- Names are called different only if the chosen pairings leave a part of each name unpaired.

The rest is only tested: that a single word is accepted as a name and isn't called different from a
longer name that has it, how a name is split, which parts are taken for titles or run-together
initials, which parts may be paired, that no other choice of pairings has a better verdict (against
trying them all), that judging never crashes, and the protocol.

A usual request takes about 0.1 ms. The worst names that could be crafted took about 0.1 s.

## The code

A request goes through these files in src/: main (the socket), protocol (JSON), names (splitting),
and judge. That finds the candidates with runs, pairings and closeness, chooses among them with
search and alignments, and decides with verdicts. NOTES.md has the open questions and finer rules.
