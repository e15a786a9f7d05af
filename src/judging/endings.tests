// Endings, such as "bhai".
import ../candidates
import ../end_to_end { reply_for }
import ../helpers { Ending, Entry, Listing, Row, Rows, shipped, shipped_listing }
import ../names
import ../pairings { How }
import ../replies { Aliases, ShownPairing, Sides }
import ../tables { Tables }
import ./asking { comparison_in, kinds_in, matched, paired, reason_for, reason_with, reply_with }

test "a word matches itself with an ending, in any spelling or abbreviated" {
  (left, right) = each(
    ("Rameshbhai", "Ramesh"),
    ("SHANTA", "Shāntābāī"),
    ("Ramesh'bhai", "Ramesh"),
    ("Geetaben", "Gita"),
    ("Vijaybhai", "Bijoy"),
    ("Aumbhai", "Om"),
    ("Mohdbhai", "Muhammad"),
    ("Muhammadbhai", "Mohd"),
    ("Rambhai", "Ram"),
    ("Tarabahen", "Tara"),
    ("Tarabehn", "Tara"),
    ("Ramraobhai", "Ramrao"),
  )
  expect reason_for(left, right) == :all_parts_agree
  expect paired(left, right) == "{left}={right} ending"
}

test "a pairing by an ending shows both parts as they were written" {
  expect reply_with(matched, "Rameshbhai Varnekar", "Ramesh Varnekar").pairings[0]
    == ShownPairing { left: ["Rameshbhai"], right: ["Ramesh"], how: "ending" }
  expect reply_with(matched, "SHANTA", "Shāntābāī").pairings
    == [ShownPairing { left: ["SHANTA"], right: ["Shāntābāī"], how: "ending" }]
}

test "an ending counts toward a match as a variant does" {
  (left, right, kinds) = each(
    ("Geetaben Mohanbhai Varnekar", "Smt. Gita Mohan Warnekar", "ending ending variant"),
    ("Vijaybhai", "Bijoy", "ending"),
    ("Kiranbhai", "Smt. Kiran", "ending"),
    ("Shankarrao D. Varnekar", "Shankar Dinesh Varnekar", "ending initial same"),
    ("Rambhai Varnekar", "Ram Varnekar", "ending same"),
  )
  reply = reply_with(matched, left, right)
  expect kinds_in(reply.pairings) == kinds
  expect reply.titles.right == if right.starts_with("Smt") { ["Smt"] } else { [] }
}

test "an ending makes up for no initial or missing part" {
  initial = reply_with("needs_review too_few_full_words", "Rameshbhai Varnekar", "R. Varnekar")
  expect kinds_in(initial.pairings) == "initial same"

  short = reply_with("needs_review extra_parts", "Rameshbhai Varnekar", "Ramesh")
  expect kinds_in(short.pairings) == "ending"
  expect short.unpaired == Sides { left: ["Varnekar"], right: [] }
}

test "an ending that's a word of its own is joined, or left unpaired" {
  joined = reply_with(matched, "Ramesh Bhai Varnekar", "Rameshbhai Varnekar")
  expect kinds_in(joined.pairings) == "joined same"
  expect joined.unpaired == Sides { left: [], right: [] }

  extra = reply_with("needs_review extra_parts", "Ramesh Bhai Varnekar", "Ramesh Varnekar")
  expect extra.unpaired == Sides { left: ["Bhai"], right: [] }
}

test "an ending replaces a close spelling, and no other kind" {
  expect paired("Shankarrao", "Shankar") == "Shankarrao=Shankar ending"
  expect paired("Rameshbhai", "Rameshbhai") == "Rameshbhai=Rameshbhai same"
  expect paired("Geetaben", "Gitaben") == "Geetaben=Gitaben variant"
  expect paired("Rameshbhai", "R") == "Rameshbhai=R initial"
  expect paired("Mohammedbhai", "Md") == "Mohammedbhai=Md possible_initials"
  expect paired("Tarabai", "Tarabhai") == "Tarabai=Tarabhai close_spelling"
}

test "a partner with the same letters is shown before one by an ending" {
  (left, right, shown) = each(
    ("Ramesh", "Rameshbhai Ramesh", "Ramesh=Ramesh same"),
    ("Rameshbhai", "Ramesh Rameshbhai", "Rameshbhai=Rameshbhai same"),
    ("Ramesh Rameshbhai", "Rameshbhai", "Rameshbhai=Rameshbhai same"),
    ("Ram Ramrao", "Ramrao Ram", "Ram=Ram same, Ramrao=Ramrao same"),
    ("Ram Ramrao Dinesh", "Ramrao Tara", "Ramrao=Ramrao same"),
    ("Ramrao Ram Dinesh", "Ramrao Tara", "Ramrao=Ramrao same"),
    ("Dinesh Ram Ramrao", "Ramrao Tara", "Ramrao=Ramrao same"),
    ("Dinesh Ramrao Ram", "Ramrao Tara", "Ramrao=Ramrao same"),
  )
  expect paired(left, right) == shown
}

test "just one ending comes off one part, as it's listed, and leaves three letters" {
  (left, right) =
    each(("Kiranbhai", "Kiranben"), ("Bhairamesh", "Ramesh"), ("Rameshbhai", "Suresh"))
  expect reason_for("{left} Varnekar", "{right} Varnekar") == :parts_conflict
  expect paired("{left} Varnekar", "{right} Varnekar") == "Varnekar=Varnekar same"

  (long, short) = each(("Ramraobhai", "Ram"), ("Rameshbhaai", "Ramesh"), ("Ombhai", "Om"))
  expect paired(long, short) == "{long}={short} first_word"
}

test "no ending comes off joined parts, or off a word to pair it with them" {
  expect paired("Ravi Mohanbhai", "Ravimohan") == "Ravi=Ravimohan first_word"
  expect paired("Ravi Mohan", "Ravimohanbhai") == "Ravi=Ravimohanbhai first_word"
}

test "a slip or a doubtful initial beside an ending still needs review" {
  (left, right, how) = each(
    ("Rameshbhai", "Rajesh", "close_spelling"),
    ("Kamalaben", "Kamal", "close_spelling"),
    ("Mohdbhai", "Mohammod", "close_spelling"),
    ("Vijaybhai", "B", "possible_initials"),
    ("RKSbhai", "Kiran", "possible_initials"),
  )
  expect reason_for("{left} Mohan Varnekar", "{right} Mohan Varnekar") == :doubtful_pairing
  expect paired(left, right) == "{left}={right} {how}"
}

test "an ending doesn't make a word of the initials or the title that it's paired with" {
  expect reason_for("Shribhai", "Shri") == :initials_only
  expect reason_for("RKSbhai", "RKS").verdict == :needs_review
  expect reason_for("Lateben R. Varnekar", "Late Ravi Varnekar") == :too_few_full_words
  expect reason_for("Kumariben Tara", "Kumari Tara") == :all_parts_agree
}

test "an ending isn't a man's or a woman's title, and hides none" {
  expect reason_for("Kiranbhai", "Smt. Kiran") == :all_parts_agree
  expect reason_for("Shri Kiranbhai", "Smt. Kiran") == :titles_conflict
}

test "aliases and relatives are paired by an ending too" {
  reply =
    reply_with(matched, "Raju @ Ramesh Varnekar S/O Dineshbhai", "Rameshbhai Varnekar S/O Dinesh")
  expect reply.aliases == Aliases { left: [["Raju"]], right: [] }
  expect comparison_in(reply).verdict == "match"
  expect kinds_in(comparison_in(reply).pairings) == "ending"

  _ = reply_with("needs_review relatives_conflict", "Raju S/O Dineshbhai", "Raju S/O Dipesh")
}

test "an abbreviation doesn't pair with its word if both have an ending" {
  reply = reply_with("different parts_conflict", "Mohdbhai Varnekar", "Mohammedbhai Varnekar")
  expect reply.unpaired == Sides { left: ["Mohdbhai"], right: ["Mohammedbhai"] }
}

test "only the endings that the tables list come off" {
  _ = reply_with("different parts_conflict", "Ramji", "Ram")
  listed = reply_for(tables.parse(`{"endings":["ji"]}`), "7", "Ramji", "Ram")
  expect listed.verdict == "match" and kinds_in(listed.pairings) == "ending"
  unlisted = reply_for(tables.parse("\{}"), "7", "Rameshbhai", "Ramesh")
  expect unlisted.verdict == "needs_review" and kinds_in(unlisted.pairings) == "first_word"
}

test "where several endings fit, the best result counts" {
  listed = tables.parse(each(`{"endings":["hai","bhai"]}`, `{"endings":["bhai","hai"]}`))
  expect reason_with(listed, "Rameshbhai", each("Ramesh", "Rameshb")) == :all_parts_agree
}

test "an ending may be a title too, and may come off one" {
  listed = tables.parse(`{"titles":{"neutral":["shri","shrimati"]},"endings":["shri","mati"]}`)
  expect reason_with(listed, "Rajshri", each("Raj", "Shri Raj")) == :all_parts_agree
  expect reason_with(listed, "Shrimati Raj", "Raj Shri") == :all_parts_agree
}

// Each word may have an ending, whether or not the tables list it.
type EndedWords = List<(Entry, Ending?)> where 1 <= it.size <= 3

fn with_endings(name: EndedWords) -> Text {
  name.map(((word, ending)) => "{word.name}{ending?.name else ""}").join(" ")
}

test "listing an ending never turns another verdict into different" (
  rows: Rows,
  left: EndedWords,
  right: EndedWords,
) {
  before = reason_with(helpers.tables_of(rows), with_endings(left), with_endings(right))
  if before.verdict == :different { return }
  for ending in Ending.all {
    supplied = helpers.tables_of(rows + [Row.ending(ending)])
    after = reason_with(supplied, with_endings(left), with_endings(right))
    expect after.verdict.rank <= before.verdict.rank
  }
}

fn kind_of(supplied: Tables, left: Str, right: Str) -> How? {
  found = candidates.find(supplied, names.parse(supplied, left), names.parse(supplied, right))
  expect found.size <= 1
  found.first()?.how
}

// Takes each ending off by hand, and asks with `bare`, which lists none.
fn kind_by_hand(bare: Tables, endings: [Text], left: Str, right: Str) -> How? {
  whole = kind_of(bare, left, right)
  if whole is some(how) and how is not :close_spelling | :first_word { return whole }

  var again = List<How?>()
  for ending in endings {
    if left.ends_with(ending) and left.size - ending.size >= 3 {
      again.push(kind_of(bare, left[..left.size - ending.size], right))
    }

    if right.ends_with(ending) and right.size - ending.size >= 3 {
      again.push(kind_of(bare, left, right[..right.size - ending.size]))
    }
  }

  if again.any(how => how is some(:same | :variant | :abbreviation)) { return :ending }
  if whole == :close_spelling { return whole }
  for how in [How.initial, :close_spelling, :possible_initials] {
    if again.has(how) { return how }
  }

  // No ending comes off for a first word.
  whole
}

test "two words pair as they do with a shipped ending taken off by hand" {
  listing = shipped_listing()
  bare = Listing { ..listing, endings: [] }.to_tables()
  words =
    "b om aum ram rks abd abdul shri vijay bijoy shankar sankar ramesh rajesh mohd mohammod".words()
      .list()
      .flat_map(word => ["", "bai", "bhai", "rao", "raoben"].map(ending => "{word}{ending}"))
  for left in words {
    for right in words {
      expect kind_of(shipped, left, right) == kind_by_hand(bare, listing.endings, left, right)
    }
  }
}

test "with any tables, two words pair as they do with an ending taken off by hand" (
  rows: Rows,
  first: Ending,
  second: Ending,
) {
  others = rows.filter(row => row is not :ending(_))
  bare = helpers.tables_of(others)
  supplied = helpers.tables_of(others + [Row.ending(first), :ending(second)])
  for word in Entry.all {
    left = "{word.name}{first.name}"
    for right in Entry.all {
      expect kind_of(supplied, left, right.name)
        == kind_by_hand(bare, [first.name, second.name], left, right.name)
    }
  }
}
