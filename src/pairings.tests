// Compares the endings with taking each off by hand, and asking with tables that list none.
import ./helpers { Ending, Entry, Listing, Row, Rows, shipped, shipped_listing }

fn kind_of(supplied: Tables, left: Str, right: Str) -> How? {
  found = candidates(supplied, names.parse(supplied, left), names.parse(supplied, right))
  expect found.size <= 1
  found.first()?.how
}

fn kind_by_hand(bare: Tables, endings: [Text], left: Str, right: Str) -> How? {
  whole = kind_of(bare, left, right)
  if whole is some(how) and how is not :close_spelling | :first_word { return whole }

  var again = List<How?>()
  for ending in endings {
    if left.ends_with(ending) and left.size - ending.size >= 3 {
      again.push(kind_of(bare, left[..left.size - ending.size], right))
    }

    if right.ends_with(ending) and right.size - ending.size >= 3 {
      again.push(kind_of(bare, left, right[..right.size - ending.size]))
    }
  }

  if again.any(how => how is some(:same | :variant | :abbreviation)) { return :ending }
  if whole == :close_spelling { return whole }
  for how in [How.initial, :close_spelling, :possible_initials] {
    if again.has(how) { return how }
  }

  // No ending comes off for a first word.
  whole
}

test "two words pair as they do with a shipped ending taken off by hand" {
  listing = shipped_listing()
  bare = Listing { ..listing, endings: [] }.to_tables()
  words =
    "b om aum ram rks abd abdul shri vijay bijoy shankar sankar ramesh rajesh mohd mohammod".words()
      .list()
      .flat_map(word => ["", "bai", "bhai", "rao", "raoben"].map(ending => "{word}{ending}"))
  for left in words {
    for right in words {
      expect kind_of(shipped, left, right) == kind_by_hand(bare, listing.endings, left, right)
    }
  }
}

test "with any tables, two words pair as they do with an ending taken off by hand" (
  rows: Rows,
  first: Ending,
  second: Ending,
) {
  others = rows.filter(row => row is not :ending(_))
  bare = helpers.tables_of(others)
  supplied = helpers.tables_of(others + [Row.ending(first), :ending(second)])
  for word in Entry.all {
    left = "{word.name}{first.name}"
    for right in Entry.all {
      expect kind_of(supplied, left, right.name)
        == kind_by_hand(bare, [first.name, second.name], left, right.name)
    }
  }
}
