// The tables and the words that tests share.
import json { Json }
import ./tables { Tables }

pub const shipped_file: [u8] = embed "../tables.json"

pub const shipped: Tables = tables.parse(shipped_file) catch _ { panic("tables.json is invalid") }

// What a file of tables lists. Tests read it for themselves, and not through tables.stet.
pub data Listing is Json {
  titles: Map<Text, List<Text>> = Map(),
  abbreviations: Map<Text, List<Text>> = Map(),
  spellings: List<List<Text>> = [],
  variants: List<List<Text>> = [],
  endings: List<Text> = [],
}

pub fn shipped_listing() -> Listing { json.decode_strict<Listing>(shipped_file) }

pub fn Listing.all_titles(self) -> List<Text> { @titles.values().flat_map(titles => titles) }

pub fn Listing.to_tables(self) -> Tables { tables.parse(json.encode(self)) }

// Joins drawn words into a name.
pub fn written<T: Shown>(words: [T]) -> Text { words.map(word => "{word}").join(" ") }

// Tables are generated from so few words that their entries meet each other, and the tests' names.
pub type Entry = r | m | rm | md | om | sri | ravi | rawi | mohan | ravimohan | kumari
pub type Entries = List<Entry> where 1 <= it.size <= 4
pub type Fragment = a | i | m | r | v | w | am | mm | rr | av | han
pub type Ending = an | han | mohan | ri | ari | om | md | sri

pub type Row =
  | male(Entry)
  | female(Entry)
  | neutral(Entry)
  | abbreviation(Entry, Entry)
  | spelling(Fragment, Fragment)
  | variants(Entry, Entry)
  | ending(Ending)

pub type Rows = List<Row> where it.size <= 10

fn listing_of(rows: [Row]) -> Listing {
  var listing = Listing {}
  for row in rows {
    match row {
      :male(title) => listing.titles.get_or_insert("male", []).push(title.name)
      :female(title) => listing.titles.get_or_insert("female", []).push(title.name)
      :neutral(title) => listing.titles.get_or_insert("neutral", []).push(title.name)
      :abbreviation(short, word) =>
        listing.abbreviations.get_or_insert(short.name, []).push(word.name)
      :spelling(from, to) => listing.spellings.push([from.name, to.name])
      :variants(a, b) => listing.variants.push([a.name, b.name])
      :ending(ending) => listing.endings.push(ending.name)
    }
  }

  listing
}

// Leaves out each row that would have the file refused, as an operator would have to.
pub fn accepted(rows: [Row]) -> List<Row> {
  var kept = List<Row>()
  for row in rows {
    _ = listing_of(kept + [row]).to_tables() catch tables.Mistake(_) { continue }
    kept.push(row)
  }

  kept
}

pub fn tables_of(rows: [Row]) -> Tables { listing_of(accepted(rows)).to_tables() }

expect written([Entry.ravi, :m]) == "ravi m"
