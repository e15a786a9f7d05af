import json
import ./tables { Tables }

pub const shipped_file: [u8] = embed "../tables.json"

pub const shipped: Tables = tables.parse(shipped_file) catch _ { panic("tables.json is invalid") }

// Tables are generated from so few words that their entries meet each other, and the tests' names.
pub type Entry = r | m | rm | md | om | sri | ravi | rawi | mohan | ravimohan | kumari
pub type Fragment = a | i | m | r | v | w | am | mm | rr | av | han
pub type Ending = an | han | mohan | ri | ari | om | md | sri

pub type Row =
  | male(Entry)
  | female(Entry)
  | neutral(Entry)
  | abbreviation(Entry, Entry)
  | spelling(Fragment, Fragment)
  | variants(Entry, Entry)
  | ending(Ending)

pub type Rows = List<Row> where it.size <= 10

fn file_of(rows: [Row]) -> Text {
  var male = List<Text>(), female = List<Text>(), neutral = List<Text>()
  var abbreviations = Map<Text, List<Text>>()
  var spellings = List<List<Text>>(), variants = List<List<Text>>(), endings = List<Text>()
  for row in rows {
    match row {
      :male(title) => male.push(title.name)
      :female(title) => female.push(title.name)
      :neutral(title) => neutral.push(title.name)
      :abbreviation(short, word) => abbreviations.get_or_insert(short.name, []).push(word.name)
      :spelling(from, to) => spellings.push([from.name, to.name])
      :variants(a, b) => variants.push([a.name, b.name])
      :ending(ending) => endings.push(ending.name)
    }
  }

  titles =
    Map<Text, List<Text>>.of_pairs([("male", male), ("female", female), ("neutral", neutral)])
  "\{\"titles\":{json.encode(titles)},\"abbreviations\":{json.encode(abbreviations)},"
    + "\"spellings\":{json.encode(spellings)},\"variants\":{json.encode(variants)},"
    + "\"endings\":{json.encode(endings)}}"
}

// Leaves out each row that would have the file refused, as an operator would have to.
pub fn accepted(rows: [Row]) -> List<Row> {
  var kept = List<Row>()
  for row in rows {
    _ = tables.parse(file_of(kept + [row])) catch tables.Mistake(_) { continue }
    kept.push(row)
  }

  kept
}

pub fn tables_of(rows: [Row]) -> Tables { tables.parse(file_of(accepted(rows))) }
