// The operator's tables. README.md describes their file.

import json { Json }

type Letters = Text
  where not it.is_empty() and it.bytes.all(c => c is 'a'..='z'),
    "must be letters from a to z, in lower case"

data TitleLists is Json {
  male: List<Letters> = [],
  female: List<Letters> = [],
  neutral: List<Letters> = [],
}

data TablesFile is Json {
  titles: TitleLists = TitleLists {},
  abbreviations: Map<Text, List<Letters>> = Map(),
  spellings: List<(Letters, Letters)> = [],
  variants: List<List<Letters>> = [],
  endings: List<Letters> = [],
}

pub type Mistake =
  | short_title(Text)
  | repeated_title(Text)
  | bad_abbreviation(Text)
  | lengthens(Text)
  | has_no_vowel(Text)
  | in_two_rows(Text)
  | short_ending(Text)

pub Mistake is Shown {
  fn text(self) -> LogLine {
    match self {
      :short_title(title) => "the title {title} needs two or more letters, or it hides an initial"
      :repeated_title(title) => "the title {title} is listed twice"
      :bad_abbreviation(short) => "the abbreviation {short} needs two or more letters from a to z"
      :lengthens(letters) => "the spelling rule for {letters} makes it longer, so turn it around"
      :has_no_vowel(word) => "the variant {word} needs a vowel and at least one more letter"
      :in_two_rows(word) => "the variant {word} belongs to two rows, so merge them"
      :short_ending(ending) => "the ending {ending} needs two or more letters"
    }
  }
}

pub type Title = male | female | neutral

pub type Tables {
  titles: Map<Text, Title> = Map(),
  abbreviations: Map<Text, List<Letters>>,
  spellings: List<(Letters, Letters)>,
  variant_rows: Map<Text, List<Letters>> = Map(),  // by the key of each word in the row
  endings: List<Letters>,
}
  // A single letter is an initial, so no table may make it a title or a name.
  claim every title, _ in @titles { title.size >= 2 }
  claim every _, row in @variant_rows { row.all(word => word.size >= 2) }

  // Rules that lengthen a word could double it again and again.
  claim @spellings.all(((from, to)) => to.size <= from.size)

pub fn is_vowel(letter: u8) -> Bool { letter is 'a' | 'e' | 'i' | 'o' | 'u' | 'y' }

pub fn Tables.title_of(self, letters: Str) -> Title? {
  claim every title, kind in @titles {
    if title == letters { result == kind }
  }

  claim if result is not none { @titles.has(letters) and letters.size >= 2 }

  @titles.get(letters)
}

spec fn after_rules(letters: [u8], rules: [(Letters, Letters)]) -> List<u8> {
  (from, to) = rules.last() else return letters
  after_rules(letters, rules[..rules.size - 1]).replace(from, to)
}

pub spec fn Tables.respelled(self, letters: [u8]) -> List<u8> { after_rules(letters, @spellings) }

// Whether `word` is in the row of variants that has a spelling of `letters`.
pub spec fn Tables.has_variant(self, letters: [u8], word: [u8]) -> Bool {
  any key, row in @variant_rows {
    key.bytes == @respelled(letters) and row.any(it => it.bytes == word)
  }
}

// Whether `short` is listed as an abbreviation of `word`, or of a variant of it.
pub spec fn Tables.has_expansion(self, short: Str, word: [u8]) -> Bool {
  @abbreviations.get(short) is some(listed)
    and listed.any(it => it.bytes == word or @has_variant(it, word))
}

// Whether the letter begins the word or its key, or a spelling that one rule would turn into that.
spec fn Tables.can_begin(self, word: [u8], letter: u8) -> Bool {
  word.first() == letter
    or @respelled(word).first() == letter
    or @spellings.any(((from, to)) => from[0] == letter and to.bytes.is_prefix_of(@respelled(word)))
}

pub spec fn Tables.has_first_letter(self, letters: [u8], letter: u8) -> Bool {
  @can_begin(letters, letter)
    or any word: Text { @has_variant(letters, word) and @can_begin(word, letter) }
}

// Applies the spelling rules in order. Spellings that have the same key are the same word.
pub fn Tables.key_of(self, letters: Str) -> Text {
  claim result.bytes == @respelled(letters)

  var key: Text = letters
  for (from, to) in @spellings {
    if key.contains(from) { key = key.replace(from, to) }
  }

  key
}

pub fn Tables.variants_of(self, letters: Str) -> List<Text> {
  claim every word in result { @has_variant(letters, word) }

  row = @variant_rows.get(@key_of(letters)) else return []
  row.map(word => word)
}

pub fn Tables.lists_as_name(self, letters: Str) -> Bool {
  claim if result { @has_variant(letters, letters) }

  @variants_of(letters).has(letters)
}

fn Tables.first_letters_by_rules(self, word: Str) -> List<u8> {
  claim every letter in result { @can_begin(word, letter) }

  key = @key_of(word)
  var found = List<u8>()
  if word.bytes.first() is some(letter) { found.push(letter) }
  if key.bytes.first() is some(letter) { found.push(letter) }
  for (from, to) in @spellings {
    if key.starts_with(to) { found.push(from[0]) }
  }

  found
}

// Returns the letters that a word's spellings begin with, such as the "b" of "bijay" for "vijay".
pub fn Tables.first_letters_of(self, letters: Str) -> List<u8> {
  claim every letter in result { @has_first_letter(letters, letter) }

  var found = @first_letters_by_rules(letters)
  for word in @variants_of(letters) { found.append(@first_letters_by_rules(word)) }

  found
}

pub fn Tables.is_abbreviation(self, letters: Str) -> Bool { @abbreviations.has(letters) }

// Returns the words that an abbreviation can stand for, with their variants.
pub fn Tables.expansions_of(self, letters: Str) -> List<Text> {
  claim every word in result { @has_expansion(letters, word) }

  words = @abbreviations.get(letters) else return []
  var expansions = List<Text>()
  for word in words {
    expansions.push(word)
    expansions.append(@variants_of(word))
  }

  expansions
}

// Whether `word` is `stem` and then one listed ending, and the stem is long enough.
pub spec fn Tables.has_stem(self, word: [u8], stem: [u8]) -> Bool {
  stem.size >= 3 and any ending in @endings { word == stem + ending.bytes }
}

pub spec fn Tables.has_no_endings(self) -> Bool { @endings.size == 0 }

const min_stem_letters = 3

// Returns what's left of a word without each ending that it has, as "ramesh" is of "rameshbhai".
pub fn Tables.stems_of(self, letters: Str) -> List<Text> {
  claim every stem in result { @has_stem(letters, stem) }

  var stems = List<Text>()
  for ending in @endings {
    stem = letters.strip_suffix(ending) else continue
    if stem.size >= min_stem_letters { stems.push(stem) }
  }

  stems
}

fn Tables.add_titles(edit self, words: [Letters], title: Title) fails Mistake {
  for word in words {
    if word.size < 2 { fail :short_title(word) }
    if @titles.has(word) { fail :repeated_title(word) }
    @titles[word] = title
  }
}

fn Tables.add_variants(edit self, row: [Letters]) fails Mistake {
  for word in row {
    if word.size < 2 or not word.bytes.any(letter => is_vowel(letter)) { fail :has_no_vowel(word) }
    if @variant_rows.has(@key_of(word)) { fail :in_two_rows(word) }
  }

  for word in row {
    key = @key_of(word)
    @variant_rows[key] = row
  }
}

pub fn parse(source: [u8]) -> Tables {
  file = json.decode_strict<TablesFile>(source)
  for short, _ in file.abbreviations {
    if short.size < 2 or Letters.of(short) is none { fail Mistake.bad_abbreviation(short) }
  }

  for (from, to) in file.spellings {
    if to.size > from.size { fail Mistake.lengthens(from) }
  }

  for ending in file.endings {
    if ending.size < 2 { fail Mistake.short_ending(ending) }
  }

  var tables = Tables {
    abbreviations: file.abbreviations,
    spellings: file.spellings,
    endings: file.endings,
  }

  tables.add_titles(file.titles.male, :male)
  tables.add_titles(file.titles.female, :female)
  tables.add_titles(file.titles.neutral, :neutral)
  for row in file.variants { tables.add_variants(row) }

  tables
}
