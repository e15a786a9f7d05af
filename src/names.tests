import ./helpers { shipped }

fn letters_of(text: Str) -> Text {
  parse(shipped, text).parts.map(part => part.letters).join(" ")
}

test "spaces, dots, commas, dashes and brackets separate parts" {
  expect letters_of("  R.K.Varnekar ") == "r k varnekar"
  expect letters_of("Varnekar,Meena-Rani (Tara)") == "varnekar meena rani tara"
  expect letters_of("Meena\u{a0}Rani\u{2013}Tara\tDevi\n") == "meena rani tara devi"
}

test "case, accents, apostrophes and invisible characters don't count" {
  expect letters_of("ŚĀNTĀ Me\u{301}e\u{200d}na") == "santa meena"
  expect letters_of("D'Varna D’Varna '") == "dvarna dvarna"
  expect parse(shipped, "D'Varna").parts[0].written == "D'Varna"
}

test "initials are told from words by their shape" {
  expect parse(shipped, "R RK AK APJ pvsr AVSN").parts.all(part => part.could_be_initials)
  expect parse(shipped, "RAM Anu Ansh Lyn Amit Om").parts.all(part => part.is_full_word())
  expect not parse(shipped, "Anu Sri").parts[1].could_be_initials
}

fn titles_in(text: Str) -> Text {
  parse(shipped, text).parts.filter(part => part.is_title).map(part => part.written).join(" ")
}

test "a title leads the name, or follows a comma or a bracket" {
  expect titles_in("Late Dr. Tara Kumari") == "Late Dr"
  expect titles_in("Varnekar, Kumari Tara (Prof.)") == "Kumari Prof"
}

test "a name is never all titles" {
  expect titles_in("Kumari") == ""
  expect titles_in("Smt. Kumari") == "Smt"
}

test "a title that ends its phrase is never set aside for one that leads it" {
  first = each("Kumari", "Sri", "Smt", "Dr")
  last = each("Kumari", "Sri", "Shree", "Prof")
  expect titles_in("{first} {last}") == first
  expect titles_in("Late, {first} {last}") == "Late {first}"
}

test "two capitals among small letters are initials, and not a title" {
  expect titles_in("MS Varnekar") == ""
  expect titles_in("Ms Varnekar") == "Ms"
  expect titles_in("MS VARNEKAR") == "MS"
}

const neighbors: List<Text> = ["Meena", "VARNEKAR", "Smt", "Kumari", "R", "Tārā", "'", ""]
const gaps: List<Text> = [" ", ".", ". ", ", ", " (", ") ", "-", "\u{2013}"]

fn title_marks(text: Str) -> List<Bool> { parse(shipped, text).parts.map(part => part.is_title) }

test "two capitals with a dot are a title wherever they would be in small letters" {
  title = each("Dr", "Mr", "Ms", "Km", "Sh", "Mx", "Rk")
  for neighbor in neighbors {
    for gap in gaps {
      for rest in ["", "Meena", " Tara Devi", " Smt Tara", " Kumari", ", Meena", ".. TARA"] {
        expect title_marks("{neighbor}{gap}{title.upper_ascii()}.{rest}")
          == title_marks("{neighbor}{gap}{title}.{rest}")
      }
    }
  }
}

test "only a dot directly after two capitals makes a title of them" {
  text = each("DR . Meena", ".DR Meena", "DR Meena.", "DR-. Meena", "(DR). Meena", "RK. Meena")
  expect titles_in(text) == ""
}

test "a character that doesn't count can't turn initials into a title" {
  expect titles_in("MS\u{200b} Varnekar") == ""
  expect titles_in("\u{feff}MS Varnekar") == ""
}

test "a name with no letters is refused" {
  expect parse(shipped, each("", " ", ". , -", "'")) fails :empty_name
}

test "what can't be compared is refused, and never dropped" {
  text = each("मीना", "Meena 2", "Ravi S/O Mohan", "Ravi @ Raju", "Ra\0vi")
  expect parse(shipped, text) fails :unsupported_writing
}

test "a symbol or a numeral isn't read as the letters that it's drawn with" {
  expect parse(shipped, each("Ravi™", "Ravi Ⅷ", "№ Ravi", "₨", "Ⓡavi")) fails :unsupported_writing
  expect letters_of("Ｒａｖｉ Su\u{fb01}ya D\u{ff07}Varna") == "ravi sufiya dvarna"
}

test "a name may be as large as the limits, and no larger" {
  expect parse(shipped, "a".repeat(400)).parts.size == 1
  expect parse(shipped, "a".repeat(401)) fails :name_too_long
  expect parse(shipped, "a ".repeat(12)).parts.size == 12
  expect parse(shipped, "a ".repeat(13)) fails :too_many_parts
}

type Letter = u8 where 'a' <= it <= 'z'

test "any single word is a name" (first: Letter, rest: List<Letter>) {
  var word = "{Char(first)}"
  for letter in rest.first_items(max_bytes - 1) { word.push(letter) }
  expect letters_of(word) == word
}

// The apostrophe sends the word through Unicode's tables, which a word of a to z skips.
test "a letter is read the same way with or without Unicode's tables" {
  for code in 0..128 {
    c = Char(u8(code))
    if u8(code).is_letter() { expect plain_letters("{c}") == plain_letters("{c}'") }
  }
}

// All that the verdict goes by.
fn reading_of(text: Str) -> Name {
  name = parse(shipped, text)
  Name { ..name, parts: name.parts.map(part => Part { ..part, written: "" }) }
}

test "an ignored character changes nothing, wherever it stands" {
  text = each(
    "MS Varnekar",
    "MS. Varnekar",
    "MS VARNEKAR",
    "Ms Tara",
    "Varnekar, DR Sri RK",
    "Smt. Kumari",
  )
  ignored = each("\u{200b}", "\u{feff}", "\u{ad}", "\u{301}", "'", "’")
  for at in 0..=text.size {
    expect reading_of("{text[..at]}{ignored}{text[at..]}") == reading_of(text)
  }
}

test "an accented letter is read as the plain one is" {
  (accented, plain) = each(("MŚ Tara", "MS Tara"), ("Mś Tara", "Ms Tara"), ("MS Ōṃ", "MS Om"))
  expect reading_of(accented) == reading_of(plain)
}

// The planes after these two have only ideographs, tags, selectors and private use.
test "only a letter adds letters to a name" {
  for code in 0..0x20000 {
    c = Char.of(u32(code)) else continue
    if unicode.is_letter(c) { continue }
    letters = plain_letters("Ra{c}vi") catch _ { continue }
    expect (code, letters) == (code, "ravi")
  }
}

test "nothing outside a name's parts stops it from being all in capitals" {
  for code in 0..0x20000 {
    c = Char.of(u32(code)) else continue
    if is_in_capitals("{c}") { continue }
    expect not (separates_phrases(c) or separates_parts(c) or is_ignored(c))
  }
}

// These are the accented letters that romanized Indian names commonly have.
test "a single word with accents is a name" {
  for letter in "āīūēōṛṝḷḹḻṅñṭḍṇśṣḥṃṁṟṉé".chars {
    word = "M{letter}na"
    expect parse(shipped, word).parts.size == 1
    expect letters_of(unicode.upper(word)) == letters_of(word)
  }
}

test "any text is refused, or gives plain letters" (text: Text) {
  name = parse(shipped, text) catch _ { return }
  expect name.parts.all(part => part.letters.bytes.all(c => c is 'a'..='z'))
}
