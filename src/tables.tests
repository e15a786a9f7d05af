test "spelling rules apply in order, wherever they fit" {
  tables = parse(`{"spellings":[["tt","t"],["th","t"],["ee","i"]]}`)
  expect tables.key_of("veetthalee") == "vitali"
  expect parse("\{}").key_of("meena") == "meena"
}

test "a row of variants is found by any spelling of its words" {
  tables = parse(`{"spellings":[["w","v"]],"variants":[["verma","varma"]]}`)
  expect tables.variants_of("werma") == ["verma", "varma"]
  expect tables.variants_of("sharma").is_empty()
}

test "one ending comes off a word, as it's listed, if it leaves three letters" {
  tables = parse(`{"spellings":[["ee","e"]],"endings":["bhai","ai","ben"]}`)
  expect tables.stems_of("rambhai") == ["ram", "rambh"]
  expect tables.stems_of("rambhaiben") == ["rambhai"]
  expect tables.stems_of(each("omben", "ben", "benram", "rambeen")).is_empty()
  expect parse("\{}").stems_of("rambhai").is_empty()
}

test "an ending has two or more letters from a to z, in lower case" {
  expect parse(`{"endings":["ji","ji"]}`).stems_of("ramji").has("ram")
  expect parse(`{"endings":["ji","a"]}`) fails Mistake.short_ending("a")
  entry = each(`""`, `"Bhai"`, `"bāī"`, `"b ai"`, `"-ji"`, "7", "null", `["ji"]`)
  expect parse("\{\"endings\":[{entry}]}") fails json.Error { .. }
}

test "a table that would mislead is refused" {
  expect parse(`{"titles":{"male":["dr"],"neutral":["dr"]}}`) fails Mistake.repeated_title("dr")
  expect parse(`{"abbreviations":{"k":["kumar"]}}`) fails Mistake.bad_abbreviation("k")
  expect parse(`{"abbreviations":{"Kr.":["kumar"]}}`) fails Mistake.bad_abbreviation("Kr.")
  expect parse(`{"spellings":[["x","ks"]]}`) fails Mistake.lengthens("x")
  expect parse(`{"variants":[["kr","kumar"]]}`) fails Mistake.has_no_vowel("kr")
  expect parse(`{"variants":[["a","anil"]]}`) fails Mistake.has_no_vowel("a")
  expect parse(
    `{"spellings":[["w","v"]],"variants":[["varma","verma"],["warma","barma"]]}`
  ) fails Mistake.in_two_rows("warma")
}

test "a title of one letter is refused, or \"A. Ravi\" would match \"Ravi\"" {
  list = each("male", "female", "neutral")
  expect parse("\{\"titles\":\{\"{list}\":[\"dr\",\"a\"]}}") fails Mistake.short_title("a")
}

test "a malformed table is refused" {
  source = each(`{"variant":[]}`, `{"variants":[["Om"]]}`, `{"spellings":[["h",""]]}`, "[")
  expect parse(source) fails json.Error { .. }
}
