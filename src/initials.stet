// Tells whether one part is the initials of other parts, and how surely.

import ./pairings { How }
import ./relations
import ./runs { Run }
import ./tables { Tables }

// Returns `initial` if `short` begins the words of `long` as they're written, and otherwise
// `possible_initials` if it could still stand for them. Only a word can have an `initial`, and no
// word is the initials of one part, so two runs never get a different kind each way around.
pub fn kind_for(short: Run, long: Run) -> How? {
  claim every tables: Tables {
    if short.follows(tables) and long.follows(tables) and result is some(how) {
      (how == :initial and relations.stand_for(short.parts, long.parts))
        or (how == :possible_initials and relations.may_stand_for(tables, short.parts, long.parts))
    }
  }

  if not short.is_one_part() { return none }
  if short.is_all_initials() {
    if begin_as_written(short, long) { return :initial }
    if include_those_of(short, long) { return :possible_initials }
    if begin_other_spellings(short, long) { return :possible_initials }
    if begin_once_respelled(short, long) { return :possible_initials }
  }

  if spells_first_letters(short, long) { :possible_initials } else { none }
}

// Initials may be run together, as in "RM" for "Ravi Mohan". One may also have two letters, as
// "Th." does for "Thangam".
fn begin_as_written(initials: Run, long: Run) -> Bool {
  if long.is_all_initials() { return false }
  if long.is_one_part() {
    return initials.letters.size <= 2 and long.letters.starts_with(initials.letters)
  }

  // "Md." is likelier to be just "Mohammed" than "Mohammed Danish".
  not initials.is_short_form and initials.letters == long.written_initials()
}

// Initials that are run together may have one to spare, as "RM" does against "Ravi".
fn include_those_of(initials: Run, long: Run) -> Bool {
  (own, wanted) = (initials.respelled_initials.bytes, long.respelled_initials.bytes)
  wanted.all(letter => wanted.count(it => it == letter) <= own.count(it => it == letter))
}

// "B." may be for "Vijay", which is also spelled "Bijay", but it's likelier to be for another name.
fn begin_other_spellings(initials: Run, long: Run) -> Bool {
  if long.is_one_part() {
    return initials.letters.bytes.any(letter => long.initials_in_any_spelling[0].has(letter))
  }

  initials.letters.size == long.parts.size
    and every at, letters in long.initials_in_any_spelling { letters.has(initials.letters[at]) }
}

// "F." begins "Phani", and "SR" begins "Shruti", only after the spelling rules.
fn begin_once_respelled(initials: Run, long: Run) -> Bool {
  long.is_one_part()
    and not long.is_all_initials()
    and initials.letters.size <= 2
    and long.key.starts_with(initials.respelled_initials)
}

// "RAM" is shaped like a word, but it may be "Ravi Anil Mohan".
fn spells_first_letters(short: Run, long: Run) -> Bool {
  claim if result {
    short.letters.bytes == long.parts.map(part => part.letters[0])
  }

  short.letters.size == long.parts.size
    and every at, part in long.parts { part.letters[0] == short.letters[at] }
}
