// The order in which two runs are tried as each kind of pairing. `relate` has the steps, and
// `relate_as_written` the order within the first of them.

import ./initials
import ./pairing_rules as rules
import ./pairings { How }
import ./relations
import ./runs { Run }
import ./tables { Tables }

// A last resort is for runs that pair in no direct way. It's a slip in a variation, a first word,
// or whatever is found only without an ending.
pub data Finding { how: How, is_last_resort: Bool }

fn Finding.direct(how: How) -> Finding { Finding { how, is_last_resort: false } }

fn Finding.last_resort(how: How) -> Finding { Finding { how, is_last_resort: true } }

// Tries the runs as they're written, then without an ending, and then as a first word.
pub fn relate(tables: Tables, left: Run, right: Run) -> Finding? {
  claim if left.parts.size == 1 and right.parts.size == 1 and left.letters == right.letters {
    result == Finding.direct(:same) or (left.parts[0].is_title and right.parts[0].is_title)
  }

  claim if left.follows(tables) and right.follows(tables) and result is some(found) {
    relations.are_related(tables, found.how, left.parts, right.parts)
  }

  claim if left.is_backward and result is some(found) {
    relations.may_be_read_backward(left.parts, found.how, right.parts)
  }

  claim if right.is_backward and result is some(found) {
    relations.may_be_read_backward(right.parts, found.how, left.parts)
  }

  if rules.are_never_paired(left, right) { return none }

  whole = relate_as_written(left, right)
  if retry_without_ending(tables, left, right, whole?.how) is some(how) {
    return Finding { how, is_last_resort: whole?.is_last_resort else true }
  }

  if rules.is_first_word_of(tables, left, right) or rules.is_first_word_of(tables, right, left) {
    return Finding.last_resort(:first_word)
  }

  none
}

// The first rule that fits gives the kind.
fn relate_as_written(left: Run, right: Run) -> Finding? {
  claim result?.how != :first_word
  claim if left.parts.size == 1 and right.parts.size == 1 and left.letters == right.letters {
    result == Finding.direct(:same)
  }

  claim every tables: Tables {
    if left.follows(tables) and right.follows(tables) and result is some(found) {
      relations.are_related_whole(tables, found.how, left.parts, right.parts)
    }
  }

  if left.letters == right.letters { return Finding.direct(rules.same_letters_kind(left, right)) }
  if rules.are_variants(left, right) { return Finding.direct(rules.variant_kind(left, right)) }
  if rules.abbreviates(left, right) or rules.abbreviates(right, left) {
    return Finding.direct(rules.abbreviation_kind(left, right))
  }

  if rules.joins_initials_into(left, right) or rules.joins_initials_into(right, left) {
    return Finding.direct(:joined_initial)
  }

  if rules.are_spelled_closely(left, right) { return Finding.direct(:close_spelling) }

  // A title may turn out to be a word of the name, as in "Sri Devi", but "Dr" isn't for "Drishti".
  if left.has_title() or right.has_title() { return none }
  if (initials.kind_for(left, right) else initials.kind_for(right, left)) is some(how) {
    return Finding.direct(how)
  }

  if rules.is_slip_in_variation_of(left, right) or rules.is_slip_in_variation_of(right, left) {
    return Finding.last_resort(:close_spelling)
  }

  none
}

// `whole` is how the runs pair as they're written.
fn retry_without_ending(tables: Tables, left: Run, right: Run, whole: How?) -> How? {
  claim if left.follows(tables) and right.follows(tables) and result is some(how) {
    result == whole or relations.are_related_by_a_stem(tables, how, left.parts, right.parts)
  }

  // An ending takes no pairing away, and changes none but a close spelling of two single parts.
  claim if whole is some(how) {
    result == whole or (how == :close_spelling and result == :ending)
  }

  claim if tables.has_no_endings() or left.parts.size > 1 or right.parts.size > 1 {
    result == whole
  }

  if not left.is_one_part() or not right.is_one_part() { return whole }
  if whole is some(how) and how is not :close_spelling { return whole }
  found = relate_by_stems(tables, left, right)
  if found.has(:ending) { return :ending }
  whole else found.min_by(how => Int(how))
}

// Returns each way in which two single parts pair with an ending off one of them. It's never off
// both, or "Kiranbhai" would be "Kiranben".
fn relate_by_stems(tables: Tables, left: Run, right: Run) -> List<How> {
  require left.is_one_part(), right.is_one_part()
  claim if tables.has_no_endings() { result.is_empty() }
  claim if left.follows(tables) and right.follows(tables) {
    every how in result {
      relations.are_related_by_a_stem(tables, how, left.parts, right.parts)
    }
  }

  var found = List<How>()
  for stem in left.stems(tables) {
    how = relate_stem(stem, right) else continue
    prove stem.parts == [stem.parts[0]]
    found.push(how)
  }

  for stem in right.stems(tables) {
    how = relate_stem(left, stem) else continue
    prove stem.parts == [stem.parts[0]]
    found.push(how)
  }

  found
}

// Taking an ending off makes a slip or an initial no surer, or "Rameshbhai" would match "Rajesh".
fn relate_stem(left: Run, right: Run) -> How? {
  claim every tables: Tables {
    if left.follows(tables) and right.follows(tables) and result is some(how) {
      relations.are_related_as_stems(tables, how, left.parts, right.parts)
    }
  }

  how = (try relate_as_written(left, right)).how
  if how is :same | :variant | :abbreviation { :ending } else { how }
}
