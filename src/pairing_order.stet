// The order in which two runs are tried as each kind of pairing.

import ./initials
import ./pairing_rules as rules
import ./pairings { How }
import ./relations
import ./runs { Run }
import ./tables { Tables }

pub fn relate(left: Run, right: Run) -> How? {
  claim if left.parts.size == 1 and right.parts.size == 1 and left.letters == right.letters {
    result == :same or (left.parts[0].is_title and right.parts[0].is_title)
  }

  claim every tables: Tables {
    if left.follows(tables) and right.follows(tables) and result is some(how) {
      relations.are_related_whole(tables, how, left.parts, right.parts)
    }
  }

  if rules.begin_alike(left, right) or (left.is_all_titles() and right.is_all_titles()) {
    return none
  }

  if left.letters == right.letters {
    return rules.doubt_joining(rules.relate_same_letters(left, right), left, right)
  }

  if left.spellings.has_any(right.spellings) { return rules.doubt_joining(:variant, left, right) }
  if rules.abbreviates(left, right) or rules.abbreviates(right, left) {
    // The spelling rules can swallow such initials, and make "Mohammed" of "Md DH".
    if left.joins_initials or right.joins_initials { return :joined_initial }
    return rules.doubt_joining(:abbreviation, left, right)
  }

  if rules.joins_initials_into(left, right) or rules.joins_initials_into(right, left) {
    return :joined_initial
  }

  if rules.are_spelled_closely(left, right) { return :close_spelling }

  // A title may turn out to be a word of the name, as in "Sri Devi", but "Dr" isn't for "Drishti".
  if left.has_title() or right.has_title() { return none }
  initials.kind_for(left, right) else initials.kind_for(right, left)
}

// A last resort, for runs that `relate` finds nothing for.
pub fn relate_by_slip(left: Run, right: Run) -> How? {
  claim every tables: Tables {
    if left.follows(tables) and right.follows(tables) and result is some(how) {
      relations.are_related_whole(tables, how, left.parts, right.parts)
    }
  }

  is_slip = rules.is_slip_in_variation_of(left, right) or rules.is_slip_in_variation_of(right, left)
  if is_slip { :close_spelling } else { none }
}

// Taking an ending off makes a slip or an initial no surer, or "Rameshbhai" would match "Rajesh".
fn relate_stem(left: Run, right: Run) -> How? {
  claim every tables: Tables {
    if left.follows(tables) and right.follows(tables) and result is some(how) {
      relations.are_related_as_stems(tables, how, left.parts, right.parts)
    }
  }

  how = try (relate(left, right) else relate_by_slip(left, right))
  if how is :same | :variant | :abbreviation { :ending } else { how }
}

// Returns each way in which two single parts pair with an ending off one of them. It's never off
// both, or "Kiranbhai" would be "Kiranben".
fn relate_by_stems(tables: Tables, left: Run, right: Run) -> List<How> {
  require left.is_one_part(), right.is_one_part()
  claim if tables.has_no_endings() { result.is_empty() }
  claim if left.follows(tables) and right.follows(tables) {
    every how in result {
      relations.are_related_by_a_stem(tables, how, left.parts, right.parts)
    }
  }

  var found = List<How>()
  for stem in left.stems(tables) {
    how = relate_stem(stem, right) else continue
    prove stem.parts == [stem.parts[0]]
    found.push(how)
  }

  for stem in right.stems(tables) {
    how = relate_stem(left, stem) else continue
    prove stem.parts == [stem.parts[0]]
    found.push(how)
  }

  found
}

// `whole` is how the runs pair as they're written.
pub fn retry_without_ending(tables: Tables, left: Run, right: Run, whole: How?) -> How? {
  claim if left.follows(tables) and right.follows(tables) and result is some(how) {
    result == whole or relations.are_related_by_a_stem(tables, how, left.parts, right.parts)
  }

  // An ending takes no pairing away, and changes none but a close spelling of two single parts.
  claim if whole is some(how) {
    result == whole or (how == :close_spelling and result == :ending)
  }

  claim if tables.has_no_endings() or left.parts.size > 1 or right.parts.size > 1 {
    result == whole
  }

  if not left.is_one_part() or not right.is_one_part() { return whole }
  if whole is some(how) and how is not :close_spelling { return whole }
  found = relate_by_stems(tables, left, right)
  if found.has(:ending) { return :ending }
  whole else found.min_by(how => Int(how))
}

// This is for runs that pair in no other way, even by an ending.
pub fn relate_by_first_word(tables: Tables, left: Run, right: Run) -> How? {
  claim if left.follows(tables) and right.follows(tables) and result is some(how) {
    relations.are_related_whole(tables, how, left.parts, right.parts)
  }

  is_first_word =
    rules.is_first_word_of(tables, left, right) or rules.is_first_word_of(tables, right, left)
  if is_first_word { :first_word } else { none }
}

// "K. Ram" isn't "Ramkumar" cut short, and nobody writes "R. M." for "Mr.".
pub fn is_out_of_order(run: Run, other: Run, how: How) -> Bool {
  run.is_backward and (how is :first_word or (run.is_all_initials() and other.has_title()))
}
