// The test for each kind of pairing, but for those in initials.stet. pairing_order.stet says in
// what order they're tried.

import ./closeness { are_close }
import ./pairings { How }
import ./relations
import ./runs { Run }
import ./tables { Tables }

// Runs that begin with the same part are paired piece by piece, and not as a whole.
fn begin_alike(left: Run, right: Run) -> Bool {
  not left.is_one_part()
    and not right.is_one_part()
    and left.parts[0].letters == right.parts[0].letters
}

// Nobody writes "R. M." for "Mr.".
fn are_backward_initials_against_title(run: Run, other: Run) -> Bool {
  run.is_backward and run.is_all_initials() and other.has_title()
}

// Whether the runs are left apart, whatever their letters. A title that both names have is just set
// aside in each.
pub fn are_never_paired(left: Run, right: Run) -> Bool {
  begin_alike(left, right)
    or (left.is_all_titles() and right.is_all_titles())
    or are_backward_initials_against_title(left, right)
    or are_backward_initials_against_title(right, left)
}

// Runs that agree as a whole may still be in doubt for the way that their parts were joined.
fn doubt_joining(how: How, left: Run, right: Run) -> How {
  // "Sri Devi" may well be "Sridevi", but "Rajshri" may be the wife of "Shri Raj".
  if left.has_title_behind() or right.has_title_behind() { return :joined_title }

  // Run together, "Amit Ahuja" and "Amita Ahuja" are just two spellings of one word.
  if left.is_one_part() or right.is_one_part() { how } else { :regrouped }
}

// The kind of pairing for runs that have the same letters.
pub fn same_letters_kind(left: Run, right: Run) -> How {
  if left.is_one_part() and right.is_one_part() { return :same }

  // "D Varna" may well be "D'Varna", but "V. Arun" is seldom "Varun".
  are_all_initials = left.is_all_initials() and right.is_all_initials()
  if not are_all_initials and (left.has_initials() or right.has_initials()) {
    return :joined_initial
  }

  doubt_joining(:joined, left, right)
}

pub fn are_variants(left: Run, right: Run) -> Bool { left.spellings.has_any(right.spellings) }

pub fn variant_kind(left: Run, right: Run) -> How { doubt_joining(:variant, left, right) }

// "Md" is short for "Mohammed", and for whatever "Mohd" is short for.
pub fn abbreviates(short: Run, long: Run) -> Bool {
  claim every tables: Tables {
    if result and short.follows(tables) and long.follows(tables) {
      relations.abbreviate(tables, short.parts, long.parts)
    }
  }

  short.expansions.has_any(long.spellings) or short.expansions.has_any(long.expansions)
}

pub fn abbreviation_kind(left: Run, right: Run) -> How {
  // The spelling rules can swallow such initials, and make "Mohammed" of "Md DH".
  if left.joins_initials or right.joins_initials { return :joined_initial }
  doubt_joining(:abbreviation, left, right)
}

// "Noor Ul" is "Nurul". The other side has to be a single word, or "R. Ravi K." would be "Ravi K.".
pub fn joins_initials_into(run: Run, word: Run) -> Bool {
  claim every tables: Tables {
    if result and run.follows(tables) and word.follows(tables) {
      relations.join_into(tables, run.parts, word.parts)
    }
  }

  run.has_initials() and word.is_one_part() and run.doubtful_spellings.has_any(word.spellings)
}

// One side has to be a single word, or "Ram Mohan" would be close to "Raj Mohan".
pub fn are_spelled_closely(left: Run, right: Run) -> Bool {
  claim every tables: Tables {
    if result and left.follows(tables) and right.follows(tables) {
      relations.are_close(tables, left.parts, right.parts)
    }
  }

  if not left.is_one_part() and not right.is_one_part() { return false }
  if left.has_initials() or right.has_initials() { return false }
  if left.is_all_titles() or right.is_all_titles() { return false }

  // With two edits, a long word could swallow a short neighbor whole.
  max_edits = if left.is_one_part() and right.is_one_part() { 2 } else { 1 }
  are_close(left.letters, right.letters, max_edits) or are_close(left.key, right.key, max_edits)
}

// "Mohammod" is close to what "Mohd" is short for, and "Ziyaul" to "Zia Ul". The spelling rules
// aren't applied as well, or "Sharma" would be close to "Varma", and so to "Verma".
pub fn is_slip_in_variation_of(word: Run, other: Run) -> Bool {
  claim every tables: Tables {
    if result and word.follows(tables) and other.follows(tables) {
      relations.is_slip_in_variation_of(tables, word.parts, other.parts)
    }
  }

  if not word.is_one_part() or word.has_initials() { return false }
  if word.has_title() or other.has_title() or other.is_all_initials() { return false }
  if other.is_one_part() {
    return other.forms.any(form => are_close(word.letters, form))
  }

  other.has_initials()
    and other.parts.all(part => not part.could_be_initials or part.letters.size == 2)
    and are_close(word.letters, other.letters, max_edits: 1)
}

// With fewer, "Ram" would pair with "Ramji".
const min_letters_after_first_word = 3

// Whether `whole` goes on from `word` with a rest that begins with `initial`, which may be empty.
fn goes_on_from(whole: Str, word: Str, initial: Str) -> Bool {
  claim result == relations.goes_on_from(whole, word, initial)

  rest = whole.strip_prefix(word) else return false
  rest.size >= min_letters_after_first_word and rest.starts_with(initial)
}

// "Ramkumar" may be written "Ram" or "Ram K.", but "K. Ram" isn't that name cut short.
pub fn is_first_word_of(tables: Tables, short: Run, long: Run) -> Bool {
  claim if result { not short.is_backward and long.parts.size == 1 }
  claim if result and long.follows(tables) {
    relations.is_first_word_of(tables, short.parts, long.parts)
  }

  if short.is_backward { return false }
  word = short.parts[0]
  if not word.is_full_word() or not long.is_one_part() or long.has_title() { return false }
  initial: Str = match short.parts[1..] {
    [] => ""
    [next] if next.letters.size == 1 => next.letters
    else => return false
  }

  goes_on_from(long.letters, word.letters, initial)
    or goes_on_from(long.key, tables.key_of(word.letters), tables.key_of(initial))
}
