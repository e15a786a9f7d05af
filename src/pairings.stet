// Finds every way in which parts of one name could stand for parts of the other.

import ./closeness { are_close }
import ./initials
import ./names { Name }
import ./relations
import ./runs { Run, Span }
import ./tables { Tables }

// A doubtful pairing is one for a person to look at. These go from the surest to the least sure.
pub table How       | is_doubtful: Bool {
  same              | false
  joined            | false
  variant           | false
  abbreviation      | false
  ending            | false
  initial           | false
  regrouped         | true
  close_spelling    | true
  joined_initial    | true
  joined_title      | true
  possible_initials | true
  first_word        | true
}

pub data Pairing { left: Span, right: Span, how: How }

pub fn Pairing.mirrored(self) -> Pairing { Pairing { left: @right, right: @left, how: @how } }

pub spec fn Pairing.fits(self, left: Name, right: Name) -> Bool {
  @left.end <= left.parts.size and @right.end <= right.parts.size
}

// Whether this has a full word on each side, and not just initials or titles.
pub fn Pairing.has_full_words(self, left: Name, right: Name) -> Bool {
  @how is not :initial
    and @left.parts_of(left).any(part => part.is_full_word())
    and @right.parts_of(right).any(part => part.is_full_word())
}

// "Md" is short for "Mohammed", and for whatever "Mohd" is short for.
fn abbreviates(short: Run, long: Run) -> Bool {
  claim every tables: Tables {
    if result and short.follows(tables) and long.follows(tables) {
      relations.abbreviate(tables, short.parts, long.parts)
    }
  }

  short.expansions.has_any(long.spellings) or short.expansions.has_any(long.expansions)
}

// "Noor Ul" is "Nurul". The other side has to be a single word, or "R. Ravi K." would be "Ravi K.".
fn joins_initials_into(run: Run, word: Run) -> Bool {
  claim every tables: Tables {
    if result and run.follows(tables) and word.follows(tables) {
      relations.join_into(tables, run.parts, word.parts)
    }
  }

  run.has_initials() and word.is_one_part() and run.doubtful_spellings.has_any(word.spellings)
}

// One side has to be a single word, or "Ram Mohan" would be close to "Raj Mohan".
fn are_spelled_closely(left: Run, right: Run) -> Bool {
  claim every tables: Tables {
    if result and left.follows(tables) and right.follows(tables) {
      relations.are_close(tables, left.parts, right.parts)
    }
  }

  if not left.is_one_part() and not right.is_one_part() { return false }
  if left.has_initials() or right.has_initials() { return false }
  if left.is_all_titles() or right.is_all_titles() { return false }

  // With two edits, a long word could swallow a short neighbor whole.
  max_edits = if left.is_one_part() and right.is_one_part() { 2 } else { 1 }
  are_close(left.letters, right.letters, max_edits) or are_close(left.key, right.key, max_edits)
}

// "Mohammod" is close to what "Mohd" is short for, and "Ziyaul" to "Zia Ul". The spelling rules
// aren't applied as well, or "Sharma" would be close to "Varma", and so to "Verma".
fn is_slip_in_variation_of(word: Run, other: Run) -> Bool {
  claim every tables: Tables {
    if result and word.follows(tables) and other.follows(tables) {
      relations.is_slip_in_variation_of(tables, word.parts, other.parts)
    }
  }

  if not word.is_one_part() or word.has_initials() { return false }
  if word.has_title() or other.has_title() or other.is_all_initials() { return false }
  if other.is_one_part() {
    return other.forms.any(form => are_close(word.letters, form))
  }

  other.has_initials()
    and other.parts.all(part => not part.could_be_initials or part.letters.size == 2)
    and are_close(word.letters, other.letters, max_edits: 1)
}

fn relate_same_letters(left: Run, right: Run) -> How {
  if left.is_one_part() and right.is_one_part() { return :same }
  if left.is_all_initials() and right.is_all_initials() { return :joined }

  // "D Varna" may well be "D'Varna", but "V. Arun" is seldom "Varun".
  if left.has_initials() or right.has_initials() { :joined_initial } else { :joined }
}

// Runs that begin with the same part are paired piece by piece, and not as a whole.
fn begin_alike(left: Run, right: Run) -> Bool {
  not left.is_one_part()
    and not right.is_one_part()
    and left.parts[0].letters == right.parts[0].letters
}

// Runs that agree as a whole may still be in doubt for the way that their parts were joined.
fn doubt_joining(how: How, left: Run, right: Run) -> How {
  if how.is_doubtful { return how }

  // "Sri Devi" may well be "Sridevi", but "Rajshri" may be the wife of "Shri Raj".
  if left.has_title_behind() or right.has_title_behind() { return :joined_title }

  // Run together, "Amit Ahuja" and "Amita Ahuja" are just two spellings of one word.
  if left.is_one_part() or right.is_one_part() { how } else { :regrouped }
}

fn relate(left: Run, right: Run) -> How? {
  claim if left.parts.size == 1 and right.parts.size == 1 and left.letters == right.letters {
    result == :same or (left.parts[0].is_title and right.parts[0].is_title)
  }

  claim every tables: Tables {
    if left.follows(tables) and right.follows(tables) and result is some(how) {
      relations.are_related_whole(tables, how, left.parts, right.parts)
    }
  }

  if begin_alike(left, right) or (left.is_all_titles() and right.is_all_titles()) { return none }
  if left.letters == right.letters {
    return doubt_joining(relate_same_letters(left, right), left, right)
  }

  if left.spellings.has_any(right.spellings) { return doubt_joining(:variant, left, right) }
  if abbreviates(left, right) or abbreviates(right, left) {
    // The spelling rules can swallow such initials, and make "Mohammed" of "Md DH".
    if left.joins_initials or right.joins_initials { return :joined_initial }
    return doubt_joining(:abbreviation, left, right)
  }

  if joins_initials_into(left, right) or joins_initials_into(right, left) { return :joined_initial }
  if are_spelled_closely(left, right) { return :close_spelling }

  // A title may turn out to be a word of the name, as in "Sri Devi", but "Dr" isn't for "Drishti".
  if left.has_title() or right.has_title() { return none }
  initials.kind_for(left, right) else initials.kind_for(right, left)
}

// A last resort, for runs that `relate` finds nothing for.
fn relate_by_slip(left: Run, right: Run) -> How? {
  claim every tables: Tables {
    if left.follows(tables) and right.follows(tables) and result is some(how) {
      relations.are_related_whole(tables, how, left.parts, right.parts)
    }
  }

  is_slip = is_slip_in_variation_of(left, right) or is_slip_in_variation_of(right, left)
  if is_slip { :close_spelling } else { none }
}

// Taking an ending off makes a slip or an initial no surer, or "Rameshbhai" would match "Rajesh".
fn relate_stem(left: Run, right: Run) -> How? {
  claim every tables: Tables {
    if left.follows(tables) and right.follows(tables) and result is some(how) {
      relations.are_related_as_stems(tables, how, left.parts, right.parts)
    }
  }

  how = try (relate(left, right) else relate_by_slip(left, right))
  if how is :same | :variant | :abbreviation { :ending } else { how }
}

// Returns each way in which two single parts pair with an ending off one of them. It's never off
// both, or "Kiranbhai" would be "Kiranben".
fn relate_by_stems(tables: Tables, left: Run, right: Run) -> List<How> {
  require left.is_one_part(), right.is_one_part()
  claim if tables.has_no_endings() { result.is_empty() }
  claim if left.follows(tables) and right.follows(tables) {
    every how in result {
      relations.are_related_by_a_stem(tables, how, left.parts, right.parts)
    }
  }

  var found = List<How>()
  for stem in left.stems(tables) {
    how = relate_stem(stem, right) else continue
    prove stem.parts == [stem.parts[0]]
    found.push(how)
  }

  for stem in right.stems(tables) {
    how = relate_stem(left, stem) else continue
    prove stem.parts == [stem.parts[0]]
    found.push(how)
  }

  found
}

// `whole` is how the runs pair as they're written.
fn retry_without_ending(tables: Tables, left: Run, right: Run, whole: How?) -> How? {
  claim if left.follows(tables) and right.follows(tables) and result is some(how) {
    result == whole or relations.are_related_by_a_stem(tables, how, left.parts, right.parts)
  }

  // An ending takes no pairing away, and changes none but a close spelling of two single parts.
  claim if whole is some(how) {
    result == whole or (how == :close_spelling and result == :ending)
  }

  claim if tables.has_no_endings() or left.parts.size > 1 or right.parts.size > 1 {
    result == whole
  }

  if not left.is_one_part() or not right.is_one_part() { return whole }
  if whole is some(how) and how is not :close_spelling { return whole }
  found = relate_by_stems(tables, left, right)
  if found.has(:ending) { return :ending }
  whole else found.min_by(how => Int(how))
}

// With fewer, "Ram" would pair with "Ramji".
const min_letters_after_first_word = 3

// Whether `whole` goes on from `word` with a rest that begins with `initial`, which may be empty.
fn goes_on_from(whole: Str, word: Str, initial: Str) -> Bool {
  claim result == relations.goes_on_from(whole, word, initial)

  rest = whole.strip_prefix(word) else return false
  rest.size >= min_letters_after_first_word and rest.starts_with(initial)
}

// "Ramkumar" may be written "Ram" or "Ram K.".
fn is_first_word_of(tables: Tables, short: Run, long: Run) -> Bool {
  claim if result and long.follows(tables) {
    relations.is_first_word_of(tables, short.parts, long.parts)
  }

  word = short.parts[0]
  if not word.is_full_word() or not long.is_one_part() or long.has_title() { return false }
  initial: Str = match short.parts[1..] {
    [] => ""
    [next] if next.letters.size == 1 => next.letters
    else => return false
  }

  goes_on_from(long.letters, word.letters, initial)
    or goes_on_from(long.key, tables.key_of(word.letters), tables.key_of(initial))
}

// This is for runs that pair in no other way, even by an ending.
fn relate_by_first_word(tables: Tables, left: Run, right: Run) -> How? {
  claim if left.follows(tables) and right.follows(tables) and result is some(how) {
    relations.are_related_whole(tables, how, left.parts, right.parts)
  }

  is_first_word = is_first_word_of(tables, left, right) or is_first_word_of(tables, right, left)
  if is_first_word { :first_word } else { none }
}

// "K. Ram" isn't "Ramkumar" cut short, and nobody writes "R. M." for "Mr.".
fn is_out_of_order(run: Run, other: Run, how: How) -> Bool {
  run.is_backward and (how is :first_word or (run.is_all_initials() and other.has_title()))
}

// Whether these parts are the same word, other than a title on both sides.
pub spec fn are_the_same(left: Name, right: Name, left_at: Int, right_at: Int) -> Bool {
  0 <= left_at < left.parts.size
    and 0 <= right_at < right.parts.size
    and left.parts[left_at].letters == right.parts[right_at].letters
    and not (left.parts[left_at].is_title and right.parts[right_at].is_title)
}

pub spec fn has_pairing_of(all: [Pairing], left_at: Int, right_at: Int) -> Bool {
  any pairing in all {
    pairing.left.start == left_at
      and pairing.left.end == left_at + 1
      and pairing.right.start == right_at
      and pairing.right.end == right_at + 1
      and pairing.how == :same
  }
}

// Each pairing here goes by its own parts, and not by what else could pair.
fn pair_runs(tables: Tables, left: Name, right: Name) -> List<Pairing> {
  claim every pairing in result { relations.is_true(tables, left, right, pairing) }
  claim every left_at in 0..left.parts.size {
    every right_at in 0..right.parts.size {
      if are_the_same(left, right, left_at, right_at) { has_pairing_of(result, left_at, right_at) }
    }
  }

  left_runs = runs.all_in(tables, left)
  right_runs = runs.all_in(tables, right)
  var found = List<Pairing>(), last_resorts = List<Pairing>()
  for left_done, left_run in left_runs {
    invariant every it in last_resorts { relations.is_true(tables, left, right, it) }
    invariant every it in found { relations.is_true(tables, left, right, it) }
    invariant every a in left_runs[..left_done] {
      every b in right_runs { is_found_if_same(found, left, right, a.span, b.span) }
    }

    for right_done, right_run in right_runs {
      invariant every it in last_resorts { relations.is_true(tables, left, right, it) }
      invariant every it in found { relations.is_true(tables, left, right, it) }
      invariant every a in left_runs[..left_done] {
        every b in right_runs { is_found_if_same(found, left, right, a.span, b.span) }
      }

      invariant every b in right_runs[..right_done] {
        is_found_if_same(found, left, right, left_run.span, b.span)
      }

      prove if left_run.span.end == left_run.span.start + 1 {
        left_run.parts == [left.parts[left_run.span.start]]
          and left_run.letters == left_run.parts[0].letters
      }

      prove if right_run.span.end == right_run.span.start + 1 {
        right_run.parts == [right.parts[right_run.span.start]]
          and right_run.letters == right_run.parts[0].letters
      }

      related = relate(left_run, right_run)
      whole = related else relate_by_slip(left_run, right_run)
      retried = retry_without_ending(tables, left_run, right_run, whole)
      how = retried else relate_by_first_word(tables, left_run, right_run) else continue
      if is_out_of_order(left_run, right_run, how) { continue }
      if is_out_of_order(right_run, left_run, how) { continue }
      pairing = Pairing { left: left_run.span, right: right_run.span, how }
      prove relations.are_related(tables, how, left_run.parts, right_run.parts)
      prove relations.is_true(tables, left, right, pairing)
      if related is none { last_resorts.push(pairing) } else { found.push(pairing) }
    }
  }

  // Two parts may be a slip in one order, and pair better in the other. The search keeps the first
  // of candidates that cost the same, so the last resorts go last.
  found + last_resorts
}

spec fn is_found_if_same(found: [Pairing], left: Name, right: Name, a: Span, b: Span) -> Bool {
  if a.end == a.start + 1 and b.end == b.start + 1 and are_the_same(left, right, a.start, b.start) {
    found.has(Pairing { left: a, right: b, how: :same })
  } else {
    true
  }
}

// Whether the span is one word that its name has more often than the other name does.
fn is_own_word(span: Span, name: Name, other: Name) -> Bool {
  proved require span.end <= name.parts.size

  [word] = span.parts_of(name) else return false
  name.parts.count(it => it.letters == word.letters)
    > other.parts.count(it => it.letters == word.letters)
}

// "Amit A." and "Amita A." agree if each word is taken for the other name's initial.
fn is_slip_that_initials_hide(left: Name, right: Name, all: [Pairing], slip: Pairing) -> Bool {
  proved require slip.fits(left, right)

  slip.how is :close_spelling
    and is_own_word(slip.left, left, right)
    and is_own_word(slip.right, right, left)
    and all.any(it => it.how is :initial and it.left.overlaps(slip.left))
    and all.any(it => it.how is :initial and it.right.overlaps(slip.right))
}

fn Pairing.doubted_by(self, slips: [Pairing]) -> Pairing {
  is_doubted =
    @how is :initial and slips.any(slip => @left.overlaps(slip.left) or @right.overlaps(slip.right))
  if is_doubted { Pairing { ..self, how: :possible_initials } } else { self }
}

pub fn candidates(tables: Tables, left: Name, right: Name) -> List<Pairing> {
  claim every pairing in result { relations.is_true(tables, left, right, pairing) }
  claim every left_at in 0..left.parts.size {
    every right_at in 0..right.parts.size {
      if are_the_same(left, right, left_at, right_at) { has_pairing_of(result, left_at, right_at) }
    }
  }

  all = pair_runs(tables, left, right)
  slips = all.filter(pairing => is_slip_that_initials_hide(left, right, all, pairing))
  prove every pairing in all {
    relations.is_true(tables, left, right, pairing.doubted_by(slips))
  } by {
    if pairing.how is :initial {
      relations.initials_are_possible(tables, left, right, pairing)
    }
  }

  all.map(pairing => pairing.doubted_by(slips))
}
