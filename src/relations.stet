// What each kind of pairing says about its parts. Only claims use this, so keep it apart from the
// code that it checks, in runs.stet, initials.stet, pairing_rules.stet and pairing_order.stet.

import ./closeness { is_a_slip }
import ./names { Name, Part }
import ./pairings { How, Pairing }
import ./tables { Tables }

pub spec fn joined(parts: [Part]) -> List<u8> { parts.flat_map(part => part.letters.bytes) }

spec fn written_initials_in(part: Part) -> List<u8> {
  if part.could_be_initials { part.letters.bytes[..] } else { part.letters.bytes[..1] }
}

pub spec fn written_initials(parts: [Part]) -> List<u8> {
  parts.flat_map(part => written_initials_in(part))
}

// Whether the letters begin one part as it's written, or are the first letters of several.
pub spec fn begin_as_written(letters: [u8], parts: [Part]) -> Bool {
  if parts.size == 1 { return letters.is_prefix_of(parts[0].letters.bytes) }
  letters == written_initials(parts)
}

pub spec fn respelled_initials_in(tables: Tables, part: Part) -> List<u8> {
  written_initials_in(part).flat_map(letter => tables.respelled([letter]))
}

pub spec fn respelled_initials(tables: Tables, parts: [Part]) -> List<u8> {
  parts.flat_map(part => respelled_initials_in(tables, part))
}

pub spec fn can_begin_with(tables: Tables, part: Part, letter: u8) -> Bool {
  part.letters.bytes == [letter]
    or (not part.could_be_initials and tables.has_first_letter(part.letters, letter))
}

pub spec fn key_with(tables: Tables, parts: [Part], at: Int, word: [u8]) -> List<u8> {
  require 0 <= at < parts.size

  tables.respelled(joined(parts[..at]) + word + joined(parts[at + 1..]))
}

// Whether the parts have this key as they stand, or with a variant of one.
pub spec fn have_key(tables: Tables, parts: [Part], key: [u8]) -> Bool {
  key == tables.respelled(joined(parts)) or any at, part in parts {
    any word: Text {
      tables.has_variant(part.letters, word) and key == key_with(tables, parts, at, word)
    }
  }
}

pub spec fn are_spelled(tables: Tables, parts: [Part], key: [u8]) -> Bool {
  parts.all(part => not part.could_be_initials) and have_key(tables, parts, key)
}

// Whether the parts have this key once an abbreviation is written out.
pub spec fn are_short_for(tables: Tables, parts: [Part], key: [u8]) -> Bool {
  parts.all(part => part.letters.size > 1) and any at, part in parts {
    any word: Text {
      tables.has_expansion(part.letters, word) and key == key_with(tables, parts, at, word)
    }
  }
}

// Whether there are no initials among the parts, other than their one abbreviation.
pub spec fn abbreviate_only_words(tables: Tables, parts: [Part]) -> Bool {
  every at, part in parts {
    every other_at, other in parts {
      if other.could_be_initials and tables.is_abbreviation(part.letters) { other_at == at }
    }
  }
}

spec fn has_initials(parts: [Part]) -> Bool { parts.any(part => part.could_be_initials) }

spec fn are_initials(parts: [Part]) -> Bool { parts.all(part => part.could_be_initials) }

spec fn has_title(parts: [Part]) -> Bool { parts.any(part => part.is_title) }

spec fn are_titles(parts: [Part]) -> Bool { parts.all(part => part.is_title) }

// Whether nothing but titles comes before any title, in the order that the parts are joined.
pub spec fn titles_lead(parts: [Part]) -> Bool {
  every at, part in parts { not part.is_title or are_titles(parts[..at]) }
}

pub spec fn are_variants(tables: Tables, a: [Part], b: [Part]) -> Bool {
  any key: Text { are_spelled(tables, a, key) and are_spelled(tables, b, key) }
}

pub spec fn join_into(tables: Tables, parts: [Part], word: [Part]) -> Bool {
  has_initials(parts) and word.size == 1 and any key: Text {
    have_key(tables, parts, key) and are_spelled(tables, word, key)
  }
}

pub spec fn abbreviate(tables: Tables, short: [Part], long: [Part]) -> Bool {
  any key: Text {
    are_short_for(tables, short, key)
      and (are_spelled(tables, long, key) or are_short_for(tables, long, key))
  }
}

pub spec fn are_close(tables: Tables, a: [Part], b: [Part]) -> Bool {
  max_edits = if a.size == 1 and b.size == 1 { 2 } else { 1 }
  (a.size == 1 or b.size == 1)
    and not (has_initials(a) or has_initials(b) or are_titles(a) or are_titles(b))
    and (is_a_slip(joined(a), joined(b), max_edits)
      or is_a_slip(tables.respelled(joined(a)), tables.respelled(joined(b)), max_edits))
}

pub spec fn has_form(tables: Tables, word: Str, form: [u8]) -> Bool {
  tables.has_variant(word, form) or tables.has_expansion(word, form)
}

pub spec fn is_slip_in_variation_of(tables: Tables, word: [Part], other: [Part]) -> Bool {
  word.size == 1
    and not (has_initials(word) or are_initials(other) or has_title(word) or has_title(other))
    and if other.size == 1 {
      any form: Text {
        has_form(tables, other[0].letters, form) and is_a_slip(joined(word), form, 2)
      }
    } else {
      has_initials(other)
        and (every part in other { not part.could_be_initials or part.letters.size == 2 })
        and is_a_slip(joined(word), joined(other), 1)
    }
}

pub spec fn stand_for(short: [Part], long: [Part]) -> Bool {
  short.size == 1
    and are_initials(short)
    and not are_initials(long)
    and (long.size > 1 or joined(short).size <= 2)
    and begin_as_written(joined(short), long)
}

spec fn begin_key_of(tables: Tables, short: [Part], long: [Part]) -> Bool {
  long.size == 1
    and not are_initials(long)
    and joined(short).size <= 2
    and respelled_initials(tables, short).is_prefix_of(tables.respelled(joined(long)))
}

pub spec fn begin_spellings_of(tables: Tables, letters: [u8], long: [Part]) -> Bool {
  (long.size == 1 and letters.any(letter => can_begin_with(tables, long[0], letter)))
    or (long.size == letters.size
      and every at, part in long { can_begin_with(tables, part, letters[at]) })
}

pub spec fn may_stand_for(tables: Tables, short: [Part], long: [Part]) -> Bool {
  short.size == 1
    and ((are_initials(short)
        and respelled_initials(tables, long)
          .all(letter => respelled_initials(tables, short).has(letter)))
      or (are_initials(short) and begin_spellings_of(tables, joined(short), long))
      or stand_for(short, long)
      or (are_initials(short) and begin_key_of(tables, short, long))
      or joined(short) == long.map(part => part.letters[0]))
}

// Whether `whole` is `word` and three or more letters, which begin with `start`.
pub spec fn goes_on_from(whole: [u8], word: [u8], start: [u8]) -> Bool {
  whole.size >= word.size + 3 and (word + start).is_prefix_of(whole)
}

pub spec fn is_first_word_of(tables: Tables, short: [Part], long: [Part]) -> Bool {
  if long.size != 1 or short.size is not 1..=2 { return false }
  (whole, word, initial) = (joined(long), short[0].letters.bytes, joined(short[1..]))
  short[0].is_full_word()
    and not has_title(long)
    and initial.size <= 1
    and (goes_on_from(whole, word, initial)
      or goes_on_from(tables.respelled(whole), tables.respelled(word), tables.respelled(initial)))
}

// Whether the parts pair like this as they're written, with no ending taken off.
pub spec fn are_related_whole(tables: Tables, how: How, a: [Part], b: [Part]) -> Bool {
  opaque
  is_abbreviated = abbreviate(tables, a, b) or abbreviate(tables, b, a)
  has_no_title = not has_title(a) and not has_title(b)
  has_titles_in_front = titles_lead(a) and titles_lead(b)
  has_single_part = a.size == 1 or b.size == 1
  is_plainly_joined = (a.size > 1 or b.size > 1)
    and joined(a) == joined(b)
    and ((are_initials(a) and are_initials(b)) or not (has_initials(a) or has_initials(b)))
  is_plainly_abbreviated =
    is_abbreviated and abbreviate_only_words(tables, a) and abbreviate_only_words(tables, b)
  is_plainly_alike = is_plainly_joined or are_variants(tables, a, b) or is_plainly_abbreviated
  match how {
    :same => a.size == 1 and b.size == 1 and joined(a) == joined(b)
    :joined => has_single_part and has_titles_in_front and is_plainly_joined
    :variant => has_single_part and has_titles_in_front and are_variants(tables, a, b)
    :abbreviation => has_single_part and has_titles_in_front and is_plainly_abbreviated
    :ending => false
    :initial => has_no_title and (stand_for(a, b) or stand_for(b, a))
    :regrouped => not has_single_part and has_titles_in_front and is_plainly_alike
    :close_spelling => are_close(tables, a, b)
      or is_slip_in_variation_of(tables, a, b)
      or is_slip_in_variation_of(tables, b, a)
    :joined_initial => ((has_initials(a) or has_initials(b))
        and (joined(a) == joined(b) or is_abbreviated))
      or join_into(tables, a, b)
      or join_into(tables, b, a)
    :joined_title => not has_titles_in_front and is_plainly_alike
    :possible_initials =>
      has_no_title and (may_stand_for(tables, a, b) or may_stand_for(tables, b, a))
    :first_word => is_first_word_of(tables, a, b) or is_first_word_of(tables, b, a)
  }
}

// The same, where one side has lost its ending. Only the same word, in any spelling or abbreviated,
// is shown as `ending`, and a slip or an initial is still one.
pub spec fn are_related_as_stems(tables: Tables, how: How, a: [Part], b: [Part]) -> Bool {
  opaque
  match how {
    :ending => are_related_whole(tables, :same, a, b)
      or are_related_whole(tables, :variant, a, b)
      or are_related_whole(tables, :abbreviation, a, b)
    :same | :variant | :abbreviation | :first_word => false
    else => are_related_whole(tables, how, a, b)
  }
}

// Whether two single parts pair like this with one listed ending off just one of them.
pub spec fn are_related_by_a_stem(tables: Tables, how: How, a: [Part], b: [Part]) -> Bool {
  opaque
  a.size == 1 and b.size == 1 and any stem: Part {
    (names.is_stem_of(tables, stem, a[0]) and are_related_as_stems(tables, how, [stem], b))
      or (names.is_stem_of(tables, stem, b[0]) and are_related_as_stems(tables, how, a, [stem]))
  }
}

pub spec fn are_related(tables: Tables, how: How, a: [Part], b: [Part]) -> Bool {
  opaque
  are_related_whole(tables, how, a, b) or are_related_by_a_stem(tables, how, a, b)
}

// Parts are joined in their written order, or in either order if there are two.
pub spec fn readings(parts: [Part]) -> List<List<Part>> {
  if parts.size == 2 { [parts, parts.reversed()] } else { [parts] }
}

// Whether two parts that were joined backward, as `reading`, may pair like this with `other`.
pub spec fn may_be_read_backward(reading: [Part], how: How, other: [Part]) -> Bool {
  how != :first_word and not (are_initials(reading) and has_title(other))
}

// Whether the parts may be taken in the order of `reading` to pair like this with `other`.
pub spec fn may_be_read(written: [Part], reading: [Part], how: How, other: [Part]) -> Bool {
  reading == written or may_be_read_backward(reading, how, other)
}

// Whether the pairing's parts are in the names, and its `how` is true of them.
pub spec fn is_true(tables: Tables, left: Name, right: Name, pairing: Pairing) -> Bool {
  opaque
  if not pairing.fits(left, right) { return false }
  left_parts = left.parts[pairing.left.start..pairing.left.end]
  right_parts = right.parts[pairing.right.start..pairing.right.end]
  any a in readings(left_parts) {
    any b in readings(right_parts) {
      are_related(tables, pairing.how, a, b)
        and may_be_read(left_parts, a, pairing.how, b)
        and may_be_read(right_parts, b, pairing.how, a)
    }
  }
}

pub proof fn true_when_mirrored(tables: Tables, left: Name, right: Name, pairing: Pairing) {
  require is_true(tables, left, right, pairing)
  claim is_true(tables, right, left, pairing.mirrored())

  prove every a in readings(left.parts[pairing.left.start..pairing.left.end]) {
    every b in readings(right.parts[pairing.right.start..pairing.right.end]) {
      if are_related(tables, pairing.how, a, b) { are_related(tables, pairing.how, b, a) }
    }
  } by {
    related_either_way(tables, pairing.how, a, b)
  }
}

pub proof fn initials_are_possible(tables: Tables, left: Name, right: Name, pairing: Pairing) {
  require pairing.how == :initial, is_true(tables, left, right, pairing)
  claim is_true(tables, left, right, Pairing { ..pairing, how: :possible_initials })
}

proof fn related_either_way(tables: Tables, how: How, a: [Part], b: [Part]) {
  require are_related(tables, how, a, b)
  claim are_related(tables, how, b, a)

  whole_either_way(tables, how, a, b)
  if are_related_by_a_stem(tables, how, a, b) { by_a_stem_either_way(tables, how, a, b) }
}

proof fn by_a_stem_either_way(tables: Tables, how: How, a: [Part], b: [Part]) {
  require are_related_by_a_stem(tables, how, a, b)
  claim are_related_by_a_stem(tables, how, b, a)

  prove every stem: Part {
    are_related_as_stems(tables, how, [stem], b) == are_related_as_stems(tables, how, b, [stem])
      and are_related_as_stems(tables, how, a, [stem])
        == are_related_as_stems(tables, how, [stem], a)
  } by {
    as_stems_either_way(tables, how, [stem], b)
  }
}

proof fn as_stems_either_way(tables: Tables, how: How, a: [Part], b: [Part]) {
  claim are_related_as_stems(tables, how, a, b) == are_related_as_stems(tables, how, b, a)

  whole_either_way(tables, how, a, b)
}

proof fn whole_either_way(tables: Tables, how: How, a: [Part], b: [Part]) {
  claim are_related_whole(tables, how, a, b) == are_related_whole(tables, how, b, a)

  // Only a close spelling isn't plainly the same both ways, by its letters and by its keys.
  closeness.edits_can_be_undone(joined(a), joined(b))
  closeness.edits_can_be_undone(tables.respelled(joined(a)), tables.respelled(joined(b)))
}
