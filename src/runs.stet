// The groups of neighboring parts that another document might write as one word.

import ./names { Name, Part }
import ./relations
import ./tables { Tables }

// Neighboring parts of a name, by position. `end` isn't included.
pub data Span { start: Int, end: Int } where 0 <= start < end <= names.max_parts

pub fn Span.has(self, position: Int) -> Bool { @start <= position < @end }

pub fn Span.overlaps(self, other: Span) -> Bool { @start < other.end and other.start < @end }

pub fn Span.parts_of(self, name: Name) -> [Part] { name.parts[@start..@end] }

pub data Run {
  span: Span,
  parts: List<Part>,    // in the order that they're joined
  is_backward: Bool,    // whether that's the reverse of their written order
  is_short_form: Bool,  // one abbreviation or title that its name doesn't mark as initials
  letters: Text,
  key: Text,  // the letters after the spelling rules

  // Initials that fit only these two need review. A match goes by `written_initials`.
  respelled_initials: Text,                  // "rmv" for "Ravi Mohan Varnekar" or "RM Warnekar"
  initials_in_any_spelling: List<List<u8>>,  // for each part, such as "v", "w" and "b" for "Vijay"

  spellings: Set<Text> = Set(),           // the keys of the run and its variants
  expansions: Set<Text> = Set(),          // its keys with an abbreviation written out
  doubtful_spellings: Set<Text> = Set(),  // in place of `spellings`, for "Noor Ul" or "V. Arun"
  forms: List<Text> = [],                 // for a single word, its variants and what it abbreviates
  joins_initials: Bool = false,           // to an abbreviation, as "Md Al Amin" may
}
  where not parts.is_empty(),
    initials_in_any_spelling.size == parts.size,
    not is_backward or parts.size == 2

// Whether what the run has worked out is true of its parts.
pub spec fn Run.follows(self, tables: Tables) -> Bool {
  @letters.bytes == relations.joined(@parts)
    and @key.bytes == tables.respelled(@letters)
    and @respelled_initials.bytes == relations.respelled_initials(tables, @parts)
    and (every at, part in @parts {
      every letter in @initials_in_any_spelling[at] {
        relations.can_begin_with(tables, part, letter)
      }
    })
    and (every key in @spellings { relations.are_spelled(tables, @parts, key) })
    and (every key in @doubtful_spellings { relations.have_key(tables, @parts, key) })
    and (every key in @expansions { relations.are_short_for(tables, @parts, key) })
    and (every form in @forms { relations.has_form(tables, @letters, form) })
    and (@joins_initials
      or (@spellings.is_empty() and @expansions.is_empty())
      or relations.abbreviate_only_words(tables, @parts))
    and (not @joins_initials or @parts.any(part => part.could_be_initials))
}

pub spec fn Run.is_in(self, name: Name) -> Bool {
  @span.end <= name.parts.size
    and relations.readings(name.parts[@span.start..@span.end]).has(@parts)
    and (@is_backward or @parts == name.parts[@span.start..@span.end])
}

fn letters_of(parts: [Part]) -> Text {
  claim result.bytes == relations.joined(parts)

  parts.map(part => part.letters).join("")
}

// Each letter is respelled alone, or a rule for "ss" would make one initial of two.
fn respelled_initials_of(tables: Tables, parts: [Part]) -> Text {
  claim result.bytes == relations.respelled_initials(tables, parts)

  var initials = ""
  for part in parts {
    spec before = initials.bytes
    count = if part.could_be_initials { part.letters.size } else { 1 }
    for at in 0..count {
      invariant initials.bytes
        == before + part.letters.bytes[..at].flat_map(letter => tables.respelled([letter]))

      initials.add(tables.key_of(part.letters[at..at + 1]))
    }
  }

  initials
}

fn initials_in_any_spelling_of(tables: Tables, part: Part) -> List<u8> {
  claim every letter in result { relations.can_begin_with(tables, part, letter) }

  if not part.could_be_initials { return tables.first_letters_of(part.letters) }

  // No one letter stands for "RK", or "RM" would be a possible partner for it.
  if part.letters.size == 1 { [part.letters[0]] } else { [] }
}

// Returns the keys that result from replacing any one of the parts with one of its other forms.
fn keys_with_one_replaced(
  tables: Tables,
  parts: [Part],
  forms: fn(Part) -> List<Text>,
) -> Set<Text> {
  claim every key in result {
    any at, part in parts {
      any form in forms(part) { key.bytes == relations.key_with(tables, parts, at, form) }
    }
  }

  var keys = Set<Text>()
  for at, part in parts {
    for form in forms(part) {
      keys.add(tables.key_of("{letters_of(parts[..at])}{form}{letters_of(parts[at + 1..])}"))
    }
  }

  keys
}

fn spellings_of(tables: Tables, parts: [Part]) -> Set<Text> {
  claim every key in result { relations.have_key(tables, parts, key) }

  var keys = keys_with_one_replaced(tables, parts, part => tables.variants_of(part.letters))
  keys.add(tables.key_of(letters_of(parts)))
  keys
}

fn has_initials_beside_abbreviation(tables: Tables, parts: [Part]) -> Bool {
  claim result == not relations.abbreviate_only_words(tables, parts)

  any at, part in parts {
    tables.is_abbreviation(part.letters)
      and any other_at, other in parts { other_at != at and other.could_be_initials }
  }
}

// The caller gives `is_short_form`, since that depends on the capitals in the rest of the name.
fn Run.new(
  tables: Tables,
  span: Span,
  parts: [Part],
  is_backward: Bool = false,
  is_short_form: Bool = false,
) -> Run {
  proved require not is_backward or parts.size == 2
  claim result.span == span and result.parts == parts and result.follows(tables)
  claim result.is_backward == is_backward

  letters = letters_of(parts)
  var run = Run {
    span,
    parts,
    is_backward,
    is_short_form,
    letters,
    key: tables.key_of(letters),
    respelled_initials: respelled_initials_of(tables, parts),
    initials_in_any_spelling: parts.map(part => initials_in_any_spelling_of(tables, part)),
  }

  if not run.has_initials() {
    run.spellings = spellings_of(tables, parts)
    if run.is_one_part() {
      run.forms = tables.variants_of(letters) + tables.expansions_of(letters)
    }
  } else if not run.is_one_part() {
    // The initials must leave a trace, or the rule for "rr" would make "Ravi" of "R. Ravi".
    words = parts.filter(part => not part.could_be_initials)
    run.doubtful_spellings = spellings_of(tables, parts).difference(spellings_of(tables, words))
  }

  // An abbreviation can look like initials, but it's never joined to a lone letter.
  if run.has_lone_letter() { return run }
  run.expansions = keys_with_one_replaced(tables, parts, part => tables.expansions_of(part.letters))
  run.joins_initials = has_initials_beside_abbreviation(tables, parts)
  run
}

// Returns a run of one part without each ending that it has. These are only tried against single
// parts, where it makes no difference whether one is a short form.
pub fn Run.stems(self, tables: Tables) -> List<Run> {
  require @is_one_part()
  claim every stem in result {
    stem.follows(tables)
      and stem.parts.size == 1
      and names.is_stem_of(tables, stem.parts[0], @parts[0])
  }

  @parts[0].stems(tables).map(stem => Run(tables, @span, [stem]))
}

// "rmw" for "Ravi Mohan Warnekar" or "RM Warnekar". Few runs are asked for it, so it isn't kept.
pub fn Run.written_initials(self) -> Text {
  claim result.bytes == relations.written_initials(@parts)

  @parts
    .map(part => if part.could_be_initials { part.letters[..] } else { part.letters[..1] })
    .join("")
}

pub fn Run.is_one_part(self) -> Bool { @parts.size == 1 }

pub fn Run.is_all_initials(self) -> Bool { @parts.all(part => part.could_be_initials) }

pub fn Run.is_all_titles(self) -> Bool { @parts.all(part => part.is_title) }

pub fn Run.has_title(self) -> Bool { @parts.any(part => part.is_title) }

// Whether a title is joined behind a part that isn't one.
pub fn Run.has_title_behind(self) -> Bool {
  claim result == not relations.titles_lead(@parts)

  first_other = @parts.find_where(part => not part.is_title) else return false
  @parts[first_other..].any(part => part.is_title)
}

pub fn Run.has_initials(self) -> Bool { @parts.any(part => part.could_be_initials) }

fn Run.has_lone_letter(self) -> Bool { @parts.any(part => part.letters.size == 1) }

pub spec fn has_run_of_one(runs: [Run], at: Int) -> Bool {
  any run in runs { run.span.start == at and run.span.end == at + 1 }
}

// Two neighbors are also joined backward, since "Devi, Tara" may be "Taradevi".
pub fn all_in(tables: Tables, name: Name) -> List<Run> {
  claim every run in result { run.is_in(name) and run.follows(tables) }
  claim every at in 0..name.parts.size { has_run_of_one(result, at) }

  var found = List<Run>()
  for start in 0..name.parts.size {
    for end in start + 1..name.parts.size + 1 {
      invariant end == start + 1 or has_run_of_one(found, start)

      span = Span { start, end }
      parts = span.parts_of(name)
      is_short_form = parts.size == 1 and name.has_as_short_form(tables, parts[0])
      found.push(Run(tables, span, parts, is_short_form: is_short_form))
      if parts.size == 2 {
        found.push(Run(tables, span, parts.reversed(), is_backward: true))
      }
    }
  }

  found
}
