// Finds every way in which parts of one name could stand for parts of the other.

import ./hidden_slips
import ./names { Name }
import ./pairing_order { Finding, relate }
import ./pairings { Pairing }
import ./relations
import ./runs { Span }
import ./tables { Tables }

// Whether these parts are the same word, other than a title on both sides.
pub spec fn are_the_same(left: Name, right: Name, left_at: Int, right_at: Int) -> Bool {
  0 <= left_at < left.parts.size
    and 0 <= right_at < right.parts.size
    and left.parts[left_at].letters == right.parts[right_at].letters
    and not (left.parts[left_at].is_title and right.parts[right_at].is_title)
}

pub spec fn has_pairing_of(all: [Pairing], left_at: Int, right_at: Int) -> Bool {
  any pairing in all {
    pairing.left.start == left_at
      and pairing.left.end == left_at + 1
      and pairing.right.start == right_at
      and pairing.right.end == right_at + 1
      and pairing.how == :same
      and not pairing.is_last_resort
  }
}

spec fn is_found_if_same(found: [Pairing], left: Name, right: Name, a: Span, b: Span) -> Bool {
  if a.end == a.start + 1 and b.end == b.start + 1 and are_the_same(left, right, a.start, b.start) {
    found.has(Pairing { left: a, right: b, how: :same })
  } else {
    true
  }
}

// Each pairing here goes by its own parts, and not by what else could pair.
fn pair_runs(tables: Tables, left: Name, right: Name) -> List<Pairing> {
  claim every pairing in result { relations.is_true(tables, left, right, pairing) }
  claim every left_at in 0..left.parts.size {
    every right_at in 0..right.parts.size {
      if are_the_same(left, right, left_at, right_at) { has_pairing_of(result, left_at, right_at) }
    }
  }

  left_runs = runs.all_in(tables, left)
  right_runs = runs.all_in(tables, right)
  var found = List<Pairing>()
  for left_done, left_run in left_runs {
    invariant every it in found { relations.is_true(tables, left, right, it) }
    invariant every a in left_runs[..left_done] {
      every b in right_runs { is_found_if_same(found, left, right, a.span, b.span) }
    }

    for right_done, right_run in right_runs {
      invariant every it in found { relations.is_true(tables, left, right, it) }
      invariant every a in left_runs[..left_done] {
        every b in right_runs { is_found_if_same(found, left, right, a.span, b.span) }
      }

      invariant every b in right_runs[..right_done] {
        is_found_if_same(found, left, right, left_run.span, b.span)
      }

      prove if left_run.span.end == left_run.span.start + 1 {
        left_run.parts == [left.parts[left_run.span.start]]
          and left_run.letters == left_run.parts[0].letters
      }

      prove if right_run.span.end == right_run.span.start + 1 {
        right_run.parts == [right.parts[right_run.span.start]]
          and right_run.letters == right_run.parts[0].letters
      }

      Finding { how, is_last_resort } = relate(tables, left_run, right_run) else continue
      pairing = Pairing { left: left_run.span, right: right_run.span, how, is_last_resort }
      prove relations.are_related(tables, how, left_run.parts, right_run.parts)
      prove relations.is_true(tables, left, right, pairing)
      found.push(pairing)
    }
  }

  found
}

pub fn find(tables: Tables, left: Name, right: Name) -> List<Pairing> {
  claim every pairing in result { relations.is_true(tables, left, right, pairing) }
  claim every left_at in 0..left.parts.size {
    every right_at in 0..right.parts.size {
      if are_the_same(left, right, left_at, right_at) { has_pairing_of(result, left_at, right_at) }
    }
  }

  all = pair_runs(tables, left, right)
  slips = hidden_slips.among(left, right, all)
  prove every pairing in all {
    relations.is_true(tables, left, right, hidden_slips.doubt_initial(pairing, slips))
  } by {
    if pairing.how is :initial {
      relations.initials_are_possible(tables, left, right, pairing)
    }
  }

  all.map(pairing => hidden_slips.doubt_initial(pairing, slips))
}
