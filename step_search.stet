// Takes a whole mesh through a step, as far as its first contact.
//
// It shortlists and searches by turns, so that little is spent on what lies past that contact.

part proofs/step_search

import ./budget { Budget }
import ./hull { Point }
import ./motion { Motion, Verdict, apart_is_parted, clear_is_parted }
import ./pairs { Pair }
import ./parting { is_in_range, is_parted, is_parted_at }
import ./search { Limit, first_limit, is_contact }
import ./shortlist {
  Scan, Suspect, clearance_of, has_boxes_apart_at, has_boxes_apart_until, left_out_is_parted,
}
import ./ticks { Span, Tick, fraction_at, ticks_per_step, whole_step }

// Returns none if the whole step is clear. If the budget runs out while shortlisting, no pair is
// blamed.
pub fn search_step(edit scan: Scan, resolution: Tick, edit budget: Budget) -> Limit<Pair>? {
  require scan.until == 0 and not scan.has_run_out and scan.listed.suspects.is_empty()

  spec until = result?.at else ticks_per_step
  spec has_run_out = result is some(limit) and limit.is_out_of_budget
  claim (until == ticks_per_step) == (result is none)
  claim shortlist.tests_made() + search.ask.calls.size == old budget.left - budget.left
  claim if has_run_out { budget.left <= old budget.left - budget.left }
  claim until <= scan.until and (has_run_out or scan.until > 0)
  claim has_cleared(scan, until)
  claim if result is some(limit) { has_run_out or not limit.blamed.is_empty() }
  claim if result is some(limit) {
    every pair in limit.blamed {
      pair.is_in(scan.triangles, scan.start.size)
        and (has_run_out
          or has_contact(
            pair,
            scan.start,
            scan.end,
            scan.gaps.of(pair),
            until,
            until + max(resolution, 1),
          ))
    }
  }

  while scan.until < ticks_per_step {
    invariant not scan.has_run_out and has_cleared(scan, scan.until)
    invariant shortlist.tests_made() + search.ask.calls.size == old budget.left - budget.left
    invariant scan.listed.suspects.size <= old budget.left - budget.left

    from = scan.until
    scan.extend(edit budget)

    // A pair that wasn't reached might meet at any time from here.
    if scan.has_run_out {
      return Limit { at: from, is_out_of_budget: true, blamed: [] }
    }

    span = Span { from, to: scan.until }
    found = search_span(scan.listed.suspects, scan.start, scan.end, span, resolution, edit budget)
    proof clears_further(scan, from, found?.at else span.to)
    if found is not none { return found }
  }

  none
}

fn search_span(
  suspects: [Suspect],
  start: [Point],
  end: [Point],
  span: Span,
  resolution: Tick,
  edit budget: Budget,
) -> Limit<Pair>? {
  proved require every suspect in suspects {
    suspect.pair.is_within(start.size) and suspect.pair.is_within(end.size)
  }

  claim search.ask.calls.size == old budget.left - budget.left
  claim budget.left <= old budget.left
  claim if result is some(limit) and limit.is_out_of_budget { budget.left < suspects.size }
  claim if result is some(limit) {
    span.from <= limit.at < span.to and not limit.blamed.is_empty()
  }

  claim if result is some(limit) {
    every pair in limit.blamed {
      any suspect in suspects {
        suspect.pair == pair
          and (limit.is_out_of_budget
            or meets_between(
              pair,
              start,
              end,
              suspect.floor,
              limit.at,
              limit.at + max(resolution, 1),
            ))
      }
    }
  }

  claim every suspect in suspects {
    every tick in span.from..(result?.at else span.to) {
      is_apart_at(suspect.pair, start, end, suspect.floor, tick)
    }
  }

  // The search keeps a list for each level, so it's given indexes, which are smaller than suspects.
  indexes = List.filled_by(suspects.size, index => index)
  found = try first_limit(indexes, span, resolution, edit budget, (index, slice) => {
    Suspect { pair, floor } = suspects[index]
    verdict_on(pair, start, end, floor, slice)
  })

  Limit {
    at: found.at,
    is_out_of_budget: found.is_out_of_budget,
    blamed: found.blamed.map(index => suspects[index].pair),
  }
}

fn verdict_on(pair: Pair, start: [Point], end: [Point], floor: F64, slice: Span) -> Verdict {
  Motion(pair, start, end).judge(floor, fraction_at(slice.from), fraction_at(slice.to))
}

// One of the three bounds keeps the pair apart, at every tick before `until`. Its boxes go by the
// whole gap, and the other two by its own.
pub spec fn is_cleared(
  pair: Pair,
  start: [Point],
  end: [Point],
  gap: F64,
  own_gap: F64,
  until: Int,
) -> Bool {
  opaque
  every tick in 0..until {
    has_boxes_apart_at(pair, start, end, gap, tick)
      or (clearance_of(pair, start, end, own_gap) is some(clearance)
        and (clearance.is_plainly_clear or is_apart_at(pair, start, end, clearance.floor, tick)))
  }
}

pub spec fn has_cleared(scan: Scan, until: Int) -> Bool {
  every pair: Pair {
    if pair.is_in(scan.triangles, scan.start.size) {
      is_cleared(pair, scan.start, scan.end, scan.gaps.whole, scan.gaps.of(pair), until)
    }
  }
}

spec fn is_apart_at(pair: Pair, start: [Point], end: [Point], floor: F64, tick: Int) -> Bool {
  pair.is_within(start.size) and pair.is_within(end.size) and any slice: Span {
    slice.from <= tick < slice.to and verdict_on(pair, start, end, floor, slice) == :apart
  }
}

pub spec fn has_contact(
  pair: Pair,
  start: [Point],
  end: [Point],
  gap: F64,
  from: Int,
  to: Int,
) -> Bool {
  clearance_of(pair, start, end, gap) is some(clearance)
    and meets_between(pair, start, end, clearance.floor, from, to)
}

spec fn meets_between(
  pair: Pair,
  start: [Point],
  end: [Point],
  floor: F64,
  from: Int,
  to: Int,
) -> Bool {
  pair.is_within(start.size) and pair.is_within(end.size) and any slice: Span {
    from <= slice.from
      and slice.to <= to
      and is_contact(verdict_on(pair, start, end, floor, slice), slice)
  }
}

// Each tick before `until` is in a slice throughout which the features are over `distance` apart.
pub spec fn is_parted_until(
  pair: Pair,
  start: [Point],
  end: [Point],
  distance: F64,
  until: Int,
) -> Bool {
  every tick in 0..until { is_parted_at(pair, start, end, distance, tick) }
}

pub spec fn begins_parted(pair: Pair, start: [Point], end: [Point], gap: F64) -> Bool {
  is_parted(pair, start, end, gap, 0.0, 0.0) or is_parted_at(pair, start, end, gap, 0)
}
