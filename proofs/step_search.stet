// Joins what's proved of the shortlist and the search to what's proved of the bounds.

part of step_search

// Each pair is either a suspect that the search has cleared, or had no need to be.
proof fn clears_further(scan: Scan, from: Tick, until: Tick) {
  require has_cleared(scan, from), until <= scan.until
  require every suspect in scan.listed.suspects {
    every tick in from..until {
      is_apart_at(suspect.pair, scan.start, scan.end, suspect.floor, tick)
    }
  }

  claim has_cleared(scan, until)

  prove every pair: Pair {
    if pair.is_in(scan.triangles, scan.start.size) {
      is_cleared(pair, scan.start, scan.end, scan.gaps.whole, scan.gaps.of(pair), until)
    }
  }
}

pub proof fn cleared_is_parted(
  pair: Pair,
  start: [Point],
  end: [Point],
  gap: F64,
  own_gap: F64,
  is_reported: Bool,
  until: Tick,
) {
  require 0.0 <= own_gap <= gap <= 1e20, is_in_range(pair, start, end)
  require is_cleared(pair, start, end, gap, own_gap, until)
  require is_reported
    or has_boxes_apart_until(pair, start, end, gap, until)
    or clearance_of(pair, start, end, own_gap)?.is_too_close == false

  spec distance = if is_reported { 0.0 } else { own_gap }
  claim is_parted_until(pair, start, end, distance, until)

  prove identical(fraction_at(whole_step.from), 0.0) and identical(fraction_at(whole_step.to), 1.0)
  prove every tick in 0..until {
    if has_boxes_apart_at(pair, start, end, gap, tick) {
      is_parted_at(pair, start, end, distance, tick)
    }
  } by {
    left_out_is_parted(pair, start, end, gap, distance, tick)
  }

  if has_boxes_apart_until(pair, start, end, gap, until) { return }

  unfold clearance_of(pair, start, end, own_gap)
  clearance = Motion(pair, start, end).clearance(own_gap)
  clear_is_parted(pair, start, end, own_gap, distance)
  prove every slice: Span {
    if verdict_on(pair, start, end, clearance.floor, slice) == :apart {
      is_parted(pair, start, end, distance, fraction_at(slice.from), fraction_at(slice.to))
    }
  } by {
    apart_is_parted(
      pair,
      start,
      end,
      own_gap,
      distance,
      fraction_at(slice.from),
      fraction_at(slice.to),
    )
  }
}

pub proof fn unlisted_begins_parted(
  pair: Pair,
  start: [Point],
  end: [Point],
  gap: F64,
  own_gap: F64,
) {
  require 0.0 <= own_gap <= gap <= 1e20, is_in_range(pair, start, end)
  require has_boxes_apart_at(pair, start, end, gap, 0)
    or clearance_of(pair, start, end, own_gap)?.is_too_close == false
  claim begins_parted(pair, start, end, own_gap)

  if has_boxes_apart_at(pair, start, end, gap, 0) {
    left_out_is_parted(pair, start, end, gap, own_gap, 0)
  } else {
    clear_is_parted(pair, start, end, own_gap, own_gap)
  }
}
