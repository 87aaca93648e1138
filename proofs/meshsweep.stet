// Joins what's proved of the shortlist and the search to what's proved of the bounds.

part of meshsweep

proof fn cleared_is_parted(
  pair: Pair,
  start: [Point],
  end: [Point],
  gap: F64,
  is_reported: Bool,
  until: Tick,
) {
  require makes_sense(start, end, gap), gap <= 1e20, is_in_range(pair, start, end)
  require is_cleared(pair, start, end, gap, until)
  require is_reported
    or not has_overlapping_boxes(pair, start, end, gap)
    or clearance_of(pair, start, end, gap)?.is_too_close == false

  spec distance = if is_reported { 0.0 } else { gap }
  claim is_parted_until(pair, start, end, distance, until)
  claim is_reported or begins_parted(pair, start, end, gap)

  prove identical(fraction_at(whole_step.from), 0.0) and identical(fraction_at(whole_step.to), 1.0)
  if not has_overlapping_boxes(pair, start, end, gap) {
    left_out_is_parted(pair, start, end, gap, distance)
    return
  }

  unfold clearance_of(pair, start, end, gap)
  clearance = Motion(pair, start, end).clearance(gap)
  clear_is_parted(pair, start, end, gap, distance)
  prove every slice: Span {
    if verdict_on(pair, start, end, clearance.floor, slice) == :apart {
      is_parted(pair, start, end, distance, fraction_at(slice.from), fraction_at(slice.to))
    }
  } by {
    apart_is_parted(pair, start, end, gap, distance, fraction_at(slice.from), fraction_at(slice.to))
  }
}

proof fn cleared_is_safe(
  mesh: Mesh,
  start: [Point],
  end: [Point],
  gap: F64,
  listed: Shortlist,
  too_close: [Pair],
  until: Tick,
) {
  require makes_sense(start, end, gap), gap <= 1e20, start.size == mesh.vertex_count
  require listed.is_true_of(mesh.triangles, start, end, gap)
  require every pair: Pair {
    if pair.is_in(mesh.triangles, start.size) and has_overlapping_boxes(pair, start, end, gap) {
      listed.accounts_for(pair, start, end, gap)
    }
  }

  require every pair in listed.too_close { too_close.has(pair) }
  require every suspect in listed.suspects {
    is_apart_until(suspect.pair, start, end, suspect.floor, until)
  }

  claim mesh.is_safe_until(start, end, gap, too_close, until)

  prove every pair: Pair {
    if pair.is_in(mesh.triangles, mesh.vertex_count) and is_in_range(pair, start, end) {
      is_parted_until(pair, start, end, if too_close.has(pair) { 0.0 } else { gap }, until)
    }
  } by {
    cleared_is_parted(pair, start, end, gap, too_close.has(pair), until)
  }
}
