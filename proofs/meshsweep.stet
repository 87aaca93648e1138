// Joins what's proved of the shortlist and the search to what's proved of the bounds.

part of meshsweep

proof fn cleared_is_parted(
  pair: Pair,
  start: [Point],
  end: [Point],
  gap: F64,
  own_gap: F64,
  is_reported: Bool,
  until: Tick,
) {
  require makes_sense(start, end, gap), 0.0 <= own_gap <= gap <= 1e20, is_in_range(pair, start, end)
  require is_cleared(pair, start, end, gap, own_gap, until)
  require is_reported
    or not has_overlapping_boxes(pair, start, end, gap)
    or clearance_of(pair, start, end, own_gap)?.is_too_close == false

  spec distance = if is_reported { 0.0 } else { own_gap }
  claim is_parted_until(pair, start, end, distance, until)
  claim is_reported or begins_parted(pair, start, end, own_gap)

  prove identical(fraction_at(whole_step.from), 0.0) and identical(fraction_at(whole_step.to), 1.0)
  if not has_overlapping_boxes(pair, start, end, gap) {
    left_out_is_parted(pair, start, end, gap, distance)
    return
  }

  unfold clearance_of(pair, start, end, own_gap)
  clearance = Motion(pair, start, end).clearance(own_gap)
  clear_is_parted(pair, start, end, own_gap, distance)
  prove every slice: Span {
    if verdict_on(pair, start, end, clearance.floor, slice) == :apart {
      is_parted(pair, start, end, distance, fraction_at(slice.from), fraction_at(slice.to))
    }
  } by {
    apart_is_parted(
      pair,
      start,
      end,
      own_gap,
      distance,
      fraction_at(slice.from),
      fraction_at(slice.to),
    )
  }
}

proof fn cleared_is_safe(
  mesh: Mesh,
  start: [Point],
  end: [Point],
  gap: F64,
  options: Options,
  listed: Shortlist,
  too_close: [Pair],
  until: Tick,
) {
  require makes_sense(start, end, gap), gap <= 1e20, start.size == mesh.vertex_count
  require listed.is_true_of(mesh.triangles, start, end, mesh.gaps_for(gap, options))
  require every pair: Pair {
    if pair.is_in(mesh.triangles, start.size) and has_overlapping_boxes(pair, start, end, gap) {
      listed.accounts_for(pair, start, end, mesh.gaps_for(gap, options))
    }
  }

  require every pair in listed.too_close { too_close.has(pair) }
  require every suspect in listed.suspects {
    is_apart_until(suspect.pair, start, end, suspect.floor, until)
  }

  claim mesh.is_safe_until(start, end, gap, options, too_close, until)

  prove every pair: Pair {
    if pair.is_in(mesh.triangles, mesh.vertex_count) and is_in_range(pair, start, end) {
      is_parted_until(
        pair,
        start,
        end,
        if too_close.has(pair) { 0.0 } else { mesh.gap_for(pair, gap, options) },
        until,
      )
    }
  } by {
    cleared_is_parted(
      pair,
      start,
      end,
      gap,
      mesh.gap_for(pair, gap, options),
      too_close.has(pair),
      until,
    )
  }
}
