// Why what a step's search has cleared is safe for the whole mesh.

part of meshsweep

spec fn Mesh.is_scanned_by(
  self,
  scan: Scan,
  start: [Point],
  end: [Point],
  gap: F64,
  options: Options,
) -> Bool {
  identical(scan.start, start)
    and identical(scan.end, end)
    and scan.triangles == @triangles
    and start.size == @vertex_count
    and identical(scan.gaps.whole, gap)
    and every pair: Pair { identical(scan.gaps.of(pair), @gap_for(pair, gap, options)) }
}

proof fn cleared_is_safe(
  mesh: Mesh,
  start: [Point],
  end: [Point],
  gap: F64,
  options: Options,
  scan: Scan,
  too_close: [Pair],
  until: Tick,
) {
  require mesh.is_scanned_by(scan, start, end, gap, options), has_cleared(scan, until)
  require until <= scan.until, every pair in scan.listed.too_close { too_close.has(pair) }
  claim if gap <= 1e20 {
    mesh.is_safe_until(start, end, gap, options, too_close, until)
  }

  claim if scan.until > 0 { mesh.has_all_too_close(too_close, start, end, gap, options) }
  claim if scan.until > 0 {
    mesh.others_begin_outside_gap(too_close, start, end, gap, options)
  }

  prove every pair: Pair {
    if gap <= 1e20
        and pair.is_in(mesh.triangles, mesh.vertex_count)
        and is_in_range(pair, start, end) {
      is_parted_until(
        pair,
        start,
        end,
        if too_close.has(pair) { 0.0 } else { mesh.gap_for(pair, gap, options) },
        until,
      )
        and (scan.until == 0
          or too_close.has(pair)
          or begins_parted(pair, start, end, mesh.gap_for(pair, gap, options)))
    }
  } by {
    own_gap = mesh.gap_for(pair, gap, options)
    prove scan.listed.settles(pair, start, end, scan.gaps, scan.until)
    cleared_is_parted(pair, start, end, gap, own_gap, too_close.has(pair), until)
    if scan.until > 0 and not too_close.has(pair) {
      unlisted_begins_parted(pair, start, end, gap, own_gap)
    }
  }
}

// If every vertex stopped at one tick and some moved, that tick is after 0.
proof fn nothing_moved(fractions: [F64], until: Tick) {
  claim if every fraction in fractions { fraction == fraction_at(until) } {
    until > 0 or not any fraction in fractions { fraction > 0.0 }
  }
}
