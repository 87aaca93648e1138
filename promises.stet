// The terms that the public calls' claims are written in. None of this is ever built.

part of meshsweep

// A step or an advance takes this input, and refuses any other.
spec fn Mesh.accepts(self, start: [Point], end: [Point], gap: F64, options: Options) -> Bool {
  start.size == @vertex_count
    and end.size == @vertex_count
    and start.all(point => point.is_finite())
    and end.all(point => point.is_finite())
    and gap.is_finite()
    and gap >= 0.0
    and 0.0 <= options.tolerance <= 1.0
}

// The gap that a pair has to keep. Even with a gap of 0, it mustn't touch.
spec fn Mesh.gap_for(self, pair: Pair, gap: F64, options: Options) -> F64 {
  claim if 0.0 <= gap <= 1e20 { 0.0 <= result <= gap }

  if options.excuse_near_neighbors and are_near_in(pair, @triangles) { gap / 100.0 } else { gap }
}

// No pair comes within its gap before this tick, or touches if it's listed as too close.
spec fn Mesh.is_safe_until(
  self,
  start: [Point],
  end: [Point],
  gap: F64,
  options: Options,
  too_close: [Pair],
  until: Int,
) -> Bool {
  every pair: Pair {
    if pair.is_in(@triangles, @vertex_count) and is_in_range(pair, start, end) {
      is_parted_until(
        pair,
        start,
        end,
        if too_close.has(pair) { 0.0 } else { @gap_for(pair, gap, options) },
        until,
      )
    }
  }
}

// Some pair is judged to meet within the resolution after this tick.
spec fn Mesh.has_contact_after(
  self,
  start: [Point],
  end: [Point],
  gap: F64,
  options: Options,
  at: Int,
  resolution: Int,
) -> Bool {
  any pair: Pair {
    pair.is_in(@triangles, @vertex_count)
      and has_contact(pair, start, end, @gap_for(pair, gap, options), at, at + max(resolution, 1))
  }
}

// Each pair that's listed is this mesh's, and measures as too close.
spec fn Mesh.are_too_close(
  self,
  too_close: [Pair],
  start: [Point],
  end: [Point],
  gap: F64,
  options: Options,
) -> Bool {
  every pair in too_close {
    pair.is_in(@triangles, @vertex_count)
      and clearance_of(pair, start, end, @gap_for(pair, gap, options))?.is_too_close == true
  }
}

// Each pair that measures as too close is listed, unless its boxes begin apart.
spec fn Mesh.has_all_too_close(
  self,
  too_close: [Pair],
  start: [Point],
  end: [Point],
  gap: F64,
  options: Options,
) -> Bool {
  every pair: Pair {
    if pair.is_in(@triangles, @vertex_count)
        and not has_boxes_apart_at(pair, start, end, gap, 0)
        and clearance_of(pair, start, end, @gap_for(pair, gap, options))?.is_too_close == true {
      too_close.has(pair)
    }
  }
}

// A pair that isn't listed began outside its gap, at the sizes that the proofs cover.
spec fn Mesh.others_begin_outside_gap(
  self,
  too_close: [Pair],
  start: [Point],
  end: [Point],
  gap: F64,
  options: Options,
) -> Bool {
  every pair: Pair {
    if gap <= 1e20 and pair.is_in(@triangles, @vertex_count) and is_in_range(pair, start, end) {
      too_close.has(pair) or begins_parted(pair, start, end, @gap_for(pair, gap, options))
    }
  }
}

spec fn Advance.answer(self) -> AdvanceAnswer {
  AdvanceAnswer { fractions: @fractions, positions: @positions, contacts: @contacts }
}
