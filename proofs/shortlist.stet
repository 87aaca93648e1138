// Why the shortlist drops no pair whose boxes overlap in the time that it covers.

part of shortlist

spec fn is_box_of(box: SweptBox, corners: Triangle, boxes: [SweptBox]) -> Bool {
  [a, b, c] = corners
  0 <= a < boxes.size
    and 0 <= b < boxes.size
    and 0 <= c < boxes.size
    and identical(box, boxes[a].join(boxes[b]).join(boxes[c]))
}

// The boxes are those of this mesh, in this step.
spec fn Swept.is_of(self, triangles: [Triangle], start: [Point], end: [Point], gap: F64) -> Bool {
  shares_out(@patches, triangles, start.size)
    and makes_sense(start, end, gap)
    and @vertex_boxes.size == start.size
    and every vertex, box in @vertex_boxes {
      identical(box, around_vertex(start[vertex], end[vertex], gap))
    }
}

// Each of the fitting's boxes holds its patch's corners.
spec fn Swept.is_held_by(self, fitting: Fitting) -> Bool {
  opaque
  fitting.boxes.size == @patches.size
    and every i, patch in @patches { @holds(fitting.boxes[i], patch.corners, fitting.since) }
}

spec fn Swept.holds(self, box: SweptBox, corners: Triangle, since: Tick) -> Bool {
  every vertex in corners {
    0 <= vertex < @vertex_boxes.size and box.encloses(@vertex_boxes[vertex].cut_once(since))
  }
}

// The boxes around the pair's own vertices may overlap.
spec fn Swept.has_overlap(self, pair: Pair) -> Bool {
  opaque
  [a, b, c, d] = pair.vertices()
  pair.is_within(@vertex_boxes.size) and match pair {
    :vertex_face(_) =>
      @vertex_boxes[a].may_overlap(@vertex_boxes[b].join(@vertex_boxes[c]).join(@vertex_boxes[d]))
    :edge_edge(_) =>
      @vertex_boxes[a].join(@vertex_boxes[b]).may_overlap(@vertex_boxes[c].join(@vertex_boxes[d]))
  }
}

// The pair's boxes may overlap, as far as `pairs_between` looks into that for these two patches.
spec fn Swept.keeps(self, pair: Pair, a: Int, b: Int) -> Bool {
  0 <= a < @patch_boxes.size
    and 0 <= b < @patch_boxes.size
    and if @patch_boxes[a].is_worth_timing(@patch_boxes[b]) {
      @first_overlap(pair) < ticks_per_step
    } else {
      @has_overlap(pair)
    }
}

// Each pair of the mesh spans two patches.
spec fn Swept.owners_of(self, pair: Pair, triangles: [Triangle]) -> (Int, Int) {
  claim if shares_out(@patches, triangles, @vertex_boxes.size)
      and pair.is_in(triangles, @vertex_boxes.size) {
    spans(pair, @patches, result.0, result.1)
  }

  match pair {
    :vertex_face(VertexFace { vertex, face, .. }) =>
      (@patches.find_where(patch => patch.owns(vertex)) else 0, face)
    :edge_edge(EdgeEdge { first, second }) => (
      @patches.find_where(patch => patch.owns_edge(first)) else 0,
      @patches.find_where(patch => patch.owns_edge(second)) else 0,
    )
  }
}

proof fn holds_from_the_start(swept: Swept) {
  claim swept.is_held_by(Fitting { boxes: swept.patch_boxes, since: 0 })
}

proof fn holds_the_rest(swept: Swept, rest: [SweptBox], boxes: List<SweptBox>, since: Tick) {
  require since < ticks_per_step,
    rest.size == swept.vertex_boxes.size,
    boxes.size == swept.patches.size
  require every vertex, box in rest { identical(box, swept.vertex_boxes[vertex].cut_once(since)) }
  require every i, patch in swept.patches { is_box_of(boxes[i], patch.corners, rest) }
  claim swept.is_held_by(Fitting { boxes, since }) and every box in boxes { box.has_no_nan() }

  prove every i, patch in swept.patches {
    boxes[i].has_no_nan() and swept.holds(boxes[i], patch.corners, since)
  } by {
    [a, b, c] = patch.corners
    joined_three(rest[a], rest[b], rest[c])
  }
}

// Any pair that the walk hasn't come to is in two patches that are apart until where it has
// reached.
proof fn is_complete(
  listed: Shortlist,
  swept: Swept,
  walk: Walk,
  triangles: [Triangle],
  start: [Point],
  end: [Point],
  gaps: Gaps,
  until: Tick,
) {
  require swept.is_of(triangles, start, end, gaps.whole), until == walk.reached()
  require walk.solid_count == triangles.size, walk.tree.boxes.size == swept.patches.size
  require every fitting in walk.given { swept.is_held_by(fitting) }
  require every both in walk.returned {
    every pair: Pair {
      if is_between(pair, swept.patches, both.0, both.1) {
        listed.settles(pair, start, end, gaps, ticks_per_step)
      }
    }
  }

  claim listed.is_complete_until(triangles, start, end, gaps, until)

  prove every pair: Pair {
    if pair.is_in(triangles, start.size) { listed.settles(pair, start, end, gaps, until) }
  } by {
    (a, b) = swept.owners_of(pair, triangles)
    are_two_patches(swept, triangles, start.size, pair, a, b)
    prove walk.is_past(a, b, until) or walk.is_past(b, a, until)
    if are_apart_in(walk.given, a, b, until) or are_apart_in(walk.given, b, a, until) {
      patches_part(swept, triangles, walk.given, pair, a, b, start, end, gaps.whole, until)
    } else {
      prove any both in walk.returned { is_between(pair, swept.patches, both.0, both.1) }
    }
  }
}

// A patch's own features share vertices, and a loose vertex has neither a face nor an edge.
proof fn are_two_patches(
  swept: Swept,
  triangles: [Triangle],
  vertex_count: Int,
  pair: Pair,
  a: Int,
  b: Int,
) {
  require shares_out(swept.patches, triangles, vertex_count), spans(pair, swept.patches, a, b)
  claim a != b and b < triangles.size
}

proof fn patches_part(
  swept: Swept,
  triangles: [Triangle],
  given: [Fitting],
  pair: Pair,
  a: Int,
  b: Int,
  start: [Point],
  end: [Point],
  gap: F64,
  until: Tick,
) {
  require swept.is_of(triangles, start, end, gap), spans(pair, swept.patches, a, b)
  require every fitting in given { swept.is_held_by(fitting) }
  require are_apart_in(given, a, b, until) or are_apart_in(given, b, a, until)
  claim has_boxes_apart_until(pair, start, end, gap, until)

  prove every tick in 0..until, fitting in given {
    if fitting.parts(a, b, tick) or fitting.parts(b, a, tick) {
      has_boxes_apart_at(pair, start, end, gap, tick)
    }
  } by {
    (first, second) = (fitting.boxes[a], fitting.boxes[b])
    prove swept.holds(first, swept.patches[a].corners, fitting.since)
    prove swept.holds(second, swept.patches[b].corners, fitting.since)
    prove every k, vertex in pair.vertices() {
      swept.patches[if k < split(pair) { a } else { b }].corners.has(vertex)
    }

    prove are_around(first, second, pair, start, end, gap, fitting.since)
    if fitting.parts(b, a, tick) {
      inner_boxes_are_apart(second, first, second, first, fitting.since, tick)
    }

    prove first.is_apart_at(second, fitting.since, tick)
  }
}

// Any pair of two patches that `pairs_between` leaves out has boxes that are apart throughout.
proof fn the_rest_never_meet(
  swept: Swept,
  triangles: [Triangle],
  pairs: [Pair],
  a: Int,
  b: Int,
  start: [Point],
  end: [Point],
  gap: F64,
) {
  require swept.is_of(triangles, start, end, gap)
  require every pair: Pair {
    pairs.has(pair) == (is_between(pair, swept.patches, a, b) and swept.keeps(pair, a, b))
  }

  claim every pair: Pair {
    if is_between(pair, swept.patches, a, b) and not pairs.has(pair) {
      has_boxes_apart_until(pair, start, end, gap, ticks_per_step)
    }
  } by {
    spans_only_the_mesh(swept.patches, triangles, start.size, pair, a, b)
    never_meet(swept, triangles, pair, start, end, gap)
  }
}

// A pair's own boxes are around its features.
proof fn never_meet(
  swept: Swept,
  triangles: [Triangle],
  pair: Pair,
  start: [Point],
  end: [Point],
  gap: F64,
) {
  require swept.is_of(triangles, start, end, gap), pair.is_in(triangles, start.size)
  require not swept.has_overlap(pair) or swept.first_overlap(pair) == ticks_per_step
  claim has_boxes_apart_until(pair, start, end, gap, ticks_per_step)

  [i, j, k, l] = pair.vertices()
  (a, b, c, d) =
    (swept.vertex_boxes[i], swept.vertex_boxes[j], swept.vertex_boxes[k], swept.vertex_boxes[l])
  (first, second) = if pair is :vertex_face(_) {
    (a, b.join(c).join(d))
  } else {
    (a.join(b), c.join(d))
  }

  unless_overlapping(first, second, 0)
  prove are_around(first, second, pair, start, end, gap, 0)
  prove every tick in 0..ticks_per_step { first.is_apart_at(second, 0, tick) }
}

pub proof fn encloses_corners(swept: Swept, at: Int) {
  require 0 <= at < swept.patches.size
  claim swept.patch_boxes[at].has_no_nan()
  claim every vertex in swept.patches[at].corners {
    swept.patch_boxes[at].encloses(swept.vertex_boxes[vertex])
  }

  [a, b, c] = swept.patches[at].corners
  joined_three(swept.vertex_boxes[a], swept.vertex_boxes[b], swept.vertex_boxes[c])
}

pub proof fn encloses_side(swept: Swept, at: Int, side: Edge) {
  require 0 <= at < swept.patches.size, swept.patches[at].owns_edge(side)
  claim 0 <= side.low
    and side.high < swept.vertex_boxes.size
    and swept.patch_boxes[at].encloses(swept.edge_box(side))

  // The patch's box encloses those of the side's two ends.
  encloses_corners(swept, at)

  // So it encloses the least box around both.
  encloses_join(swept.patch_boxes[at], swept.vertex_boxes[side.low], swept.vertex_boxes[side.high])
}

proof fn spans_only_the_mesh(
  patches: [Patch],
  triangles: [Triangle],
  vertex_count: Int,
  pair: Pair,
  a: Int,
  b: Int,
) {
  require shares_out(patches, triangles, vertex_count), is_between(pair, patches, a, b)
  claim pair.is_in(triangles, vertex_count)
}

// A pair whose boxes are apart at a tick is more than the gap apart, throughout a slice that has
// it.
pub proof fn left_out_is_parted(
  pair: Pair,
  start: [Point],
  end: [Point],
  gap: F64,
  distance: F64,
  tick: Int,
) {
  require is_in_range(pair, start, end), 0.0 <= distance <= gap <= 1e20
  require has_boxes_apart_at(pair, start, end, gap, tick)
  claim is_parted_at(pair, start, end, distance, tick)

  prove every first: SweptBox, second: SweptBox, since: Tick {
    if first.is_apart_at(second, since, tick)
        and are_around(first, second, pair, start, end, gap, since) {
      is_parted_at(pair, start, end, distance, tick)
    }
  } by {
    boxes_part(pair, start, end, gap, distance, first, second, since, tick)
  }
}
