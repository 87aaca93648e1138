// Why the shortlist drops no pair whose boxes overlap.

part of shortlist

spec fn is_box_of(box: SweptBox, corners: Triangle, boxes: [SweptBox]) -> Bool {
  [a, b, c] = corners
  0 <= a < boxes.size
    and 0 <= b < boxes.size
    and 0 <= c < boxes.size
    and identical(box, boxes[a].join(boxes[b]).join(boxes[c]))
}

spec fn Swept.may_overlap(self, pair: Pair) -> Bool {
  [a, b, c, d] = pair.vertices()
  pair.is_within(@vertex_boxes.size)
    and features_overlap(
      pair,
      @vertex_boxes[a],
      @vertex_boxes[b],
      @vertex_boxes[c],
      @vertex_boxes[d],
    )
}

// The pair's first feature is patch a's, and its second is patch b's.
spec fn Swept.spans(self, pair: Pair, a: Int, b: Int) -> Bool {
  0 <= a < @patches.size and 0 <= b < @patches.size and match pair {
    :vertex_face(VertexFace { vertex, face, corners }) => @patches[a].owns(vertex)
      and face == b
      and @patches[b].has_face
      and @patches[b].corners == corners
    :edge_edge(EdgeEdge { first, second }) =>
      @patches[a].owns_edge(first) and @patches[b].owns_edge(second)
  }
}

spec fn Swept.yields(self, pair: Pair, a: Int, b: Int) -> Bool {
  (@spans(pair, a, b) or @spans(pair, b, a)) and @may_overlap(pair)
}

// The pair is this edge and one that the patch owns, and their boxes overlap.
spec fn Swept.pairs_edge(self, pair: Pair, edge: Edge, owner: Int) -> Bool {
  0 <= owner < @patches.size
    and pair is :edge_edge(EdgeEdge { first, second })
    and (first == edge and @patches[owner].owns_edge(second)
      or second == edge and @patches[owner].owns_edge(first))
    and @may_overlap(pair)
}

// Each pair of the mesh spans two patches, whose boxes overlap if its own do.
spec fn Swept.owners_of(self, pair: Pair, triangles: [Triangle]) -> (Int, Int) {
  claim if shares_out(@patches, triangles, @vertex_boxes.size)
      and pair.is_in(triangles, @vertex_boxes.size) {
    @spans(pair, result.0, result.1)
  }

  match pair {
    :vertex_face(VertexFace { vertex, face, .. }) =>
      (@patches.find_where(patch => patch.owns(vertex)) else 0, face)
    :edge_edge(EdgeEdge { first, second }) => (
      @patches.find_where(patch => patch.owns_edge(first)) else 0,
      @patches.find_where(patch => patch.owns_edge(second)) else 0,
    )
  }
}

proof fn patches_overlap(swept: Swept, pair: Pair, a: Int, b: Int) {
  require swept.spans(pair, a, b), swept.may_overlap(pair)
  claim a != b and swept.patch_boxes[a].may_overlap(swept.patch_boxes[b])

  // Each feature's box is inside its patch's, and boxes around two that overlap do so too.
  if pair is :vertex_face(VertexFace { vertex, .. }) {
    encloses_corners(swept, a)
    encloses_corners(swept, b)
    outer_boxes_overlap(
      swept.vertex_boxes[vertex],
      swept.patch_boxes[b],
      swept.patch_boxes[a],
      swept.patch_boxes[b],
    )
  }

  // The same goes for two edges.
  if pair is :edge_edge(EdgeEdge { first, second }) {
    encloses_side(swept, a, first)
    encloses_side(swept, b, second)
    outer_boxes_overlap(
      swept.edge_box(first),
      swept.edge_box(second),
      swept.patch_boxes[a],
      swept.patch_boxes[b],
    )
  }
}

pub proof fn encloses_corners(swept: Swept, at: Int) {
  require 0 <= at < swept.patches.size
  claim swept.patch_boxes[at].has_no_nan()
  claim every vertex in swept.patches[at].corners {
    swept.patch_boxes[at].encloses(swept.vertex_boxes[vertex])
  }

  [a, b, c] = swept.patches[at].corners
  joined_three(swept.vertex_boxes[a], swept.vertex_boxes[b], swept.vertex_boxes[c])
}

pub proof fn encloses_side(swept: Swept, at: Int, side: Edge) {
  require 0 <= at < swept.patches.size, swept.patches[at].owns_edge(side)
  claim 0 <= side.low
    and side.high < swept.vertex_boxes.size
    and swept.patch_boxes[at].encloses(swept.edge_box(side))

  // The patch's box encloses those of the side's two ends.
  encloses_corners(swept, at)

  // So it encloses the least box around both.
  encloses_join(swept.patch_boxes[at], swept.vertex_boxes[side.low], swept.vertex_boxes[side.high])
}

proof fn yields_only_the_mesh(swept: Swept, triangles: [Triangle], pair: Pair, a: Int, b: Int) {
  require shares_out(swept.patches, triangles, swept.vertex_boxes.size), swept.yields(pair, a, b)
  claim pair.is_in(triangles, swept.vertex_boxes.size)
}

proof fn has_the_same_boxes(swept: Swept, pair: Pair, start: [Point], end: [Point], gap: F64) {
  require swept.vertex_boxes.size == start.size, start.size == end.size
  require every vertex, box in swept.vertex_boxes {
    identical(box, around_vertex(start[vertex], end[vertex], gap))
  }

  claim swept.may_overlap(pair) == has_overlapping_boxes(pair, start, end, gap)
}

// A pair that the shortlist leaves out stays more than the gap apart for the whole step.
pub proof fn left_out_is_parted(pair: Pair, start: [Point], end: [Point], gap: F64, distance: F64) {
  require makes_sense(start, end, gap),
    is_in_range(pair, start, end),
    0.0 <= distance <= gap <= 1e20
  require not has_overlapping_boxes(pair, start, end, gap)
  claim is_parted(pair, start, end, distance, 0.0, 1.0)

  [i, j, k, l] = pair.vertices()
  (a, b) = (around_vertex(start[i], end[i], gap), around_vertex(start[j], end[j], gap))
  (c, d) = (around_vertex(start[k], end[k], gap), around_vertex(start[l], end[l], gap))
  prove not features_overlap(pair, a, b, c, d)
  if pair is :vertex_face(_) {
    boxes_part(pair, start, end, gap, distance, a, b.join(c).join(d))
  } else {
    boxes_part(pair, start, end, gap, distance, a.join(b), c.join(d))
  }
}
