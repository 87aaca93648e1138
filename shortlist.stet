// Lists the pairs of features whose swept boxes overlap, and that one bound can't clear.
//
// It goes in order of time, and only as far as it's asked to. Past its first contact, a step that
// presses a stack flat would have every sheet overlap every other.

part proofs/shortlist

import ./box_tree { Walk }
import ./boxes {
  SweptBox, around_vertex, boxes_part, encloses_join, joined_three, outer_boxes_overlap,
}
import ./budget { Budget }
import ./hull { Point }
import ./motion { Clearance, Motion }
import ./neighbors { Gaps }
import ./pairs { Edge, EdgeEdge, Pair, Triangle, VertexFace, edge_edge, vertex_face }
import ./parting { is_in_range, is_parted }
import ./patches { Patch, has_edge_owner, has_owner, is_patch_of, shares_out }
import ./search { Tick, ticks_per_step }

// A box's walls go straight from their first places to their last, so it's far too large around a
// triangle that turns inside out on the way. Boxes are therefore fitted afresh from where a call
// has got to, each time that it has done this much work for each patch.
pub const work_between_refits = 16

// A pair that one bound couldn't clear for the whole step.
pub data Suspect { pair: Pair, floor: F64 }

pub data Shortlist { suspects: List<Suspect>, too_close: List<Pair> }

// The boxes of a mesh's vertices, and of its patches.
pub type Swept {
  pub readonly patches: [Patch],
  pub readonly vertex_boxes: List<SweptBox>,
  pub readonly patch_boxes: List<SweptBox>,
}
  claim every box in @vertex_boxes { box.has_no_nan() }
  claim @patch_boxes.size == @patches.size
  claim every i, patch in @patches { is_box_of(@patch_boxes[i], patch.corners, @vertex_boxes) }

// A shortlist in the making, which is complete for the time before `until`. It can't go on once the
// budget has run out.
pub type Scan {
  pub readonly listed: Shortlist,
  pub readonly until: Tick,
  pub readonly has_run_out: Bool,
  pub readonly swept: Swept,
  pub readonly walk: Walk,
  pub readonly start: [Point],
  pub readonly end: [Point],
  pub readonly gaps: Gaps,
  pub readonly triangles: ProofOnly<List<Triangle>>,
  work_since_refit: Size,
}

// Two loose vertices never have a pair, so only the `face_count` patches with a face are solid.
// Wherever it pauses is a multiple of `grain`.
pub fn Scan.new(
  patches: [Patch],
  face_count: Size,
  start: [Point],
  end: [Point],
  gaps: Gaps,
  grain: Tick,
  triangles: ProofOnly<List<Triangle>>,
) -> Scan {
  proved require shares_out(patches, triangles, start.size) and makes_sense(start, end, gaps.whole)
  proved require face_count == triangles.size

  swept = Swept(patches, start, end, gaps.whole)
  walk = Walk(swept.patch_boxes, face_count, grain)
  Scan {
    listed: Shortlist { suspects: [], too_close: [] },
    until: 0,
    has_run_out: false,
    swept,
    walk,
    start,
    end,
    gaps,
    triangles,
    work_since_refit: 0,
  }
}

// Goes on to some later tick. All the suspects will be judged again up to there, so it first spends
// a unit for each that it has, and the judging can't outgrow the listing.
//
// It measures each pair that may come within the whole gap, once, against its own. Each pair costs
// a unit. So do each two patches that overlap, and each two nodes that the tree compares, since
// either may be very many and yield no pairs.
pub fn Scan.extend(edit self, edit budget: Budget) {
  require not @has_run_out
  claim tests_made() == old budget.left - budget.left

  if @work_since_refit > work_between_refits * @swept.patches.size {
    @walk.refit(@swept.patch_boxes_from(@walk.agenda.now))
    @work_since_refit = 0
  }

  units = budget.left
  pause_at = units - @listed.suspects.size
  var pairs = List<Pair>()
  while not @walk.is_done() and (@walk.reached() <= @until or budget.left > pause_at) {
    if not budget.spend(1) {
      @has_run_out = true
      return
    }

    (a, b) = @walk.advance() else continue
    @swept.pairs_between(a, b, edit pairs)
    is_near = @swept.patch_boxes[a].begins_near(@swept.patch_boxes[b])
    for pair in pairs {
      if not (is_near or @swept.may_meet(pair)) { continue }
      if not budget.spend(1) {
        @has_run_out = true
        return
      }

      @listed.measure(pair, @start, @end, @gaps)
    }
  }

  @until = @walk.reached()
  @work_since_refit += units - budget.left
}

fn Shortlist.measure(edit self, pair: Pair, start: [Point], end: [Point], gaps: Gaps) {
  proved require pair.is_within(start.size) and pair.is_within(end.size)
  claim Motion.clearance.calls.size == 1 and @suspects.size <= old @suspects.size + 1
  claim @accounts_for(pair, start, end, gaps)
  claim every other: Pair {
    if (old self).accounts_for(other, start, end, gaps) { @accounts_for(other, start, end, gaps) }
  }

  claim every triangles: List<Triangle> {
    if (old self).is_true_of(triangles, start, end, gaps) and pair.is_in(triangles, start.size) {
      @is_true_of(triangles, start, end, gaps)
    }
  }

  clearance = Motion(pair, start, end).clearance(gaps.of(pair))
  if clearance.is_too_close { @too_close.push(pair) }
  if not clearance.is_plainly_clear { @suspects.push(Suspect { pair, floor: clearance.floor }) }
}

pub fn Swept.new(patches: [Patch], start: [Point], end: [Point], gap: F64) -> Swept {
  proved require makes_sense(start, end, gap)
  claim result.patches == patches and result.vertex_boxes.size == start.size
  claim every vertex, box in result.vertex_boxes {
    identical(box, around_vertex(start[vertex], end[vertex], gap))
  }

  claim every box in result.patch_boxes { box.has_no_nan() }

  vertex_boxes =
    List.filled_by(start.size, vertex => around_vertex(start[vertex], end[vertex], gap))
  patch_boxes = patches.map(patch => {
    [a, b, c] = patch.corners
    vertex_boxes[a].join(vertex_boxes[b]).join(vertex_boxes[c])
  })

  Swept { patches, vertex_boxes, patch_boxes }
}

// The patches' boxes for only the time from this tick on.
fn Swept.patch_boxes_from(self, since: Tick) -> List<SweptBox> {
  @patches.map(patch => {
    [a, b, c] = patch.corners
    @vertex_boxes[a].rest(since)
      .join(@vertex_boxes[b].rest(since))
      .join(@vertex_boxes[c].rest(since))
  })
}

// Replaces `pairs` with those that have a feature from each patch, and whose boxes overlap.
fn Swept.pairs_between(self, a: Size, b: Size, edit pairs: List<Pair>) {
  claim every pair: Pair { pairs.has(pair) == @yields(pair, a, b) }

  pairs.clear()
  @add_vertices_against_face(a, b, edit pairs)
  @add_vertices_against_face(b, a, edit pairs)
  spec faces = pairs
  for k in 0..3 {
    invariant every pair: Pair {
      pairs.has(pair)
        == (faces.has(pair) or any j in 0..k {
          @patches[a].edge(j) is some(edge) and @pairs_edge(pair, edge, b)
        })
    }

    if @patches[a].edge(k) is some(edge) { @add_edge_against_sides(edge, b, edit pairs) }
  }
}

fn Swept.add_vertices_against_face(self, owner: Size, face: Size, edit pairs: List<Pair>) {
  claim every pair: Pair {
    pairs.has(pair)
      == ((old pairs).has(pair)
        or (pair is :vertex_face(_) and @spans(pair, owner, face) and @may_overlap(pair)))
  }

  if not @patches[face].has_face { return }
  for k in 0..3 {
    vertex = @patches[owner].vertex(k) else continue
    pair = vertex_face(vertex, face, @patches[face].corners) else continue
    if @vertex_boxes[vertex].may_overlap(@patch_boxes[face]) { pairs.push(pair) }
  }
}

fn Swept.add_edge_against_sides(self, edge: Edge, owner: Size, edit pairs: List<Pair>) {
  claim every pair: Pair {
    pairs.has(pair) == ((old pairs).has(pair) or @pairs_edge(pair, edge, owner))
  }

  box = @edge_box(edge)
  if not box.may_overlap(@patch_boxes[owner]) {
    prove every side: Edge {
      if @patches[owner].owns_edge(side) { not box.may_overlap(@edge_box(side)) }
    } by {
      encloses_side(self, owner, side)
      if box.may_overlap(@edge_box(side)) {
        outer_boxes_overlap(box, @edge_box(side), box, @patch_boxes[owner])
      }
    }

    return
  }

  for k in 0..3 {
    invariant every pair: Pair {
      pairs.has(pair)
        == ((old pairs).has(pair) or any j in 0..k {
          @patches[owner].edge(j) is some(side)
            and edge_edge(edge, side) == pair
            and box.may_overlap(@edge_box(side))
        })
    }

    side = @patches[owner].edge(k) else continue
    pair = edge_edge(edge, side) else continue
    if box.may_overlap(@edge_box(side)) { pairs.push(pair) }
  }
}

fn Swept.may_meet(self, pair: Pair) -> Bool {
  match pair {
    :vertex_face(VertexFace { vertex, face, .. }) =>
      @vertex_boxes[vertex].may_meet(@patch_boxes[face])
    :edge_edge(EdgeEdge { first, second }) => @edge_box(first).may_meet(@edge_box(second))
  }
}

pub fn Swept.edge_box(self, edge: Edge) -> SweptBox {
  @vertex_boxes[edge.low].join(@vertex_boxes[edge.high])
}

// How many pairs of the tree's nodes, of patches and of features have been tested so far.
pub spec fn tests_made() -> Int {
  box_tree.tests_made() + Swept.pairs_between.calls.size + Motion.clearance.calls.size
}

pub spec fn makes_sense(start: [Point], end: [Point], gap: F64) -> Bool {
  start.size == end.size
    and start.all(point => point.is_finite())
    and end.all(point => point.is_finite())
    and gap.is_finite()
    and gap >= 0.0
}

pub spec fn has_overlapping_boxes(pair: Pair, start: [Point], end: [Point], gap: F64) -> Bool {
  opaque
  if not (pair.is_within(start.size) and pair.is_within(end.size)) { return false }
  [a, b, c, d] = pair.vertices()
  features_overlap(
    pair,
    around_vertex(start[a], end[a], gap),
    around_vertex(start[b], end[b], gap),
    around_vertex(start[c], end[c], gap),
    around_vertex(start[d], end[d], gap),
  )
}

spec fn features_overlap(pair: Pair, a: SweptBox, b: SweptBox, c: SweptBox, d: SweptBox) -> Bool {
  match pair {
    :vertex_face(_) => a.may_overlap(b.join(c).join(d))
    :edge_edge(_) => a.join(b).may_overlap(c.join(d))
  }
}

pub spec fn clearance_of(pair: Pair, start: [Point], end: [Point], gap: F64) -> Clearance? {
  opaque
  if pair.is_within(start.size) and pair.is_within(end.size) {
    Motion(pair, start, end).clearance(gap)
  } else {
    none
  }
}

// It has only this mesh's pairs, and what it says of each is what was measured.
pub spec fn Shortlist.is_true_of(
  self,
  triangles: [Triangle],
  start: [Point],
  end: [Point],
  gaps: Gaps,
) -> Bool {
  (every pair in @too_close {
    pair.is_in(triangles, start.size)
      and clearance_of(pair, start, end, gaps.of(pair)) is some(clearance)
      and clearance.is_too_close
  })
    and every suspect in @suspects {
      suspect.pair.is_in(triangles, start.size)
        and clearance_of(suspect.pair, start, end, gaps.of(suspect.pair)) is some(clearance)
        and identical(suspect.floor, clearance.floor)
    }
}

// The pair is in each list that it belongs in.
pub spec fn Shortlist.accounts_for(
  self,
  pair: Pair,
  start: [Point],
  end: [Point],
  gaps: Gaps,
) -> Bool {
  clearance_of(pair, start, end, gaps.of(pair)) is some(clearance)
    and (not clearance.is_too_close or @too_close.has(pair))
    and (clearance.is_plainly_clear or any suspect in @suspects { suspect.pair == pair })
}
