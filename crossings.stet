// Finds the edges that cross faces, in a mesh that lies still.

part proofs/crossings

import ./box_tree { Fitting, Walk, are_apart_in }
import ./boxes { SweptBox, around_vertex, inner_boxes_are_apart, unless_overlapping }
import ./budget { Budget }
import ./hull { Point }
import ./pairs { Edge, EdgeFace, Triangle, edge_face, has_edge }
import ./parting { is_disjoint, is_parted_along }
import ./patches { Patch, has_edge_owner }
import ./prism { may_cross }
import ./shortlist { Swept, encloses_corners, encloses_side }
import ./ticks { ticks_per_step }

// It's complete unless the budget ran out.
pub data Found { crossings: List<EdgeFace>, is_complete: Bool }

// Every patch has to have a face. As in a step's shortlist, a unit is spent on each two nodes that
// the tree compares, each two patches that overlap, and each pair that's measured.
pub fn find_crossings(
  patches: [Patch],
  positions: [Point],
  edit budget: Budget,
  triangles: ProofOnly<List<Triangle>>,
) -> Found {
  proved require are_faces_of(patches, triangles) and positions.all(point => point.is_finite())
  claim tests_made() == old budget.left - budget.left
  claim result.is_complete or budget.left == 0
  claim every pair in result.crossings { pair.is_in(triangles) }
  claim if result.is_complete {
    every pair: EdgeFace {
      if pair.is_in(triangles) { result.crossings.has(pair) or is_disjoint(pair, positions) }
    }
  }

  // Nothing moves, so there are no times to tell apart.
  swept = Swept(patches, positions, positions, 0.0)
  var crossings = List<EdgeFace>()
  var walk = Walk(swept.patch_boxes, patches.size, ticks_per_step), pairs = List<EdgeFace>()
  while not walk.is_done() {
    invariant walk.solid_count == patches.size and walk.tree.boxes.size == patches.size
    invariant every both in walk.returned {
      every pair: EdgeFace {
        if yields(swept, pair, both.0, both.1) or yields(swept, pair, both.1, both.0) {
          crossings.has(pair) or is_disjoint(pair, positions)
        }
      }
    }

    if not budget.spend(1) { return Found { crossings, is_complete: false } }
    (a, b) = walk.visit_next() else continue

    pairs_between(swept, a, b, edit pairs)
    spec before = crossings
    for done, pair in pairs {
      invariant tests_made() == old budget.left - budget.left
      invariant every other in crossings { other.is_in(triangles) }
      invariant every other in before { crossings.has(other) }
      invariant every i in 0..done { crossings.has(pairs[i]) or is_disjoint(pairs[i], positions) }

      if not budget.spend(1) { return Found { crossings, is_complete: false } }
      if is_crossing(pair, positions) { crossings.push(pair) }
    }
  }

  // Any other pair has boxes that don't overlap.
  prove every pair: EdgeFace {
    if pair.is_in(triangles) { crossings.has(pair) or is_disjoint(pair, positions) }
  } by {
    owner = patches.find_where(patch => patch.owns_edge(pair.edge)) else 0
    prove patches[owner].owns_edge(pair.edge)
    prove owner != pair.face and walk.reached() == ticks_per_step
    prove walk.is_past(owner, pair.face, ticks_per_step)
      or walk.is_past(pair.face, owner, ticks_per_step)
    if yields(swept, pair, owner, pair.face)
        and (walk.returned.has((owner, pair.face)) or walk.returned.has((pair.face, owner))) {
      prove any both in walk.returned {
        yields(swept, pair, both.0, both.1) or yields(swept, pair, both.1, both.0)
      }
    } else {
      own_boxes_are_apart(swept, pair, owner, walk.given)
      left_out_is_disjoint(swept, pair, owner, positions)
    }
  }

  Found { crossings, is_complete: true }
}

// Replaces `pairs` with those that have an edge of one patch and the face of the other, and whose
// boxes overlap.
fn pairs_between(swept: Swept, a: Size, b: Size, edit pairs: List<EdgeFace>) {
  claim every pair: EdgeFace {
    pairs.has(pair) == (yields(swept, pair, a, b) or yields(swept, pair, b, a))
  }

  pairs.clear()
  add_edges_against_face(swept, a, b, edit pairs)
  add_edges_against_face(swept, b, a, edit pairs)
}

fn add_edges_against_face(swept: Swept, owner: Size, face: Size, edit pairs: List<EdgeFace>) {
  claim every pair: EdgeFace {
    pairs.has(pair) == ((old pairs).has(pair) or yields(swept, pair, owner, face))
  }

  for k in 0..3 {
    edge = swept.patches[owner].edge(k) else continue
    pair = edge_face(edge, face, swept.patches[face].corners) else continue
    if swept.edge_box(edge).may_overlap(swept.patch_boxes[face]) { pairs.push(pair) }
  }
}

fn is_crossing(pair: EdgeFace, positions: [Point]) -> Bool {
  claim result or is_disjoint(pair, positions)

  [a, b, c, d, e] = pair.vertices()
  may_cross([positions[a], positions[b], positions[c], positions[d], positions[e]])
}

// How many pairs of the tree's nodes, of patches and of features have been tested so far.
pub spec fn tests_made() -> Int {
  box_tree.tests_made() + pairs_between.calls.size + may_cross.calls.size
}

// Patch i is triangle i, and between them they own every edge.
pub spec fn are_faces_of(patches: [Patch], triangles: [Triangle]) -> Bool {
  patches.size == triangles.size
    and (every i, patch in patches { patch.corners == triangles[i] })
    and (every edge: Edge {
      if has_edge(triangles, edge) { has_edge_owner(patches, edge) }
    })
}

// The pair is an edge that one patch owns and the face of another, and their boxes overlap.
spec fn yields(swept: Swept, pair: EdgeFace, owner: Int, face: Int) -> Bool {
  0 <= owner < swept.patches.size
    and 0 <= face < swept.patches.size
    and swept.patches[owner].owns_edge(pair.edge)
    and pair.face == face
    and pair.corners == swept.patches[face].corners
    and swept.edge_box(pair.edge).may_overlap(swept.patch_boxes[face])
}
