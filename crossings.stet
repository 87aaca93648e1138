// Finds the edges that cross faces, in a mesh that lies still.

import ./box_tree { Walk }
import ./budget { Budget }
import ./hull { Point }
import ./pairs { Edge, EdgeFace, Triangle, edge_face, has_edge }
import ./patches { Patch, has_edge_owner }
import ./prism { may_cross }
import ./shortlist { Swept }

// It's complete unless the budget ran out.
pub data Found { crossings: List<EdgeFace>, is_complete: Bool }

// Every patch has to have a face. As in a step's shortlist, a unit is spent on each two nodes that
// the tree compares, each two patches that overlap, and each pair that's measured.
pub fn find_crossings(
  patches: [Patch],
  positions: [Point],
  edit budget: Budget,
  triangles: ProofOnly<List<Triangle>>,
) -> Found {
  proved require are_faces_of(patches, triangles) and positions.all(point => point.is_finite())
  claim tests_made() == old budget.left - budget.left
  claim result.is_complete or budget.left == 0
  claim every pair in result.crossings { pair.is_in(triangles) }

  swept = Swept(patches, positions, positions, 0.0)
  var crossings = List<EdgeFace>()
  var walk = Walk(swept.patch_boxes, patches.size), pairs = List<EdgeFace>()
  while not walk.is_done() {
    invariant tests_made() == old budget.left - budget.left
    invariant every pair in crossings { pair.is_in(triangles) }

    if not budget.spend(1) { return Found { crossings, is_complete: false } }
    (a, b) = walk.advance() else continue

    pairs_between(swept, a, b, edit pairs)
    for pair in pairs {
      invariant tests_made() == old budget.left - budget.left
      invariant every other in crossings { other.is_in(triangles) }

      if not budget.spend(1) { return Found { crossings, is_complete: false } }
      if may_cross(points_of(pair, positions)) { crossings.push(pair) }
    }
  }

  Found { crossings, is_complete: true }
}

// Replaces `pairs` with those that have an edge of one patch and the face of the other, and whose
// boxes overlap.
fn pairs_between(swept: Swept, a: Size, b: Size, edit pairs: List<EdgeFace>) {
  claim every pair: EdgeFace {
    pairs.has(pair) == (yields(swept, pair, a, b) or yields(swept, pair, b, a))
  }

  pairs.clear()
  add_edges_against_face(swept, a, b, edit pairs)
  add_edges_against_face(swept, b, a, edit pairs)
}

fn add_edges_against_face(swept: Swept, owner: Size, face: Size, edit pairs: List<EdgeFace>) {
  claim every pair: EdgeFace {
    pairs.has(pair) == ((old pairs).has(pair) or yields(swept, pair, owner, face))
  }

  for k in 0..3 {
    edge = swept.patches[owner].edge(k) else continue
    pair = edge_face(edge, face, swept.patches[face].corners) else continue
    if swept.edge_box(edge).may_overlap(swept.patch_boxes[face]) { pairs.push(pair) }
  }
}

fn points_of(pair: EdgeFace, positions: [Point]) -> [Point; 5] {
  [a, b, c, d, e] = pair.vertices()
  [positions[a], positions[b], positions[c], positions[d], positions[e]]
}

// How many pairs of the tree's nodes, of patches and of features have been tested so far.
pub spec fn tests_made() -> Int {
  box_tree.BoxTree.open.calls.size + pairs_between.calls.size + may_cross.calls.size
}

// Patch i is triangle i, and between them they own every edge.
pub spec fn are_faces_of(patches: [Patch], triangles: [Triangle]) -> Bool {
  patches.size == triangles.size
    and (every i, patch in patches { patch.corners == triangles[i] })
    and (every edge: Edge {
      if has_edge(triangles, edge) { has_edge_owner(patches, edge) }
    })
}

// The pair is an edge that one patch owns and the face of another, and their boxes overlap.
spec fn yields(swept: Swept, pair: EdgeFace, owner: Int, face: Int) -> Bool {
  0 <= owner < swept.patches.size
    and 0 <= face < swept.patches.size
    and swept.patches[owner].owns_edge(pair.edge)
    and pair.face == face
    and pair.corners == swept.patches[face].corners
    and swept.edge_box(pair.edge).may_overlap(swept.patch_boxes[face])
}
