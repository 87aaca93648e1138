// Finds the edges that cross faces, in a mesh that lies still.

import ./box_tree { Walk }
import ./budget { Budget }
import ./hull { Point }
import ./pairs { EdgeFace, edge_face }
import ./patches { Patch }
import ./prism { may_cross }
import ./shortlist { Swept }

// It's complete unless the budget ran out.
pub data Found { crossings: List<EdgeFace>, is_complete: Bool }

// Every patch has to have a face. As in a step's shortlist, a unit is spent on each two nodes that
// the tree compares, each two patches that overlap, and each pair that's measured.
pub fn find_crossings(patches: [Patch], positions: [Point], edit budget: Budget) -> Found {
  swept = Swept(patches, positions, positions, 0.0)
  var crossings = List<EdgeFace>()
  var walk = Walk(swept.patch_boxes, patches.size), pairs = List<EdgeFace>()
  while not walk.is_done() {
    if not budget.spend(1) { return Found { crossings, is_complete: false } }
    (a, b) = walk.advance() else continue

    pairs.clear()
    add_edges_against_face(swept, a, b, edit pairs)
    add_edges_against_face(swept, b, a, edit pairs)
    for pair in pairs {
      if not budget.spend(1) { return Found { crossings, is_complete: false } }
      if may_cross(points_of(pair, positions)) { crossings.push(pair) }
    }
  }

  Found { crossings, is_complete: true }
}

fn add_edges_against_face(swept: Swept, owner: Size, face: Size, edit pairs: List<EdgeFace>) {
  for k in 0..3 {
    edge = swept.patches[owner].edge(k) else continue
    pair = edge_face(edge, face, swept.patches[face].corners) else continue
    if swept.edge_box(edge).may_overlap(swept.patch_boxes[face]) { pairs.push(pair) }
  }
}

fn points_of(pair: EdgeFace, positions: [Point]) -> [Point; 5] {
  [a, b, c, d, e] = pair.vertices()
  [positions[a], positions[b], positions[c], positions[d], positions[e]]
}
