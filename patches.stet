// Shares out a mesh's features among its triangles. Each vertex and edge belongs to the first
// triangle that uses it, so visiting each two triangles once visits each two features once.

import ./pairs { Edge, Triangle, edge_between }

// A triangle and the features that it owns. A vertex that no triangle uses gets a patch to itself,
// with no face. Side k runs from corner k to the next.
pub data Patch { corners: Triangle, has_face: Bool, owns_corner: [Bool; 3], owns_side: [Bool; 3] }

// Patch i is triangle i, and the loose vertices come after them.
pub fn patches_of(triangles: [Triangle], vertex_count: Size) -> List<Patch> {
  var patches = List<Patch>()
  var is_owned = List.filled(vertex_count, false)
  var edges = Set<(Int, Int)>()
  for corners in triangles {
    var patch = Patch { corners, has_face: true, owns_corner: [false; 3], owns_side: [false; 3] }
    for k in 0..3 {
      patch.owns_corner[k] = not replace(edit is_owned[corners[k]], true)
      patch.owns_side[k] = side(corners, k) is some(edge) and edges.add((edge.low, edge.high))
    }

    patches.push(patch)
  }

  for vertex in 0..vertex_count {
    if not is_owned[vertex] { patches.push(loose(vertex)) }
  }

  patches
}

fn loose(vertex: Int) -> Patch {
  Patch {
    corners: [vertex; 3],
    has_face: false,
    owns_corner: [true, false, false],
    owns_side: [false; 3],
  }
}

fn side(corners: Triangle, k: Int) -> Edge? { edge_between(corners[k], corners[(k + 1) % 3]) }

// Returns side k, if this patch owns it.
pub fn Patch.edge(self, k: Int) -> Edge? {
  if @owns_side[k] { side(@corners, k) } else { none }
}

// Returns corner k, if this patch owns it.
pub fn Patch.vertex(self, k: Int) -> Int? {
  if @owns_corner[k] { @corners[k] } else { none }
}
