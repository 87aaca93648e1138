// Shares out a mesh's features among its triangles. Each vertex and edge belongs to the first
// triangle that uses it, so visiting each two triangles once visits each two features once.

import ./neighbors { Edges, are_edges_of }
import ./pairs {
  Edge, EdgeEdge, Pair, Triangle, VertexFace, edge_between, edge_edge, has_edge, vertex_face,
}

// One of a triangle's corners or sides.
pub type Third = Int where 0 <= it < 3

// A triangle and the features that it owns. A vertex that no triangle uses gets a patch to itself,
// with no face. Side k runs from corner k to the next.
pub data Patch { corners: Triangle, has_face: Bool, owns_corner: [Bool; 3], owns_side: [Bool; 3] }

// Patch i is triangle i, and the loose vertices come after them.
pub fn patches_and_edges(triangles: [Triangle], vertex_count: Size) -> (List<Patch>, Edges) {
  claim shares_out(result.0, triangles, vertex_count) and are_edges_of(result.1, triangles)

  var patches = List<Patch>()
  var is_owned = List.filled(vertex_count, false)
  var edges = Set<(Int, Int)>()
  for face, corners in triangles {
    invariant patches.size == face and is_owned.size == vertex_count
    invariant every i, patch in patches { is_patch_of(patch, i, triangles, vertex_count) }
    invariant every vertex in 0..vertex_count {
      if is_owned[vertex] { has_owner(patches, vertex) }
    }

    invariant every edge: Edge {
      if edges.has((edge.low, edge.high)) { has_edge_owner(patches, edge) }
    }

    invariant every edge: Edge {
      if has_edge(triangles[..face], edge) { edges.has((edge.low, edge.high)) }
    }

    // An edge that the mesh doesn't have would excuse a pair that ought to keep the gap.
    invariant every edge: Edge {
      if edges.has((edge.low, edge.high)) { has_edge(triangles, edge) }
    }

    var patch = Patch { corners, has_face: true, owns_corner: [false; 3], owns_side: [false; 3] }
    for k in 0..3 {
      patch.owns_corner[k] = not replace(edit is_owned[corners[k]], true)
      patch.owns_side[k] = side(corners, k) is some(edge) and edges.add((edge.low, edge.high))
    }

    patches.push(patch)
  }

  for vertex in 0..vertex_count {
    // A project that imports this has no saved proofs, and needs these to find one.
    invariant patches.size >= triangles.size
      and (every i, patch in patches { is_patch_of(patch, i, triangles, vertex_count) })
      and (every other in 0..vertex_count {
        if other < vertex or is_owned[other] { has_owner(patches, other) }
      })
      and (every edge: Edge {
        if has_edge(triangles, edge) { has_edge_owner(patches, edge) }
      })

    if not is_owned[vertex] { patches.push(loose(vertex)) }
  }

  (patches, edges)
}

fn loose(vertex: Int) -> Patch {
  Patch {
    corners: [vertex; 3],
    has_face: false,
    owns_corner: [true, false, false],
    owns_side: [false; 3],
  }
}

fn side(corners: Triangle, k: Third) -> Edge? { edge_between(corners[k], corners[(k + 1) % 3]) }

// Returns side k, if this patch owns it.
pub fn Patch.edge(self, k: Third) -> Edge? {
  if @owns_side[k] { side(@corners, k) } else { none }
}

// Returns corner k, if this patch owns it.
pub fn Patch.vertex(self, k: Third) -> Int? {
  if @owns_corner[k] { @corners[k] } else { none }
}

// Replaces `pairs` with those that have a feature from each of two patches, and that are wanted.
pub inline fn list_pairs(
  patches: [Patch],
  a: Size,
  b: Size,
  edit pairs: List<Pair>,
  is_wanted: pure fn(Pair) -> Bool,
) {
  claim every pair: Pair {
    pairs.has(pair) == (is_between(pair, patches, a, b) and is_wanted(pair))
  }

  pairs.clear()
  add_vertices_against_face(patches, a, b, edit pairs, is_wanted)
  add_vertices_against_face(patches, b, a, edit pairs, is_wanted)
  spec faces = pairs
  for k in 0..3 {
    invariant every pair: Pair {
      pairs.has(pair)
        == (faces.has(pair)
          or (is_wanted(pair) and any j in 0..k {
            patches[a].edge(j) is some(edge) and patches[b].is_against(edge, pair)
          }))
    }

    edge = patches[a].edge(k) else continue
    add_edge_against_sides(edge, patches[b], edit pairs, is_wanted)
  }
}

inline fn add_vertices_against_face(
  patches: [Patch],
  owner: Size,
  face: Size,
  edit pairs: List<Pair>,
  is_wanted: pure fn(Pair) -> Bool,
) {
  claim every pair: Pair {
    pairs.has(pair)
      == ((old pairs).has(pair)
        or (pair is :vertex_face(_) and spans(pair, patches, owner, face) and is_wanted(pair)))
  }

  if not patches[face].has_face { return }
  for k in 0..3 {
    vertex = patches[owner].vertex(k) else continue
    pair = vertex_face(vertex, face, patches[face].corners) else continue
    if is_wanted(pair) { pairs.push(pair) }
  }
}

inline fn add_edge_against_sides(
  edge: Edge,
  patch: Patch,
  edit pairs: List<Pair>,
  is_wanted: pure fn(Pair) -> Bool,
) {
  claim every pair: Pair {
    pairs.has(pair) == ((old pairs).has(pair) or (patch.is_against(edge, pair) and is_wanted(pair)))
  }

  for k in 0..3 {
    invariant every pair: Pair {
      pairs.has(pair)
        == ((old pairs).has(pair)
          or (is_wanted(pair) and any j in 0..k {
            patch.edge(j) is some(side) and edge_edge(edge, side) == pair
          }))
    }

    side = patch.edge(k) else continue
    pair = edge_edge(edge, side) else continue
    if is_wanted(pair) { pairs.push(pair) }
  }
}

// The pair is this edge and one that the patch owns.
spec fn Patch.is_against(self, edge: Edge, pair: Pair) -> Bool {
  pair is :edge_edge(EdgeEdge { first, second })
    and (first == edge and @owns_edge(second) or second == edge and @owns_edge(first))
}

// The pair has a feature from each patch.
pub spec fn is_between(pair: Pair, patches: [Patch], a: Int, b: Int) -> Bool {
  spans(pair, patches, a, b) or spans(pair, patches, b, a)
}

// The pair's first feature is patch a's, and its second is patch b's.
pub spec fn spans(pair: Pair, patches: [Patch], a: Int, b: Int) -> Bool {
  0 <= a < patches.size and 0 <= b < patches.size and match pair {
    :vertex_face(VertexFace { vertex, face, corners }) => patches[a].owns(vertex)
      and face == b
      and patches[b].has_face
      and patches[b].corners == corners
    :edge_edge(EdgeEdge { first, second }) =>
      patches[a].owns_edge(first) and patches[b].owns_edge(second)
  }
}

// The patches have all of the mesh's faces, vertices and edges, and nothing else.
pub spec fn shares_out(patches: [Patch], triangles: [Triangle], vertex_count: Int) -> Bool {
  patches.size >= triangles.size
    and (every i, patch in patches { is_patch_of(patch, i, triangles, vertex_count) })
    and (every vertex in 0..vertex_count { has_owner(patches, vertex) })
    and (every edge: Edge {
      if has_edge(triangles, edge) { has_edge_owner(patches, edge) }
    })
}

pub spec fn is_patch_of(patch: Patch, i: Int, triangles: [Triangle], vertex_count: Int) -> Bool {
  (every k in 0..3 { 0 <= patch.corners[k] < vertex_count })
    and if 0 <= i < triangles.size {
      patch.has_face and patch.corners == triangles[i]
    } else {
      not patch.has_face and patch.owns_side == [false; 3]
    }
}

pub spec fn Patch.owns(self, vertex: Int) -> Bool {
  @vertex(0) == vertex or @vertex(1) == vertex or @vertex(2) == vertex
}

pub spec fn Patch.owns_edge(self, edge: Edge) -> Bool {
  @edge(0) == edge or @edge(1) == edge or @edge(2) == edge
}

pub spec fn has_owner(patches: [Patch], vertex: Int) -> Bool {
  any patch in patches { patch.owns(vertex) }
}

pub spec fn has_edge_owner(patches: [Patch], edge: Edge) -> Bool {
  any patch in patches { patch.owns_edge(edge) }
}
