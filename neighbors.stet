// Finds near neighbors, which are two features with an edge of the mesh from one to the other,
// and says which gap each pair has to keep.

import ./pairs { Edge, Pair, Triangle, edge_between, has_edge }
import ./parting { split }

// Each edge of a mesh, by its lower vertex and then its higher one. Looking one up takes no longer
// for a vertex that has thousands.
pub type Edges = Set<(Int, Int)>

// With `excusing`, the near neighbors that those edges make keep only a hundredth of the gap.
pub data Gaps { whole: F64, excusing: read Edges? = none }

// With no gap at all, a pair that's excused could be stopped so near touching that it couldn't
// part.
pub fn Gaps.of(self, pair: Pair) -> F64 {
  if @excusing is some(edges) and are_near(pair, edges) { @whole / 100.0 } else { @whole }
}

fn are_near(pair: Pair, edges: Edges) -> Bool {
  claim every triangles: List<Triangle> {
    if are_edges_of(edges, triangles) { result == are_near_in(pair, triangles) }
  }

  [a, b, c, d] = pair.vertices()
  match pair {
    :vertex_face(_) => joins(edges, a, b) or joins(edges, a, c) or joins(edges, a, d)
    :edge_edge(_) =>
      joins(edges, a, c) or joins(edges, a, d) or joins(edges, b, c) or joins(edges, b, d)
  }
}

fn joins(edges: Edges, a: Int, b: Int) -> Bool {
  claim every triangles: List<Triangle> {
    if a != b and are_edges_of(edges, triangles) { result == has_side(triangles, a, b) }
  }

  edge_between(a, b) is some(edge) and edges.has((edge.low, edge.high))
}

pub spec fn are_edges_of(edges: Edges, triangles: [Triangle]) -> Bool {
  every edge: Edge {
    edges.has((edge.low, edge.high)) == has_edge(triangles, edge)
  }
}

// A side of some triangle goes from a vertex of one feature to a vertex of the other.
pub spec fn are_near_in(pair: Pair, triangles: [Triangle]) -> Bool {
  opaque
  vertices = pair.vertices()
  any i in 0..split(pair), j in split(pair)..4 { has_side(triangles, vertices[i], vertices[j]) }
}

spec fn has_side(triangles: [Triangle], a: Int, b: Int) -> Bool {
  opaque
  any corners in triangles { corners.has(a) and corners.has(b) }
}
