// A slow listing of a scene's pairs, for the tests to judge by. It isn't in scene.stet, since only
// a .tests file may import the private module that makes pairs.

import ../pairs { Edge, Pair, edge_between, edge_edge, vertex_face }
import ./scene { Scene }

// Every vertex with every face and every edge with every other, unless they share a vertex.
pub fn all_pairs_of(scene: Scene) -> List<Pair> {
  var found = List<Pair>(), edges = List<Edge>()
  for vertex in 0..scene.start.size {
    for face, corners in scene.triangles {
      if vertex_face(vertex, face, corners) is some(pair) { found.push(pair) }
    }

    for other in 0..vertex {
      if scene.triangles.any(corners => corners.has(vertex) and corners.has(other)) {
        edges.push(edge_between(vertex, other) else panic("they differ"))
      }
    }
  }

  for i, edge in edges {
    for earlier in edges[..i] {
      if edge_edge(edge, earlier) is some(pair) { found.push(pair) }
    }
  }

  found
}
