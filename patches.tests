// With so few vertices, triangles often share edges, repeat a corner or repeat each other.
type Vertex = Int where 0 <= it < 6

test "every vertex, edge and face has exactly one owner" (drawn: List<(Vertex, Vertex, Vertex)>) {
  triangles: List<Triangle> = drawn.map(((a, b, c)) => [a, b, c])
  (patches, _) = patches_and_edges(triangles, 6)
  var vertices = List<Int>(), edges = List<(Int, Int)>()
  for patch in patches {
    for k in 0..3 {
      if patch.vertex(k) is some(vertex) { vertices.push(vertex) }
      if patch.edge(k) is some(edge) { edges.push((edge.low, edge.high)) }
    }
  }

  var expected_edges = List<(Int, Int)>()
  for a in 0..6 {
    for b in a + 1..6 {
      if triangles.any(corners => corners.has(a) and corners.has(b)) { expected_edges.push((a, b)) }
    }
  }

  expect vertices.sorted() == [0, 1, 2, 3, 4, 5]
  expect edges.sorted() == expected_edges
  expect patches[..triangles.size].map(patch => patch.corners) == triangles
  for index, patch in patches { expect patch.has_face == (index < triangles.size) }
}
