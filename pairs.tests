fn edges(a: Int, b: Int, c: Int, d: Int) -> Pair? {
  edge_edge(try edge_between(a, b), try edge_between(c, d))
}

test "a vertex isn't paired with a face of its own" {
  expect vertex_face(each(4, 5, 6), 0, [4, 5, 6]) is none
  expect vertex_face(7, 0, [4, 5, 6])?.vertices() == [7, 4, 5, 6]
}

test "two edges are a pair only if they have four different ends" {
  (a, b, c, d) = (each(0..4), each(0..4), each(0..4), each(0..4))
  expect (edges(a, b, c, d) is not none) == (Set.of([a, b, c, d]).size == 4)
}

test "a pair of edges is the same however it's written" {
  expect edges(9, 2, 5, 1)?.vertices() == [1, 5, 2, 9]
  expect edges(9, 2, 5, 1) == edges(1, 5, 2, 9)
}

test "pairs are listed in order, and once each" {
  found = [
    edges(2, 3, 0, 4),
    vertex_face(10, 0, [0, 1, 2]),
    edges(0, 1, 2, 3),
    vertex_face(9, 1, [1, 2, 3]),
    edges(4, 0, 3, 2),
  ]

  expect in_order(found.filter_map(pair => pair)).map(pair => pair.text())
    == ["vertex 9 and face 1", "vertex 10 and face 0", "edges 0-1 and 2-3", "edges 0-4 and 2-3"]
}

fn edge_and_face(a: Int, b: Int, face: Int) -> EdgeFace? {
  edge_face(try edge_between(a, b), face, [4, 5, 6])
}

test "an edge isn't paired with a face that has either of its ends" {
  expect edge_and_face(each(4, 5, 6), each(0, 5, 9), 0) is none
  expect edge_and_face(9, 0, 0)?.vertices() == [0, 9, 4, 5, 6]
}

test "edges with faces are listed by lower vertex, higher vertex and face, and once each" {
  found = [(2, 3, 0), (1, 10, 0), (1, 9, 11), (1, 9, 2), (3, 2, 0)]
  ordered = in_edge_order(found.filter_map(((a, b, face)) => edge_and_face(a, b, face)))
  expect ordered.map(pair => pair.text()) == [
    "edge 1-9 and face 2",
    "edge 1-9 and face 11",
    "edge 1-10 and face 0",
    "edge 2-3 and face 0",
  ]
}
