// The pairs of features that can collide or cross. Only this module can make one, and it makes none
// whose features share a vertex, so no other code can test or report such a pair.

// The indexes of a triangle's three vertices.
pub type Triangle = [Int; 3]

// An edge, by the indexes of its two vertices.
pub type Edge { pub readonly low: Int, pub readonly high: Int }
  claim @low < @high

// `face` is the triangle's position in the mesh's list, and `corners` is the triangle itself.
pub type VertexFace {
  pub readonly vertex: Int,
  pub readonly face: Int,
  pub readonly corners: Triangle,
}
  claim @vertex != @corners[0] and @vertex != @corners[1] and @vertex != @corners[2]

// The edges are in order, so that there's only one way to write each pair.
pub type EdgeEdge { pub readonly first: Edge, pub readonly second: Edge }
  claim @first.low < @second.low
  claim @first.high != @second.low and @first.high != @second.high

pub type Pair = vertex_face(VertexFace) | edge_edge(EdgeEdge)

// An edge and a face, which may cross. A step never tests these, so they aren't a kind of `Pair`.
pub type EdgeFace {
  pub readonly edge: Edge,
  pub readonly face: Int,
  pub readonly corners: Triangle,
}
  claim not @corners.has(@edge.low) and not @corners.has(@edge.high)

pub Edge is Equal
pub VertexFace is Equal
pub EdgeEdge is Equal
pub EdgeFace is Equal

pub Pair is Shown {
  fn text(self) -> Text {
    match self {
      :vertex_face(pair) => "vertex {pair.vertex} and face {pair.face}"
      :edge_edge(EdgeEdge { first, second }) =>
        "edges {first.low}-{first.high} and {second.low}-{second.high}"
    }
  }
}

pub EdgeFace is Shown {
  fn text(self) -> Text { "edge {@edge.low}-{@edge.high} and face {@face}" }
}

// Returns none if both ends are the same vertex.
pub fn edge_between(a: Int, b: Int) -> Edge? {
  claim (result is none) == (a == b)
  claim if result is some(edge) { edge.low == min(a, b) and edge.high == max(a, b) }

  if a == b { none } else { Edge { low: min(a, b), high: max(a, b) } }
}

// Returns none if the vertex is one of the face's own.
pub fn vertex_face(vertex: Int, face: Int, corners: Triangle) -> Pair? {
  claim (result is none) == corners.has(vertex)

  if vertex == corners[0] or vertex == corners[1] or vertex == corners[2] { return none }
  Pair.vertex_face(VertexFace { vertex, face, corners })
}

// Returns none if the edges share a vertex.
pub fn edge_edge(a: Edge, b: Edge) -> Pair? {
  claim (result is none) == [a.low, a.high].any(vertex => [b.low, b.high].has(vertex))

  if a.low == b.low or a.low == b.high or a.high == b.low or a.high == b.high { return none }
  (first, second) = if a.low < b.low { (a, b) } else { (b, a) }
  Pair.edge_edge(EdgeEdge { first, second })
}

// Returns none if either end of the edge is one of the face's own vertices.
pub fn edge_face(edge: Edge, face: Int, corners: Triangle) -> EdgeFace? {
  claim (result is none) == (corners.has(edge.low) or corners.has(edge.high))

  if corners.has(edge.low) or corners.has(edge.high) { return none }
  EdgeFace { edge, face, corners }
}

// The vertex and then the face's corners, or the ends of the first edge and then of the second.
pub fn Pair.vertices(self) -> [Int; 4] {
  claim if self is :vertex_face(pair) { result[0] == pair.vertex and result[1..] == pair.corners }
  claim if self is :edge_edge(pair) {
    result == [pair.first.low, pair.first.high, pair.second.low, pair.second.high]
  }

  match self {
    :vertex_face(VertexFace { vertex, corners, .. }) => [vertex, corners[0], corners[1], corners[2]]
    :edge_edge(EdgeEdge { first, second }) => [first.low, first.high, second.low, second.high]
  }
}

// The edge's ends, and then the face's corners.
pub fn EdgeFace.vertices(self) -> [Int; 5] {
  [@edge.low, @edge.high, @corners[0], @corners[1], @corners[2]]
}

// Returns each pair once: vertex-face pairs by vertex and face, and then edge-edge pairs.
pub fn in_order(take pairs: List<Pair>) -> List<Pair> {
  claim has_no_repeats(result)
  claim every pair in old pairs { result.has(pair) }
  claim every pair in result { (old pairs).has(pair) }

  var ordered = pairs
  ordered.sort_with((a, b) => rank(a) < rank(b))
  ordered.dedup()
  ordered
}

// Whether a list that `in_order` returned has the pair.
pub fn is_among(ordered: [Pair], pair: Pair) -> Bool {
  ordered.get(ordered.partition_point(other => rank(other) < rank(pair))) == pair
}

pub fn rank(pair: Pair) -> (Int, Int, Int, Int, Int, Int) {
  match pair {
    :vertex_face(VertexFace { vertex, face, corners }) =>
      (0, vertex, face, corners[0], corners[1], corners[2])
    :edge_edge(EdgeEdge { first, second }) => (1, first.low, first.high, second.low, second.high, 0)
  }
}

// Returns each pair once, by the edge's lower vertex, then its higher one, and then the face.
pub fn in_edge_order(take pairs: List<EdgeFace>) -> List<EdgeFace> {
  claim every pair in old pairs { result.has(pair) }
  claim every pair in result { (old pairs).has(pair) }
  claim if every a in old pairs, b in old pairs { a.face != b.face or a.corners == b.corners } {
    is_in_edge_order(result)
  }

  var ordered = pairs
  ordered.sort_with((a, b) => a.rank() < b.rank())
  ordered.dedup()
  ordered
}

fn EdgeFace.rank(self) -> (Int, Int, Int) { (@edge.low, @edge.high, @face) }

// Both features are this mesh's, and a face's corners are those of the triangle that it names.
pub spec fn Pair.is_in(self, triangles: [Triangle], vertex_count: Int) -> Bool {
  @is_within(vertex_count) and match self {
    :vertex_face(VertexFace { face, corners, .. }) =>
      0 <= face < triangles.size and triangles[face] == corners
    :edge_edge(EdgeEdge { first, second }) =>
      has_edge(triangles, first) and has_edge(triangles, second)
  }
}

pub spec fn Pair.is_within(self, vertex_count: Int) -> Bool {
  [a, b, c, d] = @vertices()
  0 <= a < vertex_count
    and 0 <= b < vertex_count
    and 0 <= c < vertex_count
    and 0 <= d < vertex_count
}

pub spec fn EdgeFace.is_in(self, triangles: [Triangle]) -> Bool {
  has_edge(triangles, @edge) and 0 <= @face < triangles.size and triangles[@face] == @corners
}

// Any two different corners of a triangle are the ends of one of its sides.
pub spec fn has_edge(triangles: [Triangle], edge: Edge) -> Bool {
  any corners in triangles { corners.has(edge.low) and corners.has(edge.high) }
}

pub spec fn has_no_repeats(pairs: [Pair]) -> Bool {
  every i in 0..pairs.size {
    every j in 0..i { pairs[i] != pairs[j] }
  }
}

// They're in order of edge and then face, and no edge is there twice with one face.
pub spec fn is_in_edge_order(pairs: [EdgeFace]) -> Bool {
  every i in 1..pairs.size {
    (a, b) = (pairs[i - 1], pairs[i])
    (a.edge.low, a.edge.high, a.face) < (b.edge.low, b.edge.high, b.face)
  }
}
