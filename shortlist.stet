// Lists the pairs of features whose swept boxes overlap.

import ./box_tree { Walk }
import ./boxes { SweptBox, around_vertex }
import ./budget { Budget }
import ./hull { Point }
import ./pairs { Edge, Pair, edge_edge, vertex_face }
import ./patches { Patch }

type Spent {}

// The boxes of a mesh's vertices, and of its patches.
type Swept { patches: [Patch], vertex_boxes: [SweptBox], patch_boxes: [SweptBox] }

// Calls `visit` once with each pair that may come within the gap, and returns false if the budget
// ran out first. Each pair costs a unit. So do each two patches that overlap, since those around
// one vertex may be very many and yield no pairs.
pub fn each_pair(
  patches: [Patch],
  start: [Point],
  end: [Point],
  gap: F64,
  edit budget: Budget,
  visit: fn(Pair),
) -> Bool {
  proved require start.all(point => point.is_finite()) and end.all(point => point.is_finite())
  proved require gap.is_finite() and gap >= 0.0

  vertex_boxes =
    List.filled_by(start.size, vertex => around_vertex(start[vertex], end[vertex], gap))
  patch_boxes = patches.map(patch => {
    [a, b, c] = patch.corners
    vertex_boxes[a].join(vertex_boxes[b]).join(vertex_boxes[c])
  })

  prove every box in vertex_boxes { box.has_no_nan() }
  prove every box in patch_boxes { box.has_no_nan() }
  swept = Swept { patches, vertex_boxes, patch_boxes }
  var walk = Walk(patch_boxes)
  while walk.next() is some((a, b)) {
    if not budget.spend(1) { return false }
    swept.pairs_between(a, b, pair => {
      pay(edit budget)
      visit(pair)
    }) catch Spent {
      return false
    }
  }

  true
}

fn pay(edit budget: Budget) {
  if not budget.spend(1) { fail Spent {} }
}

fn Swept.pairs_between(self, a: Size, b: Size, visit: fn(Pair) fails Spent) {
  @vertices_against_face(a, b, visit)
  @vertices_against_face(b, a, visit)
  for i in 0..3 {
    first = @patches[a].edge(i) else continue
    box = @edge_box(first)
    if not box.may_overlap(@patch_boxes[b]) { continue }

    for j in 0..3 {
      second = @patches[b].edge(j) else continue
      pair = edge_edge(first, second) else continue
      if box.may_overlap(@edge_box(second)) { visit(pair) }
    }
  }
}

fn Swept.vertices_against_face(self, owner: Size, face: Size, visit: fn(Pair) fails Spent) {
  if not @patches[face].has_face { return }
  for k in 0..3 {
    vertex = @patches[owner].vertex(k) else continue
    pair = vertex_face(vertex, face, @patches[face].corners) else continue
    if @vertex_boxes[vertex].may_overlap(@patch_boxes[face]) { visit(pair) }
  }
}

fn Swept.edge_box(self, edge: Edge) -> SweptBox {
  @vertex_boxes[edge.low].join(@vertex_boxes[edge.high])
}
