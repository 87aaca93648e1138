// Lists the pairs of features whose swept boxes overlap, and that one bound can't clear.

import ./box_tree { Walk }
import ./boxes { SweptBox, around_vertex }
import ./budget { Budget }
import ./hull { Point }
import ./motion { Motion }
import ./pairs { Edge, Pair, edge_edge, vertex_face }
import ./patches { Patch }

// A pair that one bound couldn't clear for the whole step.
pub data Suspect { pair: Pair, floor: F64 }

// It's complete unless the budget ran out.
pub data Shortlist { suspects: List<Suspect>, too_close: List<Pair>, is_complete: Bool }

// The boxes of a mesh's vertices, and of its patches.
type Swept { patches: [Patch], vertex_boxes: List<SweptBox>, patch_boxes: List<SweptBox> }

// Measures each pair that may come within the gap, once. Each pair costs a unit. So do each two
// patches that overlap, since those around one vertex may be very many and yield no pairs.
pub fn Shortlist.new(
  patches: [Patch],
  start: [Point],
  end: [Point],
  gap: F64,
  edit budget: Budget,
) -> Shortlist {
  proved require start.all(point => point.is_finite()) and end.all(point => point.is_finite())
  proved require gap.is_finite() and gap >= 0.0

  swept = Swept(patches, start, end, gap)
  var listed = Shortlist { suspects: [], too_close: [], is_complete: false }
  var walk = Walk(swept.patch_boxes), pairs = List<Pair>()
  while walk.next() is some((a, b)) {
    if not budget.spend(1) { return listed }

    swept.pairs_between(a, b, edit pairs)
    for pair in pairs {
      if not budget.spend(1) { return listed }
      listed.measure(pair, start, end, gap)
    }
  }

  listed.is_complete = true
  listed
}

fn Shortlist.measure(edit self, pair: Pair, start: [Point], end: [Point], gap: F64) {
  clearance = Motion(pair, start, end).clearance(gap)
  if clearance.is_too_close { @too_close.push(pair) }
  if not clearance.is_plainly_clear { @suspects.push(Suspect { pair, floor: clearance.floor }) }
}

fn Swept.new(patches: [Patch], start: [Point], end: [Point], gap: F64) -> Swept {
  proved require start.all(point => point.is_finite()) and end.all(point => point.is_finite())
  proved require gap.is_finite() and gap >= 0.0
  claim every box in result.patch_boxes { box.has_no_nan() }

  vertex_boxes =
    List.filled_by(start.size, vertex => around_vertex(start[vertex], end[vertex], gap))
  patch_boxes = patches.map(patch => {
    [a, b, c] = patch.corners
    vertex_boxes[a].join(vertex_boxes[b]).join(vertex_boxes[c])
  })

  Swept { patches, vertex_boxes, patch_boxes }
}

// Replaces `pairs` with those that have a feature from each patch, and whose boxes overlap.
fn Swept.pairs_between(self, a: Size, b: Size, edit pairs: List<Pair>) {
  pairs.clear()
  @add_vertices_against_face(a, b, edit pairs)
  @add_vertices_against_face(b, a, edit pairs)
  for k in 0..3 {
    if @patches[a].edge(k) is some(edge) { @add_edge_against_sides(edge, b, edit pairs) }
  }
}

fn Swept.add_vertices_against_face(self, owner: Size, face: Size, edit pairs: List<Pair>) {
  if not @patches[face].has_face { return }
  for k in 0..3 {
    vertex = @patches[owner].vertex(k) else continue
    pair = vertex_face(vertex, face, @patches[face].corners) else continue
    if @vertex_boxes[vertex].may_overlap(@patch_boxes[face]) { pairs.push(pair) }
  }
}

fn Swept.add_edge_against_sides(self, edge: Edge, owner: Size, edit pairs: List<Pair>) {
  box = @edge_box(edge)
  if not box.may_overlap(@patch_boxes[owner]) { return }
  for k in 0..3 {
    side = @patches[owner].edge(k) else continue
    pair = edge_edge(edge, side) else continue
    if box.may_overlap(@edge_box(side)) { pairs.push(pair) }
  }
}

fn Swept.edge_box(self, edge: Edge) -> SweptBox {
  @vertex_boxes[edge.low].join(@vertex_boxes[edge.high])
}
