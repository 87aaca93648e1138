// Why the boxes drop no edge and face that have a point in common.

part of crossings

// An edge's box is inside its patch's, so it's apart from the face's if that is.
proof fn own_boxes_are_apart(swept: Swept, pair: EdgeFace, owner: Int, given: [Fitting]) {
  require identical(given, [Fitting { boxes: swept.patch_boxes, since: 0 }])
  require 0 <= owner < swept.patches.size, swept.patches[owner].owns_edge(pair.edge)
  require 0 <= pair.face < swept.patches.size, pair.corners == swept.patches[pair.face].corners
  require not yields(swept, pair, owner, pair.face)
    or are_apart_in(given, owner, pair.face, ticks_per_step)
    or are_apart_in(given, pair.face, owner, ticks_per_step)
  claim swept.edge_box(pair.edge).is_apart_at(swept.patch_boxes[pair.face], 0, 0)

  encloses_side(swept, owner, pair.edge)
  (edge_box, patch_box, face_box) =
    (swept.edge_box(pair.edge), swept.patch_boxes[owner], swept.patch_boxes[pair.face])
  if not yields(swept, pair, owner, pair.face) {
    unless_overlapping(edge_box, face_box, 0)
  } else if given[0].parts(owner, pair.face, 0) {
    inner_boxes_are_apart(edge_box, face_box, patch_box, face_box, 0, 0)
  } else {
    prove given[0].parts(pair.face, owner, 0)
  }
}

proof fn left_out_is_disjoint(swept: Swept, pair: EdgeFace, owner: Int, positions: [Point]) {
  require swept.vertex_boxes.size == positions.size, positions.all(point => point.is_finite())
  require every vertex, box in swept.vertex_boxes {
    identical(box, around_vertex(positions[vertex], positions[vertex], 0.0))
  }

  require 0 <= owner < swept.patches.size, swept.patches[owner].owns_edge(pair.edge)
  require 0 <= pair.face < swept.patches.size, pair.corners == swept.patches[pair.face].corners
  require swept.edge_box(pair.edge).is_apart_at(swept.patch_boxes[pair.face], 0, 0)
  claim is_disjoint(pair, positions)

  encloses_corners(swept, pair.face)
  [a, b, c, d, e] = pair.vertices()
  boxes_part_along(
    [positions[a], positions[b], positions[c], positions[d], positions[e]],
    swept.edge_box(pair.edge),
    swept.patch_boxes[pair.face],
  )
}

proof fn boxes_part_along(points: [Point; 5], edge_box: SweptBox, face_box: SweptBox) {
  require edge_box.is_apart_at(face_box, 0, 0)
  require every k in 0..5 {
    points[k].is_finite()
      and (if k < 2 { edge_box } else { face_box }).encloses(
        around_vertex(points[k], points[k], 0.0)
      )
  }

  claim any axis in 0..3 { is_parted_along(points, axis) }

  prove any axis in 0..3 {
    edge_box.high[axis] < face_box.low[axis] or face_box.high[axis] < edge_box.low[axis]
  }

  prove every k in 0..5 {
    holds(if k < 2 { edge_box } else { face_box }, points[k])
  } by {
    box_holds_its_vertex(points[k])
  }
}

spec fn holds(box: SweptBox, point: Point) -> Bool {
  every axis in 0..3 { box.low[axis] <= point.component(axis) <= box.high[axis] }
}

proof fn box_holds_its_vertex(point: Point) {
  require point.is_finite()
  claim holds(around_vertex(point, point, 0.0), point)
}
