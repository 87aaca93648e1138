// Why the boxes drop no edge and face that have a point in common.

part of crossings

// The walk comes to the two patches of each pair whose own boxes overlap.
proof fn owners_overlap(swept: Swept, pair: EdgeFace, owner: Int) {
  require yields(swept, pair, owner, pair.face)
  claim owner != pair.face and swept.patch_boxes[owner].may_overlap(swept.patch_boxes[pair.face])

  // The edge's box is inside its patch's, and a box around one that overlaps the face's does so
  // too.
  face_box = swept.patch_boxes[pair.face]
  encloses_side(swept, owner, pair.edge)
  encloses_corners(swept, pair.face)
  outer_boxes_overlap(swept.edge_box(pair.edge), face_box, swept.patch_boxes[owner], face_box)
}

proof fn left_out_is_disjoint(swept: Swept, pair: EdgeFace, owner: Int, positions: [Point]) {
  require swept.vertex_boxes.size == positions.size, positions.all(point => point.is_finite())
  require every vertex, box in swept.vertex_boxes {
    identical(box, around_vertex(positions[vertex], positions[vertex], 0.0))
  }

  require 0 <= owner < swept.patches.size, swept.patches[owner].owns_edge(pair.edge)
  require 0 <= pair.face < swept.patches.size, pair.corners == swept.patches[pair.face].corners
  require not yields(swept, pair, owner, pair.face)
  claim is_disjoint(pair, positions)

  encloses_corners(swept, pair.face)
  [a, b, c, d, e] = pair.vertices()
  boxes_part_along(
    [positions[a], positions[b], positions[c], positions[d], positions[e]],
    swept.edge_box(pair.edge),
    swept.patch_boxes[pair.face],
  )
}

proof fn boxes_part_along(points: [Point; 5], edge_box: SweptBox, face_box: SweptBox) {
  require not edge_box.may_overlap(face_box)
  require every k in 0..5 {
    points[k].is_finite()
      and (if k < 2 { edge_box } else { face_box }).encloses(
        around_vertex(points[k], points[k], 0.0)
      )
  }

  claim any axis in 0..3 { is_parted_along(points, axis) }

  prove every k in 0..5 {
    holds(if k < 2 { edge_box } else { face_box }, points[k])
  } by {
    box_holds_its_vertex(points[k])
  }
}

spec fn holds(box: SweptBox, point: Point) -> Bool {
  every axis in 0..3 { box.low[axis] <= point.component(axis) <= box.high[axis] }
}

proof fn box_holds_its_vertex(point: Point) {
  require point.is_finite()
  claim holds(around_vertex(point, point, 0.0), point)
}
