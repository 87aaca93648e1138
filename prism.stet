// Whether an edge and a face have a point in common.
//
// Subtract each point of the face from each point of the edge, and you get a prism, which holds the
// origin just when they do. They're only called apart if a plane has all of the prism above it, so
// a poor choice of plane, as rounding might make for a sliver, can't hide a crossing.

import ./hull { Hull, Point, is_at_most_unit, plane_direction, toward_segment, unit }
import ./parting { is_over, is_parted_facing, largest_of }

// Covers the rounding in a corner's height, as a share of its own two vertices' largest coordinate.
// It's a third of a step's margin, and one far vertex doesn't widen it for the others, so features
// that a step has stopped short of each other aren't then listed as crossing.
const allowance = 1e-14

// The edge's first end less each of the face's corners, and then its second end less each. A corner
// has to be above its floor. All are scaled as a `Motion` is.
type Prism { corners: [Point; 6], floors: [F64; 6], points: ProofOnly<[Point; 5]> }
  claim every k in 0..6 { is_corner_of(@points, k, @corners[k], @floors[k]) }

// The points are the edge's ends and then the face's corners, and have to be finite.
pub fn may_cross(points: [Point; 5]) -> Bool {
  claim result or any direction: Point { is_parted_facing(points, direction) }

  prism = Prism(points)
  [a, b, c, d, e, f] = prism.corners

  // The point of the prism that's nearest the origin is in one of its five faces, or on one of its
  // nine edges. This tries the direction to each, and not just the best for each face as
  // `separation` would, since rounding may tilt that one into the next face.
  not (prism.is_above(plane_direction(Hull(a, b, c, c)))
    or prism.is_above_toward(a, d)
    or prism.is_above_toward(b, e)
    or prism.is_above_toward(c, f)
    or prism.is_above_toward(a, b)
    or prism.is_above_toward(b, c)
    or prism.is_above_toward(c, a)
    or prism.is_above_toward(d, e)
    or prism.is_above_toward(e, f)
    or prism.is_above_toward(f, d)
    or prism.is_above(plane_direction(Hull(d, e, f, f)))
    or prism.is_above(plane_direction(Hull(a, b, e, d)))
    or prism.is_above(plane_direction(Hull(b, c, f, e)))
    or prism.is_above(plane_direction(Hull(c, a, d, f))))
}

fn Prism.new(points: [Point; 5]) -> Prism {
  claim identical(result.points, points)

  var largest = F64.smallest_normal()
  for k in 0..5 { largest = max(largest, points[k].max_abs_component()) }
  prove identical(largest, largest_of(points))

  var corners = [points[0]; 6], floors = [0.0; 6]
  for k in 0..6 {
    invariant every i in 0..k { is_corner_of(points, i, corners[i], floors[i]) }

    (end, corner) = (points[k / 3] * (1.0 / largest), points[2 + k % 3] * (1.0 / largest))
    size = max(end.max_abs_component(), corner.max_abs_component())
    corners[k] = end - corner
    floors[k] = allowance * size + F64.smallest_normal()
  }

  Prism { corners, floors, points: proof_only(points) }
}

fn Prism.is_above_toward(self, from: Point, to: Point) -> Bool {
  @is_above(unit(toward_segment(from, to)))
}

fn Prism.is_above(self, direction: Point) -> Bool {
  claim if result { is_parted_facing(@points, direction) }

  var is_above = is_at_most_unit(direction)
  for k in 0..6 { is_above &= @corners[k].dot(direction) > @floors[k] }
  prove every i in 0..2, j in 2..5 {
    if is_above {
      is_over(@points[i], @points[j], 1.0 / largest_of(@points), direction)
    }
  } by {
    k = 3 * i + j - 2
    corner_is_over(@points, i, j, @corners[k], @floors[k], direction)
  }

  is_above
}

spec fn is_corner_of(points: [Point; 5], k: Int, corner: Point, floor: F64) -> Bool {
  if not 0 <= k < 6 { return false }
  scale = 1.0 / largest_of(points)
  (above, below) = (points[k / 3] * scale, points[2 + k % 3] * scale)
  size = max(above.max_abs_component(), below.max_abs_component())
  identical(corner, above - below) and identical(floor, allowance * size + F64.smallest_normal())
}

proof fn corner_is_over(
  points: [Point; 5],
  i: Int,
  j: Int,
  corner: Point,
  floor: F64,
  direction: Point,
) {
  require 0 <= i < 2, 2 <= j < 5, is_corner_of(points, 3 * i + j - 2, corner, floor)
  require corner.dot(direction) > floor
  claim is_over(points[i], points[j], 1.0 / largest_of(points), direction)

  cases i, j
}
