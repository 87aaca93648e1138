// Whether an edge and a face have a point in common.
//
// Subtract each point of the face from each point of the edge, and you get a prism, which holds the
// origin just when they do. They're only called apart if a plane has all of the prism above it, so
// a poor choice of plane, as rounding might make for a sliver, can't hide a crossing.

import ./hull { Hull, Point, is_at_most_unit, plane_direction, toward_segment, unit }

// Covers the rounding in a corner's height, as a share of its own two vertices' largest coordinate.
// It's a third of a step's margin, and one far vertex doesn't widen it for the others, so features
// that a step has stopped short of each other aren't then listed as crossing.
const allowance = 1e-14

// The edge's first end less each of the face's corners, and then its second end less each. A corner
// has to be above its floor. All are scaled as a `Motion` is.
type Prism { corners: [Point; 6], floors: [F64; 6] }

// The points are the edge's ends and then the face's corners, and have to be finite.
pub fn may_cross(points: [Point; 5]) -> Bool {
  prism = Prism(points)
  [a, b, c, d, e, f] = prism.corners

  // The point of the prism that's nearest the origin is in one of its five faces, or on one of its
  // nine edges. This tries the direction to each, and not just the best for each face as
  // `separation` would, since rounding may tilt that one into the next face.
  not (prism.is_above(plane_direction(Hull(a, b, c, c)))
    or prism.is_above_toward(a, d)
    or prism.is_above_toward(b, e)
    or prism.is_above_toward(c, f)
    or prism.is_above_toward(a, b)
    or prism.is_above_toward(b, c)
    or prism.is_above_toward(c, a)
    or prism.is_above_toward(d, e)
    or prism.is_above_toward(e, f)
    or prism.is_above_toward(f, d)
    or prism.is_above(plane_direction(Hull(d, e, f, f)))
    or prism.is_above(plane_direction(Hull(a, b, e, d)))
    or prism.is_above(plane_direction(Hull(b, c, f, e)))
    or prism.is_above(plane_direction(Hull(c, a, d, f))))
}

fn Prism.new(points: [Point; 5]) -> Prism {
  var largest = F64.smallest_normal()
  for point in points { largest = max(largest, point.max_abs_component()) }

  var prism = Prism { corners: [points[0]; 6], floors: [0.0; 6] }
  for k in 0..6 {
    (end, corner) = (points[k / 3] * (1.0 / largest), points[2 + k % 3] * (1.0 / largest))
    size = max(end.max_abs_component(), corner.max_abs_component())
    prism.corners[k] = end - corner
    prism.floors[k] = allowance * size + F64.smallest_normal()
  }

  prism
}

fn Prism.is_above_toward(self, from: Point, to: Point) -> Bool {
  @is_above(unit(toward_segment(from, to)))
}

fn Prism.is_above(self, direction: Point) -> Bool {
  var is_above = is_at_most_unit(direction)
  for k in 0..6 { is_above &= @corners[k].dot(direction) > @floors[k] }
  is_above
}
