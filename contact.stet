// Measures how a pair touches: the nearest point on each feature, and the direction between them.

import ./hull { Point, separation, unit }
import ./motion { hull_of, points_of }
import ./pairs { Pair }

pub data Contact {
  pair: Pair,
  // When the pair's vertices had all stopped, as a share of the step.
  time: F64,
  // The nearest point on the vertex and then on the face, or on the first edge and then the second.
  points: [Point; 2],
  distance: F64,
  // One for each of `pair.vertices()`. A feature's weights are from 0 to 1, add up to 1, and blend
  // its vertices into its point.
  weights: [F64; 4],
  // A unit vector from the second point toward the first. A pair that began touching has none.
  normal: Point?,
}

// A place in a hull, by how far it is from corner 0 toward corner 1, and toward corner 3.
type Place { along: F64, across: F64 }

// The positions have to be finite.
pub fn Contact.new(pair: Pair, time: F64, positions: [Point], began_touching: Bool) -> Contact {
  claim result.pair == pair and identical(result.time, time)

  corners = points_of(pair, positions)

  // As in a `Motion`, scaling keeps squares from overflowing or vanishing.
  var largest = F64.smallest_normal()
  for corner in corners { largest = max(largest, corner.max_abs_component()) }
  hull = hull_of(pair, corners, 1.0 / largest)

  is_vertex_face = pair is :vertex_face(_)
  Place { along, across } =
    nearest_place(hull.corner(0), hull.corner(1), hull.corner(3), is_vertex_face)
  (weights, split) = if is_vertex_face {
    ([1.0, 1.0 - along - across, along, across], 1)
  } else {
    ([1.0 - across, across, 1.0 - along, along], 2)
  }

  points = [blend(corners[..split], weights[..split]), blend(corners[split..], weights[split..])]
  offset = points[0] - points[1]

  // The offset's own direction is mostly rounding error when it's short, and a caller who slid
  // along that would close in.
  parted = separation(hull)
  Contact {
    pair,
    time,
    points,
    distance: offset.x.hypot(offset.y).hypot(offset.z),
    weights,
    normal: if began_touching or parted.distance == 0.0 { none } else { parted.direction },
  }
}

// Finds the point that's nearest the origin, in a triangle or else a parallelogram. As `separation`
// does, it tries each side and the inside, and keeps the best.
fn nearest_place(first: Point, second: Point, last: Point, is_triangle: Bool) -> Place {
  (side, other) = (second - first, last - first)
  var places: List<Place> = [
    Place { along: nearest_share(first, side), across: 0.0 },
    Place { along: 0.0, across: nearest_share(first, other) },
  ]

  if is_triangle {
    along = nearest_share(last, second - last)
    places.push(Place { along, across: 1.0 - along })
  } else {
    places.push(Place { along: nearest_share(last, side), across: 1.0 })
    places.push(Place { along: 1.0, across: nearest_share(second, other) })
  }

  // Taking out what runs along the first side keeps this accurate for a sliver.
  across = nearest_share(at_right_angles(first, side), at_right_angles(other, side))
  along = nearest_share(first + other * across, side)
  if not is_triangle or across <= 1.0 - along { places.push(Place { along, across }) }

  places.min_by(place => (first + side * place.along + other * place.across).length_squared())
    else panic("it has sides")
}

// How far along a segment its nearest point to the origin is.
fn nearest_share(from: Point, side: Point) -> F64 {
  (ahead, whole) = (-from.dot(side), side.length_squared())
  if ahead >= whole { 1.0 } else if ahead > 0.0 { ahead / whole } else { 0.0 }
}

fn at_right_angles(vector: Point, side: Point) -> Point {
  direction = unit(side)
  vector - direction * vector.dot(direction)
}

// Rounding could carry the sum just past the corners, or to infinity, so it's kept among them.
fn blend(corners: [Point], weights: [F64]) -> Point {
  var sum = corners[0] * weights[0], low = corners[0], high = corners[0]
  for k in 1..corners.size {
    (sum, low, high) = (sum + corners[k] * weights[k], low.min(corners[k]), high.max(corners[k]))
  }

  sum.max(low).min(high)
}
