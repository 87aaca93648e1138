// The distance between two features at one instant.
//
// Subtract each point of one feature from each point of the other, and you get a flat convex shape,
// here called their hull: a triangle for a vertex and a face, and a parallelogram for two edges.
// The features are as far apart as the hull is from the origin.
//
// The hull's least height along any unit direction is a lower bound on that distance, and along the
// best direction it's the distance itself. So a poor choice of direction, as rounding might make
// for a sliver, can only make features seem closer than they are.

import vectors { Vec3 }

pub type Point = Vec3<F64>

// The corners in order around the shape. A triangle repeats its last one.
pub type Hull = [Point; 4]

// No point of the hull is lower along `direction` than `distance`. The direction is a unit vector,
// or zero if the features touch.
pub data Separation { direction: Point, distance: F64 }

// Squaring a vector that's shorter than this would lose digits. Coordinates are scaled to at most 1
// before they get here, so such a vector is only rounding noise.
const least_length_squared = 1e-200

// The point of the hull that's nearest the origin is in its face or on one of its sides. This tries
// the direction to each and keeps the best, since deciding which region the origin is in isn't
// reliable when the features almost touch.
pub fn separation(hull: Hull) -> Separation {
  var best = Separation { direction: Vec3.zero(), distance: 0.0 }
  best.consider(hull, toward_plane(hull))
  for side in 0..4 {
    best.consider(hull, toward_segment(hull[side], hull[(side + 1) % 4]))
  }

  best
}

// A lower bound on the hull's distance from the origin, if `direction` is no longer than 1.
pub fn height(hull: Hull, direction: Point) -> F64 {
  lower(
    lower(hull[0].dot(direction), hull[1].dot(direction)),
    lower(hull[2].dot(direction), hull[3].dot(direction)),
  )
}

// Unlike `min`, this spends no time on NaNs, which can't get here.
pub fn lower(a: F64, b: F64) -> F64 {
  if a < b { a } else { b }
}

inline fn Separation.consider(edit self, hull: Hull, toward: Point) {
  length_squared = toward.length_squared()
  if length_squared < least_length_squared { return }

  direction = toward * (1.0 / length_squared.sqrt())
  distance = height(hull, direction)
  if distance > @distance { self = Separation { direction, distance } }
}

fn toward_plane(hull: Hull) -> Point {
  side = hull[1] - hull[0]
  other = hull[3] - hull[0]

  // The cross product of nearly parallel sides is mostly rounding error, and needn't be at right
  // angles to either. So first take from one side the part of it that runs along the other.
  normal = side.cross(other * side.length_squared() - side * side.dot(other))
  if normal.dot(hull[0]) < 0.0 { -normal } else { normal }
}

fn toward_segment(a: Point, b: Point) -> Point {
  side = b - a
  if a.dot(side) >= 0.0 { return a }
  if b.dot(side) <= 0.0 { return b }

  // The nearest point itself, a + side * t, would have a noisy direction when it's near the origin.
  // This stays at right angles to the side however near it is.
  nearer_end = if a.length_squared() < b.length_squared() { a } else { b }
  side.cross(nearer_end.cross(side))
}
