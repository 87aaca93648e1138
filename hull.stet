// The distance between two features at one instant.
//
// Subtract each point of one feature from each point of the other, and you get a flat convex shape,
// here called their hull: a triangle for a vertex and a face, and a parallelogram for two edges.
// The features are as far apart as the hull is from the origin.
//
// The hull's least height along any unit direction is a lower bound on that distance, and along the
// best direction it's the distance itself. So a poor choice of direction, as rounding might make
// for a sliver, can only make features seem closer than they are.

import vectors { Vec3, vec3 }

pub type Point = Vec3<F64>

// The corners in order around the shape, of which a triangle repeats its last. They're stored by
// axis, so that one vector instruction works on all four.
pub data Hull { x: [F64; 4], y: [F64; 4], z: [F64; 4] }

pub Hull is vector

// No point of the hull is lower along `direction` than `distance`. The direction is a unit vector,
// or zero if the features touch.
pub data Separation { direction: Point, distance: F64 }

// Squaring a vector that's shorter than this would lose digits. Coordinates are scaled to at most 1
// before they get here, so such a vector is only rounding noise.
const least_length_squared = 1e-200

pub inline fn Hull.new(a: Point, b: Point, c: Point, d: Point) -> Hull {
  Hull { x: [a.x, b.x, c.x, d.x], y: [a.y, b.y, c.y, d.y], z: [a.z, b.z, c.z, d.z] }
}

pub inline fn Hull.corner(self, k: Int) -> Point { vec3(@x[k], @y[k], @z[k]) }

// The point of the hull that's nearest the origin is in its face or on one of its sides. This tries
// the direction to each and keeps the best, since deciding which region the origin is in isn't
// reliable when the features almost touch.
pub simd fn separation(hull: Hull) -> Separation {
  claim is_at_most_unit(result.direction)
  claim result.distance == 0.0
    or (result.distance > 0.0 and result.distance == height(hull, result.direction))

  next = Hull(hull.corner(1), hull.corner(2), hull.corner(3), hull.corner(0))
  var x = [0.0; 4], y = [0.0; 4], z = [0.0; 4], distances = [0.0; 4]
  for side in 0..4 {
    direction = unit(toward_segment(hull.corner(side), next.corner(side)))
    (x[side], y[side], z[side]) = (direction.x, direction.y, direction.z)
    distances[side] = height(hull, direction)
  }

  var best = Separation { direction: Vec3.zero(), distance: 0.0 }
  normal = plane_direction(hull)
  best.consider(normal, height(hull, normal))
  for side in 0..4 {
    best.consider(vec3(x[side], y[side], z[side]), distances[side])
  }

  // This always passes, but `unit` works with numbers that are too small for the prover to follow.
  // A distance of 0 is a true lower bound, whatever went wrong.
  if is_at_most_unit(best.direction) {
    best
  } else {
    Separation { direction: Vec3.zero(), distance: 0.0 }
  }
}

// Rounding in `unit` and here adds at most 12 parts in 2^53 to the square of a length.
pub inline fn is_at_most_unit(direction: Point) -> Bool {
  direction.length_squared() <= 1.0 + 1.5e-15
}

// A lower bound on the hull's distance from the origin, if `direction` is no longer than 1.
pub inline fn height(hull: Hull, direction: Point) -> F64 {
  lower(
    lower(hull.corner(0).dot(direction), hull.corner(1).dot(direction)),
    lower(hull.corner(2).dot(direction), hull.corner(3).dot(direction)),
  )
}

// Unlike `min`, this spends no time on NaNs, which can't get here.
pub inline fn lower(a: F64, b: F64) -> F64 {
  if a < b { a } else { b }
}

inline fn Separation.consider(edit self, direction: Point, distance: F64) {
  if distance > @distance { self = Separation { direction, distance } }
}

// Returns zero for a vector that's too short to have a direction.
pub inline fn unit(toward: Point) -> Point {
  length_squared = toward.length_squared()
  toward * (if length_squared < least_length_squared { 0.0 } else { 1.0 / length_squared.sqrt() })
}

pub inline fn plane_direction(hull: Hull) -> Point {
  side = hull.corner(1) - hull.corner(0)
  other = hull.corner(3) - hull.corner(0)

  // The cross product of nearly parallel sides is mostly rounding error, and needn't be at right
  // angles to either. So first take from one side the part of it that runs along the other.
  normal = side.cross(other * side.length_squared() - side * side.dot(other))
  unit(if normal.dot(hull.corner(0)) < 0.0 { -normal } else { normal })
}

pub inline fn toward_segment(a: Point, b: Point) -> Point {
  side = b - a
  nearer_end = if a.length_squared() < b.length_squared() { a } else { b }
  is_beside = (a.dot(side) < 0.0) & (b.dot(side) > 0.0)

  // The nearest point itself, a + side * t, would have a noisy direction when it's near the origin.
  // This stays at right angles to the side however near it is.
  across = side.cross(nearer_end.cross(side))
  if is_beside { across } else { nearer_end }
}
