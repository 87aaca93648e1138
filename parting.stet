// What it means for a pair to be safe, in the caller's own coordinates. Only claims use this.
//
// Features are farther apart than some distance if, along one direction, each vertex of the first
// is more than that above each vertex of the second. Let the direction turn steadily during a slice
// of time. Each such height is then quadratic in time, so it never dips below the least of its
// three Bernstein coefficients, which `Plane.parts` tests.

import ./hull { Point }
import ./pairs { EdgeFace, Pair }
import ./ticks { Span, fraction_at }

// Room that a height has to spare, as a share of the two vertices' largest coordinate. With
// u = 2^-53, it's 90u. The floats in this file are out by at most 21u from blending positions, 14u
// from dot products, 30u from a direction that's a little too long, and 4u from adding this. That
// leaves the 17u that the caller's own blend needs.
pub const spare = 1e-14

// The path of one vertex.
pub data Track { start: Point, end: Point }

// A plane that faces `first` at the time `from`, and turns to face `last` at the time `to`.
pub data Plane { from: F64, to: F64, first: Point, last: Point }

// The features stay more than `distance` apart, from one time to the other.
pub spec fn is_parted(
  pair: Pair,
  start: [Point],
  end: [Point],
  distance: F64,
  from: F64,
  to: F64,
) -> Bool {
  opaque
  any first: Point, last: Point {
    Plane { from, to, first, last }.parts_pair(pair, start, end, distance)
  }
}

// They do so throughout a slice that has this tick.
pub spec fn is_parted_at(
  pair: Pair,
  start: [Point],
  end: [Point],
  distance: F64,
  tick: Int,
) -> Bool {
  any slice: Span {
    slice.from <= tick < slice.to
      and is_parted(pair, start, end, distance, fraction_at(slice.from), fraction_at(slice.to))
  }
}

pub spec fn Plane.parts_pair(
  self,
  pair: Pair,
  start: [Point],
  end: [Point],
  distance: F64,
) -> Bool {
  tracks = tracks_of(pair, start, end) else return false
  is_direction(@first) and is_direction(@last) and every i in 0..split(pair) {
    every j in split(pair)..4 { @parts(tracks[i], tracks[j], distance) }
  }
}

pub spec fn Plane.parts(self, above: Track, below: Track, distance: F64) -> Bool {
  opaque
  (before, after) = (offset(above, below, @from), offset(above, below, @to))
  least = distance + spare * max(above.size(), below.size())
  before.dot(@first) > least
    and after.dot(@last) > least
    and 0.5 * (after.dot(@first) + before.dot(@last)) > least
}

// The edge and the face have no point in common. Nothing moves, so this holds at any size.
pub spec fn is_disjoint(pair: EdgeFace, positions: [Point]) -> Bool {
  opaque
  if not pair.vertices().all(vertex => 0 <= vertex < positions.size) { return false }
  [a, b, c, d, e] = pair.vertices()
  points = [positions[a], positions[b], positions[c], positions[d], positions[e]]
  (any axis in 0..3 { is_parted_along(points, axis) })
    or any direction: Point { is_parted_facing(points, direction) }
}

// The first two points are both below the other three, or both above. Nothing here is rounded.
pub spec fn is_parted_along(points: [Point; 5], axis: Int) -> Bool {
  0 <= axis < 3
    and ((every i in 0..2, j in 2..5 { points[i].component(axis) < points[j].component(axis) })
      or every i in 0..2, j in 2..5 { points[i].component(axis) > points[j].component(axis) })
}

// The first two points are above the other three, along any direction. They're scaled to about 1 at
// most, so that nothing overflows. A height is then out by at most 18u from scaling, subtracting
// and the dot product, which `spare` covers, and by far less than the smallest normal from
// underflow.
pub spec fn is_parted_facing(points: [Point; 5], direction: Point) -> Bool {
  opaque
  is_direction(direction) and every i in 0..2, j in 2..5 {
    is_over(points[i], points[j], 1.0 / largest_of(points), direction)
  }
}

pub spec fn is_over(above: Point, below: Point, scale: F64, direction: Point) -> Bool {
  opaque
  (p, q) = (above * scale, below * scale)
  (p - q).dot(direction) > spare * max(size_of(p), size_of(q)) + F64.smallest_normal()
}

pub spec fn largest_of(points: [Point; 5]) -> F64 {
  [a, b, c, d, e] = points
  of_edge = max(max(F64.smallest_normal(), size_of(a)), size_of(b))
  max(max(max(of_edge, size_of(c)), size_of(d)), size_of(e))
}

spec fn size_of(point: Point) -> F64 { point.max_abs_component() }

// A longer vector would make heights seem greater than they are.
pub spec fn is_direction(vector: Point) -> Bool {
  vector.x * vector.x + vector.y * vector.y + vector.z * vector.z <= 1.0 + 1.5e-15
}

// The prover only follows rounding over a limited range. So no coordinate may be above 1e20, and
// the features can't each have a vertex whose coordinates all stay below 1e-20.
pub spec fn is_in_range(pair: Pair, start: [Point], end: [Point]) -> Bool {
  tracks = tracks_of(pair, start, end) else return false
  every i in 0..split(pair) {
    every j in split(pair)..4 { 1e-20 <= max(tracks[i].size(), tracks[j].size()) <= 1e20 }
  }
}

pub spec fn tracks_of(pair: Pair, start: [Point], end: [Point]) -> [Track; 4]? {
  if not (pair.is_within(start.size) and pair.is_within(end.size)) { return none }
  [a, b, c, d] = pair.vertices()
  [
    Track { start: start[a], end: end[a] },
    Track { start: start[b], end: end[b] },
    Track { start: start[c], end: end[c] },
    Track { start: start[d], end: end[d] },
  ]
}

// How many of a pair's four vertices are its first feature's.
pub spec fn split(pair: Pair) -> Int {
  if pair is :vertex_face(_) { 1 } else { 2 }
}

pub spec fn offset(above: Track, below: Track, time: F64) -> Point {
  above.start.mix(above.end, time) - below.start.mix(below.end, time)
}

pub spec fn Track.size(self) -> F64 { max(@start.max_abs_component(), @end.max_abs_component()) }

pub spec fn Track.is_within(self, limit: F64) -> Bool {
  is_within(@start, limit) and is_within(@end, limit)
}

pub spec fn is_within(point: Point, limit: F64) -> Bool {
  point.x.abs() <= limit and point.y.abs() <= limit and point.z.abs() <= limit
}

pub proof fn size_is_a_limit(track: Track, limit: F64) {
  claim (track.size() <= limit) == track.is_within(limit)
}

pub proof fn offset_is_within(above: Track, below: Track, time: F64, limit: F64) {
  require 1e-20 <= limit <= 1e20, above.is_within(limit), below.is_within(limit), 0.0 <= time <= 1.0
  claim is_within(offset(above, below, time), 2.001 * limit)
}

pub proof fn parted_by(plane: Plane, pair: Pair, start: [Point], end: [Point], distance: F64) {
  require plane.parts_pair(pair, start, end, distance)
  claim is_parted(pair, start, end, distance, plane.from, plane.to)
}
