// Conservative bounds on how close a pair of features comes during a slice of the step.
//
// Each corner of a pair's hull moves in a straight line, as the vertices do. So its height along a
// fixed direction is linear in time, and along one that's blended steadily from one direction to
// another, it's quadratic. Neither can dip below its Bernstein coefficients, so a few dot products
// bound the distance at every instant of a slice, and not just at samples.

import ./hull { Hull, Point, height, lower, separation }
import ./pairs { Pair }

// Covers all rounding, as a share of the pair's largest coordinate. With u = 2^-53, a bound is out
// by at most 14u from scaling, subtracting and blending the corners, 14u from the dot products, 16u
// from a direction that isn't quite of unit length, and 7u from the gap. The caller's own blend of
// the two positions adds 17u. This is 225u, which is over three times their sum.
pub const margin = 2.5e-14

pub type Verdict =
  | apart   // The pair stays farther apart than its floor, throughout the slice.
  | meets   // It's at its floor or closer, at one end of the slice.
  | unsure  // A shorter slice is needed to tell.

// A pair's hull at each end of the step. It's multiplied by `scale` to bring the largest coordinate
// to 1, so that nothing overflows and one margin suits a mesh of any size.
pub type Motion { start: Hull, end: Hull, scale: F64 }

// `floor` is the scaled distance that a pair has to stay above. It `is_plainly_clear` if the
// direction that parts it at the start keeps it above that to the end, as it does for most pairs.
pub data Clearance { floor: F64, is_too_close: Bool, is_plainly_clear: Bool }

// The positions have to be finite.
pub fn Motion.new(pair: Pair, start: [Point], end: [Point]) -> Motion {
  [a, b, c, d] = pair.vertices()
  from = [start[a], start[b], start[c], start[d]]
  to = [end[a], end[b], end[c], end[d]]

  var extent = from[0].abs()
  for k in 0..4 { extent = extent.max(from[k].abs()).max(to[k].abs()) }
  scale = 1.0 / max(extent.max_abs_component(), F64.smallest_normal())
  Motion { start: hull_of(pair, from, scale), end: hull_of(pair, to, scale), scale }
}

inline fn hull_of(pair: Pair, points: [Point; 4], scale: F64) -> Hull {
  (a, b, c, d) = (points[0] * scale, points[1] * scale, points[2] * scale, points[3] * scale)
  match pair {
    :vertex_face(_) => Hull(a - b, a - c, a - d, a - d)
    :edge_edge(_) => Hull(a - c, a - d, b - d, b - c)
  }
}

// A pair's floor is the gap, or the distance that it began at if that's less, but it's never
// contact. It's a margin below where the pair began, so that rounding can't stop one that holds its
// distance.
pub simd fn Motion.clearance(self, gap: F64) -> Clearance {
  gap_floor = gap * @scale + margin
  first = separation(@start)
  start_floor = first.distance - margin
  floor = max(min(gap_floor, start_floor), margin)
  Clearance {
    floor,
    is_too_close: start_floor <= gap_floor,
    is_plainly_clear: lower(first.distance, height(@end, first.direction)) > floor,
  }
}

// Judges the slice between two times, which are multiples of 2^-52 from 0 to 1.
pub simd fn Motion.judge(self, floor: F64, from: F64, to: F64) -> Verdict {
  (before, after) = (@hull_at(from), @hull_at(to))
  first = separation(before)
  if first.distance <= floor { return :meets }
  if height(after, first.direction) > floor { return :apart }

  last = separation(after)
  if last.distance <= floor { return :meets }
  if height(before, last.direction) > floor { return :apart }

  // A fixed direction loses distance in proportion to how far the pair turns. One that turns with
  // it loses only the square of that. Its outer coefficients are the two distances, and this is the
  // middle one. A blend of two unit vectors is no longer than 1, so it still gives a lower bound.
  var middle = F64.infinity()
  for k in 0..4 {
    middle = lower(
      middle,
      0.5 * (after.corner(k).dot(first.direction) + before.corner(k).dot(last.direction)),
    )
  }

  if middle > floor { :apart } else { :unsure }
}

inline fn Motion.hull_at(self, time: F64) -> Hull { @start * (1.0 - time) + @end * time }
