// Conservative bounds on how close a pair of features comes during a slice of the step.
//
// Each corner of a pair's hull moves in a straight line, as the vertices do. So its height along a
// fixed direction is linear in time, and along one that's blended steadily from one direction to
// another, it's quadratic. Neither can dip below its Bernstein coefficients, so a few dot products
// bound the distance at every instant of a slice, and not just at samples.

part proofs/motion

import ./hull { Hull, Point, height, is_at_most_unit, lower, separation }
import ./pairs { Pair }
import ./parting {
  Plane, Track, is_in_range, is_parted, is_within, offset, size_is_a_limit, spare, split, tracks_of,
}

// Covers all rounding, as a share of the pair's largest coordinate. With u = 2^-53, a bound is out
// by at most 14u from scaling, subtracting and blending the corners, 14u from the dot products, 16u
// from a direction that isn't quite of unit length, and 7u from the gap. The caller's own blend of
// the two positions adds 17u. This is 270u, about four times their sum, since the proof in
// proofs/motion.stet has to allow for its own floats rounding too.
pub const margin = 3e-14

pub type Verdict =
  | apart   // The pair stays farther apart than its floor, throughout the slice.
  | meets   // It's at its floor or closer, at one end of the slice.
  | unsure  // A shorter slice is needed to tell.

// A pair's hull at each end of the step. It's multiplied by `scale` to bring the largest coordinate
// to 1, so that nothing overflows and one margin suits a mesh of any size.
pub type Motion { start: Hull, end: Hull, scale: F64, largest: ProofOnly<F64> }

// `floor` is the scaled distance that a pair has to stay above. It `is_plainly_clear` if the
// direction that parts it at the start keeps it above that to the end, as it does for most pairs.
pub data Clearance { floor: F64, is_too_close: Bool, is_plainly_clear: Bool }

// The positions have to be finite.
pub fn Motion.new(pair: Pair, start: [Point], end: [Point]) -> Motion {
  claim if is_in_range(pair, start, end) and tracks_of(pair, start, end) is some(tracks) {
    result.follows(pair, tracks)
  }

  [a, b, c, d] = pair.vertices()
  from = [start[a], start[b], start[c], start[d]]
  to = [end[a], end[b], end[c], end[d]]

  largest = largest_coordinate(from, to)
  scale = 1.0 / largest
  proof if is_in_range(pair, start, end) and tracks_of(pair, start, end) is some(tracks) {
    range_of_tracks(pair, tracks, largest)
  }

  Motion {
    start: hull_of(pair, from, scale),
    end: hull_of(pair, to, scale),
    scale,
    largest: proof_only(largest),
  }
}

// A pair that set off from `start` toward `end`, but is now on the lines from `from` to `to`, which
// are parts of those. It keeps the scale that it set off with, so its floor and its allowance for
// rounding stay as they were.
pub fn Motion.resumed(
  pair: Pair,
  start: [Point],
  end: [Point],
  from: [Point],
  to: [Point],
) -> Motion {
  largest = largest_coordinate(points_of(pair, start), points_of(pair, end))
  scale = 1.0 / largest
  Motion {
    start: hull_of(pair, points_of(pair, from), scale),
    end: hull_of(pair, points_of(pair, to), scale),
    scale,
    largest: proof_only(largest),
  }
}

pub inline fn points_of(pair: Pair, positions: [Point]) -> [Point; 4] {
  [a, b, c, d] = pair.vertices()
  [positions[a], positions[b], positions[c], positions[d]]
}

inline fn largest_coordinate(from: [Point; 4], to: [Point; 4]) -> F64 {
  claim if every k in 0..4 { is_within(from[k], 1e20) and is_within(to[k], 1e20) } {
    result <= 1e20 and every k in 0..4 { is_within(from[k], result) and is_within(to[k], result) }
  }

  var extent = from[0].abs()
  for k in 0..4 {
    invariant if every i in 0..4 { is_within(from[i], 1e20) and is_within(to[i], 1e20) } {
      is_within(extent, 1e20)
        and every i in 0..k { is_inside(from[i], extent) and is_inside(to[i], extent) }
    }

    extent = extent.max(from[k].abs()).max(to[k].abs())
  }

  max(extent.max_abs_component(), F64.smallest_normal())
}

pub inline fn hull_of(pair: Pair, points: [Point; 4], scale: F64) -> Hull {
  (a, b, c, d) = (points[0] * scale, points[1] * scale, points[2] * scale, points[3] * scale)
  match pair {
    :vertex_face(_) => Hull(a - b, a - c, a - d, a - d)
    :edge_edge(_) => Hull(a - c, a - d, b - d, b - c)
  }
}

// A pair's floor is the gap, or the distance that it began at if that's less, but it's never
// contact. It's a margin below where the pair began, so that rounding can't stop one that holds its
// distance.
pub simd fn Motion.clearance(self, gap: F64) -> Clearance {
  claim if 0.0 <= gap <= 1e20 and 1e-21 <= @scale <= 1e21 {
    result.floor >= margin and (result.is_too_close or result.floor >= gap * @scale + margin)
  }

  claim if result.is_plainly_clear and result.floor >= 0.0 { is_above(@start, @end, result.floor) }
  claim if not result.is_too_close and 0.0 <= gap <= 1e20 and 1e-21 <= @scale <= 1e21 {
    is_above(@start, @start, result.floor)
  }

  gap_floor = @gap_floor(gap)
  first = separation(@start)
  start_floor = first.distance - margin
  floor = max(min(gap_floor, start_floor), margin)
  Clearance {
    floor,
    is_too_close: start_floor <= gap_floor,
    is_plainly_clear: lower(first.distance, height(@end, first.direction)) > floor,
  }
}

// The floor of a pair that began outside the gap.
pub inline fn Motion.gap_floor(self, gap: F64) -> F64 { gap * @scale + margin }

// It's at the least floor already, so it stops a step at 0.
pub fn Motion.begins_touching(self) -> Bool { separation(@start).distance <= margin }

// Judges the slice between two times, which are multiples of 2^-52 from 0 to 1.
pub simd fn Motion.judge(self, floor: F64, from: F64, to: F64) -> Verdict {
  claim if result == :apart and floor >= 0.0 { is_above(@hull_at(from), @hull_at(to), floor) }

  (before, after) = (@hull_at(from), @hull_at(to))
  first = separation(before)
  if first.distance <= floor { return :meets }
  if height(after, first.direction) > floor { return :apart }

  last = separation(after)
  if last.distance <= floor { return :meets }
  if height(before, last.direction) > floor { return :apart }

  // A fixed direction loses distance in proportion to how far the pair turns. One that turns with
  // it loses only the square of that. Its outer coefficients are the two distances, and this is the
  // middle one. A blend of two unit vectors is no longer than 1, so it still gives a lower bound.
  if middle_height(before, after, first.direction, last.direction) > floor {
    :apart
  } else {
    :unsure
  }
}

inline fn middle_height(before: Hull, after: Hull, first: Point, last: Point) -> F64 {
  var middle = F64.infinity()
  for k in 0..4 {
    middle = lower(middle, 0.5 * (after.corner(k).dot(first) + before.corner(k).dot(last)))
  }

  middle
}

inline fn Motion.hull_at(self, time: F64) -> Hull { @start * (1.0 - time) + @end * time }
