// Why a pair that the bounds call apart is so in the caller's coordinates, whatever the rounding.

part of motion

// A pair that's judged apart is parted for the whole slice, by any distance that its floor allows.
pub proof fn apart_is_parted(
  pair: Pair,
  start: [Point],
  end: [Point],
  gap: F64,
  distance: F64,
  from: F64,
  to: F64,
) {
  require is_in_range(pair, start, end), 0.0 <= gap <= 1e20, 0.0 <= from <= 1.0, 0.0 <= to <= 1.0

  spec motion = Motion(pair, start, end)

  require distance == 0.0 or (distance == gap and not motion.clearance(gap).is_too_close)

  claim if motion.judge(motion.clearance(gap).floor, from, to) == :apart {
    is_parted(pair, start, end, distance, from, to)
  }

  floor = motion.clearance(gap).floor
  if tracks_of(pair, start, end) is some(tracks) and motion.judge(floor, from, to) == :apart {
    floor_allows(motion, gap, distance)
    hull_at_is_near(motion, pair, tracks, from)
    hull_at_is_near(motion, pair, tracks, to)
    above_is_parted(
      pair,
      start,
      end,
      motion.hull_at(from),
      motion.hull_at(to),
      motion.largest,
      floor,
      distance,
      from,
      to,
    )
  }
}

// So is one that's plainly clear, for the whole step. One that isn't too close begins parted.
pub proof fn clear_is_parted(pair: Pair, start: [Point], end: [Point], gap: F64, distance: F64) {
  require is_in_range(pair, start, end), 0.0 <= gap <= 1e20

  spec motion = Motion(pair, start, end)

  require distance == 0.0 or (distance == gap and not motion.clearance(gap).is_too_close)

  claim if motion.clearance(gap).is_plainly_clear {
    is_parted(pair, start, end, distance, 0.0, 1.0)
  }

  claim if not motion.clearance(gap).is_too_close {
    is_parted(pair, start, end, distance, 0.0, 0.0)
  }

  clearance = motion.clearance(gap)
  if tracks_of(pair, start, end) is some(tracks) {
    floor_allows(motion, gap, distance)
    ends_are_near(motion, pair, tracks)
    if clearance.is_plainly_clear {
      above_is_parted(
        pair,
        start,
        end,
        motion.start,
        motion.end,
        motion.largest,
        clearance.floor,
        distance,
        0.0,
        1.0,
      )
    }

    if not clearance.is_too_close {
      above_is_parted(
        pair,
        start,
        end,
        motion.start,
        motion.start,
        motion.largest,
        clearance.floor,
        distance,
        0.0,
        0.0,
      )
    }
  }
}

// A fixed or turning plane keeps the hull above the floor, as it goes from one shape to the other.
spec fn is_above(before: Hull, after: Hull, floor: F64) -> Bool {
  any first: Point, last: Point { is_above_along(before, after, floor, first, last) }
}

spec fn is_above_along(before: Hull, after: Hull, floor: F64, first: Point, last: Point) -> Bool {
  is_at_most_unit(first)
    and is_at_most_unit(last)
    and height(before, first) > floor
    and height(after, last) > floor
    and (identical(first, last) or middle_height(before, after, first, last) > floor)
}

// The two vertices whose difference is the hull's corner k.
spec fn ends_of(pair: Pair, tracks: [Track; 4], k: Int) -> (Track, Track) {
  [a, b, c, d] = tracks
  match pair {
    :vertex_face(_) => if k == 0 { (a, b) } else if k == 1 { (a, c) } else { (a, d) }
    :edge_edge(_) => if k == 0 {
      (a, c)
    } else if k == 1 {
      (a, d)
    } else if k == 2 {
      (b, d)
    } else {
      (b, c)
    }
  }
}

// The hulls are this pair's, and the scale brings all of its coordinates to 1 or less.
spec fn Motion.follows(self, pair: Pair, tracks: [Track; 4]) -> Bool {
  @is_scaled() and (every k in 0..4 { tracks[k].is_within(@largest) }) and every k in 0..4 {
    (p, q) = ends_of(pair, tracks, k)
    identical(@start.corner(k), p.start * @scale - q.start * @scale)
      and identical(@end.corner(k), p.end * @scale - q.end * @scale)
  }
}

spec fn is_inside(point: Point, extent: Point) -> Bool {
  point.x.abs() <= extent.x and point.y.abs() <= extent.y and point.z.abs() <= extent.z
}

spec fn Motion.is_scaled(self) -> Bool {
  1e-20 <= @largest <= 1e20 and identical(@scale, 1.0 / @largest)
}

proof fn range_of_tracks(pair: Pair, tracks: [Track; 4], limit: F64) {
  require every i in 0..split(pair) {
    every j in split(pair)..4 { 1e-20 <= max(tracks[i].size(), tracks[j].size()) <= 1e20 }
  }

  claim every k in 0..4 { tracks[k].is_within(1e20) }
  claim if tracks[0].is_within(limit) and tracks[3].is_within(limit) { limit >= 1e-20 }

  prove every k in 0..4 { tracks[k].is_within(1e20) } by { size_is_a_limit(tracks[k], 1e20) }
}

proof fn floor_allows(motion: Motion, gap: F64, distance: F64) {
  require motion.is_scaled(), 0.0 <= gap <= 1e20
  require distance == 0.0 or (distance == gap and not motion.clearance(gap).is_too_close)
  claim 1e-21 <= motion.scale <= 1e21
  claim motion.clearance(gap).floor >= 0.0
  claim motion.clearance(gap).floor >= distance * (1.0 / motion.largest) + margin

  prove 1e-21 <= motion.scale <= 1e21

  cases distance == 0.0
}

// Once it's scaled back, the corner is within 37 parts in 2^53 of the offset that it stands for.
spec fn is_near(offset_part: F64, corner_part: F64, largest: F64) -> Bool {
  offset_part.abs() <= 2.001 * largest
    and corner_part.abs() <= 2.001
    and (offset_part - corner_part * largest).abs() <= 4.1e-15 * largest
}

spec fn stands_for(corner: Point, between: Point, largest: F64) -> Bool {
  is_near(between.x, corner.x, largest)
    and is_near(between.y, corner.y, largest)
    and is_near(between.z, corner.z, largest)
}

spec fn is_hull_at(hull: Hull, pair: Pair, tracks: [Track; 4], time: F64, largest: F64) -> Bool {
  every k in 0..4 {
    (p, q) = ends_of(pair, tracks, k)
    stands_for(hull.corner(k), offset(p, q, time), largest)
  }
}

proof fn coordinate_is_near(p0: F64, p1: F64, q0: F64, q1: F64, time: F64, largest: F64) {
  require 1e-20 <= largest <= 1e20, 0.0 <= time <= 1.0
  require p0.abs() <= largest, p1.abs() <= largest, q0.abs() <= largest, q1.abs() <= largest

  spec from = p0 * (1.0 / largest) - q0 * (1.0 / largest)
  spec to = p1 * (1.0 / largest) - q1 * (1.0 / largest)
  spec between = (p0 + (p1 - p0) * time) - (q0 + (q1 - q0) * time)
  claim is_near(between, from * (1.0 - time) + to * time, largest)
  claim if time == 0.0 { is_near(between, from, largest) }
  claim if time == 1.0 { is_near(between, to, largest) }

  blend_error(p0, p1, q0, q1, time, largest)
  blend_range(p0, p1, q0, q1, time, largest)
  if time == 0.0 or time == 1.0 { error_at_ends(p0, p1, q0, q1, time, largest) }
}

proof fn blend_error(p0: F64, p1: F64, q0: F64, q1: F64, time: F64, largest: F64) {
  require 1e-20 <= largest <= 1e20, 0.0 <= time <= 1.0
  require p0.abs() <= largest, p1.abs() <= largest, q0.abs() <= largest, q1.abs() <= largest

  spec scale = 1.0 / largest
  spec between = (p0 + (p1 - p0) * time) - (q0 + (q1 - q0) * time)
  spec corner = (p0 * scale - q0 * scale) * (1.0 - time) + (p1 * scale - q1 * scale) * time
  claim (between - corner * largest).abs() <= 4.1e-15 * largest
}

proof fn blend_range(p0: F64, p1: F64, q0: F64, q1: F64, time: F64, largest: F64) {
  require 1e-20 <= largest <= 1e20, 0.0 <= time <= 1.0
  require p0.abs() <= largest, p1.abs() <= largest, q0.abs() <= largest, q1.abs() <= largest

  spec from = p0 * (1.0 / largest) - q0 * (1.0 / largest)
  spec to = p1 * (1.0 / largest) - q1 * (1.0 / largest)
  claim ((p0 + (p1 - p0) * time) - (q0 + (q1 - q0) * time)).abs() <= 2.001 * largest
  claim from.abs() <= 2.001 and to.abs() <= 2.001
  claim (from * (1.0 - time) + to * time).abs() <= 2.001
}

proof fn error_at_ends(p0: F64, p1: F64, q0: F64, q1: F64, time: F64, largest: F64) {
  require 1e-20 <= largest <= 1e20, time == 0.0 or time == 1.0
  require p0.abs() <= largest, p1.abs() <= largest, q0.abs() <= largest, q1.abs() <= largest

  spec scale = 1.0 / largest
  spec between = (p0 + (p1 - p0) * time) - (q0 + (q1 - q0) * time)
  claim if time == 0.0 {
    (between - (p0 * scale - q0 * scale) * largest).abs() <= 4.1e-15 * largest
  }

  claim if time == 1.0 {
    (between - (p1 * scale - q1 * scale) * largest).abs() <= 4.1e-15 * largest
  }
}

proof fn corner_is_near(p: Track, q: Track, time: F64, largest: F64) {
  require 1e-20 <= largest <= 1e20, 0.0 <= time <= 1.0, p.is_within(largest), q.is_within(largest)

  spec from = p.start * (1.0 / largest) - q.start * (1.0 / largest)
  spec to = p.end * (1.0 / largest) - q.end * (1.0 / largest)
  claim stands_for(from * (1.0 - time) + to * time, offset(p, q, time), largest)
  claim if time == 0.0 { stands_for(from, offset(p, q, time), largest) }
  claim if time == 1.0 { stands_for(to, offset(p, q, time), largest) }

  coordinate_is_near(p.start.x, p.end.x, q.start.x, q.end.x, time, largest)
  coordinate_is_near(p.start.y, p.end.y, q.start.y, q.end.y, time, largest)
  coordinate_is_near(p.start.z, p.end.z, q.start.z, q.end.z, time, largest)
}

proof fn hull_at_is_near(motion: Motion, pair: Pair, tracks: [Track; 4], time: F64) {
  require motion.follows(pair, tracks), 0.0 <= time <= 1.0
  claim is_hull_at(motion.hull_at(time), pair, tracks, time, motion.largest)

  prove every k in 0..4 {
    (p, q) = ends_of(pair, tracks, k)
    stands_for(motion.hull_at(time).corner(k), offset(p, q, time), motion.largest)
  } by {
    (p, q) = ends_of(pair, tracks, k)
    corner_is_near(p, q, time, motion.largest)
    prove identical(
      motion.hull_at(time).corner(k),
      motion.start.corner(k) * (1.0 - time) + motion.end.corner(k) * time,
    )
  }
}

proof fn ends_are_near(motion: Motion, pair: Pair, tracks: [Track; 4]) {
  require motion.follows(pair, tracks)
  claim is_hull_at(motion.start, pair, tracks, 0.0, motion.largest)
    and is_hull_at(motion.end, pair, tracks, 1.0, motion.largest)

  prove every k in 0..4 {
    (p, q) = ends_of(pair, tracks, k)
    stands_for(motion.start.corner(k), offset(p, q, 0.0), motion.largest)
      and stands_for(motion.end.corner(k), offset(p, q, 1.0), motion.largest)
  } by {
    (p, q) = ends_of(pair, tracks, k)
    corner_is_near(p, q, 0.0, motion.largest)
    corner_is_near(p, q, 1.0, motion.largest)
  }
}

// The square root of 3 is just under 1.74.
spec fn is_short(direction: Point) -> Bool {
  is_within(direction, 1.001) and direction.x.abs() + direction.y.abs() + direction.z.abs() <= 1.74
}

proof fn unit_is_short(direction: Point) {
  require is_at_most_unit(direction)
  claim is_short(direction)

  prove is_within(direction, 1.001)
  prove (direction.x.abs() - 0.577) * (direction.x.abs() - 0.577) >= 0.0
  prove (direction.y.abs() - 0.577) * (direction.y.abs() - 0.577) >= 0.0
  prove (direction.z.abs() - 0.577) * (direction.z.abs() - 0.577) >= 0.0
}

// Once it's scaled back, a corner's height is at most 135 parts in 2^53 above that of its offset.
spec fn is_no_lower(real: F64, scaled: F64, largest: F64) -> Bool {
  scaled.abs() <= 3.5
    and real.abs() <= 3.5 * largest
    and real - scaled * largest >= -1.5e-14 * largest
}

proof fn height_is_near(corner: Point, between: Point, direction: Point, largest: F64) {
  require 1e-20 <= largest <= 1e20, stands_for(corner, between, largest), is_short(direction)
  claim is_no_lower(between.dot(direction), corner.dot(direction), largest)

  height_is_in_range(corner, direction)
  real_height_is_in_range(between, direction, largest)

  // A height has a term for each axis.
  term_error(between.x, corner.x, direction.x, largest)
  term_error(between.y, corner.y, direction.y, largest)  // The same, for y.
  term_error(between.z, corner.z, direction.z, largest)  // The same, for z.
  sum_error(between.times(direction), corner.times(direction), direction, largest)
}

// One of the three terms of a height. Its error is in proportion to the direction's part in it.
spec fn is_term_near(real: F64, scaled: F64, weight: F64, largest: F64) -> Bool {
  real.abs() <= 2.01 * largest
    and scaled.abs() <= 2.01
    and real - scaled * largest >= -(5.3e-15 * weight.abs() + 1e-17) * largest
}

proof fn term_error(offset_part: F64, corner_part: F64, weight: F64, largest: F64) {
  require 1e-20 <= largest <= 1e20,
    is_near(offset_part, corner_part, largest),
    weight.abs() <= 1.001
  claim is_term_near(offset_part * weight, corner_part * weight, weight, largest)
}

proof fn sum_error(real: Point, scaled: Point, direction: Point, largest: F64) {
  require 1e-20 <= largest <= 1e20, is_short(direction)
  require is_term_near(real.x, scaled.x, direction.x, largest)
  require is_term_near(real.y, scaled.y, direction.y, largest)
  require is_term_near(real.z, scaled.z, direction.z, largest)
  claim (real.x + real.y + real.z) - (scaled.x + scaled.y + scaled.z) * largest
    >= -1.5e-14 * largest
}

proof fn real_height_is_in_range(between: Point, direction: Point, largest: F64) {
  require 1e-20 <= largest <= 1e20, is_within(between, 2.001 * largest), is_short(direction)
  claim between.dot(direction).abs() <= 3.5 * largest
}

proof fn height_is_in_range(corner: Point, direction: Point) {
  require is_within(corner, 2.001), is_short(direction)
  claim corner.dot(direction).abs() <= 3.5
}

proof fn height_clears(real: F64, scaled: F64, largest: F64, reach: F64, distance: F64) {
  require 1e-20 <= reach <= largest <= 1e20, 0.0 <= distance <= 1e20
  require is_no_lower(real, scaled, largest), scaled > distance * (1.0 / largest) + margin
  claim real > distance + spare * reach
}

proof fn mean_clears(
  real_a: F64,
  real_b: F64,
  a: F64,
  b: F64,
  largest: F64,
  reach: F64,
  distance: F64,
) {
  require 1e-20 <= reach <= largest <= 1e20, 0.0 <= distance <= 1e20
  require is_no_lower(real_a, a, largest), is_no_lower(real_b, b, largest)

  spec floor = distance * (1.0 / largest) + margin

  require 0.5 * (a + b) > floor or (a > floor and b > floor)

  claim 0.5 * (real_a + real_b) > distance + spare * reach

  cases 0.5 * (a + b) > floor
}

spec fn is_corner_above(
  before: Point,
  after: Point,
  floor: F64,
  first: Point,
  last: Point,
) -> Bool {
  before.dot(first) > floor
    and after.dot(last) > floor
    and (identical(first, last) or 0.5 * (after.dot(first) + before.dot(last)) > floor)
}

proof fn corner_parts(
  plane: Plane,
  p: Track,
  q: Track,
  before: Point,
  after: Point,
  largest: F64,
  floor: F64,
  distance: F64,
) {
  require 1e-20 <= max(p.size(), q.size()) <= largest <= 1e20,
    0.0 <= distance <= 1e20,
    floor >= distance * (1.0 / largest) + margin
  require is_short(plane.first),
    is_short(plane.last),
    is_corner_above(before, after, floor, plane.first, plane.last)

  spec early = offset(p, q, plane.from)
  spec late = offset(p, q, plane.to)

  require stands_for(before, early, largest), stands_for(after, late, largest)

  claim plane.parts(p, q, distance)

  (first, last, reach) = (plane.first, plane.last, max(p.size(), q.size()))
  height_is_near(before, early, first, largest)
  height_is_near(before, early, last, largest)
  height_is_near(after, late, first, largest)
  height_is_near(after, late, last, largest)

  // The first coefficient.
  height_clears(early.dot(first), before.dot(first), largest, reach, distance)

  // The last one.
  height_clears(late.dot(last), after.dot(last), largest, reach, distance)

  // The middle one.
  mean_clears(
    late.dot(first),
    early.dot(last),
    after.dot(first),
    before.dot(last),
    largest,
    reach,
    distance,
  )
}

proof fn each_corner_is_above(before: Hull, after: Hull, floor: F64, first: Point, last: Point) {
  require is_above_along(before, after, floor, first, last), is_short(first), is_short(last)
  require every k in 0..4 {
    is_within(before.corner(k), 2.001) and is_within(after.corner(k), 2.001)
  }

  claim every k in 0..4 {
    is_corner_above(before.corner(k), after.corner(k), floor, first, last)
  }

  prove every k in 0..4 {
    before.corner(k).dot(first).abs() <= 3.5
      and after.corner(k).dot(last).abs() <= 3.5
      and (0.5 * (after.corner(k).dot(first) + before.corner(k).dot(last))).abs() <= 4.0
  } by {
    height_is_in_range(before.corner(k), first)
    height_is_in_range(before.corner(k), last)
    height_is_in_range(after.corner(k), first)
    height_is_in_range(after.corner(k), last)
  }
}

proof fn above_is_parted(
  pair: Pair,
  start: [Point],
  end: [Point],
  before: Hull,
  after: Hull,
  largest: F64,
  floor: F64,
  distance: F64,
  from: F64,
  to: F64,
) {
  require is_in_range(pair, start, end), largest <= 1e20, 0.0 <= distance <= 1e20
  require tracks_of(pair, start, end) is some(tracks)
    and (every k in 0..4 { tracks[k].is_within(largest) })
    and is_hull_at(before, pair, tracks, from, largest)
    and is_hull_at(after, pair, tracks, to, largest)
  require floor >= distance * (1.0 / largest) + margin, is_above(before, after, floor)
  claim is_parted(pair, start, end, distance, from, to)

  prove every first: Point, last: Point {
    if is_above_along(before, after, floor, first, last) {
      is_parted(pair, start, end, distance, from, to)
    }
  } by {
    unit_is_short(first)
    unit_is_short(last)
    each_corner_is_above(before, after, floor, first, last)
    plane = Plane { from, to, first, last }
    if tracks_of(pair, start, end) is some(tracks) {
      prove every i in 0..split(pair), j in split(pair)..4 {
        plane.parts(tracks[i], tracks[j], distance)
      } by {
        k = if pair is :vertex_face(_) { j - 1 } else if i == 0 { j - 2 } else { 5 - j }
        prove identical(ends_of(pair, tracks, k), (tracks[i], tracks[j]))
        size_is_a_limit(tracks[j], largest)
        corner_parts(
          plane,
          tracks[i],
          tracks[j],
          before.corner(k),
          after.corner(k),
          largest,
          floor,
          distance,
        )
      }
    }
  }
}
