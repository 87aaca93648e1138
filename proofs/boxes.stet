// Why vertices whose boxes stay apart are more than the gap apart, whatever the rounding.

part of boxes

// If the boxes around a pair's two features don't overlap, a wall of one parts the features.
pub proof fn boxes_part(
  pair: Pair,
  start: [Point],
  end: [Point],
  gap: F64,
  distance: F64,
  first: SweptBox,
  second: SweptBox,
) {
  require is_in_range(pair, start, end),
    0.0 <= distance <= gap <= 1e20,
    not first.may_overlap(second)
  require tracks_of(pair, start, end) is some(tracks) and every k in 0..4 {
    (if k < split(pair) { first } else { second }).encloses(
      around_vertex(tracks[k].start, tracks[k].end, gap)
    )
  }

  claim is_parted(pair, start, end, distance, 0.0, 1.0)

  prove any axis in 0..3 { first.is_below(second, axis) or second.is_below(first, axis) }

  axis = if first.is_below(second, 0) or second.is_below(first, 0) {
    0
  } else if first.is_below(second, 1) or second.is_below(first, 1) {
    1
  } else {
    2
  }

  is_above = second.is_below(first, axis)
  plane = wall(axis, if is_above { 1.0 } else { -1.0 })
  if tracks_of(pair, start, end) is some(tracks) {
    prove every i in 0..split(pair), j in split(pair)..4 {
      plane.parts(tracks[i], tracks[j], distance)
    } by {
      if is_above {
        wall_parts(tracks[i], tracks[j], gap, distance, axis)
      } else {
        wall_parts(tracks[j], tracks[i], gap, distance, axis)
      }
    }
  }

  parted_by(plane, pair, start, end, distance)
}

// Along this axis, one box is short of the other at both ends of the step.
spec fn SweptBox.is_below(self, other: SweptBox, axis: Int) -> Bool {
  0 <= axis < 3 and @high[axis] < other.low[axis] and @high[axis + 3] < other.low[axis + 3]
}

// A plane that faces up or down an axis, for the whole step.
spec fn wall(axis: Int, sign: F64) -> Plane {
  direction = vec3(
    if axis == 0 { sign } else { 0.0 },
    if axis == 1 { sign } else { 0.0 },
    if axis == 2 { sign } else { 0.0 },
  )
  Plane { from: 0.0, to: 1.0, first: direction, last: direction }
}

proof fn wall_parts(p: Track, q: Track, gap: F64, distance: F64, axis: Int) {
  require 1e-20 <= max(p.size(), q.size()) <= 1e20, 0.0 <= distance <= gap <= 1e20
  require around_vertex(q.start, q.end, gap).is_below(around_vertex(p.start, p.end, gap), axis)
  claim wall(axis, 1.0).parts(p, q, distance) and wall(axis, -1.0).parts(q, p, distance)

  reach = max(p.size(), q.size())
  size_is_a_limit(p, reach)
  size_is_a_limit(q, reach)
  (p_pad, q_pad) = (padding_for(p.start, p.end, gap), padding_for(q.start, q.end, gap))
  padding_covers(p, gap)
  padding_covers(q, gap)
  prove are_ample(p_pad, q_pad, gap, reach)
  (p0, p1, q0, q1) =
    (p.start.component(axis), p.end.component(axis), q.start.component(axis), q.end.component(axis))
  walls_apart(p0, q0, p_pad, q_pad, gap, distance, reach)
  walls_apart(p1, q1, p_pad, q_pad, gap, distance, reach)
  heights_along_wall(p, q, distance, reach, axis, 1.0)
  heights_along_wall(q, p, distance, reach, axis, -1.0)
}

spec fn is_half(padding: F64, gap: F64) -> Bool {
  0.0 <= padding and gap * 0.5 - 1e-40 <= padding <= 1e21
}

spec fn is_ample(padding: F64, gap: F64, size: F64) -> Bool {
  gap * (0.5 + 2e-14) + size * 2.4e-14 <= padding <= 1e21
}

spec fn are_ample(a: F64, b: F64, gap: F64, size: F64) -> Bool {
  (is_ample(a, gap, size) and is_half(b, gap)) or (is_ample(b, gap, size) and is_half(a, gap))
}

proof fn padding_covers(track: Track, gap: F64) {
  require track.size() <= 1e20, 0.0 <= gap <= 1e20

  spec padding = padding_for(track.start, track.end, gap)
  claim is_half(padding, gap)
  claim if track.size() >= 1e-20 { is_ample(padding, gap, track.size()) }

  size_is_a_limit(track, 1e20)
  size = max(track.start.abs().max(track.end.abs()).max_abs_component(), F64.smallest_normal())
  prove 0.0 <= track.size() <= size <= 1e20
  padding_from_size(size, track.size(), gap)
}

proof fn padding_from_size(size: F64, least: F64, gap: F64) {
  require 0.0 <= least <= size <= 1e20, 0.0 <= gap <= 1e20

  spec padding = gap * (0.5 + margin) + size * margin
  claim is_half(padding, gap)
  claim if least >= 1e-20 { is_ample(padding, gap, least) }
}

proof fn walls_apart(p: F64, q: F64, p_pad: F64, q_pad: F64, gap: F64, distance: F64, reach: F64) {
  require 1e-20 <= reach <= 1e20, p.abs() <= reach, q.abs() <= reach, 0.0 <= distance <= gap <= 1e20
  require are_ample(p_pad, q_pad, gap, reach), q + q_pad < p - p_pad
  claim p - q > distance + 1.8e-14 * reach
}

proof fn heights_along_wall(p: Track, q: Track, distance: F64, reach: F64, axis: Int, sign: F64) {
  require 0 <= axis < 3,
    reach == max(p.size(), q.size()),
    1e-20 <= reach <= 1e20,
    0.0 <= distance <= 1e20
  require p.is_within(reach), q.is_within(reach)

  spec high = if sign == 1.0 { p } else { q }
  spec low = if sign == 1.0 { q } else { p }

  require sign == 1.0 or sign == -1.0
  require high.start.component(axis) - low.start.component(axis) > distance + 1.8e-14 * reach
  require high.end.component(axis) - low.end.component(axis) > distance + 1.8e-14 * reach

  claim wall(axis, sign).parts(p, q, distance)

  direction = wall(axis, sign).first
  height_at_an_end(p, q, 0.0, distance, reach, axis, sign)
  height_at_an_end(p, q, 1.0, distance, reach, axis, sign)
  mean_is_clear(offset(p, q, 0.0).dot(direction), offset(p, q, 1.0).dot(direction), distance, reach)
}

spec fn is_clear(height: F64, distance: F64, reach: F64) -> Bool {
  distance + 1.15e-14 * reach < height <= 3.0 * reach
}

proof fn mean_is_clear(before: F64, after: F64, distance: F64, reach: F64) {
  require 1e-20 <= reach <= 1e20, 0.0 <= distance <= 1e20
  require is_clear(before, distance, reach), is_clear(after, distance, reach)

  spec least = distance + spare * reach
  claim before > least and after > least and 0.5 * (after + before) > least
}

proof fn height_at_an_end(
  p: Track,
  q: Track,
  time: F64,
  distance: F64,
  reach: F64,
  axis: Int,
  sign: F64,
) {
  require 0 <= axis < 3, 1e-20 <= reach <= 1e20, 0.0 <= distance <= 1e20
  require p.is_within(reach),
    q.is_within(reach),
    time == 0.0 or time == 1.0,
    sign == 1.0 or sign == -1.0

  spec a = (if time == 0.0 { p.start } else { p.end }).component(axis)
  spec b = (if time == 0.0 { q.start } else { q.end }).component(axis)

  require (if sign == 1.0 { a - b } else { b - a }) > distance + 1.8e-14 * reach

  claim is_clear(offset(p, q, time).dot(wall(axis, sign).first), distance, reach)

  between = offset(p, q, time)
  offset_is_within(p, q, time, reach)
  prove is_about(between.component(axis), a - b, reach) by { cases axis, time == 0.0 }
  height_along_wall(between, reach, axis, sign)
  stays_clear(
    between.dot(wall(axis, sign).first),
    between.component(axis),
    a,
    b,
    distance,
    reach,
    sign,
  )
}

spec fn is_about(a: F64, b: F64, reach: F64) -> Bool {
  a.abs() <= 3.0 * reach and (a - b).abs() <= 2.5e-15 * reach
}

proof fn height_along_wall(point: Point, reach: F64, axis: Int, sign: F64) {
  require 0 <= axis < 3,
    1e-20 <= reach <= 1e20,
    is_within(point, 2.001 * reach),
    sign == 1.0 or sign == -1.0
  claim is_about(point.dot(wall(axis, sign).first), point.component(axis) * sign, reach)

  cases axis, sign == 1.0
}

proof fn stays_clear(
  height: F64,
  between: F64,
  a: F64,
  b: F64,
  distance: F64,
  reach: F64,
  sign: F64,
) {
  require 1e-20 <= reach <= 1e20,
    0.0 <= distance <= 1e20,
    a.abs() <= reach,
    b.abs() <= reach,
    sign == 1.0 or sign == -1.0
  require is_about(height, between * sign, reach), is_about(between, a - b, reach)
  require (if sign == 1.0 { a - b } else { b - a }) > distance + 1.8e-14 * reach
  claim is_clear(height, distance, reach)

  cases sign == 1.0
}
