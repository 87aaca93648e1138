// Why vertices whose boxes stay apart are more than the gap apart, whatever the rounding.

part of boxes

// Boxes that one axis parts at their first places and their last are apart at every tick between.
pub proof fn unless_overlapping(a: SweptBox, b: SweptBox, since: Tick) {
  claim a.may_overlap(b) or every tick in since..ticks_per_step { a.is_apart_at(b, since, tick) }

  if since < ticks_per_step and not a.may_overlap(b) {
    prove a.is_apart_during(b, since, Span { from: since, to: ticks_per_step })
  }
}

// What `approach` checks shows the boxes to be apart before the turn, and then after it.
proof fn checked_walls_part(a: SweptBox, b: SweptBox, since: Tick, turn: Tick, room: F64) {
  require since <= turn, not (room < 0.0)

  spec time = share_at(turn, since)
  claim if a.is_apart_between(b, 0, time, 0.0) {
    every tick in since..turn { a.is_apart_at(b, since, tick) }
  }

  claim if a.is_apart_between(b, 3, time, room) {
    every tick in turn..ticks_per_step { a.is_apart_at(b, since, tick) }
  }

  if since < turn < ticks_per_step {
    prove every axis: Axis {
      (not (a.is_below_at(b, axis, time, 0.0) or a.is_below_at(b, axis, time, room))
          or not 0.0 < time < 1.0
          or a.is_below_when(b, axis, since, turn))
        and (not (b.is_below_at(a, axis, time, 0.0) or b.is_below_at(a, axis, time, room))
          or not 0.0 < time < 1.0
          or b.is_below_when(a, axis, since, turn))
    }

    prove if a.is_apart_between(b, 0, time, 0.0) {
      a.is_apart_during(b, since, Span { from: since, to: turn })
    }

    prove if a.is_apart_between(b, 3, time, room) {
      a.is_apart_during(b, since, Span { from: turn, to: ticks_per_step })
    }
  }
}

// Boxes are apart whenever any that are around them are.
pub proof fn inner_boxes_are_apart(
  a: SweptBox,
  b: SweptBox,
  outer_a: SweptBox,
  outer_b: SweptBox,
  since: Tick,
  tick: Int,
) {
  require outer_a.is_apart_at(outer_b, since, tick), outer_a.encloses(a), outer_b.encloses(b)
  claim a.is_apart_at(b, since, tick) and b.is_apart_at(a, since, tick)

  prove every slice: Span, axis: Axis {
    (not outer_a.is_below_during(outer_b, axis, since, slice)
        or a.is_below_during(b, axis, since, slice))
      and (not outer_b.is_below_during(outer_a, axis, since, slice)
        or b.is_below_during(a, axis, since, slice))
  } by {
    inner_box_is_below(a, b, outer_a, outer_b, axis, since, slice.from)
    inner_box_is_below(a, b, outer_a, outer_b, axis, since, slice.to)
    inner_box_is_below(b, a, outer_b, outer_a, axis, since, slice.from)
    inner_box_is_below(b, a, outer_b, outer_a, axis, since, slice.to)
  }
}

proof fn inner_box_is_below(
  a: SweptBox,
  b: SweptBox,
  outer_a: SweptBox,
  outer_b: SweptBox,
  axis: Int,
  since: Tick,
  tick: Tick,
) {
  require outer_a.encloses(a), outer_b.encloses(b), 0 <= axis < 3
  claim if outer_a.is_below_when(outer_b, axis, since, tick) {
    a.is_below_when(b, axis, since, tick)
  }

  if since < tick < ticks_per_step and outer_a.is_below_when(outer_b, axis, since, tick) {
    time = share_at(tick, since)
    blends_in_order(
      a.high[axis],
      a.high[axis + 3],
      outer_a.high[axis],
      outer_a.high[axis + 3],
      time,
    )
    blends_in_order(outer_b.low[axis], outer_b.low[axis + 3], b.low[axis], b.low[axis + 3], time)
  }
}

// Only infinities of opposite signs can blend to a NaN.
proof fn blends_in_order(first: F64, last: F64, above_first: F64, above_last: F64, time: F64) {
  require first <= above_first, last <= above_last, 0.0 < time < 1.0

  spec below = blend(first, last, time)
  spec above = blend(above_first, above_last, time)
  claim if above < F64.infinity() or below > -F64.infinity() { below <= above }

  prove 0.0 < 1.0 - time <= 1.0
  sums_in_order(first * (1.0 - time), last * time, above_first * (1.0 - time), above_last * time)
}

proof fn sums_in_order(a: F64, b: F64, above_a: F64, above_b: F64) {
  require a <= above_a, b <= above_b
  claim if above_a + above_b < F64.infinity() or a + b > -F64.infinity() {
    a + b <= above_a + above_b
  }

  if above_a.is_finite() and b.is_finite() { prove a + b <= above_a + b }
}

// If the boxes around a pair's two features are apart at a tick, a wall of one parts the features.
pub proof fn boxes_part(
  pair: Pair,
  start: [Point],
  end: [Point],
  gap: F64,
  distance: F64,
  first: SweptBox,
  second: SweptBox,
  since: Tick,
  tick: Int,
) {
  require is_in_range(pair, start, end), 0.0 <= distance <= gap <= 1e20
  require first.is_apart_at(second, since, tick)
  require tracks_of(pair, start, end) is some(tracks) and every k in 0..4 {
    (if k < split(pair) { first } else { second }).encloses(box_of(tracks[k], gap, since))
  }

  claim is_parted_at(pair, start, end, distance, tick)

  prove every slice: Span, axis: Axis {
    if first.is_below_during(second, axis, since, slice)
        or second.is_below_during(first, axis, since, slice) {
      is_parted(pair, start, end, distance, fraction_at(slice.from), fraction_at(slice.to))
    }
  } by {
    is_above = second.is_below_during(first, axis, since, slice)
    plane = wall(axis, if is_above { 1.0 } else { -1.0 }, slice)
    if tracks_of(pair, start, end) is some(tracks) {
      prove every i in 0..split(pair), j in split(pair)..4 {
        plane.parts(tracks[i], tracks[j], distance)
      } by {
        if is_above {
          wall_parts(tracks[i], tracks[j], first, second, gap, distance, axis, since, slice)
        } else {
          wall_parts(tracks[j], tracks[i], second, first, gap, distance, axis, since, slice)
        }
      }
    }

    parted_by(plane, pair, start, end, distance)
  }
}

spec fn box_of(track: Track, gap: F64, since: Tick) -> SweptBox {
  around_vertex(track.start, track.end, gap).cut_once(since)
}

// A plane that faces up or down an axis, for a whole slice.
spec fn wall(axis: Int, sign: F64, slice: Span) -> Plane {
  direction = facing(axis, sign)
  Plane {
    from: fraction_at(slice.from),
    to: fraction_at(slice.to),
    first: direction,
    last: direction,
  }
}

spec fn facing(axis: Int, sign: F64) -> Point {
  vec3(
    if axis == 0 { sign } else { 0.0 },
    if axis == 1 { sign } else { 0.0 },
    if axis == 2 { sign } else { 0.0 },
  )
}

proof fn wall_parts(
  p: Track,
  q: Track,
  above: SweptBox,
  below: SweptBox,
  gap: F64,
  distance: F64,
  axis: Int,
  since: Tick,
  slice: Span,
) {
  require 1e-20 <= max(p.size(), q.size()) <= 1e20, 0.0 <= distance <= gap <= 1e20
  require above.encloses(box_of(p, gap, since)), below.encloses(box_of(q, gap, since))
  require below.is_below_during(above, axis, since, slice), since < ticks_per_step
  claim wall(axis, 1.0, slice).parts(p, q, distance)
    and wall(axis, -1.0, slice).parts(q, p, distance)

  reach = max(p.size(), q.size())
  size_is_a_limit(p, reach)
  inner_box_is_below(
    box_of(q, gap, since),
    box_of(p, gap, since),
    below,
    above,
    axis,
    since,
    slice.from,
  )
  inner_box_is_below(
    box_of(q, gap, since),
    box_of(p, gap, since),
    below,
    above,
    axis,
    since,
    slice.to,
  )
  vertices_apart(p, q, gap, distance, reach, axis, since, slice.from)
  vertices_apart(p, q, gap, distance, reach, axis, since, slice.to)
  heights_along_wall(p, q, distance, reach, axis, 1.0, slice)
  heights_along_wall(q, p, distance, reach, axis, -1.0, slice)
}

// The vertex's coordinate at a tick, as the caller would blend it.
spec fn coordinate(track: Track, axis: Int, tick: Tick) -> F64 {
  if not 0 <= axis < 3 { return 0.0 }
  mixed(track.start.component(axis), track.end.component(axis), fraction_at(tick))
}

spec fn mixed(first: F64, last: F64, time: F64) -> F64 { first + (last - first) * time }

// Where a wall is at a tick, once its box has been cut down to the time from `since`.
spec fn wall_at(first: F64, last: F64, since: Tick, tick: Tick) -> F64 {
  cut = if since == 0 { first } else { blend(first, last, fraction_at(since)) }
  if tick == ticks_per_step {
    last
  } else if tick <= since {
    cut
  } else {
    blend(cut, last, share_at(tick, since))
  }
}

proof fn vertices_apart(
  p: Track,
  q: Track,
  gap: F64,
  distance: F64,
  reach: F64,
  axis: Int,
  since: Tick,
  tick: Tick,
) {
  require reach == max(p.size(), q.size()), 1e-20 <= reach <= 1e20, 0.0 <= distance <= gap <= 1e20
  require p.is_within(reach), q.is_within(reach), since < ticks_per_step
  require box_of(q, gap, since).is_below_when(box_of(p, gap, since), axis, since, tick)
  claim coordinate(p, axis, tick) - coordinate(q, axis, tick) > distance + 1.25e-14 * reach

  (p_pad, q_pad) = (padding_for(p.start, p.end, gap), padding_for(q.start, q.end, gap))
  padding_covers(p, gap)
  padding_covers(q, gap)
  (p0, p1, q0, q1) =
    (p.start.component(axis), p.end.component(axis), q.start.component(axis), q.end.component(axis))
  (low, high) =
    (wall_at(p0 - p_pad, p1 - p_pad, since, tick), wall_at(q0 + q_pad, q1 + q_pad, since, tick))
  (above, below) = (around_vertex(p.start, p.end, gap), around_vertex(q.start, q.end, gap))
  rest_is_below(below, above, axis, since, tick)
  prove identical(above.low[axis], p0 - p_pad) and identical(above.low[axis + 3], p1 - p_pad)
  prove identical(below.high[axis], q0 + q_pad) and identical(below.high[axis + 3], q1 + q_pad)
  wall_follows(p0, p1, -p_pad, p0 - p_pad, p1 - p_pad, reach, since, tick)
  wall_follows(q0, q1, q_pad, q0 + q_pad, q1 + q_pad, reach, since, tick)
  walls_apart(
    coordinate(p, axis, tick),
    coordinate(q, axis, tick),
    low,
    high,
    p_pad,
    q_pad,
    gap,
    distance,
    reach,
  )
}

proof fn rest_is_below(a: SweptBox, b: SweptBox, axis: Axis, since: Tick, tick: Tick) {
  require since < ticks_per_step,
    a.cut_once(since).is_below_when(b.cut_once(since), axis, since, tick)
  claim wall_at(a.high[axis], a.high[axis + 3], since, tick)
    < wall_at(b.low[axis], b.low[axis + 3], since, tick)
  claim since <= tick and if since < tick < ticks_per_step { 0.0 < share_at(tick, since) < 1.0 }
}

// A wall stays its padding away from its vertex, but for rounding.
spec fn is_beside(place: F64, vertex: F64, padding: F64, reach: F64) -> Bool {
  vertex.abs() <= 1.001 * reach and is_close(place, vertex + padding, 7e-15, extent(padding, reach))
}

// No wall is farther than this from the origin.
spec fn extent(padding: F64, reach: F64) -> F64 { 1.001 * (reach + padding.abs()) }

spec fn is_close(a: F64, b: F64, share: F64, size: F64) -> Bool {
  a.abs() <= 1.1 * size and b.abs() <= 1.1 * size and (a - b).abs() <= share * size
}

proof fn wall_follows(
  start: F64,
  end: F64,
  padding: F64,
  first: F64,
  last: F64,
  reach: F64,
  since: Tick,
  tick: Tick,
) {
  require 1e-20 <= reach <= 1e20, start.abs() <= reach, end.abs() <= reach, padding.abs() <= 1e21
  require identical(first, start + padding), identical(last, end + padding), since <= tick
  require if since < tick < ticks_per_step { 0.0 < share_at(tick, since) < 1.0 }

  spec vertex = mixed(start, end, fraction_at(tick))
  claim is_beside(wall_at(first, last, since, tick), vertex, padding, reach)

  (cut_at, time, size) = (fraction_at(since), fraction_at(tick), extent(padding, reach))
  prove 0.0 <= cut_at <= time <= 1.0
  prove 1e-20 <= size <= 1e22 and first.abs() <= size and last.abs() <= size
  if since < tick < ticks_per_step {
    prove cut_at <= 1.0 - 1e-16
    shares_add_up(cut_at, time)
    blends_add_up(first, last, cut_at, share_at(tick, since), time, size)
  } else {
    blend_at_an_end(first, last, time, size)
  }

  blend_follows(start, end, padding, reach, time)
  errors_add_up(wall_at(first, last, since, tick), blend(first, last, time), vertex + padding, size)
}

// Going a share of the way from `cut_at` to the end comes to `time`.
spec fn are_one_time(cut_at: F64, share: F64, time: F64) -> Bool {
  (cut_at + (1.0 - cut_at) * share - time).abs() <= 5e-16
}

proof fn shares_add_up(cut_at: F64, time: F64) {
  require 0.0 <= cut_at <= 1.0 - 1e-16, cut_at <= time <= 1.0
  claim are_one_time(cut_at, (time - cut_at) / (1.0 - cut_at), time)
}

proof fn blends_add_up(first: F64, last: F64, cut_at: F64, share: F64, time: F64, size: F64) {
  require 1e-20 <= size <= 1e22, first.abs() <= size, last.abs() <= size
  require 0.0 <= cut_at <= 1.0, 0.0 <= share <= 1.0, 0.0 <= time <= 1.0
  require are_one_time(cut_at, share, time)

  spec cut = blend(first, last, cut_at)
  claim is_close(blend(cut, last, share), blend(first, last, time), 4e-15, size)
  claim if cut_at == 0.0 {
    is_close(blend(first, last, share), blend(first, last, time), 4e-15, size)
  }

  prove cut.abs() <= 1.01 * size
  prove blend(cut, last, share).abs() <= 1.1 * size
  prove blend(first, last, share).abs() <= 1.1 * size
    and blend(first, last, time).abs() <= 1.1 * size
}

proof fn blend_at_an_end(first: F64, last: F64, time: F64, size: F64) {
  require 1e-20 <= size <= 1e22, first.abs() <= size, last.abs() <= size, 0.0 <= time <= 1.0

  spec blended = blend(first, last, time)
  claim is_close(blended, blended, 4e-15, size)
  claim if time == 0.0 { is_close(first, blended, 4e-15, size) }
  claim if time == 1.0 { is_close(last, blended, 4e-15, size) }
}

proof fn blend_follows(start: F64, end: F64, padding: F64, reach: F64, time: F64) {
  require 1e-20 <= reach <= 1e20, start.abs() <= reach, end.abs() <= reach, padding.abs() <= 1e21
  require 0.0 <= time <= 1.0

  spec vertex = mixed(start, end, time)
  spec place = blend(start + padding, end + padding, time)
  claim vertex.abs() <= 1.001 * reach
  claim is_close(place, vertex + padding, 2.2e-15, extent(padding, reach))
}

proof fn errors_add_up(a: F64, b: F64, c: F64, size: F64) {
  require 1e-20 <= size <= 1e22, is_close(a, b, 4e-15, size), is_close(b, c, 2.2e-15, size)
  claim is_close(a, c, 7e-15, size)
}

spec fn is_half(padding: F64, gap: F64) -> Bool {
  0.0 <= padding and gap * 0.5 - 1e-40 <= padding <= 1e21
}

spec fn is_ample(padding: F64, gap: F64, size: F64) -> Bool {
  gap * (0.5 + 2e-14) + size * 2.9e-14 <= padding <= 1e21
}

spec fn are_ample(a: F64, b: F64, gap: F64, size: F64) -> Bool {
  (is_ample(a, gap, size) and is_half(b, gap)) or (is_ample(b, gap, size) and is_half(a, gap))
}

proof fn padding_covers(track: Track, gap: F64) {
  require track.size() <= 1e20, 0.0 <= gap <= 1e20

  spec padding = padding_for(track.start, track.end, gap)
  claim is_half(padding, gap)
  claim if track.size() >= 1e-20 { is_ample(padding, gap, track.size()) }

  size_is_a_limit(track, 1e20)
  size = max(track.start.abs().max(track.end.abs()).max_abs_component(), F64.smallest_normal())
  prove 0.0 <= track.size() <= size <= 1e20
  padding_from_size(size, track.size(), gap)
}

proof fn padding_from_size(size: F64, least: F64, gap: F64) {
  require 0.0 <= least <= size <= 1e20, 0.0 <= gap <= 1e20

  spec padding = gap * (0.5 + margin) + size * margin
  claim is_half(padding, gap)
  claim if least >= 1e-20 { is_ample(padding, gap, least) }
}

proof fn walls_apart(
  p: F64,
  q: F64,
  low: F64,
  high: F64,
  p_pad: F64,
  q_pad: F64,
  gap: F64,
  distance: F64,
  reach: F64,
) {
  require 1e-20 <= reach <= 1e20,
    0.0 <= distance <= gap <= 1e20,
    are_ample(p_pad, q_pad, gap, reach)
  require is_beside(low, p, -p_pad, reach), is_beside(high, q, q_pad, reach), high < low
  claim p - q > distance + 1.25e-14 * reach
}

proof fn heights_along_wall(
  p: Track,
  q: Track,
  distance: F64,
  reach: F64,
  axis: Int,
  sign: F64,
  slice: Span,
) {
  require 0 <= axis < 3,
    reach == max(p.size(), q.size()),
    1e-20 <= reach <= 1e20,
    0.0 <= distance <= 1e20
  require p.is_within(reach), q.is_within(reach)

  spec high = if sign == 1.0 { p } else { q }
  spec low = if sign == 1.0 { q } else { p }

  require sign == 1.0 or sign == -1.0
  require coordinate(high, axis, slice.from) - coordinate(low, axis, slice.from)
    > distance + 1.25e-14 * reach
  require coordinate(high, axis, slice.to) - coordinate(low, axis, slice.to)
    > distance + 1.25e-14 * reach

  claim wall(axis, sign, slice).parts(p, q, distance)

  height_at_an_end(p, q, slice.from, distance, reach, axis, sign)
  height_at_an_end(p, q, slice.to, distance, reach, axis, sign)
  mean_is_clear(
    offset(p, q, fraction_at(slice.from)).dot(facing(axis, sign)),
    offset(p, q, fraction_at(slice.to)).dot(facing(axis, sign)),
    distance,
    reach,
  )
}

spec fn is_clear(height: F64, distance: F64, reach: F64) -> Bool {
  distance + 1.15e-14 * reach < height <= 3.0 * reach
}

proof fn mean_is_clear(before: F64, after: F64, distance: F64, reach: F64) {
  require 1e-20 <= reach <= 1e20, 0.0 <= distance <= 1e20
  require is_clear(before, distance, reach), is_clear(after, distance, reach)

  spec least = distance + spare * reach
  claim before > least and after > least and 0.5 * (after + before) > least
}

proof fn height_at_an_end(
  p: Track,
  q: Track,
  tick: Tick,
  distance: F64,
  reach: F64,
  axis: Int,
  sign: F64,
) {
  require 0 <= axis < 3, 1e-20 <= reach <= 1e20, 0.0 <= distance <= 1e20
  require p.is_within(reach), q.is_within(reach), sign == 1.0 or sign == -1.0

  spec a = coordinate(p, axis, tick)
  spec b = coordinate(q, axis, tick)

  require (if sign == 1.0 { a - b } else { b - a }) > distance + 1.25e-14 * reach

  claim is_clear(offset(p, q, fraction_at(tick)).dot(facing(axis, sign)), distance, reach)

  between = offset(p, q, fraction_at(tick))
  offset_is_within(p, q, fraction_at(tick), reach)
  prove identical(between.component(axis), a - b) by { cases axis }
  height_along_wall(between, reach, axis, sign)
  if sign == 1.0 { stays_clear(a, b, distance, reach) } else { stays_clear(b, a, distance, reach) }
}

proof fn height_along_wall(point: Point, reach: F64, axis: Int, sign: F64) {
  require 0 <= axis < 3,
    1e-20 <= reach <= 1e20,
    is_within(point, 2.001 * reach),
    sign == 1.0 or sign == -1.0
  claim point.dot(facing(axis, sign)) == point.component(axis) * sign

  cases axis, sign == 1.0
}

proof fn stays_clear(a: F64, b: F64, distance: F64, reach: F64) {
  require 1e-20 <= reach <= 1e20, 0.0 <= distance <= 1e20
  require a.abs() <= 1.001 * reach, b.abs() <= 1.001 * reach, a - b > distance + 1.25e-14 * reach
  claim is_clear((a - b) * 1.0, distance, reach) and is_clear((b - a) * -1.0, distance, reach)
}
