import big { Integer }
import random
import vectors { vec3 }
import ./support/awkward

const quarter = ticks_per_step / 4

fn along_x(from: F64, to: F64, gap: F64) -> SweptBox {
  around_vertex(vec3(from, 0.0, 0.0), vec3(to, 0.0, 0.0), gap)
}

test "boxes overlap if they come within the gap" {
  expect along_x(0.0, 0.0, 1.0).may_overlap(along_x(5.0, 1.0, 1.0))
  expect along_x(5.0, 0.0, 1.0).may_overlap(along_x(6.0, 9.0, 1.0))
  expect not along_x(0.0, 0.0, 1.0).may_overlap(along_x(5.0, 1.001, 1.0))
}

test "boxes that swap places overlap on the way" {
  expect along_x(0.0, 9.0, 0.0).may_overlap(along_x(9.0, 0.0, 0.0))
}

test "a box doesn't overlap one that it only follows" {
  expect not along_x(0.0, 100.0, 0.5).may_overlap(along_x(1.0, 101.0, 0.5))
}

test "boxes that are only a rounding error apart overlap" {
  expect along_x(1e9, 1e9, 0.0).may_overlap(along_x(1e9 + 1e-6, 1e9 + 1e-6, 0.0))
}

test "a joined box covers what's between its parts" {
  edge = along_x(0.0, 10.0, 0.0).join(along_x(2.0, 12.0, 0.0))
  expect edge.may_overlap(along_x(1.0, 11.0, 0.0))
  expect not edge.may_overlap(along_x(3.0, 13.0, 0.0))
}

test "boxes that overlap along each axis in turn, but never along all at once, don't meet" {
  still = around_vertex(vec3(0.0, 0.0, 0.0), vec3(0.0, 0.0, 0.0), 1.0)
  passing = around_vertex(vec3(-9.0, 0.0, 2.0), vec3(2.0, 0.0, -9.0), 1.0)
  expect still.may_overlap(passing) and still.first_overlap(passing, since: 0) == ticks_per_step
}

// How far apart the boxes are at one time, along the axis that parts them most.
fn room_between(a: SweptBox, b: SweptBox, time: F64) -> F64 {
  var room = -F64.infinity()
  for (below, above) in [(a, b), (b, a)] {
    for axis in 0..3 {
      (before, after) =
        (above.low[axis] - below.high[axis], above.low[axis + 3] - below.high[axis + 3])
      room = max(room, before + (after - before) * time)
    }
  }

  room
}

test "boxes are apart until the tick that's given, and overlap then" (seed: u64) {
  var rng = random.new(seed)
  for _ in 0..20 {
    [a, b] = List.filled_by(2, _ => {
      around_vertex(awkward.point(edit rng), awkward.point(edit rng), 0.1 * rng.float())
    }) else panic("there are two")

    until = fraction_at(a.first_overlap(b, since: 0))
    expect until == 1.0 or room_between(a, b, until) <= 1e-13
    expect until == 0.0 or every k in 0..=50 { room_between(a, b, until * F64(k) / 50.0) > 0.0 }
  }
}

fn overlap_tick(a: SweptBox, b: SweptBox, since: Tick) -> Tick? {
  tick = a.first_overlap(b, since)
  if tick < ticks_per_step { tick } else { none }
}

// When two boxes that cover the whole step overlap, once they've been cut at a tick.
fn overlap_from(a: SweptBox, b: SweptBox, tick: Tick) -> Tick? {
  overlap_tick(a.cut_outward(0, tick), b.cut_outward(0, tick), tick)
}

// The same, if the first is stopped at that tick.
fn overlap_after_stop(a: SweptBox, b: SweptBox, tick: Tick) -> Tick? {
  overlap_tick(a.cut_outward(0, tick).held_still(), b.cut_outward(0, tick), tick)
}

fn is_just_before(found: Tick?, tick: Tick) -> Bool {
  found is some(at) and tick - 1000 <= at <= tick
}

test "boxes first overlap when they come within the gap, and not once they've passed" {
  (moving, still) = (along_x(0.0, 8.0, 1.0), along_x(5.0, 5.0, 1.0))
  expect is_just_before(overlap_from(moving, still, each(0, quarter)), 2 * quarter)
  expect overlap_from(still, moving, 2 * quarter + 9) == 2 * quarter + 9
  expect overlap_from(moving, still, 3 * quarter + 1000) is none
}

test "a box that's stopped is met by one that only followed it" {
  (leader, follower) = (along_x(3.0, 11.0, 1.0), along_x(0.0, 8.0, 1.0))
  expect overlap_from(leader, follower, quarter) is none
  expect is_just_before(overlap_after_stop(leader, follower, quarter), 2 * quarter)
}

test "walls may be at infinity, or farther apart than the largest float" {
  far = F64.max_value()
  (gap, tick) = (each(0.0, far), each(0, 1, quarter))
  (a, b) = (along_x(far, -far, gap), along_x(-far, far, gap))
  expect overlap_from(a, b, tick) is some(at) and at <= 2 * quarter
  expect overlap_after_stop(a, b, tick) is not none
}

// The wall's place at a tick, times the ticks that it covers and a large power of two.
fn exact_wall(first: F64, last: F64, since: Tick, tick: Tick) -> Integer {
  [a, b] = [first, last].filter_map(x => Integer.from_float(x.ldexp(300))) else panic("it's finite")
  a.mul(Integer.from_int(ticks_per_step - tick)).add(b.mul(Integer.from_int(tick - since)))
}

test "rounding never moves a wall inward, or makes an overlap late" (seed: u64) {
  var rng = random.new(seed)
  for _ in 0..20 {
    [a, b, c, d] = List.filled_by(4, _ => (rng.float() - 0.5).ldexp(-rng.below(60))) else {
      panic("there are four")
    }

    since = rng.below(ticks_per_step - 1)
    tick = since + 1 + (rng.below(ticks_per_step - since - 1) >> rng.below(52))
    wall = SweptBox { low: [a, 0.0, 0.0, b, 0.0, 0.0], high: [a, 0.0, 0.0, b, 0.0, 0.0] }
    later = wall.cut_outward(since, tick)
    truth = exact_wall(a, b, since, tick)
    expect exact_wall(later.low[0], later.low[0], since, tick).compare(truth) <= 0
    expect exact_wall(later.high[0], later.high[0], since, tick).compare(truth) >= 0

    other = SweptBox { low: [c, 0.0, 0.0, d, 0.0, 0.0], high: [c, 0.0, 0.0, d, 0.0, 0.0] }
    if overlap_tick(wall, other, since) is some(at) {
      expect (exact_wall(a, b, since, at).compare(exact_wall(c, d, since, at)) < 0) == (a < c)
    }
  }
}
