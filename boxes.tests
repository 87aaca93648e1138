import random
import vectors { vec3 }
import ./support/awkward

fn along_x(from: F64, to: F64, gap: F64) -> SweptBox {
  around_vertex(vec3(from, 0.0, 0.0), vec3(to, 0.0, 0.0), gap)
}

test "boxes overlap if they come within the gap" {
  expect along_x(0.0, 0.0, 1.0).may_overlap(along_x(5.0, 1.0, 1.0))
  expect along_x(5.0, 0.0, 1.0).may_overlap(along_x(6.0, 9.0, 1.0))
  expect not along_x(0.0, 0.0, 1.0).may_overlap(along_x(5.0, 1.001, 1.0))
}

test "boxes that swap places overlap on the way" {
  expect along_x(0.0, 9.0, 0.0).may_overlap(along_x(9.0, 0.0, 0.0))
}

test "a box doesn't overlap one that it only follows" {
  expect not along_x(0.0, 100.0, 0.5).may_overlap(along_x(1.0, 101.0, 0.5))
}

test "boxes that are only a rounding error apart overlap" {
  expect along_x(1e9, 1e9, 0.0).may_overlap(along_x(1e9 + 1e-6, 1e9 + 1e-6, 0.0))
}

test "a joined box covers what's between its parts" {
  edge = along_x(0.0, 10.0, 0.0).join(along_x(2.0, 12.0, 0.0))
  expect edge.may_overlap(along_x(1.0, 11.0, 0.0))
  expect not edge.may_overlap(along_x(3.0, 13.0, 0.0))
}

test "boxes that overlap along each axis in turn, but never along all at once, don't meet" {
  still = around_vertex(vec3(0.0, 0.0, 0.0), vec3(0.0, 0.0, 0.0), 1.0)
  passing = around_vertex(vec3(-9.0, 0.0, 2.0), vec3(2.0, 0.0, -9.0), 1.0)
  expect still.may_overlap(passing) and not still.may_meet(passing)
}

// How far apart the boxes are at one time, along the axis that parts them most.
fn room_between(a: SweptBox, b: SweptBox, time: F64) -> F64 {
  var room = -F64.infinity()
  for (below, above) in [(a, b), (b, a)] {
    for axis in 0..3 {
      (before, after) =
        (above.low[axis] - below.high[axis], above.low[axis + 3] - below.high[axis + 3])
      room = max(room, before + (after - before) * time)
    }
  }

  room
}

test "boxes are apart until the tick that's given, and overlap then" (seed: u64) {
  var rng = random.new(seed)
  for _ in 0..20 {
    [a, b] = List.filled_by(2, _ => {
      around_vertex(awkward.point(edit rng), awkward.point(edit rng), 0.1 * rng.float())
    }) else panic("there are two")

    until = fraction_at(a.apart_until(b))
    expect until == 1.0 or room_between(a, b, until) <= 1e-13
    expect until == 0.0 or every k in 0..=50 { room_between(a, b, until * F64(k) / 50.0) > 0.0 }
  }
}
