import random
import vectors { vec3 }
import ./support/awkward
import ./support/exact
import ./support/scene { floor }

fn over_face(from_height: F64, to_height: F64) -> Motion {
  Motion(
    awkward.pair(true),
    [vec3(0.0, 0.0, from_height)] + floor,
    [vec3(0.0, 0.0, to_height)] + floor,
  )
}

test "a vertex that passes through a face is never called apart from it" {
  motion = over_face(1.0, -1.0)
  least = motion.clearance(0.0).floor
  expect motion.judge(least, 0.0, 1.0) == :unsure
  expect motion.judge(least, 0.0, 0.5) == :meets
  expect motion.judge(least, 0.5, 1.0) == :meets
  expect motion.judge(least, 0.0, 0.4375) == :apart
}

test "a pair is too close if it begins at the gap or within it" {
  expect over_face(each(0.0, 0.125, 0.25), 1.0).clearance(0.25).is_too_close
  expect not over_face(0.25 + 1e-13, 1.0).clearance(0.25).is_too_close
  expect over_face(0.0, 1.0).clearance(0.0).is_too_close
}

test "a pair that's too close may hold its distance or part, but not close in" {
  (to_height, verdict) =
    each((0.125, Verdict.apart), (1.0, Verdict.apart), (0.124999, Verdict.meets))
  motion = over_face(0.125, to_height)
  expect motion.judge(motion.clearance(0.25).floor, 0.0, 1.0) == verdict
}

test "a face that tilts beneath a nearby vertex is cleared in one slice" {
  (cos, sin) = ((0.01).cos(), (0.01).sin())
  start = [vec3(0.0, 0.0, 0.001)] + floor
  motion = Motion(
    awkward.pair(true),
    start,
    start.map(p => vec3(p.x, p.y * cos - p.z * sin, p.y * sin + p.z * cos)),
  )
  expect motion.judge(motion.clearance(0.0).floor, 0.0, 1.0) == :apart
}

test "each verdict agrees with exact arithmetic, with most of the margin to spare" (seed: u64) {
  var rng = random.new(seed)
  for is_vertex_face in [true, false] {
    pair = awkward.pair(is_vertex_face)
    awkward.Moving { start, end } = awkward.moving_features(edit rng, is_vertex_face)
    motion = Motion(pair, start, end)
    width = (1.0).ldexp(-rng.below(4))
    from = (rng.float() / width).floor() * width
    distances = List.filled_by(
      9,
      k => exact.distance(pair, start, end, from + width * F64(k) / 8.0).root() * motion.scale,
    )

    // Floors just above and below the closest sample are the ones that a bad bound would get wrong.
    closest = distances.min() else panic("there are samples")
    expect motion.judge(closest + margin / 5.0, from, from + width) != :apart
    if closest > margin {
      expect motion.judge(closest - margin / 5.0, from, from + width) != :meets
    }
  }
}
