// Checks the allowance for rounding from both sides. It's a share of a pair's largest coordinate,
// whichever vertex has that, along whichever axis, and at whichever end of the step.

import meshsweep { Mesh, Point, Step, Triangle }
import random
import vectors { vec3 }
import ../support/random_scenes { whole_point }
import ../support/scene { floor }

// Rounding may add up to 68 parts in 2^53, by the sum in motion.stet. README.md gives the most.
const least_allowance = (68.0).ldexp(-53)
const most_allowance = 1e-13

const largest = 1e9

// One pair in two poses. In `near` it's outside the gap by a given share of `largest`. In `far`
// it's well apart, and only one coordinate is large.
data Poses { triangles: List<Triangle>, near: List<Point>, far: List<Point>, gap: F64 }

// Every kind of pair, with each of its coordinates as the large one, and parted along each axis.
fn each_poses(share: F64) -> Poses {
  (is_vertex_face, gap) = (each(true, false), each(0.0, 0.25))
  (stray, stray_axis, turns) = (each(0..4), each(0..3), each(0..3))
  lifted = if is_vertex_face { 1 } else { 2 }
  flat: List<Point> = if is_vertex_face {
    [vec3(0.0, 0.0, 0.0)] + floor
  } else {
    [vec3(-1.0, 0.0, 0.0), vec3(1.0, 0.0, 0.0), vec3(0.0, -1.0, 0.0), vec3(0.0, 1.0, 0.0)]
  }

  var near = copy flat, far = copy flat
  for k in 0..lifted { (near[k].z, far[k].z) = (gap + share * largest, 2.0) }
  match stray_axis {
    0 => far[stray].x = largest
    1 => far[stray].y = -largest
    else => far[stray].z = if stray < lifted { largest } else { -largest }
  }

  Poses {
    triangles: if is_vertex_face { [[1, 2, 3]] } else { [[0, 1, 1], [2, 3, 3]] },
    near: near.map(point => turned(point, turns)),
    far: far.map(point => turned(point, turns)),
    gap,
  }
}

fn turned(point: Point, turns: Int) -> Point {
  [point, vec3(point.z, point.x, point.y), vec3(point.y, point.z, point.x)][turns]
}

fn Poses.closing(self) -> Step { Mesh(@triangles, 4).safe_step(@far, @near, @gap) }
fn Poses.parting(self) -> Step { Mesh(@triangles, 4).safe_step(@near, @far, @gap) }

test "a pair that rounding could put within the gap counts as within it" {
  poses = each_poses(least_allowance)
  expect poses.closing().outcome == :contact and poses.closing().too_close.is_empty()
  expect poses.parting().too_close.size == 1
}

test "a pair that's farther out than README.md allows for is left alone" {
  poses = each_poses(most_allowance)
  for step in [poses.closing(), poses.parting()] {
    expect step.outcome == :clear and step.too_close.is_empty()
  }
}

test "a pair that began too close can't close in by more than README.md allows for" {
  height = each(0.25, 1e-9, 1e-12)
  start = [vec3(0.0, 0.0, height)] + floor
  end = [vec3(0.0, 0.0, height - most_allowance)] + floor
  step = Mesh([[1, 2, 3]], 4).safe_step(start, end, 0.5)
  expect step.outcome == :contact and step.too_close == step.limits
}

test "a gap that's too small to halve still counts" {
  least = (1.0).ldexp(-1074)
  points = [vec3(0.0, 0.0, 0.0), vec3(least, 0.0, 0.0)]
  expect Mesh([[1, 1, 1]], 2).safe_step(points, points, least).too_close.size == 1
}

test "a small pair that flies far away is stopped before its vertex lands on its face" {
  start = [vec3(4.0, 4.0, 4.0), vec3(1.0, 5.0, -3.0), vec3(-3.0, 3.0, -2.0), vec3(-5.0, -2.0, 3.0)]
  end = [
    vec3(-337438101.0, 510501534.0, 821713745.0),
    vec3(-541746729.0, 562110364.0, 1395316338.0),
    vec3(-1273926354.0, 518358866.0, -84898009.0),
    vec3(803358780.0, 451035372.0, 1154722906.0),
  ]

  expect Mesh([[1, 2, 3]], 4).safe_step(start, end, 0.0).outcome == :contact
}

// The coordinates are whole numbers, so the features touch exactly.
test "features that end touching are stopped, however much they grow or shrink" (seed: u64) {
  var rng = random.new(seed)
  for _ in 0..50 {
    (start_reach, end_reach) = (1 << rng.below(50), 1 << rng.below(50))
    start = List.filled_by(4, _ => whole_point(edit rng, start_reach))
    hit = whole_point(edit rng, end_reach)
    (u, v) = (whole_point(edit rng, end_reach), whole_point(edit rng, end_reach))
    on_face = Mesh([[1, 2, 3]], 4).safe_step(start, [hit, hit + u, hit + v, hit - u - v], 0.0)
    crossed =
      Mesh([[0, 1, 1], [2, 3, 3]], 4).safe_step(start, [hit + u, hit - u, hit + v, hit - v], 0.0)
    expect on_face.fraction < 1.0 and crossed.fraction < 1.0
  }
}
