// Draws scenes at two sizes, to see how the work grows with the mesh.

import meshsweep { Point }
import random { Rng }
import vectors { vec3 }
import ../support/awkward
import ../support/scene { Scene }

// The work of a step and of an advance, which both have to find a contact.
fn work_of(scene: Scene, gap: F64) -> (Size, Size) {
  spaced = Scene { ..scene, gap }
  (step, advance) = (spaced.step(), spaced.advance())
  expect step.outcome == :contact and advance.outcome == :contact
  (step.work, advance.work)
}

// The large scene has 9 times the mesh and the contacts, so their product would be 81 times.
fn expect_steady_growth(small: Scene, large: Scene, gap: F64) {
  (less, more) = (work_of(small, gap), work_of(large, gap))
  expect more.0 <= 14 * less.0 and more.1 <= 14 * less.1
}

// A unit sheet passes through another, which lies still, along `way`. The sheets face `normal`.
fn passing(side: Int, normal: Point, way: Point) -> Scene {
  across = normal.unit_perpendicular() else panic("it isn't zero")
  along = normal.cross(across)
  var scene = Scene {}
  for (shift, reach) in [(0.0, 0.0), (0.3, 1.0)] {
    scene.add_sheet(side, (x, y) => {
      point = (across * (x + shift) + along * (y + 2.0 * shift)) / F64(side)
      (point - way * (0.4 * reach), point + way * (0.6 * reach))
    })
  }

  scene
}

fn direction(edit rng: Rng) -> Point { awkward.point(edit rng).normalize_or_zero() }

test "the work grows with the mesh and the contacts, whichever way a sheet faces and moves" {
  var rng = random.new(each(0..6))
  normal = if rng.chance(0.3) { vec3(0.0, 0.0, 1.0) } else { direction(edit rng) }
  way = normal * 1.5 + direction(edit rng)
  expect_steady_growth(passing(6, normal, way), passing(18, normal, way), 1e-4)
}

// The default budget has a thousand for each triangle, so that's all that a large mesh can count
// on.
test "a thick sheet lands on another for a thousand tests a triangle, however it slides or stretches" {
  var rng = random.new(each(0..4))
  var scene = Scene { gap: 1.0 + 0.25 * rng.float(), is_excusing: true }
  stretch = 0.9 + 0.3 * rng.float()
  drift = awkward.point(edit rng) * 80.0
  scene.add_sheet(14, (x, y) => (vec3(x, y, 0.0), vec3(x, y, 0.0)))
  scene.add_sheet(
    14,
    (x, y) => (vec3(x, y, 50.0) - drift, vec3(x * stretch, y * stretch, -50.0) + drift),
  )

  step = scene.step(budget: 1000 * scene.triangles.size)
  expect step.outcome == :contact and step.too_close.is_empty()
}

// Scales each of the scene's starts about a point, by the same factors, to give its end.
fn squashed(scene: Scene, center: Point, factors: Point) -> Scene {
  Scene { ..scene, end: scene.start.map(point => center + (point - center).times(factors)) }
}

// Level squares, whose sides are out of line by up to `scatter`.
fn stack(count: Int, scatter: F64) -> Scene {
  var rng = random.new(1), scene = Scene {}
  for layer in 0..count {
    corner = vec3(rng.float() * scatter, rng.float() * scatter, 0.01 * F64(layer))
    scene.add_sheet(1, (x, y) => (corner + vec3(x, y, 0.0), corner + vec3(x, y, 0.0)))
  }

  scene
}

fn ball(side: Int) -> Scene {
  var scene = Scene {}
  scene.add_ball(side, vec3(1.0, 1.0, 1.0), vec3(1.0, 1.0, 1.0))
  scene
}

test "the work grows with the mesh and the contacts when a stack is squashed flat or inside out" {
  var rng = random.new(each(0..2))
  (center, factors) = (awkward.point(edit rng), vec3(1.0, 1.0, each(0.0, -rng.float())))
  scatter = 0.9 * rng.float()
  (small, large) = (stack(12, scatter), stack(108, scatter))
  expect_steady_growth(squashed(small, center, factors), squashed(large, center, factors), 0.001)
}

// A ball with fewer triangles than the small one hasn't enough to give each its usual neighbors.
test "the work grows with the mesh and the contacts when a ball is shrunk to a point or past it" {
  set_time_limit(120s)
  var rng = random.new(each(0..2))
  (center, factors) = (awkward.point(edit rng), vec3(1.0, 1.0, 1.0) * each(0.0, -rng.float()))
  expect_steady_growth(
    squashed(ball(4), center, factors),
    squashed(ball(12), center, factors),
    0.001,
  )
}
