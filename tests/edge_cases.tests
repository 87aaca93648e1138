// Tries all three calls on small scenes at the edges of the rules, whose answers are known.

import meshsweep { Mesh, Point }
import vectors { vec3 }
import ../support/answers { are_on_time, contact_names, contact_times, names, stops_at }
import ../support/scene { Scene, floor, over_floor, square }

const up = vec3(0.0, 0.0, 1.0)

// The words that a step and an advance both refuse the scene with.
fn refusal(scene: Scene, tolerance: F64) -> Text {
  of_step = "{scene.step(tolerance)}" catch problem { "{problem}" }
  of_advance = "{scene.advance(tolerance)}" catch problem { "{problem}" }
  expect of_step == of_advance
  of_step
}

test "a call with several problems is refused for its start, end, gap and tolerance, in that order" {
  var scene = over_floor([], [vec3(F64.nan(), 0.0, 1.0)], [], gap: -1.0)
  expect refusal(scene, 2.0) == "vertex 3 has a position that isn't finite"

  scene.start[3] = up
  expect refusal(scene, 2.0) == "the mesh has 4 vertices, but got 3 positions"

  scene.end.push(up)
  expect refusal(scene, 2.0) == "the gap has to be finite, and 0 or more"

  scene.gap = 0.1
  expect refusal(scene, 2.0) == "the tolerance has to be from 0 to 1"
}

test "a mesh is refused by the index of the triangle that names a missing vertex" {
  words = "{Mesh([[0, 1, 4]], 4).vertex_count}" catch problem { "{problem}" }
  expect words == "triangle 0 names a vertex that the mesh doesn't have"
}

test "a triangle that's listed twice is met and crossed as two faces" {
  scene = over_floor([[0, 1, 2]], [up], [-up])
  (step, advance) = (scene.step(), scene.advance())
  expect stops_at(step, 0.45)
  expect names(step.limits) == ["vertex 3 and face 0", "vertex 3 and face 1"]
  expect contact_names(advance) == names(step.limits)
  expect are_on_time(contact_times(advance), [0.45, 0.45])

  check = over_floor([[0, 1, 2], [3, 4, 4]], [up, -up], [-up, -up]).check()
  expect check.outcome == :crossed
  expect check.crossings.map(pair => pair.text()) == ["edge 3-4 and face 0", "edge 3-4 and face 1"]
}

test "a vertex that's too close to one face can't slide into the gap of the next" {
  scene = Scene {
    triangles: [[0, 1, 2], [0, 2, 3]],
    start: square + [vec3(0.75, 0.25, 0.05)],
    end: square + [vec3(0.25, 0.75, 0.05)],
    gap: 0.1,
  }

  (step, advance, time) = (scene.step(), scene.advance(), 0.377526)
  expect names(step.too_close) == ["vertex 4 and face 0"] and advance.too_close == step.too_close
  expect stops_at(step, time, early: 1e-5) and names(step.limits) == ["vertex 4 and face 1"]
  expect contact_names(advance) == ["vertex 4 and face 1"]
  expect are_on_time(advance.fractions, [time, 1.0, time, time, time])
}

test "an edge in a face's plane that ends just short of one side doesn't cross it" {
  (far, close) = (vec3(-0.25, 1.5, 0.0), vec3(-0.25, 0.75, 0.0))
  ends: List<Point> = each([far, close], [close, far])
  corners = each([0, 1, 2], [0, 2, 1], [1, 0, 2], [1, 2, 0], [2, 0, 1], [2, 1, 0])
  expect Mesh([corners, [3, 4, 4]], 5).check_crossings(floor + ends).outcome == :clean
}
