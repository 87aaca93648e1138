// Excuses near neighbors in scenes whose answers are known, as a user would.

import meshsweep { Options, Point, Step, Triangle }
import vectors { vec3 }
import ../support/answers {
  are_on_time, contact_names, contact_times, is_at, is_on_time, names, stops_at,
}
import ../support/scene { Scene, floor, over_floor }

fn Step.is_free(self) -> Bool { @outcome == :clear and @too_close.is_empty() }

// Two triangles that are narrower than the gap, and get narrower still.
fn strip() -> Scene {
  base: List<Point> = [vec3(0.0, 0.0, 0.0), vec3(1.0, 0.0, 0.0)]
  Scene {
    triangles: [[0, 1, 2], [0, 2, 3]],
    start: base + [vec3(1.0, 0.05, 0.0), vec3(0.0, 0.05, 0.0)],
    end: base + [vec3(1.0, 0.02, 0.0), vec3(0.0, 0.02, 0.0)],
    gap: 0.1,
    is_excusing: true,
  }
}

// Vertex 3 goes from one height to another, over the floor. Vertex 4 lies still, off to one side.
fn lowering(faces: List<Triangle>, from: F64, to: F64) -> Scene {
  aside = vec3(0.0, 1.0, 1.0)
  excusing(over_floor(faces, [vec3(0.0, 0.0, from), aside], [vec3(0.0, 0.0, to), aside]))
}

// Edge 2-3 falls from a height of 1, across edge 0-1.
fn crossing_edges(faces: List<Triangle>, to: F64) -> Scene {
  still: List<Point> = [vec3(-1.0, 0.0, 0.0), vec3(1.0, 0.0, 0.0)]
  Scene {
    triangles: [[0, 1, 1], [2, 3, 3]] + faces,
    start: still + [vec3(0.0, -1.0, 1.0), vec3(0.0, 1.0, 1.0)],
    end: still + [vec3(0.0, -1.0, to), vec3(0.0, 1.0, to)],
    gap: 0.1,
    is_excusing: true,
  }
}

// A level grid of squares of side 0.02, which shrinks by a tenth.
fn sheet(squares: Int, gap: F64) -> Scene {
  var scene = Scene { gap, is_excusing: true }
  scene.add_shrinking(squares, 0.0, 0.0)
  scene
}

fn excusing(scene: Scene) -> Scene { Scene { ..scene, is_excusing: true } }
fn not_excusing(scene: Scene) -> Scene { Scene { ..scene, is_excusing: false } }

expect not Options {}.excuse_near_neighbors

test "a strip that's narrower than the gap can shrink, but only if near neighbors are excused" {
  advance = strip().advance()
  expect strip().step().is_free()
  expect advance.outcome == :clear and advance.too_close.is_empty()
  expect advance.positions == strip().end

  step = not_excusing(strip()).step()
  expect stops_at(step, 0.0) and step.too_close == step.limits
  expect names(step.limits) == ["vertex 1 and face 1", "vertex 3 and face 0", "edges 0-1 and 2-3"]
}

test "a loose vertex keeps the gap, and the neighbors of what it stops are still excused" {
  var scene = strip()
  scene.start.push(vec3(0.75, 0.01, 1.0))
  scene.end.push(vec3(0.75, 0.01, -1.0))
  (step, advance) = (scene.step(), scene.advance())
  expect stops_at(step, 0.45) and step.too_close.is_empty()
  expect names(step.limits) == ["vertex 4 and face 0"]
    and contact_names(advance) == names(step.limits)
  expect are_on_time(advance.fractions, [0.45, 0.45, 0.45, 1.0, 0.45])
}

test "a vertex that's one edge from a face may come within the gap of it" {
  scene = excusing(over_floor([[2, 3, 3]], [vec3(0.0, 0.0, 1.0)], [vec3(0.0, 0.0, 0.05)]))
  expect scene.step().is_free() and stops_at(not_excusing(scene).step(), 0.9 / 0.95)
}

test "a vertex that's two edges from a face may not come within the gap of it" {
  step = lowering([[2, 4, 4], [3, 4, 4]], 1.0, 0.05).step()
  expect stops_at(step, 0.9 / 0.95) and names(step.limits) == ["vertex 3 and face 0"]
}

test "two edges may come within the gap if a third joins them" {
  expect crossing_edges([[1, 2, 2]], 0.05).step().is_free()

  step = crossing_edges([], 0.05).step()
  expect stops_at(step, 0.9 / 0.95) and names(step.limits) == ["edges 0-1 and 2-3"]
}

test "a sheet shrinks until features that are two edges apart come to the gap" {
  step = sheet(10, 0.026).step()
  expect stops_at(step, 0.807612, early: 1e-5) and step.too_close.is_empty()

  unpaid = sheet(10, 0.026).step(budget: 0)
  expect unpaid.outcome == :out_of_budget and unpaid.fraction == 0.0 and unpaid.work == 0
}

test "a grid allows any gap below its squares' diagonal, or half of that if none are excused" {
  diagonal = 0.02 * (2.0).sqrt()
  (is_excusing, limit) = each((true, diagonal), (false, diagonal / 2.0))
  expect Scene { ..sheet(4, limit - 1e-9), is_excusing }.step().too_close.is_empty()
  expect not Scene { ..sheet(4, limit), is_excusing }.step().too_close.is_empty()
}

test "near neighbors are still stopped before they touch" {
  (scene, pair, time, normal_z) = each(
    (lowering([[2, 3, 3]], 1.0, -1.0), "vertex 3 and face 0", 0.4995, 1.0),
    (lowering([[2, 3, 3]], 0.05, -0.15), "vertex 3 and face 0", 0.245, 1.0),
    (crossing_edges([[1, 2, 2]], -1.0), "edges 0-1 and 2-3", 0.4995, -1.0),
  )
  (step, advance) = (scene.step(), scene.advance())
  expect stops_at(step, time) and names(step.limits) == [pair] and step.too_close.is_empty()
  expect contact_names(advance) == [pair] and is_on_time(advance.fractions[3], time)
  expect 0.001 < advance.contacts[0].distance <= 0.001 + 1e-5
    and advance.contacts[0].normal == vec3(0.0, 0.0, normal_z)
  expect scene.is_clean_at(advance.positions)
}

test "near neighbors that began touching are too close, and stop at 0" {
  scene = lowering([[2, 3, 3]], 0.0, 1.0)
  (step, advance) = (scene.step(), scene.advance())
  expect stops_at(step, 0.0) and names(step.too_close) == ["vertex 3 and face 0"]
  expect advance.too_close == step.too_close and contact_names(advance) == names(step.limits)
  expect advance.fractions[3] == 0.0 and advance.contacts[0].normal is none
}

test "a pair that isn't near neighbors is still listed, and may not close in" {
  step = lowering([[2, 4, 4], [3, 4, 4]], 0.05, 0.04).step()
  expect stops_at(step, 0.0) and names(step.too_close) == ["vertex 3 and face 0"]
}

test "excusing near neighbors changes no refusal" {
  bad = each(-1e-9, F64.nan(), F64.infinity())
  expect Scene { ..strip(), gap: bad }.step() fails :bad_gap
  expect Scene { ..strip(), gap: bad }.advance() fails :bad_gap
  expect strip().step(tolerance: bad) fails :bad_tolerance
}

test "a flap that was stopped as it closed on the floor can open again" {
  raised = floor.map(point => point + vec3(0.0, 0.0, 1000.0))
  closing = Scene {
    triangles: [[0, 1, 2], [0, 1, 3]],
    start: raised + [vec3(0.0, 0.0, 1000.00001)],
    end: raised + [vec3(0.0, 0.0, 999.99999)],
    gap: 0.1,
    is_excusing: true,
  }

  tolerance = 1e-9
  closed = closing.advance(tolerance)
  opening = Scene { ..closing, start: closed.positions, end: raised + [vec3(0.0, 0.0, 1001.0)] }
  expect opening.step(tolerance).outcome == :clear
  expect names(closed.too_close) == ["vertex 3 and face 0"]
    and contact_names(closed) == names(closed.too_close)

  // It closes in so slowly that it takes a moment to use up its allowance for rounding.
  expect closed.contacts[0].time <= 1e-5 and closed.positions[3].z >= closing.start[3].z - 1e-10
}

test "near neighbors stop a hundredth of the gap apart, and can part from there" {
  falling = excusing(over_floor([[2, 3, 3]], [vec3(0.0, 0.0, 1.0)], [vec3(0.0, 0.0, -1.0)]))
  tolerance = 0.0
  (step, landed) = (falling.step(tolerance), falling.advance(tolerance).positions)
  rising = Scene { ..falling, start: landed, end: floor + [vec3(0.0, 0.0, 2.0)] }
  expect rising.step(tolerance).outcome == :clear
  expect stops_at(step, 0.4995) and step.too_close.is_empty()
  expect names(step.limits) == ["vertex 3 and face 0"] and 0.001 < landed[3].z <= 0.001 + 1e-5
  expect stops_at(Scene { ..falling, gap: 0.0 }.step(tolerance), 0.5)
}

test "near neighbors that began within their hundredth may slide, but not close in" {
  start = vec3(0.0, 0.0, 0.0005)
  sliding = excusing(over_floor([[2, 3, 3]], [start], [vec3(0.2, 0.0, 0.0005)]))
  sinking = excusing(over_floor([[2, 3, 3]], [start], [vec3(0.0, 0.0, 0.0004)]))
  pair: List<Text> = ["vertex 3 and face 0"]
  for scene in [sliding, sinking] {
    expect names(scene.step().too_close) == pair and names(scene.advance().too_close) == pair
  }

  expect sliding.step().outcome == :clear and sliding.advance().outcome == :clear
  (step, advance) = (sinking.step(), sinking.advance())
  expect stops_at(step, 0.0) and names(step.limits) == pair
  expect contact_names(advance) == pair and contact_times(advance) == [0.0]
}

test "a vertex that falls on a face that has stopped keeps the hundredth if it's excused" {
  (is_excusing, time, height) = each((true, 0.6995, -0.399), (false, 0.65, -0.3))
  (falling, still) = (floor + [vec3(0.0, 0.0, 1.0)], vec3(0.0, 0.5, -0.5))
  advance = Scene {
    triangles: [[0, 1, 2], [2, 3, 3]],
    start: falling + [still],
    end: falling.map(point => point - vec3(0.0, 0.0, 2.0)) + [still],
    gap: 0.1,
    is_excusing,
  }.advance()

  expect contact_names(advance) == ["vertex 4 and face 0", "vertex 3 and face 0"]
  expect are_on_time(contact_times(advance), [0.2, time])
  expect is_at(advance.positions[3], vec3(0.0, 0.0, height))
}
