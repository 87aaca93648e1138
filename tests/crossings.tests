// Tries the check for crossings as a user would call it, and judges it by exact arithmetic.

import meshsweep { Check, EdgeFace, Mesh, Options, Point, Triangle }
import random
import vectors { vec3 }
import ../support/awkward
import ../support/exact
import ../support/random_scenes { loose_stack, random_scene }
import ../support/scene { Scene, floor, square }

const two_faces: List<Triangle> = [[0, 1, 2], [3, 4, 5]]

fn check_of(triangles: [Triangle], points: [Point], budget: Size? = none) -> Check {
  Mesh(triangles, points.size).check_crossings(points, budget)
}

// What a check lists, which has to finish.
fn listed(triangles: [Triangle], points: [Point]) -> List<Text> {
  check = check_of(triangles, points)
  expect check.outcome == if check.crossings.is_empty() { :clean } else { :crossed }
  for pair in check.crossings { expect pair.corners == triangles[pair.face] }
  check.crossings.map(pair => pair.text())
}

// The floor, and a triangle that points down at it.
fn spike(tip: F64) -> List<Point> {
  floor + [vec3(0.0, 0.0, tip), vec3(0.0, 0.1, 0.5), vec3(0.1, -0.1, 0.5)]
}

test "edges that go through a face are listed, though a step doesn't see them" {
  expect listed(two_faces, spike(-0.5)) == ["edge 3-4 and face 0", "edge 3-5 and face 0"]

  step = Mesh(two_faces, 6).safe_step(spike(-0.5), spike(-0.5), 0.01)
  expect step.outcome == :clear and step.limits.is_empty() and step.too_close.is_empty()
}

test "touching is a crossing, and a near miss isn't" {
  expect listed(two_faces, spike(0.0)) == ["edge 3-4 and face 0", "edge 3-5 and face 0"]
  expect listed(two_faces, spike(1e-9)).is_empty()
}

test "linked triangles each have an edge through the other" {
  points = floor + [vec3(0.0, 0.0, -1.0), vec3(0.0, 0.0, 1.0), vec3(3.0, 0.0, 0.0)]
  expect listed(two_faces, points) == ["edge 1-2 and face 1", "edge 3-4 and face 0"]
}

test "a triangle's far edge can cross a face that the triangle shares a vertex with" {
  points = floor + [vec3(0.0, 0.0, -1.0), vec3(0.0, 0.0, 1.0)]
  expect listed([[0, 1, 2], [0, 3, 4]], points) == ["edge 3-4 and face 0"]
}

test "overlap in one plane is a crossing, and lying side by side isn't" {
  small = [vec3(0.0, 0.0, 0.0), vec3(0.1, 0.0, 0.0), vec3(0.0, 0.1, 0.0)]
  expect listed(two_faces, floor + small)
    == ["edge 3-4 and face 0", "edge 3-5 and face 0", "edge 4-5 and face 0"]
  expect listed(two_faces, floor + small.map(point => point + vec3(0.6, 0.0, 0.0))).is_empty()
}

test "a shared edge is listed once, and a triangle with no area is what it covers" {
  points = square + [vec3(0.5, 0.5, -1.0), vec3(0.5, 0.5, 1.0)]
  expect listed([[0, 1, 2], [0, 2, 3], [4, 5, 5]], points)
    == ["edge 0-2 and face 2", "edge 4-5 and face 0", "edge 4-5 and face 1"]
}

test "a check with no budget says that it didn't finish" {
  expect check_of(two_faces, spike(-0.5), 0)
    == Check { outcome: :out_of_budget, crossings: [], work: 0 }
}

test "a check refuses positions as a step does, whatever the budget" {
  (mesh, budget) = (Mesh(two_faces, 6), each(0, 1000))
  var points = spike(-0.5)
  expect mesh.check_crossings(points[..5], budget) fails :wrong_count(6, 5)
  expect mesh.check_crossings(points + floor, budget) fails :wrong_count(6, 9)

  points[4].y = each(F64.nan(), F64.infinity())
  expect mesh.check_crossings(points, budget) fails :not_finite(4)
  expect Mesh([[0, 1, 2]], 6).check_crossings(points, budget) fails :not_finite(4)
}

test "unused vertices are in no crossing, and cost nothing" {
  on_floor = List.filled(3000, vec3(0.0, 0.0, 0.0))
  expect check_of(two_faces, spike(-0.5) + on_floor) == check_of(two_faces, spike(-0.5))
  expect check_of([], each(on_floor, [])) == Check { outcome: :clean, crossings: [], work: 0 }
}

// Every edge and face that share no vertex and are no farther apart than a share of their largest
// coordinate, in the order that a check lists them.
fn within(share: F64, triangles: [Triangle], points: [Point]) -> List<Text> {
  var found = List<Text>()
  for low in 0..points.size {
    for high in low + 1..points.size {
      if not triangles.any(corners => corners.has(low) and corners.has(high)) { continue }
      for face, corners in triangles {
        if corners.has(low) or corners.has(high) { continue }
        [a, b, c] = corners
        five = [points[low], points[high], points[a], points[b], points[c]]
        largest = five.map(point => point.max_abs_component()).max() else panic("there are five")
        if not exact.edge_to_face(five).is_more_than(share * largest) {
          found.push("edge {low}-{high} and face {face}")
        }
      }
    }
  }

  found
}

// Rule 8.
fn expect_right(triangles: [Triangle], points: [Point]) {
  found = listed(triangles, points)
  expect within(0.0, triangles, points).all(pair => found.has(pair))
  expect found == within(1e-13, triangles, points).filter(pair => found.has(pair))
}

test "a random mesh's crossings are all listed, once each and in order, with no others" (
  seed: u64,
) {
  var rng = random.new(seed)
  scene = random_scene(edit rng, rng.between(3, 10), rng.between(1, 7))
  expect_right(scene.triangles, scene.start)
}

test "a check lists just the crossings of slivers, and of triangles that all but touch" (
  seed: u64,
) {
  var rng = random.new(seed)
  for _ in 0..5 {
    expect_right([[0, 1, 1], [2, 3, 4]], awkward.edge_and_face(edit rng))
  }
}

test "an edge that's farther from a face than README.md allows for isn't listed" {
  // It's tilted, so that the boxes overlap.
  offset = each(0.0, 1e6)
  lift = 1.5e-13 * (offset + 1.0)
  points = spike(lift).map(point => vec3(point.x + offset, point.y, point.z + point.y))
  expect listed(two_faces, points).is_empty()
}

test "a short budget is kept to, and the check lists what it found and says so" (seed: u64) {
  var rng = random.new(seed)
  scene = random_scene(edit rng, rng.between(4, 12), rng.between(1, 8))
  full = scene.check()
  var count = 0
  for budget in 0..full.work {
    check = scene.check(budget)
    expect check.outcome == :out_of_budget and check.work == budget
    expect check.crossings == full.crossings.filter(pair => check.crossings.has(pair))

    // A unit of work finds at most one more, and none is lost.
    expect count <= check.crossings.size <= count + 1
    count = check.crossings.size
  }

  expect count >= full.crossings.size - 1
  expect scene.check(full.work) == full
}

test "a clean mesh isn't called clean if the budget runs out" {
  stack = loose_stack(1000)
  expect stack.check().outcome == :clean
  expect stack.check(10) == Check { outcome: :out_of_budget, crossings: [], work: 10 }
}

// Rule 9. It pushes toward the same place several times, so that features end up as close as steps
// will ever let them. The check still mustn't list them.
fn expect_stays_clean(scene: Scene) {
  mesh = scene.mesh()
  var points = scene.start
  if mesh.check_crossings(points).outcome != :clean { return }

  for _ in 0..3 {
    step = mesh.safe_step(points, scene.end, scene.gap, Options { tolerance: 0.0 })
    points = List.filled_by(points.size, i => points[i].mix(scene.end[i], step.fraction))
    check = mesh.check_crossings(points)
    expect check.outcome != :out_of_budget
    expect check.crossings.all(pair => is_hidden_from_steps(pair, scene.triangles))
  }
}

// The exception to rule 9: the face is one vertex, which the edge's own triangles all have.
fn is_hidden_from_steps(pair: EdgeFace, triangles: [Triangle]) -> Bool {
  vertex = pair.corners[0]
  pair.corners == [vertex; 3]
    and triangles.all(
      corners => corners.has(vertex)
        or not (corners.has(pair.edge.low) and corners.has(pair.edge.high))
    )
}

test "a step doesn't stop a triangle's corner landing on its far edge, even if it's a face too" {
  triangles: List<Triangle> = [[0, 1, 2], [2, 2, 2]]
  flattened = floor[..2] + [vec3(0.0, -1.0, 0.0)]
  expect listed(triangles, floor).is_empty()
  expect Mesh(triangles, 3).safe_step(floor, flattened, 0.01).outcome == :clear
  expect listed(triangles, flattened) == ["edge 0-1 and face 1"]
}

test "a random mesh that's clean is still clean after safe steps" (seed: u64) {
  var rng = random.new(seed)
  for _ in 0..20 {
    expect_stays_clean(random_scene(edit rng, rng.between(3, 8), rng.between(2, 4)))
  }
}

test "an edge and a face stay clean as steps push them together, even with one vertex far off" (
  seed: u64,
) {
  var rng = random.new(seed)
  for _ in 0..20 {
    var end = awkward.edge_and_face(edit rng)
    (stray, other) = [(0, 1), (1, 0), (2, 3), (3, 4), (4, 2)][rng.below(5)]
    end[stray] = end[other].mix(end[stray], (1.0).ldexp(rng.below(40)))
    start = end.map(point => point + awkward.point(edit rng) * awkward.size(edit rng))
    expect_stays_clean(Scene {
      triangles: [[0, 1, 1], [2, 3, 4]],
      start,
      end: copy end[..],
      gap: 0.0,
    })
  }
}
