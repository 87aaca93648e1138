// Tries the check for crossings as a user would call it.

import meshsweep { Check, Mesh, Point, Triangle }
import vectors { vec3 }

const floor: List<Point> = [vec3(-1.0, -1.0, 0.0), vec3(1.0, -1.0, 0.0), vec3(0.0, 1.0, 0.0)]
const two_faces: List<Triangle> = [[0, 1, 2], [3, 4, 5]]

fn check_of(triangles: [Triangle], points: [Point], budget: Size? = none) -> Check {
  Mesh(triangles, points.size).check_crossings(points, budget)
}

// What a check lists, which has to finish.
fn listed(triangles: [Triangle], points: [Point]) -> List<Text> {
  check = check_of(triangles, points)
  expect check.outcome == if check.crossings.is_empty() { :clean } else { :crossed }
  for pair in check.crossings { expect pair.corners == triangles[pair.face] }
  check.crossings.map(pair => pair.text())
}

// The floor, and a triangle that points down at it.
fn spike(tip: F64) -> List<Point> {
  floor + [vec3(0.0, 0.0, tip), vec3(0.0, 0.1, 0.5), vec3(0.1, -0.1, 0.5)]
}

test "edges that go through a face are listed, though a step doesn't see them" {
  expect listed(two_faces, spike(-0.5)) == ["edge 3-4 and face 0", "edge 3-5 and face 0"]

  step = Mesh(two_faces, 6).safe_step(spike(-0.5), spike(-0.5), 0.01)
  expect step.outcome == :clear and step.limits.is_empty() and step.too_close.is_empty()
}

test "touching is a crossing, and a near miss isn't" {
  expect listed(two_faces, spike(0.0)) == ["edge 3-4 and face 0", "edge 3-5 and face 0"]
  expect listed(two_faces, spike(1e-9)).is_empty()
}

test "linked triangles each have an edge through the other" {
  points = floor + [vec3(0.0, 0.0, -1.0), vec3(0.0, 0.0, 1.0), vec3(3.0, 0.0, 0.0)]
  expect listed(two_faces, points) == ["edge 1-2 and face 1", "edge 3-4 and face 0"]
}

test "a triangle's far edge can cross a face that the triangle shares a vertex with" {
  points = floor + [vec3(0.0, 0.0, -1.0), vec3(0.0, 0.0, 1.0)]
  expect listed([[0, 1, 2], [0, 3, 4]], points) == ["edge 3-4 and face 0"]
}

test "overlap in one plane is a crossing, and lying side by side isn't" {
  small = [vec3(0.0, 0.0, 0.0), vec3(0.1, 0.0, 0.0), vec3(0.0, 0.1, 0.0)]
  expect listed(two_faces, floor + small)
    == ["edge 3-4 and face 0", "edge 3-5 and face 0", "edge 4-5 and face 0"]
  expect listed(two_faces, floor + small.map(point => point + vec3(0.6, 0.0, 0.0))).is_empty()
}

test "a shared edge is listed once, and a triangle with no area is what it covers" {
  square = [vec3(0.0, 0.0, 0.0), vec3(1.0, 0.0, 0.0), vec3(1.0, 1.0, 0.0), vec3(0.0, 1.0, 0.0)]
  points = square[..] + [vec3(0.5, 0.5, -1.0), vec3(0.5, 0.5, 1.0)]
  expect listed([[0, 1, 2], [0, 2, 3], [4, 5, 5]], points)
    == ["edge 0-2 and face 2", "edge 4-5 and face 0", "edge 4-5 and face 1"]
}

test "a check with no budget says that it didn't finish" {
  expect check_of(two_faces, spike(-0.5), 0)
    == Check { outcome: :out_of_budget, crossings: [], work: 0 }
}

test "positions are refused as a step refuses them, whatever the budget" {
  (mesh, budget) = (Mesh(two_faces, 6), each(0, 1000))
  var points = spike(-0.5)
  expect mesh.check_crossings(points[..5], budget) fails :wrong_count(6, 5)
  expect mesh.check_crossings(points + floor, budget) fails :wrong_count(6, 9)

  points[4].y = each(F64.nan(), F64.infinity())
  expect mesh.check_crossings(points, budget) fails :not_finite(4)
  expect Mesh([[0, 1, 2]], 6).check_crossings(points, budget) fails :not_finite(4)
}

test "unused vertices are in no crossing, and cost nothing" {
  on_floor = List.filled(3000, vec3(0.0, 0.0, 0.0))
  expect check_of(two_faces, spike(-0.5) + on_floor) == check_of(two_faces, spike(-0.5))
  expect check_of([], each(on_floor, [])) == Check { outcome: :clean, crossings: [], work: 0 }
}
