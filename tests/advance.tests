// Tries an advance on scenes whose answers are known, as a user would call it.

import meshsweep { Advance, Contact, Mesh, Options, Point, Triangle }
import vectors { vec3 }
import ../support/answers {
  are_close, are_on_time, contact_names, contact_times, is_at, names, stops_at,
}
import ../support/scene { floor, over_floor, square }

const gap = 0.1
const up = vec3(0.0, 0.0, 1.0)

fn fallen(points: [Point]) -> List<Point> { points.map(point => point - up * 2.0) }

fn is_lifted(contact: Contact, distance: F64) -> Bool {
  are_close([contact.distance], [distance]) and contact.normal is some(normal) and is_at(normal, up)
}

const rain: List<Point> = [vec3(0.0, 0.0, 1.0), vec3(0.0, -0.5, 0.5), vec3(5.0, 0.0, 1.0)]

test "each vertex falls until its own contact" {
  advance = over_floor([], rain, fallen(rain)).advance()
  expect advance.outcome == :contact and advance.too_close.is_empty()
  expect are_on_time(advance.fractions, [0.2, 0.2, 0.2, 0.45, 0.2, 1.0])
  expect advance.positions[..3] == floor and advance.positions[5] == vec3(5.0, 0.0, -1.0)
  expect are_close([advance.positions[3].z, advance.positions[4].z], [0.1, 0.1])

  expect contact_names(advance) == ["vertex 4 and face 0", "vertex 3 and face 0"]
  expect are_on_time(contact_times(advance), [0.2, 0.45])
  (first, second) = (advance.contacts[0], advance.contacts[1])
  expect is_at(first.points[0], vec3(0.0, -0.5, 0.1))
    and is_at(first.points[1], vec3(0.0, -0.5, 0.0))
  expect are_close(first.weights, [1.0, 0.375, 0.375, 0.25])
  expect are_close(second.weights, [1.0, 0.25, 0.25, 0.5])
  expect is_lifted(first, 0.1) and is_lifted(second, 0.1)

  step = over_floor([], rain, fallen(rain)).step()
  expect stops_at(step, 0.2)
}

test "what has stopped can be met, and no longer meets what it would have" {
  falling: List<Point> = [vec3(-0.2, -0.2, 0.5), vec3(0.2, -0.2, 0.5), vec3(0.0, 0.2, 0.5), up]
  advance = over_floor([[3, 4, 5]], falling + [up * -0.5], fallen(falling) + [up * -0.6]).advance()
  expect contact_names(advance)
    == ["vertex 3 and face 0", "vertex 4 and face 0", "vertex 5 and face 0", "vertex 6 and face 1"]
  expect are_on_time(contact_times(advance), [0.2, 0.2, 0.2, 0.4])
  expect is_at(advance.positions[6], up * 0.2)
  expect advance.fractions[7] == 1.0 and advance.positions[7] == up * -0.6
}

test "the normal of two edges points from the second toward the first" {
  start = [vec3(-1.0, 0.0, 0.0), vec3(3.0, 0.0, 0.0), vec3(0.0, -1.0, 1.0), vec3(0.0, 1.0, 1.0)]
  end = [start[0] + up, start[1] + up, start[2] - up, start[3] - up]
  advance = Mesh([[0, 1, 1], [2, 3, 3]], 4).advance(start, end, gap)
  expect contact_names(advance) == ["edges 0-1 and 2-3"]
    and are_on_time(contact_times(advance), [0.45])

  contact = advance.contacts[0]
  expect is_at(contact.points[0], up * 0.45) and is_at(contact.points[1], up * 0.55)
  expect are_close(contact.weights, [0.75, 0.25, 0.5, 0.5])
  expect contact.normal is some(normal) and is_at(normal, -up)
}

test "a pair that began too close may part but not close in, and one that touched has no normal" {
  start: List<Point> = [up * 0.05, vec3(0.0, -0.5, 0.05), vec3(0.2, -0.5, 0.0), vec3(0.0, 0.5, 1.0)]
  end: List<Point> = [up, vec3(0.0, -0.5, -1.0), vec3(0.2, -0.5, 1.0), vec3(0.0, 0.5, -1.0)]
  advance = over_floor([], start, end).advance()
  expect are_on_time(advance.fractions[3..], [1.0, 0.0, 0.0, 0.45])
  expect advance.positions[3..6] == [end[0], start[1], start[2]]
  expect names(advance.too_close)
    == ["vertex 3 and face 0", "vertex 4 and face 0", "vertex 5 and face 0"]
  expect contact_names(advance)
    == ["vertex 4 and face 0", "vertex 5 and face 0", "vertex 6 and face 0"]
  expect is_lifted(advance.contacts[0], 0.05) and advance.contacts[1].normal is none
}

test "pushing on a contact doesn't wear the gap down, or stop a slide to the next face" {
  mesh = Mesh([[0, 1, 2], [0, 2, 3]], 5)
  landed = mesh.advance(square + [vec3(0.75, 0.25, 1.0)], square + [vec3(0.75, 0.25, -1.0)], gap)
  expect are_on_time([landed.fractions[4]], [0.45])

  var points = landed.positions
  for _ in 0..1000 {
    points = mesh.advance(points, square + [points[4] - up * 0.01], gap).positions
    expect points[4].z > 0.1
  }

  expect mesh.advance(points, square + [vec3(0.25, 0.75, points[4].z)], gap).outcome == :clear
}

test "with nothing in the way, everything gets exactly to its end" {
  advance = over_floor([], [up], [vec3(0.1, 0.3, 0.7)]).advance()
  expect advance.outcome == :clear and advance.contacts.is_empty()
  expect advance.fractions == [1.0; 4] and advance.positions == floor + [vec3(0.1, 0.3, 0.7)]
  expect Mesh([], 0).advance([], [], 0.0).outcome == :clear
}

test "an advance with no budget moves nothing, with any it's safe, and with more it gets further" {
  expect over_floor([], rain, fallen(rain)).advance(budget: 0) == Advance {
    fractions: List.filled(6, 0.0),
    positions: floor + rain,
    outcome: :out_of_budget,
    contacts: [],
    too_close: [],
    work: 0,
  }

  full = over_floor([], rain, fallen(rain)).advance()
  var reached = 0.0
  for budget in 0..full.work {
    advance = over_floor([], rain, fallen(rain)).advance(budget: budget)
    expect advance.outcome == :out_of_budget and advance.work <= budget
    expect advance.positions[3].z > 0.1 and advance.positions[4].z > 0.1
    expect reached <= advance.fractions[5] < 1.0
    reached = advance.fractions[5]
  }

  expect reached == full.fractions[3]
  expect over_floor([], rain, fallen(rain)).advance(budget: full.work) == full
}

test "an advance refuses what a step refuses, whatever the budget" {
  (mesh, options) = (Mesh([[0, 1, 2]], 6), Options { budget: each(0, 1000) })
  (start, end) = (floor + rain, floor + fallen(rain))
  expect mesh.advance(start[..5], end, gap, options) fails :wrong_count(6, 5)
  expect mesh.advance(start, end + floor, gap, options) fails :wrong_count(6, 9)
  expect mesh.advance(start, end, -gap, options) fails :bad_gap
  expect mesh.advance(start, end, gap, Options { ..options, tolerance: 2.0 }) fails :bad_tolerance

  bad = end[..5] + [vec3(0.0, each(F64.nan(), F64.infinity()), 0.0)]
  expect mesh.advance(start, bad, gap, options) fails :not_finite(5)
  expect mesh.advance(bad, end, gap, options) fails :not_finite(5)
}

test "a vertex that lands on two faces at one instant has a contact with each" {
  // The faces' sizes give them different allowances for rounding, so they seem to be met at
  // different times. The second instant is just past the end of a slice, and those straddle it.
  (instant, reach) = each((0.5, 1.0), (0.5 + 5e-9, 1e6), (0.3, 1e6))
  corners = square[..3] + [vec3(0.0, reach, 0.0)]
  falling: List<Point> = [vec3(0.5, 0.5, gap + 2.0 * instant)]
  advance =
    Mesh([[0, 1, 2], [0, 2, 3]], 5).advance(corners + falling, corners + fallen(falling), gap)
  expect contact_names(advance) == ["vertex 4 and face 0", "vertex 4 and face 1"]
  expect are_on_time(contact_times(advance), [instant, instant])
    and contact_times(advance)[0] == contact_times(advance)[1]
}

test "a meeting that a stop prevents isn't a contact, though it was only a little later" {
  start = floor + floor.map(point => point - up * 4e-6) + [up]
  advance = Mesh([[0, 1, 2], [3, 4, 5]], 7).advance(start, start[..6] + [-up], 1e-7)
  expect contact_names(advance) == ["vertex 6 and face 0"] and advance.fractions[3..6] == [1.0; 3]
}

test "a triangle that's stretching can be met" {
  // Vertex 3 lands at 0.2, and its face's other corners go on up, until it has swung onto vertex 6.
  start: List<Point> = [up * 0.5, vec3(8.0, -1.0, 5.0), vec3(8.0, 1.0, 5.0), vec3(4.0, 0.0, 4.0)]
  end: List<Point> = [up * -1.5, start[1] + up * 3.0, start[2] + up * 3.0, start[3]]
  expect Mesh([[0, 1, 2]], 4).safe_step(start, end, gap).outcome == :clear

  advance = over_floor([[3, 4, 5]], start, end).advance()
  expect contact_names(advance) == ["vertex 3 and face 0", "vertex 6 and face 1"]
  expect are_close([advance.contacts[1].distance], [0.1]) and advance.fractions[3] <= 0.2
}

test "a pair that began too close may come back to that distance after a stop, and no nearer" {
  // Face 1 falls away from vertex 6 until it lands at 0.2, when they're 0.25 apart.
  face: List<Point> = [vec3(-0.2, -0.2, 0.5), vec3(0.2, -0.2, 0.5), vec3(0.0, 0.2, 0.5)]
  advance = over_floor([[3, 4, 5]], face + [up * 0.55], fallen(face) + [up * -0.45]).advance()
  expect names(advance.too_close) == ["vertex 6 and face 1"]
  expect are_on_time([advance.fractions[6]], [0.4]) and is_lifted(advance.contacts[3], 0.05)
}

test "stop after stop doesn't wear down a pair that began too close" {
  // Each layer is too close to the one below it, and all fall together.
  var start = List<Point>(), faces = List<Triangle>()
  for layer in 0..40 {
    start.extend(
      floor.map(point => point * (0.5 - 0.01 * F64(layer)) + up * (1.0 + 0.06 * F64(layer)))
    )
    faces.push([3 * layer + 3, 3 * layer + 4, 3 * layer + 5])
  }

  advance = over_floor(faces, start, fallen(start)).advance(tolerance: each(0.0, 1e-6))
  expect are_close(advance.fractions, List.filled(123, 0.45))
  for vertex in 3..120 {
    apart = advance.positions[vertex + 3].z - advance.positions[vertex].z
    expect apart >= start[vertex].z - start[vertex - 3].z - 1e-13 * 3.34
  }
}

test "a pair that isn't reported as too close stays outside the gap, even within rounding of it" {
  // Face 1's far corner gives its pair with vertex 6 a wide allowance, but their boxes begin apart.
  face: List<Point> = [vec3(-0.2, -0.2, 0.5), vec3(0.2, -0.2, 0.5), vec3(0.0, 1e6, -1.0)]
  start = face + [vec3(0.0, -0.2, 0.6 + 1e-9)]
  mesh = Mesh([[0, 1, 2], [3, 4, 5]], 8)
  still = floor.map(point => point - up * 50.0) + [vec3(0.2, -0.2, 0.0)]
  points = still[..3] + start + still[3..]
  advance =
    mesh.advance(points, still[..3] + fallen(start) + still[3..], gap, Options { tolerance: 0.0 })
  expect advance.too_close.is_empty() and advance.fractions[6] < 1.0
  expect advance.positions[6].z - advance.positions[3].z > gap
}

test "an advance doesn't stop a triangle's corner landing on its far edge, even if it's a face too" {
  (mesh, flattened) = (Mesh([[0, 1, 2], [2, 2, 2]], 3), floor[..2] + [vec3(0.0, -1.0, 0.0)])
  advance = mesh.advance(floor, flattened, gap)
  expect advance.outcome == :clear and mesh.check_crossings(advance.positions).outcome == :crossed
}

test "if the budget runs out while looking for a tie, the first of the two is still stopped" {
  start: List<Point> = [up * (1.1 - 2e-7), vec3(0.1, 0.0, 1.1 + 2e-7)]
  for budget in 0..over_floor([], start, fallen(start)).advance().work {
    advance = over_floor([], start, fallen(start)).advance(budget: budget)
    expect advance.positions[3].z > 0.1 and advance.positions[4].z > 0.1
  }
}

test "faces of like size are met together with no tolerance, though they round differently" {
  (slope, tilt) = (F64(each(1..8)) / 16.0, F64(each(1..8)) / 16.0)
  tilted = square.map(point => vec3(point.x, point.y, slope * point.x + tilt * point.y))
  advance = Mesh([[1, 2, 0], [3, 0, 2]], 5)
    .advance(tilted + [vec3(0.375, 0.375, 3.0)], tilted + [vec3(0.375, 0.375, -4.0)], 0.0, Options {
      tolerance: 0.0,
    })

  expect contact_names(advance) == ["vertex 4 and face 0", "vertex 4 and face 1"]
}
