import vectors { vec3 }
import ./support/answers { names, stops_at }
import ./support/scene { floor }

const wide_floor: List<Point> = floor.map(point => point * 4.0)

// Moves vertex 3, which is in no triangle, while face 0 lies still.
fn move_vertex(from: Point, to: Point, gap: F64, options: Options = Options {}) -> Step {
  Mesh([[0, 1, 2]], 4).safe_step(wide_floor + [from], wide_floor + [to], gap, options)
}

fn drop(from: F64, to: F64, gap: F64, options: Options = Options {}) -> Step {
  move_vertex(vec3(0.0, 0.0, from), vec3(0.0, 0.0, to), gap, options)
}

test "a vertex stops a gap short of a face, from either side" {
  side = each(1.0, -1.0)
  step = drop(side, -side, 0.2)
  expect stops_at(step, 0.4)
  expect names(step.limits) == ["vertex 3 and face 0"] and step.too_close.is_empty()
}

test "crossing edges stop a gap apart" {
  fixed: List<Point> = [vec3(-1.0, 0.0, 0.0), vec3(1.0, 0.0, 0.0), vec3(0.0, 0.0, -9.0)]
  blade = [vec3(0.0, -1.0, 1.0), vec3(0.0, 1.0, 1.0), vec3(0.0, 0.0, 9.0)]
  lowered = blade.map(p => p - vec3(0.0, 0.0, 3.0))
  step = Mesh([[0, 1, 2], [3, 4, 5]], 6).safe_step(fixed + blade, fixed + lowered, 0.1)
  expect stops_at(step, 0.3) and names(step.limits) == ["edges 0-1 and 3-4"]
}

test "a step with nothing in its way is clear" {
  step = drop(1.0, 0.3, 0.2)
  expect step.fraction == 1.0 and step.outcome == :clear and step.limits.is_empty()
  expect Mesh([], 0).safe_step([], [], 0.0).outcome == :clear
}

test "a contact at the very end of the step isn't clear" {
  step = drop(1.0, 0.0, 0.0)
  expect step.outcome == :contact and 1.0 - 1e-6 <= step.fraction < 1.0
}

test "a fast vertex doesn't tunnel, even with no gap" {
  expect stops_at(drop(1e6, -2e6, 0.0), 1.0 / 3.0)
}

test "a vertex is stopped if it comes at a face in the face's own plane" {
  expect stops_at(move_vertex(vec3(0.0, -7.0, 0.0), vec3(0.0, 3.0, 0.0), 0.0), 0.3)
}

test "the gap is a true distance, even around a corner" {
  // The path passes 0.5 from the corner at (0, 4, 0).
  (from, to) = (vec3(-1.0, 4.3, 0.4), vec3(2.0, 4.3, 0.4))
  expect move_vertex(from, to, 0.5 - 1e-11).outcome == :clear
  expect move_vertex(from, to, 0.5 + 1e-11).outcome == :contact
}

test "a triangle with no area still blocks what it covers" {
  line: List<Point> = [vec3(-1.0, 0.0, 0.0), vec3(1.0, 0.0, 0.0), vec3(2.0, 0.0, 0.0)]
  mesh = Mesh([each([0, 1, 2], [0, 1, 1])], 4)
  step = mesh.safe_step(line + [vec3(0.0, 0.0, 1.0)], line + [vec3(0.0, 0.0, -2.0)], 0.0)
  expect stops_at(step, 1.0 / 3.0) and names(step.limits) == ["vertex 3 and face 0"]
}

test "features that share a vertex are never too close to each other" {
  step = Mesh([[0, 1, 2], [2, 1, 0]], 3).safe_step(wide_floor, wide_floor.map(p => -p), 100.0)
  expect step.outcome == :clear and step.too_close.is_empty()
}

test "a pair that began too close is reported, and may part or slide" {
  step = move_vertex(vec3(0.0, 0.0, 0.1), each(vec3(0.0, 0.0, 5.0), vec3(1.0, -1.0, 0.1)), 0.2)
  expect step.outcome == :clear and names(step.too_close) == ["vertex 3 and face 0"]
}

test "a pair that began too close may not close in, and one that's touching stops everything" {
  (from, to) = each((0.1, 0.09), (0.1, -1.0), (0.0, 1.0))
  step = drop(from, to, 0.2)
  expect step.fraction == 0.0 and step.outcome == :contact
  expect names(step.limits) == ["vertex 3 and face 0"] and step.too_close == step.limits
}

test "after a contact, a vertex can leave or slide but not push on" {
  gap = each(0.0, 0.2)
  landed = 1.0 - 3.0 * drop(1.0, -2.0, gap).fraction
  expect drop(landed, -2.0, gap).fraction <= 1e-6 and drop(landed, -2.0, gap).too_close.is_empty()
  expect drop(landed, 1.0, gap).outcome == :clear
  expect move_vertex(vec3(0.0, 0.0, landed), vec3(0.0, 9.0, landed), gap).outcome == :clear
}

test "the tolerance says how far short the fraction may be" {
  tolerance = each(1.0, 0.1, 1e-10, 0.0)
  step = drop(1.0, -2.0, 0.0, Options { tolerance })
  expect step.outcome == :contact and 0.0 < 1.0 / 3.0 - step.fraction <= tolerance + 1e-13
}

test "a short budget errs early and says so, and more of it gets further" {
  full = drop(1.0, -2.0, 0.0)
  var reached = 0.0
  for budget in 0..full.work {
    step = drop(1.0, -2.0, 0.0, Options { budget })
    expect step.outcome == :out_of_budget and step.work <= budget
    expect reached <= step.fraction <= full.fraction
    reached = step.fraction
  }

  expect reached == full.fraction
  expect drop(1.0, -2.0, 0.0, Options { budget: full.work }) == full
}

test "a step doesn't depend on the units" {
  unit = each(1e-310, 1e-200, 1e-9, 1e9, 1e200, 4e307)
  start = (wide_floor + [vec3(0.0, 0.0, 4.0)]).map(p => p * unit)
  step = Mesh([[0, 1, 2]], 4).safe_step(start, start[..3] + [-start[3]], 0.8 * unit)
  expect stops_at(step, 0.4)
}

test "a triangle has to name vertices that exist" {
  expect Mesh([[0, 1, 2], [0, each(-1, 3), 2]], 3) fails :no_such_vertex(1)
}

test "there has to be a finite start and end for each vertex" {
  mesh = Mesh([[0, 1, 2]], 3)
  expect mesh.safe_step(wide_floor[..2], wide_floor, 0.0) fails :wrong_count(3, 2)
  expect mesh.safe_step(wide_floor, wide_floor + wide_floor, 0.0) fails :wrong_count(3, 6)

  bad = wide_floor[..2] + [vec3(0.0, each(F64.nan(), F64.infinity()), 0.0)]
  expect mesh.safe_step(bad, wide_floor, 0.0) fails :not_finite(2)
  expect mesh.safe_step(wide_floor, bad, 0.0) fails :not_finite(2)
}

test "the gap and the tolerance have to make sense" {
  bad = each(-1e-9, F64.nan(), F64.infinity())
  expect drop(1.0, 0.0, bad) fails :bad_gap
  expect drop(1.0, 0.0, 0.1, Options { tolerance: bad }) fails :bad_tolerance
}

test "a vertex that hovers over a shearing face is clear, but takes work to clear" {
  start = wide_floor + [vec3(0.0, 0.0, 1e-8)]
  end = start.map(p => vec3(p.x, p.y, p.z + p.y))
  mesh = Mesh([[0, 1, 2]], 4)
  expect mesh.safe_step(start, end, 0.0).outcome == :clear

  hurried = mesh.safe_step(start, end, 0.0, Options { budget: 1000 })
  expect hurried.outcome == :out_of_budget and 0.0 < hurried.fraction < 1.0
  expect names(hurried.limits) == ["vertex 3 and face 0"]
}

test "the default budget is a million, and a thousand for each triangle or unused vertex" {
  expect Mesh([], 0).default_budget() == 1_000_000
  expect Mesh([[0, 1, 2], [2, 1, 3]], 7).default_budget() == 1_005_000
}

expect Mesh([[0, 1, 2], [2, 1, 3]], 7).default_advance_budget() == 4_020_000
expect Options {}.tolerance == 1e-6

test "a budget that runs out while shortlisting blames no pair" {
  // It's enough for the tree's two comparisons, and to measure one of the two vertices, which are
  // both too close.
  start = wide_floor + [vec3(-1.0, 0.0, 0.1), vec3(1.0, 0.0, 0.1)]
  step = Mesh([[0, 1, 2]], 5).safe_step(start, start, 0.2, Options { budget: 4 })
  expect step.outcome == :out_of_budget and step.fraction == 0.0
  expect step.limits.is_empty() and step.too_close.size == 1
}

test "unused vertices that are parked at one place don't stop the mesh" {
  points = wide_floor + List.filled(3000, vec3(0.0, 0.0, 9.0))
  step = Mesh([[0, 1, 2]], points.size).safe_step(points, points, 0.01)
  expect step.outcome == :clear
}
