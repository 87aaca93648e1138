import random { Rng }
import vectors { vec3 }
import ./support/awkward
import ./support/exact
import ./support/scene { floor }

fn meets_floor(from: Point, to: Point) -> Bool {
  may_cross([from, to, floor[0], floor[1], floor[2]])
}

test "an edge crosses a face that it goes through, touches or lies in" {
  expect meets_floor(vec3(0.0, 0.0, -1.0), vec3(0.0, 0.0, 1.0))
  expect meets_floor(vec3(0.0, 0.0, 0.0), vec3(0.0, 0.0, 1.0))
  expect meets_floor(vec3(-1.0, 1.0, -1.0), vec3(1.0, 1.0, 1.0))
  expect meets_floor(vec3(-5.0, 0.0, 0.0), vec3(5.0, 0.0, 0.0))
}

test "an edge doesn't cross a face that it passes over, beside or short of" {
  expect not meets_floor(vec3(-5.0, 0.0, 1e-12), vec3(5.0, 0.0, 1e-12))
  expect not meets_floor(vec3(0.6, 0.0, -1.0), vec3(0.6, 0.0, 1.0))
  expect not meets_floor(vec3(0.6, 0.0, 0.0), vec3(5.0, 0.0, 0.0))
  expect not meets_floor(vec3(0.0, 0.0, 1.0), vec3(0.0, 0.0, 1e-12))
}

// It never misses a crossing, and only adds one within the allowance that README.md gives.
fn expect_right(points: [Point; 5], answer: Bool) {
  largest = points.map(point => point.max_abs_component()).max() else panic("there are five")
  distance = exact.edge_to_face(points)
  expect answer or distance.is_more_than(0.0)
  expect not answer or not distance.is_more_than(1e-13 * largest)
}

test "may_cross agrees with exact arithmetic, however awkward the shapes" (seed: u64) {
  var rng = random.new(seed)
  for _ in 0..10 {
    points = awkward.edge_and_face(edit rng)
    expect_right(points, may_cross(points))
  }
}

fn grid_point(edit rng: Rng, reach: Point) -> Point {
  reach.map(most => most * F64(rng.between(-2, 2)))
}

// Small whole numbers often touch or line up exactly, and powers of two scale them exactly.
test "may_cross agrees with exact arithmetic on a grid, at every size of float" (seed: u64) {
  var rng = random.new(seed)
  reach = vec3(1.0, F64(rng.below(2)), F64(rng.below(2)))
  (u, v) = (grid_point(edit rng, vec3(1.0, 1.0, 1.0)), grid_point(edit rng, vec3(1.0, 1.0, 1.0)))
  for _ in 0..10 {
    var points = [reach; 5]
    for edit point in points {
      at = grid_point(edit rng, reach)
      point = u * at.x + v * at.y + vec3(0.0, 0.0, at.z)
    }

    do_cross = not exact.edge_to_face(points).is_more_than(0.0)
    for power in [0, -1074, rng.between(-1074, 1020), 1020] {
      var scaled = copy points
      for edit point in scaled { point = point.map(x => x.ldexp(power)) }
      expect may_cross(scaled) == do_cross
    }
  }
}
