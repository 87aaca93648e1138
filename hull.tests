import random
import ./support/awkward
import ./support/exact

fn seen_from(x: F64, y: F64, z: F64) -> Separation {
  p = vec3(x, y, z)
  corner = p - vec3(0.0, 8.0, 0.0)
  separation(Hull(p, p - vec3(8.0, 0.0, 0.0), corner, corner))
}

test "a separation is the distance to a face, a side or a corner" {
  expect seen_from(1.0, 1.0, 2.0) == Separation { direction: vec3(0.0, 0.0, 1.0), distance: 2.0 }
  expect seen_from(1.0, 1.0, -2.0) == Separation { direction: vec3(0.0, 0.0, -1.0), distance: 2.0 }
  expect seen_from(2.0, -3.0, 4.0).distance.is_near(5.0, 1e-15)
  expect seen_from(-2.0, -3.0, 6.0).distance.is_near(7.0, 1e-15)
}

test "features that touch are 0 apart" {
  expect seen_from(1.0, 1.0, 0.0).distance == 0.0
  expect separation(Hull { x: [0.0; 4], y: [0.0; 4], z: [0.0; 4] }).distance == 0.0
}

test "the distance is within rounding of the exact one, however awkward the shape" (seed: u64) {
  var rng = random.new(seed)
  for trial in 0..10 {
    is_vertex_face = trial % 2 == 0
    points = awkward.features(edit rng, is_vertex_face)
    [a, b, c, d] = points
    [p, q, r, s] = points.map(point => exact.position(point, point, 0.0)) else panic("four points")
    (found, truth) = if is_vertex_face {
      (separation(Hull(a - b, a - c, a - d, a - d)), exact.vertex_to_face(p, q, r, s))
    } else {
      (separation(Hull(a - c, a - d, b - d, b - c)), exact.edge_to_edge(p, q, r, s))
    }

    expect (found.distance - truth.root()).abs() <= 1e-15
    expect found.distance == 0.0 or (found.direction.length() - 1.0).abs() <= 5e-16
  }
}
