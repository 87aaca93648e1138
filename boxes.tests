import vectors { vec3 }

fn along_x(from: F64, to: F64, gap: F64) -> SweptBox {
  around_vertex(vec3(from, 0.0, 0.0), vec3(to, 0.0, 0.0), gap)
}

test "boxes overlap if they come within the gap" {
  expect along_x(0.0, 0.0, 1.0).may_overlap(along_x(5.0, 1.0, 1.0))
  expect along_x(5.0, 0.0, 1.0).may_overlap(along_x(6.0, 9.0, 1.0))
  expect not along_x(0.0, 0.0, 1.0).may_overlap(along_x(5.0, 1.001, 1.0))
}

test "boxes that swap places overlap on the way" {
  expect along_x(0.0, 9.0, 0.0).may_overlap(along_x(9.0, 0.0, 0.0))
}

test "a box doesn't overlap one that it only follows" {
  expect not along_x(0.0, 100.0, 0.5).may_overlap(along_x(1.0, 101.0, 0.5))
}

test "boxes that are only a rounding error apart overlap" {
  expect along_x(1e9, 1e9, 0.0).may_overlap(along_x(1e9 + 1e-6, 1e9 + 1e-6, 0.0))
}

test "a joined box covers what's between its parts" {
  edge = along_x(0.0, 10.0, 0.0).join(along_x(2.0, 12.0, 0.0))
  expect edge.may_overlap(along_x(1.0, 11.0, 0.0))
  expect not edge.may_overlap(along_x(3.0, 13.0, 0.0))
}
