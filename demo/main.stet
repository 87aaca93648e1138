// Drops a small cloth onto a tent. Whatever lands is pinned where it is, and the rest keeps
// falling.

import meshsweep { Mesh, Point, Triangle }
import vectors { vec3 }

const gap = 0.01
const squares = 3

// The tent is vertices 0 to 3, and the cloth is all the others.
const tent: List<Point> = [
  vec3(-1.0, -0.8, 0.0),
  vec3(1.2, -0.7, 0.0),
  vec3(0.1, 1.3, 0.0),
  vec3(0.1, 0.2, 1.0),
]

fn main() {
  var positions = tent, triangles: List<Triangle> = [[0, 1, 3], [1, 2, 3], [2, 0, 3]]
  for row in 0..=squares {
    for column in 0..=squares {
      vertex = positions.size
      positions.push(vec3(F64(column) - 1.5, F64(row) - 1.5, 2.0))
      if row < squares and column < squares {
        triangles.push([vertex, vertex + 1, vertex + squares + 2])
        triangles.push([vertex, vertex + squares + 2, vertex + squares + 1])
      }
    }
  }

  mesh = Mesh(triangles, positions.size)
  var is_pinned = List.filled_by(positions.size, vertex => vertex < tent.size)
  for _ in 0..20 {
    targets = List.filled_by(positions.size, vertex => {
      point = positions[vertex]
      if is_pinned[vertex] { point } else { vec3(point.x, point.y, -1.0) }
    })

    step = mesh.safe_step(positions, targets, gap)
    for vertex, target in targets {
      positions[vertex] = positions[vertex].mix(target, step.fraction)
    }

    for pair in step.too_close { Console.print("too close: {pair}") }

    moved = "moved {(100.0 * step.fraction).to_fixed(1)}% of the way"
    match step.outcome {
      :clear => {
        Console.print("{moved}, and came to rest")
        return
      }
      :out_of_budget => Console.print("{moved}, and ran out of budget")
      :contact => for pair in step.limits {
        Console.print("{moved}, until {pair} met")
        for vertex in pair.vertices() { is_pinned[vertex] = true }
      }
    }
  }
}
