// Drops a small cloth onto a tent, in one advance. Whatever lands stays where it is, and the rest
// keeps falling. Then a bead is dropped on the bare tent, and slides off it.

import meshsweep { Mesh, Point, Triangle }
import vectors { vec3 }

const gap = 0.01
const squares = 3

// The tent is vertices 0 to 3, and whatever falls on it is all the others.
const tent: List<Point> = [
  vec3(-1.0, -0.8, 0.0),
  vec3(1.2, -0.7, 0.0),
  vec3(0.1, 1.3, 0.0),
  vec3(0.1, 0.2, 1.0),
]

const walls: List<Triangle> = [[0, 1, 3], [1, 2, 3], [2, 0, 3]]

fn main() {
  drape_cloth()
  slide_bead()
}

fn drape_cloth() {
  var positions = tent, triangles = walls
  for row in 0..=squares {
    for column in 0..=squares {
      vertex = positions.size
      positions.push(vec3(F64(column) - 1.5, F64(row) - 1.5, 2.0))
      if row < squares and column < squares {
        triangles.push([vertex, vertex + 1, vertex + squares + 2])
        triangles.push([vertex, vertex + squares + 2, vertex + squares + 1])
      }
    }
  }

  targets = tent + positions[tent.size..].map(point => vec3(point.x, point.y, -1.0))
  advance = Mesh(triangles, positions.size).advance(positions, targets, gap)
  for pair in advance.too_close { Console.print("too close: {pair}") }
  for contact in advance.contacts {
    Console.print("{(100.0 * contact.time).to_fixed(1)}% of the way, {contact.pair} met")
  }

  if advance.outcome == :out_of_budget { Console.print("ran out of budget") }
  Console.print("{advance.fractions.count(fraction => fraction == 1.0)} vertices fell all the way")
}

fn slide_bead() {
  mesh = Mesh(walls, tent.size + 1)
  var bead = vec3(0.1, -0.1, 2.0), remaining = vec3(0.0, 0.0, -4.0)
  for _ in 0..4 {
    target = bead + remaining
    advance = mesh.advance(tent[..] + [bead], tent[..] + [target], gap)
    bead = advance.positions[tent.size]
    Console.print("the bead got to height {bead.z.to_fixed(3)}")
    if advance.outcome != :contact { return }

    // To slide, take the part that runs into each contact out of the motion that's left.
    remaining = target - bead
    for contact in advance.contacts {
      normal = contact.normal else return
      remaining = remaining - normal * min(remaining.dot(normal), 0.0)
    }
  }
}
