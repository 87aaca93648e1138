// Large scenes that are made of square sheets, for the scripts beside this.

import meshsweep { Point, Triangle }
import vectors { vec3 }

pub data Scene { triangles: List<Triangle> = [], start: List<Point> = [], end: List<Point> = [] }

// Adds a square sheet, whose vertex at (x, y) goes between the two points that `path` returns.
pub fn Scene.add_sheet(edit self, side: Int, path: fn(F64, F64) -> (Point, Point)) {
  for y in 0..=side {
    for x in 0..=side {
      vertex = @start.size
      (from, to) = path(F64(x), F64(y))
      @start.push(from)
      @end.push(to)
      if x < side and y < side {
        @triangles.push([vertex, vertex + 1, vertex + side + 2])
        @triangles.push([vertex, vertex + side + 2, vertex + side + 1])
      }
    }
  }
}

// Adds a level sheet of squares of side 0.02, which shrinks by a tenth as it goes from one height
// to another.
pub fn Scene.add_shrinking(edit self, side: Int, from: F64, to: F64) {
  @add_sheet(side, (x, y) => (vec3(0.02 * x, 0.02 * y, from), vec3(0.018 * x, 0.018 * y, to)))
}

pub fn dome_height(x: F64, y: F64) -> F64 { 0.3 - 0.1 * ((x - 0.5).powi(2) + (y - 0.5).powi(2)) }

// A cloth falls on a dome that lies still. Both are the unit square.
pub fn draping(side: Int) -> Scene {
  var scene = Scene {}
  scene.add_sheet(side, (column, row) => {
    (x, y) = (column / F64(side), row / F64(side))
    (vec3(x, y, dome_height(x, y)), vec3(x, y, dome_height(x, y)))
  })

  scene.add_sheet(side, (column, row) => {
    (x, y) = ((column + 0.3) / F64(side), (row + 0.7) / F64(side))
    (vec3(x, y, 0.32), vec3(x, y, 0.2))
  })

  scene
}
