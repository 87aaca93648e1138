// Large scenes that are made of square sheets, for the scripts beside this.

import meshsweep { Point, Triangle }
import vectors { vec3 }

pub data Scene { triangles: List<Triangle> = [], start: List<Point> = [], end: List<Point> = [] }

// Adds a square sheet, whose vertex at (x, y) goes between the two points that `path` returns.
pub fn Scene.add_sheet(edit self, side: Int, path: fn(F64, F64) -> (Point, Point)) {
  for y in 0..=side {
    for x in 0..=side {
      vertex = @start.size
      (from, to) = path(F64(x), F64(y))
      @start.push(from)
      @end.push(to)
      if x < side and y < side {
        @triangles.push([vertex, vertex + 1, vertex + side + 2])
        @triangles.push([vertex, vertex + side + 2, vertex + side + 1])
      }
    }
  }
}

// Adds a level sheet of squares of side 0.02, which shrinks by a tenth as it goes from one height
// to another.
pub fn Scene.add_shrinking(edit self, side: Int, from: F64, to: F64) {
  @add_sheet(side, (x, y) => (vec3(0.02 * x, 0.02 * y, from), vec3(0.018 * x, 0.018 * y, to)))
}

// A shrinking sheet falls through one of the same size, whose vertices are the first half.
pub fn thick_landing(side: Int) -> Scene {
  var scene = Scene {}
  scene.add_sheet(side, (x, y) => (vec3(x, y, 0.0) * 0.02, vec3(x, y, 0.0) * 0.02))
  scene.add_shrinking(side, 1.0, -1.0)
  scene
}

pub fn dome_height(x: F64, y: F64) -> F64 { 0.3 - 0.1 * ((x - 0.5).powi(2) + (y - 0.5).powi(2)) }

// A cloth falls on a dome that lies still. Both are the unit square.
pub fn draping(side: Int) -> Scene {
  var scene = Scene {}
  scene.add_sheet(side, (column, row) => {
    (x, y) = (column / F64(side), row / F64(side))
    (vec3(x, y, dome_height(x, y)), vec3(x, y, dome_height(x, y)))
  })

  scene.add_sheet(side, (column, row) => {
    (x, y) = ((column + 0.3) / F64(side), (row + 0.7) / F64(side))
    (vec3(x, y, 0.32), vec3(x, y, 0.2))
  })

  scene
}

// Turns the scene by 45 degrees about the axis (1, -1, 0).
pub fn Scene.rotated(self) -> Scene {
  Scene { triangles: @triangles, start: @start.map(turned), end: @end.map(turned) }
}

fn turned(point: Point) -> Point {
  half = (0.5).sqrt()
  axis = vec3(half, -half, 0.0)
  point * half + axis.cross(point) * half + axis * (axis.dot(point) * (1.0 - half))
}

// A sheet falls through one that lies still, while it drifts along both x and y.
pub fn drifting(drift: F64) -> Scene {
  var scene = Scene {}
  scene.add_sheet(50, (x, y) => (vec3(x, y, 0.0), vec3(x, y, 0.0)))
  scene.add_sheet(50, (x, y) => {
    (vec3(x + 0.3, y + 0.6, 1.0), vec3(x + 0.3 + drift, y + 0.6 + drift, -1.0))
  })

  scene
}

// Unit sheets that begin 0.01 above one another, and all end at a height of 0.
pub fn pressed_flat(count: Int, side: Int) -> Scene {
  var scene = Scene {}
  for layer in 0..count {
    scene.add_sheet(side, (x, y) => {
      end = vec3(x, y, 0.0) / F64(side)
      (end + vec3(0.0, 0.0, 0.01 * F64(layer)), end)
    })
  }

  scene
}

// Adds a cube of `side` by `side` squares on each face, welded and pushed out to the unit sphere.
// Its vertices are multiplied by `from` at the start, and by `to` at the end.
pub fn Scene.add_ball(edit self, side: Int, from: Point, to: Point) {
  var indexes = Map<[Int; 3], Int>()
  for face in 0..6 {
    for square in 0..side * side {
      var corners = [0; 4]
      for k, (right, up) in [(0, 0), (1, 0), (1, 1), (0, 1)] {
        var place = [side * (face / 3); 3]
        place[(face + 1) % 3] = square % side + right
        place[(face + 2) % 3] = square / side + up
        corners[k] = indexes.get_or_insert(place, @start.size)
        if corners[k] < @start.size { continue }

        point = vec3(F64(place[0]), F64(place[1]), F64(place[2])).map(x => x - 0.5 * F64(side))
        @start.push(point.normalize_or_zero().times(from))
        @end.push(point.normalize_or_zero().times(to))
      }

      [a, b, c, d] = corners
      @triangles.extend([[a, b, c], [a, c, d]])
    }
  }
}
