// A mesh and how it moves, for the tests and the scripts to build, call and judge.

import meshsweep { Advance, Check, Mesh, Options, Pair, Point, Step, Triangle }
import vectors { vec3 }

pub const default_tolerance = Options {}.tolerance

// The corners of a level triangle around the origin, and of a level unit square.
pub const floor: List<Point> = [vec3(-1.0, -1.0, 0.0), vec3(1.0, -1.0, 0.0), vec3(0.0, 1.0, 0.0)]

pub const square: List<Point> = [
  vec3(0.0, 0.0, 0.0),
  vec3(1.0, 0.0, 0.0),
  vec3(1.0, 1.0, 0.0),
  vec3(0.0, 1.0, 0.0),
]

pub data Scene {
  triangles: List<Triangle> = [],
  start: List<Point> = [],
  end: List<Point> = [],
  gap: F64 = 0.0,
  // Whether near neighbors are excused from the gap.
  is_excusing: Bool = false,
}

// The floor is face 0 and lies still. The positions are those of the vertices from 3 on.
pub fn over_floor(faces: List<Triangle>, start: [Point], end: [Point], gap: F64 = 0.1) -> Scene {
  Scene { triangles: [[0, 1, 2]] + faces, start: floor + start, end: floor + end, gap }
}

pub fn Scene.mesh(self) -> Mesh { Mesh(@triangles, @start.size) }

pub fn Scene.step(self, tolerance: F64 = default_tolerance, budget: Size? = none) -> Step {
  @mesh().safe_step(@start, @end, @gap, @options(tolerance, budget))
}

pub fn Scene.advance(self, tolerance: F64 = default_tolerance, budget: Size? = none) -> Advance {
  @mesh().advance(@start, @end, @gap, @options(tolerance, budget))
}

// Looks for crossings at the start.
pub fn Scene.check(self, budget: Size? = none) -> Check { @mesh().check_crossings(@start, budget) }

pub fn Scene.is_clean_at(self, positions: [Point]) -> Bool {
  @mesh().check_crossings(positions).outcome == :clean
}

fn Scene.options(self, tolerance: F64, budget: Size?) -> Options {
  Options { tolerance, budget, excuse_near_neighbors: @is_excusing }
}

// Where each vertex is at a time, if it moves until its fraction and then stays.
pub fn Scene.positions_at(self, fractions: [F64], time: F64) -> List<Point> {
  List.filled_by(fractions.size, i => @start[i].mix(@end[i], min(time, fractions[i])))
}

pub fn Scene.largest_coordinate(self) -> F64 {
  (@start + @end).map(point => point.max_abs_component()).max() else 0.0
}

// The rounding that README.md allows for.
pub fn Scene.rounding(self) -> F64 { 1e-13 * @largest_coordinate() }

// Adds a square sheet, whose vertex at (x, y) goes between the two points that `path` returns.
pub fn Scene.add_sheet(edit self, side: Int, path: fn(F64, F64) -> (Point, Point)) {
  for y in 0..=side {
    for x in 0..=side {
      vertex = @start.size
      (from, to) = path(F64(x), F64(y))
      @start.push(from)
      @end.push(to)
      if x < side and y < side {
        @triangles.push([vertex, vertex + 1, vertex + side + 2])
        @triangles.push([vertex, vertex + side + 2, vertex + side + 1])
      }
    }
  }
}

// Adds a level sheet of squares of side 0.02, which shrinks by a tenth as it goes from one height
// to another.
pub fn Scene.add_shrinking(edit self, side: Int, from: F64, to: F64) {
  @add_sheet(side, (x, y) => (vec3(0.02 * x, 0.02 * y, from), vec3(0.018 * x, 0.018 * y, to)))
}

// Adds a cube of `side` by `side` squares on each face, welded and pushed out to the unit sphere.
// Its vertices are multiplied by `from` at the start, and by `to` at the end.
pub fn Scene.add_ball(edit self, side: Int, from: Point, to: Point) {
  var indexes = Map<[Int; 3], Int>()
  for face in 0..6 {
    for cell in 0..side * side {
      var corners = [0; 4]
      for k, (right, up) in [(0, 0), (1, 0), (1, 1), (0, 1)] {
        var place = [side * (face / 3); 3]
        place[(face + 1) % 3] = cell % side + right
        place[(face + 2) % 3] = cell / side + up
        corners[k] = indexes.get_or_insert(place, @start.size)
        if corners[k] < @start.size { continue }

        point = vec3(F64(place[0]), F64(place[1]), F64(place[2])).map(x => x - 0.5 * F64(side))
        @start.push(point.normalize_or_zero().times(from))
        @end.push(point.normalize_or_zero().times(to))
      }

      [a, b, c, d] = corners
      @triangles.extend([[a, b, c], [a, c, d]])
    }
  }
}

// Turns the scene by 45 degrees about the axis (1, -1, 0).
pub fn Scene.rotated(self) -> Scene {
  Scene { ..self, start: @start.map(turned), end: @end.map(turned) }
}

fn turned(point: Point) -> Point {
  half = (0.5).sqrt()
  axis = vec3(half, -half, 0.0)
  point * half + axis.cross(point) * half + axis * (axis.dot(point) * (1.0 - half))
}

// Multiplies all of it by a power of two.
pub fn Scene.scaled(self, power: Int) -> Scene {
  Scene {
    ..self,
    start: @start.map(point => point.map(x => x.ldexp(power))),
    end: @end.map(point => point.map(x => x.ldexp(power))),
    gap: @gap.ldexp(power),
  }
}

// Whether a side of some triangle goes from a vertex of one feature to a vertex of the other.
pub fn Scene.are_near(self, pair: Pair) -> Bool {
  vertices = pair.vertices()
  split = if pair is :vertex_face(_) { 1 } else { 2 }
  sides = @triangles.flat_map(([a, b, c]) => [(a, b), (b, c), (c, a), (b, a), (c, b), (a, c)])
  sides.any(((from, to)) => vertices[..split].has(from) and vertices[split..].has(to))
}

pub fn Scene.gap_of(self, pair: Pair) -> F64 {
  if @is_excusing and @are_near(pair) { @gap / 100.0 } else { @gap }
}

// The pair with nothing else around it. Its vertices are renumbered from 0.
pub fn Scene.alone(self, pair: Pair) -> Scene {
  Scene {
    triangles: if pair is :vertex_face(_) { [[1, 2, 3]] } else { [[0, 1, 1], [2, 3, 3]] },
    start: pair.vertices().map(vertex => @start[vertex]),
    end: pair.vertices().map(vertex => @end[vertex]),
    gap: @gap,
  }
}
