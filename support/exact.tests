// Geometry with no rounding, for the tests to judge by. It works on whole numbers of any size,
// finds nearest points by the textbook's cases, and shares no code with the package.

import big { Integer }
import vectors { Vec3 }
import ../pairs { Pair }

// Floats are multiplied by 2^position_bits, and times by 2^time_bits, to make whole numbers of
// them.
const position_bits = 160
const time_bits = 60

pub data Exact3 { x: Integer, y: Integer, z: Integer }

// A squared distance, as a fraction.
pub data Squared { top: Integer, bottom: Integer }

fn whole(x: F64, bits: Int) -> Integer {
  scaled = x.ldexp(bits)
  if scaled != scaled.floor() { panic("{x} has too many places") }
  Integer.from_float(scaled) else panic("{x} is too large")
}

// Where a point is at `time`, if it moves steadily from `start` at 0 to `end` at 1.
pub fn position(start: Vec3<F64>, end: Vec3<F64>, time: F64) -> Exact3 {
  Exact3 {
    x: between(start.x, end.x, time),
    y: between(start.y, end.y, time),
    z: between(start.z, end.z, time),
  }
}

fn between(start: F64, end: F64, time: F64) -> Integer {
  from = whole(start, position_bits)
  from.shl(time_bits).add(whole(end, position_bits).sub(from).mul(whole(time, time_bits)))
}

fn Exact3.minus(self, other: Exact3) -> Exact3 {
  Exact3 { x: @x.sub(other.x), y: @y.sub(other.y), z: @z.sub(other.z) }
}

fn Exact3.dot(self, other: Exact3) -> Integer {
  @x.mul(other.x).add(@y.mul(other.y)).add(@z.mul(other.z))
}

fn Exact3.cross(self, other: Exact3) -> Exact3 {
  Exact3 {
    x: @y.mul(other.z).sub(@z.mul(other.y)),
    y: @z.mul(other.x).sub(@x.mul(other.z)),
    z: @x.mul(other.y).sub(@y.mul(other.x)),
  }
}

pub fn Squared.is_more_than(self, distance: F64) -> Bool {
  distance < 0.0 or @top.compare(between(distance, distance, 0.0).pow(2).mul(@bottom)) > 0
}

// The distance, rounded to a float.
pub fn Squared.root(self) -> F64 {
  (@top.divide_to_float(@bottom.shl(2 * (position_bits + time_bits))) else panic("too far")).sqrt()
}

fn least(candidates: [Squared]) -> Squared {
  var best = candidates[0]
  for each in candidates {
    if each.top.mul(best.bottom).compare(best.top.mul(each.bottom)) < 0 { best = each }
  }

  best
}

fn point_to_point(p: Exact3, q: Exact3) -> Squared {
  Squared { top: p.minus(q).dot(p.minus(q)), bottom: Integer.from_int(1) }
}

fn point_to_segment(p: Exact3, a: Exact3, b: Exact3) -> Squared {
  along = b.minus(a)
  if p.minus(a).dot(along).sign() <= 0 { return point_to_point(p, a) }
  if p.minus(b).dot(along).sign() >= 0 { return point_to_point(p, b) }
  area = p.minus(a).cross(along)
  Squared { top: area.dot(area), bottom: along.dot(along) }
}

fn along_normal(offset: Exact3, normal: Exact3) -> Squared {
  Squared { top: offset.dot(normal).pow(2), bottom: normal.dot(normal) }
}

// Which side of the line from a to b the point is on, as seen along the normal.
fn side_of(p: Exact3, a: Exact3, b: Exact3, normal: Exact3) -> Int {
  b.minus(a).cross(p.minus(a)).dot(normal).sign()
}

pub fn vertex_to_face(p: Exact3, a: Exact3, b: Exact3, c: Exact3) -> Squared {
  normal = b.minus(a).cross(c.minus(a))
  is_over_face =
    side_of(p, a, b, normal) > 0 and side_of(p, b, c, normal) > 0 and side_of(p, c, a, normal) > 0

  if is_over_face { return along_normal(p.minus(a), normal) }
  least([point_to_segment(p, a, b), point_to_segment(p, b, c), point_to_segment(p, c, a)])
}

pub fn edge_to_edge(a: Exact3, b: Exact3, c: Exact3, d: Exact3) -> Squared {
  normal = b.minus(a).cross(d.minus(c))
  do_cross = side_of(a, c, d, normal) * side_of(b, c, d, normal) < 0
    and side_of(c, a, b, normal) * side_of(d, a, b, normal) < 0

  if do_cross { return along_normal(a.minus(c), normal) }
  least([
    point_to_segment(a, c, d),
    point_to_segment(b, c, d),
    point_to_segment(c, a, b),
    point_to_segment(d, a, b),
  ])
}

// Unless the edge goes through the inside of the face, one of them is nearest at its boundary.
pub fn edge_to_face(points: [Vec3<F64>; 5]) -> Squared {
  [p, q, a, b, c] = points.map(point => position(point, point, 0.0)) else panic("five points")
  normal = b.minus(a).cross(c.minus(a))
  along = q.minus(p)
  goes_through = p.minus(a).dot(normal).sign() * q.minus(a).dot(normal).sign() < 0
    and (side_of(p, a, b, along) + side_of(p, b, c, along) + side_of(p, c, a, along)).abs() == 3

  if goes_through { return point_to_point(p, p) }
  least([
    vertex_to_face(p, a, b, c),
    vertex_to_face(q, a, b, c),
    edge_to_edge(p, q, a, b),
    edge_to_edge(p, q, b, c),
    edge_to_edge(p, q, c, a),
  ])
}

// How far apart a pair of features is at `time`.
pub fn distance(pair: Pair, start: [Vec3<F64>], end: [Vec3<F64>], time: F64) -> Squared {
  at = pair.vertices().map(vertex => position(start[vertex], end[vertex], time))
  match pair {
    :vertex_face(_) => vertex_to_face(at[0], at[1], at[2], at[3])
    :edge_edge(_) => edge_to_edge(at[0], at[1], at[2], at[3])
  }
}
