// Random features of the kinds that rounding gets wrong: slivers, points, parallel edges, and pairs
// that all but touch.

import random { Rng }
import vectors { Vec3, vec3 }
import ../pairs { Pair, edge_between, edge_edge, vertex_face }

pub fn point(edit rng: Rng) -> Vec3<F64> {
  vec3(rng.float() - 0.5, rng.float() - 0.5, rng.float() - 0.5) * 0.25
}

// 0, 1, or a size of any order in between.
pub fn size(edit rng: Rng) -> F64 {
  match rng.below(4) {
    0 => 0.0
    1 => 1.0
    else => (1.0).ldexp(-rng.below(54))
  }
}

// A place along a side, which is often at or near an end.
fn share(edit rng: Rng) -> F64 {
  offset = size(edit rng) * (rng.float() * 1.25 - 0.25)
  if rng.chance(0.5) { offset } else { 1.0 - offset }
}

// A vertex and a face's three corners, or else the ends of two edges.
pub fn features(edit rng: Rng, is_vertex_face: Bool) -> [Vec3<F64>; 4] {
  origin = point(edit rng)
  side = point(edit rng) * (if rng.chance(0.8) { 1.0 } else { size(edit rng) })
  other = side * share(edit rng) + point(edit rng) * size(edit rng)
  near = origin + side * share(edit rng) + point(edit rng) * size(edit rng)
  if is_vertex_face {
    return [near.mix(origin + other, share(edit rng)), origin, origin + side, origin + other]
  }

  from = near - other * share(edit rng)
  [origin, origin + side, from, from + other]
}

// An edge's ends and then a face's corners. The edge passes near a point of the face, and often
// lies almost in its plane or along one of its sides.
pub fn edge_and_face(edit rng: Rng) -> [Vec3<F64>; 5] {
  [near, a, b, c] = features(edit rng, true)
  along = (b - a) * size(edit rng) + (c - a) * size(edit rng) + point(edit rng) * size(edit rng)
  from = near - along * share(edit rng)
  var points = [from, from + along, a, b, c]
  rng.shuffle(edit points[..2])
  rng.shuffle(edit points[2..])
  points
}

// The pair that `features` gives the positions of.
pub fn pair(is_vertex_face: Bool) -> Pair {
  if is_vertex_face {
    return vertex_face(0, 0, [1, 2, 3]) else panic("they share no vertex")
  }

  [first, second] = [edge_between(0, 1), edge_between(2, 3)].filter_map(edge => edge) else {
    panic("each has two ends")
  }

  edge_edge(first, second) else panic("they share no vertex")
}

pub data Moving { start: List<Vec3<F64>>, end: List<Vec3<F64>> }

// Features that are awkward at the start, at the end or on the way.
pub fn moving_features(edit rng: Rng, is_vertex_face: Bool) -> Moving {
  points = features(edit rng, is_vertex_face)
  time = [0.0, 1.0, rng.float()][rng.below(3)]
  (drift, speed) = (point(edit rng) * size(edit rng), size(edit rng))
  velocities = List.filled_by(4, _ => drift + point(edit rng) * speed)
  Moving {
    start: List.filled_by(4, k => points[k] - velocities[k] * time),
    end: List.filled_by(4, k => points[k] + velocities[k] * (1.0 - time)),
  }
}
