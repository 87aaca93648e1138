// Random features of the kinds that rounding gets wrong: slivers, points, parallel edges, and pairs
// that all but touch.

import random { Rng }
import vectors { Vec3, vec3 }

pub fn point(edit rng: Rng) -> Vec3<F64> {
  vec3(rng.float() - 0.5, rng.float() - 0.5, rng.float() - 0.5) * 0.25
}

// 0, 1, or a size of any order in between.
pub fn size(edit rng: Rng) -> F64 {
  match rng.below(4) {
    0 => 0.0
    1 => 1.0
    else => (1.0).ldexp(-rng.below(54))
  }
}

// A place along a side, which is often at or near an end.
fn share(edit rng: Rng) -> F64 {
  offset = size(edit rng) * (rng.float() * 1.25 - 0.25)
  if rng.chance(0.5) { offset } else { 1.0 - offset }
}

// A vertex and a face's three corners, or else the ends of two edges.
pub fn features(edit rng: Rng, is_vertex_face: Bool) -> [Vec3<F64>; 4] {
  origin = point(edit rng)
  side = point(edit rng) * (if rng.chance(0.8) { 1.0 } else { size(edit rng) })
  other = side * share(edit rng) + point(edit rng) * size(edit rng)
  near = origin + side * share(edit rng) + point(edit rng) * size(edit rng)
  if is_vertex_face {
    return [near.mix(origin + other, share(edit rng)), origin, origin + side, origin + other]
  }

  from = near - other * share(edit rng)
  [origin, origin + side, from, from + other]
}
