// Small random meshes.

import random { Rng }
import vectors { Vec3, vec3 }
import ../pairs { Triangle }
import ./awkward
import ./scene { Scene }

// Triangles may repeat each other or a corner, and vertices may be unused. Some scenes are on a
// coarse grid, where features often line up exactly and contacts often tie.
pub fn random_scene(edit rng: Rng, vertex_count: Int, triangle_count: Int) -> Scene {
  triangles: List<Triangle> = List.filled_by(triangle_count, _ => [
    rng.below(vertex_count),
    rng.below(vertex_count),
    rng.below(vertex_count),
  ])
  if rng.chance(0.4) {
    start = List.filled_by(vertex_count, _ => whole_point(edit rng, 4))
    return Scene {
      triangles,
      start,
      end: start.map(p => p + whole_point(edit rng, 2)),
      gap: F64(rng.below(3)) / 8.0,
    }
  }

  start = List.filled_by(vertex_count, _ => awkward.point(edit rng))
  speed = rng.float()
  end = start.map(p => p + awkward.point(edit rng) * speed)
  Scene { triangles, start, end, gap: awkward.size(edit rng) * 0.01 }
}

pub fn whole_point(edit rng: Rng, reach: Int) -> Vec3<F64> {
  vec3(
    F64(rng.between(-reach, reach)),
    F64(rng.between(-reach, reach)),
    F64(rng.between(-reach, reach)),
  )
}

// Small triangles and loose vertices that mostly move together, onto a few that lie still. So most
// of their contacts only happen because something else has stopped.
pub fn falling_scene(edit rng: Rng, vertex_count: Int, triangle_count: Int) -> Scene {
  (fall, jitter) = (awkward.point(edit rng) * 4.0, [0.0, 0.1, 1.0][rng.below(3)])
  var start = List<Vec3<F64>>(), end = List<Vec3<F64>>(), center = Vec3<F64>.zero()
  for vertex in 0..vertex_count {
    if vertex % 3 == 0 { center = fall * -(0.7 * rng.float()) }
    point = awkward.point(edit rng) + if vertex < 3 { Vec3.zero() } else { center }
    start.push(point)
    end.push(if vertex < 3 { point } else { point + fall + awkward.point(edit rng) * jitter })
  }

  triangles: List<Triangle> = List.filled_by(triangle_count, face => {
    first = if 3 * face + 2 < vertex_count { 3 * face } else { rng.below(vertex_count - 2) }
    [first, first + 1, first + 2]
  })

  Scene { triangles, start, end, gap: [0.001, 0.01, 0.03][rng.below(3)] }
}

// A strip that's a little bent and is then crumpled, with a gap about as wide as its triangles.
pub fn thick_scene(edit rng: Rng, vertex_count: Int) -> Scene {
  start = List.filled_by(
    vertex_count,
    i => vec3(F64(i / 2), F64(i % 2), 0.0) * 0.1 + awkward.point(edit rng) * 0.2,
  )
  speed = 2.0 * rng.float()
  Scene {
    triangles: List.filled_by(vertex_count - 2, i => [i, i + 1, i + 2]),
    start,
    end: start.map(p => p + awkward.point(edit rng) * speed),
    gap: 0.15 * rng.float(),
  }
}

// A scene of any of those kinds, in which near neighbors are excused.
pub fn excusing_scene(edit rng: Rng) -> Scene {
  (vertex_count, triangle_count) = (rng.between(4, 8), rng.between(2, 4))
  scene = match rng.below(3) {
    0 => random_scene(edit rng, vertex_count, triangle_count)
    1 => falling_scene(edit rng, vertex_count, triangle_count)
    else => thick_scene(edit rng, vertex_count)
  }

  Scene { ..scene, is_excusing: true }
}

// A thin stack of triangles that lie still. None touch, and their sides don't line up.
pub fn loose_stack(count: Int) -> Scene {
  var rng = random.new(1), points = List<Vec3<F64>>()
  for layer in 0..count {
    corner = vec3(rng.float(), rng.float(), F64(layer) * 1e-6)
    points.extend([corner, corner + vec3(3.0, 0.0, 0.0), corner + vec3(0.0, 3.0, 0.0)])
  }

  triangles: List<Triangle> = List.filled_by(count, i => [3 * i, 3 * i + 1, 3 * i + 2])
  Scene { triangles, start: points, end: points, gap: 0.0 }
}
