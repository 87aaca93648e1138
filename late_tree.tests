import random
import ./patches { patches_and_edges }
import ./paths { Paths }
import ./support/random_scenes { random_scene }
import ./ticks { fraction_at, ticks_per_step }

test "after any stops, each node knows just what's under it, and holds that" (seed: u64) {
  var rng = random.new(seed)
  scene = random_scene(edit rng, rng.between(1, 30), rng.below(20))
  (patches, _) = patches_and_edges(scene.triangles, scene.start.size)
  var paths = Paths(scene.start, scene.end), at = 0
  swept = Swept(patches, scene.start, scene.end, scene.gap)
  shape = BoxTree(swept.patch_boxes, scene.triangles.size)
  var tree = LateTree(swept, shape, scene.start, scene.end)
  for round in 1..8 {
    at += rng.below(ticks_per_step - at) >> rng.below(4)
    var stopped = List<Int>()
    for _ in 0..rng.below(4) {
      vertex = rng.below(scene.start.size)
      if paths.stop(vertex, at, round) { stopped.push(vertex) }
    }

    tree.refit(stopped, at, round)
    if rng.chance(0.3) { tree.refit_all(at) }
    for index, node in tree.shape.nodes {
      vertices = tree.shape.indexes[node.from..node.to].flat_map(i => copy patches[i].corners[..])
      extent = tree.parts[index]
      expect extent.round == paths.round_of(vertices)
      expect extent.is_moving == vertices.any(vertex => paths.is_moving(vertex))

      // Blending a wall loosens it, so it's only sure to be tight at the step's end.
      box = extent.box_from(at)
      for (first, time, most) in [(0, fraction_at(at), F64.infinity()), (3, 1.0, 1e-12)] {
        for axis in 0..3 {
          along = vertices.map(v => paths.from[v].mix(paths.to[v], time).component(axis))
          [low, high] = [along.min(), along.max()].filter_map(x => x) else panic("it isn't empty")
          expect 0.0 < low - 0.5 * scene.gap - box.low[first + axis] < most
          expect 0.0 < box.high[first + axis] - high - 0.5 * scene.gap < most
        }
      }
    }
  }
}
