import random
import vectors { vec3 }
import ./patches { patches_of }
import ./scenes { Scene, random_scene }

fn listed(scene: Scene, units: Size) -> List<Pair>? {
  var found = List<Pair>(), budget = Budget(units)
  patches = patches_of(scene.triangles, scene.start.size)
  if each_pair(patches, scene.start, scene.end, scene.gap, edit budget, pair => found.push(pair)) {
    found
  } else {
    none
  }
}

fn boxes_overlap(scene: Scene, pair: Pair) -> Bool {
  boxes = pair.vertices().map(v => around_vertex(scene.start[v], scene.end[v], scene.gap))
  match pair {
    :vertex_face(_) => boxes[0].may_overlap(boxes[1].join(boxes[2]).join(boxes[3]))
    :edge_edge(_) => boxes[0].join(boxes[1]).may_overlap(boxes[2].join(boxes[3]))
  }
}

test "it lists just the pairs whose boxes overlap, once each" (seed: u64) {
  var rng = random.new(seed)
  scene = random_scene(edit rng, rng.between(1, 20), rng.below(20))
  found = listed(scene, 1_000_000) else panic("the budget is ample")
  expected = scene.all_pairs().filter(pair => boxes_overlap(scene, pair))
  expect found.map(pair => pair.text()).sorted() == expected.map(pair => pair.text()).sorted()
}

test "overlapping triangles cost work even if they have no pairs" {
  start = [vec3(0.0, 0.0, 0.0), vec3(1.0, 0.0, 0.0), vec3(0.0, 1.0, 0.0)]
  scene = Scene { triangles: List.filled(10, [0, 1, 2]), start, end: start, gap: 0.0 }
  expect listed(scene, 45)?.size == 0
  expect listed(scene, 44) is none
}
