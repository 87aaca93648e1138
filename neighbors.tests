import random
import vectors { vec3 }
import ./patches { patches_and_edges }
import ./support/all_pairs { all_pairs_of }
import ./support/random_scenes { random_scene }
import ./support/scene { Scene }

// All the vertices are at one place, which makes none of them neighbors.
fn near_pairs(triangles: List<Triangle>, vertex_count: Size) -> List<Text> {
  points = List.filled(vertex_count, vec3(0.0, 0.0, 0.0))
  (_, edges) = patches_and_edges(triangles, vertex_count)
  near = all_pairs_of(Scene { triangles, start: points, end: points })
    .filter(pair => are_near(pair, edges))
  near.map(pair => pair.text()).sorted()
}

test "one edge makes features near neighbors, and a path of two doesn't" {
  expect near_pairs([[0, 1, 1], [1, 2, 2], [2, 3, 3]], 4) == [
    "edges 0-1 and 2-3",
    "vertex 0 and face 1",
    "vertex 1 and face 2",
    "vertex 2 and face 0",
    "vertex 3 and face 1",
  ]
}

test "loose vertices and separate triangles are no one's neighbors" {
  expect near_pairs([[0, 1, 2], [3, 4, 5], [6, 6, 6]], 9).is_empty()
}

test "the near neighbors are those that a search of the triangles finds" (seed: u64) {
  var rng = random.new(seed)
  scene = random_scene(edit rng, rng.between(1, 14), rng.below(8))
  expect near_pairs(scene.triangles, scene.start.size)
    == all_pairs_of(scene).filter(pair => scene.are_near(pair)).map(pair => pair.text()).sorted()
}
