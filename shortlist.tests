import random
import vectors { vec3 }
import ./motion { Clearance }
import ./patches { patches_and_edges }
import ./support/all_pairs { all_pairs_of }
import ./support/answers { names }
import ./support/random_scenes { random_scene }
import ./support/scene { Scene }

// Scans the whole step, with no times told apart. Returns none if the budget runs out.
fn shortlist_of(scene: Scene, units: Size) -> Shortlist? {
  (patches, _) = patches_and_edges(scene.triangles, scene.start.size)
  gaps = Gaps { whole: scene.gap }
  var budget = Budget(units)
  var scan = Scan(
    patches,
    scene.triangles.size,
    scene.start,
    scene.end,
    gaps,
    ticks_per_step,
    proof_only(scene.triangles),
  )
  scan.extend(edit budget)
  if scan.has_run_out { none } else { scan.listed }
}

fn sorted_names(found: [Pair]) -> List<Text> { names(found).sorted() }

// Its boxes meet, or else their patches aren't worth timing and no one axis parts them.
fn is_listed(scene: Scene, swept: Swept, pair: Pair) -> Bool {
  boxes = pair.vertices().map(v => around_vertex(scene.start[v], scene.end[v], scene.gap))
  (first, second) = match pair {
    :vertex_face(_) => (boxes[0], boxes[1].join(boxes[2]).join(boxes[3]))
    :edge_edge(_) => (boxes[0].join(boxes[1]), boxes[2].join(boxes[3]))
  }

  (a, b) = match pair {
    :vertex_face(VertexFace { vertex, face, .. }) => (owner_of(swept, [vertex]), face)
    :edge_edge(_) => (owner_of(swept, pair.vertices()[..2]), owner_of(swept, pair.vertices()[2..]))
  }

  is_timed = swept.patch_boxes[a].is_worth_timing(swept.patch_boxes[b])
  first.first_overlap(second, since: 0) < ticks_per_step
    or (not is_timed and first.may_overlap(second))
}

fn owner_of(swept: Swept, vertices: [Int]) -> Int {
  swept.patches.find_where(patch => vertices.all(vertex => patch.corners.has(vertex)))
    else panic("each feature has one")
}

fn clearance_in(scene: Scene, pair: Pair) -> Clearance {
  Motion(pair, scene.start, scene.end).clearance(scene.gap)
}

test "a scan measures a pair once if its boxes meet, or may and aren't worth timing" (seed: u64) {
  var rng = random.new(seed)
  scene = random_scene(edit rng, rng.between(1, 20), rng.below(20))
  (patches, _) = patches_and_edges(scene.triangles, scene.start.size)
  swept = Swept(patches, scene.start, scene.end, scene.gap)
  var walk = Walk(swept.patch_boxes, scene.triangles.size, ticks_per_step)
  var pairs = List<Pair>()
  var found = List<Pair>()
  var visits = 0
  while not walk.is_done() {
    visits += 1
    (a, b) = walk.visit_next() else continue
    swept.pairs_between(a, b, edit pairs)
    found.extend(pairs)
  }

  expected = all_pairs_of(scene).filter(pair => is_listed(scene, swept, pair))
  expect sorted_names(found) == sorted_names(expected)

  // Each of those is measured once, for one unit.
  units = visits + expected.size
  listed = shortlist_of(scene, units) else panic("the budget is enough")
  expect units == 0 or shortlist_of(scene, units - 1) is none
  expect sorted_names(listed.too_close)
    == sorted_names(expected.filter(pair => clearance_in(scene, pair).is_too_close))
  expect sorted_names(listed.suspects.map(suspect => suspect.pair))
    == sorted_names(expected.filter(pair => not clearance_in(scene, pair).is_plainly_clear))
}

test "overlapping triangles cost work even if they have no pairs" {
  start = [vec3(0.0, 0.0, 0.0), vec3(1.0, 0.0, 0.0), vec3(0.0, 1.0, 0.0)]
  scene = Scene { triangles: List.filled(10, [0, 1, 2]), start, end: start, gap: 0.0 }

  // That's 45 pairs of triangles, which the tree takes 16 comparisons to find.
  expect shortlist_of(scene, 61) == Shortlist { suspects: [], too_close: [] }
  expect shortlist_of(scene, 60) is none
}
