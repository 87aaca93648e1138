import random
import vectors { vec3 }
import ./neighbors { Gaps }
import ./patches { patches_and_edges }
import ./shortlist { Scan }
import ./support/all_pairs { all_pairs_of }
import ./support/random_scenes { random_scene }
import ./support/scene { Scene, floor }
import ./ticks { fraction_at, ticks_per_step }

fn scan_of(scene: Scene, patches: [patches.Patch], grain: Grain) -> Scan {
  gaps = Gaps { whole: scene.gap }
  Scan(
    patches,
    scene.triangles.size,
    scene.start,
    scene.end,
    gaps,
    grain,
    proof_only(scene.triangles),
  )
}

fn lookout_for(scan: Scan, grain: Grain) -> Lookout {
  Lookout(LateTree(scan.swept, scan.walk.tree, scan.start, scan.end), grain)
}

// Takes all the looks that are due by a tick.
fn Lookout.look_until(edit self, until: Tick, paths: Paths) -> List<Pair> {
  var budget = Budget(1_000_000), found = List<Pair>()
  while @next_due() is some(at) and at <= until {
    found.extend(@look(paths, edit budget) else panic("the budget is ample"))
  }

  found
}

// Whether the features are within the gap along every axis, at one tick.
fn is_within_gap(pair: Pair, paths: Paths, gap: F64, at: Tick) -> Bool {
  split = if pair is :vertex_face(_) { 1 } else { 2 }
  points = pair.vertices().map(v => paths.from[v].mix(paths.to[v], fraction_at(at)))
  [0, 1, 2].all(axis => {
    offsets = points[..split].flat_map(p => points[split..].map(q => (p - q).component(axis)))
    offsets.any(offset => offset <= gap) and offsets.any(offset => offset >= -gap)
  })
}

test "each pair that a stop changed is found again before it comes near" (seed: u64) {
  var rng = random.new(seed)
  scene = random_scene(edit rng, rng.between(4, 16), rng.between(1, 12))
  (patches, _) = patches_and_edges(scene.triangles, scene.start.size)
  all_pairs = all_pairs_of(scene)
  scan = scan_of(scene, patches, 1 << 40)
  var paths = Paths(scene.start, scene.end), lookout = lookout_for(scan, 1 << 40)
  var found = Set<(Text, Round)>(), at = 0
  for round in 1..10 {
    vertex = rng.below(scene.start.size)
    if paths.stop(vertex, at, round) { lookout.note([vertex], at, round) }

    at += rng.below(ticks_per_step - at) >> rng.below(5)
    for pair in lookout.look_until(at, paths) {
      latest = paths.round_of(pair.vertices())
      expect latest > 0 and all_pairs.has(pair)
      found.add((pair.text(), latest))
    }

    for pair in all_pairs {
      latest = paths.round_of(pair.vertices())
      if latest > 0
          and pair.vertices().any(v => paths.is_moving(v))
          and is_within_gap(pair, paths, scene.gap, at) {
        expect found.has((pair.text(), latest))
      }
    }
  }
}

test "wherever a step's walk is left, each pair that it hadn't come to is found in time" (
  seed: u64,
) {
  var rng = random.new(seed)
  scene = random_scene(edit rng, rng.between(4, 24), rng.between(1, 12))
  (patches, _) = patches_and_edges(scene.triangles, scene.start.size)
  scan = scan_of(scene, patches, 1 << 40)
  var walk = copy scan.walk, pairs = List<Pair>(), found = List<Pair>()
  for _ in 0..rng.below(60) {
    if walk.is_done() { break }
    (a, b) = walk.visit_next() else continue
    list_pairs(patches, a, b, edit pairs, _ => true)
    found.extend(pairs)
  }

  (paths, until) = (Paths(scene.start, scene.end), rng.below(ticks_per_step))
  var lookout = lookout_for(scan, 1 << 40)
  lookout.take_over(walk.agenda)
  found.extend(lookout.look_until(until, paths))
  expect Set.of(found.map(pair => pair.text())).size == found.size
  for pair in all_pairs_of(scene) {
    if pair.vertices().any(v => paths.is_moving(v))
        and is_within_gap(pair, paths, scene.gap, until) {
      expect found.has(pair)
    }
  }
}

test "a triangle that's stopped is only paired with what follows it as that arrives" {
  start = floor + List.filled_by(1000, i => vec3(0.0, 0.0, F64(i + 1)))
  end = start.map(point => point - vec3(0.0, 0.0, 2048.0))
  scene = Scene { triangles: [[0, 1, 2]], start, end, gap: 0.5 }
  (patches, _) = patches_and_edges(scene.triangles, start.size)
  scan = scan_of(scene, patches, 1)
  var paths = Paths(start, end), lookout = lookout_for(scan, 1)
  lookout.note([0, 1, 2].filter(vertex => paths.stop(vertex, 0, 1)), 0, 1)

  expect lookout.look_until(10 * (ticks_per_step / 2048), paths).size == 10
  expect lookout.look_until(ticks_per_step, paths).size == 990
}
