// Tries the package's promises on generated meshes, as a user would call it, and judges the answers
// by exact arithmetic.

import meshsweep { Mesh, Pair, Point, Step, Triangle }
import random { Rng }
import vectors { vec3 }
import ../support/all_pairs { all_pairs_of }
import ../support/answers { names }
import ../support/awkward
import ../support/exact
import ../support/random_scenes { excusing_scene, loose_stack, random_scene, whole_point }
import ../support/scene { Scene, over_floor }

fn distance_at(scene: Scene, pair: Pair, time: F64) -> exact.Squared {
  exact.distance(pair, scene.start, scene.end, time)
}

// Two features that are certainly within the gap at `before / (before + after)` of the step. It's
// built from whole numbers, so nothing is rounded, and small ones give every kind of degenerate
// case.
fn planted(edit rng: Rng, before: Int, after: Int) -> Scene {
  reach = [1, 2, 1000, 1_000_000_000][rng.below(4)]
  hit = whole_point(edit rng, [0, 1_000_000_000_000][rng.below(2)])
  (u, v) = (whole_point(edit rng, reach), whole_point(edit rng, reach))
  (j, k) = (F64(rng.below(3)), F64(rng.below(3)))
  size = F64(rng.below(2))
  offset = vec3(2.0, -3.0, 6.0) * size
  is_vertex_face = rng.chance(0.5)
  at_contact = if is_vertex_face {
    [hit + offset, hit + u, hit + v, hit - u * j - v * k]
  } else {
    [hit + offset + u, hit + offset - u * j, hit + v, hit - v * k]
  }

  velocities = List.filled_by(4, _ => whole_point(edit rng, reach))
  Scene {
    triangles: if is_vertex_face { [[1, 2, 3]] } else { [[0, 1, 1], [2, 3, 3]] },
    start: List.filled_by(4, i => at_contact[i] - velocities[i] * F64(before)),
    end: List.filled_by(4, i => at_contact[i] + velocities[i] * F64(after)),
    gap: 7.0 * size,
  }
}

test "a step stops before a planted collision, whatever the budget" (seed: u64, budget: u8) {
  var rng = random.new(seed)
  for _ in 0..20 {
    (before, after) = (rng.between(1, 9), rng.between(0, 9))
    scene = planted(edit rng, before, after)
    for step in [scene.step(), scene.step(tolerance: 0.0), scene.step(budget: Int(budget))] {
      // A pair that began within the gap may stay there.
      if scene.gap > 0.0 and not step.too_close.is_empty() { continue }
      expect step.outcome != :clear and step.fraction < F64(before) / F64(before + after)
    }
  }
}

test "features never touch, even if they began within the gap" (seed: u64) {
  var rng = random.new(seed)
  for _ in 0..20 {
    (before, after) = (rng.between(1, 9), rng.between(0, 9))
    scene = planted(edit rng, before, after)
    if scene.gap == 0.0 {
      expect Scene { ..scene, gap: 1e12 }.step().fraction < F64(before) / F64(before + after)
    }
  }
}

// The proofs stop at coordinates of 1e-20 and 1e20. Scaling whole numbers by a power of two rounds
// nothing, all the way from the least float to the greatest.
test "a step stops before a planted collision at sizes that the proofs don't cover" (seed: u64) {
  var rng = random.new(seed)
  for _ in 0..20 {
    (before, after) = (rng.between(1, 9), rng.between(0, 9))
    scene = planted(edit rng, before, after)
    (_, bits) = max(scene.largest_coordinate(), 7.0).frexp()
    powers = [-1074, rng.between(-1074, -110), rng.between(70, 1024 - bits), 1024 - bits]
    for power in powers {
      step = scene.scaled(power).step()
      if scene.gap > 0.0 and not step.too_close.is_empty() { continue }
      expect step.outcome != :clear and step.fraction < F64(before) / F64(before + after)
    }

    if scene.gap == 0.0 {
      expect Scene { ..scene, gap: F64.max_value() }.step().fraction
        < F64(before) / F64(before + after)
    }
  }
}

// Rules 1 and 6, at the start, at the safe fraction, at a time between, and where the caller lands.
fn expect_safe(scene: Scene, step: Step, edit rng: Rng) {
  between = (step.fraction * rng.float()).ldexp(52).floor().ldexp(-52)
  landed = List.filled_by(scene.start.size, i => scene.start[i].mix(scene.end[i], step.fraction))
  for pair in all_pairs_of(scene) {
    began = distance_at(scene, pair, 0.0)
    gap = scene.gap_of(pair)
    var least = gap
    if step.too_close.has(pair) {
      expect not began.is_more_than(gap + scene.rounding())
      least = max(began.root() - scene.rounding(), 0.0)
    } else if step.outcome != :out_of_budget or step.fraction > 0.0 {
      expect began.is_more_than(gap)
    }

    if step.fraction > 0.0 {
      expect distance_at(scene, pair, between).is_more_than(least)
      expect distance_at(scene, pair, step.fraction).is_more_than(least)
      expect exact.distance(pair, landed, landed, 0.0).is_more_than(least)
    }
  }
}

// Rule 2. With no tolerance, the contact is at the fraction itself.
fn expect_tight(scene: Scene, step: Step, finest: Step) {
  expect step.outcome == finest.outcome and step.fraction <= finest.fraction <= step.fraction + 1e-6
  expect (step.outcome == :contact) == not step.limits.is_empty()
  expect finest.limits.all(pair => step.limits.has(pair))
  for pair in finest.limits {
    floor = min(scene.gap_of(pair), distance_at(scene, pair, 0.0).root())
    expect not distance_at(scene, pair, finest.fraction).is_more_than(floor + scene.rounding())
  }
}

test "a random mesh is safe up to the fraction, and has a contact right after it" (seed: u64) {
  var rng = random.new(seed)
  scene = random_scene(edit rng, rng.between(4, 7), rng.between(1, 4))
  step = scene.step()
  finest = scene.step(tolerance: 0.0)
  expect_safe(scene, finest, edit rng)
  expect_tight(scene, step, finest)
  expect step.too_close == finest.too_close
}

test "a random step is safe and tight, going by the hundredth that excused near neighbors keep" (
  seed: u64,
) {
  var rng = random.new(seed)
  scene = excusing_scene(edit rng)
  step = scene.step()
  finest = scene.step(tolerance: 0.0)
  expect_safe(scene, finest, edit rng)
  expect_tight(scene, step, finest)
  expect step.too_close == finest.too_close
}

test "excusing near neighbors lists the others as before, and never stops a step sooner" (
  seed: u64,
) {
  var rng = random.new(seed)
  scene = excusing_scene(edit rng)
  (on, off) = (scene.step(), Scene { ..scene, is_excusing: false }.step())
  expect on.fraction >= off.fraction
  expect on.too_close.filter(pair => not scene.are_near(pair))
    == off.too_close.filter(pair => not scene.are_near(pair))
  if scene.gap == 0.0 or not all_pairs_of(scene).any(pair => scene.are_near(pair)) {
    expect on == off
  }
}

test "with a coarse tolerance, each blamed pair still has a contact within it" (seed: u64) {
  var rng = random.new(seed)
  scene = random_scene(edit rng, rng.between(4, 9), rng.between(1, 6))
  tolerance = [1.0, 0.3, 0.01][rng.below(3)]
  step = scene.step(tolerance)
  for pair in step.limits {
    // Two edges alone still have their ends checked against each other, so this may be early, but
    // only when the edges themselves are that close.
    time = scene.alone(pair).step(tolerance: 0.0).fraction
    floor = min(scene.gap, distance_at(scene, pair, 0.0).root())
    expect time <= step.fraction + tolerance
    expect not distance_at(scene, pair, time).is_more_than(scene.gap + scene.rounding())
    if pair is :vertex_face(_) {
      expect not distance_at(scene, pair, time).is_more_than(floor + scene.rounding())
    }
  }
}

test "a step is safe and tight for slivers, parallel edges and near misses" (seed: u64) {
  var rng = random.new(seed)
  is_vertex_face = rng.chance(0.5)
  awkward.Moving { start, end } = awkward.moving_features(edit rng, is_vertex_face)
  triangles: List<Triangle> = if is_vertex_face { [[1, 2, 3]] } else { [[0, 1, 1], [2, 3, 3]] }
  scene = Scene { triangles, start, end, gap: awkward.size(edit rng) * 0.01 }
  step = scene.step()
  finest = scene.step(tolerance: 0.0)
  expect_safe(scene, finest, edit rng)
  expect_tight(scene, step, finest)
}

test "a step keeps to a short budget, and is then early and says so" (seed: u64) {
  var rng = random.new(seed)
  scene = Scene {
    ..random_scene(edit rng, rng.between(4, 12), rng.between(1, 10)),
    is_excusing: each(false, true),
  }

  full = scene.step()
  if full.work == 0 { return }

  budget = rng.below(full.work)
  step = scene.step(budget: budget)
  expect step.outcome == :out_of_budget and step.work <= budget
  expect step.fraction <= full.fraction and step.fraction < 1.0
  expect step.fraction == 0.0 or step.too_close == full.too_close
  expect scene.step(budget: full.work) == full
}

test "a short budget ends the hunt for overlapping boxes, even if there are none to find" {
  step = loose_stack(1000).step(budget: 10)
  expect step.outcome == :out_of_budget and step.fraction == 0.0 and step.work == 10
}

test "a stack of triangles whose sides don't line up is cleared in a few tests for each" {
  step = loose_stack(4000).step()
  expect step.outcome == :clear and step.work <= 10 * 4000
}

// Adds unused vertices, which are in one place, fly out from one, or cross each other's paths.
fn with_cloud(scene: Scene, edit rng: Rng, center: Point, count: Int) -> Scene {
  (early, late) = (awkward.size(edit rng), awkward.size(edit rng))
  Scene {
    ..scene,
    start: scene.start + List.filled_by(count, _ => center + awkward.point(edit rng) * early),
    end: scene.end + List.filled_by(count, _ => center + awkward.point(edit rng) * late),
  }
}

test "unused vertices that come near no face change nothing, and cost next to nothing" (
  seed: u64,
  more: u8,
) {
  var rng = random.new(seed)
  scene = random_scene(edit rng, rng.between(4, 9), rng.between(0, 6))
  far = vec3(0.0, 0.0, 50.0)
  with_one = with_cloud(scene, edit rng, far, 1).step()
  expect with_one == Step { ..scene.step(), work: with_one.work }

  crowded = with_cloud(scene, edit rng, far, 1 + Int(more))
  with_many = crowded.step()
  expect with_many == Step { ..with_one, work: with_many.work }

  // The tree has to tell the scene's own unused vertices from the cloud's. It has at most three
  // nodes of faces to compare with each node of theirs.
  if Set.of(scene.triangles.flat_map(corners => copy corners[..])).size == scene.start.size {
    expect with_many.work == with_one.work
  } else {
    expect with_many.work <= with_one.work + 3 * crowded.start.size
  }
}

test "the work grows with the unused vertices, and not with their square" (seed: u64) {
  var rng = random.new(seed)
  scene = over_floor([], [], [], gap: 0.01)
  count = rng.between(1, 400)
  step = with_cloud(scene, edit rng, awkward.point(edit rng) * 0.5, count).step()

  // Halving down to the default tolerance takes 20 levels, with at most two slices on each.
  expect step.outcome != :out_of_budget and step.work <= 45 * count
}

test "only pairs that share no vertex are reported, and each only once" (seed: u64) {
  var rng = random.new(seed)
  scene = Scene { ..random_scene(edit rng, rng.between(4, 12), rng.between(1, 12)), gap: 100.0 }
  step = scene.step()
  expect names(step.too_close).sorted() == names(all_pairs_of(scene)).sorted()
  expect Set.of(names(step.limits)).size == step.limits.size
  for pair in step.too_close + step.limits {
    vertices = pair.vertices()
    split = if pair is :vertex_face(_) { 1 } else { 2 }
    expect not vertices[..split].any(vertex => vertices[split..].has(vertex))
  }
}

test "a strip that's crumpled by one safe step after another never gets too close" {
  (seed, gap) = (each(0..4), each(0.0, 0.05))
  var rng = random.new(seed), contacts = 0
  var positions = List.filled_by(12, i => vec3(F64(i / 2), F64(i % 2), 0.0))
  triangles: List<Triangle> = List.filled_by(10, i => [i, i + 1, i + 2])
  mesh = Mesh(triangles, positions.size)
  for _ in 0..200 {
    targets = positions.map(point => point * 0.9 + awkward.point(edit rng) * 4.0)
    step = mesh.safe_step(positions, targets, gap)
    expect step.too_close.is_empty() and step.outcome != :out_of_budget
    contacts += Int(step.outcome == :contact and step.fraction > 0.0)
    for i, target in targets { positions[i] = positions[i].mix(target, step.fraction) }
  }

  expect contacts >= 10
}
