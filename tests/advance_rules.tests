// Tries an advance's promises on generated meshes. It's judged by exact arithmetic, and by steps of
// one pair at a time, which are proved safe.

import meshsweep { Advance, Contact, Mesh, Pair, Point }
import random { Rng }
import ../support/all_pairs { all_pairs_of }
import ../support/awkward
import ../support/exact
import ../support/random_scenes { excusing_scene, falling_scene, random_scene }
import ../support/scene { Scene }

fn any_scene(edit rng: Rng, is_excusing: Bool) -> Scene {
  if is_excusing { return excusing_scene(edit rng) }

  (vertex_count, triangle_count) = (rng.between(4, 10), rng.between(1, 4))
  if rng.chance(0.5) {
    random_scene(edit rng, vertex_count, triangle_count)
  } else {
    falling_scene(edit rng, vertex_count, triangle_count)
  }
}

fn distance_in(points: [Point], pair: Pair) -> exact.Squared {
  exact.distance(pair, points, points, 0.0)
}

// Rule 1. A pair's vertices move steadily from one of their stops to the next, so a step covers
// every instant between. It errs early, and so is given a little less than the least distance.
fn expect_safe(scene: Scene, advance: Advance) {
  for pair in all_pairs_of(scene) {
    var times = pair.vertices().map(vertex => advance.fractions[vertex]) + [0.0]
    times.sort_by(time => time)
    times.dedup()
    if times == [0.0] { continue }

    least = if advance.too_close.has(pair) {
      max(distance_in(scene.start, pair).root() - scene.alone(pair).rounding(), 0.0)
    } else {
      scene.gap_of(pair)
    }

    expect distance_in(advance.positions, pair).is_more_than(least)
    for k in 1..times.size {
      leg = Scene {
        ..scene,
        start: scene.positions_at(advance.fractions, times[k - 1]),
        end: scene.positions_at(advance.fractions, times[k]),
        gap: max(least - scene.alone(pair).rounding(), 0.0),
      }

      expect distance_in(leg.end, pair).is_more_than(least)
      step = leg.alone(pair).step(tolerance: 0.0)
      if leg.gap > 0.0 {
        expect step.outcome == :clear and step.too_close.is_empty()
      } else {
        // It may end within rounding of touching, as one that's stopped with no gap does.
        expect step.outcome == :clear
          or step.fraction > 1.0 - 1e-6
          or times[k] - times[k - 1] < 1e-6
      }
    }
  }
}

// Whether the pair would have met within the tolerance. Of its vertices that stopped at that very
// time, some may have been stopped first, by another contact.
fn would_have_met(scene: Scene, advance: Advance, contact: Contact, tolerance: F64) -> Bool {
  Contact { pair, time, .. } = contact
  floor =
    min(scene.gap_of(pair), distance_in(scene.start, pair).root()) + scene.alone(pair).rounding()
  if not distance_in(advance.positions, pair).is_more_than(floor) { return true }

  for stayed in 0..15 {
    var fractions = advance.fractions
    for k, vertex in pair.vertices() {
      if fractions[vertex] == time and (stayed >> k) % 2 == 0 { fractions[vertex] = 1.0 }
    }

    end = scene.positions_at(fractions, min(time + tolerance, 1.0))
    leg = Scene { ..scene, start: advance.positions, end, gap: floor }
    if leg.alone(pair).step().outcome == :contact { return true }
  }

  false
}

// Rule 2, and what the answer says of itself.
fn expect_explained(scene: Scene, advance: Advance, tolerance: F64) {
  expect (advance.outcome == :clear) == advance.contacts.is_empty()
  for vertex, fraction in advance.fractions {
    first = advance.contacts.first_where(contact => contact.pair.vertices().has(vertex))
    expect fraction == (first?.time else 1.0)
    (start, end) = (scene.start[vertex], scene.end[vertex])
    expect advance.positions[vertex] == if fraction == 1.0 { end } else { start.mix(end, fraction) }
  }

  pairs = all_pairs_of(scene)
  for contact in advance.contacts {
    expect pairs.has(contact.pair) and would_have_met(scene, advance, contact, tolerance)
    expect (contact.distance - distance_in(advance.positions, contact.pair).root()).abs()
      <= scene.alone(contact.pair).rounding()

    began = distance_in(scene.start, contact.pair)
    if began.is_more_than(scene.alone(contact.pair).rounding()) {
      expect contact.normal is not none
    }

    if not began.is_more_than(0.0) { expect contact.normal is none and contact.time == 0.0 }
  }

  expect Set.of(advance.contacts.map(contact => contact.pair.text())).size == advance.contacts.size
  for k in 1..advance.contacts.size {
    expect place_of(advance.contacts[k - 1]) < place_of(advance.contacts[k])
  }
}

fn place_of(contact: Contact) -> (F64, Int, List<Int>) {
  match contact.pair {
    :vertex_face(pair) => (contact.time, 0, [pair.vertex, pair.face])
    :edge_edge(_) => (contact.time, 1, copy contact.pair.vertices()[..])
  }
}

test "a random advance is safe at every instant, and no vertex stops for nothing" (seed: u64) {
  var rng = random.new(seed)
  scene = any_scene(edit rng, is_excusing: each(false, true))
  tolerance = [1e-6, 1e-6, 0.0, 1e-12, 0.01, 0.25, 1.0][rng.below(7)]
  advance = scene.advance(tolerance)
  expect advance.outcome != :out_of_budget
  expect_safe(scene, advance)
  expect_explained(scene, advance, tolerance)
}

test "an advance begins as a step does" (seed: u64) {
  var rng = random.new(seed)
  scene = any_scene(edit rng, is_excusing: each(false, true))
  (step, advance) = (scene.step(), scene.advance())
  expect advance.outcome == step.outcome and advance.too_close == step.too_close
  expect step.fraction <= (advance.contacts.first()?.time else 1.0) <= step.fraction + 1e-6
  expect step.limits.all(pair => advance.contacts.any(contact => contact.pair == pair))
  if step.outcome == :clear { expect advance.work == step.work }
}

test "an advance keeps to a short budget, and gives the full answer up to one safe time" (
  seed: u64,
) {
  var rng = random.new(seed)
  scene = any_scene(edit rng, is_excusing: each(false, true))
  full = scene.advance()
  if full.work == 0 { return }

  // A vertex that's far from every face shows when the budget ran out.
  far = [Point { x: 0.0, y: 0.0, z: 50.0 }]
  watched = Scene { ..scene, start: scene.start + far, end: scene.end + far }
  whole = watched.advance()
  budget = rng.below(whole.work)
  short = watched.advance(budget: budget)
  time = short.fractions[scene.start.size]
  expect short.outcome == :out_of_budget and short.work <= budget and time < 1.0
  expect short.fractions == whole.fractions.map(fraction => min(fraction, time))
  expect short.contacts.filter(contact => contact.time < time)
    == whole.contacts.filter(contact => contact.time < time)
  expect short.contacts.all(contact => whole.contacts.has(contact))
  expect time == 0.0 or short.too_close == whole.too_close
  expect watched.advance(budget: whole.work) == whole
  expect_safe(watched, short)
}

test "a mesh that's clean stays clean, however often it's pushed on" (seed: u64) {
  var rng = random.new(seed)
  is_excusing = each(false, true)
  for _ in 0..5 {
    var scene = any_scene(edit rng, is_excusing)
    if rng.chance(0.5) { scene.gap = 0.0 }

    // README.md gives the limit on a triangle that names one vertex three times.
    scene.triangles.retain(corners => corners != [corners[0]; 3])
    if not scene.is_clean_at(scene.start) { continue }

    for tolerance in [1e-6, 0.0, 0.0] {
      scene.start = scene.advance(tolerance).positions
      expect scene.is_clean_at(scene.start)
    }
  }
}

test "an advance doesn't depend on the units" (seed: u64) {
  var rng = random.new(seed)
  scene = falling_scene(edit rng, rng.between(4, 12), rng.between(1, 4))
  (_, bits) = scene.largest_coordinate().frexp()
  power = [-900, -200, 200, 1022 - bits][rng.below(4)]
  (plain, sized) = (scene.advance(), scene.scaled(power).advance())
  expect sized.fractions == plain.fractions
  expect sized.positions == plain.positions.map(point => point.map(x => x.ldexp(power)))
  expect sized.contacts.map(contact => contact.pair) == plain.contacts.map(contact => contact.pair)
}

test "with the normal's part taken out of what's left, a feature slides along its contact" (
  seed: u64,
) {
  var rng = random.new(seed)
  (moving, gap) = (rng.between(1, 2), [1e-9, 1e-3][rng.below(2)])
  mesh = Mesh(if moving == 1 { [[1, 2, 3]] } else { [[0, 1, 1], [2, 3, 3]] }, 4)
  for _ in 0..20 {
    start = List.filled_by(4, _ => awkward.point(edit rng))
    way = (start[2].mix(start[3], rng.float()).mix(start[moving], 0.1) - start[0]) * 2.0
    end = List.filled_by(4, k => if k < moving { start[k] + way } else { start[k] })
    landed = mesh.advance(start, end, gap)

    // An edge that began too close can't slide its end into the gap, since that's another pair.
    if moving == 2 and not landed.too_close.is_empty() { continue }

    // If an edge's end meets the other edge too, the edges' own contact is listed after that.
    normal = landed.contacts.last()?.normal else continue

    left = end[0] - landed.positions[0]
    along = left - normal * left.dot(normal)
    slid = List.filled_by(4, k => landed.positions[k] + along * F64(Int(k < moving)))
    expect mesh.advance(landed.positions, slid, gap).outcome == :clear
  }
}

test "at the least and the greatest floats, a clean mesh still ends finite and clean" (seed: u64) {
  var rng = random.new(seed)
  scene = falling_scene(edit rng, rng.between(4, 12), rng.between(1, 4))
  (_, bits) = scene.largest_coordinate().frexp()
  sized = scene.scaled([rng.between(-1074, -1000), 1024 - bits][rng.below(2)])
  advance = sized.advance()
  expect advance.positions.all(point => point.is_finite())
  expect advance.contacts.all(contact => contact.points.all(point => point.is_finite()))
  if sized.is_clean_at(sized.start) { expect sized.is_clean_at(advance.positions) }
}

// Doubling a scene's size doubles every distance in it, so nothing should stop that.
test "pairs that were stopped can part again, however hard they were pushed together" (seed: u64) {
  var rng = random.new(seed)
  var scene = any_scene(edit rng, is_excusing: each(false, true))
  scene.gap = max(scene.gap, 1e-6)
  if all_pairs_of(scene).any(pair => not distance_in(scene.start, pair).is_more_than(1e-9)) {
    return
  }

  for tolerance in [1e-6, 1e-9, 0.0, 0.0] {
    scene.start = if rng.chance(0.5) {
      scene.advance(tolerance).positions
    } else {
      fraction = scene.step(tolerance).fraction
      scene.positions_at(List.filled(scene.start.size, 1.0), fraction)
    }

    parting = Scene { ..scene, end: scene.start.map(point => point * 2.0) }
    expect parting.step().outcome == :clear and parting.advance().outcome == :clear
  }
}
