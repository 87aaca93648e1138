// Compares an advance with a slow model, which finds the next pair that would stop a step, stops
// its vertices, and looks at every pair again.

import meshsweep { Mesh, Options, Pair }
import random
import ../support/all_pairs { all_pairs_of }
import ../support/exact
import ../support/random_scenes { falling_scene, thick_scene }
import ../support/scene { Scene }

// Rounding in the model may make a meeting this much earlier than in the advance.
const blur = 1e-9

// When the pair would stop a step from `now` to the end, going by how it began the call.
fn next_meeting(scene: Scene, pair: Pair, fractions: [F64], now: F64) -> F64? {
  alone = scene.alone(pair)
  stops = pair.vertices().map(vertex => fractions[vertex])
  rest = Scene {
    ..alone,
    start: List.filled_by(4, k => alone.start[k].mix(alone.end[k], min(now, stops[k]))),
    end: List.filled_by(4, k => alone.start[k].mix(alone.end[k], stops[k])),
  }

  (mesh, gap) = (Mesh(rest.triangles, 4), scene.gap_of(pair))
  if mesh.safe_step(rest.start, rest.end, gap).outcome == :clear
      and mesh.safe_step(alone.start, alone.start, gap).too_close.is_empty() {
    return none
  }

  floor = min(gap, exact.distance(pair, scene.start, scene.start, 0.0).root() - 2e-13)
  step = mesh.safe_step(rest.start, rest.end, floor, Options { tolerance: 0.0 })
  if step.outcome == :clear { none } else { now + step.fraction * (1.0 - now) }
}

// A pair that closes in very slowly may count as meeting long before it does.
fn is_within_rounding(scene: Scene, pair: Pair, fractions: [F64], time: F64) -> Bool {
  points = scene.positions_at(fractions, time)
  floor = min(scene.gap_of(pair), exact.distance(pair, scene.start, scene.start, 0.0).root())
  not exact.distance(pair, points, points, 0.0).is_more_than(floor + 1e-13)
}

// How early a vertex stops changes when later pairs meet, and which of them tie. So the model stops
// each at the time that the advance chose, once it has checked that time.
fn expect_as_modeled(scene: Scene) {
  advance = scene.advance()
  var fractions = List.filled(scene.start.size, 1.0), now = 0.0
  var pairs = all_pairs_of(scene), left = advance.contacts
  loop {
    meetings =
      pairs.filter_map(pair => next_meeting(scene, pair, fractions, now).map(time => (time, pair)))
    first = meetings.map(meeting => meeting.0).min() else break
    now = left.first()?.time else panic("a contact at {first} is missing")
    expect now - blur <= first

    for (time, pair) in meetings {
      if time - first <= 1e-12 {
        expect left.any(contact => contact.pair == pair and contact.time <= time + blur)
      }
    }

    // Those that this round of stops causes are listed at the same time, and come in a later one.
    listed =
      meetings.filter(((_, pair)) => left.any(each => each.pair == pair and each.time == now))
    var due = listed.filter(((time, _)) => time <= now + 1e-6)
    if due.is_empty() {
      due = listed.filter(((_, pair)) => is_within_rounding(scene, pair, fractions, now + 1e-6))
    }

    expect not due.is_empty()
    for (_, pair) in due {
      left.retain(contact => contact.pair != pair)
      pairs.retain(other => other != pair)
      for vertex in pair.vertices() { fractions[vertex] = min(fractions[vertex], now) }
    }
  }

  expect left.is_empty() and advance.fractions == fractions
}

test "an advance has the model's contacts and no others, each within the tolerance" (seed: u64) {
  var rng = random.new(seed)
  expect_as_modeled(falling_scene(edit rng, rng.between(6, 14), rng.between(2, 5)))
}

test "an advance that excuses near neighbors has the model's contacts and no others" (seed: u64) {
  var rng = random.new(seed)
  scene = if rng.chance(0.5) {
    falling_scene(edit rng, rng.between(6, 10), rng.between(3, 5))
  } else {
    thick_scene(edit rng, rng.between(4, 9))
  }

  expect_as_modeled(Scene { ..scene, is_excusing: true })
}

// In the first a triangle settles a corner at a time, and ends all but flat. In the second a pair
// that began too close comes back to that distance at a graze. In the third such pairs hold their
// distance until a stop.
test "an advance has the model's contacts in three scenes that are sensitive to rounding" {
  var rng = random.new(each(12279315664893371118, 64706979773202137, 5819886386210924119))
  expect_as_modeled(falling_scene(edit rng, rng.between(6, 14), rng.between(2, 5)))
}
