// Runs large meshes whose answers are known, and prints how long each took. An argument sets the
// number of squares along a sheet's side.

import meshsweep { Advance, CheckOutcome, Outcome, Step }
import random
import vectors { vec3 }
import ../support/answers { is_on_time, stops_at }
import ../support/scene { Scene, default_tolerance }
import ../support/sheets { dome_height, draping, thick_landing }
import ../support/timed { insist }

const gap = 0.01

// A sheet that moves from one height to another, and by `slide` along x, over one that lies still.
fn over_sheet(side: Int, slide: F64, heights: fn(F64, F64) -> (F64, F64)) -> Scene {
  var scene = Scene { gap }
  scene.add_sheet(side, (x, y) => (vec3(x, y, 0.0), vec3(x, y, 0.0)))
  scene.add_sheet(side, (x, y) => {
    (from, to) = heights(x, y)
    (vec3(x + 0.3, y + 0.6, from), vec3(x + 0.3 + slide, y + 0.6, to))
  })

  scene
}

// Two sheets that ripple together, while they travel a hundred squares on a slant.
fn flying(side: Int) -> Scene {
  var scene = Scene { gap }
  for height in [0.0, 0.5] {
    scene.add_sheet(side, (x, y) => {
      from = vec3(x, y, height + (0.3 * x + 0.2 * y).sin())
      (from, vec3(x, y, height + (0.3 * x + 0.2 * y + 0.5).sin()) + 100.0)
    })
  }

  scene
}

// Square sheets in a thin pile, each of which slides its own way.
fn pile(count: Int) -> Scene {
  var rng = random.new(1), scene = Scene { gap }
  for layer in 0..count {
    from = vec3(rng.float() * 1e4, rng.float() * 1e4, 2.0 * gap * F64(layer))
    to = vec3(rng.float() * 1e4, rng.float() * 1e4, from.z)
    scene.add_sheet(1, (x, y) => (from + vec3(x, y, 0.0) * 2e4, to + vec3(x, y, 0.0) * 2e4))
  }

  scene
}

// Triangles that all overlap, with far more pairs than the budget allows.
fn tangle(count: Int) -> Scene {
  var rng = random.new(1), scene = Scene { gap }
  for vertex in 0..3 * count {
    scene.start.push(vec3(rng.float(), rng.float(), rng.float()) * 100.0)
    scene.end.push(vec3(rng.float(), rng.float(), rng.float()) * 100.0)
    if vertex % 3 == 2 { scene.triangles.push([vertex - 2, vertex - 1, vertex]) }
  }

  scene
}

// Two unit sheets that lie still. The first is flat, and the second has the given height at each x.
fn unit_sheets(side: Int, height: fn(F64) -> F64) -> Scene {
  var scene = Scene { gap }
  for share in [0.0, 1.0] {
    scene.add_sheet(side, (x, y) => {
      point = vec3(x / F64(side), y / F64(side), share * height(x / F64(side)))
      (point, point)
    })
  }

  scene
}

// Triangles that fall together onto the first, so each only meets another because that has stopped.
fn stacking(count: Int) -> Scene {
  var rng = random.new(1), scene = Scene { gap }
  for layer in 0..count {
    corner = vec3(rng.float(), rng.float(), F64(layer))
    drop = vec3(0.0, 0.0, if layer == 0 { 0.0 } else { F64(count) })
    for point in [corner, corner + vec3(9.0, 0.0, 0.0), corner + vec3(0.0, 9.0, 0.0)] {
      scene.start.push(point)
      scene.end.push(point - drop)
    }

    scene.triangles.push([3 * layer, 3 * layer + 1, 3 * layer + 2])
  }

  scene
}

// Loose vertices land on a sheet, each at its own time.
fn raining(side: Int) -> Scene {
  var rng = random.new(1), scene = Scene { gap }
  scene.add_sheet(side, (x, y) => (vec3(x, y, 0.0), vec3(x, y, 0.0)))
  for _ in 0..side * side {
    point = vec3(rng.float() * F64(side), rng.float() * F64(side), 0.0)
    (fall, time) = (vec3(2.0, 1.0, -F64(side)), 0.01 + 0.98 * rng.float())
    scene.start.push(point - fall * time)
    scene.end.push(point + fall * (1.0 - time))
  }

  scene
}

// Two sheets a little apart, which turn together. Most of their pairs take several slices to clear.
fn turning(side: Int) -> Scene {
  var scene = Scene { gap }
  for layer in [0.0, 1.0] {
    scene.add_sheet(side, (x, y) => {
      from = vec3(x + 0.3 * layer, y + 0.6 * layer, 1.2 * gap * layer)
      (from, vec3(from.x, 0.8 * from.y - 0.6 * from.z, 0.6 * from.y + 0.8 * from.z))
    })
  }

  scene
}

// Thin triangles around vertex 0, which shrink by a tenth. It's a near neighbor of them all.
fn fan(count: Int) -> Scene {
  var scene = Scene { start: [vec3(0.0, 0.0, 0.0)], gap: 1e-9 }
  for k in 0..=count {
    scene.start.push(vec3(1.0, F64(k) / F64(count), 0.0))
    if k < count { scene.triangles.push([0, k + 1, k + 2]) }
  }

  scene.end = scene.start.map(point => point * 0.9)
  scene
}

// Advances the scene, and steps it for comparison.
fn advance_and_step(
  name: Str,
  scene: Scene,
  outcome: Outcome,
  tolerance: F64 = default_tolerance,
) -> Advance {
  moved = timed.advance(name, scene, outcome, tolerance)
  step = timed.any_step(name, scene, tolerance)
  insist(outcome != :clear or moved.work == step.work, "a clear advance takes a step's work")
  moved
}

// Steps the scene with near neighbors excused, and then without.
fn step_both_ways(name: Str, scene: Scene) -> (Step, Step) {
  on = timed.any_step("{name}, excusing", Scene { ..scene, is_excusing: true })
  off = timed.any_step(name, scene)
  insist(on.work <= off.work, "excusing near neighbors takes no more work")
  (on, off)
}

// Looks for crossings at the scene's start, and compares that with a step in which nothing moves.
fn count_crossings(name: Str, scene: Scene, outcome: CheckOutcome) -> Int {
  found = timed.check(name, scene, outcome)
  step = timed.any_step("{name}, still", Scene { ..scene, end: scene.start, gap: 0.0 })
  insist(outcome != :clean or found.work <= 2 * step.work, "a check takes about a step's work")
  found.crossings.size
}

// Four times the mesh has four times the contacts, so their product would be sixteen times the
// work.
fn check_growth(name: Str, small: Scene, large: Scene, tolerance: F64 = default_tolerance) {
  less = advance_and_step(name, small, :contact, tolerance)
  more = advance_and_step(name, large, :contact, tolerance)
  insist(more.work <= 6 * less.work, "the work grows with the mesh and the contacts")
}

fn check_steps(side: Int) {
  _ = timed.step("flying", flying(side), :clear, 1.0)
  _ = timed.step("sliding", over_sheet(side, 1.0, (_, _) => (gap + 1e-9, gap + 1e-9)), :clear, 1.0)

  piled = timed.step("piled", pile(2 * side * side), :clear, 1.0)
  insist(piled.work <= 10 * 4 * side * side, "each triangle takes only a few tests")

  poked = over_sheet(side, 0.0, (x, y) => (1.0, if x == 5.0 and y == 7.0 { -2.0 } else { -1.0 }))
  insist(timed.step("poking", poked, :contact, 0.33).limits.size == 1, "one vertex lands first")

  landed = timed.step("landing", over_sheet(side, 0.0, (_, _) => (1.0, -2.0)), :contact, 0.33)
  insist(
    landed.limits.count(pair => pair is :vertex_face(_)) == 2 * side * side,
    "each vertex that's over or under the other sheet meets one face",
  )

  tangled = timed.step("tangled", tangle(20 * side), :out_of_budget, 0.0)
  insist(tangled.work == 1_000_000 + 1000 * 20 * side, "it uses just the default budget")
}

fn check_crossings(side: Int) {
  _ = count_crossings("flat sheets", unit_sheets(max(side, 220), _ => 0.003), :clean)
  _ = count_crossings("rippled sheets", flying(side), :clean)
  _ = count_crossings("pile", pile(2 * side * side), :clean)
  _ = count_crossings("tangle", tangle(20 * side), :out_of_budget)

  // The sheets meet along a line through one column of squares. Each of the 2 * side + 1 edges that
  // span that column meets its twin in the other sheet, and so the one or two faces that have it.
  slanted = unit_sheets(side, x => x - 5.5 / F64(side))
  insist(
    count_crossings("crossed sheets", slanted, :crossed) == 2 * 4 * side,
    "each edge that spans the line crosses the faces of its twin",
  )
}

fn check_advances(side: Int) {
  _ = advance_and_step("flying", flying(side), :clear)
  _ = advance_and_step("turning", turning(side), :clear)

  tangled = advance_and_step("tangled", tangle(20 * side), :out_of_budget)
  insist(tangled.work == 4 * (1_000_000 + 1000 * 20 * side), "it uses just the default budget")

  landed = advance_and_step("landing", over_sheet(side, 0.0, (_, _) => (1.0, -2.0)), :contact)
  insist(
    landed.contacts.count(contact => contact.pair is :vertex_face(_)) >= 2 * side * side,
    "each vertex that's over or under the other sheet meets a face",
  )

  for point in advance_and_step("draping", draping(100), :contact).positions {
    insist((point.z - dome_height(point.x, point.y)).abs() <= 0.003, "the cloth is on the dome")
  }

  // One still vertex catches two sheets that travel far, and stretches a few of their triangles.
  var snagged = flying(side)
  snagged.start.push(vec3(0.5 * F64(side), 0.5 * F64(side), 20.0))
  snagged.end.push(vec3(0.5 * F64(side), 0.5 * F64(side), 20.0))
  _ = advance_and_step("snagged", snagged, :contact)

  check_growth("draping", draping(side / 4, 0.1 / F64(side)), draping(side / 2, 0.1 / F64(side)))
  check_growth("raining", raining(side / 4), raining(side / 2))
  (low, high) = (stacking(25 * side), stacking(100 * side))
  check_growth("stacking", low, high)
  check_growth("stacking with no gap", Scene { ..low, gap: 0.0 }, Scene { ..high, gap: 0.0 }, 0.0)
}

fn check_near_neighbors(side: Int) {
  var thick = Scene { gap: 0.024 }
  thick.add_shrinking(50, 0.0, 0.0)
  (on, off) = step_both_ways("thick sheet", thick)
  insist(on.outcome == :clear and on.too_close.is_empty(), "it can shrink")
  insist(
    stops_at(off, 0.0) and off.too_close.size == 122_104,
    "it can't shrink unless near neighbors are excused",
  )

  _ = step_both_ways("thin sheets", flying(side))
  (fanned, _) = step_both_ways("fan", fan(20 * side))
  insist(fanned.work <= 1_000_000 + 1000 * 20 * side, "it keeps to the default budget")

  falling = thick_landing(50)
  landed = advance_and_step("thick sheets", falling, :contact)
  insist(landed.too_close.is_empty(), "no pair is too close")
  for vertex in falling.start.size / 2..falling.start.size {
    insist(
      is_on_time(landed.fractions[vertex], 0.488, early: 1e-5),
      "all of the sheet lands at once",
    )
    insist((landed.positions[vertex].z - 0.024).abs() <= 1e-5, "it lands a gap above the other")
  }
}

fn main() {
  side = if Env.args() is [arg] {
    arg.to_int() else panic("the side has to be a number")
  } else {
    150
  }

  check_steps(side)
  check_crossings(side)
  check_advances(side)
  check_near_neighbors(side)
}
