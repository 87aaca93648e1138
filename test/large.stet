// Runs large meshes whose answers are known, and prints how long each took. An argument sets the
// number of squares along a sheet's side.

import meshsweep { Advance, CheckOutcome, Mesh, Options, Outcome, Step }
import random
import vectors { vec3 }
import ../support/scene { Scene }
import ../support/sheets { dome_height, draping, thick_landing }

const gap = 0.01
const excusing = Options { excuse_near_neighbors: true }

// A sheet that moves from one height to another, and by `slide` along x, over one that lies still.
fn over_floor(side: Int, slide: F64, heights: fn(F64, F64) -> (F64, F64)) -> Scene {
  var scene = Scene {}
  scene.add_sheet(side, (x, y) => (vec3(x, y, 0.0), vec3(x, y, 0.0)))
  scene.add_sheet(side, (x, y) => {
    (from, to) = heights(x, y)
    (vec3(x + 0.3, y + 0.6, from), vec3(x + 0.3 + slide, y + 0.6, to))
  })

  scene
}

// Two sheets that ripple together, while they travel a hundred squares on a slant.
fn flying(side: Int) -> Scene {
  var scene = Scene {}
  for height in [0.0, 0.5] {
    scene.add_sheet(side, (x, y) => {
      from = vec3(x, y, height + (0.3 * x + 0.2 * y).sin())
      (from, vec3(x, y, height + (0.3 * x + 0.2 * y + 0.5).sin()) + 100.0)
    })
  }

  scene
}

// Square sheets in a thin pile, each of which slides its own way.
fn pile(count: Int) -> Scene {
  var rng = random.new(1), scene = Scene {}
  for layer in 0..count {
    from = vec3(rng.float() * 1e4, rng.float() * 1e4, 2.0 * gap * F64(layer))
    to = vec3(rng.float() * 1e4, rng.float() * 1e4, from.z)
    scene.add_sheet(1, (x, y) => (from + vec3(x, y, 0.0) * 2e4, to + vec3(x, y, 0.0) * 2e4))
  }

  scene
}

// Triangles that all overlap, with far more pairs than the budget allows.
fn tangle(count: Int) -> Scene {
  var rng = random.new(1), scene = Scene {}
  for vertex in 0..3 * count {
    scene.start.push(vec3(rng.float(), rng.float(), rng.float()) * 100.0)
    scene.end.push(vec3(rng.float(), rng.float(), rng.float()) * 100.0)
    if vertex % 3 == 2 { scene.triangles.push([vertex - 2, vertex - 1, vertex]) }
  }

  scene
}

// Two unit sheets that lie still. The first is flat, and the second has the given height at each x.
fn unit_sheets(side: Int, height: fn(F64) -> F64) -> Scene {
  var scene = Scene {}
  for share in [0.0, 1.0] {
    scene.add_sheet(side, (x, y) => {
      point = vec3(x / F64(side), y / F64(side), share * height(x / F64(side)))
      (point, point)
    })
  }

  scene
}

// Triangles that fall together onto the first, so each only meets another because that has stopped.
fn stacking(count: Int) -> Scene {
  var rng = random.new(1), scene = Scene {}
  for layer in 0..count {
    corner = vec3(rng.float(), rng.float(), F64(layer))
    drop = vec3(0.0, 0.0, if layer == 0 { 0.0 } else { F64(count) })
    for point in [corner, corner + vec3(9.0, 0.0, 0.0), corner + vec3(0.0, 9.0, 0.0)] {
      scene.start.push(point)
      scene.end.push(point - drop)
    }

    scene.triangles.push([3 * layer, 3 * layer + 1, 3 * layer + 2])
  }

  scene
}

// Loose vertices land on a sheet, each at its own time.
fn raining(side: Int) -> Scene {
  var rng = random.new(1), scene = Scene {}
  scene.add_sheet(side, (x, y) => (vec3(x, y, 0.0), vec3(x, y, 0.0)))
  for _ in 0..side * side {
    point = vec3(rng.float() * F64(side), rng.float() * F64(side), 0.0)
    (fall, time) = (vec3(2.0, 1.0, -F64(side)), 0.01 + 0.98 * rng.float())
    scene.start.push(point - fall * time)
    scene.end.push(point + fall * (1.0 - time))
  }

  scene
}

// Two sheets a little apart, which turn together. Most of their pairs take several slices to clear.
fn turning(side: Int) -> Scene {
  var scene = Scene {}
  for layer in [0.0, 1.0] {
    scene.add_sheet(side, (x, y) => {
      from = vec3(x + 0.3 * layer, y + 0.6 * layer, 1.2 * gap * layer)
      (from, vec3(from.x, 0.8 * from.y - 0.6 * from.z, 0.6 * from.y + 0.8 * from.z))
    })
  }

  scene
}

// Thin triangles around vertex 0, which shrink by a tenth. It's a near neighbor of them all.
fn fan(count: Int) -> Scene {
  var scene = Scene { start: [vec3(0.0, 0.0, 0.0)] }
  for k in 0..=count {
    scene.start.push(vec3(1.0, F64(k) / F64(count), 0.0))
    if k < count { scene.triangles.push([0, k + 1, k + 2]) }
  }

  scene.end = scene.start.map(point => point * 0.9)
  scene
}

// Advances the scene, and times that beside a step. What was clean has to stay so.
fn advance(
  name: Str,
  scene: Scene,
  distance: F64,
  outcome: Outcome,
  options: Options = Options {},
) -> Advance {
  mesh = Mesh(scene.triangles, scene.start.size)
  began = Clock.monotonic()
  moved = mesh.advance(scene.start, scene.end, distance, options)
  advanced = Clock.monotonic()
  step = mesh.safe_step(scene.start, scene.end, distance, options)
  Console.print(
    "{name}: {scene.triangles.size} triangles, {moved.outcome}, {moved.contacts.size} contacts, {moved.work} work, {(advanced - began).ms()} ms (a step: {step.work} work, {(Clock.monotonic() - advanced).ms()} ms)"
  )
  if moved.outcome != outcome { panic("expected {outcome}") }
  if outcome == :clear and moved.work != step.work { panic("it takes a step's work") }
  if outcome == :contact and mesh.check_crossings(moved.positions).outcome != :clean {
    panic("a clean mesh stays clean")
  }

  moved
}

// Four times the mesh has four times the contacts, so their product would be sixteen times the
// work.
fn check_growth(
  name: Str,
  small: Scene,
  large: Scene,
  distance: F64,
  options: Options = Options {},
) {
  less = advance(name, small, distance, :contact, options)
  if advance(name, large, distance, :contact, options).work > 6 * less.work {
    panic("the work grows with the mesh and the contacts")
  }
}

fn check_advances(side: Int) {
  _ = advance("advance flying", flying(side), gap, :clear)
  _ = advance("advance turning", turning(side), gap, :clear)

  tangled = advance("advance tangled", tangle(20 * side), gap, :out_of_budget)
  if tangled.work != 4 * (1_000_000 + 1000 * 20 * side) { panic("it uses just the default budget") }

  landed = advance("advance landing", over_floor(side, 0.0, (_, _) => (1.0, -2.0)), gap, :contact)
  if landed.contacts.count(contact => contact.pair is :vertex_face(_)) < 2 * side * side {
    panic("each vertex that's over or under the other sheet meets a face")
  }

  draped = advance("draping", draping(100), 0.001, :contact)
  for point in draped.positions {
    if (point.z - dome_height(point.x, point.y)).abs() > 0.003 { panic("the cloth is on the dome") }
  }

  // One still vertex catches two sheets that travel far, and stretches a few of their triangles.
  var snagged = flying(side)
  snagged.start.push(vec3(0.5 * F64(side), 0.5 * F64(side), 20.0))
  snagged.end.push(vec3(0.5 * F64(side), 0.5 * F64(side), 20.0))
  _ = advance("snagged", snagged, gap, :contact)

  check_growth("draping", draping(side / 4), draping(side / 2), 0.1 / F64(side))
  check_growth("raining", raining(side / 4), raining(side / 2), gap)
  (low, high) = (stacking(25 * side), stacking(100 * side))
  check_growth("stacking", low, high, gap)
  check_growth("stacking with no gap", low, high, 0.0, Options { tolerance: 0.0 })
}

// Steps the scene with near neighbors excused and then without, and times both.
fn step_both_ways(name: Str, scene: Scene, distance: F64) -> (Step, Step) {
  mesh = Mesh(scene.triangles, scene.start.size)
  began = Clock.monotonic()
  on = mesh.safe_step(scene.start, scene.end, distance, excusing)
  between = Clock.monotonic()
  off = mesh.safe_step(scene.start, scene.end, distance)
  Console.print(
    "{name}: {scene.triangles.size} triangles, {on.outcome}, {on.work} work, {(between - began).ms()} ms (not excusing: {off.outcome}, {off.work} work, {(Clock.monotonic() - between).ms()} ms)"
  )
  if on.work > off.work { panic("excusing near neighbors takes no more work") }

  (on, off)
}

fn check_near_neighbors(side: Int) {
  var thick = Scene {}
  thick.add_shrinking(50, 0.0, 0.0)
  (on, off) = step_both_ways("thick sheet", thick, 0.024)
  if on.outcome != :clear or not on.too_close.is_empty() { panic("it can shrink") }
  if off.outcome != :contact or off.fraction != 0.0 or off.too_close.size != 122_104 {
    panic("it can't unless near neighbors are excused")
  }

  _ = step_both_ways("thin sheets", flying(side), gap)
  (fanned, _) = step_both_ways("fan", fan(20 * side), 1e-9)
  if fanned.work > 1_000_000 + 1000 * 20 * side { panic("it keeps to the default budget") }

  falling = thick_landing(50)
  landed = advance("thick sheets", falling, 0.024, :contact, excusing)
  if not landed.too_close.is_empty() { panic("no pair is too close") }
  for vertex in falling.start.size / 2..falling.start.size {
    if not 0.488 - 1e-5 <= landed.fractions[vertex] <= 0.488
        or (landed.positions[vertex].z - 0.024).abs() > 1e-5 {
      panic("all of the sheet lands a gap above the other")
    }
  }
}

// Looks for crossings at the scene's start, and times that beside a step in which nothing moves.
fn count_crossings(name: Str, scene: Scene, outcome: CheckOutcome) -> Int {
  mesh = Mesh(scene.triangles, scene.start.size)
  began = Clock.monotonic()
  found = mesh.check_crossings(scene.start)
  checked = Clock.monotonic()
  step = mesh.safe_step(scene.start, scene.start, 0.0)
  Console.print(
    "{name}: {scene.triangles.size} triangles, {found.outcome}, {found.crossings.size} crossings, {found.work} work, {(checked - began).ms()} ms (a step: {step.work} work, {(Clock.monotonic() - checked).ms()} ms)"
  )
  if found.outcome != outcome { panic("expected {outcome}") }
  if outcome == :clean and found.work > 2 * step.work { panic("it takes about a step's work") }

  found.crossings.size
}

fn check(name: Str, scene: Scene, outcome: Outcome, time: F64) -> Step {
  began = Clock.monotonic()
  mesh = Mesh(scene.triangles, scene.start.size)
  joined = Clock.monotonic()
  step = mesh.safe_step(scene.start, scene.end, gap)
  took = Clock.monotonic() - joined
  Console.print(
    "{name}: {scene.triangles.size} triangles, {step.outcome} at {step.fraction}, {step.limits.size} limits, {step.work} work, {(joined - began).ms()} + {took.ms()} ms"
  )
  if step.outcome != outcome or not time - 1e-6 <= step.fraction <= time {
    panic("expected {outcome} at {time}")
  }

  step
}

fn main() {
  side = if Env.args() is [arg] {
    arg.to_int() else panic("the side has to be a number")
  } else {
    150
  }

  _ = check("flying", flying(side), :clear, 1.0)
  _ = check("sliding", over_floor(side, 1.0, (_, _) => (gap + 1e-9, gap + 1e-9)), :clear, 1.0)

  piled = check("piled", pile(2 * side * side), :clear, 1.0)
  if piled.work > 10 * 4 * side * side { panic("each triangle takes only a few tests") }

  poked = over_floor(side, 0.0, (x, y) => (1.0, if x == 5.0 and y == 7.0 { -2.0 } else { -1.0 }))
  if check("poking", poked, :contact, 0.33).limits.size != 1 { panic("one vertex lands first") }

  landed = check("landing", over_floor(side, 0.0, (_, _) => (1.0, -2.0)), :contact, 0.33)
  if landed.limits.count(pair => pair is :vertex_face(_)) != 2 * side * side {
    panic("each vertex that's over or under the other sheet meets one face")
  }

  tangled = check("tangled", tangle(20 * side), :out_of_budget, 0.0)
  if tangled.work != 1_000_000 + 1000 * 20 * side { panic("it uses just the default budget") }

  _ = count_crossings("flat sheets", unit_sheets(max(side, 220), _ => 0.003), :clean)
  _ = count_crossings("rippled sheets", flying(side), :clean)
  _ = count_crossings("pile", pile(2 * side * side), :clean)
  _ = count_crossings("tangle", tangle(20 * side), :out_of_budget)

  // The sheets meet along a line through one column of squares. Each of the 2 * side + 1 edges that
  // span that column meets its twin in the other sheet, and so the one or two faces that have it.
  slanted = unit_sheets(side, x => x - 5.5 / F64(side))
  if count_crossings("crossed sheets", slanted, :crossed) != 2 * 4 * side {
    panic("each edge that spans the line crosses the faces of its twin")
  }

  check_advances(side)
  check_near_neighbors(side)
}
