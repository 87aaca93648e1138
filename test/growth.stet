// Checks that a call's work grows with the mesh and with the contacts, whichever way things move.
// It prints how long each call took.

import meshsweep { Advance, Mesh, Options, Step }
import vectors { vec3 }
import ../support/scene { Scene }
import ../support/sheets { draping, drifting, pressed_flat, thick_landing }

fn is_on_time(found: F64, truth: F64) -> Bool { truth - 1e-5 <= found <= truth }

// Steps the scene, which has a contact at `time` and no pair that's too close.
fn step(name: Str, scene: Scene, gap: F64, time: F64, options: Options = Options {}) -> Step {
  began = Clock.monotonic()
  found = Mesh(scene.triangles, scene.start.size).safe_step(scene.start, scene.end, gap, options)
  Console.print(
    "step {name}: {scene.triangles.size} triangles, {found.outcome} at {found.fraction}, {found.limits.size} limits, {found.work} work, {(Clock.monotonic() - began).ms()} ms"
  )
  if found.outcome != :contact or not is_on_time(found.fraction, time) {
    panic("expected a contact at {time}")
  }

  if not found.too_close.is_empty() { panic("no pair is too close") }
  found
}

// Advances the scene, which has to finish and stay clean.
fn advance(name: Str, scene: Scene, gap: F64) -> Advance {
  began = Clock.monotonic()
  mesh = Mesh(scene.triangles, scene.start.size)
  moved = mesh.advance(scene.start, scene.end, gap)
  Console.print(
    "advance {name}: {scene.triangles.size} triangles, {moved.outcome}, {moved.contacts.size} contacts, {moved.work} work, {(Clock.monotonic() - began).ms()} ms"
  )
  if moved.outcome != :contact { panic("expected contacts") }
  if mesh.check_crossings(moved.positions).outcome != :clean { panic("a clean mesh stays clean") }
  moved
}

fn check_work(more: Size, less: Size) {
  if more > 3 * less { panic("it takes at most three times the work") }
}

fn check_draping() {
  (level, time) = (draping(150), 0.019 / 0.12)
  slanted = level.rotated()
  plain_step = step("draping", level, 0.001, time)
  check_work(step("draping, rotated", slanted, 0.001, time).work, plain_step.work)

  (plain, rotated) = (advance("draping", level, 0.001), advance("draping, rotated", slanted, 0.001))
  check_work(rotated.work, plain.work)
  for vertex, fraction in plain.fractions {
    if (rotated.fractions[vertex] - fraction).abs() > 1e-5 { panic("it stops at the same time") }
  }
}

fn check_drifting() {
  plain = step("falling", drifting(0.0), 0.01, 0.495)
  check_work(step("drifting", drifting(10.0), 0.01, 0.495).work, plain.work)
}

fn check_inflating() {
  var scene = Scene {}
  scene.add_ball(36, vec3(1.0, 1.0, 1.0), vec3(3.0, 3.0, 3.0))
  scene.add_ball(36, vec3(2.0, 1.5, 1.8), vec3(2.0, 1.5, 1.8))
  _ = step("inflating", scene, 0.001, 0.2495)
  _ = advance("inflating", scene, 0.001)
}

fn check_thick_sheets() {
  for side in [50, 100] {
    _ = step("thick sheets", thick_landing(side), 0.024, 0.488, Options {
      excuse_near_neighbors: true,
    })
  }
}

// Advances a stack that's pressed flat, all of which stops at once.
fn press(count: Int, side: Int) -> Advance {
  moved = advance("pressing", pressed_flat(count, side), 0.001)
  if not moved.fractions.all(fraction => is_on_time(fraction, 0.9)) { panic("all stop at 0.9") }
  moved
}

fn check_pressing() {
  stopped = step("pressing", pressed_flat(500, 1), 0.001, 0.9)
  (low, high) = (press(500, 1), press(1000, 1))
  if (stopped.limits.size, low.contacts.size, high.contacts.size) != (16_467, 16_467, 32_967) {
    panic("each square has 33 contacts with the next")
  }

  check_work(high.work, low.work)
  _ = step("pressing", pressed_flat(40, 10), 0.001, 0.9)
  _ = press(40, 10)
}

// A ball is scaled to a point, and then through it. Its nearest features begin 0.0416 apart.
fn check_shrinking() {
  for factor in [0.0, -0.7] {
    var scene = Scene {}
    scene.add_ball(12, vec3(1.0, 1.0, 1.0), vec3(factor, factor, factor))
    _ = step("shrinking", scene, 0.001, 0.975959 / (1.0 - factor))
    _ = advance("shrinking", scene, 0.001)
  }
}

// README.md gives the limit on thin stacks at a slant, so the last of these may run out.
fn check_still_stacks() {
  for (count, is_rotated) in [(100, false), (100, true), (1000, false), (1000, true)] {
    var scene = Scene {}
    for layer in 0..count {
      scene.add_sheet(1, (x, y) => (vec3(x, y, 1e-4 * F64(layer)), vec3(x, y, 1e-4 * F64(layer))))
    }

    points = if is_rotated { scene.rotated().start } else { scene.start }
    mesh = Mesh(scene.triangles, points.size)
    (still, check) = (mesh.safe_step(points, points, 1e-5), mesh.check_crossings(points))
    may_run_out = is_rotated and count == 1000
    if not (still.outcome == :clear or (may_run_out and still.outcome == :out_of_budget))
        or not (check.outcome == :clean or (may_run_out and check.outcome == :out_of_budget)) {
      panic("a stack that lies still is clear and clean")
    }
  }
}

fn main() {
  check_still_stacks()
  check_pressing()
  check_shrinking()
  check_thick_sheets()
  check_drifting()
  check_inflating()
  check_draping()
}
