// Checks that a call's work grows with the mesh and with the contacts, whichever way things move.
// It prints how long each call took.

import meshsweep { Advance }
import vectors { vec3 }
import ../support/answers { are_close, is_on_time, stops_at }
import ../support/scene { Scene }
import ../support/sheets { draping, drifting, pressed_flat, thick_landing }
import ../support/timed { insist }

fn check_work(more: Size, less: Size) {
  insist(more <= 3 * less, "it takes at most three times the work")
}

fn check_draping() {
  (level, time) = (draping(150), 0.019 / 0.12)
  slanted = level.rotated()
  plain_step = timed.step("draping", level, :contact, time, early: 1e-5)
  rotated_step = timed.step("draping, rotated", slanted, :contact, time, early: 1e-5)
  check_work(rotated_step.work, plain_step.work)

  plain = timed.advance("draping", level, :contact)
  rotated = timed.advance("draping, rotated", slanted, :contact)
  check_work(rotated.work, plain.work)
  insist(are_close(rotated.fractions, plain.fractions), "each vertex stops at the same time")
}

fn check_drifting() {
  plain = timed.step("falling", drifting(0.0), :contact, 0.495)
  check_work(timed.step("drifting", drifting(10.0), :contact, 0.495).work, plain.work)
}

fn check_inflating() {
  var scene = Scene { gap: 0.001 }
  scene.add_ball(36, vec3(1.0, 1.0, 1.0), vec3(3.0, 3.0, 3.0))
  scene.add_ball(36, vec3(2.0, 1.5, 1.8), vec3(2.0, 1.5, 1.8))
  _ = timed.step("inflating", scene, :contact, 0.2495)
  _ = timed.advance("inflating", scene, :contact)
}

fn check_thick_sheets() {
  for side in [50, 100] {
    _ = timed.step("thick sheets", thick_landing(side), :contact, 0.488)
  }
}

// Advances a stack that's pressed flat, all of which stops at once.
fn press(count: Int, side: Int) -> Advance {
  moved = timed.advance("pressing", pressed_flat(count, side), :contact)
  insist(moved.fractions.all(fraction => is_on_time(fraction, 0.9)), "all stop at 0.9")
  moved
}

fn check_pressing() {
  stopped = timed.step("pressing", pressed_flat(500, 1), :contact, 0.9)
  (low, high) = (press(500, 1), press(1000, 1))
  counts = (stopped.limits.size, low.contacts.size, high.contacts.size)
  insist(counts == (16_467, 16_467, 32_967), "each square has 33 contacts with the next")
  check_work(high.work, low.work)

  _ = timed.step("pressing", pressed_flat(40, 10), :contact, 0.9)
  _ = press(40, 10)
}

// README.md's limit on thin stacks at a slant. A larger budget gets the level stack's answer.
fn check_pressing_at_a_slant() {
  scene = pressed_flat(100, 1).rotated()
  short = timed.any_step("pressing, rotated", scene)
  insist(short.outcome == :out_of_budget, "the default budget runs out")
  insist(0.0 < short.fraction < 0.9, "it gets part of the way")

  full = timed.any_step("pressing, rotated", scene, budget: 100_000_000)
  insist(stops_at(full, 0.9) and full.limits.size == 3267, "3,267 pairs meet at 0.9")

  moved = timed.advance("pressing, rotated", scene, :contact)
  insist(moved.contacts.size == 3267, "an advance has as many contacts")
  insist(moved.fractions.all(fraction => is_on_time(fraction, 0.9)), "all stop at 0.9")
}

// A sheet that's given half a turn in one call shrinks through its middle on the way.
fn check_half_turn() {
  var scene = Scene { gap: 0.001 }
  scene.add_sheet(20, (x, y) => (vec3(x, y, 0.0) / 20.0, vec3(20.0 - x, 20.0 - y, 0.0) / 20.0))
  _ = timed.step("half a turn", scene, :contact, 0.485858, early: 1e-5)
  moved = timed.advance("half a turn", scene, :contact)
  insist(
    moved.fractions.all(fraction => is_on_time(fraction, 0.485858, early: 1e-5)),
    "all stop at 0.485858",
  )
}

// A ball is scaled to a point, and then through it. Its nearest features begin 0.0416 apart.
fn check_shrinking() {
  for factor in [0.0, -0.7] {
    var scene = Scene { gap: 0.001 }
    scene.add_ball(12, vec3(1.0, 1.0, 1.0), vec3(factor, factor, factor))
    _ = timed.step("shrinking", scene, :contact, 0.975959 / (1.0 - factor), early: 1e-5)
    _ = timed.advance("shrinking", scene, :contact)
  }
}

fn still_stack(count: Int) -> Scene {
  var scene = Scene { gap: 1e-5 }
  for layer in 0..count {
    scene.add_sheet(1, (x, y) => (vec3(x, y, 1e-4 * F64(layer)), vec3(x, y, 1e-4 * F64(layer))))
  }

  scene
}

fn check_still_stacks() {
  for scene in [still_stack(100), still_stack(100).rotated(), still_stack(1000)] {
    _ = timed.step("still stack", scene, :clear, 1.0)
    _ = timed.check("still stack", scene, :clean)
  }

  // README.md gives the limit on thin stacks at a slant, so this one may run out.
  slanted = still_stack(1000).rotated()
  insist(slanted.step().outcome != :contact, "a stack that lies still has no contact")
  insist(slanted.check().outcome != :crossed, "a stack that lies still has no crossing")
}

fn main() {
  check_still_stacks()
  check_pressing()
  check_pressing_at_a_slant()
  check_half_turn()
  check_shrinking()
  check_thick_sheets()
  check_drifting()
  check_inflating()
  check_draping()
}
