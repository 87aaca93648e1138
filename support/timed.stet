// Makes a script's calls, prints how long each took, and panics if an answer is wrong.

import meshsweep { Advance, Check, CheckOutcome, Outcome, Step }
import ./answers { is_on_time }
import ./scene { Scene, default_tolerance }

pub fn insist(holds: Bool, rule: Str) {
  if not holds { panic("expected that {rule}") }
}

// Takes a step whose answer isn't known, or that the caller judges.
pub fn any_step(
  name: Str,
  scene: Scene,
  tolerance: F64 = default_tolerance,
  budget: Size? = none,
) -> Step {
  began = Clock.monotonic()
  found = scene.step(tolerance, budget)
  summary = "{found.outcome} at {found.fraction}, {found.limits.size} limits, {found.work} work"
  report("step {name}", scene, summary, began)
  found
}

// Takes a step that ends at `time`. Unless it runs out of budget, no pair may be too close.
pub fn step(name: Str, scene: Scene, outcome: Outcome, time: F64, early: F64 = 1e-6) -> Step {
  found = any_step(name, scene)
  insist(found.outcome == outcome, "the outcome is {outcome}")
  insist(is_on_time(found.fraction, time, early), "the step ends at {time}")
  insist(outcome == :out_of_budget or found.too_close.is_empty(), "no pair is too close")
  found
}

// Advances a scene, which has to be clean afterward if it has contacts.
pub fn advance(
  name: Str,
  scene: Scene,
  outcome: Outcome,
  tolerance: F64 = default_tolerance,
) -> Advance {
  began = Clock.monotonic()
  found = scene.advance(tolerance)
  summary = "{found.outcome}, {found.contacts.size} contacts, {found.work} work"
  report("advance {name}", scene, summary, began)
  insist(found.outcome == outcome, "the outcome is {outcome}")
  insist(outcome != :contact or scene.is_clean_at(found.positions), "a clean mesh stays clean")
  found
}

// Looks for crossings at the scene's start.
pub fn check(name: Str, scene: Scene, outcome: CheckOutcome) -> Check {
  began = Clock.monotonic()
  found = scene.check()
  summary = "{found.outcome}, {found.crossings.size} crossings, {found.work} work"
  report("check {name}", scene, summary, began)
  insist(found.outcome == outcome, "the outcome is {outcome}")
  found
}

// The time includes making the `Mesh`.
fn report(call: Str, scene: Scene, summary: Str, began: MonotonicTime) {
  took = Clock.monotonic() - began
  Console.print("{call}: {scene.triangles.size} triangles, {summary}, {took.ms()} ms")
}
