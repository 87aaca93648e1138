// How the tests and the scripts compare a call's answer with the one that's known.

import meshsweep { Advance, Pair, Point, Step }

// A time is before the true one, and no more than `early` before it. But 0 and 1 have to be exact.
pub fn is_on_time(found: F64, truth: F64, early: F64 = 1e-6) -> Bool {
  if truth == 0.0 or truth == 1.0 { return found == truth }
  max(truth - early, 0.0) <= found < truth
}

// Each stop in an advance may be the tolerance early, which shifts the contacts that it causes.
pub fn are_on_time(found: [F64], truth: [F64]) -> Bool {
  found.size == truth.size and every k in 0..found.size { is_on_time(found[k], truth[k], 1e-5) }
}

pub fn stops_at(step: Step, time: F64, early: F64 = 1e-6) -> Bool {
  step.outcome == :contact and is_on_time(step.fraction, time, early)
}

pub fn are_close(found: [F64], truth: [F64]) -> Bool {
  found.size == truth.size and every k in 0..found.size { (found[k] - truth[k]).abs() <= 1e-5 }
}

pub fn is_at(found: Point, truth: Point, within: F64 = 1e-5) -> Bool {
  (found - truth).max_abs_component() <= within
}

pub fn names(pairs: [Pair]) -> List<Text> { pairs.map(pair => pair.text()) }

pub fn contact_names(advance: Advance) -> List<Text> {
  advance.contacts.map(contact => contact.pair.text())
}

pub fn contact_times(advance: Advance) -> List<F64> {
  advance.contacts.map(contact => contact.time)
}
