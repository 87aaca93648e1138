import big { Integer }
import random
import vectors { vec3 }
import ./boxes { around_vertex }

const quarter = ticks_per_step / 4

fn along_x(from: F64, to: F64, gap: F64) -> LateBox {
  LateBox { box: around_vertex(vec3(from, 0.0, 0.0), vec3(to, 0.0, 0.0), gap), since: 0 }
}

fn first_overlap(a: SweptBox, b: SweptBox, since: Tick) -> Tick? {
  if a.may_meet(b, since) { a.apart_until(b, since) } else { none }
}

fn overlap_from(a: LateBox, b: LateBox, tick: Tick) -> Tick? {
  first_overlap(a.from(tick), b.from(tick), tick)
}

fn is_just_before(found: Tick?, tick: Tick) -> Bool {
  found is some(at) and tick - 1000 <= at <= tick
}

test "boxes first overlap when they come within the gap, and not once they've passed" {
  (moving, still) = (along_x(0.0, 8.0, 1.0), along_x(5.0, 5.0, 1.0))
  expect is_just_before(overlap_from(moving, still, each(0, quarter)), 2 * quarter)
  expect overlap_from(still, moving, 2 * quarter + 9) == 2 * quarter + 9
  expect overlap_from(moving, still, 3 * quarter + 1000) is none
}

test "a box that's stopped is met by one that only followed it" {
  (leader, follower) = (along_x(3.0, 11.0, 1.0), along_x(0.0, 8.0, 1.0))
  expect overlap_from(leader, follower, quarter) is none
  expect is_just_before(overlap_from(leader.stopped_at(quarter), follower, quarter), 2 * quarter)
}

test "walls may be at infinity, or farther apart than the largest float" {
  far = F64.max_value()
  (gap, tick) = (each(0.0, far), each(0, 1, quarter))
  (a, b) = (along_x(far, -far, gap), along_x(-far, far, gap))
  expect overlap_from(a, b, tick) is some(at) and at <= 2 * quarter
  expect overlap_from(a.stopped_at(tick), b, tick) is not none
}

// The wall's place at a tick, times the ticks that it covers and a large power of two.
fn exact_wall(first: F64, last: F64, since: Tick, tick: Tick) -> Integer {
  [a, b] = [first, last].filter_map(x => Integer.from_float(x.ldexp(300))) else panic("it's finite")
  a.mul(Integer.from_int(ticks_per_step - tick)).add(b.mul(Integer.from_int(tick - since)))
}

test "rounding never moves a wall inward, or makes an overlap late" (seed: u64) {
  var rng = random.new(seed)
  for _ in 0..20 {
    [a, b, c, d] = List.filled_by(4, _ => (rng.float() - 0.5).ldexp(-rng.below(60))) else {
      panic("there are four")
    }

    since = rng.below(ticks_per_step - 1)
    tick = since + 1 + (rng.below(ticks_per_step - since - 1) >> rng.below(52))
    wall = SweptBox { low: [a, 0.0, 0.0, b, 0.0, 0.0], high: [a, 0.0, 0.0, b, 0.0, 0.0] }
    later = LateBox { box: wall, since }.from(tick)
    truth = exact_wall(a, b, since, tick)
    expect exact_wall(later.low[0], later.low[0], since, tick).compare(truth) <= 0
    expect exact_wall(later.high[0], later.high[0], since, tick).compare(truth) >= 0

    other = SweptBox { low: [c, 0.0, 0.0, d, 0.0, 0.0], high: [c, 0.0, 0.0, d, 0.0, 0.0] }
    if first_overlap(wall, other, since) is some(at) {
      expect (exact_wall(a, b, since, at).compare(exact_wall(c, d, since, at)) < 0) == (a < c)
    }
  }
}
