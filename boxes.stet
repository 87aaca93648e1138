// Boxes that sweep along with the features inside them.
//
// There are three ways to ask whether two overlap, and each errs toward saying that they do.
// `may_overlap` is the cheapest, and says nothing of when. `first_overlap` gives the tick.
// `rough_first_overlap` only works that out for boxes that are far enough apart to be worth it.

part proofs/boxes

import vectors { Axis, vec3 }
import ./hull { Point, lower }
import ./motion { margin }
import ./pairs { Pair }
import ./parting {
  Plane, Track, is_in_range, is_parted, is_parted_at, parted_by, split, tracks_of, is_within,
  offset, offset_is_within, size_is_a_limit, spare,
}
import ./ticks { Span, Tick, fraction_at, ticks_per_step }

// A pair's allowance for rounding goes by its largest coordinate, and a wall's padding only by its
// own vertex's. So boxes count as overlapping a little early, by this share of their largest
// coordinate, and no pair is found later than it would be judged to meet.
const leeway = 1e-13

// Covers the rounding in `cut_outward`, which is at most 5 parts in 2^53.
const slack = 1e-15

// A box at some tick (x, y and z) and at the step's end (x, y and z again), with walls that move
// steadily in between. One fixed box around the whole path would overlap everything that a falling
// sheet's own path crosses, but these only overlap things that are there at the time.
//
// That tick is called `since`, and the box says nothing of before then. It's kept by whatever holds
// the box, because all of a tree's boxes share one, and a copy in each slowed a large step by 3%.
pub data SweptBox { low: [F64; 6], high: [F64; 6] }

// The vertex's box since tick 0. It's padded by half of the gap, so that features within the gap
// have boxes that overlap, and by enough more to cover rounding. A wall may overflow to infinity,
// which only makes the box larger.
pub fn around_vertex(start: Point, end: Point, gap: F64) -> SweptBox {
  claim if start.is_finite() and end.is_finite() and gap.is_finite() and gap >= 0.0 {
    result.has_no_nan() and result.overflows_outward()
  }

  spec pad = padding_for(start, end, gap)
  claim every axis in 0..3 {
    identical(result.low[axis], start.component(axis) - pad)
      and identical(result.high[axis], start.component(axis) + pad)
      and identical(result.low[axis + 3], end.component(axis) - pad)
      and identical(result.high[axis + 3], end.component(axis) + pad)
  }

  padding = padding_for(start, end, gap)
  center = [start.x, start.y, start.z, end.x, end.y, end.z]
  var box = SweptBox { low: center, high: center }
  for k in 0..6 {
    box.low[k] -= padding
    box.high[k] += padding
  }

  box
}

inline fn padding_for(start: Point, end: Point, gap: F64) -> F64 {
  size = max(start.abs().max(end.abs()).max_abs_component(), F64.smallest_normal())
  gap * (0.5 + margin) + size * margin
}

// Cuts a box from `around_vertex` down to the time from this tick on. It rounds to the nearest, as
// proofs/boxes.stet needs in order to show that the padding covers that. It only covers one cut, so
// any other box has to use `cut_outward`.
pub inline fn SweptBox.cut_once(self, since: Tick) -> SweptBox {
  claim if @overflows_outward() and since < ticks_per_step { result.has_no_nan() }
  claim if since == 0 { identical(result, self) }
  claim every axis in 0..3 {
    identical(result.low[axis + 3], @low[axis + 3])
      and identical(result.high[axis + 3], @high[axis + 3])
      and (since == 0
        or (identical(result.low[axis], blend(@low[axis], @low[axis + 3], fraction_at(since)))
          and identical(
            result.high[axis],
            blend(@high[axis], @high[axis + 3], fraction_at(since)),
          )))
  }

  if since == 0 { return self }
  var box = self
  for axis in 0..3 {
    box.low[axis] = blend(@low[axis], @low[axis + 3], fraction_at(since))
    box.high[axis] = blend(@high[axis], @high[axis + 3], fraction_at(since))
  }

  box
}

// Cuts any box down to the time from `tick` on. Rounding only moves a wall outward, perhaps to
// infinity, so an advance can cut the same box again at each stop.
pub inline fn SweptBox.cut_outward(self, since: Tick, tick: Tick) -> SweptBox {
  require since <= tick < ticks_per_step

  if tick == since { return self }
  whole = F64(ticks_per_step - since)
  (done, left) = (F64(tick - since) / whole, F64(ticks_per_step - tick) / whole)
  var box = self
  for axis in 0..3 {
    box.low[axis] = below_blend(@low[axis], left, @low[axis + 3], done)
    box.high[axis] = -below_blend(-@high[axis], left, -@high[axis + 3], done)
  }

  box
}

inline fn below_blend(a: F64, share_of_a: F64, b: F64, share_of_b: F64) -> F64 {
  room = (a.abs() * slack + b.abs() * slack) + F64.smallest_normal()
  (a - room) * share_of_a + (b - room) * share_of_b
}

// The box stays in its first place.
pub fn SweptBox.held_still(self) -> SweptBox {
  var box = self
  for axis in 0..3 {
    (box.low[axis + 3], box.high[axis + 3]) = (@low[axis], @high[axis])
  }

  box
}

pub inline fn SweptBox.join(self, other: SweptBox) -> SweptBox {
  claim if @has_no_nan() and other.has_no_nan() {
    result.has_no_nan() and result.encloses(self) and result.encloses(other)
  }

  claim every k in 0..6 {
    (identical(result.low[k], @low[k]) or identical(result.low[k], other.low[k]))
      and (identical(result.high[k], @high[k]) or identical(result.high[k], other.high[k]))
  }

  var box = self
  for k in 0..6 {
    box.low[k] = lower(@low[k], other.low[k])
    box.high[k] = if @high[k] > other.high[k] { @high[k] } else { other.high[k] }
  }

  box
}

// False only if one axis keeps the boxes apart for the whole step.
pub inline fn SweptBox.may_overlap(self, other: SweptBox) -> Bool {
  not (@stays_below(other) | other.stays_below(self))
}

// The boxes don't overlap before this tick, which is the step's end if they never do. Boxes that
// move at a slant may overlap along each axis in turn, and yet never along all three at once.
pub inline fn SweptBox.first_overlap(self, other: SweptBox, since: Tick) -> Tick {
  claim every tick in since..result { @is_apart_at(other, since, tick) }

  proof unless_overlapping(self, other, since)
  if not @may_overlap(other) { return ticks_per_step }

  // Most overlap already, which is much quicker to see than to work out.
  var is_apart = false
  for k in 0..3 {
    is_apart |= (@high[k] < other.low[k]) | (other.high[k] < @low[k])
  }

  if is_apart { @approach(other, since) } else { since }
}

// Like `first_overlap`, but boxes that aren't worth timing are taken to overlap at once.
pub inline fn SweptBox.rough_first_overlap(self, other: SweptBox, since: Tick) -> Tick {
  claim every tick in since..result { @is_apart_at(other, since, tick) }

  proof unless_overlapping(self, other, since)
  if not @may_overlap(other) { return ticks_per_step }
  if @is_worth_timing(other) { @approach(other, since) } else { since }
}

// Along some axis, their first places are over a quarter of their two widths apart. A box has few
// others that are closer, and dealing with those now is much quicker than timing them.
pub inline fn SweptBox.is_worth_timing(self, other: SweptBox) -> Bool {
  var is_far = false
  for k in 0..3 {
    room = 0.25 * (@width(k) + other.width(k))
    is_far |= (@high[k] + room < other.low[k]) | (other.high[k] + room < @low[k])
  }

  is_far
}

// Estimates when the last axis stops parting the boxes, and then checks the walls at that time.
fn SweptBox.approach(self, other: SweptBox, since: Tick) -> Tick {
  claim every tick in since..result { @is_apart_at(other, since, tick) }

  room = leeway * max(@size(), other.size())
  var share = 0.0
  for axis in 0..3 {
    share = max(share, max(@share_below(other, axis, room), other.share_below(self, axis, room)))
  }

  left = ticks_per_step - since
  turn = since + ((share * F64(left)).to_int(0, left) else panic("a share is from 0 to 1"))
  time = share_at(turn, since)
  proof checked_walls_part(self, other, since, turn, room)
  if not @is_apart_between(other, 0, time, 0.0) { return since }
  if @is_apart_between(other, 3, time, room) { ticks_per_step } else { turn }
}

// How far a tick is from `since` toward the step's end.
fn share_at(tick: Tick, since: Tick) -> F64 {
  (fraction_at(tick) - fraction_at(since)) / (1.0 - fraction_at(since))
}

// For how much of the time this box is below the other with room to spare, if not for all of it.
inline fn SweptBox.share_below(self, other: SweptBox, axis: Int, room: F64) -> F64 {
  before = other.low[axis] - @high[axis] - room
  after = other.low[axis + 3] - @high[axis + 3] - room
  if 0.0 < before <= F64.max_value() { before / (before - after) } else { 0.0 }
}

// One axis parts the boxes from their first places until some share of their way, if `first` is 0,
// or from there to the end, if it's 3. At that share, it does so with room to spare.
inline fn SweptBox.is_apart_between(
  self,
  other: SweptBox,
  first: Int,
  time: F64,
  room: F64,
) -> Bool {
  var is_apart = false
  for axis in 0..3 {
    k = first + axis
    is_apart |= (@high[k] < other.low[k]) & @is_below_at(other, axis, time, room)
    is_apart |= (other.high[k] < @low[k]) & other.is_below_at(self, axis, time, room)
  }

  is_apart and 0.0 < time < 1.0
}

inline fn SweptBox.is_below_at(self, other: SweptBox, axis: Int, time: F64, room: F64) -> Bool {
  blend(@high[axis], @high[axis + 3], time) + room
    < blend(other.low[axis], other.low[axis + 3], time)
}

// Unlike `mix`, this never gives less for a wall that's farther out, whatever the rounding.
inline fn blend(first: F64, last: F64, time: F64) -> F64 { first * (1.0 - time) + last * time }

// Its largest coordinate.
inline fn SweptBox.size(self) -> F64 {
  var least = -F64.smallest_normal()
  for k in 0..6 { least = lower(least, lower(@low[k], -@high[k])) }
  least.abs()
}

pub inline fn SweptBox.is_apart_along(self, other: SweptBox, axis: Int) -> Bool {
  @stays_below_along(other, axis) | other.stays_below_along(self, axis)
}

pub inline fn SweptBox.width(self, k: Int) -> F64 { @high[k] - @low[k] }

inline fn SweptBox.stays_below(self, other: SweptBox) -> Bool {
  var is_below = false
  for axis in 0..3 { is_below |= @stays_below_along(other, axis) }
  is_below
}

// A wall that's short of another at both ends of the step is short of it throughout.
inline fn SweptBox.stays_below_along(self, other: SweptBox, axis: Int) -> Bool {
  (@high[axis] < other.low[axis]) & (@high[axis + 3] < other.low[axis + 3])
}

// The tick is in a slice at both ends of which one box is short of the other, along the same axis.
pub spec fn SweptBox.is_apart_at(self, other: SweptBox, since: Tick, tick: Int) -> Bool {
  opaque
  any slice: Span {
    slice.from <= tick < slice.to and @is_apart_during(other, since, slice)
  }
}

spec fn SweptBox.is_apart_during(self, other: SweptBox, since: Tick, slice: Span) -> Bool {
  any axis in 0..3 {
    @is_below_during(other, axis, since, slice) or other.is_below_during(self, axis, since, slice)
  }
}

spec fn SweptBox.is_below_during(
  self,
  other: SweptBox,
  axis: Int,
  since: Tick,
  slice: Span,
) -> Bool {
  @is_below_when(other, axis, since, slice.from) and @is_below_when(other, axis, since, slice.to)
}

spec fn SweptBox.is_below_when(self, other: SweptBox, axis: Int, since: Tick, tick: Tick) -> Bool {
  if not (0 <= axis < 3 and since <= tick) { return false }
  if tick == ticks_per_step { return @high[axis + 3] < other.low[axis + 3] }
  if tick == since { return @high[axis] < other.low[axis] }
  time = share_at(tick, since)
  0.0 < time < 1.0
    and blend(@high[axis], @high[axis + 3], time)
      < blend(other.low[axis], other.low[axis + 3], time)
}

pub spec fn SweptBox.has_no_nan(self) -> Bool {
  every k in 0..6 { not @low[k].is_nan() and not @high[k].is_nan() }
}

// So no wall is at one infinity first and at the other last, which would blend to a NaN.
pub spec fn SweptBox.overflows_outward(self) -> Bool {
  every k in 0..6 { @low[k] < F64.infinity() and @high[k] > -F64.infinity() }
}

pub spec fn SweptBox.encloses(self, inner: SweptBox) -> Bool {
  every k in 0..6 { @low[k] <= inner.low[k] and inner.high[k] <= @high[k] }
}

// The box of a triangle encloses those of its corners, and so those of its sides.
pub proof fn joined_three(a: SweptBox, b: SweptBox, c: SweptBox) {
  require a.has_no_nan(), b.has_no_nan(), c.has_no_nan()

  spec all = a.join(b).join(c)
  claim all.has_no_nan() and all.encloses(a) and all.encloses(b) and all.encloses(c)
}

pub proof fn encloses_join(outer: SweptBox, a: SweptBox, b: SweptBox) {
  require outer.encloses(a), outer.encloses(b)
  claim outer.encloses(a.join(b))
}
