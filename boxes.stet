// Boxes that sweep along with the features inside them.

part proofs/boxes

import vectors { vec3 }
import ./hull { Point, lower }
import ./motion { margin }
import ./pairs { Pair }
import ./parting {
  Plane, Track, is_direction, is_in_range, is_parted, parted_by, split, tracks_of, is_within,
  offset, offset_is_within, size_is_a_limit, spare,
}

// A box at the start of the step (x, y and z) and at its end (x, y and z again), with walls that
// move steadily in between. One fixed box around the whole path would overlap everything that a
// falling sheet's own path crosses, but these only overlap things that are there at the time.
pub data SweptBox { low: [F64; 6], high: [F64; 6] }

// Pads the vertex by half of the gap, so that features within the gap have boxes that overlap, and
// by enough more to cover rounding. A wall may overflow to infinity, which only makes the box
// larger.
pub fn around_vertex(start: Point, end: Point, gap: F64) -> SweptBox {
  claim if start.is_finite() and end.is_finite() and gap.is_finite() and gap >= 0.0 {
    result.has_no_nan()
  }

  spec pad = padding_for(start, end, gap)
  claim every axis in 0..3 {
    identical(result.low[axis], start.component(axis) - pad)
      and identical(result.high[axis], start.component(axis) + pad)
      and identical(result.low[axis + 3], end.component(axis) - pad)
      and identical(result.high[axis + 3], end.component(axis) + pad)
  }

  padding = padding_for(start, end, gap)
  center = [start.x, start.y, start.z, end.x, end.y, end.z]
  var box = SweptBox { low: center, high: center }
  for k in 0..6 {
    box.low[k] -= padding
    box.high[k] += padding
  }

  box
}

inline fn padding_for(start: Point, end: Point, gap: F64) -> F64 {
  size = max(start.abs().max(end.abs()).max_abs_component(), F64.smallest_normal())
  gap * (0.5 + margin) + size * margin
}

pub inline fn SweptBox.join(self, other: SweptBox) -> SweptBox {
  claim if @has_no_nan() and other.has_no_nan() {
    result.has_no_nan() and result.encloses(self) and result.encloses(other)
  }

  claim every k in 0..6 {
    (identical(result.low[k], @low[k]) or identical(result.low[k], other.low[k]))
      and (identical(result.high[k], @high[k]) or identical(result.high[k], other.high[k]))
  }

  var box = self
  for k in 0..6 {
    box.low[k] = lower(@low[k], other.low[k])
    box.high[k] = if @high[k] > other.high[k] { @high[k] } else { other.high[k] }
  }

  box
}

// False only if the boxes are apart for the whole step.
pub inline fn SweptBox.may_overlap(self, other: SweptBox) -> Bool {
  not (@stays_below(other) | other.stays_below(self))
}

pub inline fn SweptBox.is_apart_along(self, other: SweptBox, axis: Int) -> Bool {
  @stays_below_along(other, axis) | other.stays_below_along(self, axis)
}

pub inline fn SweptBox.width(self, k: Int) -> F64 { @high[k] - @low[k] }

inline fn SweptBox.stays_below(self, other: SweptBox) -> Bool {
  var is_below = false
  for axis in 0..3 { is_below |= @stays_below_along(other, axis) }
  is_below
}

// A wall that's short of another at both ends of the step is short of it throughout.
inline fn SweptBox.stays_below_along(self, other: SweptBox, axis: Int) -> Bool {
  (@high[axis] < other.low[axis]) & (@high[axis + 3] < other.low[axis + 3])
}

pub spec fn SweptBox.has_no_nan(self) -> Bool {
  every k in 0..6 { not @low[k].is_nan() and not @high[k].is_nan() }
}

pub spec fn SweptBox.encloses(self, inner: SweptBox) -> Bool {
  every k in 0..6 { @low[k] <= inner.low[k] and inner.high[k] <= @high[k] }
}

pub proof fn outer_boxes_overlap(a: SweptBox, b: SweptBox, outer_a: SweptBox, outer_b: SweptBox) {
  require a.may_overlap(b), outer_a.encloses(a), outer_b.encloses(b)
  claim outer_a.may_overlap(outer_b) and outer_b.may_overlap(outer_a)
}

// The box of a triangle encloses those of its corners, and so those of its sides.
pub proof fn joined_three(a: SweptBox, b: SweptBox, c: SweptBox) {
  require a.has_no_nan(), b.has_no_nan(), c.has_no_nan()

  spec all = a.join(b).join(c)
  claim all.has_no_nan() and all.encloses(a) and all.encloses(b) and all.encloses(c)
}

pub proof fn encloses_join(outer: SweptBox, a: SweptBox, b: SweptBox) {
  require outer.encloses(a), outer.encloses(b)
  claim outer.encloses(a.join(b))
}
