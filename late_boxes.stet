// Swept boxes that cover only the rest of the step. A box around a vertex that has stopped and one
// that hasn't is far tighter if it needn't also cover where their lines were at the start.

import ./boxes { SweptBox }
import ./ticks { Tick, ticks_per_step }

// Covers the rounding in one blend, which is at most 5 parts in 2^53.
const slack = 1e-15

// The walls go from the box's first place at the tick `since`, to its second at the step's end.
pub data LateBox { box: SweptBox, since: Tick }

// The part from this tick on. Rounding only moves a wall outward, and that may be to infinity.
pub inline fn LateBox.from(self, tick: Tick) -> SweptBox {
  require @since <= tick < ticks_per_step

  if tick == @since { return @box }
  whole = F64(ticks_per_step - @since)
  (done, left) = (F64(tick - @since) / whole, F64(ticks_per_step - tick) / whole)
  var box = @box
  for axis in 0..3 {
    box.low[axis] = below_blend(@box.low[axis], left, @box.low[axis + 3], done)
    box.high[axis] = -below_blend(-@box.high[axis], left, -@box.high[axis + 3], done)
  }

  box
}

inline fn below_blend(a: F64, share_of_a: F64, b: F64, share_of_b: F64) -> F64 {
  room = (a.abs() * slack + b.abs() * slack) + F64.smallest_normal()
  (a - room) * share_of_a + (b - room) * share_of_b
}

// The box stays where it is at this tick.
pub fn LateBox.stopped_at(self, tick: Tick) -> LateBox {
  var box = @from(tick)
  for axis in 0..3 {
    (box.low[axis + 3], box.high[axis + 3]) = (box.low[axis], box.high[axis])
  }

  LateBox { box, since: tick }
}
