// Time within a step, and the slices that halving it comes to.

// Time within a step, and the slices that halving it comes to.

// Time is counted in whole ticks. With this many in a step, each tick's fraction is an exact float.
pub const ticks_per_step = 1 << 52

pub type Tick = Int where 0 <= it <= ticks_per_step

// How finely times are told apart. Whatever is put off waits for the start of its grain.
pub type Grain = Int where 0 < it <= ticks_per_step

// A slice of the step, which includes both of its ends.
pub data Span { from: Tick, to: Tick } where from < to

pub const whole_step = Span { from: 0, to: ticks_per_step }

pub fn fraction_at(tick: Tick) -> F64 { F64(tick) / F64(ticks_per_step) }

// So slices that cover the ticks before some tick cover all the time before its fraction.
pub proof fn fractions_are_in_order(early: Tick, late: Tick) {
  claim fraction_at(0) == 0.0 and fraction_at(ticks_per_step) == 1.0
  claim if early <= late { fraction_at(early) <= fraction_at(late) }
}

// Ends at the tick inside the span that's a multiple of the greatest power of two. So wherever
// suspects set off from, they come to the same slices as halving the whole step does.
pub fn Span.first_part(self) -> Span {
  last = @to - 1
  size = 1 << ((@from ^ last).bit_width() - 1)
  Span { from: @from, to: last - last % size }
}

pub fn Span.second_part(self) -> Span { Span { from: @first_part().to, to: @to } }

// The longest slice that halving comes to that's no longer than the resolution, or else one tick.
pub fn grain_for(resolution: Tick) -> Grain { 1 << (max(resolution, 1).bit_width() - 1) }

pub inline fn start_of_grain(tick: Tick, grain: Grain) -> Tick { tick - tick % grain }

// The longest slice that halving the whole step would begin at this tick.
pub fn slice_from(tick: Tick) -> Span {
  require 0 < tick < ticks_per_step

  Span { from: tick, to: tick + (1 << u64(tick).trailing_zeros()) }
}
