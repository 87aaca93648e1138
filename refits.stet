// Says when a tree's boxes should be fitted afresh, in a step or an advance.
//
// A box's walls go straight from their first places to their last, so it's far too large around a
// triangle that turns inside out on the way. Boxes are therefore fitted again from where a call has
// got to. That takes time for every patch, so it waits until the call has done several times as
// much.

const work_per_patch = 16

pub type RefitMeter { work_between_refits: Size, work: Size }

pub fn RefitMeter.new(patch_count: Size) -> RefitMeter {
  RefitMeter { work_between_refits: work_per_patch * patch_count, work: 0 }
}

pub inline fn RefitMeter.count(edit self, work: Size) { @work += work }

// Returns whether a refit is due, and if so starts to count toward the next.
pub fn RefitMeter.take_due(edit self) -> Bool {
  if @work <= @work_between_refits { return false }
  @work = 0
  true
}
