// What a walk of a tree of boxes has still to look at, in order of time.
//
// Its time never goes back and its visits never change, which the proof of a step rests on. Neither
// is true after a stop, so an advance's `Lookout` has a queue of its own.

import ./ticks { Grain, Tick, start_of_grain, ticks_per_step }

// Two of the tree's nodes, which may be the same one, or two of its boxes, by their places in it.
pub type Both = nodes(Size, Size) | boxes(Size, Size)

// It can wait until `due`.
pub data Visit { both: Both, due: Tick }

// Most visits are due at once, and a stack is far quicker for those than a heap. Each time is a
// multiple of `grain`.
pub type Agenda { pub readonly now: Tick, grain: Grain, at_hand: List<Visit>, later: Heap<Visit> }
  claim is_heap(@later.items(), is_sooner)
  claim every visit in @at_hand { visit.due == @now }
  claim @now < ticks_per_step
    and every visit in @later.items() { @now <= visit.due < ticks_per_step }

fn is_sooner(a: Visit, b: Visit) -> Bool { a.due < b.due }

pub fn Agenda.new(grain: Grain) -> Agenda {
  claim result.now == 0

  Agenda { now: 0, grain, at_hand: [], later: Heap() }
}

pub inline fn Agenda.is_empty(self) -> Bool { @at_hand.is_empty() and @later.is_empty() }

// Whether the tick's grain has begun.
pub inline fn Agenda.is_due(self, tick: Tick) -> Bool { tick < @now + @grain }

// Adds a visit that's due now.
pub inline fn Agenda.add(edit self, both: Both) {
  claim @now == old @now and @has(Visit { both, due: @now })
  claim every visit: Visit {
    if (old self).has(visit) { @has(visit) }
  }

  @at_hand.push(Visit { both, due: @now })
}

// Adds one that can wait until this tick, unless that's the step's end.
pub inline fn Agenda.put_off(edit self, both: Both, until: Tick) {
  require not @is_due(until)
  claim @now == old @now
  claim until == ticks_per_step or any due: Tick { due <= until and @has(Visit { both, due }) }
  claim every visit: Visit {
    if (old self).has(visit) { @has(visit) }
  }

  if until < ticks_per_step {
    @later.push(Visit { both, due: start_of_grain(until, @grain) }, is_sooner)
  }
}

// Removes a visit that's due next, and moves on to its time.
pub inline fn Agenda.next(edit self) -> Both {
  require not @is_empty()
  claim @now >= old @now and (old self).has(Visit { both: result, due: @now })
  claim every visit: Visit {
    if (old self).has(visit) { @has(visit) or visit == Visit { both: result, due: @now } }
  }

  visit = @at_hand.pop() else @later.pop(is_sooner) else panic("it isn't empty")
  @now = visit.due
  visit.both
}

// They're in no order.
pub fn Agenda.visits(self) -> List<Visit> { @at_hand + @later.unordered() }

pub spec fn Agenda.has(self, visit: Visit) -> Bool {
  claim if result { visit.due >= @now and not @is_empty() }

  @at_hand.has(visit) or @later.items().has(visit)
}
