// Finds the pairs that a stop may have put on course to meet, and those that a step hadn't come to.
//
// After each round of stops, the tree is compared with itself wherever that round changed it. Two
// parts that only overlap later are put off until then, by when more may have stopped. Otherwise
// each layer that landed on a pile would be paired with all those that were still falling.

import ./agenda { Agenda }
import ./boxes { SweptBox }
import ./budget { Budget }
import ./late_tree { LateTree }
import ./pairs { Pair }
import ./patches { list_pairs }
import ./paths { Paths, Round }
import ./refits { RefitMeter }
import ./ticks { Grain, Tick, start_of_grain, ticks_per_step }

// Two parts of the tree to compare, for the pairs that were last changed by a round from `first` to
// `last`.
type Look { parts: (Size, Size), first: Round, last: Round }

// There's one look waiting for any two parts, with the tick that it's due. `alarms` has those ticks
// in order, along with some that no longer apply. Each is a multiple of `grain`, or a stop's or a
// walk's own.
//
// It puts looks off by grain as an `Agenda` does, but can't be one. A stop may call for a look
// that's before the last one taken, and two looks at the same parts have to be joined, or each
// round would add its own.
pub type Lookout {
  tree: LateTree,
  grain: Grain,
  waiting: Map<(Size, Size), (Tick, Look)>,
  alarms: Heap<Alarm>,
  refits: RefitMeter,
}

type Alarm { at: Tick, parts: (Size, Size) }

fn is_sooner(a: Alarm, b: Alarm) -> Bool { a.at < b.at }

pub fn Lookout.new(take tree: LateTree, grain: Grain) -> Lookout {
  refits = RefitMeter(tree.patches.size)
  Lookout { tree, grain, waiting: Map(), alarms: Heap(), refits }
}

// Takes over what's left of a step's walk of the same tree. That's for the pairs that no round has
// changed, which are round 0.
pub fn Lookout.take_over(edit self, agenda: Agenda) {
  for visit in agenda.visits() {
    parts = match visit.both {
      :nodes(a, b) => (a, b)
      :boxes(i, j) => (@tree.part_at(i), @tree.part_at(j))
    }

    @put_off(Look { parts, first: 0, last: 0 }, visit.due)
  }
}

// Takes in that a round has just stopped these vertices, which were moving. No look may be due
// before `at`.
pub fn Lookout.note(edit self, stopped: [Int], at: Tick, round: Round) {
  @tree.refit(stopped, at, round)

  // As in a step, the loose vertices are never compared with each other.
  @put_off(Look { parts: (0, 0), first: round, last: round }, at)
  if @tree.loose_root() is some(loose) {
    @put_off(Look { parts: (0, loose), first: round, last: round }, at)
  }
}

// No pair that's still to be found can meet before this tick.
pub fn Lookout.next_due(self) -> Tick? { @alarms.peek()?.at }

// Takes the look that's due next, and returns the pairs that may meet from then on, or none if the
// budget ran out. As in a step's shortlist, each two parts that are compared cost a unit.
pub fn Lookout.look(edit self, paths: Paths, edit budget: Budget) -> List<Pair>? {
  claim tests_made() == old budget.left - budget.left
  claim if result is none { budget.left == 0 }

  Alarm { at, parts } = @alarms.pop(is_sooner) else panic("a look is due")
  if @refits.take_due() {
    // A meeting that's a grain before this look may still have to be stopped.
    @tree.refit_all(max(at - @grain, paths.latest))
  }

  var found = List<Pair>(), pending = List<Look>(), pairs = List<Pair>()
  if @waiting.get(parts) is some((due, look)) and due == at { pending.push(look) }

  while pending.pop() is some(next) {
    if not budget.spend(1) { return none }
    @refits.count(1)
    look = @joined(next)
    (a, b) = @compare(look, at, edit pending) else continue
    list_pairs(@tree.patches, a, b, edit pairs, pair => look.is_for(pair, paths))
    found.extend(pairs)
  }

  found
}

// How many times two parts have been compared so far.
pub spec fn tests_made() -> Int { Lookout.compare.calls.size }

// One of the look's rounds was the last to change the pair, and it isn't at rest.
fn Look.is_for(self, pair: Pair, paths: Paths) -> Bool {
  @first <= paths.round_of(pair.vertices()) <= @last
    and pair.vertices().any(vertex => paths.is_moving(vertex))
}

// Takes over the look that was waiting for the same parts, if there was one.
fn Lookout.joined(edit self, look: Look) -> Look {
  (_, other) = @waiting.swap_remove(look.parts) else return look
  Look { ..look, first: min(look.first, other.first), last: max(look.last, other.last) }
}

fn Lookout.put_off(edit self, look: Look, until: Tick) {
  whole = @joined(look)
  @waiting[look.parts] = (until, whole)
  @alarms.push(Alarm { at: until, parts: look.parts }, is_sooner)
}

// Drops the look, puts it off or splits it, unless it's of two patches that overlap now, which it
// returns.
fn Lookout.compare(edit self, look: Look, at: Tick, edit pending: List<Look>) -> (Size, Size)? {
  (a, b) = look.parts
  (box_a, box_b) = (@tree.parts[a].box_from(at), @tree.parts[b].box_from(at))

  // A walk's rough time won't do, since a pair that's found early is found again after each stop.
  overlap = box_a.first_overlap(box_b, at)
  if overlap == ticks_per_step { return none }

  due = start_of_grain(overlap, @grain)
  if due > at {
    @put_off(look, due)
    return none
  }

  (patch_a, patch_b) = (@tree.patch_at(a), @tree.patch_at(b))
  if patch_a is some(first) and patch_b is some(second) { return (first, second) }

  is_a_split = patch_a is none and (patch_b is not none or girth(box_a) >= girth(box_b))
  children = @tree.children(if is_a_split { a } else { b })
  for k in 0..children.count {
    child = children.at(k)
    if a != b {
      @pass_on(look, if is_a_split { (child, b) } else { (a, child) }, edit pending)
      continue
    }

    for j in 0..k { @pass_on(look, (children.at(j), child), edit pending) }
    if @tree.patch_at(child) is none { @pass_on(look, (child, child), edit pending) }
  }

  none
}

// Only what these rounds changed needs a look, and features that are both at rest can't meet.
fn Lookout.pass_on(self, look: Look, parts: (Size, Size), edit pending: List<Look>) {
  (a, b) = (@tree.parts[parts.0], @tree.parts[parts.1])
  if max(a.round, b.round) >= look.first and (a.is_moving or b.is_moving) {
    pending.push(Look { ..look, parts })
  }
}

// The larger part is the one to split. A node that has only partly stopped is large by the step's
// end, so it's taken apart before the pile that it's landing on.
fn girth(box: SweptBox) -> F64 {
  var total = 0.0
  for k in 0..6 { total += box.width(k) }
  total
}
