// Finds the pairs that a stop may have put on course to meet.
//
// After each round of stops, the tree is compared with itself wherever that round changed it. Two
// nodes that only overlap later are put off until then, by when more may have stopped. Otherwise
// each layer that landed on a pile would be paired with all those that were still falling.

import ./boxes { SweptBox }
import ./budget { Budget }
import ./late_boxes { first_overlap }
import ./late_tree { Extent, LateTree }
import ./pairs { Pair }
import ./patches { list_pairs }
import ./paths { Paths, Round }
import ./search { Tick }

// Two nodes to compare, for the pairs that were last changed by a round from `first` to `last`.
type Look { nodes: (Size, Size), first: Round, last: Round }

// There's one look waiting for any two nodes, with the tick that it's due. `alarms` has those ticks
// in order, along with some that no longer apply. Each is a multiple of `grain`, or a stop's own.
pub type Lookout {
  tree: LateTree,
  grain: Tick,
  waiting: Map<(Size, Size), (Tick, Look)>,
  alarms: Heap<Alarm>,
}

type Alarm { at: Tick, nodes: (Size, Size) }

fn is_sooner(a: Alarm, b: Alarm) -> Bool { a.at < b.at }

pub fn Lookout.new(take tree: LateTree, grain: Tick) -> Lookout {
  require grain > 0

  Lookout { tree, grain, waiting: Map(), alarms: Heap() }
}

// Takes in that a round has just stopped these vertices, which were moving. No look may be due
// before `at`.
pub fn Lookout.note(edit self, stopped: [Int], at: Tick, round: Round, paths: Paths) {
  @tree.refit(stopped, at, paths)

  // As in a step, the loose vertices are never compared with each other.
  @put_off(Look { nodes: (0, 0), first: round, last: round }, at)
  if @tree.shape.loose_root < @tree.nodes.size {
    @put_off(Look { nodes: (0, @tree.shape.loose_root), first: round, last: round }, at)
  }
}

// Of the pairs that stops have changed, none that's still to be found can meet before this tick.
pub fn Lookout.next_due(self) -> Tick? { @alarms.peek()?.at }

// Takes the look that's due next, and returns the pairs that may meet from then on, or none if the
// budget ran out. As in a step's shortlist, each two nodes cost a unit, and each two patches that
// overlap.
pub fn Lookout.look(edit self, paths: Paths, edit budget: Budget) -> List<Pair>? {
  Alarm { at, nodes } = @alarms.pop(is_sooner) else panic("a look is due")
  var found = List<Pair>(), pending = List<Look>()
  if @waiting.get(nodes) is some((due, look)) and due == at { pending.push(look) }

  var overlaps = List<(Size, Size)>(), pairs = List<Pair>()
  while pending.pop() is some(next) {
    look = @joined(next)
    if not budget.spend(1) { return none }
    @compare(look, at, edit pending, edit overlaps)
    while overlaps.pop() is some((a, b)) {
      if not budget.spend(1) { return none }
      list_pairs(@tree.patches, a, b, edit pairs)
      for pair in pairs {
        if look.first <= paths.round_of(pair.vertices()) <= look.last
            and pair.vertices().any(vertex => paths.is_moving(vertex)) {
          found.push(pair)
        }
      }
    }
  }

  found
}

// Takes over the look that was waiting for the same nodes, if there was one.
fn Lookout.joined(edit self, look: Look) -> Look {
  (_, other) = @waiting.swap_remove(look.nodes) else return look
  Look { ..look, first: min(look.first, other.first), last: max(look.last, other.last) }
}

fn Lookout.put_off(edit self, look: Look, until: Tick) {
  whole = @joined(look)
  @waiting[look.nodes] = (until, whole)
  @alarms.push(Alarm { at: until, nodes: look.nodes }, is_sooner)
}

// Drops the look, puts it off, splits it, or lists the patches that it finds to overlap.
fn Lookout.compare(
  edit self,
  look: Look,
  at: Tick,
  edit pending: List<Look>,
  edit overlaps: List<(Size, Size)>,
) {
  (a, b) = look.nodes
  (box_a, box_b) = (@tree.nodes[a].bounds.from(at), @tree.nodes[b].bounds.from(at))
  overlap = first_overlap(box_a, box_b, at) else return
  due = overlap - overlap % @grain
  if due > at {
    @put_off(look, due)
    return
  }

  (first, second) = (@tree.shape.nodes[a], @tree.shape.nodes[b])
  if first.is_leaf() and second.is_leaf() {
    @compare_leaves(look, at, edit overlaps)
  } else if a == b {
    (left, right) = first.children(a)
    @pass_on(look, [(left, left), (right, right), (left, right)], edit pending)
  } else if second.is_leaf() or (not first.is_leaf() and girth(box_a) >= girth(box_b)) {
    (left, right) = first.children(a)
    @pass_on(look, [(left, b), (right, b)], edit pending)
  } else {
    (left, right) = second.children(b)
    @pass_on(look, [(a, left), (a, right)], edit pending)
  }
}

fn Lookout.pass_on(self, look: Look, parts: [(Size, Size)], edit pending: List<Look>) {
  for (a, b) in parts {
    if look.concerns(@tree.nodes[a], @tree.nodes[b]) {
      pending.push(Look { ..look, nodes: (a, b) })
    }
  }
}

fn Lookout.compare_leaves(self, look: Look, at: Tick, edit overlaps: List<(Size, Size)>) {
  (first, second) = (@tree.shape.nodes[look.nodes.0], @tree.shape.nodes[look.nodes.1])
  for i in first.from..first.to {
    for j in max(second.from, i + 1)..second.to {
      (a, b) = (@tree.places[i], @tree.places[j])
      if look.concerns(a, b) and a.bounds.from(at).may_overlap(b.bounds.from(at)) {
        overlaps.push((@tree.shape.indexes[i], @tree.shape.indexes[j]))
      }
    }
  }
}

// Features that are both at rest can't meet any more.
fn Look.concerns(self, a: Extent, b: Extent) -> Bool {
  max(a.round, b.round) >= @first and (a.is_moving or b.is_moving)
}

// The node to split is the one that's larger now. Going by their counts would take apart a pile
// that has landed, though all of it is in one place.
fn girth(box: SweptBox) -> F64 { box.width(0) + box.width(1) + box.width(2) }
