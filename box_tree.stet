// Finds which of many swept boxes may overlap, in order of time, without comparing each with every
// other.
//
// The first boxes in the caller's list are solid, and the rest are loose. Two loose boxes can't
// collide, so those have a subtree of their own, which is never compared with itself.

part proofs/box_tree

import sorted
import ./agenda { Agenda, Both, Visit }
import ./boxes { SweptBox, inner_boxes_are_apart, unless_overlapping }
import ./ticks { Grain, Tick, ticks_per_step }

const leaf_size = 4
const sample_size = 8

// A node covers the boxes at `from..to` in the tree's order. Unless it's a leaf, its first child is
// the next node, and its second comes after the `nodes_in_first` nodes of the first one's subtree.
pub data Node { box: SweptBox, from: Size, to: Size, nodes_in_first: Size }

// `indexes` has the position that each box had in the caller's list. The solid boxes come first,
// under node 0, and the loose ones are under `loose_root`. All cover the time from `since`.
pub type BoxTree {
  pub readonly since: Tick,
  pub readonly nodes: List<Node>,
  pub readonly boxes: List<SweptBox>,
  pub readonly indexes: List<Size>,
  pub readonly loose_root: Size,
}

// Boxes that cover the time from a tick on.
pub data Fitting { boxes: List<SweptBox>, since: Tick }

// A search of the tree for overlaps, in order of time. `agenda` has the nodes that are still to be
// compared, and the overlaps that are still to be returned. The tree's boxes are the last of those
// that it has been `given`.
pub type Walk {
  pub readonly tree: BoxTree,
  pub readonly agenda: Agenda,
  pub readonly solid_count: Size,
  pub readonly given: ProofOnly<List<Fitting>>,
  pub readonly returned: ProofOnly<List<(Size, Size)>>,
}
  claim @tree.since <= @agenda.now
  claim @given.last() is some(last)
    and last.since == @tree.since
    and @tree.is_tree_of(last.boxes, @solid_count)
  // No overlap with a solid box is lost on the way, or left until after its time.
  claim every j in 0..@tree.boxes.size {
    every i in 0..min(j, @solid_count) {
      @returned.has((@tree.indexes[i], @tree.indexes[j])) or @tree.is_ahead(i, j, @agenda, @given)
    }
  }

type Entry { center: [F64; 6], index: Size }

fn Node.size(self) -> Int { @to - @from }
pub fn Node.is_leaf(self) -> Bool { @size() <= leaf_size }
pub fn Node.children(self, at: Size) -> (Size, Size) { (at + 1, at + 1 + @nodes_in_first) }

pub fn BoxTree.new(boxes: [SweptBox], solid_count: Size) -> BoxTree {
  proved require every box in boxes { box.has_no_nan() }
  proved require solid_count <= boxes.size
  claim result.is_tree_of(boxes, solid_count) and result.since == 0

  var entries =
    List.filled_by(boxes.size, index => Entry { center: center_of(boxes[index]), index })
  var tree = BoxTree { since: 0, nodes: [], boxes: [], indexes: [], loose_root: 0 }
  tree.boxes.reserve(boxes.size)
  if solid_count > 0 { tree.add_subtree(edit entries[..solid_count], boxes) }
  tree.loose_root = tree.nodes.size
  if solid_count < boxes.size { tree.add_subtree(edit entries[solid_count..], boxes) }

  // `select_nth` claims to lose no item, but the prover can't use that for a list of records.
  if not (has_every_index(tree.indexes[..solid_count], solid_count)
      and has_every_index(tree.indexes, boxes.size)) {
    panic("a box was left out of the tree")
  }

  tree
}

fn has_every_index(indexes: [Size], count: Size) -> Bool {
  claim if result {
    every index in 0..count {
      any i in 0..indexes.size { indexes[i] == index }
    }
  }

  var is_present = List.filled(count, false)
  for done, index in indexes {
    invariant every other in 0..count {
      if is_present[other] {
        any i in 0..done { indexes[i] == other }
      }
    }

    is_present[index] = true
  }

  not is_present.has(false)
}

fn center_of(box: SweptBox) -> [F64; 6] {
  var center = box.low
  for k in 0..6 { center[k] = 0.5 * box.low[k] + 0.5 * box.high[k] }
  center
}

// Splitting at the median keeps the tree shallow however the boxes are spread.
fn BoxTree.add_subtree(edit self, edit entries: [Entry], boxes: [SweptBox]) {
  require not entries.is_empty()
  proved require every box in boxes { box.has_no_nan() }
  proved require @has_boxes_of(boxes)

  spec root = old @nodes.size
  claim @has_boxes_of(boxes)
  claim @nodes.size > root and @boxes.size == old @boxes.size + entries.size
  claim every i in 0..root { identical(@nodes[i], (old @nodes)[i]) }
  claim every i in 0..old @boxes.size { @indexes[i] == (old @indexes)[i] }
  claim @nodes[root].from == old @boxes.size and @nodes[root].to == @boxes.size
  claim every i in root..@nodes.size { @is_sound_at(i) }
  decreases entries.size

  at = @nodes.size
  from = @boxes.size
  @nodes.push(Node {
    box: boxes[entries[0].index],
    from,
    to: from + entries.size,
    nodes_in_first: 0,
  })

  if entries.size <= leaf_size {
    for done, entry in entries {
      invariant @has_boxes_of(boxes) and @boxes.size == from + done and @nodes.size == at + 1
      invariant every i in from..from + done { @nodes[at].box.encloses(@boxes[i]) }

      @boxes.push(boxes[entry.index])
      @indexes.push(entry.index)
      @nodes[at].box = @nodes[at].box.join(boxes[entry.index])
    }

    return
  }

  axis = axis_to_split(entries, boxes)
  half = entries.size / 2
  sorted.select_nth(edit entries, half, (a, b) => a.center[axis] < b.center[axis])
  @add_subtree(edit entries[..half], boxes)
  second_child = @nodes.size
  @add_subtree(edit entries[half..], boxes)
  @nodes[at].nodes_in_first = second_child - (at + 1)
  @nodes[at].box = @nodes[at + 1].box.join(@nodes[second_child].box)

  // Both subtrees are still sound, and this node's box encloses theirs.
  prove every i in at + 1..second_child { @is_sound_at(i) }
  prove @nodes[at + 1].box.encloses(@boxes[from])
    and @nodes[second_child].box.encloses(@boxes[from + half])
}

// Keeps the tree's shape, but with other boxes in the places of those that it was built from.
fn BoxTree.refit(edit self, boxes: [SweptBox], since: Tick) {
  proved require every box in boxes { box.has_no_nan() }
  proved require every at in 0..@nodes.size { @is_sound_at(at) }
  require @indexes.size == @boxes.size
  claim @has_shape_of(old self) and @has_boxes_of(boxes) and @since == since
  claim every at in 0..@nodes.size { @is_sound_at(at) }

  @since = since
  @boxes = @indexes.map(index => boxes[index])

  // A node's children come after it, so they're done first.
  for at in reverse 0..@nodes.size { @nodes[at].box = @box_around(at) }
}

fn BoxTree.box_around(self, at: Size) -> SweptBox {
  proved require every box in @boxes { box.has_no_nan() }
  proved require @is_shaped_at(at) and every i in at + 1..@nodes.size { @is_sound_at(i) }
  claim every i in @nodes[at].from..@nodes[at].to { result.encloses(@boxes[i]) }

  node = @nodes[at]
  if not node.is_leaf() {
    (left, right) = node.children(at)
    return @nodes[left].box.join(@nodes[right].box)
  }

  var box = @boxes[node.from]
  for place in node.from..node.to { box = box.join(@boxes[place]) }

  box
}

// Takes the axis that parts the most boxes, at the end of the step where it does, and of those that
// tie, the one along which the centers are most spread. Spread alone would split a thin stack along
// its sheets, and leave each half overlapping all of the other.
fn axis_to_split(entries: [Entry], boxes: [SweptBox]) -> Int {
  claim 0 <= result < 6

  var bounds = SweptBox { low: [F64.infinity(); 6], high: [-F64.infinity(); 6] }
  for entry in entries {
    bounds = bounds.join(SweptBox { low: entry.center, high: entry.center })
  }

  parted = parted_in_sample(entries, boxes)
  var best = 0
  for k in 1..6 {
    if (parted[k], bounds.width(k)) > (parted[best], bounds.width(best)) { best = k }
  }

  best
}

// How many pairs of a few of the boxes stay apart along each axis, and then how many are apart
// along it at that end of the step. The second is all there is to go by in a stack that's pressed
// flat.
fn parted_in_sample(entries: [Entry], boxes: [SweptBox]) -> [(Int, Int); 6] {
  stride = entries.size.ceil_div(sample_size)
  var throughout = [0; 3], at_an_end = [0; 6]
  for j in 0..entries.size by stride {
    for i in 0..j by stride {
      (a, b) = (boxes[entries[i].index], boxes[entries[j].index])
      for axis in 0..3 { throughout[axis] += Int(a.is_apart_along(b, axis)) }
      for k in 0..6 {
        at_an_end[k] += Int((a.high[k] < b.low[k]) | (b.high[k] < a.low[k]))
      }
    }
  }

  var parted = [(0, 0); 6]
  for k in 0..6 { parted[k] = (throughout[k % 3], at_an_end[k]) }
  parted
}

// It tells times apart to within `grain` ticks.
pub fn Walk.new(boxes: [SweptBox], solid_count: Size, grain: Grain) -> Walk {
  proved require every box in boxes { box.has_no_nan() }
  proved require solid_count <= boxes.size
  claim identical(result.given, [Fitting { boxes, since: 0 }]) and result.solid_count == solid_count
  claim result.returned.is_empty() and result.tree.boxes.size == boxes.size

  tree = BoxTree(boxes, solid_count)
  var agenda = Agenda(grain)
  if 0 < solid_count < boxes.size { agenda.add(:nodes(0, tree.loose_root)) }
  if 0 < solid_count { agenda.add(:nodes(0, 0)) }

  Walk {
    tree,
    agenda,
    solid_count,
    given: proof_only([Fitting { boxes, since: 0 }]),
    returned: proof_only([]),
  }
}

pub fn Walk.is_done(self) -> Bool { @agenda.is_empty() }

// It has returned every overlap that comes before this tick.
pub fn Walk.reached(self) -> Tick {
  claim if @is_done() { result == ticks_per_step }
  claim every a in 0..@tree.boxes.size, b in 0..@tree.boxes.size {
    if a != b and min(a, b) < @solid_count { @is_past(a, b, result) or @is_past(b, a, result) }
  }

  reached = if @is_done() { ticks_per_step } else { @agenda.now }

  // No visit is overdue, so whatever is still ahead hasn't overlapped yet.
  prove every j in 0..@tree.boxes.size, i in 0..min(j, @solid_count) {
    @is_past(@tree.indexes[i], @tree.indexes[j], reached)
  }

  reached
}

// Carries on with new boxes for the same things, which need only cover the time from now.
pub fn Walk.refit(edit self, boxes: [SweptBox]) {
  require boxes.size == @tree.boxes.size
  proved require every box in boxes { box.has_no_nan() }
  claim @tree.boxes.size == boxes.size
  claim identical(@given, old @given + [Fitting { boxes, since: old @agenda.now }])
  claim @returned == old @returned and @solid_count == old @solid_count

  spec before = self
  @tree.refit(boxes, @agenda.now)
  @given = proof_only(@given + [Fitting { boxes, since: @tree.since }])
  prove every j in 0..@tree.boxes.size, i in 0..j {
    if before.tree.is_ahead(i, j, @agenda, before.given) { @tree.is_ahead(i, j, @agenda, @given) }
  } by {
    stays_ahead(before.tree, @tree, i, j, @agenda, before.given, Fitting {
      boxes,
      since: @tree.since,
    })
  }
}

// Either returns two boxes that can't wait any longer, by their positions in the caller's list, or
// makes one comparison and returns none. That's all, so the caller can put a limit on the whole
// walk's time and memory. No two boxes are returned twice, or if both are loose.
pub fn Walk.visit_next(edit self) -> (Size, Size)? {
  require not @is_done()
  claim identical(@given, old @given) and @solid_count == old @solid_count
  claim @tree.boxes.size == old @tree.boxes.size
  claim @returned == if result is some(both) { old @returned + [both] } else { old @returned }
  claim tests_made() == if result is none { 1 } else { 0 }

  both = @agenda.next()
  overlap = @tree.overlap_of(both)
  spec visit = Visit { both, due: @agenda.now }
  if not @agenda.is_due(overlap) {
    @agenda.put_off(both, overlap)
    proof replaces_visit(@tree, old @agenda, @agenda, visit, @given, overlap)
    return none
  }

  match both {
    :boxes(i, j) => {
      indexes = (@tree.indexes[i], @tree.indexes[j])
      @returned = proof_only(@returned + [indexes])
      proof replaces_visit(@tree, old @agenda, @agenda, visit, @given, overlap)
      indexes
    }
    :nodes(a, b) => {
      @tree.open(a, b, edit @agenda)
      proof replaces_visit(@tree, old @agenda, @agenda, visit, @given, overlap)
      none
    }
  }
}

// How many comparisons have come to no boxes so far.
pub spec fn tests_made() -> Int { Agenda.put_off.calls.size + BoxTree.open.calls.size }

// None of the boxes that this leads to overlap before the tick that's returned.
inline fn BoxTree.overlap_of(self, both: Both) -> Tick {
  proved require every at in 0..@nodes.size { @is_sound_at(at) }
  claim every j in 0..@boxes.size {
    every i in 0..j {
      if @leads_to(both, i, j) { @is_apart_until(i, j, result) }
    }
  }

  match both {
    :nodes(a, b) => {
      until = @nodes[a].box.rough_first_overlap(@nodes[b].box, @since)
      prove every j in 0..@boxes.size, i in 0..j {
        if @leads_to(both, i, j) { @is_apart_until(i, j, until) }
      } by {
        stay_apart_inside(self, i, j, @nodes[a].box, @nodes[b].box, until)
      }

      until
    }
    :boxes(i, j) => @boxes[i].rough_first_overlap(@boxes[j], @since)
  }
}

// Compares the boxes under two nodes if both are leaves, and otherwise splits the larger node.
inline fn BoxTree.open(self, a: Size, b: Size, edit agenda: Agenda) {
  proved require every at in 0..@nodes.size { @is_sound_at(at) }
  claim agenda.now == old agenda.now
  claim every visit: Visit {
    if (old agenda).has(visit) { agenda.has(visit) }
  }

  claim every j in 0..@boxes.size {
    every i in 0..j {
      if @is_under(i, a) and @is_under(j, b) { @is_at_hand(i, j, agenda) }
    }
  }

  first = @nodes[a]
  second = @nodes[b]
  if first.is_leaf() and second.is_leaf() {
    @compare_leaves(first, second, edit agenda)
  } else if a == b {
    (left, right) = first.children(a)
    agenda.add(:nodes(right, right))
    agenda.add(:nodes(left, left))
    agenda.add(:nodes(left, right))
  } else if first.size() >= second.size() {
    (left, right) = first.children(a)
    agenda.add(:nodes(right, b))
    agenda.add(:nodes(left, b))
  } else {
    (left, right) = second.children(b)
    agenda.add(:nodes(a, right))
    agenda.add(:nodes(a, left))
  }
}

fn BoxTree.compare_leaves(self, first: Node, second: Node, edit agenda: Agenda) {
  claim agenda.now == old agenda.now
  claim every visit: Visit {
    if (old agenda).has(visit) { agenda.has(visit) }
  }

  claim every i in first.from..min(first.to, @boxes.size) {
    every j in second.from..min(second.to, @boxes.size) {
      if i < j and first.box.encloses(@boxes[i]) and second.box.encloses(@boxes[j]) {
        @is_apart_until(i, j, ticks_per_step)
          or agenda.has(Visit { both: :boxes(i, j), due: agenda.now })
      }
    }
  }

  for i in first.from..first.to {
    if not @boxes[i].may_overlap(second.box) {
      prove every j in second.from..min(second.to, @boxes.size) {
        if first.box.encloses(@boxes[i]) and second.box.encloses(@boxes[j]) {
          @is_apart_until(i, j, ticks_per_step)
        }
      } by {
        unless_overlapping(@boxes[i], second.box, @since)
        stay_apart_inside(self, i, j, @boxes[i], second.box, ticks_per_step)
      }

      continue
    }

    for j in max(second.from, i + 1)..second.to {
      if @boxes[i].rough_first_overlap(@boxes[j], @since) < ticks_per_step {
        agenda.add(:boxes(i, j))
      }
    }
  }
}

// The tree has all of the given boxes, each under the root for its kind.
spec fn BoxTree.is_tree_of(self, given: [SweptBox], solid_count: Int) -> Bool {
  @has_boxes_of(given)
    and @boxes.size == given.size
    and (every index in 0..given.size {
      any i in 0..@indexes.size {
        @indexes[i] == index and (index >= solid_count or i < solid_count)
      }
    })
    and (every i in 0..@boxes.size {
      @is_under(i, if i < solid_count { 0 } else { @loose_root })
    })
    and (every at in 0..@nodes.size { @is_sound_at(at) })
}

spec fn BoxTree.has_boxes_of(self, given: [SweptBox]) -> Bool {
  @indexes.size == @boxes.size
    and every i, index in @indexes { index < given.size and identical(@boxes[i], given[index]) }
}

// The node's box encloses all of those under it.
spec fn BoxTree.is_sound_at(self, at: Int) -> Bool {
  @is_shaped_at(at)
    and every i in @nodes[at].from..@nodes[at].to { @nodes[at].box.encloses(@boxes[i]) }
}

// The node has some boxes, and its children share those between them.
spec fn BoxTree.is_shaped_at(self, at: Int) -> Bool {
  node = @nodes.get(at) else return false
  (left, right) = (at + 1, at + 1 + node.nodes_in_first)
  node.from < node.to <= @boxes.size
    and (node.is_leaf()
      or (left < right < @nodes.size
        and @nodes[left].from == node.from
        and @nodes[left].to == @nodes[right].from
        and @nodes[right].to == node.to))
}

// They differ only in where their boxes are.
spec fn BoxTree.has_shape_of(self, other: BoxTree) -> Bool {
  @indexes == other.indexes
    and @loose_root == other.loose_root
    and @boxes.size == other.boxes.size
    and @nodes.size == other.nodes.size
    and every at, node in @nodes {
      node.from == other.nodes[at].from
        and node.to == other.nodes[at].to
        and node.nodes_in_first == other.nodes[at].nodes_in_first
    }
}

spec fn BoxTree.is_under(self, i: Int, at: Int) -> Bool {
  0 <= at < @nodes.size and @nodes[at].from <= i < @nodes[at].to
}

spec fn BoxTree.is_apart_until(self, i: Int, j: Int, until: Int) -> Bool {
  opaque
  0 <= i < @boxes.size
    and 0 <= j < @boxes.size
    and every tick in @since..until { @boxes[i].is_apart_at(@boxes[j], @since, tick) }
}

spec fn BoxTree.leads_to(self, both: Both, i: Int, j: Int) -> Bool {
  match both {
    :nodes(a, b) => @is_under(i, a) and @is_under(j, b)
    :boxes(first, second) => first == i and second == j
  }
}

// A walk will come to these two boxes before its time moves on, unless they never overlap.
spec fn BoxTree.is_at_hand(self, i: Int, j: Int, agenda: Agenda) -> Bool {
  @is_apart_until(i, j, ticks_per_step) or any both: Both {
    agenda.has(Visit { both, due: agenda.now }) and @leads_to(both, i, j)
  }
}

// A walk will come to these two boxes by the time that they overlap, if they ever do.
spec fn BoxTree.is_ahead(self, i: Int, j: Int, agenda: Agenda, given: [Fitting]) -> Bool {
  if not (0 <= i < @indexes.size and 0 <= j < @indexes.size) { return false }
  (a, b) = (@indexes[i], @indexes[j])
  are_apart_in(given, a, b, ticks_per_step) or any visit: Visit {
    agenda.has(visit) and @leads_to(visit.both, i, j) and are_apart_in(given, a, b, visit.due)
  }
}

// At each tick before `until`, some fitting keeps these two apart.
pub spec fn are_apart_in(given: [Fitting], a: Int, b: Int, until: Int) -> Bool {
  opaque
  every tick in 0..until {
    any fitting in given { fitting.parts(a, b, tick) }
  }
}

pub spec fn Fitting.parts(self, a: Int, b: Int, tick: Int) -> Bool {
  0 <= a < @boxes.size and 0 <= b < @boxes.size and @boxes[a].is_apart_at(@boxes[b], @since, tick)
}

// The walk has returned these two, or else they don't overlap before this tick.
pub spec fn Walk.is_past(self, a: Size, b: Size, until: Int) -> Bool {
  @returned.has((a, b)) or are_apart_in(@given, a, b, until)
}
