// Finds which of many swept boxes may overlap, without comparing each with every other.

import sorted
import ./boxes { SweptBox }

const leaf_size = 4

// A node covers the boxes at `from..to` in the tree's order. Unless it's a leaf, its first child is
// the next node, and its second comes after the `nodes_in_first` nodes of the first one's subtree.
type Node { box: SweptBox, from: Size, to: Size, nodes_in_first: Size }

// `indexes` has the position that each box had in the caller's list.
pub type BoxTree { nodes: List<Node>, boxes: List<SweptBox>, indexes: List<Size> }

// A search of the tree for overlaps. `pending` has pairs of nodes that are still to be compared,
// where a node may be paired with itself. `found` has overlaps that are still to be returned.
pub type Walk { tree: BoxTree, pending: List<(Size, Size)>, found: List<(Size, Size)> }

type Entry { center: [F64; 6], index: Size }

fn Node.size(self) -> Int { @to - @from }
fn Node.is_leaf(self) -> Bool { @size() <= leaf_size }
fn Node.children(self, at: Size) -> (Size, Size) { (at + 1, at + 1 + @nodes_in_first) }

pub fn BoxTree.new(boxes: [SweptBox]) -> BoxTree {
  var entries =
    List.filled_by(boxes.size, index => Entry { center: center_of(boxes[index]), index })
  var tree = BoxTree { nodes: [], boxes: [], indexes: [] }
  tree.boxes.reserve(boxes.size)
  if not entries.is_empty() { tree.add_subtree(edit entries, boxes) }
  tree
}

fn center_of(box: SweptBox) -> [F64; 6] {
  var center = box.low
  for k in 0..6 { center[k] = 0.5 * box.low[k] + 0.5 * box.high[k] }
  center
}

// Splitting at the median keeps the tree shallow however the boxes are spread.
fn BoxTree.add_subtree(edit self, edit entries: [Entry], boxes: [SweptBox]) {
  require not entries.is_empty()
  decreases entries.size

  at = @nodes.size
  from = @boxes.size
  @nodes.push(Node {
    box: boxes[entries[0].index],
    from,
    to: from + entries.size,
    nodes_in_first: 0,
  })

  if entries.size <= leaf_size {
    for entry in entries {
      @boxes.push(boxes[entry.index])
      @indexes.push(entry.index)
      @nodes[at].box = @nodes[at].box.join(boxes[entry.index])
    }

    return
  }

  axis = widest_axis(entries)
  half = entries.size / 2
  sorted.select_nth(edit entries, half, (a, b) => a.center[axis] < b.center[axis])
  @add_subtree(edit entries[..half], boxes)
  second_child = @nodes.size
  @add_subtree(edit entries[half..], boxes)
  @nodes[at].nodes_in_first = second_child - (at + 1)
  @nodes[at].box = @nodes[at + 1].box.join(@nodes[second_child].box)
}

fn widest_axis(entries: [Entry]) -> Int {
  claim 0 <= result < 6

  var bounds = SweptBox { low: [F64.infinity(); 6], high: [-F64.infinity(); 6] }
  for entry in entries {
    bounds = bounds.join(SweptBox { low: entry.center, high: entry.center })
  }

  var widest = 0
  for k in 1..6 {
    if bounds.high[k] - bounds.low[k] > bounds.high[widest] - bounds.low[widest] { widest = k }
  }

  widest
}

pub fn BoxTree.walk(take self) -> Walk {
  Walk { pending: if @nodes.is_empty() { [] } else { [(0, 0)] }, found: [], tree: self }
}

// Returns each two boxes that may overlap once, by their positions in the caller's list.
pub fn Walk.next(edit self) -> (Size, Size)? {
  while @found.is_empty() {
    (a, b) = try @pending.pop()
    @tree.open(a, b, edit @pending, edit @found)
  }

  (i, j) = try @found.pop()
  (@tree.indexes[i], @tree.indexes[j])
}

// Compares the boxes under two nodes if both are leaves, and otherwise splits the larger node.
inline fn BoxTree.open(
  self,
  a: Size,
  b: Size,
  edit pending: List<(Size, Size)>,
  edit found: List<(Size, Size)>,
) {
  first = @nodes[a]
  second = @nodes[b]
  if not first.box.may_overlap(second.box) { return }
  if first.is_leaf() and second.is_leaf() {
    @compare_leaves(first, second, edit found)
  } else if a == b {
    (left, right) = first.children(a)
    pending.extend([(right, right), (left, left), (left, right)])
  } else if first.size() >= second.size() {
    (left, right) = first.children(a)
    pending.push((right, b))
    pending.push((left, b))
  } else {
    (left, right) = second.children(b)
    pending.push((a, right))
    pending.push((a, left))
  }
}

fn BoxTree.compare_leaves(self, first: Node, second: Node, edit found: List<(Size, Size)>) {
  for i in first.from..first.to {
    if not @boxes[i].may_overlap(second.box) { continue }
    for j in max(second.from, i + 1)..second.to {
      if @boxes[i].may_overlap(@boxes[j]) { found.push((i, j)) }
    }
  }
}
