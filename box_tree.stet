// Finds which of many swept boxes may overlap, without comparing each with every other.

import sorted
import ./boxes { SweptBox }

const leaf_size = 4

// A node covers the boxes at `from..to` in the tree's order. Unless it's a leaf, its first child is
// the next node, and its second comes after the `nodes_in_first` nodes of the first one's subtree.
type Node { box: SweptBox, from: Size, to: Size, nodes_in_first: Size }

// `indexes` has the position that each box had in the caller's list.
pub type BoxTree { nodes: List<Node>, boxes: List<SweptBox>, indexes: List<Size> }

type Entry { center: [F64; 6], index: Size }

fn Node.size(self) -> Int { @to - @from }
fn Node.is_leaf(self) -> Bool { @size() <= leaf_size }

pub fn BoxTree.new(boxes: [SweptBox]) -> BoxTree {
  var entries =
    List.filled_by(boxes.size, index => Entry { center: center_of(boxes[index]), index })
  var tree = BoxTree { nodes: [], boxes: [], indexes: [] }
  tree.boxes.reserve(boxes.size)
  if not entries.is_empty() { tree.add_subtree(edit entries, boxes) }
  tree
}

fn center_of(box: SweptBox) -> [F64; 6] {
  var center = box.low
  for k in 0..6 { center[k] = 0.5 * box.low[k] + 0.5 * box.high[k] }
  center
}

// Splitting at the median keeps the tree shallow however the boxes are spread.
fn BoxTree.add_subtree(edit self, edit entries: [Entry], boxes: [SweptBox]) {
  require not entries.is_empty()
  decreases entries.size

  at = @nodes.size
  from = @boxes.size
  @nodes.push(Node {
    box: boxes[entries[0].index],
    from,
    to: from + entries.size,
    nodes_in_first: 0,
  })

  if entries.size <= leaf_size {
    for entry in entries {
      @boxes.push(boxes[entry.index])
      @indexes.push(entry.index)
      @nodes[at].box = @nodes[at].box.join(boxes[entry.index])
    }

    return
  }

  axis = widest_axis(entries)
  half = entries.size / 2
  sorted.select_nth(edit entries, half, (a, b) => a.center[axis] < b.center[axis])
  @add_subtree(edit entries[..half], boxes)
  second_child = @nodes.size
  @add_subtree(edit entries[half..], boxes)
  @nodes[at].nodes_in_first = second_child - (at + 1)
  @nodes[at].box = @nodes[at + 1].box.join(@nodes[second_child].box)
}

fn widest_axis(entries: [Entry]) -> Int {
  claim 0 <= result < 6

  var bounds = SweptBox { low: [F64.infinity(); 6], high: [-F64.infinity(); 6] }
  for entry in entries {
    bounds = bounds.join(SweptBox { low: entry.center, high: entry.center })
  }

  var widest = 0
  for k in 1..6 {
    if bounds.high[k] - bounds.low[k] > bounds.high[widest] - bounds.low[widest] { widest = k }
  }

  widest
}

// Calls `visit` once for each two boxes that may overlap, and stops if it fails.
pub fn BoxTree.each_overlap<E>(self, visit: fn(Size, Size) fails E) fails E {
  for at, node in @nodes {
    if node.is_leaf() {
      for i in node.from..node.to { @overlaps_of(i, i + 1, node.to, visit) }
    } else {
      @overlaps_between(at + 1, at + 1 + node.nodes_in_first, visit)
    }
  }
}

// allow(deep-input): each call halves one of two nodes, so the depth is at most twice the tree's.
fn BoxTree.overlaps_between<E>(self, a: Size, b: Size, visit: fn(Size, Size) fails E) fails E {
  decreases max(2 * @nodes.size - a - b, 0)

  first = @nodes[a]
  second = @nodes[b]
  if not first.box.may_overlap(second.box) { return }
  if first.is_leaf() and second.is_leaf() {
    for i in first.from..first.to {
      if @boxes[i].may_overlap(second.box) { @overlaps_of(i, second.from, second.to, visit) }
    }
  } else if first.size() >= second.size() {
    @overlaps_between(a + 1, b, visit)
    @overlaps_between(a + 1 + first.nodes_in_first, b, visit)
  } else {
    @overlaps_between(a, b + 1, visit)
    @overlaps_between(a, b + 1 + second.nodes_in_first, visit)
  }
}

fn BoxTree.overlaps_of<E>(self, i: Size, from: Size, to: Size, visit: fn(Size, Size) fails E)
    fails E {
  for j in from..to {
    if @boxes[i].may_overlap(@boxes[j]) { visit(@indexes[i], @indexes[j]) }
  }
}
