// A tree of boxes that follows the vertices as they're stopped. Its shape stays as a step builds
// it, and a stop changes only the boxes above the vertex's own patches.

import ./box_tree { BoxTree }
import ./boxes { SweptBox }
import ./hull { Point }
import ./patches { Patch }
import ./paths { Round }
import ./shortlist { Swept }
import ./ticks { Tick }

// What's known of a vertex, of a patch, or of all those under a node. `round` is the latest that
// changed any. Each has its own `since`, because a stop cuts only the boxes above it. One around a
// vertex that has stopped and one that hasn't is far tighter for not covering the time before that.
pub data Extent { box: SweptBox, since: Tick, round: Round = 0, is_moving: Bool }

// Its parts are the nodes of `shape`, and then the patches in that tree's order, which are the
// children of its leaves. `parts_of` has the parts that are the patches around each vertex.
pub type LateTree {
  pub readonly patches: [Patch],
  pub readonly parts: List<Extent>,
  shape: read BoxTree,
  vertices: List<Extent>,
  parts_of: List<List<Size>>,
}

// The parts `first`, `first + stride` and so on.
pub data Children { first: Size, stride: Size, count: Size }

pub fn Children.at(self, k: Int) -> Size { @first + k * @stride }

// The tree as it is before any stop, from a step's boxes and its tree of those.
pub fn LateTree.new(swept: Swept, shape: BoxTree, start: [Point], end: [Point]) -> LateTree {
  patches = swept.patches
  moves = shape.indexes.map(i => patches[i].corners.any(vertex => start[vertex] != end[vertex]))
  var parts = shape.nodes.map(node => {
    Extent { box: node.box, since: shape.since, is_moving: moves[node.from..node.to].has(true) }
  })

  var parts_of = List.filled(start.size, List<Size>())
  for place, index in shape.indexes {
    for vertex in patches[index].corners { parts_of[vertex].push(parts.size) }
    parts.push(Extent { box: shape.boxes[place], since: shape.since, is_moving: moves[place] })
  }

  vertices = List.filled_by(start.size, vertex => {
    Extent { box: swept.vertex_boxes[vertex], since: 0, is_moving: start[vertex] != end[vertex] }
  })

  LateTree { patches, parts, shape, vertices, parts_of }
}

// Part 0 is over all the patches with a face, and this one is over the loose vertices.
pub fn LateTree.loose_root(self) -> Size? {
  if @shape.loose_root < @shape.nodes.size { @shape.loose_root } else { none }
}

// The part that's the patch at this place in the order of `shape`.
pub fn LateTree.part_at(self, place: Size) -> Size { @shape.nodes.size + place }

// Returns the patch's index, unless the part is a node.
pub fn LateTree.patch_at(self, part: Size) -> Size? {
  if part < @shape.nodes.size { none } else { @shape.indexes[part - @shape.nodes.size] }
}

pub fn LateTree.children(self, part: Size) -> Children {
  node = @shape.nodes[part]
  if node.is_leaf() {
    return Children { first: @part_at(node.from), stride: 1, count: node.to - node.from }
  }

  (left, right) = node.children(part)
  Children { first: left, stride: right - left, count: 2 }
}

// Takes in that these vertices, which were moving, have just been stopped by a round. From now on
// the tree only covers the time from `at`.
pub fn LateTree.refit(edit self, stopped: [Int], at: Tick, round: Round) {
  var changed = List<Size>()
  for vertex in stopped {
    box = @vertices[vertex].box_from(at).held_still()
    @vertices[vertex] = Extent { box, since: at, round, is_moving: false }
    changed.extend(@parts_of[vertex])
  }

  changed.sort()
  changed.dedup()
  @refit_parts(changed, at)
}

// Fits every box afresh, to cover only the time from `at`.
pub fn LateTree.refit_all(edit self, at: Tick) {
  @refit_parts(List.filled_by(@patches.size, place => @part_at(place)), at)
}

// `changed` has parts that are patches, in order.
fn LateTree.refit_parts(edit self, changed: [Size], at: Tick) {
  var solid_count = 0
  for part in changed {
    patch = @patches[@patch_at(part) else panic("it's a patch")]
    [a, b, c] = patch.corners
    @parts[part] = @vertices[a].join(@vertices[b], at).join(@vertices[c], at)
    solid_count += Int(patch.has_face)
  }

  @refit_under(0, changed[..solid_count], at)
  @refit_under(@shape.loose_root, changed[solid_count..], at)
}

// `changed` has the parts that are this node's changed patches, in order.
fn LateTree.refit_under(edit self, index: Size, changed: [Size], at: Tick) {
  decreases @shape.nodes.size - index

  if changed.is_empty() { return }
  node = @shape.nodes[index]
  if not node.is_leaf() {
    (left, right) = node.children(index)
    count = changed.partition_point(part => part < @part_at(@shape.nodes[right].from))

    // allow(deep-input): each node has half of its parent's patches
    @refit_under(left, changed[..count], at)
    @refit_under(right, changed[count..], at)
  }

  children = @children(index)
  var extent = @parts[children.first]
  for k in 1..children.count { extent = extent.join(@parts[children.at(k)], at) }
  @parts[index] = extent
}

pub inline fn Extent.box_from(self, tick: Tick) -> SweptBox { @box.cut_outward(@since, tick) }

fn Extent.join(self, other: Extent, at: Tick) -> Extent {
  Extent {
    box: @box_from(at).join(other.box_from(at)),
    since: at,
    round: max(@round, other.round),
    is_moving: @is_moving or other.is_moving,
  }
}
