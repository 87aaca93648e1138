// A tree of boxes that follows the vertices as they're stopped. Its shape stays as a step builds
// it, and a stop changes only the boxes above the vertex's own patches.

import ./box_tree { BoxTree, Walk }
import ./boxes { SweptBox }
import ./hull { Point }
import ./late_boxes { LateBox }
import ./patches { Patch }
import ./paths { Paths, Round }
import ./shortlist { Swept }
import ./ticks { Tick }

// What's known of a patch, or of all those under a node. `round` is the latest that changed any.
pub data Extent { bounds: LateBox, round: Round, is_moving: Bool }

// Its parts are the nodes of `shape`, and then the patches in that tree's order, which are the
// children of its leaves. `parts_of` has the parts that are the patches around each vertex.
pub type LateTree {
  pub readonly patches: [Patch],
  pub readonly parts: List<Extent>,
  shape: read BoxTree,
  vertices: List<LateBox>,
  parts_of: List<List<Size>>,
}

// The parts `first`, `first + stride` and so on.
pub data Children { first: Size, stride: Size, count: Size }

pub fn Children.at(self, k: Int) -> Size { @first + k * @stride }

// The tree as it is before any stop, from a step's boxes and its walk of those.
pub fn LateTree.new(swept: Swept, walk: Walk, start: [Point], end: [Point]) -> LateTree {
  patches = swept.patches
  shape = walk.tree
  moves = shape.indexes.map(i => patches[i].corners.any(vertex => start[vertex] != end[vertex]))
  var parts =
    shape.nodes.map(node => Extent(node.box, walk.since, moves[node.from..node.to].has(true)))
  var parts_of = List.filled(start.size, List<Size>())
  for place, index in shape.indexes {
    for vertex in patches[index].corners { parts_of[vertex].push(parts.size) }
    parts.push(Extent(shape.boxes[place], walk.since, moves[place]))
  }

  vertices = swept.vertex_boxes.map(box => LateBox { box, since: 0 })
  LateTree { patches, parts, shape, vertices, parts_of }
}

// Part 0 is over all the patches with a face, and this one is over the loose vertices.
pub fn LateTree.loose_root(self) -> Size? {
  if @shape.loose_root < @shape.nodes.size { @shape.loose_root } else { none }
}

// The part that's the patch at this place in the order of `shape`.
pub fn LateTree.part_at(self, place: Size) -> Size { @shape.nodes.size + place }

// Returns the patch's index, unless the part is a node.
pub fn LateTree.patch_at(self, part: Size) -> Size? {
  if part < @shape.nodes.size { none } else { @shape.indexes[part - @shape.nodes.size] }
}

pub fn LateTree.children(self, part: Size) -> Children {
  node = @shape.nodes[part]
  if node.is_leaf() {
    return Children { first: @part_at(node.from), stride: 1, count: node.to - node.from }
  }

  (left, right) = node.children(part)
  Children { first: left, stride: right - left, count: 2 }
}

// Takes in that these vertices, which were moving, have just been stopped. From now on the tree
// only covers the time from `at`.
pub fn LateTree.refit(edit self, stopped: [Int], at: Tick, paths: Paths) {
  var changed = List<Size>()
  for vertex in stopped {
    @vertices[vertex] = @vertices[vertex].stopped_at(at)
    changed.extend(@parts_of[vertex])
  }

  changed.sort()
  changed.dedup()
  @refit_parts(changed, at, paths)
}

// Fits every box afresh, to cover only the time from `at`.
pub fn LateTree.refit_all(edit self, at: Tick, paths: Paths) {
  @refit_parts(List.filled_by(@patches.size, place => @part_at(place)), at, paths)
}

// `changed` has parts that are patches, in order.
fn LateTree.refit_parts(edit self, changed: [Size], at: Tick, paths: Paths) {
  var solid_count = 0
  for part in changed {
    patch = @patches[@patch_at(part) else panic("it's a patch")]
    [a, b, c] = patch.corners
    box = @vertices[a].from(at).join(@vertices[b].from(at)).join(@vertices[c].from(at))
    @parts[part] = Extent {
      bounds: LateBox { box, since: at },
      round: paths.round_of(patch.corners),
      is_moving: patch.corners.any(vertex => paths.is_moving(vertex)),
    }

    solid_count += Int(patch.has_face)
  }

  @refit_under(0, changed[..solid_count], at)
  @refit_under(@shape.loose_root, changed[solid_count..], at)
}

// `changed` has the parts that are this node's changed patches, in order.
fn LateTree.refit_under(edit self, index: Size, changed: [Size], at: Tick) {
  decreases @shape.nodes.size - index

  if changed.is_empty() { return }
  node = @shape.nodes[index]
  if not node.is_leaf() {
    (left, right) = node.children(index)
    count = changed.partition_point(part => part < @part_at(@shape.nodes[right].from))

    // allow(deep-input): each node has half of its parent's patches
    @refit_under(left, changed[..count], at)
    @refit_under(right, changed[count..], at)
  }

  children = @children(index)
  var extent = @parts[children.first]
  for k in 1..children.count { extent = extent.join(@parts[children.at(k)], at) }
  @parts[index] = extent
}

fn Extent.new(box: SweptBox, since: Tick, is_moving: Bool) -> Extent {
  Extent { bounds: LateBox { box, since }, round: 0, is_moving }
}

fn Extent.join(self, other: Extent, at: Tick) -> Extent {
  Extent {
    bounds: LateBox { box: @bounds.from(at).join(other.bounds.from(at)), since: at },
    round: max(@round, other.round),
    is_moving: @is_moving or other.is_moving,
  }
}
