// A binary tree over the bounds of some items, which keep the order that they're given in.
//
// Node 1 is the root, and node n's children are 2n and 2n + 1. The leaves are the second half of
// the nodes. They're padded to a power of two with empty rectangles, which no question ever enters.

import ./plane { Rect }

pub const root = 1

pub type BoundsTree<Item: Plain> { pub readonly items: List<Item>, pub readonly nodes: List<Rect> }

// The `count` items that are under one node.
pub data Group { count: Size, bounds: Rect }

pub fn BoundsTree.new(take items: List<Item>, bounds_of: fn(Item) -> Rect) -> BoundsTree<Item> {
  var leaves = 1
  while leaves < items.size { leaves *= 2 }

  var nodes = List.filled(2 * leaves, Rect.empty())
  for index, item in items { nodes[leaves + index] = bounds_of(item) }
  for node in reverse root..leaves { nodes[node] = nodes[2 * node].union(nodes[2 * node + 1]) }
  BoundsTree { items, nodes }
}

fn BoundsTree.first_leaf(self) -> Size { @nodes.size / 2 }

pub fn BoundsTree.bounds(self) -> Rect { @nodes[root] }

// Returns none unless the node is a leaf.
pub fn BoundsTree.item_at(self, node: Size) -> Item? { @items.get(node - @first_leaf()) }

// Whether each item that touches the area passes a test. It stops at the first that doesn't.
pub fn BoundsTree.all_near(self, area: Rect, passes: fn(Item) -> Bool) -> Bool {
  var node = root
  loop {
    if @nodes[node].touches(area) {
      if node < @first_leaf() {
        node *= 2
        continue
      }

      if not passes(@items[node - @first_leaf()]) { return false }
    }

    // Climb out of the subtrees that are finished, and go on to the next one.
    while node % 2 == 1 { node /= 2 }
    if node == 0 { return true }
    node += 1
  }
}

// The largest group that starts at item `first`, stops at or before `end` and is clear of the area.
// If even that first item touches the area, it's a group by itself.
pub inline fn BoundsTree.group_clear_of(self, area: Rect, first: Size, end: Size) -> Group {
  require first < end

  // The node that's `height` levels above a leaf has 2^height items. The leaf is the first of them
  // if each step up is from a left child, whose number is even, and so that's true for as many
  // levels as the leaf's number has trailing zeros.
  leaf = @first_leaf() + first
  highest_start = leaf.trailing_zeros()

  // The largest power of two that's no more than a number is that number's highest bit.
  highest_fit = (end - first).bit_width() - 1

  var height = min(highest_start, highest_fit)
  while height > 0 and @nodes[leaf >> height].touches(area) { height -= 1 }
  Group { count: 1 << height, bounds: @nodes[leaf >> height] }
}
