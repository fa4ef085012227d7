// Why the B-tree stands for its plain list of items.

part of order

spec fn spread(pieces: [Piece]) -> List<Item> { pieces.flat_map(piece => piece.items()) }

spec fn gathered(children: [Child]) -> List<Item> { children.flat_map(child => child.items) }

spec fn Node.items(self) -> List<Item> { spread(@pieces) + gathered(@children) }

// Lists what's under a node's first `slot` pieces or children.
spec fn Node.front(self, slot: Int) -> List<Item> {
  spread(@pieces[..slot.clamp(0, @pieces.size)])
    + gathered(@children[..slot.clamp(0, @children.size)])
}

spec fn is_proper(piece: Piece) -> Bool {
  if piece.size == 0 { piece == boundary } else { piece.depth.right >= 1 }
}

spec fn are_proper(pieces: [Piece]) -> Bool {
  every piece in pieces { is_proper(piece) }
}

spec fn are_below(items: [Item], least: Depth) -> Bool {
  every item in items { least.left <= item.left and least.right <= item.right }
}

// Whether a child's count and least depths are true of its items.
spec fn Child.is_accurate(self) -> Bool {
  opaque
  @visible == visible_count(@items) and are_below(@items, @least)
}

// Whether the links go both ways, and lead up to the root.
spec fn are_linked(nodes: [Node], root: Int) -> Bool {
  0 <= root < nodes.size
    and (every index, node in nodes {
      (node.pieces.is_empty() or node.children.is_empty())
        and 0 <= node.height < nodes.size
        and match node.parent {
          none => index == root
          some(link) => index != root
            and link.branch < nodes.size
            and node.height < nodes[link.branch].height
            and link.slot < nodes[link.branch].children.size
            and nodes[link.branch].children[link.slot].node == index
        }
    })
    and every index, node in nodes {
      every slot, child in node.children {
        child.node < nodes.size
          and nodes[child.node].parent is some(link)
          and link.branch == index
          and link.slot == slot
      }
    }
}

// Whether node 0 is a leaf, and is reached from the root by first children alone.
spec fn has_first_leaf(nodes: [Node]) -> Bool {
  nodes.size > 0 and nodes[0].is_first and not nodes[0].pieces.is_empty() and every node in nodes {
    if node.is_first and node.parent is some(link) {
      link.slot == 0 and link.branch < nodes.size and nodes[link.branch].is_first
    }
  }
}

// Returns the items that a node's parent, or else the Order, takes it to have.
spec fn Order.recorded(self, node: Int) -> List<Item> {
  if @nodes.get(node)?.parent is some(link)
      and @nodes.get(link.branch) is some(branch)
      and branch.children.get(link.slot) is some(child) {
    child.items
  } else {
    @items
  }
}

// Whether the tree is sound, except that the record of one node may be out of date.
spec fn Order.is_sound_except(self, stale: Int) -> Bool {
  are_linked(@nodes, @root)
    and has_first_leaf(@nodes)
    and @size == visible_count(@items)
    and (stale == @root or @items == @nodes[@root].items())
    and (every node in @nodes { are_proper(node.pieces) })
    and every node in @nodes {
      every child in node.children {
        child.is_accurate() and (child.node == stale or child.items == @nodes[child.node].items())
      }
    }
}

internal spec fn Order.is_valid(self) -> Bool {
  opaque
  @is_sound_except(-1)
}

// Counts the items that come before a node's.
spec fn offset(nodes: [Node], node: Int) -> Int {
  opaque

  decreases max(0, nodes.size - (nodes.get(node)?.height else 0))
  claim result >= 0

  if nodes.get(node) is some(below)
      and below.parent is some(link)
      and nodes.get(link.branch) is some(branch)
      and below.height < branch.height < nodes.size {
    offset(nodes, link.branch)
      + gathered(branch.children[..min(link.slot, branch.children.size)]).size
  } else {
    0
  }
}

// Counts the items that come before one of a node's pieces or children.
spec fn Order.gap(self, node: Int, slot: Int) -> Int {
  opaque

  claim result >= 0

  offset(@nodes, node) + (@nodes.get(node)?.front(slot).size else 0)
}

spec fn Order.visible_before(self, node: Int, slot: Int) -> Int {
  visible_count(@items[..min(@gap(node, slot), @items.size)])
}

// Says where a spot is in `items`.
internal spec fn Order.index(self, spot: Spot) -> Int { @gap(spot.leaf, spot.piece) + spot.offset }

// Whether a spot is that of an element or an edge, as the Order is now.
internal spec fn Order.holds(self, spot: Spot) -> Bool {
  @has_slot(spot) and @index(spot) < @items.size
}

spec fn Order.has_slot(self, spot: Spot) -> Bool {
  spot.leaf < @nodes.size
    and spot.piece < @nodes[spot.leaf].pieces.size
    and spot.offset < max(@nodes[spot.leaf].pieces[spot.piece].size, 1)
}

// Whether `part` is in `whole`, from `at` on.
spec fn lies_at(part: [Item], whole: [Item], at: Int) -> Bool {
  0 <= at and at + part.size <= whole.size and whole[at..at + part.size] == part
}

proof fn spread_splits(pieces: [Piece], at: Int) {
  require 0 <= at < pieces.size
  claim spread(pieces[..at + 1]) == spread(pieces[..at]) + pieces[at].items()
  claim spread(pieces) == spread(pieces[..at]) + pieces[at].items() + spread(pieces[at + 1..])
}

proof fn gathered_splits(children: [Child], at: Int) {
  require 0 <= at < children.size
  claim gathered(children[..at + 1]) == gathered(children[..at]) + children[at].items
  claim gathered(children)
    == gathered(children[..at]) + children[at].items + gathered(children[at + 1..])
}

proof fn Order.record_is_placed(self, node: Int, stale: Int) {
  require @is_sound_except(stale) and 0 <= node < @nodes.size
  require stale < 0 or (stale < @nodes.size and @nodes[stale].height <= @nodes[node].height)
  decreases @nodes.size - @nodes[node].height
  claim lies_at(@recorded(node), @items, offset(@nodes, node))

  if @nodes[node].parent is some(link) {
    @record_is_placed(link.branch, stale)
    gathered_splits(@nodes[link.branch].children, link.slot)
    prove @recorded(link.branch) == @nodes[link.branch].items()
  }
}

proof fn Order.node_is_placed(self, node: Int) {
  require @is_valid() and 0 <= node < @nodes.size
  claim lies_at(@nodes[node].items(), @items, offset(@nodes, node))
  claim @gap(node, 0) == offset(@nodes, node)
  claim @nodes[node].pieces.is_empty() or @nodes[node].children.is_empty()

  @record_is_placed(node, -1)
}

proof fn Order.root_is_placed(self) {
  require @is_valid()
  claim @root < @nodes.size and @gap(@root, 0) == 0
  claim every index, node in @nodes { (node.parent is none) == (index == @root) }
}

proof fn Order.child_is_placed(self, node: Int, slot: Int) {
  require @is_valid() and 0 <= node < @nodes.size and 0 <= slot < @nodes[node].children.size

  spec child = @nodes[node].children[slot]
  claim child.node < @nodes.size and @nodes[node].pieces.is_empty()
  claim @gap(child.node, 0) == @gap(node, slot)
  claim @gap(child.node, @nodes[child.node].width()) == @gap(node, slot + 1)
  claim @gap(node, slot) <= @gap(node, slot + 1) <= @items.size
  claim @visible_before(node, slot + 1) == @visible_before(node, slot) + child.visible
  claim every at in @gap(node, slot)..@gap(node, slot + 1) {
    child.least.left <= @items[at].left and child.least.right <= @items[at].right
  }

  @node_is_placed(child.node)
  prove @gap(node, slot + 1) == @gap(node, slot) + child.items.size
  prove child.is_accurate()
}

proof fn Order.parent_is_placed(self, node: Int) {
  require @is_valid() and 0 <= node < @nodes.size
  claim if @nodes[node].parent is some(link) {
    link.branch < @nodes.size
      and link.slot < @nodes[link.branch].children.size
      and @nodes[link.branch].pieces.is_empty()
      and @gap(node, 0) == @gap(link.branch, link.slot)
      and @gap(node, @nodes[node].width()) == @gap(link.branch, link.slot + 1)
  }

  if @nodes[node].parent is some(link) { @child_is_placed(link.branch, link.slot) }
}

proof fn Order.piece_is_placed(self, leaf: Int, index: Int) {
  require @is_valid() and 0 <= leaf < @nodes.size and 0 <= index < @nodes[leaf].pieces.size

  spec piece = @nodes[leaf].pieces[index]
  claim is_proper(piece) and @nodes[leaf].children.is_empty()
  claim @gap(leaf, index + 1) == @gap(leaf, index) + max(piece.size, 1) <= @items.size
  claim lies_at(piece.items(), @items, @gap(leaf, index))
  claim every at in @gap(leaf, index)..@gap(leaf, index + 1) {
    @items[at] == piece.items()[at - @gap(leaf, index)]
  }

  claim @visible_before(leaf, index + 1)
    == @visible_before(leaf, index) + visible_count(piece.items())

  @node_is_placed(leaf)
  spread_splits(@nodes[leaf].pieces, index)
  counts_part(piece.items(), @items, @gap(leaf, index))
}

proof fn Order.spot_is_placed(self, spot: Spot) {
  require @is_valid() and @has_slot(spot)

  spec piece = @nodes[spot.leaf].pieces[spot.piece]
  claim @holds(spot) and is_proper(piece)
  claim lies_at(piece.items(), @items, @gap(spot.leaf, spot.piece))
  claim @items[@index(spot)] == piece.items()[spot.offset]
  claim visible_count(@items[..@index(spot)])
    == @visible_before(spot.leaf, spot.piece) + if piece.is_visible { spot.offset } else { 0 }

  @piece_is_placed(spot.leaf, spot.piece)
}

proof fn counts_part(part: [Item], whole: [Item], at: Int) {
  require lies_at(part, whole, at)
  claim visible_count(whole[..at + part.size]) == visible_count(whole[..at]) + visible_count(part)
}

// A search may skip the pieces and children whose least depth is too great.
proof fn Order.slots_are_deeper(self, node: Int, first: Int, end: Int, side: Side, limit: Int) {
  require @is_valid() and 0 <= node < @nodes.size and 0 <= first <= end <= @nodes[node].width()
  require every slot in first..min(end, @nodes[node].pieces.size) {
    @nodes[node].pieces[slot].depth.on(side) > limit
  }

  require every slot in first..min(end, @nodes[node].children.size) {
    @nodes[node].children[slot].least.on(side) > limit
  }

  decreases end - first
  claim @gap(node, first) <= @gap(node, end)
  claim first == end or are_deeper(@items, @gap(node, first), @gap(node, end), side, limit)

  if first < end {
    @slots_are_deeper(node, first + 1, end, side, limit)
    if @nodes[node].pieces.is_empty() {
      @child_is_placed(node, first)
    } else {
      @piece_is_placed(node, first)
    }
  }
}

internal proof fn Order.size_is_count(self) {
  require @is_valid()
  claim @size == visible_count(@items)
}

internal proof fn Order.start_is_first(self) {
  require @is_valid()
  claim @holds(start) and @index(start) == 0

  @first_has_no_offset(0)
  @node_is_placed(0)
}

proof fn Order.first_has_no_offset(self, node: Int) {
  require @is_valid() and 0 <= node < @nodes.size and @nodes[node].is_first
  decreases @nodes.size - @nodes[node].height
  claim offset(@nodes, node) == 0

  if @nodes[node].parent is some(link) { @first_has_no_offset(link.branch) }
}
