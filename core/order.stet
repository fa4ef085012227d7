// The index: every element ever inserted, in the order of the sequence.
//
// It's a B-tree whose leaves hold pieces. Each branch knows how many visible elements are under
// each of its children, so a position leads to an element, and an element to its position, in
// logarithmic time. Elements are only ever hidden, so nodes split and never merge. A branch also
// knows the least depths under each child, which is how the ends of a Fugue subtree are found.

import ./ids { ElementId, ReplicaId, Side }
import ./pieces { Depth, Element, Piece, max_piece_size }

// An empty piece at each end means that every element has a spot before it and a spot after it. It
// has the depth of the Fugue tree's root, so every search by depth stops there at the latest.
const boundary = Piece {
  first: ElementId { replica: 0, number: 0 },
  depth: Depth { left: 0, right: 0 },
  size: 0,
  is_visible: false,
}

// Where an element or a boundary is stored. Any change to the Order makes it stale.
pub type Spot { leaf: NodeIndex, piece: Size, offset: Size }

// The boundary before the first element. A leaf that splits keeps its front half, so this is fixed.
pub const start = Spot { leaf: 0, piece: 0, offset: 0 }

type NodeIndex = u32

// A leaf has only pieces, and a branch has only children.
type Node { parent: Link? = none, pieces: List<Piece> = [], children: List<Child> = [] }

data Link { branch: NodeIndex, slot: Size }
data Child { node: NodeIndex, visible: Size, least: Depth }

pub type Order {
  nodes: List<Node>,
  root: NodeIndex,

  // For each replica, the leaf that holds each of its elements.
  leaves: Map<ReplicaId, List<NodeIndex>>,

  // The most pieces or children that a node keeps. Tests use a small one to get a tall tree.
  fanout: Size,

  // The number of visible elements.
  pub readonly size: Size,
}

pub fn Order.new(fanout: Size = 32) -> Order {
  require fanout >= 4

  Order { nodes: [Node { pieces: [boundary, boundary] }], root: 0, leaves: Map(), fanout, size: 0 }
}

// Counts a replica's elements, including the hidden ones.
pub fn Order.element_count(self, replica: ReplicaId) -> Size { @leaves.get(replica)?.size else 0 }

pub fn Order.has(self, id: ElementId) -> Bool { id.number < @element_count(id.replica) }

pub fn Order.element(self, spot: Spot) -> Element { @piece(spot).element(spot.offset) }

fn Order.piece(self, spot: Spot) -> read Piece { @nodes[spot.leaf].pieces[spot.piece] }

// Returns the elements from this spot to the end of its piece, but no more than `limit`.
pub fn Order.stretch(self, spot: Spot, limit: Size) -> Piece {
  piece = @piece(spot)
  piece.slice(spot.offset, min(piece.size, spot.offset + limit))
}

// Finds the visible element at a position.
pub fn Order.spot_at(self, position: Int) -> Spot {
  require 0 <= position < @size

  var node = @root, rest = position
  while not @nodes[node].children.is_empty() {
    children = @nodes[node].children[..]
    var slot = 0
    while rest >= children[slot].visible {
      rest -= children[slot].visible
      slot += 1
    }

    node = children[slot].node
  }

  for index, piece in @nodes[node].pieces {
    if rest < piece.visible_size() { return Spot { leaf: node, piece: index, offset: rest } }
    rest -= piece.visible_size()
  }

  panic("a leaf has as many visible elements as its parent counts")
}

pub fn Order.spot_of(self, id: ElementId) -> Spot {
  leaves = @leaves.get(id.replica) else panic("only elements that were inserted are looked up")
  leaf = leaves[id.number]
  pieces = @nodes[leaf].pieces[..]
  index = pieces.find_where(piece => piece.has(id)) else panic("an element is in its own leaf")
  Spot { leaf, piece: index, offset: id.number - pieces[index].first.number }
}

// Counts the visible elements before a spot.
pub fn Order.position_of(self, spot: Spot) -> Size {
  var position = if @piece(spot).is_visible { spot.offset } else { 0 }
  for piece in @nodes[spot.leaf].pieces[..spot.piece] { position += piece.visible_size() }

  var node = spot.leaf
  while @nodes[node].parent is some(link) {
    for child in @nodes[link.branch].children[..link.slot] { position += child.visible }
    node = link.branch
  }

  position
}

// Returns the next spot, whether or not it's visible. There's none after the last boundary.
pub fn Order.after(self, spot: Spot) -> Spot { @next_within(spot, :left, Int.max_value()) }

// Returns the previous spot, whether or not it's visible. There's none before `start`.
pub fn Order.before(self, spot: Spot) -> Spot { @previous_within(spot, :left, Int.max_value()) }

// Finds the nearest later spot whose depth on one side is at most `limit`.
pub fn Order.next_within(self, spot: Spot, side: Side, limit: Int) -> Spot {
  // Depth never falls within a piece, so only the front of what's left of each piece matters.
  if spot.offset + 1 < @piece(spot).size {
    next = Spot { ..spot, offset: spot.offset + 1 }
    if @element(next).depth.on(side) <= limit { return next }
  }

  // Climb until something to the right is shallow enough, and then descend into it.
  var node = spot.leaf, first = spot.piece + 1
  loop {
    pieces = @nodes[node].pieces[..]
    for index in first..pieces.size {
      if pieces[index].depth.on(side) <= limit {
        return Spot { leaf: node, piece: index, offset: 0 }
      }
    }

    children = @nodes[node].children[..]
    while first < children.size and children[first].least.on(side) > limit { first += 1 }
    if first < children.size {
      (node, first) = (children[first].node, 0)
    } else {
      link = @nodes[node].parent else panic("the last boundary ends every search")
      (node, first) = (link.branch, link.slot + 1)
    }
  }
}

// Finds the nearest earlier spot whose depth on one side is at most `limit`.
pub fn Order.previous_within(self, spot: Spot, side: Side, limit: Int) -> Spot {
  if spot.offset > 0 and @piece(spot).depth.on(side) <= limit {
    return Spot { ..spot, offset: last_within(@piece(spot).slice(0, spot.offset), side, limit) }
  }

  var node = spot.leaf, end = spot.piece
  loop {
    Node { parent, pieces, children } = @nodes[node]
    if pieces.first_items(end).find_last_where(piece => piece.depth.on(side) <= limit)
        is some(index) {
      return Spot { leaf: node, piece: index, offset: last_within(pieces[index], side, limit) }
    }

    if children.first_items(end).last_where(child => child.least.on(side) <= limit) is some(child) {
      (node, end) = (child.node, @fanout)
    } else {
      link = parent else panic("the first boundary ends every search")
      (node, end) = (link.branch, link.slot)
    }
  }
}

// Returns the last offset that's within a depth limit, in a piece whose front is.
fn last_within(piece: Piece, side: Side, limit: Int) -> Size {
  last = if piece.size == 0 { 0 } else { Int(piece.size) - 1 }
  match side {
    :left => last
    :right => min(last, limit - piece.depth.right)
  }
}

// Calls `visit` with each piece in order, including the hidden ones.
pub fn Order.each_piece(self, visit: fn(Piece)) {
  var spot = @after(start)
  while @piece(spot) != boundary {
    visit(@piece(spot))
    spot = @after(Spot { ..spot, offset: @piece(spot).size - 1 })
  }
}

// Adds a replica's next `count` elements just before a spot. The first is at `depth`, and each of
// the others is a right child of the one before it.
pub fn Order.insert_before(edit self, spot: Spot, replica: ReplicaId, depth: Depth, count: Size) {
  var next = spot, done = 0
  while done < count {
    size = min(count - done, max_piece_size)
    edit leaves = @leaves.get_or_insert(replica, [])
    first = ElementId { replica, number: leaves.size }
    leaves.grow_by(size, next.leaf)

    edit pieces = @nodes[next.leaf].pieces
    piece = Piece { first, depth: depth.below(:right, done), size: u8(size), is_visible: true }
    index = cut(edit pieces, next.piece, next.offset)
    if index == 0 or not pieces[index - 1].absorb(piece) { pieces.insert(index, piece) }

    @tell_ancestors(next.leaf, size, piece.depth)
    @split_if_full(next.leaf)
    done += size
    if done < count { next = @after(@spot_of(first.plus(size - 1))) }
  }
}

// Hides the elements of `stretch(spot, limit)`, and returns what they were before.
pub fn Order.hide(edit self, spot: Spot, limit: Size) -> Piece {
  stretch = @stretch(spot, limit)
  if stretch.visible_size() == 0 { return stretch }

  edit pieces = @nodes[spot.leaf].pieces
  index = cut(edit pieces, spot.piece, spot.offset)
  _ = cut(edit pieces, index, stretch.size)
  pieces[index].is_visible = false

  // Without this, each press of a delete key would leave a piece behind.
  join(edit pieces, index + 1)
  join(edit pieces, index)

  @tell_ancestors(spot.leaf, -Int(stretch.size), stretch.depth)
  @split_if_full(spot.leaf)
  stretch
}

// Makes a piece begin at this offset in the piece at `index`, and returns its index.
fn cut(edit pieces: List<Piece>, index: Size, offset: Size) -> Size {
  piece = pieces[index]
  if offset == 0 { return index }
  if offset < piece.size {
    pieces[index] = piece.slice(0, offset)
    pieces.insert(index + 1, piece.slice(offset, piece.size))
  }

  index + 1
}

// Merges the piece at `index` into the one before it, if it can.
fn join(edit pieces: List<Piece>, index: Size) {
  if 0 < index < pieces.size and pieces[index - 1].absorb(pieces[index]) { pieces.remove(index) }
}

// Records that a leaf's visible elements have changed in number, and that it has one at `depth`.
fn Order.tell_ancestors(edit self, leaf: NodeIndex, change: Int, depth: Depth) {
  var node = leaf
  while @nodes[node].parent is some(link) {
    edit child = @nodes[link.branch].children[link.slot]
    child.visible += change
    child.least = child.least.min(depth)
    node = link.branch
  }

  @size += change
}

// Splits a leaf that has outgrown the fanout, and then each branch above it that has.
fn Order.split_if_full(edit self, leaf: NodeIndex) {
  var node = leaf
  while @nodes[node].pieces.size + @nodes[node].children.size > @fanout {
    parent = @nodes[node].parent else @add_root()
    Link { branch, slot } = parent
    sibling = @split_off_back(node)
    @nodes[branch].children[slot] = @describe(node)
    @nodes[branch].children.insert(slot + 1, @describe(sibling))
    @link_children(branch, slot + 1)
    node = branch
  }
}

// Puts a new root above the old one, and returns the old one's link to it.
fn Order.add_root(edit self) -> Link {
  @root = @add_node(Node { children: [@describe(@root)] })
  @link_children(@root, 0)
  Link { branch: @root, slot: 0 }
}

// Moves the back half of a node to a new node, which has no parent yet.
fn Order.split_off_back(edit self, node: NodeIndex) -> NodeIndex {
  edit front = @nodes[node]
  pieces = front.pieces.split_off(front.pieces.size / 2)
  children = front.children.split_off(front.children.size / 2)
  back = @add_node(Node { pieces, children })

  @link_children(back, 0)
  for piece in @nodes[back].pieces {
    if edit @leaves.get(piece.first.replica) is some(leaves) {
      leaves[piece.first.number..piece.first.number + piece.size].fill(back)
    }
  }

  back
}

fn Order.add_node(edit self, take node: Node) -> NodeIndex {
  index = NodeIndex.of(@nodes.size) else panic("2^32 nodes would take terabytes of memory")
  @nodes.push(node)
  index
}

// Tells the children from `first_slot` on where they are.
fn Order.link_children(edit self, branch: NodeIndex, first_slot: Size) {
  for slot in first_slot..@nodes[branch].children.size {
    child = @nodes[branch].children[slot].node
    @nodes[child].parent = Link { branch, slot }
  }
}

// Works out a parent's entry for a node.
fn Order.describe(self, node: NodeIndex) -> Child {
  Node { pieces, children, .. } = @nodes[node]
  var visible = 0, least = pieces.first()?.depth else children[0].least
  for piece in pieces {
    (visible, least) = (visible + piece.visible_size(), least.min(piece.depth))
  }

  for child in children {
    (visible, least) = (visible + child.visible, least.min(child.least))
  }

  Child { node, visible, least }
}
