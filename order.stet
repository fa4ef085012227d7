// The index: every element ever inserted, in the order of the sequence.
//
// It's a B-tree whose leaves hold pieces. Each branch knows how many visible elements are under
// each of its children, so a position leads to an element, and an element to its position, in
// logarithmic time. Elements are only ever hidden, so nodes split and never merge. A branch also
// knows the least depths under each child, which is how the ends of a Fugue subtree are found.

part proofs/order, proofs/order_edits, proofs/order_routes

import ./core/ids { ElementId, ReplicaId, Side }
import ./core/items { Item, are_deeper, chain, edge, spliced, visible_count }
import ./core/pieces { Depth, Element, Piece, max_piece_size }

// An empty piece at each end means that every element has a spot before it and a spot after it. It
// has the depth of the Fugue tree's root, so every search by depth stops there at the latest.
const boundary = Piece {
  first: ElementId { replica: 0, number: 0 },
  depth: Depth { left: 0, right: 0 },
  size: 0,
  is_visible: false,
}

// Where an element or a boundary is stored. Any change to the Order makes it stale.
internal type Spot { leaf: NodeIndex, piece: Size, offset: Size }

// The boundary before the first element. A leaf that splits keeps its front half, so this is fixed.
internal const start = Spot { leaf: 0, piece: 0, offset: 0 }

type NodeIndex = u32
internal type Fanout = Size where it >= 4

internal const default_fanout = 32

// A leaf has only pieces, and a branch has only children.
type Node {
  parent: Link? = none,
  pieces: List<Piece> = [],
  children: List<Child> = [],

  // These say that the links lead up, and that `start` is reached by first children alone.
  height: ProofOnly<Int> = proof_only(0),
  is_first: ProofOnly<Bool> = proof_only(true),
}

fn Node.width(self) -> Size { @pieces.size + @children.size }

data Link { branch: NodeIndex, slot: Size }
data Child { node: NodeIndex, visible: Size, least: Depth, items: ProofOnly<List<Item>> }

internal type Order {
  nodes: List<Node>,
  root: NodeIndex,

  // For each replica, the leaf that holds each of its elements.
  leaves: Map<ReplicaId, List<NodeIndex>>,

  // The most pieces or children that a node keeps. Tests use a small one to get a tall tree.
  fanout: Fanout,

  // The number of visible elements.
  internal readonly size: Size,

  // The plain list that the tree stands for, with an edge at each end. The methods' claims say what
  // they do in terms of it.
  internal readonly items: ProofOnly<List<Item>>,
}

internal fn Order.new(fanout: Fanout = default_fanout) -> Order {
  claim result.is_valid() and result.items == [edge(), edge()]
  claim every replica: ReplicaId { result.element_count(replica) == 0 }

  Order {
    nodes: [Node { pieces: [boundary, boundary] }],
    root: 0,
    leaves: Map(),
    fanout,
    size: 0,
    items: proof_only([edge(), edge()]),
  }
}

// Counts a replica's elements, including the hidden ones.
internal fn Order.element_count(self, replica: ReplicaId) -> Size {
  @leaves.get(replica)?.size else 0
}

internal spec fn Order.has_counts_of(self, other: Order) -> Bool {
  every replica: ReplicaId { @element_count(replica) == other.element_count(replica) }
}

// Whether one replica has `count` more elements than it had, and the others have as many.
internal spec fn Order.has_grown(self, was: Order, replica: ReplicaId, count: Int) -> Bool {
  every other: ReplicaId {
    @element_count(other) == was.element_count(other) + if other == replica { count } else { 0 }
  }
}

internal fn Order.has(self, id: ElementId) -> Bool { id.number < @element_count(id.replica) }

internal fn Order.element(self, spot: Spot) -> Element {
  proved require @is_valid() and @holds(spot)
  claim result.item() == @items[@index(spot)]
    or (@items[@index(spot)] == edge() and result.item() == Item { ..edge(), number: 0 })

  proof @spot_is_placed(spot)
  @piece(spot).element(spot.offset)
}

fn Order.piece(self, spot: Spot) -> read Piece { @nodes[spot.leaf].pieces[spot.piece] }

// Returns the elements from this spot to the end of its piece, but no more than `limit`.
internal fn Order.stretch(self, spot: Spot, limit: Size) -> Piece {
  proved require @is_valid() and @holds(spot) and @items[@index(spot)] != edge() and limit > 0
  claim 0 < result.size <= limit and @index(spot) + result.size <= @items.size
  claim result.items() == @items[@index(spot)..@index(spot) + result.size]

  proof @spot_is_placed(spot)
  piece = @piece(spot)
  piece.slice(spot.offset, min(piece.size, spot.offset + limit))
}

// Finds the visible element at a position.
internal fn Order.spot_at(self, position: Int) -> Spot {
  require 0 <= position < @size
  proved require @is_valid()
  claim @holds(result)
  claim @items[@index(result)].is_visible and visible_count(@items[..@index(result)]) == position

  proof @root_is_placed()
  var node = @root, rest = position
  while not @nodes[node].children.is_empty() {
    invariant node < @nodes.size and rest >= 0 and @visible_before(node, 0) + rest == position

    children = @nodes[node].children[..]
    var slot = 0
    while rest >= children[slot].visible {
      invariant @visible_before(node, slot) + rest == position

      proof @child_is_placed(node, slot)
      rest -= children[slot].visible
      slot += 1
    }

    proof @child_is_placed(node, slot)
    node = children[slot].node
  }

  for index, piece in @nodes[node].pieces {
    invariant rest >= 0 and @visible_before(node, index) + rest == position

    proof @piece_is_placed(node, index)
    proof if rest < piece.visible_size() {
      @spot_is_placed(Spot { leaf: node, piece: index, offset: rest })
    }

    if rest < piece.visible_size() { return Spot { leaf: node, piece: index, offset: rest } }
    rest -= piece.visible_size()
  }

  panic("a leaf has as many visible elements as its parent counts")
}

internal fn Order.spot_of(self, id: ElementId) -> Spot {
  proved require @is_valid()
  claim @holds(result) and @items[@index(result)].has_id(id)

  leaves = @leaves.get(id.replica) else panic("only elements that were inserted are looked up")
  leaf = leaves[id.number]
  pieces = @nodes[leaf].pieces[..]
  index = pieces.find_where(piece => piece.has(id)) else panic("an element is in its own leaf")
  spot = Spot { leaf, piece: index, offset: id.number - pieces[index].first.number }
  proof @spot_is_placed(spot)
  spot
}

// Counts the visible elements before a spot.
internal fn Order.position_of(self, spot: Spot) -> Size {
  proved require @is_valid() and @holds(spot)
  claim result == visible_count(@items[..@index(spot)])

  proof @spot_is_placed(spot)
  spec wanted = visible_count(@items[..@index(spot)])
  var position = if @piece(spot).is_visible { spot.offset } else { 0 }
  for index, piece in @nodes[spot.leaf].pieces[..spot.piece] {
    invariant position + @visible_before(spot.leaf, 0) + @visible_before(spot.leaf, spot.piece)
      == wanted + @visible_before(spot.leaf, index)

    proof @piece_is_placed(spot.leaf, index)
    position += piece.visible_size()
  }

  var node = spot.leaf
  while @nodes[node].parent is some(link) {
    invariant node < @nodes.size and position + @visible_before(node, 0) == wanted

    proof @parent_is_placed(node)
    for slot, child in @nodes[link.branch].children[..link.slot] {
      invariant position + @visible_before(link.branch, 0) + @visible_before(node, 0)
        == wanted + @visible_before(link.branch, slot)

      proof @child_is_placed(link.branch, slot)
      position += child.visible
    }

    node = link.branch
  }

  proof @root_is_placed()
  position
}

// Lists the slots that lead from the root down to a spot, and then its offset. Routes sort as their
// spots do, even hidden ones that share a position.
internal fn Order.route_to(self, spot: Spot) -> List<Size> {
  proved require @is_valid() and @holds(spot)
  claim @is_route(result, @index(spot))

  var route: List<Size> = [spot.piece, spot.offset], node = spot.leaf
  while @nodes[node].parent is some(link) {
    invariant node < @nodes.size and @leads(node, route, @index(spot))

    route.insert(0, link.slot)
    node = link.branch
  }

  route
}

// Returns the next spot, whether or not it's visible. There's none after the last boundary.
internal fn Order.after(self, spot: Spot) -> Spot {
  proved require @is_valid() and @holds(spot)
  claim @holds(result) and @index(result) == @index(spot) + 1

  next = @next_within(spot, :left, Int.max_value())
  prove @items[@index(spot) + 1].depth(:left) <= Int.max_value()
  next
}

// Returns the previous spot, whether or not it's visible. There's none before `start`.
internal fn Order.before(self, spot: Spot) -> Spot {
  proved require @is_valid() and @holds(spot)
  claim @holds(result) and @index(result) == @index(spot) - 1

  previous = @previous_within(spot, :left, Int.max_value())
  prove @items[@index(spot) - 1].depth(:left) <= Int.max_value()
  previous
}

// Finds the nearest later spot whose depth on one side is at most `limit`.
internal fn Order.next_within(self, spot: Spot, side: Side, limit: Int) -> Spot {
  proved require @is_valid() and @holds(spot)
  claim @holds(result) and @index(result) > @index(spot)
  claim @items[@index(result)].depth(side) <= limit
  claim are_deeper(@items, @index(spot) + 1, @index(result), side, limit)

  // Depth never falls within a piece, so only the front of what's left of each piece matters.
  proof @piece_is_placed(spot.leaf, spot.piece)
  if spot.offset + 1 < @piece(spot).size {
    next = Spot { ..spot, offset: spot.offset + 1 }
    if @element(next).depth.on(side) <= limit { return next }
  }

  // Climb until something to the right is shallow enough, and then descend into it.
  spec origin = @index(spot)
  var node = spot.leaf, first = spot.piece + 1
  loop {
    invariant node < @nodes.size and first <= @nodes[node].width() and origin < @gap(node, first)
    invariant are_deeper(@items, origin + 1, @gap(node, first), side, limit)

    proof @node_is_placed(node)
    pieces = @nodes[node].pieces[..]
    for index in first..pieces.size {
      invariant origin < @gap(node, index)
      invariant are_deeper(@items, origin + 1, @gap(node, index), side, limit)

      proof @piece_is_placed(node, index)
      if pieces[index].depth.on(side) <= limit {
        return Spot { leaf: node, piece: index, offset: 0 }
      }
    }

    children = @nodes[node].children[..]
    spec skipped = if children.is_empty() { pieces.size - first } else { 0 }
    while first < children.size and children[first].least.on(side) > limit {
      invariant are_deeper(@items, origin + 1, @gap(node, first + skipped), side, limit)

      proof @child_is_placed(node, first)
      first += 1
    }

    if first < children.size {
      proof @child_is_placed(node, first)
      (node, first) = (children[first].node, 0)
    } else {
      proof @parent_is_placed(node)
      link = @nodes[node].parent else panic("the last boundary ends every search")
      (node, first) = (link.branch, link.slot + 1)
    }
  }
}

// Finds the nearest earlier spot whose depth on one side is at most `limit`.
internal fn Order.previous_within(self, spot: Spot, side: Side, limit: Int) -> Spot {
  proved require @is_valid() and @holds(spot)
  claim @holds(result) and @index(result) < @index(spot)
  claim @items[@index(result)].depth(side) <= limit
  claim are_deeper(@items, @index(result) + 1, @index(spot), side, limit)

  proof @piece_is_placed(spot.leaf, spot.piece)
  if spot.offset > 0 and @piece(spot).depth.on(side) <= limit {
    return Spot { ..spot, offset: last_within(@piece(spot).slice(0, spot.offset), side, limit) }
  }

  spec origin = @index(spot)
  var node = spot.leaf, end = spot.piece
  loop {
    invariant node < @nodes.size and end <= @nodes[node].width() and @gap(node, end) <= origin
    invariant are_deeper(@items, @gap(node, end), origin, side, limit)

    Node { parent, pieces, children, .. } = @nodes[node]
    if pieces.first_items(end).find_last_where(piece => piece.depth.on(side) <= limit)
        is some(index) {
      proof @piece_is_placed(node, index)
      proof @slots_are_deeper(node, index + 1, end, side, limit)
      return Spot { leaf: node, piece: index, offset: last_within(pieces[index], side, limit) }
    }

    if children.first_items(end).find_last_where(child => child.least.on(side) <= limit)
        is some(slot) {
      proof @child_is_placed(node, slot)
      proof @slots_are_deeper(node, slot + 1, end, side, limit)
      node = children[slot].node
      end = @nodes[node].width()
    } else {
      proof @node_is_placed(node)
      proof @slots_are_deeper(node, 0, end, side, limit)
      proof @parent_is_placed(node)
      link = parent else panic("the first boundary ends every search")
      (node, end) = (link.branch, link.slot)
    }
  }
}

// Returns the last offset that's within a depth limit, in a piece whose front is.
fn last_within(piece: Piece, side: Side, limit: Int) -> Size {
  last = if piece.size == 0 { 0 } else { Int(piece.size) - 1 }
  match side {
    :left => last
    :right => min(last, limit - piece.depth.right)
  }
}

// Returns the rest of the piece at a spot, hidden or not, and the spot after it. There's none at a
// boundary.
internal fn Order.next_piece(self, spot: Spot) -> (Piece, Spot)? {
  proved require @is_valid() and @holds(spot)
  claim (result is none) == (@items[@index(spot)] == edge())
  claim if result is some((piece, next)) {
    piece.size > 0
      and @holds(next)
      and @index(next) == @index(spot) + piece.size
      and piece.items() == @items[@index(spot)..@index(next)]
  }

  proof @spot_is_placed(spot)
  whole = @piece(spot)
  if whole == boundary { return none }
  last = Spot { ..spot, offset: whole.size - 1 }
  (whole.slice(spot.offset, whole.size), @after(last))
}

// Adds a replica's next `count` elements just before a spot. The first is at `depth`, and each of
// the others is a right child of the one before it.
internal fn Order.insert_before(
  edit self,
  spot: Spot,
  replica: ReplicaId,
  depth: Depth,
  count: Size,
) {
  spec at = (old self).index(spot)
  spec number = (old self).element_count(replica)
  spec head = Item { replica, number, left: depth.left, right: depth.right, is_visible: true }

  proved require @is_valid() and @holds(spot) and depth.right >= 1
  proved require every item in @items { item.replica != replica or item.number < number }
  claim @is_valid() and @items == spliced(old @items, at, at, chain(head, count))
  claim @has_grown(old self, replica, count)

  var next = spot, done = 0
  while done < count {
    invariant @items == spliced(old @items, at, at, chain(head, done))
    invariant done == count or (@holds(next) and @index(next) == at + done)
    invariant @has_grown(old self, replica, done)

    size = min(count - done, max_piece_size)
    last = @insert_piece(next, replica, depth.below(:right, done), size)
    done += size
    if done < count { next = @after(@spot_of(last)) }
  }
}

// Does the same for elements that fit in one piece, and returns the id of the last.
fn Order.insert_piece(
  edit self,
  spot: Spot,
  replica: ReplicaId,
  depth: Depth,
  size: Size,
) -> ElementId {
  spec at = (old self).index(spot)
  spec number = (old self).element_count(replica)
  spec head = Item { replica, number, left: depth.left, right: depth.right, is_visible: true }

  proved require @is_valid() and @holds(spot) and depth.right >= 1 and size >= 1
  claim @is_valid() and @items == spliced(old @items, at, at, chain(head, size))
  claim result.replica == replica and result.number == number + size - 1
  claim @has_grown(old self, replica, size)

  spec was = self
  edit leaves = @leaves.get_or_insert(replica, [])
  first = ElementId { replica, number: leaves.size }
  leaves.grow_by(size, spot.leaf)

  piece = Piece { first, depth, size: u8(size), is_visible: true }
  add_piece(edit @nodes[spot.leaf].pieces, spot.piece, spot.offset, piece)
  proof leaf_is_spliced(was, self, spot, 0, piece.items(), depth)
  @tell_ancestors(spot.leaf, size, depth)
  @split_if_full(spot.leaf)
  first.plus(size - 1)
}

// Hides the elements of `stretch(spot, limit)`, and returns what they were before.
internal fn Order.hide(edit self, spot: Spot, limit: Size) -> Piece {
  spec at = (old self).index(spot)

  proved require @is_valid() and @holds(spot) and @items[at] != edge() and limit > 0
  claim 0 < result.size <= limit and at + result.size <= old @items.size
  claim result.items() == (old @items)[at..at + result.size]
  claim @is_valid()
  claim @items
    == spliced(old @items, at, at + result.size, Piece { ..result, is_visible: false }.items())
  claim @has_counts_of(old self)

  stretch = @stretch(spot, limit)
  if stretch.visible_size() == 0 { return stretch }

  spec was = self
  proof @spot_is_placed(spot)
  hide_part(edit @nodes[spot.leaf].pieces, spot.piece, spot.offset, stretch.size)
  proof leaf_is_spliced(
    was,
    self,
    spot,
    stretch.size,
    Piece { ..stretch, is_visible: false }.items(),
    stretch.depth,
  )
  @tell_ancestors(spot.leaf, -Int(stretch.size), stretch.depth)
  @split_if_full(spot.leaf)
  stretch
}

// Puts a new piece at this offset in the piece at `index`.
fn add_piece(edit pieces: List<Piece>, index: Size, offset: Size, piece: Piece) {
  spec at = spread((old pieces)[..index]).size + offset

  proved require index < pieces.size and offset < max(pieces[index].size, 1)
  proved require are_proper(pieces) and piece.size > 0 and is_proper(piece)
  claim are_proper(pieces) and at <= spread(old pieces).size
  claim spread(pieces) == spliced(spread(old pieces), at, at, piece.items())

  place = cut(edit pieces, index, offset)
  spec parted = pieces
  if place == 0 or not pieces[place - 1].absorb(piece) {
    pieces.insert(place, piece)
    proof spread_replaces(parted, place, place, [piece], pieces)
  } else {
    proof spread_replaces(parted, place - 1, place, [pieces[place - 1]], pieces)
  }
}

// Hides `count` elements of the piece at `index`, from an offset on.
fn hide_part(edit pieces: List<Piece>, index: Size, offset: Size, count: Size) {
  spec at = spread((old pieces)[..index]).size + offset
  spec hidden = Piece { ..(old pieces)[index], is_visible: false }.items()[offset..offset + count]

  proved require index < pieces.size and count > 0 and offset + count <= pieces[index].size
  proved require are_proper(pieces)
  claim are_proper(pieces) and at + count <= spread(old pieces).size
  claim spread(pieces) == spliced(spread(old pieces), at, at + count, hidden)

  place = cut(edit pieces, index, offset)
  _ = cut(edit pieces, place, count)
  spec parted = pieces
  pieces[place].is_visible = false
  prove pieces[place].items() == hidden
  proof spread_replaces(parted, place, place + 1, [pieces[place]], pieces)

  // Without this, each press of a delete key would leave a piece behind.
  join(edit pieces, place + 1)
  join(edit pieces, place)
}

// Makes a piece begin at this offset in the piece at `index`, and returns its index.
fn cut(edit pieces: List<Piece>, index: Size, offset: Size) -> Size {
  proved require are_proper(pieces) and index < pieces.size and offset <= pieces[index].size
  claim are_proper(pieces) and spread(pieces) == spread(old pieces)
  claim result <= pieces.size
  claim spread(pieces[..result]).size == spread((old pieces)[..index]).size + offset

  piece = pieces[index]
  if offset == 0 { return index }
  proof spread_splits(pieces, index)
  if offset < piece.size {
    pieces[index] = piece.slice(0, offset)
    pieces.insert(index + 1, piece.slice(offset, piece.size))
    proof spread_replaces(old pieces, index, index + 1, [pieces[index], pieces[index + 1]], pieces)
    proof spread_splits(pieces, index)
  }

  index + 1
}

// Merges the piece at `index` into the one before it, if it can.
fn join(edit pieces: List<Piece>, index: Size) {
  proved require are_proper(pieces)
  proved require if 0 < index < pieces.size { pieces[index - 1].size + pieces[index].size > 0 }
  claim are_proper(pieces) and spread(pieces) == spread(old pieces)

  if 0 < index < pieces.size and pieces[index - 1].absorb(pieces[index]) {
    pieces.remove(index)
    proof spread_replaces(old pieces, index - 1, index + 1, [pieces[index - 1]], pieces)
  }
}

// Records that a leaf's visible elements have changed in number, and that it has one at `depth`.
fn Order.tell_ancestors(edit self, leaf: NodeIndex, change: Int, depth: Depth) {
  spec was = (old self).recorded(leaf)
  spec now = (old @nodes)[leaf].items()
  spec at = offset(old @nodes, leaf)

  proved require leaf < @nodes.size and @is_sound_except(leaf)
  proved require is_change(was, now, change, depth)
  claim @is_valid() and @nodes.size == old @nodes.size and at + was.size <= old @items.size
  claim @items == spliced(old @items, at, at + was.size, now)

  var node = leaf
  while @nodes[node].parent is some(link) {
    spec inner = at - offset(old @nodes, node)

    invariant node < @nodes.size == old @nodes.size and @is_sound_except(node)
    invariant @items == old @items and have_same_links(@nodes, old @nodes)
    invariant every index, above in @nodes {
      above.height <= @nodes[node].height or identical(above, (old @nodes)[index])
    }

    invariant is_change(@recorded(node), @nodes[node].items(), change, depth)
    invariant @nodes[node].items() == spliced(@recorded(node), inner, inner + was.size, now)

    spec before = self
    edit child = @nodes[link.branch].children[link.slot]
    child.visible += change
    child.least = child.least.min(depth)
    child.items = proof_only(before.nodes[node].items())
    proof change_climbs(before, self, node, link, change, depth)
    proof splices_nest(
      before.recorded(link.branch),
      gathered(before.nodes[link.branch].children[..link.slot]).size,
      before.recorded(node),
      inner,
      was,
      now,
    )
    node = link.branch
  }

  @size += change
  @items = proof_only(@nodes[node].items())
}

// Splits a leaf that has outgrown the fanout, and then each branch above it that has.
fn Order.split_if_full(edit self, leaf: NodeIndex) {
  proved require @is_valid()
  claim @is_valid() and @items == old @items and @has_counts_of(old self)

  var node = leaf
  while @nodes[node].width() > @fanout {
    parent = @nodes[node].parent else @add_root()
    @split(node, parent)
    node = parent.branch
  }
}

// Moves the back half of a node to a new sibling.
fn Order.split(edit self, node: NodeIndex, parent: Link) {
  proved require @is_valid() and node < @nodes.size and @nodes[node].parent == parent
  proved require @nodes[node].width() >= 2
  claim @is_valid() and @has_counts_of(old self)

  Link { branch, slot } = parent
  sibling = @split_off_back(node)
  @nodes[branch].children[slot] = @describe(node)
  @nodes[branch].children.insert(slot + 1, @describe(sibling))
  @link_children(branch, slot + 1)
  proof split_is_sound(old self, self, node, parent)
}

// Puts a new root above the old one, and returns the old one's link to it.
fn Order.add_root(edit self) -> Link {
  proved require @is_valid()
  claim @is_valid() and @nodes.size > old @nodes.size and @nodes[old @root].parent == result

  @root =
    @add_node(Node { children: [@describe(@root)], height: proof_only(@nodes[@root].height + 1) })
  @link_children(@root, 0)
  Link { branch: @root, slot: 0 }
}

// Moves the back half of a node to a new node, which has no parent yet.
fn Order.split_off_back(edit self, node: NodeIndex) -> NodeIndex {
  spec was = (old @nodes)[node]
  spec half = was.children.size / 2

  proved require are_linked(@nodes, @root) and node < @nodes.size
  claim result == old @nodes.size and @nodes.size == result + 1
  claim are_halves(@nodes[node], @nodes[result], was) and @nodes[result].parent is none
  claim every index, other in old @nodes {
    (index == node or has_same_contents(@nodes[index], other))
      and has_moved(@nodes[index].parent, other.parent, node, half, result, -half)
  }

  claim @has_counts_of(old self)

  edit front = @nodes[node]
  pieces = front.pieces.split_off(front.pieces.size / 2)
  children = front.children.split_off(front.children.size / 2)
  back = @add_node(Node {
    pieces,
    children,
    height: proof_only(was.height),
    is_first: proof_only(false),
  })

  @link_children(back, 0)
  for piece in @nodes[back].pieces {
    invariant @has_counts_of(old self)

    if edit @leaves.get(piece.first.replica) is some(leaves) {
      leaves[piece.first.number..piece.first.number + piece.size].fill(back)
    }
  }

  back
}

fn Order.add_node(edit self, take node: Node) -> NodeIndex {
  index = NodeIndex.of(@nodes.size) else panic("2^32 nodes would take terabytes of memory")
  @nodes.push(node)
  index
}

// Tells the children from `first_slot` on where they are.
fn Order.link_children(edit self, branch: NodeIndex, first_slot: Size) {
  spec children = (old @nodes)[branch].children

  proved require branch < @nodes.size and first_slot <= children.size
  proved require every later in 0..children.size {
    every slot in 0..later { children[slot].node != children[later].node }
  }

  claim are_relinked(@nodes, old @nodes, branch, first_slot, children.size)

  for slot in first_slot..@nodes[branch].children.size {
    child = @nodes[branch].children[slot].node
    @nodes[child].parent = Link { branch, slot }
  }
}

// Works out a parent's entry for a node.
fn Order.describe(self, node: NodeIndex) -> Child {
  proved require node < @nodes.size and every child in @nodes[node].children { child.is_accurate() }
  proved require are_proper(@nodes[node].pieces)
  claim result.node == node and result.items == @nodes[node].items() and result.is_accurate()

  Node { pieces, children, .. } = @nodes[node]
  var visible = 0, least = pieces.first()?.depth else children[0].least
  for index, piece in pieces {
    invariant visible == visible_count(spread(pieces[..index]))
    invariant are_below(spread(pieces[..index]), least)

    (visible, least) = (visible + piece.visible_size(), least.min(piece.depth))
  }

  for slot, child in children {
    invariant visible == visible_count(spread(pieces)) + visible_count(gathered(children[..slot]))

    prove child.is_accurate()
    (visible, least) = (visible + child.visible, least.min(child.least))
  }

  Child { node, visible, least, items: proof_only(@nodes[node].items()) }
}
