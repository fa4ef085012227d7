// The Fugue tree, which decides the order of the elements.
//
// Each element is a left or right child of an earlier one, or a right child of the root. The
// sequence lists an element's left children, then the element, and then its right children, each
// with its whole subtree. Children on the same side are sorted by id.
//
// No edges are stored. The index keeps the elements in order with their depths, which is enough:
// - The elements that follow X inside its subtree all have more right edges above them than X does,
//   and the first element past the subtree doesn't.
// - Of the elements that follow X, the first with no more left edges than X is its first right
//   child, if it has one.
// The same goes for the elements before X, with left and right swapped. So placing an element takes
// logarithmic time, however deep or wide the tree is.

import sorted { SortedSet }
import ./ids { Anchor, ElementId, ReplicaId, Side }
import ./order { Order, Spot, start }
import ./pieces { Depth, Piece }

pub type Tree {
  pub readonly order: Order,

  // The children of each anchor that has more than one, which only concurrent edits can cause.
  siblings: Map<Anchor, SortedSet<ElementId>>,
}

pub fn Tree.new(take order: Order = Order.new()) -> Tree { Tree { order, siblings: Map() } }

// Adds a replica's next `count` elements at a position, and returns the anchor of the first. Each
// of the others is a right child of the one before it.
pub fn Tree.insert_at(edit self, position: Int, replica: ReplicaId, count: Size) -> Anchor {
  require 0 <= position <= @order.size

  previous = if position == 0 { start } else { @order.spot_at(position - 1) }
  next = @order.after(previous)

  // Fugue's rule: be the right child of the element before, unless it has one already. In that case
  // the next element, visible or not, is sure to have no left child.
  (anchor, depth): (Anchor, Depth) = if @is_deeper(next, previous, :right) {
    (:left_of(@id(next)), @depth(next).below(:left))
  } else if position == 0 {
    (:root, @depth(start).below(:right))
  } else {
    (:right_of(@id(previous)), @depth(previous).below(:right))
  }

  @order.insert_before(next, replica, depth, count)
  anchor
}

// Adds a replica's next `count` elements where `insert_at` put them on that replica.
pub fn Tree.insert_under(edit self, anchor: Anchor, replica: ReplicaId, count: Size) {
  id = ElementId { replica, number: @order.element_count(replica) }
  (parent, side): (Spot, Side) = match anchor {
    :root => (start, :right)
    :left_of(parent_id) => (@order.spot_of(parent_id), :left)
    :right_of(parent_id) => (@order.spot_of(parent_id), :right)
  }

  next = match side {
    :left => @place_on_left(parent, anchor, id)
    :right => @place_on_right(parent, anchor, id)
  }

  @order.insert_before(next, replica, @depth(parent).below(side), count)
}

// Returns the anchor to the right of a replica's latest element, or the root if it has none.
pub fn Tree.anchor_after_latest(self, replica: ReplicaId) -> Anchor {
  count = @order.element_count(replica)
  if count == 0 { :root } else { :right_of(ElementId { replica, number: count - 1 }) }
}

// Returns the spot that a new left child goes before.
fn Tree.place_on_left(edit self, parent: Spot, anchor: Anchor, id: ElementId) -> Spot {
  if not @is_deeper(@order.before(parent), parent, :left) { return parent }

  last_child = @order.previous_within(parent, :right, @depth(parent).right)
  edit siblings = @add_sibling(anchor, @id(last_child), id)
  next_id = siblings.iter().greater_than(id).first() else return parent
  sibling = @order.spot_of(next_id)
  @order.after(@order.previous_within(sibling, :left, @depth(sibling).left))
}

// Returns the spot that a new right child goes before.
fn Tree.place_on_right(edit self, parent: Spot, anchor: Anchor, id: ElementId) -> Spot {
  next = @order.after(parent)
  if not @is_deeper(next, parent, :right) { return next }

  first_child = @order.next_within(parent, :left, @depth(parent).left)
  edit siblings = @add_sibling(anchor, @id(first_child), id)
  previous_id = siblings.iter().less_than(id).descending().first() else return next
  sibling = @order.spot_of(previous_id)
  @order.next_within(sibling, :right, @depth(sibling).right)
}

// Adds a child to an anchor that has one already, and returns them all.
fn Tree.add_sibling(
  edit self,
  anchor: Anchor,
  existing: ElementId,
  added: ElementId,
) -> edit SortedSet<ElementId> {
  edit siblings = @siblings.get_or_insert_by(anchor, () => SortedSet.of([existing]))
  _ = siblings.add(added)
  siblings
}

// Hides up to `limit` elements with consecutive ids from a position on, and returns them.
pub fn Tree.hide_at(edit self, position: Int, limit: Size) -> Piece {
  @order.hide(@order.spot_at(position), limit)
}

// Hides `count` elements with consecutive ids, wherever they are. Some may be hidden already.
pub fn Tree.hide(edit self, first: ElementId, count: Size) {
  var done = 0
  while done < count {
    done += @order.hide(@order.spot_of(first.plus(done)), count - done).size
  }
}

// For the neighbor on one side of a spot, this says whether the spot has children on that side.
fn Tree.is_deeper(self, neighbor: Spot, spot: Spot, side: Side) -> Bool {
  @depth(neighbor).on(side) > @depth(spot).on(side)
}

fn Tree.id(self, spot: Spot) -> ElementId { @order.element(spot).id }

fn Tree.depth(self, spot: Spot) -> Depth { @order.element(spot).depth }
