// The Fugue tree, which decides the order of the elements.
//
// Each element is a left or right child of an earlier one, or a right child of the root. The
// sequence lists an element's left children, then the element, and then its right children, each
// with its whole subtree. Children on the same side are sorted by id.
//
// No edges are stored. The index keeps the elements in order with their depths, which is enough:
// - The elements that follow X inside its subtree all have more right edges above them than X does,
//   and the first element past the subtree doesn't.
// - Of the elements that follow X, the first with no more left edges than X is its first right
//   child, if it has one.
// The same goes for the elements before X, with left and right swapped. So placing an element takes
// logarithmic time, however deep or wide the tree is.

part proofs/tree, proofs/tree_edits, proofs/tree_order, proofs/tree_runs

import sorted { SortedMap }
import ./core/ids { Anchor, ElementId, ReplicaId, Side, number_limit }
import ./core/items {
  Item, are_deeper, chain, chain_is_shown, edge, id_of, id_range, is_among, shown_ids,
  shown_ids_add_up, shown_ids_follow, spliced, visible_count,
}
import ./core/paths {
  Edge, between_is_under, depth_of, descendant_is_past, end_of, ends_at, exit_size, fork, is_anchor,
  is_past, is_under, precedes, prefix_forks, subtree_stays_together, typed_after,
}
import ./core/pieces { Depth, Piece }
import ./order { Fanout, Order, Spot, default_fanout, start }

// This isn't a SortedSet, because that has no claims for a proof to use.
type Siblings = SortedMap<ElementId, ()>

internal type Tree {
  internal readonly order: Order,

  // The children of each anchor that has more than one, which only concurrent edits can cause.
  siblings: Map<Anchor, Siblings>,

  // The path from the root to itself, and then to each element in the index's order.
  paths: ProofOnly<List<List<Edge>>>,
}

// Whether the index has the elements in Fugue's order.
internal spec fn Tree.is_valid(self) -> Bool {
  opaque
  @order.is_valid() and is_fugue(@paths, @order) and are_all_listed(@siblings, @paths)
}

// Whether an element is in the tree, as a child of this anchor.
internal spec fn Tree.hangs(self, id: ElementId, anchor: Anchor) -> Bool {
  opaque
  is_child(@paths, id, anchor)
}

// Whether an element is in the tree, and hasn't been hidden.
internal spec fn Tree.shows(self, id: ElementId) -> Bool {
  opaque
  any item in @order.items { item.is_visible and item.has_id(id) }
}

// Lists all the elements in order, including the hidden ones.
internal spec fn Tree.ids(self) -> List<ElementId> {
  opaque

  claim result.size == max(@paths.size - 1, 0)
  claim every at, id in result { id == end_of(@paths[at + 1]) }

  @paths[min(1, @paths.size)..].map(path => end_of(path))
}

internal spec fn Tree.shown(self) -> List<ElementId> { shown_ids(@order.items) }

// Counts the elements that are shown, among the first `count` of `ids`.
internal spec fn Tree.shown_among_first(self, count: Int) -> Int {
  @ids()[..count.clamp(0, @ids().size)].count(id => @shows(id))
}

internal spec fn Tree.is_before(self, a: ElementId, b: ElementId) -> Bool {
  @ids().find(a) is some(first) and @ids().find(b) is some(second) and first < second
}

// Whether an element is `top`, or is in its subtree.
internal spec fn Tree.descends(self, id: ElementId, top: ElementId) -> Bool {
  opaque
  any at in 1..@paths.size { end_of(@paths[at]) == id and passes(@paths[at], top) }
}

// Whether typing at a position carries on the run that began with `top`.
internal spec fn Tree.continues_run(self, top: ElementId, position: Int) -> Bool {
  opaque
  any at in 0..@paths.size {
    is_previous(@order.items, at, position) and leads_into(@paths, at, top)
  }
}

// Whether the new elements at a position are in the run that they begin, and in any run that they
// carry on, and typing just before or just after them will carry those on too.
internal spec fn Tree.has_typed(
  self,
  was: Tree,
  position: Int,
  first: ElementId,
  count: Int,
) -> Bool {
  every top: ElementId {
    if top == first or was.continues_run(top, position) {
      (every offset in 0..count { @descends(id_of(first.replica, first.number + offset), top) })
        and @continues_run(top, position)
        and @continues_run(top, position + count)
    }
  }
}

// Whether the only change is that a replica's next `count` elements have been added, the first at
// `anchor` and each of the others as a right child of the one before it.
internal spec fn Tree.has_added(
  self,
  was: Tree,
  anchor: Anchor,
  replica: ReplicaId,
  count: Int,
) -> Bool {
  first = id_of(replica, was.order.element_count(replica))
  @order.has_grown(was.order, replica, count)
    and (every id: ElementId { @shows(id) == (was.shows(id) or is_among(id, first, count)) })
    and every id: ElementId {
      every place: Anchor {
        @hangs(id, place) == (was.hangs(id, place) or is_in_chain(id, place, first, anchor, count))
      }
    }
}

// Whether an element hangs at `place` in a chain whose first element hangs at `anchor`.
internal spec fn is_in_chain(
  id: ElementId,
  place: Anchor,
  first: ElementId,
  anchor: Anchor,
  count: Int,
) -> Bool {
  is_among(id, first, count)
    and place == if id == first { anchor } else { :right_of(id_of(id.replica, id.number - 1)) }
}

// Whether the only change is that `count` elements with consecutive ids are now hidden.
internal spec fn Tree.has_hidden(self, was: Tree, first: ElementId, count: Int) -> Bool {
  @order.has_counts_of(was.order) and @paths == was.paths and every id: ElementId {
    @shows(id) == (was.shows(id) and not is_among(id, first, count))
  }
}

// Whether some pieces have just the hidden ones of `count` elements with consecutive ids.
internal spec fn Tree.are_hidden(self, pieces: [Piece], first: ElementId, count: Int) -> Bool {
  every id: ElementId {
    (any piece in pieces { piece.has(id) }) == (is_among(id, first, count) and not @shows(id))
  }
}

// Tests pass a small fanout, to get a tall index.
internal fn Tree.new(fanout: Fanout = default_fanout) -> Tree {
  claim result.is_valid() and result.order.items == [edge(), edge()]
  claim every replica: ReplicaId { result.order.element_count(replica) == 0 }
  claim every id: ElementId {
    not result.shows(id) and every anchor: Anchor { not result.hangs(id, anchor) }
  }

  Tree { order: Order.new(fanout), siblings: Map(), paths: proof_only([[]]) }
}

// Adds a replica's next `count` elements at a position, and returns the anchor of the first. Each
// of the others is a right child of the one before it.
internal fn Tree.insert_at(edit self, position: Int, replica: ReplicaId, count: Size) -> Anchor {
  spec first = id_of(replica, (old @order).element_count(replica))

  require 0 <= position <= @order.size
  proved require @is_valid() and count > 0
  claim @is_valid() and @has_added(old self, result, replica, count)
  claim position <= (old self).shown().size
    and @shown() == spliced((old self).shown(), position, position, id_range(first, count))
  claim @has_typed(old self, position, first, count)
  claim if result is :left_of(parent) | :right_of(parent) { (old @order).has(parent) }

  proof @ids_are_distinct()
  proof @order.start_is_first()
  previous = if position == 0 { start } else { @order.spot_at(position - 1) }
  next = @order.after(previous)
  spec at = @order.index(previous)
  proof neighbor_tells(@paths, @order, at, :right)

  // Fugue's rule: be the right child of the element before, unless it has one already. In that case
  // the next element, visible or not, is sure to have no left child.
  (anchor, parent, side): (Anchor, Spot, Side) = if @is_deeper(next, previous, :right) {
    proof successor_is_free(@paths, @order, at)
    (:left_of(@id(next)), next, :left)
  } else if position == 0 {
    (:root, start, :right)
  } else {
    (:right_of(@id(previous)), previous, :right)
  }

  proof only_child_fits(self, @order.index(parent), Edge { side, id: first }, anchor)
  spec path = @paths[@order.index(parent)] + [Edge { side, id: first }]
  @add_chain(next, parent, side, proof_only(anchor), replica, count)
  proof chain_joins_run(old self, self, at, position, path, count)
  anchor
}

// Adds a replica's next `count` elements where `insert_at` put them on that replica.
internal fn Tree.insert_under(edit self, anchor: Anchor, replica: ReplicaId, count: Size) {
  proved require @is_valid() and count > 0
  claim @is_valid() and @has_added(old self, anchor, replica, count)

  proof @ids_are_distinct()
  proof @order.start_is_first()
  id = ElementId { replica, number: @order.element_count(replica) }
  (parent, side): (Spot, Side) = match anchor {
    :root => (start, :right)
    :left_of(parent_id) => (@order.spot_of(parent_id), :left)
    :right_of(parent_id) => (@order.spot_of(parent_id), :right)
  }

  next = match side {
    :left => @place_on_left(parent, anchor, id)
    :right => @place_on_right(parent, anchor, id)
  }

  @add_chain(next, parent, side, proof_only(anchor), replica, count)
}

// Adds a replica's next `count` elements just before `next`, the first as a child of `parent`.
fn Tree.add_chain(
  edit self,
  next: Spot,
  parent: Spot,
  side: Side,
  anchor: ProofOnly<Anchor>,
  replica: ReplicaId,
  count: Size,
) {
  spec was = old self
  spec at = was.order.index(next)
  spec top = was.order.index(parent)
  spec step = Edge { side, id: id_of(replica, was.order.element_count(replica)) }
  spec path = was.paths[top] + [step]
  spec position = visible_count(was.order.items[..at])

  proved require @is_ready_for(next, parent, step, anchor) and count > 0
  claim @is_valid() and @has_added(was, anchor, replica, count)
  claim position <= was.shown().size
    and @shown() == spliced(was.shown(), position, position, id_range(step.id, count))
  claim @paths == spliced(was.paths, at, at, typed_paths(path, count))
  claim has_chain(@order, was.order, at, path, count) and @order.items[at].is_visible

  prove every index in 1..@paths.size { @order.has(end_of(@paths[index])) }
  depth = @depth(parent).below(side)
  prove depth.left == depth_of(path, :left) and depth.right == depth_of(path, :right)
  prove path[0].side is :right
  @order.insert_before(next, replica, depth, count)
  @paths = proof_only(spliced(was.paths, at, at, typed_paths(path, count)))
  proof chain_is_added(was, self, at, top, step, anchor, count)
}

// Returns the anchor to the right of a replica's latest element, or the root if it has none.
internal fn Tree.anchor_after_latest(self, replica: ReplicaId) -> Anchor {
  count = @order.element_count(replica)
  if count == 0 { :root } else { :right_of(ElementId { replica, number: count - 1 }) }
}

// Returns the spot that a new left child goes before.
fn Tree.place_on_left(edit self, parent: Spot, anchor: Anchor, id: ElementId) -> Spot {
  spec step = Edge { side: :left, id }
  spec top = (old @order).index(parent)

  proved require @is_valid() and @is_parent(parent, :left, anchor) and not @order.has(id)
  claim @is_ready_for(result, parent, step, anchor)

  proof neighbor_tells(@paths, @order, top, :left)
  if not @is_deeper(@order.before(parent), parent, :left) {
    proof only_child_fits(self, top, step, anchor)
    return parent
  }

  last_child = @order.previous_within(parent, :right, @depth(parent).right)
  proof child_is_found(@paths, @order, top, :left, anchor, @order.index(last_child))
  nearer = @add_sibling(anchor, @id(last_child), id, :left, proof_only(@paths[top]))
  proof sibling_decides(@paths, @order, top, step, anchor, nearer)
  next_id = nearer else return parent
  sibling = @order.spot_of(next_id)
  outside = @order.previous_within(sibling, :left, @depth(sibling).left)
  proof fits_past(
    @paths,
    @order,
    top,
    step,
    anchor,
    next_id,
    @order.index(sibling),
    @order.index(outside),
  )
  @order.after(outside)
}

// Returns the spot that a new right child goes before.
fn Tree.place_on_right(edit self, parent: Spot, anchor: Anchor, id: ElementId) -> Spot {
  spec step = Edge { side: :right, id }
  spec top = (old @order).index(parent)

  proved require @is_valid() and @is_parent(parent, :right, anchor) and not @order.has(id)
  claim @is_ready_for(result, parent, step, anchor)

  next = @order.after(parent)
  proof neighbor_tells(@paths, @order, top, :right)
  if not @is_deeper(next, parent, :right) {
    proof only_child_fits(self, top, step, anchor)
    return next
  }

  first_child = @order.next_within(parent, :left, @depth(parent).left)
  proof child_is_found(@paths, @order, top, :right, anchor, @order.index(first_child))
  nearer = @add_sibling(anchor, @id(first_child), id, :right, proof_only(@paths[top]))
  proof sibling_decides(@paths, @order, top, step, anchor, nearer)
  previous_id = nearer else return next
  sibling = @order.spot_of(previous_id)
  outside = @order.next_within(sibling, :right, @depth(sibling).right)
  proof fits_past(
    @paths,
    @order,
    top,
    step,
    anchor,
    previous_id,
    @order.index(sibling),
    @order.index(outside),
  )
  outside
}

// Adds a child to an anchor that has one already. Returns its neighbor among them in the direction
// of the parent, if it has one.
fn Tree.add_sibling(
  edit self,
  anchor: Anchor,
  existing: ElementId,
  added: ElementId,
  side: Side,
  parent: ProofOnly<List<Edge>>,
) -> ElementId? {
  spec path = parent + [Edge { side, id: added }]

  proved require are_all_listed(@siblings, @paths) and is_child(@paths, existing, anchor)
  proved require is_anchor(parent, side, anchor)
  claim are_all_listed(@siblings, @paths + [path])
  claim is_next_nearer(result, @paths, anchor, added, side)

  prove are_listed(@siblings.get(anchor), @paths, anchor)
  proof child_is_added(@paths, path, added, anchor)
  edit siblings = @siblings.get_or_insert_by(anchor, () => Siblings.new())
  if siblings.is_empty() { _ = siblings.put(existing, ()) }
  prove siblings.is_valid()
    and every id: ElementId { siblings.has(id) == is_child(@paths, id, anchor) }
  nearer = next_nearer(siblings, added, side)
  _ = siblings.put(added, ())
  prove every other: Anchor { are_listed(@siblings.get(other), @paths + [path], other) } by {
    prove are_listed((old @siblings).get(other), @paths, other)
  }

  nearer
}

// Finds the sibling that's next to an id, in the direction of their parent.
fn next_nearer(siblings: Siblings, id: ElementId, side: Side) -> ElementId? {
  proved require siblings.is_valid()
  claim if result is some(found) { siblings.has(found) and is_nearer(found, id, side) }
  claim every other: ElementId {
    if siblings.has(other) and is_nearer(other, id, side) {
      result is some(found) and not is_nearer(found, other, side)
    }
  }

  match side {
    :left => siblings.iter().greater_than(id).first()?.key
    :right => siblings.iter().less_than(id).descending().first()?.key
  }
}

// Hides up to `limit` elements with consecutive ids from a position on, and returns them.
internal fn Tree.hide_at(edit self, position: Int, limit: Size) -> Piece {
  proved require @is_valid() and limit > 0
  claim @is_valid()
    and 0 < result.size <= limit
    and @has_hidden(old self, result.first, result.size)
  claim result.first.number + result.size <= @order.element_count(result.first.replica)
  claim every id: ElementId {
    if result.has(id) { (old self).shows(id) }
  }

  claim 0 <= position and position + result.size <= (old self).shown().size
  claim @shown() == spliced((old self).shown(), position, position + result.size, [])

  proof @ids_are_distinct()
  spot = @order.spot_at(position)
  spec was = self
  spec at = @order.index(spot)
  piece = @order.hide(spot, limit)
  proof hiding_keeps_validity(old self, self, at, piece)
  proof was.piece_is_seen(at, piece)
  proof hiding_is_seen(old @order.items, at, piece)
  prove (old @order.items)[at + piece.size - 1] == piece.items()[piece.size - 1]
  piece
}

// Hides `count` elements with consecutive ids, wherever they are. Returns those that were hidden
// already.
internal fn Tree.hide(edit self, first: ElementId, count: Size) -> List<Piece> {
  proved require @is_valid()
  claim @is_valid() and @has_hidden(old self, first, count)
  claim (old self).are_hidden(result, first, count)

  var done = 0, hidden = List<Piece>()
  while done < count {
    invariant done <= count and @is_valid() and @has_hidden(old self, first, done)
    invariant (old self).are_hidden(hidden, first, done)

    spec was = self
    spot = @order.spot_of(first.plus(done))
    piece = @order.hide(spot, count - done)
    proof hiding_keeps_validity(was, self, was.order.index(spot), piece)
    proof was.piece_is_seen(was.order.index(spot), piece)
    if not piece.is_visible { hidden.push(piece) }
    done += piece.size
  }

  hidden
}

// For the neighbor on one side of a spot, this says whether the spot has children on that side.
fn Tree.is_deeper(self, neighbor: Spot, spot: Spot, side: Side) -> Bool {
  proved require @order.is_valid() and @order.holds(neighbor) and @order.holds(spot)

  @depth(neighbor).on(side) > @depth(spot).on(side)
}

fn Tree.id(self, spot: Spot) -> ElementId {
  proved require @order.is_valid() and @order.holds(spot)

  @order.element(spot).id
}

fn Tree.depth(self, spot: Spot) -> Depth {
  proved require @order.is_valid() and @order.holds(spot)

  @order.element(spot).depth
}
