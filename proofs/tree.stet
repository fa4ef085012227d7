// Why placing elements by their depths keeps them in Fugue's order.

part of tree

// Whether each item but the last edge has a path, which agrees with its id and its depths. The
// first edge stands for the root.
spec fn are_paths_of(paths: [List<Edge>], items: [Item]) -> Bool {
  paths.size + 1 == items.size >= 2
    and items[0] == edge()
    and items[paths.size] == edge()
    and paths[0].size == 0
    and (every at, path in paths {
      items[at].left == depth_of(path, :left) and items[at].right == depth_of(path, :right)
    })
    and every at in 1..paths.size {
      paths[at].size > 0 and paths[at][0].side is :right and items[at].has_id(end_of(paths[at]))
    }
}

spec fn are_sorted(paths: [List<Edge>]) -> Bool {
  opaque
  every later in 0..paths.size {
    every at in 0..later { precedes(paths[at], paths[later]) }
  }
}

spec fn have_ancestors(paths: [List<Edge>]) -> Bool {
  opaque
  every path in paths {
    every size in 0..path.size { paths.has(path[..size]) }
  }
}

// Whether each of an Order's ids ends one path, and no other id is on any.
spec fn have_ids_of(paths: [List<Edge>], order: Order) -> Bool {
  opaque
  (every path in paths {
    every step in path { order.has(step.id) }
  })
    and (every id: ElementId {
      if order.has(id) {
        any at in 1..paths.size { end_of(paths[at]) == id }
      }
    })
    and every later in 1..paths.size {
      every at in 1..later { end_of(paths[at]) != end_of(paths[later]) }
    }
}

spec fn is_child(paths: [List<Edge>], id: ElementId, anchor: Anchor) -> Bool {
  any path in paths { ends_at(path, id, anchor) }
}

// Whether an anchor's children are listed, unless there's at most one.
spec fn are_listed(siblings: Siblings?, paths: [List<Edge>], anchor: Anchor) -> Bool {
  match siblings {
    some(listed) => listed.is_valid()
      and (any id: ElementId { is_child(paths, id, anchor) })
      and every id: ElementId { listed.has(id) == is_child(paths, id, anchor) }
    none => every a: ElementId {
      every b: ElementId {
        if is_child(paths, a, anchor) and is_child(paths, b, anchor) { a == b }
      }
    }
  }
}

spec fn are_all_listed(siblings: Map<Anchor, Siblings>, paths: [List<Edge>]) -> Bool {
  opaque
  every anchor: Anchor { are_listed(siblings.get(anchor), paths, anchor) }
}

spec fn is_fugue(paths: [List<Edge>], order: Order) -> Bool {
  are_paths_of(paths, order.items)
    and are_sorted(paths)
    and have_ancestors(paths)
    and have_ids_of(paths, order)
}

// Whether a new path belongs at this index.
spec fn fits(paths: [List<Edge>], at: Int, path: [Edge]) -> Bool {
  opaque
  every index, other in paths {
    precedes(other, path) == (index < at) and precedes(path, other) == (index >= at)
  }
}

spec fn opposite(side: Side) -> Side {
  if side is :right { :left } else { :right }
}

spec fn is_beyond(from_index: Int, index: Int, side: Side) -> Bool {
  if side is :right { index > from_index } else { index < from_index }
}

// Whether `end` is the nearest index on one side of `top` that's no deeper than it on `measured`.
spec fn is_nearest(items: [Item], top: Int, side: Side, measured: Side, end: Int) -> Bool {
  0 <= top < items.size
    and 0 <= end < items.size
    and is_beyond(top, end, side)
    and items[end].depth(measured) <= items[top].depth(measured)
    and are_deeper(items, min(top, end) + 1, max(top, end), measured, items[top].depth(measured))
}

proof fn indexes_compare(paths: [List<Edge>], a: Int, b: Int) {
  require are_sorted(paths) and 0 <= a < paths.size and 0 <= b < paths.size
  claim precedes(paths[a], paths[b]) == (a < b) and precedes(paths[b], paths[a]) == (b < a)
  claim (paths[a] == paths[b]) == (a == b)
}

spec fn ancestor_index(paths: [List<Edge>], at: Int, size: Int) -> Int {
  opaque

  require have_ancestors(paths) and 0 <= at < paths.size and 0 <= size <= paths[at].size
  claim 0 <= result < paths.size and paths[result] == paths[at][..size]

  prove paths.has(paths[at][..size])

  paths.find_where(path => path == paths[at][..size]) else 0
}

// The first rule in tree.stet's opening comment: depth shows where a subtree ends.
proof fn subtree_ends(paths: [List<Edge>], order: Order, top: Int, side: Side, end: Int) {
  require is_fugue(paths, order) and top < paths.size
  require is_nearest(order.items, top, side, side, end)
  claim every at in 0..paths.size {
    is_under(paths[top], side, paths[at]) == (min(top, end) < at < max(top, end))
  } by {
    indexes_compare(paths, top, at)
    if is_under(paths[top], side, paths[at]) {
      descendant_is_past(paths[top], side, paths[at])
      if end < paths.size and is_beyond(end, at, side) {
        indexes_compare(paths, top, end)
        indexes_compare(paths, end, at)

        // Then `end` would be a descendant too, and so deeper than it is.
        between_is_under(paths[top], side, paths[end], paths[at])
        descendant_is_past(paths[top], side, paths[end])
      }
    } else {
      if is_beyond(top, at, side) { outsider_is_found(paths, order, top, side, at) }
    }
  }
}

proof fn outsider_is_found(paths: [List<Edge>], order: Order, top: Int, side: Side, at: Int) {
  require is_fugue(paths, order) and 0 <= top < paths.size and 0 <= at < paths.size
  require is_beyond(top, at, side) and not is_under(paths[top], side, paths[at])
  claim any exit in 0..paths.size {
    is_beyond(top, exit, side)
      and not is_beyond(at, exit, side)
      and order.items[exit].depth(side) <= order.items[top].depth(side)
  }

  spec found = ancestor_index(paths, at, exit_size(paths[top], side, paths[at]))
  indexes_compare(paths, top, found)
  indexes_compare(paths, at, found)
}

// An element has children on a side exactly when its neighbor there is deeper.
proof fn neighbor_tells(paths: [List<Edge>], order: Order, top: Int, side: Side) {
  spec neighbor = if side is :right { top + 1 } else { top - 1 }

  require is_fugue(paths, order) and 0 <= top < paths.size and neighbor >= 0

  claim if order.items[neighbor].depth(side) > order.items[top].depth(side) {
    neighbor < paths.size and is_under(paths[top], side, paths[neighbor])
  } else {
    every path in paths { not is_under(paths[top], side, path) }
  }

  if order.items[neighbor].depth(side) <= order.items[top].depth(side) {
    subtree_ends(paths, order, top, side, neighbor)
  } else {
    if not is_under(paths[top], side, paths[neighbor]) {
      outsider_is_found(paths, order, top, side, neighbor)
    }
  }
}

// An anchor's children are the first steps of the paths that lead through it.
proof fn children_are_steps(
  paths: [List<Edge>],
  order: Order,
  top: Int,
  side: Side,
  anchor: Anchor,
) {
  require is_fugue(paths, order) and 0 <= top < paths.size and is_anchor(paths[top], side, anchor)
  claim every at in 0..paths.size {
    if is_under(paths[top], side, paths[at]) {
      is_child(paths, paths[at][paths[top].size].id, anchor)
    }
  } by {
    if is_under(paths[top], side, paths[at]) {
      descendant_is_past(paths[top], side, paths[at])
      spec child = ancestor_index(paths, at, paths[top].size + 1)
      prove ends_at(paths[child], paths[at][paths[top].size].id, anchor)
    }
  }

  claim every at in 0..paths.size {
    if ends_at(paths[at], end_of(paths[at]), anchor) {
      paths[at] == paths[top] + [Edge { side, id: end_of(paths[at]) }]
        and is_under(paths[top], side, paths[at])
    }
  } by {
    if ends_at(paths[at], end_of(paths[at]), anchor) {
      spec parent = ancestor_index(paths, at, paths[at].size - 1)
      prove parent == top
      prefix_forks(paths[at], paths[at].size - 1)
    }
  }
}

// The second rule: the depth on the other side shows the nearest child.
proof fn child_is_found(
  paths: [List<Edge>],
  order: Order,
  top: Int,
  side: Side,
  anchor: Anchor,
  found: Int,
) {
  spec neighbor = if side is :right { top + 1 } else { top - 1 }
  spec other = opposite(side)

  require is_fugue(paths, order) and 0 <= top < paths.size and is_anchor(paths[top], side, anchor)
  require 0 <= neighbor < paths.size and is_under(paths[top], side, paths[neighbor])
  require is_nearest(order.items, top, side, other, found)

  claim 0 < found < paths.size and is_child(paths, end_of(paths[found]), anchor)

  spec size = paths[top].size
  spec child = ancestor_index(paths, neighbor, size + 1)
  first_step_is_child(paths[top], side, paths[neighbor])
  indexes_compare(paths, top, child)
  prove order.items[child].depth(other) == order.items[top].depth(other)
  prove not is_beyond(child, found, side) and 0 <= found < paths.size
  indexes_compare(paths, top, found)
  indexes_compare(paths, found, child)

  // If it weren't a child itself, the child that it's under would be nearer.
  spec above = ancestor_index(paths, found, size + 1)
  first_step_is_child(paths[top], side, paths[found])
  indexes_compare(paths, top, above)
  indexes_compare(paths, above, found)
  prove order.items[above].depth(other) == order.items[top].depth(other)
}

proof fn first_step_is_child(parent: [Edge], side: Side, path: [Edge]) {
  spec other = opposite(side)

  require is_under(parent, side, path)

  spec child = path[..parent.size + 1]
  claim child == parent + [path[parent.size]] and is_under(parent, side, child)
  claim is_past(parent, child, side) and depth_of(child, other) == depth_of(parent, other)
  claim if child != path and depth_of(path, other) <= depth_of(parent, other) {
    is_past(child, path, side)
  }
}

// Whether one id is nearer to the parent than another, among the children on this side.
spec fn is_nearer(a: ElementId, b: ElementId, side: Side) -> Bool {
  if side is :right { a < b } else { b < a }
}

// A child goes right beside its parent if no sibling is nearer.
proof fn fits_by_parent(paths: [List<Edge>], top: Int, step: Edge) {
  require are_sorted(paths) and 0 <= top < paths.size
  require every path in paths {
    if is_under(paths[top], step.side, path) {
      is_nearer(step.id, path[paths[top].size].id, step.side)
    }
  }

  claim fits(paths, if step.side is :right { top + 1 } else { top }, paths[top] + [step])
}

// Otherwise it goes just past the subtree of the furthest sibling that's nearer.
proof fn fits_by_sibling(
  paths: [List<Edge>],
  order: Order,
  top: Int,
  step: Edge,
  sibling: Int,
  end: Int,
) {
  require is_fugue(paths, order) and 0 <= top < paths.size and 0 < sibling < paths.size

  spec side = step.side
  spec sibling_id = end_of(paths[sibling])

  require paths[sibling] == paths[top] + [Edge { side, id: sibling_id }]
  require is_nearer(sibling_id, step.id, side) and is_nearest(order.items, sibling, side, side, end)
  require every path in paths {
    if is_under(paths[top], side, path) {
      not is_nearer(sibling_id, path[paths[top].size].id, side)
        or is_nearer(step.id, path[paths[top].size].id, side)
    }
  }

  claim fits(paths, if side is :right { end } else { end + 1 }, paths[top] + [step])

  spec gap = if side is :right { end } else { end + 1 }
  subtree_ends(paths, order, sibling, side, end)
  prove every at in 0..paths.size {
    precedes(paths[at], paths[top] + [step]) == (at < gap)
      and precedes(paths[top] + [step], paths[at]) == (at >= gap)
  } by {
    indexes_compare(paths, sibling, at)
  }
}

// The element after one that has right children has no left children.
proof fn successor_is_free(paths: [List<Edge>], order: Order, top: Int) {
  require is_fugue(paths, order) and 0 <= top and top + 1 < paths.size
  require is_under(paths[top], :right, paths[top + 1])
  claim every at in 0..paths.size { not is_under(paths[top + 1], :left, paths[at]) } by {
    if is_under(paths[top + 1], :left, paths[at]) { indexes_compare(paths, top, at) }
  }
}

// The first child of an anchor goes right beside its parent, and needn't be listed.
proof fn only_child_fits(tree: Tree, top: Int, step: Edge, anchor: Anchor) {
  require tree.is_valid()
    and 0 <= top < tree.paths.size
    and is_anchor(tree.paths[top], step.side, anchor)
  require every path in tree.paths { not is_under(tree.paths[top], step.side, path) }

  spec child = tree.paths[top] + [step]
  claim fits(tree.paths, if step.side is :right { top + 1 } else { top }, child)
  claim are_all_listed(tree.siblings, tree.paths + [child])

  fits_by_parent(tree.paths, top, step)
  children_are_steps(tree.paths, tree.order, top, step.side, anchor)
  prove every id: ElementId { not is_child(tree.paths, id, anchor) }
  child_is_added(tree.paths, child, step.id, anchor)
  prove every other: Anchor {
    are_listed(tree.siblings.get(other), tree.paths + [child], other)
  }
}

proof fn child_is_added(paths: [List<Edge>], child: [Edge], id: ElementId, anchor: Anchor) {
  require ends_at(child, id, anchor)
  claim every other: ElementId {
    every place: Anchor {
      is_child(paths + [child], other, place)
        == (is_child(paths, other, place) or (other == id and place == anchor))
    }
  }
}

spec fn Tree.is_parent(self, parent: Spot, side: Side, anchor: Anchor) -> Bool {
  @order.holds(parent)
    and 0 <= @order.index(parent) < @paths.size
    and is_anchor(@paths[@order.index(parent)], side, anchor)
}

// Whether a new child belongs just before `next`, and has been listed among its siblings.
spec fn Tree.is_ready_for(self, next: Spot, parent: Spot, step: Edge, anchor: Anchor) -> Bool {
  @order.is_valid()
    and is_fugue(@paths, @order)
    and @is_parent(parent, step.side, anchor)
    and @order.holds(next)
    and 0 < @order.index(next) <= @paths.size
    and fits(@paths, @order.index(next), @paths[@order.index(parent)] + [step])
    and are_all_listed(@siblings, @paths + [@paths[@order.index(parent)] + [step]])
}

// Whether `found` is the furthest of an anchor's children that's nearer to the parent than `id`.
spec fn is_next_nearer(
  found: ElementId?,
  paths: [List<Edge>],
  anchor: Anchor,
  id: ElementId,
  side: Side,
) -> Bool {
  (if found is some(sibling) {
    is_child(paths, sibling, anchor) and is_nearer(sibling, id, side)
  })
    and every other: ElementId {
      if is_child(paths, other, anchor) and is_nearer(other, id, side) {
        found is some(sibling) and not is_nearer(sibling, other, side)
      }
    }
}

proof fn sibling_decides(
  paths: [List<Edge>],
  order: Order,
  top: Int,
  step: Edge,
  anchor: Anchor,
  found: ElementId?,
) {
  require is_fugue(paths, order)
    and 0 <= top < paths.size
    and is_anchor(paths[top], step.side, anchor)
  require not order.has(step.id) and is_next_nearer(found, paths, anchor, step.id, step.side)
  claim if found is none {
    fits(paths, if step.side is :right { top + 1 } else { top }, paths[top] + [step])
  }

  children_are_steps(paths, order, top, step.side, anchor)

  if found is none { fits_by_parent(paths, top, step) }
}

proof fn fits_past(
  paths: [List<Edge>],
  order: Order,
  top: Int,
  step: Edge,
  anchor: Anchor,
  found: ElementId,
  sibling: Int,
  end: Int,
) {
  require is_fugue(paths, order)
    and 0 <= top < paths.size
    and is_anchor(paths[top], step.side, anchor)
  require not order.has(step.id) and is_next_nearer(found, paths, anchor, step.id, step.side)
  require is_nearest(order.items, sibling, step.side, step.side, end)
    and order.items[sibling].has_id(found)
  claim fits(paths, if step.side is :right { end } else { end + 1 }, paths[top] + [step])

  children_are_steps(paths, order, top, step.side, anchor)

  fits_by_sibling(paths, order, top, step, sibling, end)
}
