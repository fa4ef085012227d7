// Why adding and hiding elements keep the tree valid.

part of tree

// Lists the paths of `count` elements that are typed one after another, from the one at `path` on.
spec fn typed_paths(path: [Edge], count: Int) -> List<List<Edge>> {
  opaque

  claim result.size == max(count, 0)
  claim every offset, each in result { each == typed_after(path, end_of(path), offset) }

  if count <= 0 { return [] }
  typed_paths(path, count - 1) + [typed_after(path, end_of(path), count - 1)]
}

// Whether `now` is `was` with a chain of elements at an index, the first of which has this path.
spec fn has_chain(now: Order, was: Order, at: Int, path: [Edge], count: Int) -> Bool {
  first = end_of(path)
  0 < at < was.items.size
    and count > 0
    and path.size > 0
    and path[0].side is :right
    and first.number == was.element_count(first.replica)
    and now.has_grown(was, first.replica, count)
    and now.items.size == was.items.size + count
    and now.items[at].has_id(first)
    and now.items[at].left == depth_of(path, :left)
    and now.items[at].right == depth_of(path, :right)
    and now.items == spliced(was.items, at, at, chain(now.items[at], count))
}

// Says what's known of each path in a chain.
proof fn chain_path(path: [Edge], offset: Int) {
  spec first = end_of(path)
  spec typed = typed_after(path, first, offset)

  require path.size > 0 and offset >= 0 and first.number + offset <= number_limit

  claim end_of(typed) == id_of(first.replica, first.number + offset)
    and fork(path, typed) == path.size
  claim every size in 0..=typed.size {
    typed[..size]
      == if size < path.size { path[..size] } else { typed_after(path, first, size - path.size) }
  }

  claim if offset == 0 {
    typed == path
  } else {
    ends_at(typed, end_of(typed), :right_of(id_of(first.replica, first.number + offset - 1)))
  }
}

proof fn chain_is_sorted(paths: [List<Edge>], order: Order, at: Int, path: [Edge], count: Int) {
  require are_sorted(paths) and have_ids_of(paths, order) and 0 <= at <= paths.size and count > 0
  require path.size > 0 and not order.has(end_of(path)) and fits(paths, at, path)
  claim are_sorted(spliced(paths, at, at, typed_paths(path, count)))

  spec typed = typed_paths(path, count)
  prove every offset in 0..count {
    every index in 0..paths.size {
      precedes(paths[index], typed[offset]) == (index < at)
        and precedes(typed[offset], paths[index]) == (index >= at)
    }
  } by {
    subtree_stays_together(path, typed[offset], paths[index])
  }
}

proof fn chain_has_ancestors(paths: [List<Edge>], at: Int, top: Int, step: Edge, count: Int) {
  require have_ancestors(paths) and 0 <= at <= paths.size and 0 <= top < paths.size
  require count > 0 and step.id.number + count <= number_limit

  spec path = paths[top] + [step]
  spec all = spliced(paths, at, at, typed_paths(path, count))
  claim have_ancestors(all)

  spec typed = typed_paths(path, count)
  prove every each in paths { all.has(each) }
  prove every size in 0..path.size { all.has(path[..size]) }

  prove every offset in 0..count {
    every size in 0..typed[offset].size { all.has(typed[offset][..size]) }
  }
}

proof fn chain_has_ids(
  paths: [List<Edge>],
  was: Order,
  now: Order,
  at: Int,
  top: Int,
  step: Edge,
  count: Int,
) {
  require is_fugue(paths, was) and 0 <= top < paths.size

  spec path = paths[top] + [step]
  spec all = spliced(paths, at, at, typed_paths(path, count))

  require has_chain(now, was, at, path, count)

  claim have_ids_of(all, now) and are_paths_of(all, now.items)

  spec typed = typed_paths(path, count)
  prove now.element_count(step.id.replica) == step.id.number + count
  prove every offset in 0..count {
    end_of(typed[offset]) == id_of(step.id.replica, step.id.number + offset)
  }

  prove every id: ElementId { now.has(id) == (was.has(id) or is_among(id, step.id, count)) }
  prove every offset in 0..count {
    every each in typed[offset] { now.has(each.id) }
  }

  prove every index in 1..paths.size { was.has(end_of(paths[index])) }
  prove every index in 0..all.size {
    all[index]
      == if index < at {
        paths[index]
      } else if index < at + count {
        typed[index - at]
      } else {
        paths[index - count]
      }
  }

  prove every id: ElementId {
    if now.has(id) {
      any index in 1..all.size { end_of(all[index]) == id }
    }
  } by {
    if was.has(id) {} else {
      if now.has(id) { prove end_of(all[at + id.number - step.id.number]) == id }
    }
  }
}

spec fn index_of_id(paths: [List<Edge>], order: Order, id: ElementId) -> Int {
  opaque

  require paths.size > 0 and have_ids_of(paths, order) and order.has(id)
  claim 0 < result < paths.size and end_of(paths[result]) == id

  prove any at in 1..paths.size { end_of(paths[at]) == id }

  1 + (paths[1..].find_where(path => end_of(path) == id) else 0)
}

proof fn chain_has_children(
  paths: [List<Edge>],
  at: Int,
  path: [Edge],
  anchor: Anchor,
  count: Int,
) {
  spec first = end_of(path)
  spec all = spliced(paths, at, at, typed_paths(path, count))

  require 0 <= at <= paths.size and count > 0 and first.number + count <= number_limit
  require ends_at(path, first, anchor)

  claim every id: ElementId {
    every place: Anchor {
      is_child(all, id, place)
        == (is_child(paths, id, place) or is_in_chain(id, place, first, anchor, count))
    }
  }

  spec typed = typed_paths(path, count)

  prove every id: ElementId {
    every place: Anchor {
      is_child(typed, id, place) == is_in_chain(id, place, first, anchor, count)
    }
  } by {
    if is_among(id, first, count) {
      prove ends_at(typed[id.number - first.number], id, place)
        == is_in_chain(id, place, first, anchor, count)
    }
  }
}

// Each element of a chain after the first is an only child, so it needn't be listed.
proof fn chain_is_listed(
  siblings: Map<Anchor, Siblings>,
  paths: [List<Edge>],
  order: Order,
  at: Int,
  top: Int,
  step: Edge,
  anchor: Anchor,
  count: Int,
) {
  require is_fugue(paths, order)
    and 0 <= top < paths.size
    and is_anchor(paths[top], step.side, anchor)

  spec path = paths[top] + [step]
  spec all = spliced(paths, at, at, typed_paths(path, count))

  require 0 <= at <= paths.size and count > 0 and step.id.number + count <= number_limit
  require not order.has(step.id) and are_all_listed(siblings, paths + [path])

  claim are_all_listed(siblings, all)

  chain_has_children(paths, at, path, anchor, count)
  child_is_added(paths, path, step.id, anchor)
  prove every place: Anchor { are_listed(siblings.get(place), all, place) } by {
    if place is :right_of(parent) and is_among(parent, step.id, count) {
      prove place != anchor
      prove every id: ElementId { not is_child(paths, id, place) }
    }
  }
}

// A valid tree has each of its ids once.
internal proof fn Tree.ids_are_distinct(self) {
  require @is_valid()

  spec items = @order.items
  claim @order.is_valid()
    and items.size >= 2
    and items[0] == edge()
    and items[items.size - 1] == edge()
  claim items.size == @ids().size + 2
  claim every at in 1..items.size - 1 {
    0 <= items[at].number < @order.element_count(items[at].replica)
  }

  claim every later in 1..items.size - 1 {
    every at in 1..later {
      items[at].replica != items[later].replica or items[at].number != items[later].number
    }
  }

  prove every at in 1..@paths.size { @order.has(end_of(@paths[at])) }
}

// Says what adding a chain does to the elements that are shown.
proof fn chain_is_seen(
  was: [Item],
  now: [Item],
  at: Int,
  head: Item,
  first: ElementId,
  count: Int,
) {
  require 0 <= at <= was.size and head.has_id(first) and head.is_visible and count > 0
  require now == spliced(was, at, at, chain(head, count))

  spec position = visible_count(was[..at])
  claim position <= shown_ids(was).size
  claim shown_ids(now) == spliced(shown_ids(was), position, position, id_range(first, count))

  shown_ids_follow(was, at, at, chain(head, count))
  chain_is_shown(head, count)
}

proof fn hiding_keeps_validity(was: Tree, now: Tree, at: Int, piece: Piece) {
  spec end = at + piece.size
  spec hidden = Piece { ..piece, is_visible: false }.items()

  require was.is_valid() and now.order.is_valid() and now.order.has_counts_of(was.order)
  require now.paths == was.paths and identical(now.siblings, was.siblings)
  require piece.size > 0 and 0 <= at and end <= was.order.items.size
  require piece.items() == was.order.items[at..end]
  require now.order.items == spliced(was.order.items, at, end, hidden)

  claim now.is_valid()
  claim every id: ElementId {
    now.shows(id) == (was.shows(id) and not is_among(id, piece.first, piece.size))
  }

  was.ids_are_distinct()
  prove 0 < at and end < was.order.items.size
  prove every index, item in now.order.items {
    item == Item {
      ..was.order.items[index],
      is_visible: was.order.items[index].is_visible and not (at <= index < end),
    }
  }

  prove every id: ElementId { now.order.has(id) == was.order.has(id) }
  prove are_paths_of(now.paths, now.order.items) and have_ids_of(now.paths, now.order)
  prove every id: ElementId {
    now.shows(id) == (was.shows(id) and not is_among(id, piece.first, piece.size))
  } by {
    if is_among(id, piece.first, piece.size) {
      prove was.order.items[at + id.number - piece.first.number].has_id(id)
    }
  }
}

proof fn hiding_is_seen(items: [Item], at: Int, piece: Piece) {
  spec end = at + piece.size
  spec position = visible_count(items[..at])

  require piece.size > 0 and 0 <= at and end <= items.size and piece.items() == items[at..end]
  require items[at].is_visible

  claim position + piece.size <= shown_ids(items).size
  claim shown_ids(spliced(items, at, end, Piece { ..piece, is_visible: false }.items()))
    == spliced(shown_ids(items), position, position + piece.size, [])

  spec hidden = Piece { ..piece, is_visible: false }.items()
  shown_ids_follow(items, at, end, hidden)
  prove visible_count(hidden) == 0 and visible_count(piece.items()) == piece.size
}

proof fn chain_is_added(
  was: Tree,
  now: Tree,
  at: Int,
  top: Int,
  step: Edge,
  anchor: Anchor,
  count: Int,
) {
  require is_fugue(was.paths, was.order) and 0 <= top < was.paths.size

  spec path = was.paths[top] + [step]
  spec position = visible_count(was.order.items[..at])

  require is_anchor(was.paths[top], step.side, anchor) and fits(was.paths, at, path)
  require has_chain(now.order, was.order, at, path, count) and now.order.items[at].is_visible
  require now.order.is_valid() and are_all_listed(now.siblings, was.paths + [path])
  require now.paths == spliced(was.paths, at, at, typed_paths(path, count))

  claim now.is_valid() and now.has_added(was, anchor, step.id.replica, count)
  claim position <= was.shown().size
  claim now.shown() == spliced(was.shown(), position, position, id_range(step.id, count))

  chain_is_sorted(was.paths, was.order, at, path, count)
  chain_has_ancestors(was.paths, at, top, step, count)
  chain_has_ids(was.paths, was.order, now.order, at, top, step, count)
  chain_is_listed(now.siblings, was.paths, was.order, at, top, step, anchor, count)
  chain_has_children(was.paths, at, path, anchor, count)
  chain_is_seen(was.order.items, now.order.items, at, now.order.items[at], step.id, count)
  prove every id: ElementId {
    now.shows(id) == (was.shows(id) or is_among(id, step.id, count))
  } by {
    if is_among(id, step.id, count) {
      prove now.order.items[at + id.number - step.id.number].has_id(id)
    }
  }
}
