// Fugue's order, stated on the paths that lead down from the root. Only claims use it.

import ./ids { Anchor, ElementId, Side }
import ./items { id_of }

// An edge of the tree, down to the child with this id.
pub spec data Edge { side: Side, id: ElementId }

// Counts the edges that two paths share before they part.
pub spec fn fork(a: [Edge], b: [Edge]) -> Int {
  opaque

  claim 0 <= result <= min(a.size, b.size)
  claim every at in 0..result { a[at] == b[at] }
  claim result == min(a.size, b.size) or a[result] != b[result]

  if a.size == 0 or b.size == 0 or a[0] != b[0] { 0 } else { 1 + fork(a[1..], b[1..]) }
}

// Fugue's rule: an element's left children come first, then the element, and then its right
// children. Those on one side are sorted by id, and each has its whole subtree with it.
pub spec fn precedes(a: [Edge], b: [Edge]) -> Bool {
  at = fork(a, b)
  if at == a.size { return at < b.size and b[at].side is :right }
  if at == b.size or a[at].side != b[at].side { return a[at].side is :left }
  a[at].id < b[at].id
}

// Whether `b` is further to one side than `a`.
pub spec fn is_past(a: [Edge], b: [Edge], side: Side) -> Bool {
  if side is :right { precedes(a, b) } else { precedes(b, a) }
}

// Whether `path` leads through one of the children on one side of `parent`.
pub spec fn is_under(parent: [Edge], side: Side, path: [Edge]) -> Bool {
  fork(parent, path) == parent.size < path.size and path[parent.size].side == side
}

pub spec fn depth_of(path: [Edge], side: Side) -> Int { path.count(edge => edge.side == side) }

// Returns the element that a path leads to. The root's path is empty, and has no meaningful end.
pub spec fn end_of(path: [Edge]) -> ElementId { path.last()?.id else id_of(0, 0) }

// Whether a path leads to this element, and hangs it at this anchor.
pub spec fn ends_at(path: [Edge], id: ElementId, anchor: Anchor) -> Bool {
  path.size > 0
    and path[path.size - 1].id == id
    and is_anchor(path[..path.size - 1], path[path.size - 1].side, anchor)
}

pub spec fn is_anchor(parent: [Edge], side: Side, anchor: Anchor) -> Bool {
  match anchor {
    :root => parent.size == 0 and side is :right
    :left_of(id) => parent.size > 0 and parent[parent.size - 1].id == id and side is :left
    :right_of(id) => parent.size > 0 and parent[parent.size - 1].id == id and side is :right
  }
}

// Returns the path to the element that's typed `offset` places after the one at `path`.
pub spec fn typed_after(path: [Edge], first: ElementId, offset: Int) -> List<Edge> {
  opaque

  decreases offset
  claim result.size == path.size + max(offset, 0)
  claim every at in 0..path.size { result[at] == path[at] }
  claim every at in path.size..result.size {
    result[at] == Edge { side: :right, id: id_of(first.replica, first.number + at - path.size + 1) }
  }

  claim depth_of(result, :left) == depth_of(path, :left)
  claim depth_of(result, :right) == depth_of(path, :right) + max(offset, 0)

  if offset <= 0 { return path }
  typed_after(path, first, offset - 1)
    + [Edge { side: :right, id: id_of(first.replica, first.number + offset) }]
}

// This and the next show that `precedes` puts all paths in one order.
pub proof fn order_is_strict(a: [Edge], b: [Edge]) {
  claim fork(a, b) == fork(b, a)
  claim if a == b { not precedes(a, b) } else { precedes(a, b) != precedes(b, a) }
}

pub proof fn order_is_transitive(a: [Edge], b: [Edge], c: [Edge]) {
  require precedes(a, b) and precedes(b, c)
  claim precedes(a, c)
}

// A whole subtree is on the same side of any element that's outside it.
pub proof fn subtree_stays_together(top: [Edge], inside: [Edge], outside: [Edge]) {
  require fork(top, inside) == top.size and fork(top, outside) < top.size
  claim fork(inside, outside) == fork(top, outside) == fork(outside, inside)
  claim precedes(inside, outside) == precedes(top, outside)
  claim precedes(outside, inside) == precedes(outside, top)
}

pub proof fn descendant_is_past(parent: [Edge], side: Side, path: [Edge]) {
  require is_under(parent, side, path)
  claim is_past(parent, path, side) and depth_of(path, side) > depth_of(parent, side)
  claim path[..parent.size] == parent
}

// What's between an element and one of its descendants is a descendant too.
pub proof fn between_is_under(parent: [Edge], side: Side, between: [Edge], path: [Edge]) {
  require is_under(parent, side, path)
  require is_past(parent, between, side) and is_past(between, path, side)
  claim is_under(parent, side, between)
}

// For an element that's past a subtree, returns the size of the path to one of its ancestors, or to
// itself, that's also past the subtree, is no further away, and is no deeper than the subtree's
// top.
pub spec fn exit_size(top: [Edge], side: Side, path: [Edge]) -> Int {
  opaque

  require is_past(top, path, side) and not is_under(top, side, path)
  claim 0 <= result <= path.size and is_past(top, path[..result], side)
  claim result == path.size or is_past(path[..result], path, side)
  claim depth_of(path[..result], side) <= depth_of(top, side)

  order_is_strict(top, path)
  at = fork(top, path)
  prove top[..at] == path[..at] and top == top[..at] + top[at..]
  if at == path.size or top[at].side != path[at].side {
    prefix_forks(top, at)
    prefix_forks(path, at)
    return at
  }

  size = at + 1 + (path[at + 1..].find_where(edge => edge.side == side) else path.size - at - 1)
  prefix_forks(path, size)
  prove fork(top, path[..size]) == at == fork(path[..size], top)
  prove depth_of(path[at + 1..size], side) == 0
  prove path[..size] == path[..at] + [path[at]] + path[at + 1..size]
  prove top == top[..at] + [top[at]] + top[at + 1..]
  size
}

pub proof fn prefix_forks(path: [Edge], size: Int) {
  require 0 <= size <= path.size
  claim fork(path[..size], path) == size == fork(path, path[..size])
}
