// Why a run that's typed at one spot stays whole: it's all in the subtree of its first element.

part of tree

spec fn passes(path: [Edge], id: ElementId) -> Bool {
  any step in path { step.id == id }
}

// Whether an index is that of the visible element just before a position, or the root if that's 0.
spec fn is_previous(items: [Item], at: Int, position: Int) -> Bool {
  0 <= at < items.size
    and (at == 0 or items[at].is_visible)
    and visible_count(items[..at + 1]) == position
}

// Whether what's inserted just after an index goes in the subtree of `top`.
spec fn leads_into(paths: [List<Edge>], at: Int, top: ElementId) -> Bool {
  0 <= at < paths.size
    and (passes(paths[at], top)
      or (at + 1 < paths.size
        and passes(paths[at + 1], top)
        and is_under(paths[at], :right, paths[at + 1])))
}

proof fn previous_is_unique(items: [Item], at: Int, position: Int) {
  require is_previous(items, at, position)
  claim every other in 0..items.size { other == at or not is_previous(items, other, position) }
}

proof fn chain_joins_run(was: Tree, now: Tree, at: Int, position: Int, path: [Edge], count: Int) {
  spec first = end_of(path)
  spec has_right = at + 1 < was.paths.size and is_under(was.paths[at], :right, was.paths[at + 1])

  require was.is_valid() and 0 <= at < was.paths.size and is_previous(was.order.items, at, position)
  require path
    == if has_right {
      was.paths[at + 1] + [Edge { side: :left, id: first }]
    } else {
      was.paths[at] + [Edge { side: :right, id: first }]
    }

  require now.paths == spliced(was.paths, at + 1, at + 1, typed_paths(path, count))
  require has_chain(now.order, was.order, at + 1, path, count)
    and now.order.items[at + 1].is_visible

  claim now.has_typed(was, position, first, count)

  spec typed = typed_paths(path, count)
  spec (before, after) = (was.order.items, now.order.items)
  previous_is_unique(before, at, position)
  prove is_under(was.paths[at], :right, path)
  chain_path(path, 0)
  prove now.paths[at] == was.paths[at]
    and now.paths[at + 1] == path
    and now.paths[at + count] == typed[count - 1]
  prove after[..at + count + 1] == before[..at + 1] + chain(after[at + 1], count)
  prove is_previous(after, at, position) and is_previous(after, at + count, position + count)
  prove every top: ElementId {
    if top == first or was.continues_run(top, position) { passes(path, top) }
  }

  prove every top: ElementId {
    every offset in 0..count {
      if passes(path, top) {
        passes(typed[offset], top)
          and now.descends(id_of(first.replica, first.number + offset), top)
      }
    }
  } by {
    chain_path(path, offset)
  }
}

// Typing just after a shown element carries on every run that the element is in.
internal proof fn Tree.run_continues_after(self, id: ElementId, top: ElementId, position: Int) {
  require @is_valid() and @shown().get(position - 1) == id and @descends(id, top)
  claim @continues_run(top, position)

  @shown_is_filtered()
  spec at = index_of_id(@paths, @order, id)
  @element_is_placed(at, id)
}

// A path passes through an element just when it begins with that element's path.
proof fn Tree.passing_is_prefix(self, at: Int, top: Int) {
  require @is_valid() and 0 <= at < @paths.size and 0 < top < @paths.size
  claim passes(@paths[at], end_of(@paths[top]))
    == (fork(@paths[top], @paths[at]) == @paths[top].size)

  if @paths[at].find_where(step => step.id == end_of(@paths[top])) is some(depth) {
    prove ancestor_index(@paths, at, depth + 1) == top
  }
}

// An element's ancestors are the same in every tree that has it.
internal proof fn Tree.descent_is_shared(self, larger: Tree) {
  require @is_valid() and larger.is_valid() and @is_part_of(larger)
  claim every id: ElementId {
    every top: ElementId {
      if @order.has(id) {
        larger.descends(id, top) == @descends(id, top)
          and (@order.has(top) or not @descends(id, top))
      }
    }
  } by {
    if @order.has(id) { @path_is_shared(larger, index_of_id(@paths, @order, id)) }
  }
}

// Of two subtrees that are apart, all of one comes before all of the other.
internal proof fn Tree.subtrees_stay_apart(self, a: ElementId, b: ElementId) {
  require @is_valid()
    and @order.has(a)
    and @order.has(b)
    and not @descends(a, b)
    and not @descends(b, a)
  claim every x: ElementId {
    every y: ElementId {
      if @descends(x, a) and @descends(y, b) { @is_before(x, y) == @is_before(a, b) }
    }
  } by {
    if @descends(x, a) and @descends(y, b) { @pair_stays_apart(a, b, x, y) }
  }
}

proof fn Tree.pair_stays_apart(self, a: ElementId, b: ElementId, x: ElementId, y: ElementId) {
  require @is_valid()
    and @order.has(a)
    and @order.has(b)
    and not @descends(a, b)
    and not @descends(b, a)
  require @descends(x, a) and @descends(y, b)
  claim @is_before(x, y) == @is_before(a, b)

  spec (at_a, at_b) = (index_of_id(@paths, @order, a), index_of_id(@paths, @order, b))
  spec (at_x, at_y) = (index_of_id(@paths, @order, x), index_of_id(@paths, @order, y))
  @passing_is_prefix(at_a, at_b)
  subtree_stays_together(@paths[at_a], @paths[at_x], @paths[at_b])
  subtree_stays_together(@paths[at_b], @paths[at_y], @paths[at_x])
  indexes_compare(@paths, at_a, at_b)
  indexes_compare(@paths, at_x, at_y)
  prove @ids().find(a) == at_a - 1 and @ids().find(b) == at_b - 1
  prove @ids().find(x) == at_x - 1 and @ids().find(y) == at_y - 1
}
