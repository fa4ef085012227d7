// What follows for any valid tree, and for any two.

part of tree

// The elements that are shown are those of `ids` that haven't been hidden.
internal proof fn Tree.shown_is_filtered(self) {
  require @is_valid()
  claim @shown() == @ids().filter(id => @shows(id)) and @shown().size == @order.size
  claim every id: ElementId { @ids().has(id) == @order.has(id) }
  claim every later in 0..@ids().size {
    every at in 0..later { @ids()[at] != @ids()[later] }
  }

  claim every id in @shown() { @order.has(id) }

  @order.size_is_count()
  @front_is_filtered(@paths.size)
  shown_ids_add_up(@order.items[..@paths.size], [edge()], [])
  prove @ids()[..@paths.size - 1] == @ids()
  prove every at in 1..@paths.size {
    @order.has(end_of(@paths[at])) and @ids()[at - 1] == end_of(@paths[at])
  }
}

proof fn Tree.front_is_filtered(self, end: Int) {
  require @is_valid() and 1 <= end <= @paths.size
  decreases end
  claim shown_ids(@order.items[..end]) == @ids()[..end - 1].filter(id => @shows(id))

  // Both sides grow by the same element, if it's visible.
  if end > 1 {
    @front_is_filtered(end - 1)
    @item_is_shown(end - 1)
    shown_ids_grow(@order.items, end - 1, @ids()[end - 2])
    @shown_filter_grows(@ids(), end - 2)
  }
}

proof fn shown_ids_grow(items: [Item], at: Int, id: ElementId) {
  require 0 <= at < items.size and items[at].has_id(id)
  claim shown_ids(items[..at + 1])
    == shown_ids(items[..at]) + if items[at].is_visible { [id] } else { [] }

  prove items[..at + 1] == items[..at] + [items[at]] + []

  shown_ids_add_up(items[..at], [items[at]], [])
}

proof fn Tree.shown_filter_grows(self, ids: [ElementId], at: Int) {
  require 0 <= at < ids.size
  claim ids[..at + 1].filter(id => @shows(id))
    == ids[..at].filter(id => @shows(id)) + if @shows(ids[at]) { [ids[at]] } else { [] }

  prove ids[..at + 1] == ids[..at] + [ids[at]]
}

proof fn Tree.item_is_shown(self, at: Int) {
  require @is_valid() and 0 < at < @paths.size
  claim @order.items[at].has_id(@ids()[at - 1])
    and @shows(@ids()[at - 1]) == @order.items[at].is_visible
}

// Says where in `ids` and in `shown` the element at an index is.
internal spec fn Tree.is_placed(self, id: ElementId, at: Int) -> Bool {
  0 < at < @order.items.size
    and @ids().find(id) == at - 1
    and @order.items[at].has_id(id)
    and @shows(id) == @order.items[at].is_visible
    and visible_count(@order.items[..at]) == @shown_among_first(at - 1)
    and @shown_among_first(at) == @shown_among_first(at - 1) + Int(@shows(id))
    and (not @shows(id) or @shown().get(@shown_among_first(at - 1)) == id)
}

internal proof fn Tree.element_is_placed(self, at: Int, id: ElementId) {
  require @is_valid() and 0 <= at < @order.items.size and @order.items[at].has_id(id)
  claim @is_placed(id, at)

  // Each part of `is_placed` is a step of its own, which keeps the search short.
  @shown_is_filtered()
  @item_is_shown(at)
  prove @ids().find(id) == at - 1
  @front_is_filtered(at)
  prove visible_count(@order.items[..at]) == @shown_among_first(at - 1)
  @shown_filter_grows(@ids(), at - 1)
  prove @shown_among_first(at) == @shown_among_first(at - 1) + Int(@shows(id))
  if @shows(id) {
    prove @order.items[at..at + 1] == [@order.items[at]]
    prove shown_ids([@order.items[at]]) == [id]
    shown_ids_follow(@order.items, at, at + 1, [])
    prove @shown().get(visible_count(@order.items[..at])) == id
  }
}

internal spec fn Tree.is_part_of(self, larger: Tree) -> Bool {
  every id: ElementId {
    every anchor: Anchor {
      if @hangs(id, anchor) { larger.hangs(id, anchor) }
    }
  }
}

proof fn Tree.path_is_shared(self, larger: Tree, at: Int) {
  require @is_valid() and larger.is_valid() and @is_part_of(larger) and 0 <= at < @paths.size
  decreases @paths[at].size
  claim larger.paths.has(@paths[at])

  spec path = @paths[at]
  if at == 0 {} else {
    spec parent = path[..path.size - 1]
    spec step = path[path.size - 1]
    spec anchor = anchor_at(parent, step.side)
    @path_is_shared(larger, ancestor_index(@paths, at, path.size - 1))
    prove larger.hangs(step.id, anchor)
    spec top = larger.paths.find_where(each => each == parent) else 0
    children_are_steps(larger.paths, larger.order, top, step.side, anchor)
  }
}

spec fn anchor_at(parent: [Edge], side: Side) -> Anchor {
  if parent.size == 0 {
    :root
  } else if side is :left {
    :left_of(end_of(parent))
  } else {
    :right_of(end_of(parent))
  }
}

// The order of any two elements depends only on where they and their ancestors hang. So it's the
// same in every tree that has them, whatever else that has, and however it was built.
internal proof fn Tree.order_is_shared(self, larger: Tree) {
  require @is_valid() and larger.is_valid() and @is_part_of(larger)
  claim @ids() == larger.ids().filter(id => @order.has(id))

  prove every at in 0..@paths.size { larger.paths.has(@paths[at]) } by {
    @path_is_shared(larger, at)
  }

  @front_is_shared(larger, @paths.size, larger.paths.size)
}

// Goes down both lists of paths from the back. They've been matched from `end` and `larger_end` on.
proof fn Tree.front_is_shared(self, larger: Tree, end: Int, larger_end: Int) {
  require @is_valid() and larger.is_valid() and every path in @paths { larger.paths.has(path) }
  require 1 <= end <= @paths.size and 1 <= larger_end <= larger.paths.size
  require every at in 0..@paths.size {
    every other in 0..larger.paths.size {
      if @paths[at] == larger.paths[other] { (at < end) == (other < larger_end) }
    }
  }

  decreases larger_end
  claim @ids()[..end - 1] == larger.ids()[..larger_end - 1].filter(id => @order.has(id))

  spec twin = larger.paths.find_where(path => path == @paths[end - 1]) else 0
  prove larger.paths[twin] == @paths[end - 1] and twin < larger_end
  if larger_end == 1 {
    prove end == 1
    return
  }

  spec id = end_of(larger.paths[larger_end - 1])
  prove larger.ids()[..larger_end - 1] == larger.ids()[..larger_end - 2] + [id]
  if @order.has(id) {
    spec found = index_of_id(@paths, @order, id)
    prove larger.paths.has(@paths[found])
    indexes_compare(@paths, found, end - 1)

    @front_is_shared(larger, end - 1, larger_end - 1)
  } else {
    @front_is_shared(larger, end, larger_end - 1)
  }
}

internal proof fn Tree.piece_has_ids(self, at: Int, piece: Piece) {
  require @is_valid() and piece.size > 0 and 0 <= at and at + piece.size <= @order.items.size
  require piece.items() == @order.items[at..at + piece.size]
  claim 0 < at and at - 1 + piece.size <= @ids().size
  claim @ids()[at - 1..at - 1 + piece.size] == id_range(piece.first, piece.size)
}

proof fn Tree.piece_is_seen(self, at: Int, piece: Piece) {
  require @is_valid() and piece.size > 0 and 0 <= at and at + piece.size <= @order.items.size
  require piece.items() == @order.items[at..at + piece.size]
  claim every id: ElementId {
    if piece.has(id) { @shows(id) == piece.is_visible }
  } by {
    if piece.has(id) {
      spec offset = id.number - piece.first.number
      prove @order.items[at + offset] == piece.items()[offset]
    }
  }
}
