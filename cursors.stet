// Cursors: places in the sequence that stay put while the positions around them change.

part of fugue

// A place between two elements, which sticks to one of them. It means the same on every replica.
pub type Cursor { place: Place }

pub Cursor is Equal

type Place = start | end | before(ElementId) | after(ElementId)

// Returns a cursor at `position` that sticks to the element there, or to the end if there's none.
// What's inserted at the cursor goes before it.
pub fn Sequence.cursor_at(self, position: Int) -> Cursor {
  require 0 <= position <= @size()
  claim result.place
    == if @state.tree.shown().get(position) is some(id) { :before(id) } else { :end }

  Cursor { place: if position == @size() { :end } else { :before(@id_at(position)) } }
}

// Returns a cursor at `position` that sticks to the element before it, or to the start if there's
// none. What's inserted at the cursor goes after it, unless its element has been deleted.
pub fn Sequence.trailing_cursor_at(self, position: Int) -> Cursor {
  require 0 <= position <= @size()
  claim result.place
    == if @state.tree.shown().get(position - 1) is some(id) { :after(id) } else { :start }

  Cursor { place: if position == 0 { :start } else { :after(@id_at(position - 1)) } }
}

// Counts the elements that are now before a cursor. If its element has been deleted, that's those
// before where it was. This is none only if its element hasn't arrived here yet.
pub fn Sequence.position_of(self, cursor: Cursor) -> Size? {
  spec tree = @state.tree

  claim match cursor.place {
    :start => result == 0
    :end => result == @state.contents().size
    :before(id) => if tree.ids().find(id) is some(at) {
      result == tree.shown_among_first(at)
    } else {
      result is none
    }
    :after(id) => if tree.ids().find(id) is some(at) {
      result == tree.shown_among_first(at + 1)
    } else {
      result is none
    }
  }

  // A cursor is right beside its element for as long as that's shown.
  claim if cursor.place is :before(id) and tree.shows(id) {
    result is some(position) and tree.shown().get(position) == id
  }

  claim if cursor.place is :after(id) and tree.shows(id) {
    result is some(position) and tree.shown().get(position - 1) == id
  }

  order = @state.tree.order
  match cursor.place {
    :start => 0
    :end => @size()
    :before(id) => order.position_of(try @spot_of(id))
    :after(id) => {
      spot = try @spot_of(id)
      order.position_of(spot) + Int(order.element(spot).is_visible)
    }
  }
}

// Returns the element that a cursor sticks to, if it has arrived and hasn't been deleted.
pub fn Sequence.element_of(self, cursor: Cursor) -> read T? {
  claim if cursor.place is :before(id) | :after(id) and @state.tree.shows(id) {
    identical(result, @state.history.value(id))
  } else {
    result is none
  }

  (:before(id) | :after(id)) = cursor.place else return none
  is_visible = @state.tree.order.element(try @spot_of(id)).is_visible
  if is_visible { @state.history.values(id, 1)[0] } else { none }
}

fn Sequence.spot_of(self, id: ElementId) -> Spot? {
  spec tree = @state.tree

  claim match result {
    some(spot) => tree.order.holds(spot) and tree.is_placed(id, tree.order.index(spot))
    none => not tree.ids().has(id) and not tree.shows(id)
  }

  proof tree.shown_is_filtered()
  if not @state.tree.order.has(id) { return none }

  spot = @state.tree.order.spot_of(id)
  proof tree.element_is_placed(tree.order.index(spot), id)
  spot
}
