// Cursors: places in the sequence that stay put while the positions around them change.

part of fugue

// A place between two elements, which sticks to one of them. It means the same on every replica.
pub type Cursor { place: Place }

pub Cursor is Equal

type Place = start | end | before(ElementId) | after(ElementId)

// Returns a cursor at `position` that sticks to the element there, or to the end if there's none.
// What's inserted at the cursor goes before it.
pub fn Sequence.cursor_at(self, position: Int) -> Cursor {
  require 0 <= position <= @size()

  Cursor { place: if position == @size() { :end } else { :before(@id_at(position)) } }
}

// Returns a cursor at `position` that sticks to the element before it, or to the start if there's
// none. What's inserted at the cursor goes after it.
pub fn Sequence.trailing_cursor_at(self, position: Int) -> Cursor {
  require 0 <= position <= @size()

  Cursor { place: if position == 0 { :start } else { :after(@id_at(position - 1)) } }
}

// Counts the elements that are now before a cursor. If its element has been deleted, that's those
// before where it was. This is none only if its element hasn't arrived here yet.
pub fn Sequence.position_of(self, cursor: Cursor) -> Size? {
  match cursor.place {
    :start => 0
    :end => @size()
    :before(id) => @tree.order.position_of(try @spot_of(id))
    :after(id) => {
      spot = try @spot_of(id)
      @tree.order.position_of(spot) + Int(@tree.order.element(spot).is_visible)
    }
  }
}

// Returns the element that a cursor sticks to, if it has arrived and hasn't been deleted.
pub fn Sequence.element_of(self, cursor: Cursor) -> read T? {
  (:before(id) | :after(id)) = cursor.place else return none
  if @tree.order.element(try @spot_of(id)).is_visible { @history.values(id, 1)[0] } else { none }
}

fn Sequence.spot_of(self, id: ElementId) -> Spot? {
  if @tree.order.has(id) { @tree.order.spot_of(id) } else { none }
}
