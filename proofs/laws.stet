// The steps behind laws.stet.

part of fugue

proof fn State.edits_extend(self, other: State<T>) {
  require @is_valid() and other.is_valid()
  require @history.has_edits_of(other.history)

  claim @history.extends(other.history)

  @history.edits_decide(other.history)
}

proof fn State.shown_are_undeleted(self) {
  require @is_valid()
  claim @tree.shown() == @tree.ids().filter(id => not @history.deletes(id))
  claim every id: ElementId { @tree.ids().has(id) == @history.has(id) }
  claim every at, id in @tree.ids() { not @tree.ids()[..at].has(id) }

  @tree.shown_is_filtered()
  prove every id in @tree.ids() { @tree.shows(id) == not @history.deletes(id) }
}

proof fn State.order_is_kept(self, past: State<T>) {
  require @is_valid() and past.is_valid() and @history.extends(past.history)
  claim past.tree.ids() == @tree.ids().filter(id => past.history.has(id))
  claim every id: ElementId {
    if past.history.has(id) {
      @history.has(id) and identical(@history.value(id), past.history.value(id))
    }
  }

  @history.elements_are_kept(past.history)
  past.tree.order_is_shared(@tree)
}

// Leaving out what the past lacked or had deleted gives what it showed.
proof fn State.past_is_filtered(self, past: State<T>) {
  require @is_valid() and past.is_valid() and @history.extends(past.history)
  claim past.tree.shown()
    == @tree.ids().filter(id => past.history.has(id) and not past.history.deletes(id))
  claim identical(past.contents(), @history.values_of(past.tree.shown()))

  @order_is_kept(past)
  past.shown_are_undeleted()
  filters_combine(@tree.ids(), past.history)
  past.history.values_are_found(past.tree.shown())
}

proof fn filters_combine<T: Owned + Copy>(ids: [ElementId], past: History<T>) {
  decreases ids.size
  claim ids.filter(id => past.has(id)).filter(id => not past.deletes(id))
    == ids.filter(id => past.has(id) and not past.deletes(id))

  if ids.size > 0 { filters_combine(ids[..ids.size - 1], past) }
}

proof fn states_converge<T: Owned + Copy>(a: State<T>, b: State<T>) {
  require a.is_valid()
    and b.is_valid()
    and a.history.extends(b.history)
    and b.history.extends(a.history)
  claim identical(a.contents(), b.contents())

  a.past_is_filtered(b)
  a.shown_are_undeleted()
  a.history.elements_are_kept(b.history)
  b.history.elements_are_kept(a.history)
  prove every id in a.tree.ids() {
    (b.history.has(id) and not b.history.deletes(id)) == not a.history.deletes(id)
  }
}

proof fn State.past_is_shown(self, past: State<T>, version: Version) {
  require @is_valid() and past.is_valid() and @history.extends(past.history)
  require past.history.is_at(version)
  claim @history.is_possible(version)
  claim @history.has_version(version)
  claim identical(@values_at(version, @tree.ids()), past.contents())

  @history.past_is_kept(past.history, version)
  @past_is_filtered(past)
}

// A view grows by the values that one piece of the index had at its version.
proof fn State.view_grows(self, version: Version, at: Int, piece: Piece) {
  require @is_valid() and piece.size > 0 and 0 <= at and at + piece.size <= @tree.order.items.size
  require piece.items() == @tree.order.items[at..at + piece.size]
  claim 0 < at and at - 1 + piece.size <= @tree.ids().size
  claim identical(
    @values_at(version, @tree.ids()[..at - 1 + piece.size]),
    @values_at(version, @tree.ids()[..at - 1])
      + @values_at(version, id_range(piece.first, piece.size)),
  )

  @tree.piece_has_ids(at, piece)
}

proof fn State.values_add_up(self, version: Version, front: [ElementId], back: [ElementId]) {
  claim identical(
    @values_at(version, front + back),
    @values_at(version, front) + @values_at(version, back),
  )
}

proof fn State.descent_is_kept(self, past: State<T>) {
  require @is_valid() and past.is_valid() and @history.extends(past.history)
  claim @tree.is_valid() and every id in past.tree.ids() { past.history.has(id) }
  claim every id: ElementId {
    every top: ElementId {
      if past.history.has(id) {
        @tree.order.has(id)
          and @tree.descends(id, top) == (past.history.has(top) and past.tree.descends(id, top))
          and (past.history.has(top) or not past.tree.descends(id, top))
      }
    }
  }

  @tree_is_kept(past)
  past.tree.descent_is_shared(@tree)
}

proof fn State.tree_is_kept(self, past: State<T>) {
  require @is_valid() and past.is_valid() and @history.extends(past.history)
  claim past.tree.is_part_of(@tree)
}

proof fn State.one_more_value(self, version: Version, ids: [ElementId], at: Int, value: T) {
  require 0 <= at < ids.size and identical(@history.value(ids[at]), some(value))
  claim identical(
    @values_at(version, ids[..at + 1]),
    @values_at(version, ids[..at]) + if @history.shows_at(version, ids[at]) { [value] } else { [] },
  )

  prove ids[..at + 1] == ids[..at] + [ids[at]]

  @values_add_up(version, ids[..at], [ids[at]])
  @history.values_are_found([ids[at]])
}
