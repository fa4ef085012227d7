// Views of past versions. A later edit never reorders elements, so a view is the present order with
// just the elements that were visible then.

part of fugue

pub type ViewError =
  // The version has edits that haven't taken effect on this replica.
  | missing_edits
  // The version has an edit without one that it depends on, so no replica was ever at it.
  | impossible_version

ViewError is Shown {
  fn text(self) -> Text {
    match self {
      :missing_edits => "the version has edits that this replica lacks"
      :impossible_version => "the version has an edit without one that it depends on"
    }
  }
}

// Returns what any replica at `version` showed. The time that it takes grows with the history.
pub fn Sequence.view(self, version: Version) -> List<T> fails ViewError {
  if not @version().includes(version) { fail :missing_edits }
  visibility = @state.history.visibility_at(version) else fail :impossible_version

  proof @state.basics()
  proof @state.tree.order.start_is_first()
  State { tree, history, .. } = @state
  var shown = List<T>(), spot = tree.order.after(order.start)
  while tree.order.next_piece(spot) is some((piece, next)) {
    invariant tree.order.holds(spot)

    spot = next
    flags = visibility.get(piece.first.replica) else continue
    values = history.values(piece.first, piece.size)
    for number in piece.first.number..min(piece.first.number + piece.size, flags.size) {
      if flags[number] { shown.push(values[number - piece.first.number]) }
    }
  }

  shown
}

// Counts the edits that have taken effect here, whoever made them.
pub fn Sequence.edit_count(self) -> Size { @state.history.edit_count }

// Returns the version that this replica was at when its first `count` edits had taken effect. With
// `view`, that gives a slider over the whole history.
pub fn Sequence.version_after(self, count: Int) -> Version {
  require 0 <= count <= @edit_count()

  @state.history.version_after(count)
}
