// Views of past versions. A later edit never reorders elements, so a view is the present order with
// just the elements that were visible then.

part of fugue

pub type ViewError =
  // The version has edits that haven't taken effect on this replica.
  | missing_edits
  // The version has an edit without one that it depends on, so no replica was ever at it.
  | impossible_version

ViewError is Shown {
  fn text(self) -> Text {
    match self {
      :missing_edits => "the version has edits that this replica lacks"
      :impossible_version => "the version has an edit without one that it depends on"
    }
  }
}

// Lists the values of those of some elements that were visible at a version.
spec fn State.values_at(self, version: Version, ids: [ElementId]) -> List<T> {
  opaque
  @history.values_of(ids.filter(id => @history.shows_at(version, id)))
}

// Says why a version can't be viewed, if it can't.
spec fn State.refusal(self, version: Version) -> ViewError? {
  if not @history.has_version(version) { return :missing_edits }
  if @history.is_possible(version) { none } else { :impossible_version }
}

// Returns what any replica at `version` showed. The time that it takes grows with the history.
pub fn Sequence.view(self, version: Version) -> List<T> fails ViewError {
  spec is_here = @state.history.has_version(version)

  claim (fails :missing_edits) == not is_here
  claim succeeds == (is_here and @state.history.is_possible(version))
  claim if succeeds {
    identical(result, @state.values_at(version, @state.tree.ids()))
  }

  // If any replica was ever at this version, and its edits are here, the view is what it showed.
  claim every past: Sequence<T> {
    if @has_edits_of(past) and past.state.history.is_at(version) {
      succeeds and identical(result, past.state.contents())
    }
  } by {
    if @has_edits_of(past) and past.state.history.is_at(version) {
      @state.edits_extend(past.state)
      @state.past_is_shown(past.state, version)
    }
  }

  tree = @state.tree
  visibility = @visibility_at(version)

  proof tree.order.start_is_first()
  proof tree.ids_are_distinct()
  var shown = List<T>(), spot = tree.order.after(order.start)
  while tree.order.next_piece(spot) is some((piece, next)) {
    spec at = tree.order.index(spot)

    invariant identical(shown, @state.values_at(version, tree.ids()[..at - 1]))

    proof @state.view_grows(version, at, piece)
    @state.show_piece(piece, visibility, proof_only(version), edit shown)
    spot = next
  }

  shown
}

// Works out which elements a version shows, or why it can't be viewed.
fn Sequence.visibility_at(self, version: Version) -> Visibility fails ViewError {
  if not @version().includes(version) { fail :missing_edits }
  @state.history.visibility_at(version) else fail :impossible_version
}

// Adds those of a piece's values that were visible at a version.
fn State.show_piece(
  self,
  piece: Piece,
  visibility: Visibility,
  version: ProofOnly<Version>,
  edit shown: List<T>,
) {
  spec ids = id_range(piece.first, piece.size)

  proved require @history.is_visibility_at(visibility, version)
  claim identical(shown, old shown + @values_at(version, ids))

  values = @history.values(piece.first, piece.size)
  flags = if visibility.get(piece.first.replica) is some(found) { found[..] } else { [] }
  for offset, value in values {
    invariant identical(shown, old shown + @values_at(version, ids[..offset]))

    if flags.get(piece.first.number + offset) == true { shown.push(value) }
    proof @one_more_value(version, ids, offset, value)
  }

  prove ids[..values.size] == ids
}

// Counts the edits that have taken effect here, whoever made them.
pub fn Sequence.edit_count(self) -> Size { @state.history.edit_count }

// Returns the version that this replica was at when its first `count` edits had taken effect. With
// `view`, that gives a slider over the whole history.
pub fn Sequence.version_after(self, count: Int) -> Version {
  require 0 <= count <= @edit_count()
  claim @state.history.was_at(result, count)

  @state.history.version_after(count)
}
