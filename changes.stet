// What changed from one version to another, and who changed it.

part of fugue

pub type StepKind = steps.StepKind

// Removes or inserts `values` at `position`, which counts in the list as the steps before this one
// have left it. An insertion is `by` the replica that first inserted the elements. A removal is by
// the lowest identity that deleted them in the second version, or none if that doesn't have them.
pub type Step<T: Owned + Copy> = steps.Step<T>

// Looking up one edit's element costs about as much as passing over this many in order. So the
// lookups only pay for up to one in so many of the history's edits.
const recent_share = 64

// Returns the steps that turn the view of one version into the view of another, from left to right.
// A version is refused as `view` would refuse it, the first before the second.
//
// From a version that this replica was at lately to its present one, the time that it takes grows
// with the edits in between, and only logarithmically with the history. Otherwise it's about that
// of viewing both.
pub fn Sequence.changes(self, first: Version, second: Version) -> List<Step<T>> fails ViewError {
  history = @state.history
  if history.count_at(first) is some(count)
      and history.edit_count - count <= history.edit_count / recent_share
      and second == @version() {
    return @state.changes_after(count)
  }

  before = @visibility_at(first)
  after = @visibility_at(second)
  @state.compare(Comparison { before, after, deleters: history.deleters_at(second) })
}

// What two versions show, and who deleted what in the second.
type Comparison { before: Visibility, after: Visibility, deleters: Deleters }

// Finds the steps by going through every element.
fn State.compare(self, comparison: Comparison) -> List<Step<T>> {
  var writer = StepWriter<T>.new(), position = 0, spot = @tree.order.after(order.start)
  while @tree.order.next_piece(spot) is some((piece, next)) {
    position = @compare_piece(piece, comparison, position, edit writer)
    spot = next
  }

  writer.finish()
}

// Writes those of a piece's elements that just one version shows. Given the piece's position in the
// second version, it returns the position past it.
fn State.compare_piece(
  self,
  piece: Piece,
  comparison: Comparison,
  start: Size,
  edit writer: StepWriter<T>,
) -> Size {
  author = piece.first.replica
  before = listed_for(comparison.before, author)
  after = listed_for(comparison.after, author)
  deleters = listed_for(comparison.deleters, author)

  var position = start
  for offset, value in @history.values(piece.first, piece.size) {
    number = piece.first.number + offset
    (was_shown, is_shown) = (before.get(number) == true, after.get(number) == true)
    if was_shown and not is_shown {
      writer.add(Fate { kind: :remove, by: deleters.get(number) else none }, position, value)
    } else if is_shown and not was_shown {
      writer.add(Fate { kind: :insert, by: author }, position, value)
    }

    if is_shown { position += 1 }
  }

  position
}

fn listed_for<V: Owned>(lists: Map<ReplicaId, List<V>>, replica: ReplicaId) -> [V] {
  if lists.get(replica) is some(found) { found[..] } else { [] }
}
