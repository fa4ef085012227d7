// What changed from one version to another, and who changed it.

part of fugue

pub type StepKind = steps.StepKind

// Removes or inserts `values` at `position`, which counts in the list as the steps before this one
// have left it. An insertion is `by` the replica that first inserted the elements. A removal is by
// the lowest identity that deleted them in the second version, or none if that doesn't have them.
pub type Step<T: Owned + Copy> = steps.Step<T>

// Says what becomes of an element, unless both versions show it or neither does.
spec fn State.fate(self, first: Version, second: Version, id: ElementId) -> Fate? {
  match (@history.shows_at(first, id), @history.shows_at(second, id)) {
    (true, false) => Fate { kind: :remove, by: @history.deleter_at(second, id) }
    (false, true) => Fate { kind: :insert, by: id.replica }
    else => none
  }
}

// Lists those of some elements that either version shows, each with its fate.
spec fn State.marks(self, first: Version, second: Version, ids: [ElementId]) -> List<Mark<T>> {
  opaque
  ids.filter_map(id => @mark(first, second, id))
}

spec fn State.mark(self, first: Version, second: Version, id: ElementId) -> Mark<T>? {
  if not @history.shows_at(first, id) and not @history.shows_at(second, id) { return none }
  Mark { value: try @history.value(id), fate: @fate(first, second, id) }
}

// Looking up one edit's element costs about as much as passing over this many in order. So the
// lookups only pay for up to one in so many of the history's edits.
const recent_share = 64

// Returns the steps that turn the view of one version into the view of another, from left to right.
// A version is refused as `view` would refuse it, the first before the second.
//
// From a version that this replica was at lately to its present one, the time that it takes grows
// with the edits in between, and only logarithmically with the history. Otherwise it's about that
// of viewing both.
pub fn Sequence.changes(self, first: Version, second: Version) -> List<Step<T>> fails ViewError {
  claim match @state.refusal(first) else @state.refusal(second) {
    some(:missing_edits) => fails :missing_edits
    some(:impossible_version) => fails :impossible_version
    none => succeeds
  }

  // laws.stet says what follows from this.
  claim if succeeds {
    identical(as_moves(result), moves_of(@state.marks(first, second, @state.tree.ids())))
  }

  history = @state.history
  if history.count_at(first) is some(count)
      and history.edit_count - count <= history.edit_count / recent_share
      and second == @version() {
    proof history.front_is_shown(first, count)
    proof history.front_is_shown(second, history.edit_count)
    return @state.changes_after(count, proof_only(first), proof_only(second))
  }

  before = @visibility_at(first)
  after = @visibility_at(second)
  deleters = history.deleters_at(second)
  @state.compare(Comparison {
    before,
    after,
    deleters,
    first: proof_only(first),
    second: proof_only(second),
  })
}

// What two versions show, and who deleted what in the second.
type Comparison {
  before: Visibility,
  after: Visibility,
  deleters: Deleters,
  first: ProofOnly<Version>,
  second: ProofOnly<Version>,
}

// Finds the steps by going through every element.
fn State.compare(self, comparison: Comparison) -> List<Step<T>> {
  proved require @is_valid() and @is_described_by(comparison)
  claim identical(
    as_moves(result),
    moves_of(@marks(comparison.first, comparison.second, @tree.ids())),
  )

  proof @tree.order.start_is_first()
  proof @tree.ids_are_distinct()
  var writer = StepWriter<T>.new(), position = 0, spot = @tree.order.after(order.start)
  while @tree.order.next_piece(spot) is some((piece, next)) {
    spec at = @tree.order.index(spot)

    invariant @is_written(
      writer,
      position,
      comparison.first,
      comparison.second,
      @tree.ids()[..at - 1],
    )

    proof @tree.piece_has_ids(at, piece)
    position =
      @compare_piece(piece, comparison, proof_only(@tree.ids()[..at - 1]), position, edit writer)
    spot = next
  }

  writer.finish()
}

// Writes those of a piece's elements that just one version shows. Given the piece's position in the
// second version, it returns the position past it.
fn State.compare_piece(
  self,
  piece: Piece,
  comparison: Comparison,
  passed: ProofOnly<List<ElementId>>,
  start: Size,
  edit writer: StepWriter<T>,
) -> Size {
  spec first = comparison.first
  spec second = comparison.second
  spec ids = id_range(piece.first, piece.size)

  proved require @is_described_by(comparison) and @is_written(writer, start, first, second, passed)
  claim @is_written(writer, result, first, second, passed + ids)

  author = piece.first.replica
  before = listed_for(comparison.before, author)
  after = listed_for(comparison.after, author)
  deleters = listed_for(comparison.deleters, author)

  var position = start
  for offset, value in @history.values(piece.first, piece.size) {
    invariant @is_written(writer, position, first, second, passed + ids[..offset])

    proof @one_more_mark(first, second, passed + ids[..offset], ids[offset], value)
    number = piece.first.number + offset
    (was_shown, is_shown) = (before.get(number) == true, after.get(number) == true)
    if was_shown and not is_shown {
      writer.add(Fate { kind: :remove, by: deleters.get(number) else none }, position, value)
    } else if is_shown and not was_shown {
      writer.add(Fate { kind: :insert, by: author }, position, value)
    }

    if is_shown { position += 1 }
  }

  position
}

fn listed_for<V: Owned>(lists: Map<ReplicaId, List<V>>, replica: ReplicaId) -> [V] {
  if lists.get(replica) is some(found) { found[..] } else { [] }
}
