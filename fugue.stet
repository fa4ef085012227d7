// A sequence that replicas edit while apart, and merge by the Fugue algorithm.

pub module

part changes
part contradictions
part cursors
part encoding
part forecast
part laws
part merging
part recent
part views
part proofs/catching_up
part proofs/changes
part proofs/contradictions
part proofs/forecast
part proofs/laws
part proofs/merging
part proofs/recent
part proofs/state

import bytes { Anywhere, Bytes }
import cursor
import leb128
import ./core/batch { Batch }
import ./core/deeds {
  Deed, actions_add_up, actions_by, are_in_order, deeds_are_caught_up, deeds_of, front_is_closed,
  has_need_in, is_deleted_in, is_inserted_in, is_lowest_in, is_shown_in, only_stop,
  run_stays_in_order,
}
import ./core/edits {
  Edit, EditId, anchor_of, do_the_same, edit_ids, inserted_by, insertions, is_insertion, need_of,
}
import ./core/envelope
import ./core/ids { Anchor, ElementId, number_limit }
import ./core/items { chain_is_shown, id_of, id_range, shown_ids_follow, spliced, visible_count }
import ./core/marks {
  Mark, carried_out, draft_of, firsts, moves_lead_to_the_second, moves_of, seconds,
}
import ./core/pieces { Piece }
import ./core/redeletions { Redeletions }
import ./core/run_format { read_runs, write_runs }
import ./core/runs { Action, Run }
import ./core/steps { Fate, StepWriter, as_moves, moves_tell_steps }
import ./core/version as versions
import ./history { Deleters, Event, History, Visibility }
import ./order { Spot }
import ./tree { Tree }
import ./waiting { Waiting }

// Says who made an edit. No two replicas of a sequence may ever have the same one.
pub type ReplicaId = ids.ReplicaId

// A set of edits: for each replica, so many of its first ones. `Version {}` has none.
pub type Version = versions.Version
pub type EditCount = versions.EditCount

// Edits to carry from one replica to others.
pub type Update<T: Owned + Copy> { batch: Batch<T> }

// Counts the edits. Each inserts or deletes one element.
pub fn Update.edit_count(self) -> Int { @batch.edit_count() }

pub fn Update.is_empty(self) -> Bool { @batch.runs.is_empty() }

// There are edits under a replica's identity that haven't taken effect on it. Either two replicas
// were given that identity, or this one's save is old, or lacks an edit that its own depend on.
pub data UnknownOwnEdits { replica: ReplicaId }

UnknownOwnEdits is Shown {
  fn text(self) -> Text {
    "replica {@replica} lacks edits that were made under its own identity, or that those depend on"
  }
}

// An update was refused, since one of its edits has the identity and number of one that's here, but
// does something else. That identity has been reused, or an edit is forged. If there are several
// such identities, this is the lowest.
pub data Contradiction { replica: ReplicaId }

Contradiction is Shown {
  fn text(self) -> Text {
    "the update contradicts an edit that replica {@replica} made"
  }
}

// An update was refused, since it would have left this many edits waiting.
pub data TooManyWaiting { count: Int }

TooManyWaiting is Shown {
  fn text(self) -> Text {
    "the update would leave {@count.with_noun("edit", "edits")} waiting, which is over the limit"
  }
}

// One replica of a sequence. It can't be copied, since the copy would edit under the same identity.
pub unique type Sequence<T: Owned + Copy> { pub readonly replica: ReplicaId, state: State<T> }
  claim @state.is_valid() and @state.is_settled() and @state.leaves_room_for(@replica)
  claim every method { @replica == old @replica }

// This is a type of its own so that a helper can be given it partway through a change.
type State<T: Owned + Copy> {
  tree: Tree,
  history: History<T>,
  waiting: Waiting<T>,
  redeletions: Redeletions,
}

fn State.new() -> State<T> {
  claim result.is_valid() and result.is_settled() and result.contents().is_empty()
  claim every replica: ReplicaId {
    every number: Size { result.edit_at(replica, number) is none }
  }

  waiting = Waiting<T>.new()
  proof waiting.count_tells()
  State { tree: Tree.new(), history: History.new(), waiting, redeletions: Redeletions.new() }
}

// The plain list that a replica stands for, which `list` returns.
spec fn State.contents(self) -> List<T> { @history.values_of(@tree.shown()) }

// Returns one replica's edit with this number, if it's here, whether applied or waiting.
spec fn State.edit_at(self, replica: ReplicaId, number: Int) -> Edit<T>? {
  @history.edit_at(replica, number) else @waiting.edit_at(replica, number)
}

spec fn State.action_at(self, replica: ReplicaId, number: Int) -> Action? {
  @edit_at(replica, number)?.action
}

// Whether this holds every edit that the other holds, with the same action and value.
spec fn State.holds_edits_of(self, other: State<T>) -> Bool {
  every replica: ReplicaId {
    every number: Size {
      if other.edit_at(replica, number) is some(each) {
        identical(@edit_at(replica, number), some(each))
      }
    }
  }
}

// Whether the edits here are just the earlier ones and a batch's.
spec fn State.has_merged(self, was: State<T>, batch: Batch<T>) -> Bool {
  every replica: ReplicaId {
    every number: Size {
      if @edit_at(replica, number) is some(each) {
        identical(was.edit_at(replica, number), some(each)) or batch.carries(replica, number, each)
      } else {
        was.edit_at(replica, number) is none and not batch.covers(replica, number)
      }
    }
  }
}

// Whether one replica has made `count` more edits, and all the other edits are as they were.
spec fn State.has_made(self, was: State<T>, own: ReplicaId, count: Int) -> Bool {
  @history.extends(was.history) and identical(@waiting, was.waiting) and every replica: ReplicaId {
    @history.count_by(replica)
      == was.history.count_by(replica) + if replica == own { count } else { 0 }
  }
}

// Makes an empty replica, under an identity that has never been used for this sequence.
pub fn Sequence.new(replica: ReplicaId) -> Sequence<T> {
  claim result.replica == replica
  claim result.state.contents().is_empty() and result.state.history.is_at(Version {})

  Sequence { replica, state: State.new() }
}

// Brings a replica back from updates that were saved, in any order, such as its latest
// `full_update`. They have to hold every edit that was ever made under this identity, and the edits
// that those depend on. If they might not, pass a new identity.
pub fn Sequence.restore(replica: ReplicaId, saved: [Update<T>]) -> Sequence<T>
    fails UnknownOwnEdits {
  // It has just the edits that were saved.
  claim if succeeds { result.replica == replica and result.state.is_made_of(saved) }

  // An identity that the saves don't mention is never refused, so taking a new one always works.
  claim if fails {
    any update in saved {
      any run in update.batch.runs { run.mentions(replica) }
    }
  }

  var state = State<T>.new()
  for update in saved { state.receive_all(update.batch) }

  early = state.waiting.run_list()
  proof state.runs_were_saved(saved, replica, early)
  if early.any(run => state.is_ahead_of(replica, run)) { fail UnknownOwnEdits { replica } }

  proof state.runs_leave_room(replica, early)
  Sequence { replica, state }
}

spec fn State.is_made_of(self, saved: [Update<T>]) -> Bool {
  every replica: ReplicaId {
    every number: Size {
      match @edit_at(replica, number) {
        some(each) => any update in saved { update.batch.carries(replica, number, each) }
        none => every update in saved { not update.batch.covers(replica, number) }
      }
    }
  }
}

// Counts the elements, apart from deleted ones.
pub fn Sequence.size(self) -> Size {
  claim result == @state.contents().size

  proof @state.basics()
  @state.tree.order.size
}

pub fn Sequence.get(self, position: Int) -> read T? {
  claim identical(result, @state.contents().get(position))

  proof @state.basics()
  if 0 <= position < @size() { @state.history.values(@id_at(position), 1)[0] } else { none }
}

fn Sequence.id_at(self, position: Int) -> ElementId {
  claim 0 <= position < @state.tree.shown().size and result == @state.tree.shown()[position]

  order = @state.tree.order
  spot = order.spot_at(position)
  id = order.element(spot).id
  proof @state.tree.element_is_placed(order.index(spot), id)
  id
}

// Returns a copy of the elements from `start` up to `end`.
pub fn Sequence.slice(self, start: Int, end: Int) -> List<T> {
  require 0 <= start <= end <= @size()
  claim identical(result, @state.contents()[start..end])

  State { tree, history, .. } = @state
  var values = List<T>()
  while start + values.size < end {
    position = start + values.size
    spot = tree.order.spot_at(position)
    piece = tree.order.stretch(spot, end - position)
    values.extend(history.values(piece.first, piece.size))
    proof @state.piece_is_shown(tree.order.index(spot), piece)
  }

  values
}

// Returns a copy of all the elements.
pub fn Sequence.list(self) -> List<T> {
  claim identical(result, @state.contents())

  @slice(0, @size())
}

// Inserts a value, so that it's at `position`.
pub fn Sequence.insert(edit self, position: Int, take value: T) {
  spec first = id_of(old @replica, (old @state).history.inserted(old @replica).size)

  require 0 <= position <= @size()
  claim identical(
    @state.contents(),
    spliced((old @state).contents(), position, position, [old value]),
  )

  claim @state.has_made(old @state, @replica, 1)
  claim @state.tree.has_typed(old @state.tree, position, first, 1)
    and @state.tree.shown()[position] == first

  @insert_all(position, [value])
}

// Inserts several values, so that the first is at `position`.
pub fn Sequence.insert_all(edit self, position: Int, values: [T]) {
  spec first = id_of(old @replica, (old @state).history.inserted(old @replica).size)

  require 0 <= position <= @size()
  claim identical(@state.contents(), spliced((old @state).contents(), position, position, values))
  claim @state.has_made(old @state, @replica, values.size)

  // Typing on, forwards or backwards, keeps a run in the subtree of its first element.
  claim if values.size > 0 {
    @state.tree.has_typed(old @state.tree, position, first, values.size)
      and @state.tree.shown()[position..position + values.size] == id_range(first, values.size)
  }

  if values.is_empty() { return }

  spec was = @state
  spec ids = id_range(first, values.size)
  proof was.basics()
  after_latest = @state.tree.anchor_after_latest(@replica)
  anchor = @state.tree.insert_at(position, @replica, values.size)
  run = @state.next_run(
    @replica,
    if anchor == after_latest { :append } else { :insert(anchor) },
    values.size,
  )
  @state.history.record(run, values)

  proof {
    run_keeps_step(was, @state, run, values)
    own_edits_settle(was, @state, run, values)
    @state.history.values_are_found(ids)
    contents_follow(was, @state, position, position, ids)
    prove identical(@state.history.values_of(ids), values)
  }
}

// Deletes `count` elements, from `position` on.
pub fn Sequence.delete(edit self, position: Int, count: Int = 1) {
  spec before = (old @state).contents()

  require 0 <= position <= @size() and 0 <= count <= @size() - position
  claim identical(@state.contents(), spliced(before, position, position + count, []))
  claim @state.has_made(old @state, @replica, count)

  var left = count
  while left > 0 {
    invariant 0 <= left <= count and @state.has_made(old @state, @replica, count - left)
    invariant @state.is_valid() and @state.is_settled() and @state.leaves_room_for(@replica)
    invariant identical(@state.contents(), spliced(before, position, position + count - left, []))

    spec was = @state
    piece = @state.tree.hide_at(position, left)
    run = @state.next_run(@replica, :delete_forward(piece.first), piece.size)
    @state.history.record(run, [])
    left -= piece.size

    proof run_keeps_step(was, @state, run, [])
    proof own_edits_settle(was, @state, run, [])
    proof contents_follow(was, @state, position, position + piece.size, [])
  }
}

fn State.next_run(self, replica: ReplicaId, action: Action, size: Size) -> Run {
  Run { replica, first: @history.count_by(replica), size, action }
}

// Names the edits that have taken effect here.
pub fn Sequence.version(self) -> Version {
  claim @state.history.is_at(result)

  @state.history.version()
}

// Returns the edits that have taken effect here and aren't in `version`, whoever made them.
pub fn Sequence.update_since(self, version: Version) -> Update<T> {
  claim @state.history.is_update(result.batch, version)

  Update { batch: @state.history.since(version) }
}

// Returns every edit that's here, including those that are waiting. This is what to save.
pub fn Sequence.full_update(self) -> Update<T> {
  claim every replica: ReplicaId {
    every number: Size {
      every each: Edit<T> {
        result.batch.carries(replica, number, each)
          == identical(@state.edit_at(replica, number), some(each))
      }
    }
  }

  proof @state.edits_are_applied_or_waiting()
  var batch = @state.history.since(Version {})
  @state.waiting.copy_to(edit batch)
  Update { batch }
}

// Merges an update. Edits that are here already are skipped, and those that depend on one that's
// missing wait for it. The whole update is refused if it shows that this replica lacks edits of its
// own, or else if it contradicts an edit that's here.
pub fn Sequence.apply(edit self, update: Update<T>) fails UnknownOwnEdits | Contradiction {
  claim if (old self).is_behind(update) {
    fails UnknownOwnEdits { .. }
  } else if (old @state).is_contradicted_by(update.batch) {
    fails Contradiction { replica }
      and (old @state).is_lowest_contradicted(replica, update.batch.runs)
  } else {
    succeeds
  }

  claim if fails { identical(self, old self) } else { @has_taken_in(old self, update) }

  // What a limit goes by is just what's left waiting.
  claim if succeeds and (old @state).waiting_after(update.batch) returns count {
    count == @waiting_count()
  }

  @check_identities(update)
  @take_in(update)
}

// Merges an update as `apply` does, unless that would leave more edits waiting than `limit`, and
// also more than are waiting now. A refused update isn't kept, so ask its sender to catch you up.
pub fn Sequence.apply_limited(edit self, update: Update<T>, limit: Int)
    fails UnknownOwnEdits | Contradiction | TooManyWaiting {
  spec allowed = max(limit, old @state.waiting.edit_count)

  require limit >= 0
  claim if (old self).is_behind(update) {
    fails UnknownOwnEdits { .. }
  } else if (old @state).is_contradicted_by(update.batch) {
    fails Contradiction { replica }
      and (old @state).is_lowest_contradicted(replica, update.batch.runs)
  } else if (old @state).waiting_after(update.batch) returns count {
    if count > allowed {
      fails TooManyWaiting { count: given } and given == count
    } else {
      succeeds and @waiting_count() == count
    }
  }

  claim if fails { identical(self, old self) } else { @has_taken_in(old self, update) }
  claim @waiting_count() <= allowed

  @check_identities(update)
  count = @state.waiting_after(update.batch)
  if count > limit and count > @waiting_count() { fail TooManyWaiting { count } }

  @take_in(update)
}

// Whether an update has an edit, or needs an element, that's under this replica's own identity and
// that it doesn't have.
spec fn Sequence.is_behind(self, update: Update<T>) -> Bool {
  any run in update.batch.runs {
    (run.replica == @replica and run.end() > @state.history.count_by(@replica))
      or run.actions().any(action => @state.lacks_own(@replica, action))
  }
}

// Whether the edits here are just the earlier ones and an update's. Those that had taken effect are
// as they were, and even one that was waiting has kept its action.
spec fn Sequence.has_taken_in(self, was: Sequence<T>, update: Update<T>) -> Bool {
  @state.has_merged(was.state, update.batch)
    and @has_edits_of(was)
    and @state.keeps_actions_of(was.state)
}

// Refuses an update that shows an identity to have been reused, whether this one's or another.
fn Sequence.check_identities(self, update: Update<T>) fails UnknownOwnEdits | Contradiction {
  proof @state.newest_needs_tell(@replica, update.batch.runs)
  if update.batch.runs.any(run => @state.is_ahead_of(@replica, run)) {
    fail UnknownOwnEdits { replica: @replica }
  }

  if @state.lowest_contradicted(update.batch.runs) is some(replica) {
    fail Contradiction { replica }
  }
}

// Merges an update that has passed every check. It can't fail, so a refusal never leaves part of an
// update behind.
fn Sequence.take_in(edit self, update: Update<T>) {
  proved require not @is_behind(update) and not @state.is_contradicted_by(update.batch)
  claim @has_taken_in(old self, update)
  claim if (old @state).waiting_after(update.batch) returns count { count == @waiting_count() }

  proof @state.newest_needs_tell(@replica, update.batch.runs)
  @state.receive_all(update.batch)
  proof merging_leaves_room(old @state, @state, @replica, update.batch)
  proof @state.history.edits_are_kept(old @state.history)
  proof forecast_is_exact(old @state, @state, update.batch.runs)
}

// Counts the edits that have arrived but can't take effect yet.
pub fn Sequence.waiting_count(self) -> Int {
  claim result == @state.waiting.ids().size()

  @state.waiting.edit_count
}
