// A sequence that replicas edit while apart, and merge by the Fugue algorithm.

pub module

part cursors, encoding, merging, views

import bytes { Anywhere, Bytes }
import cursor
import leb128
import ./core/batch { Batch }
import ./core/envelope
import ./core/history { History }
import ./core/ids { ElementId }
import ./core/order { Spot }
import ./core/run_format { read_runs, write_runs }
import ./core/runs { Action, Run }
import ./core/tree { Tree }
import ./core/version as versions
import ./core/waiting { Waiting }

// Says who made an edit. No two replicas of a sequence may ever have the same one.
pub type ReplicaId = ids.ReplicaId

// A set of edits: for each replica, so many of its first ones. `Version {}` has none.
pub type Version = versions.Version
pub type EditCount = versions.EditCount

// Edits to carry from one replica to others.
pub type Update<T: Owned + Copy> { batch: Batch<T> }

// Counts the edits. Each inserts or deletes one element.
pub fn Update.edit_count(self) -> Int { @batch.edit_count() }

pub fn Update.is_empty(self) -> Bool { @batch.runs.is_empty() }

// There are edits under a replica's identity that it doesn't have, so either two replicas were
// given that identity, or this one was restored from an old save.
pub data UnknownOwnEdits { replica: ReplicaId }

UnknownOwnEdits is Shown {
  fn text(self) -> Text {
    "replica {@replica} lacks edits that were made under its own identity"
  }
}

// One replica of a sequence. It can't be copied, since the copy would edit under the same identity.
pub unique type Sequence<T: Owned + Copy> {
  pub readonly replica: ReplicaId,
  tree: Tree,
  history: History<T>,
  waiting: Waiting<T>,
}

// Makes an empty replica, under an identity that has never been used for this sequence.
pub fn Sequence.new(replica: ReplicaId) -> Sequence<T> {
  Sequence { replica, tree: Tree.new(), history: History.new(), waiting: Waiting.new() }
}

// Brings a replica back from updates that were saved, in any order, such as its latest
// `full_update`. They have to hold every edit that was ever made under this identity. If they might
// not, pass a new identity.
pub fn Sequence.restore(replica: ReplicaId, saved: [Update<T>]) -> Sequence<T>
    fails UnknownOwnEdits {
  var sequence = Sequence<T>.new(replica)
  for update in saved { sequence.receive_all(update) }
  if sequence.waiting.any(run => sequence.is_ahead_of_own(run)) { fail UnknownOwnEdits { replica } }
  sequence
}

// Counts the elements, apart from deleted ones.
pub fn Sequence.size(self) -> Size { @tree.order.size }

pub fn Sequence.get(self, position: Int) -> read T? {
  if 0 <= position < @size() { @history.values(@id_at(position), 1)[0] } else { none }
}

fn Sequence.id_at(self, position: Int) -> ElementId {
  @tree.order.element(@tree.order.spot_at(position)).id
}

// Returns a copy of the elements from `start` up to `end`.
pub fn Sequence.slice(self, start: Int, end: Int) -> List<T> {
  require 0 <= start <= end <= @size()

  var values = List<T>()
  while start + values.size < end {
    position = start + values.size
    piece = @tree.order.stretch(@tree.order.spot_at(position), end - position)
    values.extend(@history.values(piece.first, piece.size))
  }

  values
}

// Returns a copy of all the elements.
pub fn Sequence.list(self) -> List<T> { @slice(0, @size()) }

// Inserts a value, so that it's at `position`.
pub fn Sequence.insert(edit self, position: Int, take value: T) {
  require 0 <= position <= @size()

  @insert_all(position, [value])
}

// Inserts several values, so that the first is at `position`.
pub fn Sequence.insert_all(edit self, position: Int, values: [T]) {
  require 0 <= position <= @size()

  if values.is_empty() { return }

  after_latest = @tree.anchor_after_latest(@replica)
  anchor = @tree.insert_at(position, @replica, values.size)
  @record_own(if anchor == after_latest { :append } else { :insert(anchor) }, values.size, values)
}

// Deletes `count` elements, from `position` on.
pub fn Sequence.delete(edit self, position: Int, count: Int = 1) {
  require 0 <= position <= @size() and 0 <= count <= @size() - position

  var left = count
  while left > 0 {
    piece = @tree.hide_at(position, left)
    @record_own(:delete_forward(piece.first), piece.size, [])
    left -= piece.size
  }
}

fn Sequence.record_own(edit self, action: Action, size: Size, values: [T]) {
  @history.record(
    Run { replica: @replica, first: @history.count_by(@replica), size, action },
    values,
  )
}

// Names the edits that have taken effect here.
pub fn Sequence.version(self) -> Version { @history.version() }

// Returns the edits that have taken effect here and aren't in `version`, whoever made them.
pub fn Sequence.update_since(self, version: Version) -> Update<T> {
  Update { batch: @history.since(version) }
}

// Returns every edit that's here, including those that are waiting. This is what to save.
pub fn Sequence.full_update(self) -> Update<T> {
  var batch = @history.since(Version {})
  @waiting.copy_to(edit batch)
  Update { batch }
}

// Merges an update. Edits that are here already are skipped, and those that depend on one that's
// missing wait for it.
pub fn Sequence.apply(edit self, update: Update<T>) fails UnknownOwnEdits {
  claim if fails { identical(self, old self) }

  // An update that doesn't mention this replica is never refused.
  claim if fails {
    any run in update.batch.runs {
      run.replica == old @replica or run.first_need()?.replica == old @replica
    }
  }

  if update.batch.runs.any(run => @is_ahead_of_own(run)) {
    fail UnknownOwnEdits { replica: @replica }
  }

  @receive_all(update)
}

// Counts the edits that have arrived but can't take effect yet.
pub fn Sequence.waiting_count(self) -> Int { @waiting.edit_count }
