// Every edit that a replica has applied, in the order that it applied them, and the inserted
// values. The parts in history/ only read the log.

part history/events, history/updates, history/versions
part proofs/history, proofs/history_deeds
part proofs/history_deleters, proofs/history_updates, proofs/history_versions

import ./core/batch { Batch }
import ./core/deeds {
  Deed, actions_add_up, actions_are_listed, actions_by, are_closed, are_in_order, deeds_of,
  deeds_within, front_is_closed, is_deleted_in, is_inserted_in, is_lowest_in, is_shown_in,
  lowest_deleter_in, run_has_actions, run_is_cut, run_stays_in_order, turns_are_ignored,
  version_has_actions,
}
import ./core/edits {
  Edit, anchor_of, edit_of, inserted_by, insertions, insertions_add_up, is_insertion,
  later_edits_are_ignored, need_of,
}
import ./core/ids { Anchor, ElementId, ReplicaId }
import ./core/items { id_of, is_among }
import ./core/runs { Action, Run }
import ./core/version { Version }

internal type History<T: Owned + Copy> {
  log: List<Entry>,
  authors: Map<ReplicaId, Author<T>>,
  internal readonly edit_count: Size,
}

data Entry {
  run: Run,

  // The edits that are earlier in the log, whoever made them.
  edits_before: Size,

  // The elements that the run's author had inserted before it.
  elements_before: Size,
}

// What the history holds of one replica's edits, which is always its first `edit_count`.
type Author<T: Owned + Copy> {
  edit_count: Size = 0,

  // Indexed by element number.
  values: List<T> = [],

  // Where its runs are in the log.
  entries: List<Size> = [],
}

// Lists everyone's edits, in the order that they took effect.
internal spec fn History.deeds(self) -> List<Deed> { deeds_in(@log) }

// Lists what each of a replica's edits does.
internal spec fn History.actions(self, replica: ReplicaId) -> List<Action> {
  actions_by(@deeds(), replica)
}

// Whether a version has just the first `count` of those.
internal spec fn History.was_at(self, version: Version, count: Int) -> Bool {
  0 <= count <= @deeds().size and every replica: ReplicaId {
    version.count_by(replica) == actions_by(@deeds()[..count], replica).size
  }
}

// Lists the values that a replica has inserted.
internal spec fn History.inserted(self, replica: ReplicaId) -> List<T> {
  if @authors.get(replica) is some(author) { author.values } else { [] }
}

// Returns one replica's edit with this number, if it has been applied.
internal spec fn History.edit_at(self, replica: ReplicaId, number: Int) -> Edit<T>? {
  opaque
  action = try @actions(replica).get(number)
  element = inserted_by(@actions(replica), number)
  Edit { action, value: if is_insertion(action) { @inserted(replica).get(element) } else { none } }
}

// Whether this has every edit that the other has, with the same action and value.
internal spec fn History.has_edits_of(self, other: History<T>) -> Bool {
  every replica: ReplicaId {
    every number: Size {
      if other.edit_at(replica, number) is some(each) {
        identical(@edit_at(replica, number), some(each))
      }
    }
  }
}

// Whether a version names just the edits here.
internal spec fn History.is_at(self, version: Version) -> Bool {
  every replica: ReplicaId { version.count_by(replica) == @count_by(replica) }
}

// Whether all of a version's edits are here.
internal spec fn History.has_version(self, version: Version) -> Bool {
  every replica: ReplicaId { version.count_by(replica) <= @count_by(replica) }
}

internal spec fn History.has(self, id: ElementId) -> Bool { id.number < @inserted(id.replica).size }

internal spec fn History.value(self, id: ElementId) -> T? { @inserted(id.replica).get(id.number) }

internal spec fn History.values_of(self, ids: [ElementId]) -> List<T> {
  opaque
  ids.filter_map(id => @value(id))
}

// Says where an element was inserted.
internal spec fn History.anchor(self, id: ElementId) -> Anchor? {
  opaque
  anchor_of(try insertions(@actions(id.replica)).get(id.number), id)
}

internal spec fn History.deletes(self, id: ElementId) -> Bool {
  opaque
  any replica: ReplicaId { @actions(replica).has(:delete_forward(id)) }
}

// Whether each replica's actions and values here begin with those that the other has.
internal spec fn History.extends(self, other: History<T>) -> Bool {
  every replica: ReplicaId { @extends_for(other, replica) }
}

spec fn History.extends_for(self, other: History<T>, replica: ReplicaId) -> Bool {
  other.actions(replica).is_prefix_of(@actions(replica))
    and other.inserted(replica).size <= @inserted(replica).size
    and identical(other.inserted(replica), @inserted(replica)[..other.inserted(replica).size])
}

// Lists the edits here that are in a version.
spec fn History.deeds_at(self, version: Version) -> List<Deed> { deeds_within(@deeds(), version) }

// Whether a version has the element that each of its edits needs.
internal spec fn History.is_possible(self, version: Version) -> Bool {
  are_closed(@deeds_at(version))
}

// Whether an edit in a version inserts an element, and none deletes it.
internal spec fn History.shows_at(self, version: Version, id: ElementId) -> Bool {
  opaque
  is_shown_in(@deeds_at(version), id)
}

// Returns the lowest identity that deletes an element in a version.
internal spec fn History.deleter_at(self, version: Version, id: ElementId) -> ReplicaId? {
  opaque

  claim is_lowest_in(result, @deeds_at(version), id)

  lowest_deleter_in(@deeds_at(version), id)
}

internal spec fn History.has_need_of(self, action: Action) -> Bool {
  if need_of(action) is some(id) { @has(id) } else { true }
}

// Whether a run is its replica's next, and every element that it needs is here.
internal spec fn History.is_ready(self, run: Run) -> Bool {
  run.first == @count_by(run.replica) and every action in run.actions() { @has_need_of(action) }
}

internal spec fn History.has_recorded(self, was: History<T>, run: Run, values: [T]) -> Bool {
  every replica: ReplicaId {
    if replica == run.replica {
      @actions(replica) == was.actions(replica) + run.actions()
        and identical(@inserted(replica), was.inserted(replica) + values)
    } else {
      @actions(replica) == was.actions(replica)
        and identical(@inserted(replica), was.inserted(replica))
    }
  }
}

internal fn History.new() -> History<T> {
  claim result.is_valid() and result.deeds().is_empty()
  claim every replica: ReplicaId {
    result.actions(replica).is_empty() and result.inserted(replica).is_empty()
  }

  History { log: [], authors: Map(), edit_count: 0 }
}

internal fn History.count_by(self, replica: ReplicaId) -> Size {
  @authors.get(replica)?.edit_count else 0
}

// Returns the values of `count` elements with consecutive ids.
internal fn History.values(self, first: ElementId, count: Size) -> [T] {
  claim first.number + count <= @inserted(first.replica).size
  claim identical(result, @inserted(first.replica)[first.number..first.number + count])

  author = @authors.get(first.replica) else panic("only elements that were inserted are read")
  author.values[first.number..first.number + count]
}

// Returns the run that has one of a replica's edits, and counts the elements that the replica had
// inserted before that run.
internal fn History.run_with(self, replica: ReplicaId, number: Size) -> (Run, Size) {
  proved require @is_valid() and number < @count_by(replica)
  claim result.0.covers(replica, number) and result.0.end() <= @actions(replica).size
  claim @actions(replica)[result.0.first..result.0.end()] == result.0.actions()
  claim result.1 == inserted_by(@actions(replica), result.0.first)

  author = @authors.get(replica) else panic("only edits that were applied are looked up")
  at = author.entries.partition_point(index => @log[index].run.end() <= number)
  proof run_is_found(@log, author.entries, replica, number, at)

  entry = @log[author.entries[at]]
  proof entry_is_placed(@log, author.entries[at])
  (entry.run, entry.elements_before)
}

// Adds a replica's next edits, and the values that they insert.
internal fn History.record(edit self, run: Run, values: [T]) {
  proved require @is_valid() and @is_ready(run)
  claim @is_valid() and @has_recorded(old self, run, values) and values.size == run.inserted_count()
  claim @deeds() == (old self).deeds() + deeds_of(run)

  edit author = @authors.get_or_insert(run.replica, Author {})
  if run.first != author.edit_count or run.inserted_count() != values.size {
    panic("a replica's edits are recorded in order, each insertion with its value")
  }

  if edit @log.last() is some(last) and last.run.joined(run) is some(both) {
    last.run = both
  } else {
    author.entries.push(@log.size)
    @log.push(Entry { run, edits_before: @edit_count, elements_before: author.values.size })
  }

  author.edit_count = run.end()
  author.values.extend(values)
  @edit_count += run.size
  proof recording_keeps_validity(old self, self, run, values)
}

internal fn History.version(self) -> Version {
  claim @is_at(result)

  var version = Version {}
  for replica, author in @authors { version.counts[replica] = author.edit_count }
  version
}

// Returns the version that the log's first `count` edits make up.
internal fn History.version_after(self, count: Size) -> Version {
  proved require @is_valid() and count <= @edit_count
  claim @was_at(result, count)

  proof @deeds_agree()
  spec front = @deeds()[..count]
  var version = Version {}
  for replica, author in @authors {
    invariant every other: ReplicaId {
      version.count_by(other)
        == if @authors.has(other) and not _rest.has(other) {
          actions_by(front, other).size
        } else {
          0
        }
    }

    begun = author.entries.partition_point(index => @log[index].edits_before < count)
    prove @has_author_right(replica)
    proof @share_is_found(replica, count, begun)
    if begun == 0 { continue }

    last = @log[author.entries[begun - 1]]
    version.counts[replica] = last.run.first + min(last.run.size, count - last.edits_before)
  }

  proof front_is_closed(@deeds(), count)
  proof @counts_agree()
  version
}

// Returns how many edits had taken effect when this history was at a version, if it ever was.
internal fn History.count_at(self, version: Version) -> Size? {
  proved require @is_valid()
  claim if result is some(count) { @was_at(version, count) }

  var count = 0
  for _, made in version.counts {
    count += made
    if count > @edit_count { return none }
  }

  if @version_after(count) == version { count } else { none }
}
