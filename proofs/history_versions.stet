// What a history held at an earlier version.

part of history

spec fn flags_of(visibility: Visibility, replica: ReplicaId) -> List<Bool> {
  visibility.get(replica) else []
}

// Whether the flags are right for some edits, which have all that they need.
spec fn are_flags_of(visibility: Visibility, deeds: [Deed]) -> Bool {
  opaque
  are_closed(deeds)
    and (every replica: ReplicaId {
      flags_of(visibility, replica).size == insertions(actions_by(deeds, replica)).size
    })
    and every id: ElementId {
      if is_inserted_in(deeds, id) {
        flags_of(visibility, id.replica)[id.number] != is_deleted_in(deeds, id)
      }
    }
}

// Lists the edits that are in a version, out of the log's first `count` entries.
spec fn History.passed(self, version: Version, count: Int) -> List<Deed> {
  require 0 <= count <= @log.size

  deeds_within(deeds_in(@log[..count]), version)
}

// Says what one more entry adds to those.
proof fn History.version_steps(self, version: Version, at: Int) {
  require @is_valid() and 0 <= at < @log.size

  spec run = @log[at].run
  spec added = deeds_of(run)[..(version.count_by(run.replica) - run.first).clamp(0, run.size)]
  claim @passed(version, at + 1) == @passed(version, at) + added

  run_is_cut(deeds_in(@log[..at]), run, run.size, version)
}

// Whether a run has those of an entry's edits that are in a version.
spec fn is_cut_of(run: Run, entry: Entry, version: Version) -> Bool {
  run.replica == entry.run.replica
    and run.size == min(entry.run.size, version.count_by(run.replica) - entry.run.first)
    and deeds_of(run) == deeds_of(entry.run)[..run.size]
}

proof fn flags_follow(was: Visibility, now: Visibility, before: [Deed], run: Run) {
  spec after = before + deeds_of(run)

  require are_flags_of(was, before) and is_flagged(now, was, run)

  claim are_flags_of(now, after)

  actions_add_up(before, deeds_of(run))
  run_has_actions(run, run.size)
  run.counts_its_insertions()
  run.names_its_targets()
  run.names_its_needs()
  prove every replica: ReplicaId {
    flags_of(now, replica).size == insertions(actions_by(after, replica)).size
  }

  prove every id: ElementId {
    is_deleted_in(after, id)
      == (is_deleted_in(before, id) or run.actions().has(:delete_forward(id)))
  }

  // So nothing has deleted the run's own elements yet, and their flags are rightly set.
  prove every id: ElementId {
    if is_deleted_in(before, id) { is_inserted_in(before, id) }
  }

  prove are_closed(after)
}

// Whether the only change is that a run's targets are cleared, and its insertions are added.
spec fn is_flagged(now: Visibility, was: Visibility, run: Run) -> Bool {
  (if run.newest_need() is some(id) { id.number < flags_of(was, id.replica).size })
    and (every replica: ReplicaId {
      flags_of(now, replica).size
        == flags_of(was, replica).size
          + if replica == run.replica { run.inserted_count() } else { 0 }
    })
    and every id: ElementId {
      if flags_of(now, id.replica).get(id.number) is some(is_set) {
        is_set
          == ((flags_of(was, id.replica).get(id.number) else true)
            and not (run.lowest_target() is some(lowest) and is_among(id, lowest, run.size)))
      }
    }
}

// The log has each element before any edit that needs it, so one that's missing when its turn comes
// isn't in the version at all.
proof fn History.gap_is_final(self, visibility: Visibility, version: Version, at: Int, run: Run) {
  require @is_valid() and 0 <= at < @log.size and are_flags_of(visibility, @passed(version, at))
  require is_cut_of(run, @log[at], version)
  claim if run.newest_need() is some(id) and id.number >= flags_of(visibility, id.replica).size {
    not @is_possible(version)
  }

  if run.newest_need() is some(id) and id.number >= flags_of(visibility, id.replica).size {
    spec earlier = deeds_in(@log[..at])
    spec offset = if run.action is :delete_forward(_) { run.size - 1 } else { 0 }
    spec action = deeds_of(run)[offset].action
    prove @log[at].run.actions()[offset] == action and need_of(action) == id
    entry_is_placed(@log, at)
    version_has_actions(@deeds(), version)
    version_has_actions(earlier, version)
    prove actions_by(@deeds_at(version), run.replica)[@log[at].run.first + offset] == action
    prove @deeds_at(version).has(Deed { author: run.replica, action }) by {
      actions_are_listed(@deeds_at(version))
    }

    prove is_inserted_in(earlier, id) by {
      deed_is_placed(@log, at, offset)
      prove is_inserted_in(@deeds()[..earlier.size + offset], id)
    }

    earlier_log_is_prefix(@log, at, id.replica)
    prove actions_by(@deeds_at(version), id.replica) == actions_by(@passed(version, at), id.replica)
  }
}

// At the version of a history that it extends, a history has just that one's edits.
internal proof fn History.past_is_kept(self, past: History<T>, version: Version) {
  require @is_valid() and past.is_valid() and @extends(past)
  require past.is_at(version)
  claim @is_possible(version)
  claim every id: ElementId {
    @shows_at(version, id) == (past.has(id) and not past.deletes(id))
  }

  past.deeds_agree()
  version_has_actions(@deeds(), version)
  turns_are_ignored(@deeds_at(version), past.deeds())
  front_is_closed(past.deeds(), past.deeds().size)
}

// An element hangs in the same place, and has the same value, in every history that has it.
internal proof fn History.elements_are_kept(self, past: History<T>) {
  require @is_valid() and past.is_valid() and @extends(past)
  claim every id: ElementId {
    if past.has(id) {
      @has(id) and @anchor(id) == past.anchor(id) and identical(@value(id), past.value(id))
    }
  }

  claim every id: ElementId {
    if past.deletes(id) { @deletes(id) }
  }
}

internal proof fn History.edits_are_kept(self, past: History<T>) {
  require past.is_valid() and @extends(past)
  claim @has_edits_of(past)
}

// No edit has been applied without the element that it needs.
internal proof fn History.has_all_needs(self) {
  require @is_valid()
  claim every replica: ReplicaId {
    every action in @actions(replica) { @has_need_of(action) }
  }

  front_is_closed(@deeds(), @deeds().size)
}
