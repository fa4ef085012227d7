// What a history held at an earlier version.

part of history

// Lists what those of a replica's edits in a log do that are in a version.
spec fn actions_within(log: [Entry], version: Version, replica: ReplicaId) -> List<Action> {
  opaque

  claim result
    == actions_in(log, replica)[..min(version.count_by(replica), actions_in(log, replica).size)]

  all = actions_in(log, replica)
  all[..min(version.count_by(replica), all.size)]
}

spec fn is_inserted_within(log: [Entry], version: Version, id: ElementId) -> Bool {
  id.number < insertions(actions_within(log, version, id.replica)).size
}

spec fn is_deleted_within(log: [Entry], version: Version, id: ElementId) -> Bool {
  opaque
  any replica: ReplicaId {
    actions_within(log, version, replica).has(:delete_forward(id))
  }
}

spec fn is_closed_within(log: [Entry], version: Version) -> Bool {
  opaque
  every replica: ReplicaId {
    every action in actions_within(log, version, replica) {
      if need_of(action) is some(id) { is_inserted_within(log, version, id) }
    }
  }
}

spec fn flags_of(visibility: Visibility, replica: ReplicaId) -> List<Bool> {
  visibility.get(replica) else []
}

// Whether the flags are right for the edits of a log that are in a version.
spec fn are_flags_of(visibility: Visibility, log: [Entry], version: Version) -> Bool {
  opaque
  is_closed_within(log, version)
    and (every replica: ReplicaId {
      flags_of(visibility, replica).size == insertions(actions_within(log, version, replica)).size
    })
    and every id: ElementId {
      if is_inserted_within(log, version, id) {
        flags_of(visibility, id.replica)[id.number] != is_deleted_within(log, version, id)
      }
    }
}

// Says what one more entry adds to the edits that are in a version.
proof fn version_steps(log: [Entry], version: Version, at: Int) {
  require is_counted(log) and 0 <= at < log.size

  spec run = log[at].run
  spec added = run.actions()[..(version.count_by(run.replica) - run.first).clamp(0, run.size)]
  claim every replica: ReplicaId {
    actions_within(log[..at + 1], version, replica)
      == actions_within(log[..at], version, replica)
        + if replica == run.replica { added } else { [] }
  }

  log_steps(log, at)
  prove run.first == actions_in(log[..at], run.replica).size
}

proof fn flags_stay(visibility: Visibility, log: [Entry], version: Version, at: Int) {
  require is_counted(log) and 0 <= at < log.size and are_flags_of(visibility, log[..at], version)
  require version.count_by(log[at].run.replica) <= log[at].run.first
  claim are_flags_of(visibility, log[..at + 1], version)

  prove every replica: ReplicaId {
    actions_within(log[..at + 1], version, replica) == actions_within(log[..at], version, replica)
  }

  prove is_closed_within(log[..at + 1], version)
}

// Whether a run has those of an entry's edits that are in a version.
spec fn is_cut_of(run: Run, entry: Entry, version: Version) -> Bool {
  run.replica == entry.run.replica
    and run.size == min(entry.run.size, version.count_by(run.replica) - entry.run.first)
    and run.actions() == entry.run.actions()[..run.size]
}

proof fn flags_follow(
  was: Visibility,
  now: Visibility,
  log: [Entry],
  version: Version,
  at: Int,
  run: Run,
) {
  require is_counted(log) and 0 <= at < log.size and are_flags_of(was, log[..at], version)
  require is_cut_of(run, log[at], version) and is_flagged(now, was, run)
  claim are_flags_of(now, log[..at + 1], version)

  spec before = log[..at]
  spec after = log[..at + 1]
  version_steps(log, version, at)
  run.counts_its_insertions()
  run.names_its_targets()
  run.names_its_needs()
  prove actions_within(after, version, run.replica)
    == actions_within(before, version, run.replica) + run.actions()

  prove every id: ElementId {
    is_deleted_within(after, version, id)
      == (is_deleted_within(before, version, id) or run.actions().has(:delete_forward(id)))
  }

  prove is_closed_within(before, version)
  prove every id: ElementId {
    if is_deleted_within(before, version, id) { is_inserted_within(before, version, id) }
  }

  prove is_closed_within(after, version)
}

// Whether the only change is that a run's targets are cleared, and its insertions are added.
spec fn is_flagged(now: Visibility, was: Visibility, run: Run) -> Bool {
  (if run.newest_need() is some(id) { id.number < flags_of(was, id.replica).size })
    and (every replica: ReplicaId {
      flags_of(now, replica).size
        == flags_of(was, replica).size
          + if replica == run.replica { run.inserted_count() } else { 0 }
    })
    and every id: ElementId {
      if flags_of(now, id.replica).get(id.number) is some(is_set) {
        is_set
          == ((flags_of(was, id.replica).get(id.number) else true)
            and not (run.lowest_target() is some(lowest) and is_among(id, lowest, run.size)))
      }
    }
}

// The log has each element before any edit that needs it, so one that's missing when its turn comes
// isn't in the version at all.
proof fn gap_is_final(visibility: Visibility, log: [Entry], version: Version, at: Int, run: Run) {
  require is_counted(log) and 0 <= at < log.size and are_flags_of(visibility, log[..at], version)
  require are_in_order(deeds_in(log)) and is_cut_of(run, log[at], version)
  claim if run.newest_need() is some(id) and id.number >= flags_of(visibility, id.replica).size {
    not is_closed_within(log, version)
  }

  if run.newest_need() is some(id) and id.number >= flags_of(visibility, id.replica).size {
    spec offset = if run.action is :delete_forward(_) { run.size - 1 } else { 0 }
    spec action = log[at].run.actions()[offset]
    prove run.actions()[offset] == action and need_of(action) == id
    entry_is_placed(log, at)
    prove actions_within(log, version, run.replica)[log[at].run.first + offset] == action
    deed_is_placed(log, at, offset)
    prove is_inserted_in(deeds_in(log)[..deeds_in(log[..at]).size + offset], id)
    prove is_inserted_in(deeds_in(log[..at]), id)
    earlier_log_is_prefix(log, at, id.replica)
    prove actions_within(log, version, id.replica) == actions_within(log[..at], version, id.replica)
  }
}

// At the version of a history that it extends, a history has just that one's edits.
internal proof fn History.past_is_kept(self, past: History<T>, version: Version) {
  require @is_valid() and past.is_valid() and @extends(past)
  require past.is_at(version)
  claim @is_possible(version)
  claim every id: ElementId {
    @shows_at(version, id) == (past.has(id) and not past.deletes(id))
  }

  prove every replica: ReplicaId {
    actions_within(@log, version, replica) == past.actions(replica)
  }

  past.has_all_needs()
  past.counts_agree()
}

// An element hangs in the same place, and has the same value, in every history that has it.
internal proof fn History.elements_are_kept(self, past: History<T>) {
  require @is_valid() and past.is_valid() and @extends(past)
  claim every id: ElementId {
    if past.has(id) {
      @has(id) and @anchor(id) == past.anchor(id) and identical(@value(id), past.value(id))
    }
  }

  claim every id: ElementId {
    if past.deletes(id) { @deletes(id) }
  }
}

internal proof fn History.edits_are_kept(self, past: History<T>) {
  require past.is_valid() and @extends(past)
  claim @has_edits_of(past)
}

// No edit has been applied without the element that it needs.
internal proof fn History.has_all_needs(self) {
  require @is_valid()
  claim every replica: ReplicaId {
    every action in @actions(replica) { @has_need_of(action) }
  }

  @counts_agree()
  front_is_closed(@deeds(), @deeds().size)
  actions_are_listed(@deeds())
}
