// What a history held at an earlier version.

part of history

// Lists what those of a replica's edits in a log do that are in a version.
spec fn actions_within(log: [Entry], version: Version, replica: ReplicaId) -> List<Action> {
  opaque

  claim result
    == actions_in(log, replica)[..min(version.count_by(replica), actions_in(log, replica).size)]

  all = actions_in(log, replica)
  all[..min(version.count_by(replica), all.size)]
}

spec fn is_inserted_within(log: [Entry], version: Version, id: ElementId) -> Bool {
  id.number < insertions(actions_within(log, version, id.replica)).size
}

spec fn is_deleted_within(log: [Entry], version: Version, id: ElementId) -> Bool {
  opaque
  any replica: ReplicaId {
    actions_within(log, version, replica).has(:delete_forward(id))
  }
}

spec fn is_closed_within(log: [Entry], version: Version) -> Bool {
  opaque
  every replica: ReplicaId {
    every action in actions_within(log, version, replica) {
      if need_of(action) is some(id) { is_inserted_within(log, version, id) }
    }
  }
}

spec fn flags_of(visibility: Visibility, replica: ReplicaId) -> List<Bool> {
  visibility.get(replica) else []
}

// Whether the flags are right for the edits of a log that are in a version.
spec fn are_flags_of(visibility: Visibility, log: [Entry], version: Version) -> Bool {
  opaque
  is_closed_within(log, version)
    and (every replica: ReplicaId {
      flags_of(visibility, replica).size == insertions(actions_within(log, version, replica)).size
    })
    and every id: ElementId {
      if is_inserted_within(log, version, id) {
        flags_of(visibility, id.replica)[id.number] != is_deleted_within(log, version, id)
      }
    }
}

// Says what one more entry adds to the edits that are in a version.
proof fn version_steps(log: [Entry], version: Version, at: Int) {
  require is_in_order(log) and 0 <= at < log.size

  spec run = log[at].run
  spec added = run.actions()[..(version.count_by(run.replica) - run.first).clamp(0, run.size)]
  claim every replica: ReplicaId {
    actions_within(log[..at + 1], version, replica)
      == actions_within(log[..at], version, replica)
        + if replica == run.replica { added } else { [] }
  }
}

proof fn flags_stay(visibility: Visibility, log: [Entry], version: Version, at: Int) {
  require is_in_order(log) and 0 <= at < log.size and are_flags_of(visibility, log[..at], version)
  require version.count_by(log[at].run.replica) <= log[at].run.first
  claim are_flags_of(visibility, log[..at + 1], version)

  prove every replica: ReplicaId {
    actions_within(log[..at + 1], version, replica) == actions_within(log[..at], version, replica)
  }

  prove is_closed_within(log[..at + 1], version)
}

// Whether a run has those of an entry's edits that are in a version.
spec fn is_cut_of(run: Run, entry: Entry, version: Version) -> Bool {
  run.replica == entry.run.replica
    and run.size == min(entry.run.size, version.count_by(run.replica) - entry.run.first)
    and run.actions() == entry.run.actions()[..run.size]
}

proof fn flags_follow(
  was: Visibility,
  now: Visibility,
  log: [Entry],
  version: Version,
  at: Int,
  run: Run,
) {
  require is_in_order(log) and 0 <= at < log.size and are_flags_of(was, log[..at], version)
  require is_cut_of(run, log[at], version) and is_flagged(now, was, run)
  claim are_flags_of(now, log[..at + 1], version)

  spec before = log[..at]
  spec after = log[..at + 1]
  version_steps(log, version, at)
  run.counts_its_insertions()
  run.names_its_targets()
  run.names_its_needs()
  prove actions_within(after, version, run.replica)
    == actions_within(before, version, run.replica) + run.actions()

  prove every id: ElementId {
    is_deleted_within(after, version, id)
      == (is_deleted_within(before, version, id) or run.actions().has(:delete_forward(id)))
  }

  prove is_closed_within(before, version)
  prove every id: ElementId {
    if is_deleted_within(before, version, id) { is_inserted_within(before, version, id) }
  }

  prove is_closed_within(after, version)
}

// Whether the only change is that a run's targets are cleared, and its insertions are added.
spec fn is_flagged(now: Visibility, was: Visibility, run: Run) -> Bool {
  (if run.newest_need() is some(id) { id.number < flags_of(was, id.replica).size })
    and (every replica: ReplicaId {
      flags_of(now, replica).size
        == flags_of(was, replica).size
          + if replica == run.replica { run.inserted_count() } else { 0 }
    })
    and every id: ElementId {
      if flags_of(now, id.replica).get(id.number) is some(is_set) {
        is_set
          == ((flags_of(was, id.replica).get(id.number) else true)
            and not (run.lowest_target() is some(lowest) and is_among(id, lowest, run.size)))
      }
    }
}

// The log has each element before any edit that needs it, so one that's missing when its turn comes
// isn't in the version at all.
proof fn gap_is_final(visibility: Visibility, log: [Entry], version: Version, at: Int, run: Run) {
  require is_in_order(log) and 0 <= at < log.size and are_flags_of(visibility, log[..at], version)
  require is_cut_of(run, log[at], version)
  claim if run.newest_need() is some(id) and id.number >= flags_of(visibility, id.replica).size {
    not is_closed_within(log, version)
  }

  if run.newest_need() is some(id) and id.number >= flags_of(visibility, id.replica).size {
    spec offset = if run.action is :delete_forward(_) { run.size - 1 } else { 0 }
    spec action = log[at].run.actions()[offset]
    prove run.actions()[offset] == action and need_of(action) == id
    entry_is_placed(log, at)
    prove actions_within(log, version, run.replica)[log[at].run.first + offset] == action
    prove follows(log[at], log[..at])
    earlier_log_is_prefix(log, at, id.replica)
    prove actions_within(log, version, id.replica) == actions_within(log[..at], version, id.replica)
  }
}

// At the version of a history that it extends, a history has just that one's edits.
internal proof fn History.past_is_kept(self, past: History<T>, version: Version) {
  require @is_valid() and past.is_valid() and @extends(past)
  require past.is_at(version)
  claim @is_possible(version)
  claim every id: ElementId {
    @shows_at(version, id) == (past.has(id) and not past.deletes(id))
  }

  prove every replica: ReplicaId {
    actions_within(@log, version, replica) == past.actions(replica)
  }

  needs_are_met(past.log, past.log.size)
}

proof fn needs_are_met(log: [Entry], end: Int) {
  require is_in_order(log) and 0 <= end <= log.size
  decreases end
  claim every replica: ReplicaId {
    every action in actions_in(log[..end], replica) {
      if need_of(action) is some(id) { has_element(log[..end], id) }
    }
  }

  if end > 0 {
    needs_are_met(log, end - 1)
    log_steps(log, end - 1)
  }
}

// An element hangs in the same place, and has the same value, in every history that has it.
internal proof fn History.elements_are_kept(self, past: History<T>) {
  require @is_valid() and past.is_valid() and @extends(past)
  claim every id: ElementId {
    if past.has(id) {
      @has(id) and @anchor(id) == past.anchor(id) and identical(@value(id), past.value(id))
    }
  }

  claim every id: ElementId {
    if past.deletes(id) { @deletes(id) }
  }
}

internal proof fn History.edits_are_kept(self, past: History<T>) {
  require past.is_valid() and @extends(past)
  claim @has_edits_of(past)
}

// No edit has been applied without the element that it needs.
internal proof fn History.has_all_needs(self) {
  require @is_valid()
  claim every replica: ReplicaId {
    every action in @actions(replica) { @has_need_of(action) }
  }

  needs_are_met(@log, @log.size)
}

// Whether another history agrees on a replica's edits as far as both go, and if it stops sooner,
// that's because it lacks what the next one needs.
internal spec fn History.only_stops(self, other: History<T>, replica: ReplicaId) -> Bool {
  (mine, theirs) = (@actions(replica), other.actions(replica))
  (every number in 0..min(mine.size, theirs.size) { mine[number] == theirs[number] })
    and (mine.size <= theirs.size or not other.has_need_of(mine[theirs.size]))
}

// Then it doesn't stop sooner at all, since the first edit in the log that it lacked would be
// ready.
internal proof fn History.is_caught_up_by(self, other: History<T>) {
  require @is_valid()
    and other.is_valid()
    and every replica: ReplicaId { @only_stops(other, replica) }
  claim every replica: ReplicaId { @actions(replica).size <= other.actions(replica).size }

  @front_is_caught_up_by(other, @log.size)
}

proof fn History.front_is_caught_up_by(self, other: History<T>, end: Int) {
  require @is_valid()
    and other.is_valid()
    and every replica: ReplicaId { @only_stops(other, replica) }
  require 0 <= end <= @log.size
  decreases end
  claim every replica: ReplicaId {
    actions_in(@log[..end], replica).size <= other.actions(replica).size
  }

  if end == 0 { return }
  spec earlier = @log[..end - 1]
  spec run = @log[end - 1].run
  spec stop = other.actions(run.replica).size
  @front_is_caught_up_by(other, end - 1)
  entry_is_placed(@log, end - 1)
  prove @only_stops(other, run.replica) and follows(@log[end - 1], earlier)
  if stop < run.end() {
    spec action = run.actions()[stop - run.first]
    if need_of(action) is some(id) {
      earlier_log_is_prefix(@log, end - 1, id.replica)
      later_edits_are_ignored(actions_in(earlier, id.replica), other.actions(id.replica))
    }
  }
}
