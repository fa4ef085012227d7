// Who deleted an element, going by the edits in a version.

part of history

// Whether `by` is the lowest identity that deletes an element in a version, or none if none does.
spec fn is_lowest_deleter(by: ReplicaId?, log: [Entry], version: Version, id: ElementId) -> Bool {
  (if by is some(lowest) {
    actions_within(log, version, lowest).has(:delete_forward(id))
  })
    and every replica: ReplicaId {
      if actions_within(log, version, replica).has(:delete_forward(id)) {
        by is some(lowest) and lowest <= replica
      }
    }
}

spec fn deleter_in(deleters: Deleters, id: ElementId) -> ReplicaId? {
  deleters.get(id.replica)?.get(id.number) else none
}

spec fn are_deleters_of(deleters: Deleters, log: [Entry], version: Version) -> Bool {
  opaque
  every id: ElementId {
    is_lowest_deleter(deleter_in(deleters, id), log, version, id)
  }
}

// Whether the only change is that a replica has been counted among the deleters of what some
// actions delete.
spec fn has_deleter(now: Deleters, was: Deleters, replica: ReplicaId, actions: [Action]) -> Bool {
  every id: ElementId {
    deleter_in(now, id)
      == if actions.has(:delete_forward(id)) {
        some(min(deleter_in(was, id) else replica, replica))
      } else {
        deleter_in(was, id)
      }
  }
}

proof fn deleters_follow(was: Deleters, now: Deleters, log: [Entry], version: Version, at: Int) {
  require is_counted(log) and 0 <= at < log.size and are_deleters_of(was, log[..at], version)

  spec run = log[at].run
  spec added = run.actions()[..(version.count_by(run.replica) - run.first).clamp(0, run.size)]

  require has_deleter(now, was, run.replica, added)

  claim are_deleters_of(now, log[..at + 1], version)

  version_steps(log, version, at)
}

// A version shows the same elements, and has the same deleters, in every history that has it.
internal proof fn History.version_is_kept(self, past: History<T>, version: Version) {
  require past.is_valid() and @extends(past)
  require past.has_version(version)
  claim every id: ElementId {
    @shows_at(version, id) == past.shows_at(version, id)
      and @deleter_at(version, id) == past.deleter_at(version, id)
      and (past.has(id) or not past.shows_at(version, id))
  }

  prove every replica: ReplicaId {
    actions_within(@log, version, replica) == actions_within(past.log, version, replica)
  }
}
