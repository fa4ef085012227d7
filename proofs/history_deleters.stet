// Who deleted an element, going by the edits in a version.

part of history

spec fn deleter_in(deleters: Deleters, id: ElementId) -> ReplicaId? {
  deleters.get(id.replica)?.get(id.number) else none
}

spec fn are_deleters_of(deleters: Deleters, deeds: [Deed]) -> Bool {
  opaque
  every id: ElementId { is_lowest_in(deleter_in(deleters, id), deeds, id) }
}

// Whether the only change is that a replica has been counted among the deleters of what some
// actions delete.
spec fn has_deleter(now: Deleters, was: Deleters, replica: ReplicaId, actions: [Action]) -> Bool {
  every id: ElementId {
    deleter_in(now, id)
      == if actions.has(:delete_forward(id)) {
        some(min(deleter_in(was, id) else replica, replica))
      } else {
        deleter_in(was, id)
      }
  }
}

proof fn deleters_follow(was: Deleters, now: Deleters, before: [Deed], run: Run) {
  require are_deleters_of(was, before) and has_deleter(now, was, run.replica, run.actions())
  claim are_deleters_of(now, before + deeds_of(run))
}

// A version shows the same elements, and has the same deleters, in every history that has it.
internal proof fn History.version_is_kept(self, past: History<T>, version: Version) {
  require past.is_valid() and @extends(past)
  require past.has_version(version)
  claim every id: ElementId {
    @shows_at(version, id) == past.shows_at(version, id)
      and @deleter_at(version, id) == past.deleter_at(version, id)
      and (past.has(id) or not past.shows_at(version, id))
  }

  past.counts_agree()
  version_has_actions(@deeds(), version)
  version_has_actions(past.deeds(), version)
  turns_are_ignored(@deeds_at(version), past.deeds_at(version))
}
