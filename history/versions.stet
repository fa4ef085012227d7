// What a past version showed, and who had deleted what. Views and changes get those by going
// through the whole log.

part of history

// Returns those of an entry's edits that are in a version, if any are.
fn Entry.run_within(self, version: Version) -> Run? {
  claim match result {
    some(run) => is_cut_of(run, self, version)
    none => version.count_by(@run.replica) <= @run.first
  }

  count = version.count_by(@run.replica)
  if count <= @run.first { none } else { @run.slice(0, min(@run.size, count - @run.first)) }
}

// For each replica, which of the elements that it had inserted by some version were visible then.
internal type Visibility = Map<ReplicaId, List<Bool>>

// Whether just the elements that a version shows are flagged as visible.
internal spec fn History.is_visibility_at(self, visibility: Visibility, version: Version) -> Bool {
  every id: ElementId {
    @shows_at(version, id) == (visibility.get(id.replica)?.get(id.number) else false)
  }
}

// Returns none if the version has an edit without the element that it needs. Edits that aren't in
// this history are ignored.
internal fn History.visibility_at(self, version: Version) -> Visibility? {
  proved require @is_valid()
  claim (result is not none) == @is_possible(version)
  claim if result is some(visibility) { @is_visibility_at(visibility, version) }

  var visibility = Visibility()
  for at, entry in @log {
    invariant are_flags_of(visibility, @passed(version, at))

    proof @version_steps(version, at)
    run = entry.run_within(version) else continue

    // The log has each element before any edit that needs it.
    spec was = visibility
    proof @gap_is_final(was, version, at, run)
    if not flag(edit visibility, run) { return none }
    proof flags_follow(was, visibility, @passed(version, at), run)
  }

  visibility
}

// Notes what a run inserts or deletes. Returns false if it needs an element that has no flag.
fn flag(edit visibility: Visibility, run: Run) -> Bool {
  claim if result {
    is_flagged(visibility, old visibility, run)
  } else {
    run.newest_need() is some(id) and id.number >= flags_of(old visibility, id.replica).size
  }

  if run.newest_need() is some(needed) {
    edit flags = visibility.get(needed.replica) else return false
    if needed.number >= flags.size { return false }
    if run.lowest_target() is some(lowest) { flags[lowest.number..=needed.number].fill(false) }
  }

  visibility.get_or_insert(run.replica, []).grow_by(run.inserted_count(), true)
  true
}

// For each replica, the lowest identity that deleted each of its elements, up to the last that
// anyone deleted.
internal type Deleters = Map<ReplicaId, List<ReplicaId?>>

internal spec fn History.are_deleters_at(self, deleters: Deleters, version: Version) -> Bool {
  every id: ElementId { @deleter_at(version, id) == deleter_in(deleters, id) }
}

// Finds who deleted each element, going by just the edits in a version.
internal fn History.deleters_at(self, version: Version) -> Deleters {
  proved require @is_valid()
  claim @are_deleters_at(result, version)

  var deleters = Deleters()
  for at, entry in @log {
    invariant are_deleters_of(deleters, @passed(version, at))

    proof @version_steps(version, at)
    run = entry.run_within(version) else continue

    spec was = deleters
    note_deleter(edit deleters, run)
    proof deleters_follow(was, deleters, @passed(version, at), run)
  }

  deleters
}

fn note_deleter(edit deleters: Deleters, run: Run) {
  claim has_deleter(deleters, old deleters, run.replica, run.actions())

  proof run.names_its_targets()
  lowest = run.lowest_target() else return
  end = lowest.number + run.size
  edit known = deleters.get_or_insert(lowest.replica, [])
  known.grow_to(end, none)
  spec was = known
  for number in lowest.number..end {
    invariant known.size == was.size and every at, by in was {
      known[at]
        == if lowest.number <= at < number {
          some(min(by else run.replica, run.replica))
        } else {
          by
        }
    }

    known[number] = min(known[number] else run.replica, run.replica)
  }
}
