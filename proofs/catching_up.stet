// Why the update that catches a replica up leaves no more edits waiting than before.

part of fugue

// Whether some runs have just those of a history's edits that haven't taken effect here, and no
// edit here contradicts one of the history's.
spec fn State.is_caught_up_by(self, runs: [Run], other: History<T>) -> Bool {
  (every run in runs {
    every number in run.first..run.first + run.size {
      other.actions(run.replica).get(number) == run.action_at(number - run.first)
    }
  })
    and every replica: ReplicaId {
      every number, action in other.actions(replica) {
        (@action_at(replica, number) else action) == action
          and (number < @history.count_by(replica)
            or any run in runs { run.covers(replica, number) })
      }
    }
}

proof fn State.update_catches_up(
  self,
  batch: Batch<T>,
  version: Version,
  other: State<T>,
  merged: State<T>,
) {
  require other.is_valid() and other.history.is_update(batch, version) and @history.is_at(version)
  require merged.holds_edits_of(self) and merged.history.has_edits_of(other.history)
  claim @is_caught_up_by(batch.runs, other.history)

  prove every at, run in batch.runs {
    every number in run.first..run.end() {
      other.history.actions(run.replica).get(number) == run.action_at(number - run.first)
    }
  } by {
    if run.edit_at(batch.share(at), run.replica, number) is some(each) {
      prove batch.carries(run.replica, number, each)
    }
  }

  prove every replica: ReplicaId {
    every number, action in other.history.actions(replica) {
      (@action_at(replica, number) else action) == action
        and (number < @history.count_by(replica) or batch.covers(replica, number))
    }
  } by {
    if other.history.edit_at(replica, number) is some(each) {
      prove number < @history.count_by(replica) or batch.carries(replica, number, each)
    }
  }
}

// A forecast has just the edits of the state and of the runs so far.
proof fn Trail.has_the_edits<T: Owned + Copy>(
  self,
  state: State<T>,
  runs: [Run],
  count: Int,
  replica: ReplicaId,
  number: Size,
) {
  require @follows(state, runs) and 0 <= count <= runs.size
  decreases count
  claim if @stages[count].action_at(state, replica, number) is some(action) {
    state.action_at(replica, number) == action or any at in 0..count {
      runs[at].covers(replica, number) and runs[at].action_at(number - runs[at].first) == action
    }
  } else {
    state.action_at(replica, number) is none
      and every at in 0..count { not runs[at].covers(replica, number) }
  }

  if count > 0 {
    @has_the_edits(state, runs, count - 1, replica, number)
    prove @stages[count].has_received(@stages[count - 1], state, runs[count - 1])
  }
}

// Every edit that catching up brings takes effect.
proof fn Trail.catches_up<T: Owned + Copy>(self, state: State<T>, runs: [Run], other: History<T>) {
  require state.is_valid() and state.is_settled() and other.is_valid()
  require @follows(state, runs) and state.is_caught_up_by(runs, other)
  claim @stages[runs.size].waiting_count(state) <= state.waiting.edit_count

  spec last = @stages[runs.size]
  state.edits_are_applied_or_waiting()
  prove every replica: ReplicaId {
    every number, action in other.actions(replica) {
      last.action_at(state, replica, number) == action
    }
  } by {
    @has_the_edits(state, runs, runs.size, replica, number)
  }

  last.catches_up(state, other.deeds())
  prove every id: EditId {
    if last.arrived.ids().has(id) { last.applied.has(id) }
  } by {
    @has_the_edits(state, runs, runs.size, id.0, id.1)
  }

  prove last.applied.has_all(last.arrived.ids())
}
