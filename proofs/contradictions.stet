// Why runs can be compared as wholes, and why honest ones always match.

part of fugue

// A run's insertions take the next numbers, one after another.
proof fn elements_are_numbered(actions: [Action], run: Run) {
  require run.end() <= actions.size and actions[run.first..run.end()] == run.actions()
  claim every number in run.first..run.end() {
    actions[number] == run.action_at(number - run.first)
      and if is_insertion(run.action) {
        inserted_by(actions, number) == inserted_by(actions, run.first) + number - run.first
      }
  }
}

// It doesn't matter which of the sender's edits a batch has, or in what runs.
proof fn State.agrees_with_batch(self, batch: Batch<T>, sender: State<T>, merged: State<T>) {
  require @is_valid() and @is_settled()
  require merged.keeps_actions_of(self) and merged.keeps_actions_of(sender)
  require every replica: ReplicaId {
    every number: Size {
      every each: Edit<T> {
        if batch.carries(replica, number, each) {
          identical(sender.edit_at(replica, number), some(each))
        }
      }
    }
  }

  claim not @is_contradicted_by(batch)

  @actions_are_applied_or_waiting()
  prove every at, run in batch.runs {
    every number in run.first..run.end() {
      merged.action_at(run.replica, number) == run.action_at(number - run.first)
    }
  } by {
    if run.edit_at(batch.share(at), run.replica, number) is some(each) {
      prove batch.carries(run.replica, number, each)
    }
  }
}
