// Finds edits that have the identity and number of one that's here, but do something else.
//
// An edit that appends doesn't name its element, which follows from its author's earlier edits. So
// it's read by those that have taken effect here. Where they haven't, it only matches another that
// appends. That's safe, since an edit is always passed on in the form that its author gave it.

part of fugue

// Whether an edit with this action would contradict the one here that has its author and number.
spec fn State.is_contradicted_at(self, author: ReplicaId, number: Int, action: Action) -> Bool {
  actions = @history.actions(author)
  if actions.get(number) is some(held) {
    not do_the_same(held, action, id_of(author, inserted_by(actions, number)))
  } else {
    @waiting.edit_at(author, number) is some(held) and held.action != action
  }
}

spec fn State.is_contradicted_in(self, run: Run) -> Bool {
  any number in run.first..run.first + run.size {
    @is_contradicted_at(run.replica, number, run.action_at(number - run.first))
  }
}

spec fn State.is_contradicted_by(self, batch: Batch<T>) -> Bool {
  any run in batch.runs { @is_contradicted_in(run) }
}

// Whether every edit that was here still is, and does what it did, whether or not it was waiting.
spec fn State.keeps_actions_of(self, was: State<T>) -> Bool {
  every author: ReplicaId {
    every number: Size {
      if was.action_at(author, number) is some(action) { @action_at(author, number) == action }
    }
  }
}
