// Finds edits that have the identity and number of one that's here, but do something else.
//
// An edit that appends doesn't name its element, which follows from its author's earlier edits. So
// it's read by those that have taken effect here. Where they haven't, it only matches another that
// appends. That's safe, since an edit is always passed on in the form that its author gave it.

part of fugue

// Whether an edit with this action would contradict the one here that has its author and number.
spec fn State.is_contradicted_at(self, author: ReplicaId, number: Int, action: Action) -> Bool {
  actions = @history.actions(author)
  if actions.get(number) is some(held) {
    not do_the_same(held, action, id_of(author, inserted_by(actions, number)))
  } else {
    @waiting.edit_at(author, number) is some(held) and held.action != action
  }
}

// Whether a run has no such edit before the one numbered `end`.
spec fn State.agrees_before(self, run: Run, end: Int) -> Bool {
  every number in run.first..min(end, run.first + run.size) {
    not @is_contradicted_at(run.replica, number, run.action_at(number - run.first))
  }
}

spec fn State.agrees_with(self, run: Run) -> Bool {
  opaque
  @agrees_before(run, run.first + run.size)
}

spec fn State.is_contradicted_by(self, batch: Batch<T>) -> Bool {
  any run in batch.runs { not @agrees_with(run) }
}

// Whether `lowest` is the lowest identity under which some runs contradict an edit here, or none if
// they contradict none.
spec fn State.is_lowest_contradicted(self, lowest: ReplicaId?, runs: [Run]) -> Bool {
  (lowest is none or any run in runs { run.replica == lowest and not @agrees_with(run) })
    and every run in runs {
      @agrees_with(run) or (lowest is some(author) and author <= run.replica)
    }
}

// Whether every edit that was here still is, with the same action, whether or not it was waiting.
spec fn State.keeps_actions_of(self, was: State<T>) -> Bool {
  every author: ReplicaId {
    every number: Size {
      if was.action_at(author, number) is some(action) { @action_at(author, number) == action }
    }
  }
}

fn State.lowest_contradicted(self, runs: [Run]) -> ReplicaId? {
  proved require @is_valid() and @is_settled()
  claim @is_lowest_contradicted(result, runs)

  var lowest: ReplicaId? = none
  for run in runs {
    if not @matches(run) { lowest = min(lowest else run.replica, run.replica) }
  }

  lowest
}

// Compares a run with each run here that it overlaps: first those that have taken effect, and then
// those that are waiting.
fn State.matches(self, run: Run) -> Bool {
  proved require @is_valid() and @is_settled()
  claim result == @agrees_with(run)

  proof @basics()
  proof @edits_are_applied_or_waiting()
  known = @history.count_by(run.replica)
  var number = run.first
  while number < min(run.end(), known) {
    invariant number >= run.first and @agrees_before(run, number)

    (applied, elements_before) = @history.run_with(run.replica, number)
    proof elements_are_numbered(@history.actions(run.replica), applied)
    if not applied.matches_in_effect(run, elements_before) { return false }
    number = applied.end()
  }

  while number < run.end()
      and @waiting.first_reaching(run.replica, number) is some(early)
      and early.first < run.end() {
    invariant number >= max(run.first, min(run.end(), known)) and @agrees_before(run, number)

    if not early.matches_as_written(run) { return false }
    number = early.end()
  }

  true
}
