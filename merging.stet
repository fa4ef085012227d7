// Decides when each edit from another replica takes effect.
//
// An edit is ready once its replica's earlier edits and the element that it names have been
// applied. That's decided edit by edit, and never for a whole run, since two replicas may hold the
// same edits in different runs and have to show the same sequence.

part of fugue

// Whether a run has or needs an edit under the replica's own identity that the replica doesn't
// have. Such a run mustn't be kept, since the next local edit would take the same number.
fn State.is_ahead_of(self, own: ReplicaId, run: Run) -> Bool {
  (run.replica == own and run.end() > @history.count_by(own))
    or (run.newest_need() is some(needed) and needed.replica == own and not @tree.order.has(needed))
}

fn State.receive_all(edit self, batch: Batch<T>) {
  proved require @is_valid() and @is_settled()
  claim @is_valid() and @is_settled() and @history.extends(old @history)
  claim @has_merged(old self, batch)
  claim @bears_out(old self, batch.runs, batch.runs.size)

  var done = 0
  for index, run in batch.runs {
    invariant done == batch.values_before(index) and @has_taken_first(old self, batch, index)

    // The state keeps in step with the forecast, run by run.
    invariant @bears_out(old self, batch.runs, index)

    spec was = self
    values = batch.values[done..done + run.inserted_count()]
    @receive(run, values)
    proof @bears_out_again(was, old self, batch.runs, index)
    done += values.size
  }
}

fn State.receive(edit self, run: Run, values: [T]) {
  proved require @is_valid() and @is_settled()
  claim @is_valid() and @is_settled() and @history.extends(old @history)
  claim @has_taken(old self, run, values) and @has_received(old self, run)

  @apply_or_hold(run, values)
  proof @waiting.count_tells()
  if @waiting.edit_count == 0 { return }

  // A chain of replicas that wait for each other can be long, so this isn't recursive.
  spec taken = self
  proof others_stay_settled(old self, self, run.replica, [])
  var authors: List<ReplicaId> = [run.replica]
  while authors.pop() is some(author) {
    invariant @is_valid() and @history.extends(old @history) and @has_same_edits(taken)

    spec was = self
    @resume(author)
    proof others_stay_settled(was, self, author, authors)
    @wake(author, edit authors)
  }
}

// Adds the replicas that were blocked by an element that an author now has.
fn State.wake(edit self, author: ReplicaId, edit authors: List<ReplicaId>) {
  proved require @is_valid() and @is_settled_except(authors, authors + [author])
  claim @is_settled_except(authors, authors) and @waiting.has_same_edits(old @waiting)

  loop {
    spec was = self
    blocked = @waiting.unblock(author, @tree.order.element_count(author))
    proof unblocking_settles(was, self, author, authors, blocked)
    authors.push(blocked else return)
  }
}

// Applies an author's waiting edits, up to the first that isn't ready.
fn State.resume(edit self, author: ReplicaId) {
  proved require @is_valid()
  claim @is_valid() and @history.extends(old @history) and @has_same_edits(old self)
  claim @differs_only_for(old self, author) and @is_settled_for(author, [])

  while @waiting.first_reaching(author, 0) is some(run) and run.first <= @history.count_by(author) {
    invariant @differs_only_for(old self, author)

    if run.first_need() is some(needed)
        and not @tree.order.has(needed)
        and run.first == @history.count_by(author) {
      prove @waiting.edit_at(author, run.first)?.action == run.action_at(0)
      @waiting.block(author, needed)
      return
    }

    spec was = self
    values = @waiting.release(run)
    @apply_or_hold(run, values)
    prove @has_same_edits(was)
  }
}

// Skips the edits of a run that were applied before, applies those that are ready, and holds the
// rest.
fn State.apply_or_hold(edit self, run: Run, values: [T]) {
  proved require @is_valid()
  claim @is_valid() and @history.extends(old @history) and @has_taken(old self, run, values)
  claim @differs_only_for(old self, run.replica) and @has_received(old self, run)

  // What has been applied stays as it is, whatever the run says.
  claim @history.has_edits_of(old @history)

  proof @basics()
  known = @history.count_by(run.replica)
  prove actions_by(@history.deeds(), run.replica).size == known
  prove every number: Size {
    (@history.edit_at(run.replica, number) is not none) == (number < known)
  }

  if known >= run.end() { return }
  if known < run.first { return @waiting.hold(run, values) }

  ready_end = known + @ready_count(run.slice(known - run.first, run.size))
  proof ready_edits_are_taken(run, ready_end - known, @history.deeds())
  if known < ready_end {
    (ready, ready_values) = run.portion(values, known, ready_end)
    @apply_ready(ready, ready_values)
    proof @history.run_is_added(old @history, ready, ready_values)
  }

  if ready_end < run.end() {
    (early, early_values) = run.portion(values, ready_end, run.end())
    @waiting.hold(early, early_values)
  }
}

// Counts the edits at the front of a run whose elements are here.
fn State.ready_count(self, run: Run) -> Size {
  proved require @is_valid()
  claim result <= run.size
  claim every offset in 0..result { @history.has_need_of(run.action_at(offset)) }
  claim result == run.size or not @history.has_need_of(run.action_at(result))

  run.ready_count(replica => @tree.order.element_count(replica))
}

fn State.apply_ready(edit self, run: Run, values: [T]) {
  proved require @is_valid() and @history.is_ready(run)
  claim @is_valid() and @history.has_recorded(old @history, run, values)

  match run.action {
    :insert(anchor) => @tree.insert_under(anchor, run.replica, run.size)
    :append => @tree.insert_under(@tree.anchor_after_latest(run.replica), run.replica, run.size)
    :delete_forward(target) => @hide_targets(run, target)
    :delete_backward(target) => @hide_targets(run, target.plus(1 - run.size))
  }

  @history.record(run, values)
  proof run_keeps_step(old self, self, run, values)
}

// Hides what the next run deletes, and notes which of its edits are redeletions.
fn State.hide_targets(edit self, run: Run, lowest: ElementId) {
  proved require @tree.is_valid() and run.lowest_target() == lowest
  claim @tree.is_valid() and @tree.has_hidden(old @tree, lowest, run.size)
  claim @has_noted(old self, run)

  hidden = @tree.hide(lowest, run.size)
  for done, piece in hidden {
    invariant every index: Size {
      @redeletions.has(index)
        == ((old @redeletions).has(index)
          or (run.actions().get(index - @history.edit_count) is some(:delete_forward(id))
            and any at in 0..done { hidden[at].has(id) }))
    }

    @redeletions.note(run, @history.edit_count, piece)
  }
}
