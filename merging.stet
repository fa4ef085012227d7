// Decides when each edit from another replica takes effect.
//
// An edit is ready once its replica's earlier edits and the element that it names have been
// applied. That's decided edit by edit, and never for a whole run, since two replicas may hold the
// same edits in different runs and have to show the same sequence.

part of fugue

// Whether a run has or needs an edit under this replica's identity that the replica doesn't have.
// Such a run mustn't be kept, since the next local edit would take the same number.
fn Sequence.is_ahead_of_own(self, run: Run) -> Bool {
  (run.replica == @replica and run.end() > @history.count_by(@replica))
    or (run.newest_need() is some(needed)
      and needed.replica == @replica
      and not @tree.order.has(needed))
}

fn Sequence.receive_all(edit self, update: Update<T>) {
  update.batch.each((run, values) => @receive(run, values))
}

fn Sequence.receive(edit self, run: Run, values: [T]) {
  @apply_or_hold(run, values)
  if @waiting.edit_count == 0 { return }

  // A chain of replicas that wait for each other can be long, so this isn't recursive.
  var authors: List<ReplicaId> = [run.replica]
  while authors.pop() is some(author) {
    @resume(author)
    while @waiting.unblock(author, @tree.order.element_count(author)) is some(blocked) {
      authors.push(blocked)
    }
  }
}

// Applies an author's waiting edits, up to the first that isn't ready.
fn Sequence.resume(edit self, author: ReplicaId) {
  while @waiting.first_reaching(author, 0) is some(run) and run.first <= @history.count_by(author) {
    if run.first_need() is some(needed)
        and not @tree.order.has(needed)
        and run.first == @history.count_by(author) {
      @waiting.block(author, needed)
      return
    }

    values = @waiting.release(run)
    @apply_or_hold(run, values)
  }
}

// Skips the edits of a run that were applied before, applies those that are ready, and holds the
// rest.
fn Sequence.apply_or_hold(edit self, run: Run, values: [T]) {
  known = @history.count_by(run.replica)
  if known >= run.end() { return }
  if known < run.first { return @waiting.hold(run, values) }

  ready_end = known + @ready_count(run.slice(known - run.first, run.size))
  if known < ready_end {
    (ready, ready_values) = run.portion(values, known, ready_end)
    @apply_ready(ready, ready_values)
  }

  if ready_end < run.end() {
    (early, early_values) = run.portion(values, ready_end, run.end())
    @waiting.hold(early, early_values)
  }
}

// Counts the edits at the front of a run whose elements are here.
fn Sequence.ready_count(self, run: Run) -> Size {
  if run.first_need() is some(needed) and not @tree.order.has(needed) { return 0 }

  // Only a forward deletion goes on to newer elements than its first edit needs.
  :delete_forward(target) = run.action else return run.size
  min(run.size, @tree.order.element_count(target.replica) - target.number)
}

fn Sequence.apply_ready(edit self, run: Run, values: [T]) {
  match run.action {
    :insert(anchor) => @tree.insert_under(anchor, run.replica, run.size)
    :append => @tree.insert_under(@tree.anchor_after_latest(run.replica), run.replica, run.size)
    :delete_forward(target) => @tree.hide(target, run.size)
    :delete_backward(target) => @tree.hide(target.plus(1 - run.size), run.size)
  }

  @history.record(run, values)
}
