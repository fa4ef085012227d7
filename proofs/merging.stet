// Why merging loses no edit, and leaves none waiting that's ready.

part of fugue

// Whether an author's waiting edits come after its applied ones, and the next of them is known to
// be blocked by an element. That element is missing, unless it's by one of `news`, whose latest
// elements haven't been announced yet.
spec fn State.is_settled_for(self, author: ReplicaId, news: [ReplicaId]) -> Bool {
  (every number in 0..@history.count_by(author) { @waiting.edit_at(author, number) is none })
    and if @waiting.edit_at(author, @history.count_by(author)) is some(next) {
      need_of(next.action) is some(id)
        and @waiting.is_blocked(author, id)
        and (not @history.has(id) or news.has(id.replica))
    } else {
      true
    }
}

// Whether every author is settled, apart from those that are still to be resumed.
spec fn State.is_settled_except(self, authors: [ReplicaId], news: [ReplicaId]) -> Bool {
  opaque
  every author: ReplicaId { authors.has(author) or @is_settled_for(author, news) }
}

spec fn State.is_settled(self) -> Bool { @is_settled_except([], []) }

// Whether no waiting edit is by this replica, or needs an element that it has yet to insert.
spec fn State.leaves_room_for(self, own: ReplicaId) -> Bool {
  opaque
  every author: ReplicaId {
    every number: Size {
      if @waiting.edit_at(author, number) is some(each) {
        author != own and not @lacks_own(own, each.action)
      }
    }
  }
}

spec fn State.lacks_own(self, own: ReplicaId, action: Action) -> Bool {
  need_of(action) is some(id) and id.replica == own and not @history.has(id)
}

// Whether only one author's edits have changed, and nobody has been unblocked.
spec fn State.differs_only_for(self, was: State<T>, author: ReplicaId) -> Bool {
  opaque
  every other: ReplicaId {
    if other != author {
      @history.count_by(other) == was.history.count_by(other)
        and @history.inserted(other).size == was.history.inserted(other).size
        and (every number: Size {
          identical(@waiting.edit_at(other, number), was.waiting.edit_at(other, number))
        })
        and every id: ElementId {
          if was.waiting.is_blocked(other, id) { @waiting.is_blocked(other, id) }
        }
    }
  }
}

spec fn State.has_same_edits(self, was: State<T>) -> Bool {
  every replica: ReplicaId {
    every number: Size {
      identical(@edit_at(replica, number), was.edit_at(replica, number))
    }
  }
}

// Whether the edits here are the earlier ones and a run's.
spec fn State.has_taken(self, was: State<T>, run: Run, values: [T]) -> Bool {
  every replica: ReplicaId {
    every number: Size {
      if @edit_at(replica, number) is some(each) {
        identical(was.edit_at(replica, number), some(each))
          or identical(run.edit_at(values, replica, number), some(each))
      } else {
        was.edit_at(replica, number) is none and not run.covers(replica, number)
      }
    }
  }
}

// The same, for a batch's first `count` runs.
spec fn State.has_taken_first(self, was: State<T>, batch: Batch<T>, count: Int) -> Bool {
  opaque
  every replica: ReplicaId {
    every number: Size {
      if @edit_at(replica, number) is some(each) {
        identical(was.edit_at(replica, number), some(each))
          or batch.carries_in(count, replica, number, each)
      } else {
        was.edit_at(replica, number) is none and every index in 0..min(count, batch.runs.size) {
          not batch.runs[index].covers(replica, number)
        }
      }
    }
  }
}

// Whether a run's edit takes effect as the run arrives. It then wins over one that's waiting.
spec fn is_taken_at_once(run: Run, number: Int, deeds: [Deed]) -> Bool {
  known = actions_by(deeds, run.replica).size
  run.first <= known <= number < run.first + run.size
    and has_need_in(deeds, run.action_at(known - run.first))
    and has_need_in(deeds, run.action_at(number - run.first))
}

// Says what an edit does once a run has arrived, given what it did and what had been applied.
spec fn action_after(
  run: Run,
  replica: ReplicaId,
  number: Int,
  earlier: Action?,
  deeds: [Deed],
) -> Action? {
  if run.covers(replica, number) and (earlier is none or is_taken_at_once(run, number, deeds)) {
    run.action_at(number - run.first)
  } else {
    earlier
  }
}

// Whether each edit here does what it should once a run has arrived.
spec fn State.has_received(self, was: State<T>, run: Run) -> Bool {
  opaque
  every replica: ReplicaId {
    every number: Size {
      @action_at(replica, number)
        == action_after(run, replica, number, was.action_at(replica, number), was.history.deeds())
    }
  }
}

// Says which of a run's edits take effect at once, given how many of them are ready.
proof fn ready_edits_are_taken(run: Run, count: Int, deeds: [Deed]) {
  spec known = actions_by(deeds, run.replica).size

  require run.first <= known < run.end() and 0 <= count <= run.end() - known
  require every number in known..known + count {
    has_need_in(deeds, run.action_at(number - run.first))
  }

  require known + count == run.end()
    or not has_need_in(deeds, run.action_at(known + count - run.first))

  claim every number: Size {
    is_taken_at_once(run, number, deeds) == (known <= number < known + count)
  }
}

proof fn others_stay_settled<T: Owned + Copy>(
  was: State<T>,
  now: State<T>,
  author: ReplicaId,
  authors: [ReplicaId],
) {
  require now.differs_only_for(was, author)
  require was.is_settled_except(authors + [author], authors + [author])
  claim now.is_settled_except(authors + [author], authors + [author])
  claim if now.is_settled_for(author, []) { now.is_settled_except(authors, authors + [author]) }
}

proof fn unblocking_settles<T: Owned + Copy>(
  was: State<T>,
  now: State<T>,
  author: ReplicaId,
  authors: [ReplicaId],
  blocked: ReplicaId?,
) {
  require was.is_settled_except(authors, authors + [author]) and identical(now.history, was.history)
  require now.waiting.has_unblocked(was.waiting, author, was.history.inserted(author).size, blocked)
  claim match blocked {
    some(next) => now.is_settled_except(authors + [next], authors + [next] + [author])
    none => now.is_settled_except(authors, authors)
  }

  spec more = if blocked is some(next) { authors + [next] } else { authors }
  spec news = if blocked is none { authors } else { more + [author] }
  prove every other: ReplicaId { more.has(other) or now.is_settled_for(other, news) }
}

// A replica's own edits make no waiting edit ready.
proof fn own_edits_settle<T: Owned + Copy>(was: State<T>, now: State<T>, run: Run, values: [T]) {
  require was.is_valid()
    and now.is_valid()
    and was.is_settled()
    and was.leaves_room_for(run.replica)
  require now.history.has_recorded(was.history, run, values) and identical(now.waiting, was.waiting)
  claim now.is_settled() and now.leaves_room_for(run.replica)
  claim now.has_made(was, run.replica, run.size)

  was.basics()
  now.basics()
  prove every author: ReplicaId { now.is_settled_for(author, []) } by {
    prove was.is_settled_for(author, [])
  }
}

// An edit is waiting exactly when it's here and hasn't been applied.
proof fn State.edits_are_applied_or_waiting(self) {
  require @is_valid() and @is_settled()
  claim every author: ReplicaId {
    every number: Size {
      if number < @history.count_by(author) {
        @waiting.edit_at(author, number) is none and @history.edit_at(author, number) is not none
      } else {
        @history.edit_at(author, number) is none
      }
    }
  }
}

proof fn State.actions_are_applied_or_waiting(self) {
  require @is_valid() and @is_settled()
  claim every replica: ReplicaId {
    every number: Size {
      @action_at(replica, number)
        == (@history.actions(replica).get(number) else @waiting.edit_at(replica, number)?.action)
    }
  }
}

// A run's newest need tells whether any of its edits needs an element that the replica lacks.
proof fn State.newest_needs_tell(self, own: ReplicaId, runs: [Run]) {
  require @is_valid()
  claim every run in runs {
    @is_ahead_of(own, run)
      == ((run.replica == own and run.end() > @history.count_by(own))
        or run.actions().any(action => @lacks_own(own, action)))
  } by {
    prove if run.newest_need() is some(id) {
      need_of(run.actions()[if run.action is :delete_forward(_) { run.size - 1 } else { 0 }]) == id
    }
  }
}

proof fn State.runs_leave_room(self, own: ReplicaId, runs: [Run]) {
  require @is_valid() and every run in runs { not @is_ahead_of(own, run) }
  claim every run in runs {
    every number in run.first..run.end() {
      (run.replica != own or number < @history.count_by(own))
        and not @lacks_own(own, run.action_at(number - run.first))
    }
  }
}

// A waiting run only mentions a replica if a saved one does.
proof fn State.runs_were_saved(self, saved: [Update<T>], own: ReplicaId, runs: [Run]) {
  require @is_valid() and @is_settled() and @is_made_of(saved)
  require every run in runs {
    @waiting.edit_at(run.replica, run.first)?.action == run.action_at(0)
  }

  claim every early in runs {
    if early.mentions(own) {
      any update in saved {
        any run in update.batch.runs { run.mentions(own) }
      }
    }
  } by {
    @edits_are_applied_or_waiting()
  }
}

proof fn merging_leaves_room<T: Owned + Copy>(
  was: State<T>,
  now: State<T>,
  own: ReplicaId,
  batch: Batch<T>,
) {
  require was.is_valid() and was.is_settled() and was.leaves_room_for(own)
  require now.is_valid() and now.is_settled() and now.history.extends(was.history)
  require now.has_merged(was, batch) and every run in batch.runs { not was.is_ahead_of(own, run) }
  claim now.leaves_room_for(own)

  was.runs_leave_room(own, batch.runs)
  prove every author: ReplicaId {
    every number: Size {
      if now.waiting.edit_at(author, number) is some(each) {
        author != own and not was.lacks_own(own, each.action)
      }
    }
  } by {
    if now.waiting.edit_at(author, number) is some(each) {
      prove number >= now.history.count_by(author) >= was.history.count_by(author)
      prove identical(was.waiting.edit_at(author, number), some(each))
        or batch.carries(author, number, each)
    }
  }
}
