// Why a forecast counts just the edits that merging leaves waiting.
//
// After each run, the two hold the same edits. Each has applied only those that were ready, and has
// left none that's ready, so they've also applied the same ones.

part of fugue

spec fn Forecast.count_by(self, replica: ReplicaId) -> Int { actions_by(@deeds, replica).size }

// Says what an edit does, if it's waiting now or has arrived.
spec fn Forecast.held<T: Owned + Copy>(
  self,
  state: State<T>,
  replica: ReplicaId,
  number: Int,
) -> Action? {
  state.waiting.edit_at(replica, number)?.action else @arrived.edit_at(replica, number)?.action
}

spec fn Forecast.action_at<T: Owned + Copy>(
  self,
  state: State<T>,
  replica: ReplicaId,
  number: Int,
) -> Action? {
  actions_by(@deeds, replica).get(number) else @held(state, replica, number)
}

spec fn Forecast.waiting_count<T: Owned + Copy>(self, state: State<T>) -> Int {
  state.waiting.edit_count + @arrived.edit_count - @applied_count
}

// Whether the counts are those of the deeds, which carry on from the state's with edits that are
// held, and whether only new edits have arrived.
spec fn Forecast.is_valid<T: Owned + Copy>(self, state: State<T>) -> Bool {
  are_in_order(@deeds)
    and @applied.size() == @applied_count
    and (every replica: ReplicaId {
      @progress(state, replica).edits == @count_by(replica)
        and @progress(state, replica).elements == insertions(actions_by(@deeds, replica)).size
        and state.history.count_by(replica) <= @count_by(replica)
    })
    and (every id: EditId {
      @applied.has(id) == (state.history.count_by(id.0) <= id.1 < @count_by(id.0))
    })
    and (every replica: ReplicaId {
      every number in state.history.count_by(replica)..@count_by(replica) {
        @held(state, replica, number) is not none
      }
    })
    and every replica: ReplicaId {
      every number: Size {
        if @arrived.edit_at(replica, number) is not none {
          state.waiting.edit_at(replica, number) is none
            and number >= state.history.count_by(replica)
        }
      }
    }
}

// Whether an author's next edit, if it's held, is known to be blocked by an element that's missing.
spec fn Forecast.is_settled_for<T: Owned + Copy>(self, state: State<T>, author: ReplicaId) -> Bool {
  if @held(state, author, @count_by(author)) is some(next) {
    need_of(next) is some(id)
      and not is_inserted_in(@deeds, id)
      and (state.waiting.is_blocked(author, id) or @arrived.is_blocked(author, id))
  } else {
    true
  }
}

spec fn Forecast.is_settled_except<T: Owned + Copy>(
  self,
  state: State<T>,
  authors: [ReplicaId],
) -> Bool {
  opaque
  every author: ReplicaId { authors.has(author) or @is_settled_for(state, author) }
}

// Whether the only change is that a run's new edits before `end` have arrived.
spec fn Forecast.has_noted<T: Owned + Copy>(
  self,
  was: Forecast,
  state: State<T>,
  run: Run,
  end: Int,
) -> Bool {
  identical(self, Forecast { ..was, arrived: @arrived })
    and (every replica: ReplicaId {
      every id: ElementId {
        @arrived.is_blocked(replica, id) == was.arrived.is_blocked(replica, id)
      }
    })
    and every replica: ReplicaId {
      every number: Size {
        @arrived.edit_at(replica, number)?.action
          == if run.covers(replica, number)
              and state.history.count_by(replica) <= number < end
              and was.held(state, replica, number) is none {
                some(run.action_at(number - run.first))
              } else {
                was.arrived.edit_at(replica, number)?.action
              }
      }
    }
}

spec fn Forecast.holds_all_of<T: Owned + Copy>(self, state: State<T>, run: Run) -> Bool {
  every number in max(run.first, @count_by(run.replica))..run.first + run.size {
    @held(state, run.replica, number) is not none
  }
}

// Whether just a run's ready edits have been applied.
spec fn Forecast.has_advanced<T: Owned + Copy>(
  self,
  was: Forecast,
  state: State<T>,
  run: Run,
) -> Bool {
  @arrived.has_same_edits(was.arrived) and every replica: ReplicaId {
    every number: Size {
      @action_at(state, replica, number)
        == if replica == run.replica and is_taken_at_once(run, number, was.deeds) {
          some(run.action_at(number - run.first))
        } else {
          was.action_at(state, replica, number)
        }
    }
  }
}

// Whether every author that a run may have unsettled has been added. Its own author is settled or
// added too, if the run had its next edit.
spec fn Forecast.has_woken<T: Owned + Copy>(
  self,
  was: Forecast,
  state: State<T>,
  run: Run,
  earlier: [ReplicaId],
  authors: [ReplicaId],
) -> Bool {
  known = was.count_by(run.replica)
  every author: ReplicaId {
    if earlier.has(author) {
      authors.has(author)
    } else if was.is_settled_for(state, author)
        or (run.covers(author, known)
          and was.held(state, author, known) == run.action_at(known - run.first)) {
      authors.has(author) or @is_settled_for(state, author)
    } else {
      true
    }
  }
}

spec fn Forecast.has_same_edits<T: Owned + Copy>(self, was: Forecast, state: State<T>) -> Bool {
  every replica: ReplicaId {
    every number: Size {
      @action_at(state, replica, number) == was.action_at(state, replica, number)
    }
  }
}

spec fn Forecast.has_received<T: Owned + Copy>(
  self,
  was: Forecast,
  state: State<T>,
  run: Run,
) -> Bool {
  every replica: ReplicaId {
    every number: Size {
      @action_at(state, replica, number)
        == action_after(run, replica, number, was.action_at(state, replica, number), was.deeds)
    }
  }
}

// Whether a forecast that was made for one state has the edits of another, and applied the same.
spec fn Forecast.is_true_of<T: Owned + Copy>(self, state: State<T>, now: State<T>) -> Bool {
  (every replica: ReplicaId { actions_by(@deeds, replica) == now.history.actions(replica) })
    and every replica: ReplicaId {
      every number: Size {
        @action_at(state, replica, number) == now.action_at(replica, number)
      }
    }
}

// A forecast as it was at first, and after each run.
spec data Trail { stages: List<Forecast> }

spec fn Trail.follows<T: Owned + Copy>(self, state: State<T>, runs: [Run]) -> Bool {
  @stages.size == runs.size + 1
    and @stages[0].is_true_of(state, state)
    and (every stage in @stages { stage.is_valid(state) and stage.is_settled_except(state, []) })
    and every at, run in runs { @stages[at + 1].has_received(@stages[at], state, run) }
}

// Whether this is the state that a forecast for some runs has after the first `count`.
spec fn State.bears_out(self, start: State<T>, runs: [Run], count: Int) -> Bool {
  opaque
  0 <= count <= runs.size and every trail: Trail {
    if trail.follows(start, runs) { trail.stages[count].is_true_of(start, self) }
  }
}

proof fn Forecast.starts_true<T: Owned + Copy>(self, state: State<T>) {
  require state.is_valid() and state.is_settled() and @deeds == state.history.deeds()
  require @reached.is_empty() and @arrived.edit_count == 0 and @applied_count == 0
  require @applied.size() == 0 and every id: EditId { not @applied.has(id) }
  claim @is_valid(state) and @is_settled_except(state, []) and @is_true_of(state, state)

  state.history.deeds_agree()
  @arrived.count_tells()
}

proof fn Forecast.passing_is_valid<T: Owned + Copy>(
  self,
  was: Forecast,
  state: State<T>,
  run: Run,
) {
  spec elements = was.progress(state, run.replica).elements

  require was.is_valid(state)
    and was.holds_all_of(state, run)
    and run.first == was.count_by(run.replica)
  require every action in run.actions() { has_need_in(was.deeds, action) }
  require @deeds == was.deeds + deeds_of(run) and identical(@arrived, was.arrived)
  require @applied == was.applied.union(edit_ids(run.replica, run.first, run.end()))
  require @applied_count == was.applied_count + run.size
  require every replica: ReplicaId {
    if replica == run.replica {
      @progress(state, replica).edits == run.end()
        and @progress(state, replica).elements == elements + run.inserted_count()
    } else {
      @progress(state, replica) == was.progress(state, replica)
    }
  }

  claim @is_valid(state)
  claim every replica: ReplicaId {
    actions_by(@deeds, replica)
      == actions_by(was.deeds, replica) + if replica == run.replica { run.actions() } else { [] }
  }

  run_stays_in_order(was.deeds, run)
  prove not was.applied.has_any(edit_ids(run.replica, run.first, run.end()))
}

proof fn first_step_settles<T: Owned + Copy>(
  was: Forecast,
  noted: Forecast,
  now: Forecast,
  state: State<T>,
  run: Run,
  authors: [ReplicaId],
) {
  require was.is_valid(state)
    and was.is_settled_except(state, [])
    and noted.has_noted(was, state, run, run.end())
  require now.has_advanced(noted, state, run) and now.has_woken(noted, state, run, [], authors)
  claim now.is_settled_except(state, authors) and now.has_received(was, state, run)

  prove every author: ReplicaId { authors.has(author) or now.is_settled_for(state, author) } by {
    prove was.is_settled_for(state, author)
  }
}

proof fn next_step_settles<T: Owned + Copy>(
  was: Forecast,
  now: Forecast,
  state: State<T>,
  run: Run,
  others: [ReplicaId],
  authors: [ReplicaId],
) {
  require was.is_valid(state) and was.is_settled_except(state, others + [run.replica])
  require run.covers(run.replica, was.count_by(run.replica))
  require every number in run.first..run.end() {
    was.held(state, run.replica, number) == run.action_at(number - run.first)
  }

  require now.has_advanced(was, state, run) and now.has_woken(was, state, run, others, authors)
  claim now.is_settled_except(state, authors) and now.has_same_edits(was, state)
}

// A settled forecast has applied every edit of another replica's that it holds.
proof fn Forecast.catches_up<T: Owned + Copy>(self, state: State<T>, deeds: [Deed]) {
  require @is_valid(state) and @is_settled_except(state, []) and are_in_order(deeds)
  require every replica: ReplicaId { actions_by(deeds, replica).size <= number_limit }
  require every replica: ReplicaId {
    every number, action in actions_by(deeds, replica) {
      @action_at(state, replica, number) == action
    }
  }

  claim every replica: ReplicaId { actions_by(deeds, replica).size <= @count_by(replica) }

  deeds_are_caught_up(deeds, @deeds, deeds.size)
}

// If a forecast and a state hold the same edits, they've applied the same ones.
proof fn Forecast.edits_decide<T: Owned + Copy>(self, state: State<T>, now: State<T>) {
  require @is_valid(state) and @is_settled_except(state, []) and now.is_valid() and now.is_settled()
  require every replica: ReplicaId {
    every number: Size {
      @action_at(state, replica, number) == now.action_at(replica, number)
    }
  }

  claim @is_true_of(state, now)

  now.history.deeds_agree()
  now.actions_are_applied_or_waiting()
  @catches_up(state, now.history.deeds())
  prove every replica: ReplicaId { only_stop(@deeds, now.history.deeds(), replica) } by {
    prove now.is_settled_for(replica, [])
  }

  deeds_are_caught_up(@deeds, now.history.deeds(), @deeds.size)
}

proof fn State.bears_out_again(self, was: State<T>, start: State<T>, runs: [Run], index: Int) {
  require 0 <= index < runs.size and was.is_valid() and was.bears_out(start, runs, index)
  require @is_valid() and @is_settled() and @has_received(was, runs[index])
  claim @bears_out(start, runs, index + 1)

  prove every trail: Trail {
    if trail.follows(start, runs) { trail.stages[index + 1].is_true_of(start, self) }
  } by {
    prove trail.stages[index].is_true_of(start, was)
    prove trail.stages[index + 1].has_received(trail.stages[index], start, runs[index])
    trail.stages[index + 1].edits_decide(start, self)
  }
}

// The edits that were waiting or have arrived are those that have been applied or still wait.
proof fn Forecast.counts_what_waits<T: Owned + Copy>(self, state: State<T>, now: State<T>) {
  require state.is_valid() and state.is_settled() and now.is_valid() and now.is_settled()
  require @is_valid(state) and @is_true_of(state, now)
  claim @waiting_count(state) == now.waiting.edit_count

  state.edits_are_applied_or_waiting()
  now.basics()
  now.edits_are_applied_or_waiting()
  prove not state.waiting.ids().has_any(@arrived.ids())
  prove not now.waiting.ids().has_any(@applied)
  prove every id: EditId {
    (state.waiting.ids().has(id) or @arrived.ids().has(id))
      == (now.waiting.ids().has(id) or @applied.has(id))
  } by {
    prove @action_at(state, id.0, id.1) == now.action_at(id.0, id.1)
  }

  prove state.waiting.ids().union(@arrived.ids()) == now.waiting.ids().union(@applied)
}

proof fn forecast_is_exact<T: Owned + Copy>(was: State<T>, now: State<T>, runs: [Run]) {
  require was.is_valid() and was.is_settled() and now.is_valid() and now.is_settled()
  require now.bears_out(was, runs, runs.size)
  claim every trail: Trail {
    if trail.follows(was, runs) {
      trail.stages[runs.size].waiting_count(was) == now.waiting.edit_count
    }
  } by {
    if trail.follows(was, runs) { trail.stages[runs.size].counts_what_waits(was, now) }
  }
}
