// Works out what merging a batch would leave waiting, without changing anything.
//
// It only notes what would differ from the replica's state, and so never goes through the edits
// that would stay waiting.
//
// A batch that contradicts the replica's edits has been refused by now. But its own edits aren't
// compared with each other, and if two of those differ, their order decides between them. So this
// takes the runs one at a time, as merging.stet does.

part of fugue

type Forecast {
  // How far each author would get, for those that would move on.
  reached: Map<ReplicaId, Progress>,

  // The batch's edits that the replica doesn't hold, whether or not they'd take effect.
  arrived: Waiting<()>,

  // Counts the edits that would take effect, whether they're waiting now or have arrived.
  applied_count: Size,

  // Names those edits, and lists them after the replica's own history.
  applied: ProofOnly<SpecSet<EditId>>,
  deeds: ProofOnly<List<Deed>>,
}

data Progress { edits: Size, elements: Size }

// Counts the edits that would be waiting after `receive_all`.
fn State.waiting_after(self, batch: Batch<T>) -> Int {
  proved require @is_valid() and @is_settled()
  claim any each: Trail {
    each.follows(self, batch.runs) and result == each.stages[batch.runs.size].waiting_count(self)
  }

  var forecast = Forecast.new(self)
  spec var trail = Trail { stages: [forecast] }
  for index, run in batch.runs {
    invariant trail.follows(self, batch.runs[..index]) and identical(trail.stages[index], forecast)

    forecast.receive(self, run)
    spec trail = Trail { stages: trail.stages + [forecast] }
  }

  prove trail.follows(self, batch.runs)
  @waiting.edit_count + forecast.arrived.edit_count - forecast.applied_count
}

fn Forecast.new<T: Owned + Copy>(state: State<T>) -> Forecast {
  proved require state.is_valid() and state.is_settled()
  claim result.is_valid(state)
    and result.is_settled_except(state, [])
    and result.is_true_of(state, state)

  forecast = Forecast {
    reached: Map(),
    arrived: Waiting.new(),
    applied_count: 0,
    applied: proof_only(SpecSet<EditId>()),
    deeds: proof_only(state.history.deeds()),
  }

  proof forecast.starts_true(state)
  forecast
}

fn Forecast.progress<T: Owned + Copy>(self, state: State<T>, author: ReplicaId) -> Progress {
  @reached.get(author) else Progress {
    edits: state.history.count_by(author),
    elements: state.tree.order.element_count(author),
  }
}

fn Forecast.receive<T: Owned + Copy>(edit self, state: State<T>, run: Run) {
  proved require @is_valid(state) and @is_settled_except(state, [])
  claim @is_valid(state) and @is_settled_except(state, []) and @has_received(old self, state, run)

  @note_arrivals(state, run)

  var authors = List<ReplicaId>()
  spec noted = self
  @advance(state, run, edit authors)
  proof first_step_settles(old self, noted, self, state, run, authors)

  spec taken = self
  while authors.pop() is some(author) {
    invariant @is_valid(state)
      and @is_settled_except(state, authors)
      and @has_same_edits(taken, state)

    spec was = self
    spec others = authors
    known = @progress(state, author).edits
    if (state.waiting.run_with(author, known) else @arrived.run_with(author, known)) is some(next) {
      @advance(state, next, edit authors)
      proof next_step_settles(was, self, state, next, others, authors)
    } else {
      prove @is_settled_for(state, author)
    }
  }
}

// Notes those of a run's edits that are new.
fn Forecast.note_arrivals<T: Owned + Copy>(edit self, state: State<T>, run: Run) {
  claim @has_noted(old self, state, run, run.end())

  var first = max(run.first, state.history.count_by(run.replica))
  while state.waiting.first_gap(run.replica, first, run.end()) is some((start, end)) {
    invariant first >= max(run.first, state.history.count_by(run.replica))
    invariant @has_noted(old self, state, run, first)

    gap = run.slice(start - run.first, end - run.first)
    @arrived.hold(gap, List.filled(gap.inserted_count(), ()))
    first = end
  }
}

// Counts a run's ready edits as applied, and adds the authors that may then be able to go on.
fn Forecast.advance<T: Owned + Copy>(
  edit self,
  state: State<T>,
  run: Run,
  edit authors: List<ReplicaId>,
) {
  proved require @is_valid(state) and @holds_all_of(state, run)
  claim @is_valid(state) and @has_advanced(old self, state, run)
  claim @has_woken(old self, state, run, old authors, authors)

  Progress { edits, elements } = @progress(state, run.replica)
  if not (run.first <= edits < run.end()) { return }

  rest = run.slice(edits - run.first, run.size)
  count = rest.ready_count(author => @progress(state, author).elements)
  proof ready_edits_are_taken(run, count, @deeds)
  if count == 0 {
    if rest.first_need() is some(needed) { @arrived.block(run.replica, needed) }
    return
  }

  ready = rest.slice(0, count)
  inserted = ready.inserted_count()
  @reached[run.replica] = Progress { edits: edits + count, elements: elements + inserted }
  @applied_count += count
  @applied = proof_only(@applied.union(edit_ids(run.replica, edits, edits + count)))
  @deeds = proof_only(@deeds + deeds_of(ready))
  prove every action in ready.actions() { has_need_in(old @deeds, action) }
  proof @passing_is_valid(old self, state, ready)

  first = ElementId { replica: run.replica, number: elements }
  authors.append(state.waiting.blocked_by(first, inserted))
  authors.append(@arrived.blocked_by(first, inserted))
  authors.push(run.replica)
}
