// Works out what merging a batch would leave waiting, without changing anything.
//
// It takes the runs one at a time, as merging.stet does, since that order decides between edits
// that contradict each other. It only notes what would differ from the replica's state, and so
// never goes through the edits that would stay waiting.

part of fugue

type Forecast {
  // How far each author would get, for those that would move on.
  reached: Map<ReplicaId, Progress>,

  // The batch's edits that the replica doesn't hold, whether or not they'd take effect.
  arrived: Waiting<()>,

  // Counts the edits that would take effect, whether they're waiting now or have arrived.
  applied_count: Size,
}

data Progress { edits: Size, elements: Size }

// Counts the edits that would be waiting after `receive_all`.
fn State.waiting_after(self, batch: Batch<T>) -> Int {
  var forecast = Forecast { reached: Map(), arrived: Waiting.new(), applied_count: 0 }
  for run in batch.runs { forecast.receive(self, run) }
  @waiting.edit_count + forecast.arrived.edit_count - forecast.applied_count
}

fn Forecast.progress<T: Owned + Copy>(self, state: State<T>, author: ReplicaId) -> Progress {
  @reached.get(author) else Progress {
    edits: state.history.count_by(author),
    elements: state.tree.order.element_count(author),
  }
}

fn Forecast.receive<T: Owned + Copy>(edit self, state: State<T>, run: Run) {
  @note_arrivals(state, run)

  var authors = List<ReplicaId>()
  @advance(state, run, edit authors)
  while authors.pop() is some(author) {
    known = @progress(state, author).edits
    if (state.waiting.run_with(author, known) else @arrived.run_with(author, known)) is some(next) {
      @advance(state, next, edit authors)
    }
  }
}

// Notes those of a run's edits that are new.
fn Forecast.note_arrivals<T: Owned + Copy>(edit self, state: State<T>, run: Run) {
  var first = max(run.first, state.history.count_by(run.replica))
  while state.waiting.first_gap(run.replica, first, run.end()) is some((start, end)) {
    gap = run.slice(start - run.first, end - run.first)
    @arrived.hold(gap, List.filled(gap.inserted_count(), ()))
    first = end
  }
}

// Passes those of a run's edits that are ready, and adds the authors that may then be able to go
// on.
fn Forecast.advance<T: Owned + Copy>(
  edit self,
  state: State<T>,
  run: Run,
  edit authors: List<ReplicaId>,
) {
  Progress { edits, elements } = @progress(state, run.replica)
  if not (run.first <= edits < run.end()) { return }

  rest = run.slice(edits - run.first, run.size)
  count = rest.ready_count(author => @progress(state, author).elements)
  if count == 0 {
    if rest.first_need() is some(needed) { @arrived.block(run.replica, needed) }
    return
  }

  inserted = rest.slice(0, count).inserted_count()
  @reached[run.replica] = Progress { edits: edits + count, elements: elements + inserted }
  @applied_count += count

  first = ElementId { replica: run.replica, number: elements }
  authors.append(state.waiting.blocked_by(first, inserted))
  authors.append(@arrived.blocked_by(first, inserted))
  authors.push(run.replica)
}
