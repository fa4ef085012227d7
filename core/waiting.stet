// Edits that arrived before something that they depend on.

import sorted { SortedMap, SortedSet }
import ./batch { Batch }
import ./ids { ElementId, ReplicaId }
import ./runs { Run }

data HeldRun<T: Owned + Copy> { run: Run, values: List<T> }

pub type Waiting<T: Owned + Copy> {
  // Each is under its replica and its end. No two overlap, so a repeat takes no more memory.
  runs: SortedMap<(ReplicaId, Size), HeldRun<T>>,

  // The elements that are missing, each with a replica whose next edit needs it.
  needs: SortedSet<(ElementId, ReplicaId)>,

  pub readonly edit_count: Int,
}

pub fn Waiting.new() -> Waiting<T> {
  Waiting { runs: SortedMap.new(), needs: SortedSet.new(), edit_count: 0 }
}

// Keeps those of a run's edits that aren't here yet.
pub fn Waiting.hold(edit self, run: Run, values: [T]) {
  var first = run.first
  while first < run.end() {
    var gap_end = run.end()
    if @first_reaching(run.replica, first) is some(held) {
      if held.first <= first {
        first = held.end()
        continue
      }

      gap_end = min(gap_end, held.first)
    }

    (gap, gap_values) = run.portion(values, first, gap_end)
    _ = @runs.put((run.replica, gap_end), HeldRun { run: gap, values: copy gap_values })
    @edit_count += gap.size
    first = gap_end
  }
}

// Returns a replica's earliest run that has an edit with this number or a higher one.
pub fn Waiting.first_reaching(self, replica: ReplicaId, number: Size) -> Run? {
  entry = try @runs.iter().greater_than((replica, number)).first()
  if entry.value.run.replica == replica { entry.value.run } else { none }
}

// Takes out a run that `first_reaching` returned, and returns its values.
pub fn Waiting.release(edit self, run: Run) -> List<T> {
  held = @runs.remove((run.replica, run.end())) else panic("only a run that's held is released")
  @edit_count -= run.size
  held.values
}

pub fn Waiting.copy_to(self, edit batch: Batch<T>) {
  for entry in @runs.iter() { batch.push(entry.value.run, entry.value.values) }
}

pub fn Waiting.any(self, matches: fn(Run) -> Bool) -> Bool {
  @runs.iter().any((_, held) => matches(held.run))
}

// Records that a replica's next edit can't be applied until an element arrives.
pub fn Waiting.block(edit self, replica: ReplicaId, needed: ElementId) {
  _ = @needs.add((needed, replica))
}

// Returns, once, a replica that was blocked by one of an author's first `element_count` elements.
pub fn Waiting.unblock(edit self, author: ReplicaId, element_count: Size) -> ReplicaId? {
  lowest = (ElementId { replica: author, number: 0 }, ReplicaId(0))
  (needed, replica) = copy try @needs.iter().at_least(lowest).first()
  if needed.replica != author or needed.number >= element_count { return none }

  _ = @needs.remove((needed, replica))
  replica
}
