// Every edit that a replica has applied, in the order that it applied them, and the inserted
// values.

import ./ids { ElementId, ReplicaId }
import ./runs { Run }

pub type History<T: Owned + Copy> { log: List<Run>, authors: Map<ReplicaId, Author<T>> }

// What the history holds of one replica's edits, which is always its first `edit_count`.
type Author<T: Owned + Copy> {
  edit_count: Size = 0,

  // Indexed by element number.
  values: List<T> = [],
}

pub fn History.new() -> History<T> { History { log: [], authors: Map() } }

pub fn History.count_by(self, replica: ReplicaId) -> Size {
  @authors.get(replica)?.edit_count else 0
}

// Returns the values of `count` elements with consecutive ids.
pub fn History.values(self, first: ElementId, count: Size) -> [T] {
  author = @authors.get(first.replica) else panic("only elements that were inserted are read")
  author.values[first.number..first.number + count]
}

// Adds a replica's next edits, and the values that they insert.
pub fn History.record(edit self, run: Run, values: [T]) {
  edit author = @authors.get_or_insert(run.replica, Author {})
  if run.first != author.edit_count or run.inserted_count() != values.size {
    panic("a replica's edits are recorded in order, each insertion with its value")
  }

  author.edit_count = run.end()
  author.values.extend(values)
  if @log.last() is some(last) and last.joined(run) is some(both) {
    @log[@log.size - 1] = both
  } else {
    @log.push(run)
  }
}
