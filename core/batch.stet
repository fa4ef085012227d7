// Edits on their way from one replica to another.

import ./edits { Edit }
import ./ids { ReplicaId }
import ./runs { Run }

// The runs, and the values that they insert, one run's after another's.
pub type Batch<T: Owned + Copy> { pub readonly runs: List<Run>, pub readonly values: List<T> }
  claim @values.size == @runs.sum(run => run.inserted_count())

// Counts the values of the runs before an index.
pub spec fn Batch.values_before(self, index: Int) -> Int {
  @runs[..index.clamp(0, @runs.size)].sum(run => run.inserted_count())
}

// Returns the values of the run at an index.
pub spec fn Batch.share(self, index: Int) -> List<T> {
  opaque

  require 0 <= index < @runs.size
  claim 0 <= @values_before(index) and @values_before(index + 1) <= @values.size
  claim @values_before(index + 1) == @values_before(index) + @runs[index].inserted_count()
  claim identical(result, @values[@values_before(index)..@values_before(index + 1)])

  @values[@values_before(index)..@values_before(index + 1)]
}

// Whether one of the first `count` runs has this as one replica's edit with this number.
pub spec fn Batch.carries_in(
  self,
  count: Int,
  replica: ReplicaId,
  number: Int,
  each: Edit<T>,
) -> Bool {
  any index in 0..min(count, @runs.size) {
    identical(@runs[index].edit_at(@share(index), replica, number), some(each))
  }
}

pub spec fn Batch.carries(self, replica: ReplicaId, number: Int, each: Edit<T>) -> Bool {
  opaque
  @carries_in(@runs.size, replica, number, each)
}

// Whether some run has one replica's edit with this number.
pub spec fn Batch.covers(self, replica: ReplicaId, number: Int) -> Bool {
  any run in @runs { run.covers(replica, number) }
}

pub fn Batch.new() -> Batch<T> {
  claim result.runs.is_empty()

  Batch { runs: [], values: [] }
}

// Returns none unless there's exactly one value for each insertion.
pub fn Batch.of(take runs: List<Run>, take values: List<T>) -> Batch<T>? {
  claim never panics
  claim (result is not none) == ((old values).size == (old runs).sum(run => run.inserted_count()))
  claim if result is some(batch) {
    batch.runs == old runs and identical(batch.values, old values)
  }

  var left = values.size
  for run in runs {
    if run.inserted_count() > left { return none }
    left -= run.inserted_count()
  }

  if left == 0 { Batch { runs, values } } else { none }
}

pub fn Batch.push(edit self, run: Run, values: [T]) {
  require values.size == run.inserted_count()
  claim @runs == old @runs + [run] and identical(@values, old @values + values)
  claim every replica: ReplicaId {
    every number: Size {
      every each: Edit<T> {
        @carries(replica, number, each)
          == ((old self).carries(replica, number, each)
            or identical(run.edit_at(values, replica, number), some(each)))
      }
    }
  }

  @runs.push(run)
  @values.extend(values)
  prove every index in 0..old @runs.size { identical(@share(index), (old self).share(index)) }
}

pub fn Batch.edit_count(self) -> Int { @runs.sum(run => run.size) }
