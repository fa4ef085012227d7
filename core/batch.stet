// Edits on their way from one replica to another.

import ./runs { Run }

// The runs, and the values that they insert, one run's after another's.
pub type Batch<T: Owned + Copy> { pub readonly runs: List<Run>, pub readonly values: List<T> }
  claim @values.size == @runs.sum(run => run.inserted_count())

pub fn Batch.new() -> Batch<T> { Batch { runs: [], values: [] } }

// Returns none unless there's exactly one value for each insertion.
pub fn Batch.of(take runs: List<Run>, take values: List<T>) -> Batch<T>? {
  claim never panics
  claim (result is not none) == ((old values).size == (old runs).sum(run => run.inserted_count()))
  claim if result is some(batch) {
    batch.runs == old runs and identical(batch.values, old values)
  }

  var left = values.size
  for run in runs {
    if run.inserted_count() > left { return none }
    left -= run.inserted_count()
  }

  if left == 0 { Batch { runs, values } } else { none }
}

pub fn Batch.push(edit self, run: Run, values: [T]) {
  require values.size == run.inserted_count()
  claim @runs == old @runs + [run] and identical(@values, old @values + values)

  @runs.push(run)
  @values.extend(values)
}

pub fn Batch.edit_count(self) -> Int { @runs.sum(run => run.size) }
