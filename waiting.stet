// Edits that arrived before something that they depend on.

part proofs/waiting

import sorted { SortedMap }
import ./core/batch { Batch }
import ./core/edits { Edit, EditId, edit_ids }
import ./core/ids { ElementId, ReplicaId }
import ./core/items { is_among }
import ./core/runs { Run }

data HeldRun<T: Owned + Copy> { run: Run, values: List<T> }
type HeldRuns<T: Owned + Copy> = SortedMap<(ReplicaId, Size), HeldRun<T>>

internal type Waiting<T: Owned + Copy> {
  // Each is under its replica and its end. No two overlap, so a repeat takes no more memory.
  runs: HeldRuns<T>,

  // The elements that are missing, each with a replica whose next edit needs it.
  needs: SortedMap<(ElementId, ReplicaId), ()>,

  internal readonly edit_count: Int,
}
  claim @runs.is_valid() and @needs.is_valid() and are_apart(@runs)
  claim @edit_count == @runs.entries().sum(entry => entry.value.run.size)

// Returns one replica's edit with this number, if it's waiting.
internal spec fn Waiting.edit_at(self, replica: ReplicaId, number: Int) -> Edit<T>? {
  edit_in(@runs, replica, number)
}

internal spec fn Waiting.has_run(self, run: Run) -> Bool {
  @runs.get((run.replica, run.end()))?.run == run
}

internal spec fn Waiting.is_blocked(self, replica: ReplicaId, needed: ElementId) -> Bool {
  @needs.has((needed, replica))
}

internal fn Waiting.new() -> Waiting<T> {
  claim result.edit_count == 0

  Waiting { runs: SortedMap.new(), needs: SortedMap.new(), edit_count: 0 }
}

// Keeps those of a run's edits that aren't here yet.
internal fn Waiting.hold(edit self, run: Run, values: [T]) {
  claim @has_kept(old self, run, values, run.end())

  var first = run.first
  while @first_gap(run.replica, first, run.end()) is some((start, end)) {
    invariant run.first <= first <= run.end() and @has_kept(old self, run, values, first)

    (gap, gap_values) = run.portion(values, start, end)
    @add(gap, gap_values)
    first = end
  }
}

// Finds the first stretch of a replica's edits, from `first` up to `end`, that isn't here. Returns
// its start and its end.
internal fn Waiting.first_gap(self, replica: ReplicaId, first: Size, end: Size) -> (Size, Size)? {
  claim every number in first..(result?.0 else end) { @edit_at(replica, number) is not none }
  claim if result is some((gap_start, gap_end)) {
    first <= gap_start < gap_end <= end
      and every number in gap_start..gap_end { @edit_at(replica, number) is none }
  }

  var start = first
  while start < end {
    held = @first_reaching(replica, start) else return (start, end)
    if start < held.first { return (start, min(end, held.first)) }
    start = held.end()
  }

  none
}

// Whether the only change is that a run's edits before `end` are here, where no other edit was.
internal spec fn Waiting.has_kept(self, was: Waiting<T>, run: Run, values: [T], end: Int) -> Bool {
  identical(@needs, was.needs) and every replica: ReplicaId {
    every number: Size {
      identical(
        @edit_at(replica, number),
        if was.edit_at(replica, number) is none and number < end {
          run.edit_at(values, replica, number)
        } else {
          was.edit_at(replica, number)
        },
      )
    }
  }
}

// Keeps a run that overlaps none of those here.
fn Waiting.add(edit self, run: Run, values: [T]) {
  proved require values.size == run.inserted_count()
  proved require every number in run.first..run.end() { @edit_at(run.replica, number) is none }
  claim @has_kept(old self, run, values, run.end())

  proof gap_is_free(@runs, run)
  _ = @runs.put((run.replica, run.end()), HeldRun { run, values: copy values })
  @edit_count += run.size
  proof runs_differ_by(@runs, old @runs, (run.replica, run.end()))
}

// Returns a replica's earliest run that has an edit with this number or a higher one.
internal fn Waiting.first_reaching(self, replica: ReplicaId, number: Size) -> Run? {
  claim every later: Size {
    if later >= number and @edit_at(replica, later) is not none {
      result is some(run) and run.first <= later
    }
  }

  claim if result is some(run) {
    run.replica == replica
      and run.end() > number
      and @has_run(run)
      and every each in run.first..run.end() {
        @edit_at(replica, each)?.action == run.action_at(each - run.first)
      }
  }

  proof edits_are_in_runs(@runs)
  entry = try @runs.iter().greater_than((replica, number)).first()
  prove identical(@runs.get(entry.key), some(entry.value))

  if entry.value.run.replica == replica { entry.value.run } else { none }
}

// Returns the run that has one of a replica's edits.
internal fn Waiting.run_with(self, replica: ReplicaId, number: Size) -> Run? {
  claim (result is none) == (@edit_at(replica, number) is none)
  claim if result is some(run) {
    run.covers(replica, number) and every each in run.first..run.end() {
      @edit_at(replica, each)?.action == run.action_at(each - run.first)
    }
  }

  run = try @first_reaching(replica, number)
  if run.first <= number { run } else { none }
}

// Takes out a run that `first_reaching` returned, and returns its values.
internal fn Waiting.release(edit self, run: Run) -> List<T> {
  proved require @has_run(run)
  claim (old self).has_kept(self, run, result, run.end())
  claim every number in run.first..run.end() { @edit_at(run.replica, number) is none }

  held = @runs.remove((run.replica, run.end())) else panic("only a run that's held is released")
  @edit_count -= run.size
  proof runs_differ_by(old @runs, @runs, (run.replica, run.end()))
  held.values
}

internal fn Waiting.copy_to(self, edit batch: Batch<T>) {
  claim every replica: ReplicaId {
    every number: Size {
      every each: Edit<T> {
        batch.carries(replica, number, each)
          == ((old batch).carries(replica, number, each)
            or identical(@edit_at(replica, number), some(each)))
      }
    }
  }

  spec var done = 0
  for entry in @runs.iter() {
    invariant every replica: ReplicaId {
      every number: Size {
        every each: Edit<T> {
          batch.carries(replica, number, each)
            == ((old batch).carries(replica, number, each)
              or is_in_first(@runs, done, replica, number, each))
        }
      }
    }

    batch.push(entry.value.run, entry.value.values)
    spec done += 1
  }

  proof entries_have_edits(@runs)
}

// Lists the runs, without their values.
internal fn Waiting.run_list(self) -> List<Run> {
  claim every replica: ReplicaId {
    every number: Size {
      if @edit_at(replica, number) is some(each) {
        any run in result {
          run.covers(replica, number) and run.action_at(number - run.first) == each.action
        }
      }
    }
  }

  claim every run in result { @edit_at(run.replica, run.first)?.action == run.action_at(0) }

  proof edits_are_in_runs(@runs)
  @runs.iter().map((_, held) => held.run)
}

// Records that a replica's next edit can't be applied until an element arrives.
internal fn Waiting.block(edit self, replica: ReplicaId, needed: ElementId) {
  claim @is_blocked(replica, needed) and @has_same_edits(old self)
  claim every other: ReplicaId {
    every id: ElementId {
      if (old self).is_blocked(other, id) { @is_blocked(other, id) }
    }
  }

  _ = @needs.put((needed, replica), ())
}

// Lists the replicas that are blocked by one of `count` elements with consecutive ids.
internal fn Waiting.blocked_by(self, first: ElementId, count: Size) -> List<ReplicaId> {
  claim every replica: ReplicaId {
    every id: ElementId {
      if @is_blocked(replica, id) and is_among(id, first, count) { result.has(replica) }
    }
  }

  lowest = (first, ReplicaId(0))
  end = (first.plus(count), ReplicaId(0))
  @needs.iter().at_least(lowest).less_than(end).map((key, _) => key.1)
}

internal spec fn Waiting.has_same_edits(self, other: Waiting<T>) -> Bool {
  identical(@runs, other.runs)
}

// Whether only `released` has been unblocked, and if that's none, nobody is blocked by one of an
// author's first `element_count` elements.
internal spec fn Waiting.has_unblocked(
  self,
  was: Waiting<T>,
  author: ReplicaId,
  element_count: Int,
  released: ReplicaId?,
) -> Bool {
  @has_same_edits(was) and every other: ReplicaId {
    every id: ElementId {
      if was.is_blocked(other, id) {
        (released == other or @is_blocked(other, id))
          and (released is not none or id.replica != author or id.number >= element_count)
      }
    }
  }
}

// Returns, once, a replica that was blocked by one of an author's first `element_count` elements.
internal fn Waiting.unblock(edit self, author: ReplicaId, element_count: Size) -> ReplicaId? {
  claim @has_unblocked(old self, author, element_count, result)

  // Otherwise a caller that asks until there's none would ask for ever.
  claim result is none or @needs.size < old @needs.size

  lowest = (ElementId { replica: author, number: 0 }, ReplicaId(0))
  (needed, replica) = copy try @needs.iter().at_least(lowest).first()?.key
  if needed.replica != author or needed.number >= element_count { return none }

  _ = @needs.remove((needed, replica))
  replica
}
