// An edit inserts or deletes one element. A run is several edits in a row by one replica, stored as
// one record. How edits are grouped into runs never changes what they mean.

import ./edits { Edit, do_the_same, insertions, is_insertion, need_of }
import ./ids { Anchor, ElementId, ReplicaId, number_limit }
import ./items { id_of, is_among }

// What the first edit of a run does. After an insertion, all the others append.
pub type Action =
  | insert(Anchor)
  // Inserts a right child of the replica's latest element, or of the root if it has none.
  | append
  // Deletes this element. The others delete those with the numbers above it.
  | delete_forward(ElementId)
  // Deletes this element. The others delete those with the numbers below it.
  | delete_backward(ElementId)

// Each replica numbers its edits from 0, and `first` is the number of the run's first edit.
pub data Run { replica: ReplicaId, first: Size, size: Size, action: Action }
  where is_in_range(first, size, action)

// Whether a run has an edit, and all of its edits and targets have valid numbers.
pub fn is_in_range(first: Size, size: Size, action: Action) -> Bool {
  size >= 1 and first + size <= number_limit and match action {
    :insert(_) | :append => true
    :delete_forward(target) => target.number + size <= number_limit
    :delete_backward(target) => size <= target.number + 1 <= number_limit
  }
}

pub fn Run.end(self) -> Size { @first + @size }

pub fn Run.inserted_count(self) -> Size {
  if @action is :insert(_) | :append { @size } else { 0 }
}

// Returns the lowest of the `size` consecutive ids that the run deletes, if it's a deletion.
pub fn Run.lowest_target(self) -> ElementId? {
  match @action {
    :insert(_) | :append => none
    :delete_forward(target) => target
    :delete_backward(target) => target.plus(1 - @size)
  }
}

// Returns the element that the first edit is attached to or deletes. One that appends needs only
// its replica's earlier edits.
pub fn Run.first_need(self) -> ElementId? {
  match @action {
    :insert(:root) | :append => none
    :insert(:left_of(id)) | :insert(:right_of(id)) | :delete_forward(id) | :delete_backward(id) =>
      id
  }
}

// Returns the newest element that any of the edits is attached to or deletes, as `first_need` does.
pub fn Run.newest_need(self) -> ElementId? {
  if @action is :delete_forward(target) { target.plus(@size - 1) } else { @first_need() }
}

// Counts the edits at the front that have the elements they need, given how many of each replica's
// elements there are.
pub fn Run.ready_count(self, element_count: pure fn(ReplicaId) -> Size) -> Size {
  needed = @first_need() else return @size
  available = element_count(needed.replica) - needed.number
  if available <= 0 { return 0 }

  // Only a forward deletion goes on to newer elements than its first edit needs.
  if @action is :delete_forward(_) { min(@size, available) } else { @size }
}

// Whether a run is by a replica, or names one of its elements.
pub spec fn Run.mentions(self, replica: ReplicaId) -> Bool {
  @replica == replica or @first_need()?.replica == replica
}

// What one of a run's edits does, in a form that doesn't depend on the run.
pub spec fn Run.does(self, offset: Int, action: Action) -> Bool {
  match @action {
    :insert(_) | :append => if offset == 0 { action == @action } else { action is :append }
    :delete_forward(target) => deletes(action, target.replica, target.number + offset)
    :delete_backward(target) => deletes(action, target.replica, target.number - offset)
  }
}

spec fn deletes(action: Action, replica: ReplicaId, number: Int) -> Bool {
  action is :delete_forward(target) and target.replica == replica and target.number == number
}

// Lists what each of the edits does.
pub spec fn Run.actions(self) -> List<Action> {
  opaque

  claim result.size == @size
  claim every offset, action in result { action == @action_at(offset) and @does(offset, action) }

  range_list(0, @size).map(offset => @action_at(offset))
}

pub spec fn Run.action_at(self, offset: Int) -> Action {
  match @action {
    :insert(_) | :append => if offset == 0 { @action } else { :append }
    :delete_forward(target) => :delete_forward(id_of(target.replica, target.number + offset))
    :delete_backward(target) => :delete_forward(id_of(target.replica, target.number - offset))
  }
}

pub spec fn Run.covers(self, replica: ReplicaId, number: Int) -> Bool {
  replica == @replica and @first <= number < @first + @size
}

// Returns one replica's edit with this number, if the run has it.
pub spec fn Run.edit_at<T: Any>(self, values: [T], replica: ReplicaId, number: Int) -> Edit<T>? {
  if not @covers(replica, number) { return none }
  Edit { action: @action_at(number - @first), value: values.get(number - @first) }
}

pub proof fn Run.counts_its_insertions(self) {
  claim insertions(@actions()) == if is_insertion(@action) { @actions() } else { [] }
}

pub proof fn Run.names_its_targets(self) {
  claim every id: ElementId {
    @actions().has(:delete_forward(id))
      == (@lowest_target() is some(lowest) and is_among(id, lowest, @size))
  } by {
    if @lowest_target() is some(lowest) and is_among(id, lowest, @size) {
      spec offset = id.number - lowest.number
      prove @actions()[if @action is :delete_forward(_) { offset } else { @size - 1 - offset }]
        == :delete_forward(id)
    }
  }
}

// A run needs nothing newer than its `newest_need`.
pub proof fn Run.names_its_needs(self) {
  claim every action in @actions() {
    if need_of(action) is some(id) {
      @newest_need() is some(newest) and id.replica == newest.replica and id.number <= newest.number
    }
  }
}

// Whether a run has the edits of one and then of another, which are all insertions or all
// deletions.
pub spec fn Run.is_join_of(self, front: Run, back: Run) -> Bool {
  @replica == front.replica == back.replica
    and @first == front.first
    and @actions() == front.actions() + back.actions()
    and if is_insertion(front.action) {
      back.action is :append
    } else {
      not is_insertion(back.action)
    }
}

// Returns the edits at the offsets from `start` up to `end`.
pub fn Run.slice(self, start: Size, end: Size) -> Run {
  require start < end <= @size
  claim never panics
  claim result.replica == @replica and result.first == @first + start and result.size == end - start
  claim every offset in 0..end - start {
    every action: Action { result.does(offset, action) == @does(start + offset, action) }
  }

  action: Action = match @action {
    :insert(_) | :append => if start == 0 { @action } else { :append }
    :delete_forward(target) => :delete_forward(target.plus(start))
    :delete_backward(target) => :delete_backward(target.plus(-start))
  }

  Run { replica: @replica, first: @first + start, size: end - start, action }
}

// Returns the edits numbered from `first` up to `end`, and their share of the run's values.
pub fn Run.portion<T: Any>(self, values: [T], first: Size, end: Size) -> (Run, [T]) {
  from values
  require @first <= first < end <= @end() and values.size == @inserted_count()
  claim never panics
  claim result.0.replica == @replica
    and result.0.first == first
    and result.0.end() == end
    and result.1.size == result.0.inserted_count()

  // Each edit does what it did in the whole run, and each insertion keeps its own value.
  claim every number in first..end {
    every action: Action {
      result.0.does(number - first, action) == @does(number - @first, action)
    }
  }

  claim result.1.size == if values.is_empty() { 0 } else { end - first }
  claim every offset, value in result.1 { identical(value, values[first - @first + offset]) }
  claim every number in first..end {
    identical(result.0.edit_at(result.1, @replica, number), @edit_at(values, @replica, number))
  }

  run = @slice(first - @first, end - @first)
  (run, if values.is_empty() { values } else { values[first - @first..end - @first] })
}

// Whether two of a replica's runs have the same action for each edit that's in both.
pub fn Run.matches_as_written(self, other: Run) -> Bool {
  require @first < other.end() and other.first < @end()
  claim result == every number in max(@first, other.first)..min(@end(), other.end()) {
    @action_at(number - @first) == other.action_at(number - other.first)
  }

  (mine, theirs) = @overlap(other)

  // A single deletion has no direction.
  mine.action == theirs.action
    or (mine.size == 1 and mine.lowest_target() is some(id) and theirs.lowest_target() == id)
}

// The same, except that an edit that appends matches one that names the same anchor. That takes
// knowing how many elements the replica had inserted before this run.
pub fn Run.matches_in_effect(self, other: Run, elements_before: Size) -> Bool {
  require @first < other.end() and other.first < @end()
  claim result == every number in max(@first, other.first)..min(@end(), other.end()) {
    do_the_same(
      @action_at(number - @first),
      other.action_at(number - other.first),
      id_of(@replica, elements_before + number - @first),
    )
  }

  if @inserted_count() == 0 or other.inserted_count() == 0 { return @matches_as_written(other) }

  // After the first edit that they share, both append.
  (mine, theirs) = @overlap(other)
  id = ElementId { replica: @replica, number: elements_before + mine.first - @first }
  mine.first_anchor(id) == theirs.first_anchor(id)
}

// Returns the edits that are in both of two runs, as each has them.
fn Run.overlap(self, other: Run) -> (Run, Run) {
  (first, end) = (max(@first, other.first), min(@end(), other.end()))
  (@slice(first - @first, end - @first), other.slice(first - other.first, end - other.first))
}

// Says where a run of insertions hangs its first element, which has this id.
fn Run.first_anchor(self, id: ElementId) -> Anchor {
  if @action is :insert(anchor) { return anchor }
  if id.number == 0 { :root } else { :right_of(id.plus(-1)) }
}

// Returns one run with the edits of both, if `next` carries on from this one.
pub fn Run.joined(self, next: Run) -> Run? {
  claim never panics
  claim if result is some(both) {
    both.replica == @replica == next.replica
      and both.first == @first
      and next.first == @end()
      and both.size == @size + next.size
  }

  claim if result is some(both) {
    every action: Action {
      (every offset in 0..@size { both.does(offset, action) == @does(offset, action) })
        and every offset in 0..next.size {
          both.does(@size + offset, action) == next.does(offset, action)
        }
    }
  }

  claim if result is some(both) { both.is_join_of(self, next) }

  if next.replica != @replica or next.first != @end() { return none }

  action: Action = if @inserted_count() > 0 and next.action is :append {
    @action
  } else if @deletes_toward(1) is some(target)
      and is_offset(target, next.deletes_toward(1), @size) {
    :delete_forward(target)
  } else if @deletes_toward(-1) is some(target)
      and is_offset(target, next.deletes_toward(-1), -@size) {
    :delete_backward(target)
  } else {
    return none
  }

  Run { ..self, size: @size + next.size, action }
}

// Returns the first target, if each of the others is `step` past the one before it.
fn Run.deletes_toward(self, step: Int) -> ElementId? {
  match @action {
    :delete_forward(target) if step == 1 or @size == 1 => target
    :delete_backward(target) if step == -1 or @size == 1 => target
    else => none
  }
}

fn is_offset(id: ElementId, other: ElementId?, distance: Int) -> Bool {
  other is some(found) and found.replica == id.replica and found.number - id.number == distance
}
