// Turns the elements that just one of two versions shows into steps from the first to the second.

import ./ids { ReplicaId }
import ./marks { Draft, Mark, Move, added, draft_of }

pub type StepKind = remove | insert

// Removes or inserts neighboring elements. `position` counts in the list as the steps before this
// one have left it. `by` is none only for removing elements that the second version doesn't have.
pub data Step<T: Owned + Copy> { kind: StepKind, position: Size, values: List<T>, by: ReplicaId? }

// What becomes of an element that just one of the versions shows, and who did it.
pub data Fate { kind: StepKind, by: ReplicaId? }

// Takes those elements in sequence order. A gap is what lies between two elements that both
// versions show, or at an end.
pub type StepWriter<T: Owned + Copy> {
  steps: List<Step<T>> = [],

  // The latest gap's insertions, which are held back until all of its removals are in `steps`.
  insertions: List<Step<T>> = [],

  // Where that gap is in the second version, as far as it has been written.
  gap_start: Size = 0,
  gap_end: Size = 0,
}

pub spec fn as_moves<T: Owned + Copy>(steps: [Step<T>]) -> List<Move<T>> {
  steps.map(step => as_move(step))
}

pub spec fn as_move<T: Owned + Copy>(step: Step<T>) -> Move<T> {
  fate = Fate { kind: step.kind, by: step.by }
  Move { fate, position: step.position, marks: step.values.map(value => Mark { value, fate }) }
}

pub proof fn moves_tell_steps<T: Owned + Copy>(a: [Step<T>], b: [Step<T>]) {
  require identical(as_moves(a), as_moves(b))
  claim identical(a, b)
}

pub spec fn StepWriter.draft(self) -> Draft<T> {
  opaque
  Draft {
    moves: as_moves(@steps),
    insertions: as_moves(@insertions),
    gap_start: @gap_start,
    gap_end: @gap_end,
  }
}

pub fn StepWriter.new() -> StepWriter<T> {
  claim identical(result.draft(), draft_of<T>([]))

  StepWriter {}
}

// Adds the next element. The second version shows `position` elements before it.
pub fn StepWriter.add(edit self, fate: Fate, position: Size, take value: T) {
  claim identical(@draft(), (old self).draft().reaching(position).adding(fate, old value))

  if position > @gap_end {
    @steps.append(replace(edit @insertions, []))
    (@gap_start, @gap_end) = (position, position)
  }

  match fate.kind {
    :remove => add_to(edit @steps, fate, @gap_start, value)
    :insert => {
      add_to(edit @insertions, fate, @gap_end, value)
      @gap_end += 1
    }
  }
}

pub fn StepWriter.finish(take self) -> List<Step<T>> {
  claim identical(as_moves(result), (old self).draft().moves + (old self).draft().insertions)

  StepWriter { steps, insertions, .. } = take self
  steps + insertions
}

// Lets the last step take in one more element if it can, and otherwise begins a new one.
fn add_to<T: Owned + Copy>(edit steps: List<Step<T>>, fate: Fate, position: Size, take value: T) {
  claim identical(as_moves(steps), added(as_moves(old steps), fate, position, old value))

  if edit steps.last() is some(last)
      and last.kind == fate.kind
      and last.by == fate.by
      and last.end() == position {
    last.values.push(value)
  } else {
    steps.push(Step { kind: fate.kind, position, values: [value], by: fate.by })
  }
}

// Returns the position just past a step's elements, once it has been carried out.
fn Step.end(self) -> Int {
  @position + if @kind is :insert { @values.size } else { 0 }
}
