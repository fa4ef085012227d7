// Two versions as one list of marked elements, and the steps between them. Only claims use it.

import ./steps { Fate }

// An element that one or both of the versions show. It has no fate if both do.
pub spec data Mark<T: Any> { value: T, fate: Fate? }

// These two list the elements that the first version shows, and those that the second does.
pub spec fn firsts<T: Any>(marks: [Mark<T>]) -> List<Mark<T>> {
  marks.filter(mark => mark.fate?.kind != :insert)
}

pub spec fn seconds<T: Any>(marks: [Mark<T>]) -> List<Mark<T>> {
  marks.filter(mark => mark.fate?.kind != :remove)
}

// A step whose elements each have the step's kind and "who" as their fate.
pub spec data Move<T: Any> { fate: Fate, position: Int, marks: List<Mark<T>> }

// Returns none if a move is out of range, or if a removal doesn't find the marks that it names. So
// it can't take an element that both versions show, even one with the same value.
pub spec fn Move.done_on(self, list: [Mark<T>]) -> List<Mark<T>>? {
  end = @position + if @fate.kind is :remove { @marks.size } else { 0 }
  if @position < 0 or end > list.size { return none }
  if @fate.kind is :insert { return list[..end] + @marks + list[end..] }
  if identical(list[@position..end], @marks) { list[..@position] + list[end..] } else { none }
}

pub spec fn carried_out<T: Any>(list: [Mark<T>], moves: [Move<T>]) -> List<Mark<T>>? {
  decreases moves.size

  last = moves.last() else return list
  last.done_on(try carried_out(list, moves[..moves.size - 1]))
}

// What a StepWriter holds.
pub spec data Draft<T: Any> {
  moves: List<Move<T>>,
  insertions: List<Move<T>>,
  gap_start: Int,
  gap_end: Int,
}

pub spec fn Draft.reaching(self, position: Int) -> Draft<T> {
  if position <= @gap_end { return self }
  Draft { moves: @moves + @insertions, insertions: [], gap_start: position, gap_end: position }
}

pub spec fn Draft.adding(self, fate: Fate, value: T) -> Draft<T> {
  if fate.kind is :remove {
    return Draft { ..self, moves: added(@moves, fate, @gap_start, value) }
  }

  Draft { ..self, insertions: added(@insertions, fate, @gap_end, value), gap_end: @gap_end + 1 }
}

pub spec fn added<T: Any>(moves: [Move<T>], fate: Fate, position: Int, value: T) -> List<Move<T>> {
  mark = Mark { value, fate }
  if moves.last() is some(last)
      and last.fate == fate
      and position == last.position + if fate.kind is :insert { last.marks.size } else { 0 } {
    moves[..moves.size - 1] + [Move { ..last, marks: last.marks + [mark] }]
  } else {
    moves + [Move { fate, position, marks: [mark] }]
  }
}

pub spec fn draft_of<T: Any>(marks: [Mark<T>]) -> Draft<T> {
  opaque

  decreases marks.size

  last = marks.last() else return Draft { moves: [], insertions: [], gap_start: 0, gap_end: 0 }
  front = marks[..marks.size - 1]
  fate = last.fate else return draft_of(front)
  draft_of(front).reaching(seconds(front).size).adding(fate, last.value)
}

// The steps for some marks, which depend on nothing else.
pub spec fn moves_of<T: Any>(marks: [Mark<T>]) -> List<Move<T>> {
  draft_of(marks).moves + draft_of(marks).insertions
}

pub proof fn moves_lead_to_the_second<T: Any>(marks: [Mark<T>]) {
  claim identical(carried_out(firsts(marks), moves_of(marks)), some(seconds(marks)))

  draft_is_sound(marks, [])
  gap_is_filled(draft_of(marks), firsts(marks), seconds(marks), [])
}

// Whether a draft's moves turn `list` into `done + rest`, except for the latest gap's insertions,
// and its insertions would put those into any list.
spec fn Draft.is_sound(self, list: [Mark<T>], done: [Mark<T>], rest: [Mark<T>]) -> Bool {
  0 <= @gap_start <= @gap_end <= done.size
    and identical(carried_out(list, @moves), some(done[..@gap_start] + done[@gap_end..] + rest))
    and are_insertions(@insertions, @gap_start, done[@gap_start..@gap_end])
}

// Whether some moves insert these marks from `start` on, one stretch after another.
spec fn are_insertions<T: Any>(moves: [Move<T>], start: Int, marks: [Mark<T>]) -> Bool {
  decreases moves.size

  last = moves.last() else return marks.size == 0
  size = marks.size - last.marks.size
  size >= 0
    and last.fate.kind is :insert
    and last.position == start + size
    and identical(last.marks, marks[size..])
    and are_insertions(moves[..moves.size - 1], start, marks[..size])
}

proof fn insertions_are_made<T: Any>(
  list: [Mark<T>],
  moves: [Move<T>],
  insertions: [Move<T>],
  front: [Mark<T>],
  middle: [Mark<T>],
  back: [Mark<T>],
) {
  require identical(carried_out(list, moves), some(front + back))
  require are_insertions(insertions, front.size, middle)
  decreases insertions.size
  claim identical(carried_out(list, moves + insertions), some(front + middle + back))

  if insertions.last() is some(last) {
    spec earlier = insertions[..insertions.size - 1]
    spec size = middle.size - last.marks.size
    insertions_are_made(list, moves, earlier, front, middle[..size], back)
  }
}

proof fn gap_is_filled<T: Any>(draft: Draft<T>, list: [Mark<T>], done: [Mark<T>], rest: [Mark<T>]) {
  require draft.is_sound(list, done, rest)
  claim identical(carried_out(list, draft.moves + draft.insertions), some(done + rest))

  spec (start, end) = (draft.gap_start, draft.gap_end)
  insertions_are_made(
    list,
    draft.moves,
    draft.insertions,
    done[..start],
    done[start..end],
    done[end..] + rest,
  )
}

proof fn removal_is_added<T: Any>(
  list: [Mark<T>],
  moves: [Move<T>],
  front: [Mark<T>],
  fate: Fate,
  value: T,
  back: [Mark<T>],
) {
  require fate.kind is :remove
  require identical(carried_out(list, moves), some(front + [Mark { value, fate }] + back))
  claim identical(carried_out(list, added(moves, fate, front.size, value)), some(front + back))
}

proof fn insertion_is_added<T: Any>(
  moves: [Move<T>],
  start: Int,
  marks: [Mark<T>],
  fate: Fate,
  value: T,
) {
  require fate.kind is :insert and are_insertions(moves, start, marks)
  claim are_insertions(
    added(moves, fate, start + marks.size, value),
    start,
    marks + [Mark { value, fate }],
  )
}

proof fn draft_is_sound<T: Any>(marks: [Mark<T>], rest: [Mark<T>]) {
  decreases marks.size
  claim draft_of(marks).is_sound(firsts(marks) + rest, seconds(marks), rest)

  last = marks.last() else return
  spec front = marks[..marks.size - 1]
  spec done = seconds(front)
  spec list = firsts(marks) + rest
  spec ahead = firsts([last]) + rest
  prove identical(marks, front + [last])
  prove identical(list, firsts(front) + ahead)
  prove identical(seconds(marks), done + seconds([last]))
  draft_is_sound(front, ahead)
  if last.fate is some(fate) {
    spec draft = draft_of(front).reaching(done.size)
    gap_is_filled(draft_of(front), list, done, ahead)
    prove draft.is_sound(list, done, ahead) and draft.gap_end == done.size
    if fate.kind is :remove {
      removal_is_added(list, draft.moves, done[..draft.gap_start], fate, last.value, rest)
    } else {
      insertion_is_added(
        draft.insertions,
        draft.gap_start,
        done[draft.gap_start..],
        fate,
        last.value,
      )
    }
  }
}
