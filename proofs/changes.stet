// Why going through every element gives the steps for their marks.

part of fugue

spec fn State.is_described_by(self, comparison: Comparison) -> Bool {
  every id: ElementId {
    @history.shows_at(comparison.first, id)
        == (comparison.before.get(id.replica)?.get(id.number) else false)
      and @history.shows_at(comparison.second, id)
        == (comparison.after.get(id.replica)?.get(id.number) else false)
      and @history.deleter_at(comparison.second, id)
        == (comparison.deleters.get(id.replica)?.get(id.number) else none)
  }
}

// Whether a writer has been given just what it should for some elements, and the second version
// shows `position` of them.
spec fn State.is_written(
  self,
  writer: StepWriter<T>,
  position: Int,
  first: Version,
  second: Version,
  ids: [ElementId],
) -> Bool {
  marks = @marks(first, second, ids)
  identical(writer.draft(), draft_of(marks)) and position == seconds(marks).size
}

proof fn State.nothing_is_written(self, first: Version, second: Version) {
  claim identical(@marks(first, second, []), [])
}

proof fn State.one_more_mark(
  self,
  first: Version,
  second: Version,
  ids: [ElementId],
  id: ElementId,
  value: T,
) {
  spec was = @marks(first, second, ids)
  spec now = @marks(first, second, ids + [id])

  require identical(@history.value(id), some(value))

  claim seconds(now).size == seconds(was).size + Int(@history.shows_at(second, id))
  claim identical(draft_of(now), match @fate(first, second, id) {
    some(fate) => draft_of(was).reaching(seconds(was).size).adding(fate, value)
    none => draft_of(was)
  })

  if @mark(first, second, id) is some(mark) {
    prove identical(now, was + [mark])
    prove identical(now[..now.size - 1], was)
  } else {
    prove identical(now, was)
  }
}
