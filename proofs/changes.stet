// Why going through every element gives the steps for their marks.

part of fugue

spec fn State.is_described_by(self, comparison: Comparison) -> Bool {
  @history.is_visibility_at(comparison.before, comparison.first)
    and @history.is_visibility_at(comparison.after, comparison.second)
    and @history.are_deleters_at(comparison.deleters, comparison.second)
}

// Whether a writer has been given just what it should for some elements, and the second version
// shows `position` of them.
spec fn State.is_written(
  self,
  writer: StepWriter<T>,
  position: Int,
  first: Version,
  second: Version,
  ids: [ElementId],
) -> Bool {
  marks = @marks(first, second, ids)
  identical(writer.draft(), draft_of(marks)) and position == seconds(marks).size
}

proof fn State.one_more_mark(
  self,
  first: Version,
  second: Version,
  ids: [ElementId],
  id: ElementId,
  value: T,
) {
  spec was = @marks(first, second, ids)
  spec now = @marks(first, second, ids + [id])

  require identical(@history.value(id), some(value))

  claim seconds(now).size == seconds(was).size + Int(@history.shows_at(second, id))
  claim identical(draft_of(now), match @fate(first, second, id) {
    some(fate) => draft_of(was).reaching(seconds(was).size).adding(fate, value)
    none => draft_of(was)
  })
}

proof fn State.marks_are_views(self, first: Version, second: Version, ids: [ElementId]) {
  spec marks = @marks(first, second, ids)

  decreases ids.size

  claim identical(firsts(marks).map(mark => mark.value), @values_at(first, ids))
  claim identical(seconds(marks).map(mark => mark.value), @values_at(second, ids))

  if ids.last() is some(id) {
    spec front = ids[..ids.size - 1]
    prove ids == front + [id]
    @marks_are_views(first, second, front)
    @values_add_up(first, front, [id])
    @values_add_up(second, front, [id])
    prove identical(marks, @marks(first, second, front) + @marks(first, second, [id]))
  }
}

// Edits that neither version has make no difference to the marks.
proof fn State.marks_are_kept(self, past: State<T>, first: Version, second: Version) {
  require @is_valid() and past.is_valid() and @history.extends(past.history)
  require past.history.has_version(first) and past.history.has_version(second)
  claim identical(@marks(first, second, @tree.ids()), past.marks(first, second, past.tree.ids()))

  @order_is_kept(past)
  @history.version_is_kept(past.history, first)
  @history.version_is_kept(past.history, second)
  @marks_are_filtered(past, first, second, @tree.ids())
}

proof fn State.marks_are_filtered(
  self,
  past: State<T>,
  first: Version,
  second: Version,
  ids: [ElementId],
) {
  require every id: ElementId {
    identical(
      @mark(first, second, id),
      if past.history.has(id) { past.mark(first, second, id) } else { none },
    )
  }

  decreases ids.size
  claim identical(
    @marks(first, second, ids),
    past.marks(first, second, ids.filter(id => past.history.has(id))),
  )

  if ids.last() is some(id) {
    @marks_are_filtered(past, first, second, ids[..ids.size - 1])
  }
}
