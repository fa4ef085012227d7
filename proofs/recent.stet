// Why the latest edits are enough to find the steps that they made.

part of fugue

// Whether this is what becomes of an element, between some edits and a longer list of them.
spec fn is_fate(fate: Fate?, before: [Deed], after: [Deed], id: ElementId) -> Bool {
  match (is_shown_in(before, id), is_shown_in(after, id)) {
    (true, false) =>
      fate is some(found) and found.kind is :remove and is_lowest_in(found.by, after, id)
    (false, true) => fate == Fate { kind: :insert, by: id.replica }
    else => fate is none
  }
}

spec fn are_fates(fates: Map<ElementId, Fate>, before: [Deed], after: [Deed]) -> Bool {
  opaque
  every id: ElementId { is_fate(fates.get(id), before, after, id) }
}

// Only an element that has been inserted is deleted, and neither is ever undone.
proof fn deeds_accumulate(deeds: [Deed], count: Int, end: Int, id: ElementId) {
  require are_in_order(deeds) and 0 <= count <= end <= deeds.size
  claim if is_deleted_in(deeds[..end], id) { is_inserted_in(deeds[..end], id) }
  claim if is_inserted_in(deeds[..count], id) { is_inserted_in(deeds[..end], id) }
  claim if is_deleted_in(deeds[..count], id) { is_deleted_in(deeds[..end], id) }
}

proof fn one_more_deed(deeds: [Deed], at: Int, event: Event, id: ElementId) {
  require are_in_order(deeds) and event.stands_for(deeds, at)
  claim 0 <= at < deeds.size
    and deeds[..at + 1] == deeds[..at] + [deeds[at]]
    and deeds[at].author == event.author
  claim (deeds[at].action == :delete_forward(id)) == (id == event.id and not event.is_insertion)
  claim is_inserted_in(deeds[..at + 1], id) == (is_inserted_in(deeds[..at], id) or id == event.id)
  claim if id == event.id { is_inserted_in(deeds[..at], id) == not event.is_insertion }
  claim if event.is_insertion { event.id.replica == event.author }
}

spec fn next_fate(fate: Fate?, event: Event, is_redeletion: Bool) -> Fate? {
  if event.is_insertion { return Fate { kind: :insert, by: event.author } }
  if fate?.kind == :insert or (fate is none and is_redeletion) { return none }
  Fate { kind: :remove, by: min(fate?.by else event.author, event.author) }
}

proof fn fates_follow(
  was: Map<ElementId, Fate>,
  now: Map<ElementId, Fate>,
  deeds: [Deed],
  redeletions: Redeletions,
  count: Size,
  at: Size,
  event: Event,
) {
  require are_in_order(deeds) and redeletions.are_those_of(deeds) and count <= at < deeds.size
  require event.stands_for(deeds, at) and are_fates(was, deeds[..count], deeds[..at])
  require every id: ElementId {
    now.get(id)
      == if id == event.id {
        next_fate(was.get(id), event, redeletions.has(at))
      } else {
        was.get(id)
      }
  }

  claim are_fates(now, deeds[..count], deeds[..at + 1])

  prove every id: ElementId { is_fate(now.get(id), deeds[..count], deeds[..at + 1], id) } by {
    deeds_accumulate(deeds, count, at, id)
    one_more_deed(deeds, at, event, id)
  }
}

// Whether these are the fates between two versions, of which the second shows what the tree does.
spec fn State.has_fates(
  self,
  fates: Map<ElementId, Fate>,
  first: Version,
  second: Version,
) -> Bool {
  opaque
  every id: ElementId {
    fates.get(id) == @fate(first, second, id) and @history.shows_at(second, id) == @tree.shows(id)
  }
}

proof fn State.fates_are_found(
  self,
  fates: Map<ElementId, Fate>,
  count: Int,
  first: Version,
  second: Version,
) {
  spec deeds = @history.deeds()

  require @is_valid() and @history.was_at(first, count) and @history.is_at(second)
  require are_fates(fates, deeds[..count], deeds)

  claim @has_fates(fates, first, second)

  @history.counts_agree()
  @history.deeds_agree()
  @history.front_is_shown(first, count)
  @history.front_is_shown(second, deeds.size)
}

spec fn State.index_of(self, changed: Changed) -> Int { @tree.order.index(changed.spot) }

spec fn State.is_found(self, changed: Changed, fates: Map<ElementId, Fate>) -> Bool {
  fates.get(changed.id) == changed.fate
    and @tree.order.holds(changed.spot)
    and @tree.order.items[@index_of(changed)].has_id(changed.id)
    and @tree.order.is_route(changed.route, @index_of(changed))
}

// Whether these are just the elements that have a fate, in sequence order.
spec fn State.are_sorted(self, changed: [Changed], fates: Map<ElementId, Fate>) -> Bool {
  (every each in changed { @is_found(each, fates) })
    and (every id: ElementId {
      if fates.has(id) {
        any each in changed { each.id == id }
      }
    })
    and every later in 0..changed.size {
      every at in 0..later { @index_of(changed[at]) < @index_of(changed[later]) }
    }
}

proof fn State.routes_tell(self, changed: [Changed], fates: Map<ElementId, Fate>) {
  require @tree.order.is_valid() and every each in changed { @is_found(each, fates) }
  claim every a in changed {
    every b in changed { (a.route < b.route) == (@index_of(a) < @index_of(b)) }
  } by {
    @tree.order.routes_compare(a.route, @index_of(a), b.route, @index_of(b))
  }
}

// Lists the elements as far as the last of the first `done` that changed.
spec fn State.passed(self, changed: [Changed], done: Int) -> List<ElementId> {
  last = changed.get(done - 1) else return []
  @tree.ids()[..min(@index_of(last), @tree.ids().size)]
}

// Elements that have no fate leave the steps as they are.
proof fn State.draft_stays(
  self,
  first: Version,
  second: Version,
  ids: [ElementId],
  start: Int,
  end: Int,
) {
  require 0 <= start <= end <= ids.size
    and every at in start..end { @fate(first, second, ids[at]) is none }
  decreases end - start
  claim identical(
    draft_of(@marks(first, second, ids[..end])),
    draft_of(@marks(first, second, ids[..start])),
  )

  if start < end { @draft_stays(first, second, ids, start, end - 1) }
}

// Nothing has changed between one changed element and the next, or the end.
proof fn State.stretch_is_unchanged(
  self,
  changed: [Changed],
  fates: Map<ElementId, Fate>,
  first: Version,
  second: Version,
  done: Int,
) {
  spec end = if changed.get(done) is some(next) { @index_of(next) - 1 } else { @tree.ids().size }

  require @tree.is_valid() and @are_sorted(changed, fates) and @has_fates(fates, first, second)
  require 0 <= done <= changed.size

  claim 0 <= end <= @tree.ids().size
  claim identical(
    draft_of(@marks(first, second, @tree.ids()[..end])),
    draft_of(@marks(first, second, @passed(changed, done))),
  )

  spec ids = @tree.ids()
  prove every each in changed { ids.find(each.id) == @index_of(each) - 1 } by {
    @tree.element_is_placed(@index_of(each), each.id)
  }

  spec start = @passed(changed, done).size
  @draft_stays(first, second, ids, start, end)
}

proof fn State.seconds_are_counted(self, first: Version, second: Version, ids: [ElementId]) {
  require every id in ids {
    @history.has(id) and @history.shows_at(second, id) == @tree.shows(id)
  }

  decreases ids.size
  claim seconds(@marks(first, second, ids)).size == ids.count(id => @tree.shows(id))

  if ids.last() is some(id) and @history.value(id) is some(value) {
    @seconds_are_counted(first, second, ids[..ids.size - 1])
  }
}

proof fn State.one_more_change(
  self,
  changed: [Changed],
  fates: Map<ElementId, Fate>,
  first: Version,
  second: Version,
  done: Int,
  value: T,
) {
  require @is_valid() and @are_sorted(changed, fates) and @has_fates(fates, first, second)
  require 0 <= done < changed.size and identical(@history.value(changed[done].id), some(value))

  spec at = @index_of(changed[done])
  claim identical(
    draft_of(@marks(first, second, @passed(changed, done + 1))),
    draft_of(@marks(first, second, @passed(changed, done)))
      .reaching(visible_count(@tree.order.items[..at]))
      .adding(changed[done].fate, value),
  )

  spec ids = @tree.ids()
  @shown_are_undeleted()
  @tree.element_is_placed(at, changed[done].id)
  @stretch_is_unchanged(changed, fates, first, second, done)
  @seconds_are_counted(first, second, ids[..at - 1])
  prove @passed(changed, done + 1) == ids[..at - 1] + [changed[done].id]
  @one_more_mark(first, second, ids[..at - 1], changed[done].id, value)
}
