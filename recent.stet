// The changes that the latest edits made, found from just those edits. They're the same steps that
// changes.stet finds by going through every element.

part of fugue

// An element that the latest edits have shown or hidden, and where it is in the index.
type Changed { id: ElementId, fate: Fate, spot: Spot, route: List<Size> }

// Returns the steps from when `count` edits had taken effect here until now, which are the two
// versions.
fn State.changes_after(
  self,
  count: Size,
  first: ProofOnly<Version>,
  second: ProofOnly<Version>,
) -> List<Step<T>> {
  proved require @is_valid() and @history.was_at(first, count) and @history.is_at(second)
  claim identical(as_moves(result), moves_of(@marks(first, second, @tree.ids())))

  fates = @fates_after(count)
  proof @fates_are_found(fates, count, first, second)
  changed = @in_order(fates)

  var writer = StepWriter<T>.new()
  for done, each in changed {
    invariant identical(writer.draft(), draft_of(@marks(first, second, @passed(changed, done))))

    value = @history.values(each.id, 1)[0]
    proof @one_more_change(changed, fates, first, second, done, value)
    writer.add(each.fate, @tree.order.position_of(each.spot), value)
  }

  proof @stretch_is_unchanged(changed, fates, first, second, changed.size)
  writer.finish()
}

// Looks some elements up, and lists them in sequence order.
fn State.in_order(self, fates: Map<ElementId, Fate>) -> List<Changed> {
  proved require @tree.order.is_valid()
  claim @are_sorted(result, fates)

  var changed = List<Changed>()
  for id, fate in fates {
    invariant every each in changed { @is_found(each, fates) and not _rest.has(each.id) }
    invariant changed.all_distinct(each => each.id)
    invariant every other: ElementId {
      if fates.has(other) and not _rest.has(other) {
        any each in changed { each.id == other }
      }
    }

    spot = @tree.order.spot_of(id)
    changed.push(Changed { id, fate, spot, route: @tree.order.route_to(spot) })
  }

  spec unsorted = changed
  proof @routes_tell(changed, fates)
  changed.sort_with((a, b) => a.route < b.route)
  proof permutation_distinct(changed, unsorted, each => each.id)
  proof @routes_tell(changed, fates)
  changed
}

// Finds the elements that were shown after `count` edits or are shown now, but not both.
fn State.fates_after(self, count: Size) -> Map<ElementId, Fate> {
  spec deeds = @history.deeds()

  proved require @is_valid() and count <= deeds.size
  claim are_fates(result, deeds[..count], deeds)

  proof @history.deeds_agree()
  var fates = Map<ElementId, Fate>()
  for offset, event in @history.events_after(count) {
    invariant are_fates(fates, deeds[..count], deeds[..count + offset])

    spec was = fates
    Event { author, is_insertion, id } = event
    if is_insertion {
      fates[id] = Fate { kind: :insert, by: author }
    } else if fates.get(id) is some(fate) {
      match fate.kind {
        :insert => _ = fates.swap_remove(id)
        :remove => fates[id] = Fate { kind: :remove, by: min(fate.by else author, author) }
      }
    } else if not @redeletions.has(count + offset) {
      fates[id] = Fate { kind: :remove, by: author }
    }

    proof fates_follow(was, fates, deeds, @redeletions, count, count + offset, event)
  }

  prove deeds[..deeds.size] == deeds
  fates
}
