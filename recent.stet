// The changes that the latest edits made, found from just those edits. They're the same steps that
// changes.stet finds by going through every element.

part of fugue

// An element that the latest edits have shown or hidden, and where it is in the index.
type Changed { id: ElementId, fate: Fate, spot: Spot, route: List<Size> }

// Returns the steps from when `count` edits had taken effect here until now.
fn State.changes_after(self, count: Size) -> List<Step<T>> {
  proved require @is_valid()

  var changed = List<Changed>()
  for id, fate in @fates_after(count) {
    spot = @tree.order.spot_of(id)
    changed.push(Changed { id, fate, spot, route: @tree.order.route_to(spot) })
  }

  changed.sort_with((a, b) => a.route < b.route)
  var writer = StepWriter<T>.new()
  for Changed { id, fate, spot, .. } in changed {
    writer.add(fate, @tree.order.position_of(spot), @history.values(id, 1)[0])
  }

  writer.finish()
}

// Finds the elements that were shown after `count` edits or are shown now, but not both.
fn State.fates_after(self, count: Size) -> Map<ElementId, Fate> {
  var fates = Map<ElementId, Fate>()
  for offset, event in @history.events_after(count) {
    Event { author, is_insertion, id } = event
    if is_insertion {
      fates[id] = Fate { kind: :insert, by: author }
    } else if fates.get(id) is some(fate) {
      match fate.kind {
        :insert => _ = fates.swap_remove(id)
        :remove => fates[id] = Fate { kind: :remove, by: min(fate.by else author, author) }
      }
    } else if not @repeats.has(count + offset) {
      fates[id] = Fate { kind: :remove, by: author }
    }
  }

  fates
}
