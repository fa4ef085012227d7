// Why the tree always agrees with the history, and so shows what the edits say.

part of fugue

// Whether the tree has just the elements that the history inserted, where it inserted them, and
// shows just those that it didn't delete, and whether the history's redeletions have been noted.
spec fn State.is_valid(self) -> Bool {
  are_in_step(@tree, @history) and @redeletions.are_those_of(@history.deeds())
}

spec fn are_in_step<T: Owned + Copy>(tree: Tree, history: History<T>) -> Bool {
  opaque
  tree.is_valid()
    and history.is_valid()
    and (every replica: ReplicaId {
      tree.order.element_count(replica) == history.inserted(replica).size
    })
    and (every id: ElementId {
      every anchor: Anchor { tree.hangs(id, anchor) == (history.anchor(id) == anchor) }
    })
    and (every id: ElementId {
      tree.shows(id) == (history.has(id) and not history.deletes(id))
    })
    and every id: ElementId {
      if history.deletes(id) { history.has(id) }
    }
}

proof fn State.basics(self) {
  require @is_valid()
  claim @tree.is_valid() and @history.is_valid() and @tree.order.is_valid()
  claim every replica: ReplicaId {
    @tree.order.element_count(replica) == @history.inserted(replica).size
  }

  claim every replica: ReplicaId { @history.count_by(replica) == @history.actions(replica).size }
  claim @contents().size == @tree.shown().size == @tree.order.size
  claim every at, id in @tree.shown() { identical(some(@contents()[at]), @history.value(id)) }

  @tree.shown_is_filtered()
  @history.values_are_found(@tree.shown())
}

// Whether a tree differs from an earlier one by just what a run does.
spec fn has_run(now: Tree, was: Tree, run: Run) -> Bool {
  count = was.order.element_count(run.replica)
  match run.action {
    :insert(_) | :append =>
      now.has_added(was, anchor_of(run.action, id_of(run.replica, count)), run.replica, run.size)
    :delete_forward(target) => now.has_hidden(was, target, run.size)
    :delete_backward(target) =>
      now.has_hidden(was, id_of(target.replica, target.number + 1 - run.size), run.size)
  }
}

// Whether the only new redeletions are the edits of the next run that delete a hidden element.
spec fn State.has_noted(self, was: State<T>, run: Run) -> Bool {
  every index: Size {
    @redeletions.has(index)
      == (was.redeletions.has(index)
        or (run.actions().get(index - was.history.edit_count) is some(:delete_forward(id))
          and not was.tree.shows(id)))
  }
}

proof fn redeletions_follow<T: Owned + Copy>(was: State<T>, now: State<T>, run: Run) {
  spec earlier = was.history.deeds()

  require was.is_valid() and was.history.is_ready(run) and now.has_noted(was, run)

  claim now.redeletions.are_those_of(earlier + deeds_of(run))

  spec deeds = earlier + deeds_of(run)
  was.history.deeds_agree()

  // A run never deletes an element twice.
  prove every index in earlier.size..deeds.size {
    if deeds[index].action is :delete_forward(id) {
      is_deleted_in(deeds[..index], id) == not was.tree.shows(id)
    }
  }
}

proof fn run_keeps_step<T: Owned + Copy>(was: State<T>, now: State<T>, run: Run, values: [T]) {
  require was.is_valid() and was.history.is_ready(run) and values.size == run.inserted_count()
  require now.tree.is_valid() and has_run(now.tree, was.tree, run)
  require now.history.is_valid() and now.history.has_recorded(was.history, run, values)
  require now.history.deeds() == was.history.deeds() + deeds_of(run) and now.has_noted(was, run)
  claim now.is_valid() and now.history.extends(was.history)

  redeletions_follow(was, now, run)
  now.history.run_takes_effect(was.history, run, values)
  run.names_its_targets()
  prove every id: ElementId {
    if run.actions().has(:delete_forward(id)) { was.history.has(id) }
  }

  prove every id: ElementId { (was.history.anchor(id) is not none) == was.history.has(id) }
  prove every replica: ReplicaId {
    now.tree.order.element_count(replica) == now.history.inserted(replica).size
  }

  prove every id: ElementId {
    every anchor: Anchor {
      now.tree.hangs(id, anchor) == (now.history.anchor(id) == anchor)
    }
  }

  prove every id: ElementId {
    now.tree.shows(id) == (now.history.has(id) and not now.history.deletes(id))
  }
}

// Replacing some ids replaces their values, and leaves the other values alone.
proof fn contents_follow<T: Owned + Copy>(
  was: State<T>,
  now: State<T>,
  start: Int,
  end: Int,
  ids: [ElementId],
) {
  require was.is_valid()
    and now.history.extends(was.history)
    and 0 <= start <= end <= was.tree.shown().size
  require now.tree.shown() == spliced(was.tree.shown(), start, end, ids)
    and every id in ids { now.history.has(id) }
  claim end <= was.contents().size
  claim identical(now.contents(), spliced(was.contents(), start, end, now.history.values_of(ids)))

  was.basics()
  prove every id in was.tree.shown() { was.history.has(id) }
  prove every id: ElementId {
    if was.history.has(id) {
      now.history.has(id) and identical(now.history.value(id), was.history.value(id))
    }
  }

  now.history.values_are_found(now.tree.shown())
}

// A piece of the index holds the elements that are shown from its position on.
proof fn State.piece_is_shown(self, at: Int, piece: Piece) {
  spec position = visible_count(@tree.order.items[..at])

  require @is_valid() and piece.size > 0 and 0 <= at and at + piece.size <= @tree.order.items.size
  require piece.items() == @tree.order.items[at..at + piece.size]
    and @tree.order.items[at].is_visible
  require piece.first.number + piece.size <= @history.inserted(piece.first.replica).size

  claim position + piece.size <= @contents().size
  claim identical(
    @contents()[position..position + piece.size],
    @history.inserted(piece.first.replica)[piece.first.number..piece.first.number + piece.size],
  )

  @basics()
  shown_ids_follow(@tree.order.items, at, at + piece.size, [])
  chain_is_shown(@tree.order.items[at], piece.size)
}
