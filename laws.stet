// The rules that compare two replicas, or one replica at two times. They hold for any replicas that
// the package's calls can make.
//
// Two replicas that have one edit agree on what it was, so long as each identity has been used by
// just one replica, and elements are passed on unchanged. `has_edits_of` and `holds_edits_of` both
// include that agreement.

part of fugue

// Whether this replica has applied every edit that the other has applied.
spec fn Sequence.has_edits_of(self, other: Sequence<T>) -> Bool {
  @state.history.has_edits_of(other.state.history)
}

// Whether it holds every edit that the other holds, whether that's applied or waiting.
spec fn Sequence.holds_edits_of(self, other: Sequence<T>) -> Bool {
  @state.holds_edits_of(other.state)
}

// Replicas that have applied the same edits show the same sequence.
pub proof fn same_version_shows_the_same<T: Owned + Copy>(a: Sequence<T>, b: Sequence<T>) {
  require a.has_edits_of(b) and b.has_edits_of(a)
  claim if a.list() returns first and b.list() returns second { identical(first, second) }

  a.state.edits_extend(b.state)
  states_converge(a.state, b.state)
}

// So do replicas that hold the same edits, however those were ordered, split or repeated on the
// way.
pub proof fn same_edits_show_the_same<T: Owned + Copy>(a: Sequence<T>, b: Sequence<T>) {
  require a.holds_edits_of(b) and b.holds_edits_of(a)
  claim a.has_edits_of(b) and b.has_edits_of(a)
  claim if a.list() returns first and b.list() returns second { identical(first, second) }

  // Each has applied whatever the other has, so they're at the same version.
  held_edits_take_effect(a, b)
  held_edits_take_effect(b, a)
  same_version_shows_the_same(a, b)
}

// An edit that has taken effect on one replica doesn't wait on another that holds all of its edits.
pub proof fn held_edits_take_effect<T: Owned + Copy>(a: Sequence<T>, b: Sequence<T>) {
  require b.holds_edits_of(a)
  claim b.has_edits_of(a)

  spec (deeds, others) = (a.state.history.deeds(), b.state.history.deeds())
  a.state.history.deeds_agree()
  b.state.edits_are_applied_or_waiting()
  prove every replica: ReplicaId { only_stop(deeds, others, replica) } by {
    prove b.state.is_settled_for(replica, [])
    prove every number in 0..a.state.history.count_by(replica) {
      identical(b.state.edit_at(replica, number), a.state.history.edit_at(replica, number))
        and a.state.history.edit_at(replica, number)?.action
          == a.state.history.actions(replica)[number]
    }
  }

  deeds_are_caught_up(deeds, others, deeds.size)
}

// An edit that's here has been applied exactly when its author's earlier edits have been, and the
// element that it names is here. Otherwise it's waiting.
pub proof fn an_edit_waits_only_for_its_needs<T: Owned + Copy>(
  sequence: Sequence<T>,
  author: ReplicaId,
  number: Size,
) {
  spec history = sequence.state.history

  claim if sequence.state.edit_at(author, number) is some(each) {
    (history.edit_at(author, number) is not none)
      == (number <= history.count_by(author) and history.has_need_of(each.action))
  }

  history.has_all_needs()
  prove sequence.state.is_settled_for(author, [])
}

// The update that catches a replica up leaves no more edits waiting than before, so no limit
// refuses it. `merged` is any replica that holds the edits of both.
pub proof fn no_limit_refuses_catching_up<T: Owned + Copy>(
  behind: Sequence<T>,
  other: Sequence<T>,
  merged: Sequence<T>,
) {
  require merged.holds_edits_of(behind) and merged.has_edits_of(other)
  claim if behind.version() returns version
      and other.update_since(version) returns update
      and behind.state.waiting_after(update.batch) returns count {
    count <= behind.waiting_count()
  } by {
    if behind.version() returns version and other.update_since(version) returns update {
      spec runs = update.batch.runs
      behind.state.update_catches_up(update.batch, version, other.state, merged.state)
      prove every trail: Trail {
        if trail.follows(behind.state, runs) {
          trail.stages[runs.size].waiting_count(behind.state) <= behind.waiting_count()
        }
      } by {
        trail.catches_up(behind.state, runs, other.state.history)
      }
    }
  }
}

// Nothing that one replica sends is a contradiction to another that agrees with it on what each
// edit does, whatever either holds. `merged` is any replica that holds the edits of both, with any
// values.
pub proof fn agreed_edits_are_no_contradiction<T: Owned + Copy>(
  sender: Sequence<T>,
  version: Version,
  receiver: Sequence<T>,
  merged: Sequence<T>,
) {
  require merged.state.keeps_actions_of(sender.state)
    and merged.state.keeps_actions_of(receiver.state)

  claim if sender.update_since(version) returns update {
    not receiver.state.is_contradicted_by(update.batch)
  } by {
    if sender.update_since(version) returns update {
      receiver.state.agrees_with_batch(update.batch, sender.state, merged.state)
    }
  }

  claim if sender.full_update() returns update {
    not receiver.state.is_contradicted_by(update.batch)
  } by {
    if sender.full_update() returns update {
      receiver.state.agrees_with_batch(update.batch, sender.state, merged.state)
    }
  }
}

// No edit loses, repeats or reorders an element. A replica with more edits has each earlier
// element, once and in the same order, and shows each that nobody has deleted.
pub proof fn more_edits_keep_the_order<T: Owned + Copy>(earlier: Sequence<T>, later: Sequence<T>) {
  spec (tree, history) = (later.state.tree, later.state.history)

  require later.has_edits_of(earlier)

  claim earlier.state.tree.ids() == tree.ids().filter(id => earlier.state.history.has(id))
  claim tree.shown() == tree.ids().filter(id => not history.deletes(id))
  claim every id: ElementId { tree.ids().has(id) == history.has(id) }
  claim every at, id in tree.ids() { not tree.ids()[..at].has(id) }
  claim every id in earlier.state.tree.ids() {
    identical(history.value(id), earlier.state.history.value(id))
  }

  later.state.edits_extend(earlier.state)
  later.state.order_is_kept(earlier.state)
  later.state.shown_are_undeleted()
}

// The steps between two versions turn the first view into the second. They're carried out on marked
// elements, so none can touch an element that's in both views, or name the wrong replica.
pub proof fn steps_lead_from_view_to_view<T: Owned + Copy>(
  sequence: Sequence<T>,
  first: Version,
  second: Version,
) {
  spec marks = sequence.state.marks(first, second, sequence.state.tree.ids())

  claim if sequence.view(first) returns view {
    identical(view, firsts(marks).map(mark => mark.value))
  }

  claim if sequence.view(second) returns view {
    identical(view, seconds(marks).map(mark => mark.value))
  }

  claim if sequence.changes(first, second) returns changes {
    identical(carried_out(firsts(marks), as_moves(changes)), some(seconds(marks)))
  }

  sequence.state.marks_are_views(first, second, sequence.state.tree.ids())
  moves_lead_to_the_second(marks)
}

// Two replicas that can view two versions give the same steps between them, whatever other edits
// each has. `merged` is any replica that has caught up with both.
pub proof fn replicas_give_the_same_steps<T: Owned + Copy>(
  a: Sequence<T>,
  b: Sequence<T>,
  merged: Sequence<T>,
  first: Version,
  second: Version,
) {
  require merged.has_edits_of(a) and merged.has_edits_of(b)
  claim if a.changes(first, second) returns a_steps and b.changes(first, second) returns b_steps {
    identical(a_steps, b_steps)
  } by {
    if a.changes(first, second) returns a_steps and b.changes(first, second) returns b_steps {
      // Each has the marks that `merged` has, and the steps depend on nothing else.
      merged.state.edits_extend(a.state)
      merged.state.edits_extend(b.state)
      merged.state.marks_are_kept(a.state, first, second)
      merged.state.marks_are_kept(b.state, first, second)
      moves_tell_steps(a_steps, b_steps)
    }
  }
}

// Runs that two replicas type at the same time come out one whole run after the other. Each run is
// known by its first element, and `insert_all` claims that the rest of it descends from that.
internal proof fn concurrent_runs_stay_whole<T: Owned + Copy>(
  a: Sequence<T>,
  a_first: ElementId,
  b: Sequence<T>,
  b_first: ElementId,
  merged: Sequence<T>,
) {
  spec tree = merged.state.tree

  require merged.has_edits_of(a) and merged.has_edits_of(b)
  require a.state.history.has(a_first) and not a.state.history.has(b_first)
  require b.state.history.has(b_first) and not b.state.history.has(a_first)

  claim every x in a.state.tree.ids() {
    every y in b.state.tree.ids() {
      if a.state.tree.descends(x, a_first) and b.state.tree.descends(y, b_first) {
        tree.is_before(x, y) == tree.is_before(a_first, b_first)
      }
    }
  }

  // That goes for what's typed on later too, even after the two have seen each other's runs.
  claim every x: ElementId {
    every y: ElementId {
      if tree.descends(x, a_first) and tree.descends(y, b_first) {
        tree.is_before(x, y) == tree.is_before(a_first, b_first)
      }
    }
  }

  merged.state.edits_extend(a.state)
  merged.state.descent_is_kept(a.state)
  merged.state.descent_is_kept(b.state)
  tree.subtrees_stay_apart(a_first, b_first)
}

// A run that's typed forwards can be carried on from any of its elements, whatever has been deleted
// or merged since. That isn't so backwards, where the element before the run decides.
internal proof fn typing_forwards_continues_a_run<T: Owned + Copy>(
  earlier: Sequence<T>,
  first: ElementId,
  typed: ElementId,
  later: Sequence<T>,
  position: Int,
) {
  require later.has_edits_of(earlier)
  require earlier.state.history.has(typed) and earlier.state.tree.descends(typed, first)
  require later.state.tree.shown().get(position - 1) == typed
  claim later.state.tree.continues_run(first, position)

  later.state.edits_extend(earlier.state)
  later.state.descent_is_kept(earlier.state)
  later.state.tree.run_continues_after(typed, first, position)
}
