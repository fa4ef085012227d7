// Edits one at a time, in the order that they took effect on a replica. Only claims use it.

import ./edits { insertions, later_edits_are_ignored, need_of }
import ./ids { ElementId, ReplicaId }
import ./runs { Action, Run }

pub spec data Deed { author: ReplicaId, action: Action }

pub spec fn deeds_of(run: Run) -> List<Deed> {
  opaque

  claim result.size == run.size
  claim every offset, deed in result {
    deed == Deed { author: run.replica, action: run.actions()[offset] }
  }

  run.actions().map(action => Deed { author: run.replica, action })
}

pub spec fn actions_by(deeds: [Deed], replica: ReplicaId) -> List<Action> {
  opaque
  deeds.filter(deed => deed.author == replica).map(deed => deed.action)
}

pub spec fn is_inserted_in(deeds: [Deed], id: ElementId) -> Bool {
  id.number < insertions(actions_by(deeds, id.replica)).size
}

pub spec fn is_deleted_in(deeds: [Deed], id: ElementId) -> Bool {
  any deed in deeds { deed.action == :delete_forward(id) }
}

pub spec fn is_shown_in(deeds: [Deed], id: ElementId) -> Bool {
  is_inserted_in(deeds, id) and not is_deleted_in(deeds, id)
}

// Whether `by` is the lowest identity that deletes an element, or none if none does.
pub spec fn is_lowest_in(by: ReplicaId?, deeds: [Deed], id: ElementId) -> Bool {
  (if by is some(author) { deeds.has(Deed { author, action: :delete_forward(id) }) })
    and every deed in deeds {
      if deed.action == :delete_forward(id) { by is some(author) and author <= deed.author }
    }
}

// Whether each edit comes after the element that it needs.
pub spec fn are_in_order(deeds: [Deed]) -> Bool {
  opaque
  every at, deed in deeds {
    if need_of(deed.action) is some(id) { is_inserted_in(deeds[..at], id) }
  }
}

pub proof fn actions_add_up(front: [Deed], back: [Deed]) {
  claim every replica: ReplicaId {
    actions_by(front + back, replica) == actions_by(front, replica) + actions_by(back, replica)
  }
}

pub proof fn run_has_actions(run: Run, count: Int) {
  require 0 <= count <= run.size
  claim every replica: ReplicaId {
    actions_by(deeds_of(run)[..count], replica)
      == if replica == run.replica { run.actions()[..count] } else { [] }
  }
}

pub proof fn actions_are_listed(deeds: [Deed]) {
  claim every deed in deeds { actions_by(deeds, deed.author).has(deed.action) }
  claim every author: ReplicaId {
    every action: Action {
      actions_by(deeds, author).has(action) == deeds.has(Deed { author, action })
    }
  }
}

// The first so many edits have a front part of each replica's, and all that those need.
pub proof fn front_is_closed(deeds: [Deed], count: Int) {
  require are_in_order(deeds) and 0 <= count <= deeds.size
  claim every replica: ReplicaId {
    actions_by(deeds[..count], replica).is_prefix_of(actions_by(deeds, replica))
  }

  claim every at in 0..count {
    if need_of(deeds[at].action) is some(id) { is_inserted_in(deeds[..count], id) }
  } by {
    prove deeds[..count] == deeds[..at] + deeds[at..count]
  }
}

pub spec fn has_need_in(deeds: [Deed], action: Action) -> Bool {
  if need_of(action) is some(id) { is_inserted_in(deeds, id) } else { true }
}

// Whether other deeds agree on a replica's edits as far as both go, and if they stop sooner, that's
// because they lack what the next one needs.
pub spec fn only_stop(deeds: [Deed], other: [Deed], replica: ReplicaId) -> Bool {
  (mine, theirs) = (actions_by(deeds, replica), actions_by(other, replica))
  (every number in 0..min(mine.size, theirs.size) { mine[number] == theirs[number] })
    and (mine.size <= theirs.size or not has_need_in(other, mine[theirs.size]))
}

// Then they don't stop sooner at all, since the first deed that they lacked would be ready.
pub proof fn deeds_are_caught_up(deeds: [Deed], other: [Deed], count: Int) {
  require are_in_order(deeds) and 0 <= count <= deeds.size
  require every replica: ReplicaId { only_stop(deeds, other, replica) }
  decreases count
  claim every replica: ReplicaId {
    actions_by(deeds[..count], replica).size <= actions_by(other, replica).size
  }

  if count == 0 { return }
  spec earlier = deeds[..count - 1]
  spec deed = deeds[count - 1]
  deeds_are_caught_up(deeds, other, count - 1)
  front_is_closed(deeds, count)
  if need_of(deed.action) is some(id) {
    later_edits_are_ignored(actions_by(earlier, id.replica), actions_by(other, id.replica))
  }
}

// Says what a run that's ready adds.
pub proof fn run_stays_in_order(deeds: [Deed], run: Run) {
  spec all = deeds + deeds_of(run)

  require are_in_order(deeds) and every action in run.actions() { has_need_in(deeds, action) }

  claim are_in_order(all)
  claim every replica: ReplicaId {
    actions_by(all, replica)
      == actions_by(deeds, replica) + if replica == run.replica { run.actions() } else { [] }
  }

  claim every replica: ReplicaId {
    insertions(actions_by(all, replica)).size
      == insertions(actions_by(deeds, replica)).size
        + if replica == run.replica { run.inserted_count() } else { 0 }
  }

  actions_add_up(deeds, deeds_of(run))
  run_has_actions(run, run.size)
  run.counts_its_insertions()
  prove every at, deed in all {
    if need_of(deed.action) is some(id) { is_inserted_in(all[..at], id) }
  } by {
    if at >= deeds.size { prove all[..at] == deeds + deeds_of(run)[..at - deeds.size] }
  }
}
