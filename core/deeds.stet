// Edits one at a time, in the order that they took effect on a replica. Only claims use it.

import ./edits { insertions, need_of }
import ./ids { ElementId, ReplicaId }
import ./runs { Action, Run }

pub spec data Deed { author: ReplicaId, action: Action }

pub spec fn deeds_of(run: Run) -> List<Deed> {
  opaque

  claim result.size == run.size
  claim every offset, deed in result {
    deed == Deed { author: run.replica, action: run.actions()[offset] }
  }

  run.actions().map(action => Deed { author: run.replica, action })
}

pub spec fn actions_by(deeds: [Deed], replica: ReplicaId) -> List<Action> {
  opaque
  deeds.filter(deed => deed.author == replica).map(deed => deed.action)
}

pub spec fn is_inserted_in(deeds: [Deed], id: ElementId) -> Bool {
  id.number < insertions(actions_by(deeds, id.replica)).size
}

pub spec fn is_deleted_in(deeds: [Deed], id: ElementId) -> Bool {
  any deed in deeds { deed.action == :delete_forward(id) }
}

pub spec fn is_shown_in(deeds: [Deed], id: ElementId) -> Bool {
  is_inserted_in(deeds, id) and not is_deleted_in(deeds, id)
}

// Whether `by` is the lowest identity that deletes an element, or none if none does.
pub spec fn is_lowest_in(by: ReplicaId?, deeds: [Deed], id: ElementId) -> Bool {
  (if by is some(author) { deeds.has(Deed { author, action: :delete_forward(id) }) })
    and every deed in deeds {
      if deed.action == :delete_forward(id) { by is some(author) and author <= deed.author }
    }
}

// Whether each edit comes after the element that it needs.
pub spec fn are_in_order(deeds: [Deed]) -> Bool {
  opaque
  every at, deed in deeds {
    if need_of(deed.action) is some(id) { is_inserted_in(deeds[..at], id) }
  }
}

pub proof fn actions_add_up(front: [Deed], back: [Deed]) {
  claim every replica: ReplicaId {
    actions_by(front + back, replica) == actions_by(front, replica) + actions_by(back, replica)
  }
}

pub proof fn run_has_actions(run: Run, count: Int) {
  require 0 <= count <= run.size
  claim every replica: ReplicaId {
    actions_by(deeds_of(run)[..count], replica)
      == if replica == run.replica { run.actions()[..count] } else { [] }
  }
}

pub proof fn actions_are_listed(deeds: [Deed]) {
  claim every deed in deeds { actions_by(deeds, deed.author).has(deed.action) }
  claim every author: ReplicaId {
    every action: Action {
      actions_by(deeds, author).has(action) == deeds.has(Deed { author, action })
    }
  }
}

// The first so many edits have a front part of each replica's, and all that those need.
pub proof fn front_is_closed(deeds: [Deed], count: Int) {
  require are_in_order(deeds) and 0 <= count <= deeds.size
  claim every replica: ReplicaId {
    actions_by(deeds[..count], replica).is_prefix_of(actions_by(deeds, replica))
  }

  claim every at in 0..count {
    if need_of(deeds[at].action) is some(id) { is_inserted_in(deeds[..count], id) }
  } by {
    prove deeds[..count] == deeds[..at] + deeds[at..count]
  }
}
