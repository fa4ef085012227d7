// Edits one at a time, in the order that they took effect on a replica. Only claims use it.

import ./edits { insertions, later_edits_are_ignored, need_of }
import ./ids { ElementId, ReplicaId }
import ./runs { Action, Run }
import ./version { Version }

pub spec data Deed { author: ReplicaId, action: Action }

pub spec fn deeds_of(run: Run) -> List<Deed> {
  opaque

  claim result.size == run.size
  claim every offset, deed in result {
    deed == Deed { author: run.replica, action: run.actions()[offset] }
  }

  run.actions().map(action => Deed { author: run.replica, action })
}

pub spec fn actions_by(deeds: [Deed], replica: ReplicaId) -> List<Action> {
  opaque
  deeds.filter(deed => deed.author == replica).map(deed => deed.action)
}

pub spec fn is_inserted_in(deeds: [Deed], id: ElementId) -> Bool {
  id.number < insertions(actions_by(deeds, id.replica)).size
}

pub spec fn is_deleted_in(deeds: [Deed], id: ElementId) -> Bool {
  any deed in deeds { deed.action == :delete_forward(id) }
}

pub spec fn is_shown_in(deeds: [Deed], id: ElementId) -> Bool {
  is_inserted_in(deeds, id) and not is_deleted_in(deeds, id)
}

// Whether `by` is the lowest identity that deletes an element, or none if none does.
pub spec fn is_lowest_in(by: ReplicaId?, deeds: [Deed], id: ElementId) -> Bool {
  (if by is some(author) { deeds.has(Deed { author, action: :delete_forward(id) }) })
    and every deed in deeds {
      if deed.action == :delete_forward(id) { by is some(author) and author <= deed.author }
    }
}

pub spec fn lowest_deleter_in(deeds: [Deed], id: ElementId) -> ReplicaId? {
  opaque

  decreases deeds.size
  claim is_lowest_in(result, deeds, id)

  last = try deeds.last()
  lowest = lowest_deleter_in(deeds[..deeds.size - 1], id)
  if last.action == :delete_forward(id) {
    min(lowest else last.author, last.author)
  } else {
    lowest
  }
}

// Whether each edit comes after the element that it needs.
pub spec fn are_in_order(deeds: [Deed]) -> Bool {
  opaque
  every at, deed in deeds {
    if need_of(deed.action) is some(id) { is_inserted_in(deeds[..at], id) }
  }
}

pub proof fn actions_add_up(front: [Deed], back: [Deed]) {
  claim every replica: ReplicaId {
    actions_by(front + back, replica) == actions_by(front, replica) + actions_by(back, replica)
  }
}

pub proof fn run_has_actions(run: Run, count: Int) {
  require 0 <= count <= run.size
  claim every replica: ReplicaId {
    actions_by(deeds_of(run)[..count], replica)
      == if replica == run.replica { run.actions()[..count] } else { [] }
  }
}

pub proof fn actions_are_listed(deeds: [Deed]) {
  claim every deed in deeds { actions_by(deeds, deed.author).has(deed.action) }
  claim every author: ReplicaId {
    every action: Action {
      actions_by(deeds, author).has(action) == deeds.has(Deed { author, action })
    }
  }
}

// The first so many edits have a front part of each replica's, and all that those need.
pub proof fn front_is_closed(deeds: [Deed], count: Int) {
  require are_in_order(deeds) and 0 <= count <= deeds.size
  claim every replica: ReplicaId {
    actions_by(deeds[..count], replica).is_prefix_of(actions_by(deeds, replica))
  }

  claim every at in 0..count {
    if need_of(deeds[at].action) is some(id) { is_inserted_in(deeds[..count], id) }
  } by {
    prove deeds[..count] == deeds[..at] + deeds[at..count]
  }
}

pub spec fn has_need_in(deeds: [Deed], action: Action) -> Bool {
  if need_of(action) is some(id) { is_inserted_in(deeds, id) } else { true }
}

// Whether other deeds agree on a replica's edits as far as both go, and if they stop sooner, that's
// because they lack what the next one needs.
pub spec fn only_stop(deeds: [Deed], other: [Deed], replica: ReplicaId) -> Bool {
  (mine, theirs) = (actions_by(deeds, replica), actions_by(other, replica))
  (every number in 0..min(mine.size, theirs.size) { mine[number] == theirs[number] })
    and (mine.size <= theirs.size or not has_need_in(other, mine[theirs.size]))
}

// Then they don't stop sooner at all, since the first deed that they lacked would be ready.
pub proof fn deeds_are_caught_up(deeds: [Deed], other: [Deed], count: Int) {
  require are_in_order(deeds) and 0 <= count <= deeds.size
  require every replica: ReplicaId { only_stop(deeds, other, replica) }
  decreases count
  claim every replica: ReplicaId {
    actions_by(deeds[..count], replica).size <= actions_by(other, replica).size
  }

  if count == 0 { return }
  spec earlier = deeds[..count - 1]
  spec deed = deeds[count - 1]
  deeds_are_caught_up(deeds, other, count - 1)
  front_is_closed(deeds, count)
  if need_of(deed.action) is some(id) {
    later_edits_are_ignored(actions_by(earlier, id.replica), actions_by(other, id.replica))
  }
}

// Says what a run that's ready adds.
pub proof fn run_stays_in_order(deeds: [Deed], run: Run) {
  spec all = deeds + deeds_of(run)

  require are_in_order(deeds) and every action in run.actions() { has_need_in(deeds, action) }

  claim are_in_order(all)
  claim every replica: ReplicaId {
    actions_by(all, replica)
      == actions_by(deeds, replica) + if replica == run.replica { run.actions() } else { [] }
  }

  claim every replica: ReplicaId {
    insertions(actions_by(all, replica)).size
      == insertions(actions_by(deeds, replica)).size
        + if replica == run.replica { run.inserted_count() } else { 0 }
  }

  actions_add_up(deeds, deeds_of(run))
  run_has_actions(run, run.size)
  run.counts_its_insertions()
  prove every at, deed in all {
    if need_of(deed.action) is some(id) { is_inserted_in(all[..at], id) }
  } by {
    if at >= deeds.size { prove all[..at] == deeds + deeds_of(run)[..at - deeds.size] }
  }
}

// Whether some edits have every element that they need.
pub spec fn are_closed(deeds: [Deed]) -> Bool {
  opaque
  every deed in deeds { has_need_in(deeds, deed.action) }
}

// What some edits come to doesn't depend on how the replicas took turns.
pub proof fn turns_are_ignored(deeds: [Deed], other: [Deed]) {
  require every replica: ReplicaId { actions_by(deeds, replica) == actions_by(other, replica) }
  claim are_closed(deeds) == are_closed(other)
  claim every id: ElementId { is_shown_in(deeds, id) == is_shown_in(other, id) }
  claim every id: ElementId {
    every by: ReplicaId? { is_lowest_in(by, deeds, id) == is_lowest_in(by, other, id) }
  }

  actions_are_listed(deeds)
  actions_are_listed(other)
  prove every deed in deeds { other.has(deed) }
  prove every deed in other { deeds.has(deed) }
}

// Lists those of some edits that are in a version, which are each replica's first so many.
pub spec fn deeds_within(deeds: [Deed], version: Version) -> List<Deed> {
  opaque

  decreases deeds.size

  last = deeds.last() else return []
  earlier = deeds[..deeds.size - 1]
  is_within = actions_by(earlier, last.author).size < version.count_by(last.author)
  deeds_within(earlier, version) + if is_within { [last] } else { [] }
}

pub proof fn version_has_actions(deeds: [Deed], version: Version) {
  decreases deeds.size
  claim every replica: ReplicaId {
    actions_by(deeds_within(deeds, version), replica)
      == actions_by(deeds, replica)[
        ..min(version.count_by(replica), actions_by(deeds, replica).size)
      ]
  }

  if deeds.last() is some(last) {
    spec earlier = deeds[..deeds.size - 1]
    version_has_actions(earlier, version)
  }
}

// Says which of the first `count` edits of a replica's next run are in a version.
pub proof fn run_is_cut(deeds: [Deed], run: Run, count: Int, version: Version) {
  spec kept = (version.count_by(run.replica) - run.first).clamp(0, count)

  require run.first == actions_by(deeds, run.replica).size and 0 <= count <= run.size
  decreases count

  claim deeds_within(deeds + deeds_of(run)[..count], version)
    == deeds_within(deeds, version) + deeds_of(run)[..kept]

  if count == 0 { return }
  run_is_cut(deeds, run, count - 1, version)
  run_has_actions(run, count - 1)
}
