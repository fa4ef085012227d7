// Edits one at a time, which is what runs, batches and the history stand for. Only claims use it.

import ./ids { Anchor, ElementId, ReplicaId }
import ./items { id_of }
import ./runs { Action }

// One edit, with the value that it inserts, if it does. Its action is never `delete_backward`.
pub spec data Edit<T: Any> { action: Action, value: T? }

// An edit's author and its number.
pub type EditId = (ReplicaId, Size)

// Names a replica's edits from `first` up to `end`.
pub spec fn edit_ids(replica: ReplicaId, first: Size, end: Size) -> SpecSet<EditId> {
  opaque

  decreases end
  claim result.size() == max(0, end - first)
  claim every id: EditId { result.has(id) == (id.0 == replica and first <= id.1 < end) }

  if end <= first { return SpecSet<EditId>() }
  edit_ids(replica, first, end - 1).with_key((replica, end - 1))
}

pub spec fn is_insertion(action: Action) -> Bool { action is :insert(_) | :append }

// Lists a replica's insertions, so that an element's number is an index.
pub spec fn insertions(actions: [Action]) -> List<Action> {
  actions.filter(action => is_insertion(action))
}

// Counts the elements that a replica's first `count` edits insert.
pub spec fn inserted_by(actions: [Action], count: Int) -> Int {
  opaque

  claim 0 <= result <= insertions(actions).size
  claim count > 0 or result == 0
  claim count < actions.size or result == insertions(actions).size

  size = count.clamp(0, actions.size)
  prove actions == actions[..size] + actions[size..]
  insertions(actions[..size]).size
}

// Returns the element that an edit has to wait for, besides its replica's earlier edits.
pub spec fn need_of(action: Action) -> ElementId? {
  match action {
    :insert(:root) | :append => none
    :insert(:left_of(id)) | :insert(:right_of(id)) | :delete_forward(id) | :delete_backward(id) =>
      id
  }
}

// Says where the element with this id hangs, given the action that inserted it.
pub spec fn anchor_of(action: Action, id: ElementId) -> Anchor {
  if action is :insert(anchor) { return anchor }
  if id.number == 0 { :root } else { :right_of(id_of(id.replica, id.number - 1)) }
}

// Whether two actions delete the same element, or would both hang the element with this id on the
// same side of the same one.
pub spec fn do_the_same(first: Action, second: Action, id: ElementId) -> Bool {
  if is_insertion(first) and is_insertion(second) {
    anchor_of(first, id) == anchor_of(second, id)
  } else {
    first == second
  }
}

pub proof fn later_edits_are_ignored(front: [Action], all: [Action]) {
  require front.is_prefix_of(all)
  claim insertions(front).is_prefix_of(insertions(all))
  claim every count in 0..=front.size { inserted_by(all, count) == inserted_by(front, count) }
}

pub proof fn insertions_add_up(actions: [Action], first: Int, end: Int) {
  require 0 <= first <= end <= actions.size
  claim inserted_by(actions, end)
    == inserted_by(actions, first) + insertions(actions[first..end]).size
}

// Returns the number of the edit that inserted an element.
pub spec fn edit_of(actions: [Action], element: Int) -> Int {
  opaque

  require 0 <= element < insertions(actions).size
  decreases actions.size
  claim 0 <= result < actions.size and is_insertion(actions[result])
  claim inserted_by(actions, result) == element

  front = actions[..actions.size - 1]
  prove actions == front + [actions[actions.size - 1]]
  later_edits_are_ignored(front, actions)
  if element < insertions(front).size { edit_of(front, element) } else { front.size }
}
