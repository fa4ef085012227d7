// The names that all replicas agree on.

// Says who made an edit. The package's user gives each replica one of its own.
pub type ReplicaId = u64

// The most that a Size holds, and so the end of the numbers for edits and elements.
pub const number_limit = 1 << 56

// An element's name never changes. Each replica numbers the elements that it inserts, from 0.
pub data ElementId { replica: ReplicaId, number: Size }

pub ElementId is Ordered

pub type Side = left | right

// Returns the id of the element that the same replica inserted `count` elements later.
pub fn ElementId.plus(self, count: Int) -> ElementId {
  ElementId { replica: @replica, number: @number + count }
}

// Where an element hangs in the Fugue tree: under the root, or on one side of an earlier element.
pub type Anchor = root | left_of(ElementId) | right_of(ElementId)
