// The plain list that the index stands for. Only claims use it.

import ./ids { ElementId, ReplicaId, Side, number_limit }

// One element, with its id and its depth in the Fugue tree.
pub spec data Item { replica: ReplicaId, number: Int, left: Size, right: Int, is_visible: Bool }

// What's at each end of the list. No element has its number.
pub spec fn edge() -> Item {
  Item { replica: 0, number: -1, left: 0, right: 0, is_visible: false }
}

pub spec fn Item.has_id(self, id: ElementId) -> Bool {
  @replica == id.replica and @number == id.number
}

pub spec fn Item.depth(self, side: Side) -> Int {
  if side is :left { @left } else { @right }
}

// Lists `count` elements with consecutive ids, each a right child of the one before it.
pub spec fn chain(first: Item, count: Int) -> List<Item> {
  opaque

  claim result.size == max(count, 0)
  claim every offset in 0..result.size {
    result[offset] == Item { ..first, number: first.number + offset, right: first.right + offset }
  }

  if count <= 0 { return [] }
  chain(first, count - 1)
    + [Item { ..first, number: first.number + count - 1, right: first.right + count - 1 }]
}

pub spec fn visible_count(items: [Item]) -> Int { items.count(item => item.is_visible) }

// Returns the list with those from `start` up to `end` replaced.
pub spec fn spliced<T: Exact>(all: [T], start: Int, end: Int, added: [T]) -> List<T> {
  require 0 <= start <= end <= all.size

  all[..start] + added + all[end..]
}

// Whether those from `start` up to `end` are all deeper on one side than `limit`.
pub spec fn are_deeper(items: [Item], start: Int, end: Int, side: Side, limit: Int) -> Bool {
  0 <= start and end <= items.size and every at in start..end { items[at].depth(side) > limit }
}

// Builds an id from a number that a claim has worked out. No element's number is out of range.
pub spec fn id_of(replica: ReplicaId, number: Int) -> ElementId {
  ElementId { replica, number: if 0 <= number <= number_limit { number } else { 0 } }
}

// Lists the ids of the visible items.
pub spec fn shown_ids(items: [Item]) -> List<ElementId> {
  opaque

  claim result.size == visible_count(items)

  items.filter(item => item.is_visible).map(item => id_of(item.replica, item.number))
}

// Whether an id is one of `count` consecutive ones.
pub spec fn is_among(id: ElementId, first: ElementId, count: Int) -> Bool {
  id.replica == first.replica and first.number <= id.number < first.number + count
}

pub spec fn id_range(first: ElementId, count: Int) -> List<ElementId> {
  opaque

  claim result.size == max(count, 0)
  claim every offset, id in result { id == id_of(first.replica, first.number + offset) }

  if count <= 0 { return [] }
  id_range(first, count - 1) + [id_of(first.replica, first.number + count - 1)]
}

pub proof fn shown_ids_add_up(front: [Item], middle: [Item], back: [Item]) {
  claim shown_ids(front + middle + back) == shown_ids(front) + shown_ids(middle) + shown_ids(back)
}

pub proof fn chain_is_shown(head: Item, count: Int) {
  require 0 <= head.number <= number_limit
  claim shown_ids(chain(head, count))
    == if head.is_visible { id_range(id_of(head.replica, head.number), count) } else { [] }

  prove chain(head, count).filter(item => item.is_visible)
    == if head.is_visible { chain(head, count) } else { [] }
}

// Replacing some items replaces their ids, at the position of the first.
pub proof fn shown_ids_follow(items: [Item], start: Int, end: Int, added: [Item]) {
  require 0 <= start <= end <= items.size

  spec position = visible_count(items[..start])
  spec removed = shown_ids(items[start..end])
  claim position + removed.size <= shown_ids(items).size
  claim shown_ids(items)[position..position + removed.size] == removed
  claim shown_ids(spliced(items, start, end, added))
    == spliced(shown_ids(items), position, position + removed.size, shown_ids(added))

  shown_ids_add_up(items[..start], items[start..end], items[end..])
  shown_ids_add_up(items[..start], added, items[end..])
}
