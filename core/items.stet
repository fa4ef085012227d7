// The plain list that the index stands for. Only claims use it.

import ./ids { ElementId, ReplicaId, Side }

// One element, with its id and its depth in the Fugue tree.
pub spec data Item { replica: ReplicaId, number: Int, left: Size, right: Int, is_visible: Bool }

// What's at each end of the list. No element has its number.
pub spec fn edge() -> Item {
  Item { replica: 0, number: -1, left: 0, right: 0, is_visible: false }
}

pub spec fn Item.has_id(self, id: ElementId) -> Bool {
  @replica == id.replica and @number == id.number
}

pub spec fn Item.depth(self, side: Side) -> Int {
  if side is :left { @left } else { @right }
}

// Lists `count` elements with consecutive ids, each a right child of the one before it.
pub spec fn chain(first: Item, count: Int) -> List<Item> {
  opaque

  claim result.size == max(count, 0)
  claim every offset in 0..result.size {
    result[offset] == Item { ..first, number: first.number + offset, right: first.right + offset }
  }

  range_list(0, count)
    .map(offset => Item { ..first, number: first.number + offset, right: first.right + offset })
}

pub spec fn visible_count(items: [Item]) -> Int { items.count(item => item.is_visible) }

// Returns the list with those from `start` up to `end` replaced.
pub spec fn spliced<T: Exact>(all: [T], start: Int, end: Int, added: [T]) -> List<T> {
  require 0 <= start <= end <= all.size

  all[..start] + added + all[end..]
}

// Whether those from `start` up to `end` are all deeper on one side than `limit`.
pub spec fn are_deeper(items: [Item], start: Int, end: Int, side: Side, limit: Int) -> Bool {
  0 <= start and end <= items.size and every at in start..end { items[at].depth(side) > limit }
}
