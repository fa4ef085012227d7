// Why inserting, hiding and splitting keep the B-tree sound.

part of order

proof fn spread_replaces(was: [Piece], first: Int, end: Int, added: [Piece], now: [Piece]) {
  require 0 <= first <= end <= was.size and now == spliced(was, first, end, added)
  claim spread(was) == spread(was[..first]) + spread(was[first..end]) + spread(was[end..])
  claim spread(now) == spread(was[..first]) + spread(added) + spread(was[end..])
}

// Replacing some of a part is the same as replacing that much of the whole.
proof fn splices_nest(whole: [Item], at: Int, part: [Item], inner: Int, was: [Item], now: [Item]) {
  require lies_at(part, whole, at) and lies_at(was, part, inner)
  claim lies_at(was, whole, at + inner)
  claim spliced(whole, at, at + part.size, spliced(part, inner, inner + was.size, now))
    == spliced(whole, at + inner, at + inner + was.size, now)
}

// Whether `change` and `depth` are enough to bring an entry for some items up to date.
spec fn is_change(was: [Item], now: [Item], change: Int, depth: Depth) -> Bool {
  opaque
  visible_count(now) == visible_count(was) + change and every item in now {
    (depth.left <= item.left and depth.right <= item.right) or was.has(item)
  }
}

proof fn change_spreads(
  front: [Item],
  was: [Item],
  now: [Item],
  back: [Item],
  change: Int,
  depth: Depth,
) {
  require is_change(was, now, change, depth)
  claim is_change(front + was + back, front + now + back, change, depth)
}

spec fn have_same_links(a: [Node], b: [Node]) -> Bool {
  a.size == b.size and every index, node in a {
    node.parent == b[index].parent
      and node.height == b[index].height
      and node.is_first == b[index].is_first
  }
}

proof fn offset_ignores_pieces(a: [Node], b: [Node], node: Int) {
  require have_same_links(a, b)
    and every index, each in a { identical(each.children, b[index].children) }
  decreases max(0, a.size - (a.get(node)?.height else 0))
  claim offset(a, node) == offset(b, node)

  if a.get(node) is some(below)
      and below.parent is some(link)
      and a.get(link.branch) is some(branch)
      and below.height < branch.height < a.size {
    offset_ignores_pieces(a, b, link.branch)
  }
}

// Once `count` items at a spot have been replaced in its leaf, telling the ancestors will do the
// same to the whole list.
proof fn leaf_is_spliced(
  was: Order,
  now: Order,
  spot: Spot,
  count: Int,
  added: [Item],
  depth: Depth,
) {
  spec leaf = was.nodes[spot.leaf]
  spec pieces = now.nodes[spot.leaf].pieces
  spec inner = spread(leaf.pieces[..spot.piece]).size + spot.offset
  spec at = was.index(spot)
  spec first = offset(now.nodes, spot.leaf)

  require was.is_valid() and was.holds(spot) and now.nodes.size == was.nodes.size
  require now.root == was.root and now.size == was.size and now.items == was.items
  require identical(now.nodes, was.nodes.with_item_at(spot.leaf, Node { ..leaf, pieces }))
  require count >= 0 and inner + count <= spread(leaf.pieces).size
  require spread(pieces) == spliced(spread(leaf.pieces), inner, inner + count, added)
  require are_proper(pieces) and added.size > 0 and are_below(added, depth)

  claim now.is_sound_except(spot.leaf) and at + count <= was.items.size
  claim is_change(
    now.recorded(spot.leaf),
    now.nodes[spot.leaf].items(),
    visible_count(added) - visible_count(was.items[at..at + count]),
    depth,
  )
  claim first + now.recorded(spot.leaf).size <= was.items.size
  claim spliced(
    was.items,
    first,
    first + now.recorded(spot.leaf).size,
    now.nodes[spot.leaf].items(),
  ) == spliced(was.items, at, at + count, added)

  was.node_is_placed(spot.leaf)
  offset_ignores_pieces(was.nodes, now.nodes, spot.leaf)
  spec items = spread(leaf.pieces)
  spec removed = items[inner..inner + count]
  prove now.recorded(spot.leaf) == items and leaf.items() == items
  prove at == first + inner
  change_spreads(
    items[..inner],
    removed,
    added,
    items[inner + count..],
    visible_count(added) - visible_count(removed),
    depth,
  )
}

// Bringing a node's entry up to date leaves its parent's out of date, by the same change.
proof fn change_climbs(was: Order, now: Order, node: Int, link: Link, change: Int, depth: Depth) {
  spec branch = was.nodes[link.branch]
  spec entry = branch.children[link.slot]
  spec updated = now.nodes[link.branch].children[link.slot]
  spec at = gathered(branch.children[..link.slot]).size

  require was.is_sound_except(node)
    and 0 <= node < was.nodes.size
    and was.nodes[node].parent == link
  require is_change(was.recorded(node), was.nodes[node].items(), change, depth)
  require now.root == was.root and now.size == was.size and now.items == was.items
  require now.nodes.size == was.nodes.size
    and now.nodes[link.branch].children.size == branch.children.size
  require identical(now.nodes, was.nodes.with_item_at(link.branch, Node {
    ..branch,
    children: now.nodes[link.branch].children,
  }))

  require identical(
    now.nodes[link.branch].children,
    branch.children.with_item_at(link.slot, updated),
  )
  require updated.node == node and updated.items == was.nodes[node].items()
  require updated.visible == entry.visible + change and updated.least == entry.least.min(depth)

  claim now.is_sound_except(link.branch) and now.recorded(link.branch) == was.recorded(link.branch)
  claim is_change(now.recorded(link.branch), now.nodes[link.branch].items(), change, depth)
  claim lies_at(was.recorded(node), was.recorded(link.branch), at)
  claim now.nodes[link.branch].items()
    == spliced(was.recorded(link.branch), at, at + was.recorded(node).size, was.nodes[node].items())

  spec children = now.nodes[link.branch].children
  spec front = gathered(branch.children[..link.slot])
  spec back = gathered(branch.children[link.slot + 1..])
  gathered_splits(branch.children, link.slot)
  gathered_splits(children, link.slot)
  prove children[link.slot + 1..] == branch.children[link.slot + 1..]
  prove are_linked(now.nodes, now.root)
  prove was.recorded(node) == entry.items and entry.is_accurate()
  prove updated.is_accurate()
  prove was.recorded(link.branch) == front + entry.items + back
  change_spreads(front, entry.items, updated.items, back, change, depth)
}

spec fn has_same_contents(a: Node, b: Node) -> Bool {
  identical(a.pieces, b.pieces)
    and identical(a.children, b.children)
    and a.height == b.height
    and a.is_first == b.is_first
}

spec fn are_halves(front: Node, back: Node, whole: Node) -> Bool {
  identical(front.pieces, whole.pieces[..whole.pieces.size / 2])
    and identical(back.pieces, whole.pieces[whole.pieces.size / 2..])
    and identical(front.children, whole.children[..whole.children.size / 2])
    and identical(back.children, whole.children[whole.children.size / 2..])
    and front.height == whole.height == back.height
    and front.is_first == whole.is_first
    and not back.is_first
}

// Whether a link is the old one, except that the children of `branch` from `first_slot` on have
// moved to `target`, by `shift` slots.
spec fn has_moved(
  now: Link?,
  was: Link?,
  branch: Int,
  first_slot: Int,
  target: Int,
  shift: Int,
) -> Bool {
  if was is some(link) and link.branch == branch and link.slot >= first_slot {
    now is some(moved) and moved.branch == target and moved.slot == link.slot + shift
  } else {
    now == was
  }
}

// Whether the only change is that some of a branch's children now link to their slots.
spec fn are_relinked(now: [Node], was: [Node], branch: Int, first_slot: Int, end: Int) -> Bool {
  now.size == was.size
    and 0 <= branch < was.size
    and 0 <= first_slot
    and end <= was[branch].children.size
    and (every slot in first_slot..end {
      was[branch].children[slot].node < now.size
        and now[was[branch].children[slot].node].parent is some(link)
        and link.branch == branch
        and link.slot == slot
    })
    and every index, node in now {
      has_same_contents(node, was[index])
        and (node.parent == was[index].parent
          or (node.parent is some(link)
            and link.branch == branch
            and first_slot <= link.slot < end
            and was[branch].children[link.slot].node == index))
    }
}

proof fn split_is_sound(was: Order, now: Order, node: Int, parent: Link) {
  spec back = was.nodes.size
  spec whole = was.nodes[node]
  spec half = whole.children.size / 2
  spec before = was.nodes[parent.branch].children
  spec after = now.nodes[parent.branch].children
  spec slot = parent.slot

  require was.is_sound_except(-1)
    and 0 <= node < back
    and whole.parent == parent
    and whole.width() >= 2
  require now.root == was.root and now.size == was.size and now.items == was.items
  require now.nodes.size == back + 1 and are_halves(now.nodes[node], now.nodes[back], whole)
  require now.nodes[back].parent is some(link)
    and link.branch == parent.branch
    and link.slot == slot + 1
  require after.size == before.size + 1
  require identical(after, spliced(before, slot, slot + 1, [after[slot], after[slot + 1]]))
  require after[slot].node == node and after[slot + 1].node == back
  require after[slot].is_accurate() and after[slot].items == now.nodes[node].items()
  require after[slot + 1].is_accurate() and after[slot + 1].items == now.nodes[back].items()
  require now.nodes[parent.branch].pieces.is_empty()
  require every index, other in was.nodes {
    (index == node or index == parent.branch or has_same_contents(now.nodes[index], other))
      and now.nodes[index].height == other.height
      and now.nodes[index].is_first == other.is_first
      and if other.parent?.branch == parent.branch {
        has_moved(now.nodes[index].parent, other.parent, parent.branch, slot + 1, parent.branch, 1)
      } else {
        has_moved(now.nodes[index].parent, other.parent, node, half, back, -half)
      }
  }

  claim now.is_valid()

  prove are_linked(now.nodes, now.root)
  halves_add_up(now.nodes[node], now.nodes[back], whole)
  prove before[slot].items == whole.items()
  gathered_splits(before, slot)
  prove gathered(after)
    == gathered(before[..slot])
      + after[slot].items
      + after[slot + 1].items
      + gathered(before[slot + 1..])
  prove gathered(after) == gathered(before)
  prove every index, other in was.nodes {
    index == node or now.nodes[index].items() == other.items()
  }

  prove now.is_sound_except(-1)
}

proof fn halves_add_up(front: Node, back: Node, whole: Node) {
  require are_halves(front, back, whole) and (whole.pieces.is_empty() or whole.children.is_empty())
  claim front.items() + back.items() == whole.items()
}
