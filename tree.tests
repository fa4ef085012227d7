import random

// The plain version of the tree lists each anchor's children.
type Edges = Map<Anchor, List<ElementId>>

fn walk(edges: Edges, anchor: Anchor, edit out: List<ElementId>) {
  children = edges.get(anchor) else return
  for child in children.sorted() {
    walk(edges, :left_of(child), edit out)
    out.push(child)
    walk(edges, :right_of(child), edit out)
  }
}

fn in_order(edges: Edges) -> List<ElementId> {
  var out = List<ElementId>()
  walk(edges, :root, edit out)
  out
}

fn add_chain(edit edges: Edges, anchor: Anchor, first: ElementId, count: Size) {
  edges.get_or_insert(anchor, []).push(first)
  for offset in 1..count {
    edges.get_or_insert(:right_of(first.plus(offset - 1)), []).push(first.plus(offset))
  }
}

fn Tree.visible_ids(self) -> List<ElementId> {
  List.filled_by(@order.size, position => @id(@order.spot_at(position)))
}

test "a tree of any shape is listed as a walk would list it" (seed: u32, steps: u8) {
  var rng = random.new(seed), tree = Tree.new(4), edges = Edges()
  var ids = List<ElementId>()
  for _ in 0..steps {
    replica = u64(rng.below(5))
    first = ElementId { replica, number: tree.order.element_count(replica) }
    count = if rng.chance(0.01) { 140 } else { rng.between(1, 3) }

    // Favoring the oldest elements gives many siblings, and favoring the newest a deep tree.
    candidates = if rng.chance(0.3) { ids.first_items(4) } else { ids.last_items(rng.below(30)) }
    anchor: Anchor = match rng.choice(candidates) {
      some(parent) => if rng.chance(0.5) { :left_of(parent) } else { :right_of(parent) }
      none => :root
    }

    tree.insert_under(anchor, replica, count)
    add_chain(edit edges, anchor, first, count)
    for offset in 0..count { ids.push(first.plus(offset)) }
  }

  expect tree.visible_ids() == in_order(edges)
}

test "a local insertion takes a free anchor that puts it at its position" (seed: u32, steps: u8) {
  var rng = random.new(seed), tree = Tree.new(4), edges = Edges()
  var shown = List<ElementId>(), hidden = Set<ElementId>()
  for _ in 0..steps {
    if shown.is_empty() or rng.chance(0.7) {
      position = rng.below(shown.size + 1)
      first = ElementId { replica: 0, number: tree.order.element_count(0) }
      anchor = tree.insert_at(position, 0, 2)
      expect not edges.has(anchor)
      add_chain(edit edges, anchor, first, 2)
      shown.replace_range(position, position, [first, first.plus(1)])
    } else {
      position = rng.below(shown.size)
      expect tree.hide_at(position, 1).first == shown[position]
      hidden.add(shown.remove(position))
    }
  }

  expect tree.visible_ids() == shown
  expect in_order(edges).filter(id => not hidden.has(id)) == shown
}

test "hiding by id finds elements that others have come between" {
  var tree = Tree.new()
  _ = tree.insert_at(0, 1, 4)
  _ = tree.insert_at(2, 2, 1)
  _ = tree.hide_at(1, 1)
  hidden = tree.hide(ElementId { replica: 1, number: 0 }, 3)
  expect hidden.map(piece => (piece.first.number, piece.size)) == [(1, 1)]
  expect tree.visible_ids().map(id => (id.replica, id.number)) == [(2, 0), (1, 3)]
}
