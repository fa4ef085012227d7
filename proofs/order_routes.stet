// Why routes sort as their spots do.

part of order

// Whether a route leads from a node down to the item at an index.
spec fn Order.leads(self, node: Int, route: [Size], index: Int) -> Bool {
  decreases route.size

  below = @nodes.get(node) else return false
  slot = route.first() else return false
  if below.children.get(slot) is some(child) { return @leads(child.node, route[1..], index) }
  route.size == 2
    and below.pieces.get(slot) is some(piece)
    and route[1] < max(piece.size, 1)
    and index == @gap(node, slot) + route[1]
}

internal spec fn Order.is_route(self, route: [Size], index: Int) -> Bool {
  opaque
  @leads(@root, route, index)
}

proof fn Order.gaps_ascend(self, node: Int, first: Int, end: Int) {
  require @is_valid() and 0 <= node < @nodes.size and 0 <= first <= end <= @nodes[node].width()
  claim @gap(node, first) <= @gap(node, end)
}

proof fn Order.route_stays_in_its_slot(self, node: Int, route: [Size], index: Int) {
  require @is_valid() and @leads(node, route, index)
  decreases route.size
  claim 0 <= node < @nodes.size and route.size > 0 and route[0] < @nodes[node].width()
  claim @gap(node, route[0]) <= index < @gap(node, route[0] + 1)

  if @nodes[node].children.get(route[0]) is some(child) {
    @child_is_placed(node, route[0])
    @route_stays_in_its_slot(child.node, route[1..], index)
    @gaps_ascend(child.node, route[1] + 1, @nodes[child.node].width())
  }
}

proof fn Order.routes_compare_below(
  self,
  node: Int,
  a: [Size],
  a_index: Int,
  b: [Size],
  b_index: Int,
) {
  require @is_valid() and @leads(node, a, a_index) and @leads(node, b, b_index)
  decreases a.size
  claim (a < b) == (a_index < b_index)

  @route_stays_in_its_slot(node, a, a_index)
  @route_stays_in_its_slot(node, b, b_index)

  // The first slot that they differ in decides, since an earlier slot has earlier items.
  if a[0] != b[0] {
    @gaps_ascend(node, min(a[0], b[0]) + 1, max(a[0], b[0]))
  } else if @nodes[node].children.get(a[0]) is some(child) {
    @routes_compare_below(child.node, a[1..], a_index, b[1..], b_index)
  }
}

internal proof fn Order.routes_compare(self, a: [Size], a_index: Int, b: [Size], b_index: Int) {
  require @is_valid() and @is_route(a, a_index) and @is_route(b, b_index)
  claim (a < b) == (a_index < b_index)

  @routes_compare_below(@root, a, a_index, b, b_index)
}
