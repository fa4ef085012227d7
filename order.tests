import random

// Makes random changes to an Order and to a plain list of its elements.
fn scrambled(edit rng: random.Rng, steps: Size) -> (Order, List<Element>) {
  var order = Order.new(4), model = List<Element>()
  for _ in 0..steps {
    count = if rng.chance(0.03) { rng.between(100, 300) } else { rng.between(1, 4) }
    if model.is_empty() or rng.chance(0.6) {
      replica = u64(rng.below(3))
      depth = Depth { left: rng.below(20), right: rng.between(1, 20) }
      at = rng.below(model.size + 1)
      previous = if at == 0 { start } else { order.spot_of(model[at - 1].id) }
      order.insert_before(order.after(previous), replica, depth, count)

      first = model.count(element => element.id.replica == replica)
      model.replace_range(at, at, List.filled_by(count, offset => Element {
        id: ElementId { replica, number: first + offset },
        depth: Depth { left: depth.left, right: depth.right + offset },
        is_visible: true,
      }))
    } else {
      at = rng.below(model.size)
      hidden = order.hide(order.spot_of(model[at].id), count)
      expect 1 <= hidden.size <= count
      for offset in 0..Int(hidden.size) {
        expect hidden.element(offset) == model[at + offset]
        model[at + offset].is_visible = false
      }
    }
  }

  (order, model)
}

test "the index agrees with a plain list" (seed: u32, steps: u8) {
  var rng = random.new(seed)
  (order, model) = scrambled(edit rng, steps)

  var spot = start, position = 0
  for element in model {
    expect order.before(order.after(spot)) == spot
    expect order.route_to(spot) < order.route_to(order.after(spot))
    spot = order.after(spot)
    expect order.element(spot) == element and order.spot_of(element.id) == spot
    expect order.position_of(spot) == position
    if element.is_visible {
      expect order.spot_at(position) == spot
      position += 1
    }
  }

  expect order.size == position and order.piece(order.after(spot)) == boundary
}

test "a search by depth finds the nearest element that's shallow enough" (seed: u32, steps: u8) {
  var rng = random.new(seed)
  (order, model) = scrambled(edit rng, Int(steps) + 1)
  for _ in 0..30 {
    at = rng.below(model.size)
    side: Side = if rng.chance(0.5) { :left } else { :right }
    limit = rng.below(rng.between(1, 40))
    spot = order.spot_of(model[at].id)

    next = order.next_within(spot, side, limit)
    match model[at + 1..].first_where(element => element.depth.on(side) <= limit) {
      some(element) => expect next == order.spot_of(element.id)
      none => expect order.piece(next) == boundary and next != start
    }

    previous = order.previous_within(spot, side, limit)
    match model[..at].last_where(element => element.depth.on(side) <= limit) {
      some(element) => expect previous == order.spot_of(element.id)
      none => expect previous == start
    }
  }
}

test "typing and then deleting from either end leaves one piece" {
  var order = Order.new(), last = start
  for number in 0..100 {
    order.insert_before(order.after(last), 1, Depth { left: 0, right: number + 1 }, 1)
    last = order.spot_at(number)
  }

  expect order.nodes[0].pieces.map(piece => piece.size) == [0, 100, 0]
  is_backspace = each(true, false)
  while order.size > 0 {
    _ = order.hide(order.spot_at(if is_backspace { order.size - 1 } else { 0 }), 1)
  }

  expect order.nodes[0].pieces.map(piece => piece.size) == [0, 100, 0]
}
