const hello = Piece {
  first: ElementId { replica: 7, number: 10 },
  depth: Depth { left: 1, right: 4 },
  size: 5,
  is_visible: true,
}

test "a piece that's cut in two can be put back together" {
  cut = each(1..5)
  var front = hello.slice(0, cut)
  expect front.absorb(hello.slice(cut, 5)) and front == hello
}

test "a piece only absorbs the elements that continue it" {
  var front = hello.slice(0, 2)
  rest = hello.slice(2, 5)
  expect not front.absorb(hello.slice(3, 5))
  expect not front.absorb(Piece { ..rest, is_visible: false })
  expect not front.absorb(Piece { ..rest, first: ElementId { replica: 8, number: 12 } })
  expect not front.absorb(Piece { ..rest, depth: rest.depth.below(:left) })
  expect not front.absorb(Piece { ..rest, size: max_piece_size - 1 })
  expect front.absorb(Piece { ..rest, size: max_piece_size - 2 })
}

test "a piece has just the ids in its range" {
  number = each(8..17)
  expect hello.has(ElementId { replica: 7, number }) == (number is 10..=14)
  expect not hello.has(ElementId { replica: 8, number })
}
