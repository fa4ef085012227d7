// Each element is its kind, who did it, its position in the second version, and its value.
fn written(elements: [(StepKind, ReplicaId?, Size, Char)]) -> List<Step<Char>> {
  var writer = StepWriter<Char>.new()
  for (kind, by, position, value) in elements { writer.add(Fate { kind, by }, position, value) }
  writer.finish()
}

expect written([]).is_empty()

test "in a gap, all removals come before all insertions, and neighbors share a step" {
  expect written([
    (:insert, 1, 2, 'a'),
    (:remove, 1, 3, 'x'),
    (:insert, 1, 3, 'b'),
    (:remove, 1, 4, 'y'),
  ])
    == [
      Step { kind: :remove, position: 2, values: ['x', 'y'], by: 1 },
      Step { kind: :insert, position: 2, values: ['a', 'b'], by: 1 },
    ]
}

test "a step ends where who did it changes" {
  expect written([
    (:remove, 1, 0, 'x'),
    (:remove, none, 0, 'y'),
    (:insert, 2, 0, 'a'),
    (:insert, 1, 1, 'b'),
  ])
    == [
      Step { kind: :remove, position: 0, values: ['x'], by: 1 },
      Step { kind: :remove, position: 0, values: ['y'], by: none },
      Step { kind: :insert, position: 0, values: ['a'], by: 2 },
      Step { kind: :insert, position: 1, values: ['b'], by: 1 },
    ]
}

test "a step ends at an element that both versions show" {
  expect written([
    (:remove, 1, 0, 'x'),
    (:remove, 1, 1, 'y'),
    (:insert, 1, 2, 'a'),
    (:insert, 1, 4, 'b'),
  ])
    == [
      Step { kind: :remove, position: 0, values: ['x'], by: 1 },
      Step { kind: :remove, position: 1, values: ['y'], by: 1 },
      Step { kind: :insert, position: 2, values: ['a'], by: 1 },
      Step { kind: :insert, position: 4, values: ['b'], by: 1 },
    ]
}
