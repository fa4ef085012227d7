fn element(number: Size) -> ElementId { ElementId { replica: 2, number } }

fn run(first: Size, size: Size, action: Action) -> Run { Run { replica: 1, first, size, action } }

test "a run that's cut in two joins up again" {
  whole = run(
    10,
    4,
    each(
      :insert(:left_of(element(3))),
      :append,
      :delete_forward(element(3)),
      :delete_backward(element(3)),
    ),
  )
  cut = each(1..4)
  expect whole.slice(0, cut).joined(whole.slice(cut, 4)) == whole
}

test "backspaces join into one backward run" {
  both = run(0, 1, :delete_forward(element(5))).joined(run(1, 1, :delete_forward(element(4))))
  expect both == run(0, 2, :delete_backward(element(5)))
  expect both?.lowest_target() == element(4)
}

test "edits that don't carry on from a run stay apart" {
  typed = run(0, 2, :insert(:root))
  expect typed.joined(run(3, 1, :append)) is none
  expect typed.joined(Run { ..run(2, 1, :append), replica: 9 }) is none
  expect typed.joined(run(2, 1, :insert(:root))) is none

  deleted = run(0, 2, :delete_forward(element(5)))
  expect deleted.joined(run(2, 1, :append)) is none
  expect deleted.joined(run(2, 1, :delete_forward(element(3)))) is none
  expect deleted.joined(run(2, 2, :delete_backward(element(7)))) is none
}
