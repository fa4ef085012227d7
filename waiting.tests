type Small = Int where 0 <= it < 12

test "each edit is held once, however the runs overlap" (arrivals: List<(Bool, Small, Small)>) {
  var waiting = Waiting<Int>.new(), expected = Set<(ReplicaId, Int)>()
  for (is_second, first, extra) in arrivals {
    run = Run { replica: if is_second { 2 } else { 1 }, first, size: extra + 1, action: :append }
    waiting.hold(run, List.filled_by(run.size, offset => first + offset))
    for number in run.first..run.end() { expected.add((run.replica, number)) }
    expect waiting.edit_count == expected.size
  }

  var released = List<(ReplicaId, Int)>()
  for replica in [ReplicaId(1), 2] {
    while waiting.first_reaching(replica, 0) is some(run) {
      values = waiting.release(run)
      expect values == List.filled_by(run.size, offset => run.first + offset)
      for number in values { released.push((replica, number)) }
    }
  }

  expect released == expected.keys().sorted() and waiting.edit_count == 0
}

test "a replica is unblocked by the element that it needs, and by no other" {
  var waiting = Waiting<Int>.new()
  waiting.block(7, ElementId { replica: 2, number: 4 })
  waiting.block(7, ElementId { replica: 2, number: 4 })
  expect waiting.unblock(1, 9) is none and waiting.unblock(3, 9) is none
  expect waiting.unblock(2, 4) is none
  expect waiting.unblock(2, 5) == 7
  expect waiting.unblock(2, 5) is none
}
