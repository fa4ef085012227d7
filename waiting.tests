type Small = Int where 0 <= it < 12

test "each edit is held once, however the runs overlap" (arrivals: List<(Bool, Small, Small)>) {
  var waiting = Waiting<Int>.new(), expected = Set<(ReplicaId, Int)>()
  for (is_second, first, extra) in arrivals {
    run = Run { replica: if is_second { 2 } else { 1 }, first, size: extra + 1, action: :append }
    waiting.hold(run, List.filled_by(run.size, offset => first + offset))
    for number in run.first..run.end() { expected.add((run.replica, number)) }
    expect waiting.edit_count == expected.size
  }

  var released = List<(ReplicaId, Int)>()
  for replica in [ReplicaId(1), 2] {
    while waiting.first_reaching(replica, 0) is some(run) {
      values = waiting.release(run)
      expect values == List.filled_by(run.size, offset => run.first + offset)
      for number in values { released.push((replica, number)) }
    }
  }

  expect released == expected.keys().sorted() and waiting.edit_count == 0
}

test "a replica is unblocked by the element that it needs, and by no other" {
  var waiting = Waiting<Int>.new()
  waiting.block(7, ElementId { replica: 2, number: 4 })
  waiting.block(7, ElementId { replica: 2, number: 4 })
  expect waiting.unblock(1, 9) is none and waiting.unblock(3, 9) is none
  expect waiting.unblock(2, 4) is none
  expect waiting.unblock(2, 5) == 7
  expect waiting.unblock(2, 5) is none
}

test "a gap ends at the next of its replica's runs, and an edit is found in the run that has it" {
  var waiting = Waiting<Int>.new()
  id = ElementId { replica: 9, number: 0 }
  for (replica, first) in [(ReplicaId(1), 2), (1, 4), (1, 8), (2, 0)] {
    waiting.hold(Run { replica, first, size: 2, action: :delete_forward(id) }, [])
  }

  expect waiting.first_gap(1, 0, 20) == (0, 2) and waiting.first_gap(1, 0, 1) == (0, 1)
  expect waiting.first_gap(1, 3, 20) == (6, 8) and waiting.first_gap(1, 8, 20) == (10, 20)
  expect waiting.first_gap(1, 2, 6) is none and waiting.first_gap(1, 7, 7) is none
  expect waiting.run_with(1, 4)?.first == 4 and waiting.run_with(1, 5)?.first == 4
  expect waiting.run_with(1, 6) is none and waiting.run_with(1, 10) is none
}

test "the replicas that some elements block are listed, and no others" {
  var waiting = Waiting<Int>.new()
  for number in 0..6 {
    for replica in [ReplicaId(1), 2, 3] {
      waiting.block(replica * 10 + u64(number), ElementId { replica, number })
    }
  }

  waiting.block(0, ElementId { replica: 2, number: 2 })
  waiting.block(0, ElementId { replica: 2, number: 4 })
  expect waiting.blocked_by(ElementId { replica: 2, number: 2 }, 2) == [0, 22, 23]
  expect waiting.blocked_by(ElementId { replica: 2, number: 5 }, 9) == [25]
  expect waiting.blocked_by(ElementId { replica: 2, number: 2 }, 0).is_empty()
}
