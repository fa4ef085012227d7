// Updates that no honest replica would write.

import random

fn forged_run(edit rng: random.Rng, replica: ReplicaId, first: Size) -> Run {
  id = ElementId { replica: u64(rng.below(3)), number: rng.below(rng.between(1, 12)) }
  size = rng.between(1, 4)
  action: Action = match rng.below(8) {
    0 => :insert(:root)
    1 => :insert(:left_of(id))
    2 => :insert(:right_of(id))
    3 => :delete_forward(id)
    4 => :delete_backward(id.plus(size - 1))
    else => :append
  }

  Run { replica, first, size, action }
}

// An inserted value says which edit inserted it.
fn batch_of(runs: [Run]) -> Batch<Int> {
  var batch = Batch<Int>.new()
  for run in runs {
    batch.push(
      run,
      List.filled_by(run.inserted_count(), offset => Int(run.replica) * 1000 + run.first + offset),
    )
  }

  batch
}

fn update_of(run: Run) -> Update<Int> { Update { batch: batch_of([run]) } }

test "replicas agree on any edits, even those that need themselves or nothing real" (seed: u32) {
  var rng = random.new(seed), runs = List<Run>(), parts = List<Run>()
  for replica in [ReplicaId(0), 1, 2] {
    var first = 0
    for _ in 0..12 {
      run = forged_run(edit rng, replica, first)
      runs.push(run)
      for offset in 0..run.size {
        parts.push(run.slice(offset, rng.between(offset + 1, run.size)))
      }

      first = run.end()
    }
  }

  rng.shuffle(edit parts)
  whole = Sequence.restore(8, runs.map(run => update_of(run)))
  pieced = Sequence.restore(9, parts.map(run => update_of(run)))
  expect whole.list() == pieced.list() and whole.version() == pieced.version()
  expect whole.waiting_count() == pieced.waiting_count()
  expect whole.edit_count() + whole.waiting_count() == runs.sum(run => run.size)
}

test "edits that contradict each other leave a replica that still works" (seed: u32) {
  var rng = random.new(seed), sequence = Sequence<Int>.new(0)
  for _ in 0..100 {
    replica = u64(rng.below(3))
    first = rng.below(sequence.version().count_by(replica) + 4)
    before = encode_update(sequence.full_update())
    update = update_of(forged_run(edit rng, replica, first))
    sequence.apply(update) catch e {
      expect encode_update(sequence.full_update()) == before

      // Restoring still takes in what's refused as a contradiction.
      if e is Contradiction(_) {
        sequence = Sequence.restore(0, [sequence.full_update(), update])
      }
    }

    var expected = sequence.list()
    position = rng.below(expected.size + 1)
    sequence.insert(position, -1)
    expected.insert(position, -1)
    expect sequence.list() == expected and sequence.view(sequence.version()) == expected
  }

  expect Sequence.restore(0, [sequence.full_update()]).list() == sequence.list()
}

test "the forecast is exact, even for runs that overlap or contradict each other" (seed: u32) {
  var rng = random.new(seed)
  for _ in 0..20 {
    var state = State<Int>.new()
    for _ in 0..12 {
      batch = batch_of(List.filled_by(rng.below(7), _ => {
        replica = u64(rng.below(3))
        forged_run(edit rng, replica, max(0, state.history.count_by(replica) + rng.between(-2, 6)))
      }))

      expected = state.waiting_after(batch)
      state.receive_all(batch)
      expect state.waiting.edit_count == expected
    }
  }
}

test "edits with the highest numbers just wait" {
  far = ElementId { replica: 2, number: (1 << 56) - 2 }
  var sequence = Sequence<Int>.new(0)
  sequence.apply(update_of(Run { replica: 1, first: 0, size: 2, action: :delete_forward(far) }))
  sequence.apply(update_of(Run { replica: 2, first: far.number, size: 2, action: :append }))
  expect sequence.waiting_count() == 4 and sequence.size() == 0
  expect decode_update<Int>(encode_update(sequence.full_update())).edit_count() == 4
}

test "a limit counts the longest runs without going through their edits" {
  var sequence = Sequence<Int>.new(0)
  action: Action = :delete_forward(ElementId { replica: 2, number: 0 })
  update = update_of(Run { replica: 1, first: 0, size: 1 << 56, action })
  expect sequence.apply_limited(update, (1 << 56) - 1) fails TooManyWaiting { count }
    and count == 1 << 56
  sequence.apply_limited(update, Int.max_value())
  sequence.apply_limited(update_of(Run { replica: 2, first: 0, size: 3, action: :append }), 0)
  expect sequence.waiting_count() == (1 << 56) - 3 and sequence.size() == 0
}

test "the longest runs are compared without going through their edits" {
  var sequence = Sequence<Int>.new(0)
  id = ElementId { replica: 2, number: 0 }
  run = Run { replica: 1, first: 0, size: 1 << 56, action: :delete_forward(id) }
  sequence.apply(update_of(run))
  sequence.apply(update_of(run))

  // One deletion matches in either direction, but two don't.
  last = run.slice(run.size - 1, run.size)
  sequence.apply(update_of(Run { ..last, action: :delete_backward(id.plus(last.first)) }))
  two = run.slice(run.size - 2, run.size)
  expect sequence.apply(update_of(Run {
    ..two,
    action: :delete_backward(id.plus(two.first)),
  })) fails Contradiction { replica: 1 }

  expect sequence.waiting_count() == 1 << 56
}

test "a deletion that finds its element deleted is noted as a redeletion, in either direction" {
  id = ElementId { replica: 1, number: 0 }
  var sequence = Sequence<Int>.new(0)
  sequence.apply(update_of(Run { replica: 1, first: 0, size: 5, action: :append }))
  sequence.delete(4)
  sequence.delete(1, 2)

  (action, redeletions): (Action, List<Int>) =
    each((:delete_forward(id), [9, 10, 12]), (:delete_backward(id.plus(4)), [8, 10, 11]))
  sequence.apply(update_of(Run { replica: 2, first: 0, size: 5, action }))
  expect List.filled_by(20, index => index).filter(index => sequence.state.redeletions.has(index))
    == redeletions
}
