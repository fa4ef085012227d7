// Cursors and updates with ids of any size, which no short history would reach.

test "any cursor reads back" (place: Place) {
  expect decode_cursor(encode_cursor(Cursor { place })) == Cursor { place }
}

test "any update reads back" (drafts: List<(ReplicaId, Size, u8, Action)>) {
  var batch = Batch<Int>.new()
  for (replica, first, size, action) in drafts {
    if not runs.is_in_range(first, size, action) { continue }
    run = Run { replica, first, size, action }
    batch.push(run, List.filled_by(run.inserted_count(), offset => first + offset))
  }

  read = decode_update<Int>(encode_update(Update { batch })).batch
  expect read.runs == batch.runs and read.values == batch.values
}
