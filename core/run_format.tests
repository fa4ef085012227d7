fn written(runs: [Run]) -> List<u8> {
  var out = List<u8>()
  write_runs(runs, edit out)
  out
}

fn read(bytes: [u8]) -> List<Run> {
  var input = cursor.new(bytes)
  runs = read_runs(edit input)
  expect input.is_at_end()
  runs
}

test "runs read back as they were written" (drafts: List<(ReplicaId, Size, u16, Action)>) {
  var runs = List<Run>()
  for (replica, first, size, action) in drafts {
    if is_in_range(first, size, action) { runs.push(Run { replica, first, size, action }) }
  }

  expect read(written(runs)) == runs
}

test "a very long run is written as several" {
  target = ElementId { replica: 1, number: 3_000_000 }
  long = Run { replica: 2, first: 5, size: 2 * max_run_size + 1, action: :delete_backward(target) }
  parts = read(written([long]))
  expect parts.map(part => part.size) == [max_run_size, max_run_size, 1]
  expect parts[0].joined(parts[1])?.joined(parts[2]) == long
}

fn varints(numbers: [Int]) -> List<u8> {
  var out = List<u8>()
  for number in numbers { leb128.put(edit out, u64(number)) }
  out
}

test "runs that mean nothing are refused" {
  expect read(varints([1, 16 + 8, 0, 7, 0]))
    == [Run { replica: 7, first: 0, size: 1, action: :append }]

  expect read(varints([1, 16])) fails DecodeError.malformed  // There's no run to follow.
  expect read(varints([1, 8, 0, 7, 0])) fails DecodeError.malformed  // It has no edits.
  expect read(varints([1, 16 + 8 + 6, 0, 7, 0])) fails DecodeError.malformed  // No such action.
  expect read(varints([1, 16 + 8, 1, 7, 0])) fails DecodeError.malformed  // No such replica.
  expect read(varints([1, 16 + 8, 0, 7, 1 << 56])) fails DecodeError.malformed  // It ends too high.
  expect read(varints([1, 32 + 8 + 5, 0, 7, 0, 0, 0])) fails DecodeError.malformed  // It passes 0.
  expect read(varints([1, (max_run_size + 1) * 16 + 8, 0, 7, 0])) fails DecodeError.malformed
  expect read(varints([1 << 50])) fails cursor.Error { .. }
}
