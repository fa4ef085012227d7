// Runs as bytes. Every number is an unsigned LEB128 varint.
//
//     runs    = count, run...
//     run     = size * 16 + jump * 8 + action code, [replica, first edit], [replica, element number]
//     replica = its index among the replicas so far, and then its id if it's new
//
// The first pair is there if jump is 1. Otherwise the run starts where the one before it ended, and
// has the same replica. The second pair is there if the action names an element.

import cursor { Cursor }
import leb128
import ./envelope { DecodeError }
import ./ids { ElementId, ReplicaId }
import ./runs { Action, Run, is_in_range }

// A longer run is written as several. Otherwise a few forged bytes could stand for so many
// deletions that a count of waiting edits would overflow.
const max_run_size = 1 << 20

const jump_flag = 8

pub fn write_runs(runs: [Run], edit out: List<u8>) {
  var parts = List<Run>()
  for run in runs {
    for start in 0..run.size by max_run_size {
      parts.push(run.slice(start, min(start + max_run_size, run.size)))
    }
  }

  var replicas = Map<ReplicaId, Size>()
  leb128.put(edit out, u64(parts.size))
  for index, run in parts {
    is_jump =
      index == 0 or run.replica != parts[index - 1].replica or run.first != parts[index - 1].end()
    leb128.put(edit out, u64(run.size * 16 + Int(is_jump) * jump_flag + code_of(run.action)))
    if is_jump { write_pair(run.replica, run.first, edit replicas, edit out) }
    if run.first_need() is some(id) { write_pair(id.replica, id.number, edit replicas, edit out) }
  }
}

table code_of(action: Action) -> u8 {
  :append               => 0
  :insert(:root)        => 1
  :insert(:left_of(_))  => 2
  :insert(:right_of(_)) => 3
  :delete_forward(_)    => 4
  :delete_backward(_)   => 5
}

fn write_pair(
  replica: ReplicaId,
  number: Size,
  edit replicas: Map<ReplicaId, Size>,
  edit out: List<u8>,
) {
  known = replicas.size
  index = replicas.get_or_insert(replica, known)
  leb128.put(edit out, u64(index))
  if index == known { leb128.put(edit out, replica) }
  leb128.put(edit out, u64(number))
}

pub fn read_runs(edit input: Cursor) -> List<Run> fails DecodeError | cursor.Error {
  claim never panics
  claim terminates

  var runs = List<Run>(), replicas = List<ReplicaId>()
  count = input.varint_size()
  for _ in 0..count {
    header = input.varint_size()
    (replica, first) = if (header & jump_flag) != 0 {
      read_pair(edit input, edit replicas)
    } else {
      previous = runs.last() else fail DecodeError.malformed
      (previous.replica, previous.end())
    }

    action: Action = match header & 7 {
      0 => :append
      1 => :insert(:root)
      2 => :insert(:left_of(read_id(edit input, edit replicas)))
      3 => :insert(:right_of(read_id(edit input, edit replicas)))
      4 => :delete_forward(read_id(edit input, edit replicas))
      5 => :delete_backward(read_id(edit input, edit replicas))
      else => fail DecodeError.malformed
    }

    size = header / 16
    if size > max_run_size or not is_in_range(first, size, action) { fail DecodeError.malformed }
    runs.push(Run { replica, first, size, action })
  }

  runs
}

fn read_id(edit input: Cursor, edit replicas: List<ReplicaId>) -> ElementId {
  (replica, number) = read_pair(edit input, edit replicas)
  ElementId { replica, number }
}

fn read_pair(edit input: Cursor, edit replicas: List<ReplicaId>) -> (ReplicaId, Size) {
  index = input.varint_size()
  if index == replicas.size { replicas.push(input.varint()) }
  replica = replicas.get(index) else fail DecodeError.malformed
  (replica, input.varint_size())
}
