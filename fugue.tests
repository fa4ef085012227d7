import sim
import tasks

test "one replica is edited like a list" {
  var tracks = Sequence<Text>.new(1)
  expect tracks.list().is_empty() and tracks.get(0) is none

  tracks.insert_all(0, ["Air", "Gigue"])
  tracks.insert(1, "Bourrée")
  tracks.insert(0, "Prelude")
  tracks.delete(1)
  expect tracks.list() == ["Prelude", "Bourrée", "Gigue"] and tracks.size() == 3
  expect tracks.get(2) == "Gigue" and tracks.get(3) is none and tracks.get(-1) is none
  expect tracks.slice(1, 2) == ["Bourrée"] and tracks.slice(3, 3).is_empty()
}

// The numbers are a position and a count, which the test brings into range.
type ListEdit = insert(u16, u8) | delete(u16, u8)

test "any edits give what they'd give on a plain list" (steps: List<ListEdit>) {
  var sequence = Sequence<Int>.new(0), model = List<Int>(), next_value = 0
  for step in steps {
    match step {
      :insert(pick, count) => {
        position = Int(pick) % (model.size + 1)
        values = List.filled_by(count, offset => next_value + offset)
        next_value += count
        sequence.insert_all(position, values)
        model.replace_range(position, position, values)
      }
      :delete(pick, wanted) => {
        position = Int(pick) % (model.size + 1)
        count = min(wanted, model.size - position)
        sequence.delete(position, count)
        model.remove_range(position, position + count)
      }
    }

    expect sequence.list() == model and sequence.size() == model.size
  }

  for position, value in model { expect sequence.get(position) == value }
  expect sequence.slice(model.size / 3, model.size / 2) == model[model.size / 3..model.size / 2]
}

test "an update starts where the version ends, even in the middle of a run" {
  var text = Sequence<Char>.new(1)
  text.insert_all(0, "ab".char_list())
  earlier = text.version()
  text.insert_all(2, "cd".char_list())
  text.delete(0)

  update = text.update_since(earlier)
  expect update.edit_count() == 3 and update.batch.values == ['c', 'd']
  expect text.update_since(Version {}).edit_count() == 5
  expect text.update_since(text.version()).is_empty()
  expect text.version().count_by(1) == 5 and text.version().count_by(2) == 0
  expect text.version().includes(earlier) and not earlier.includes(text.version())
}

test "typing, backspacing and deleting forwards are each stored as one run" {
  var text = Sequence<Char>.new(1)
  for position in 0..1000 { text.insert(position, 'x') }
  for position in reverse 700..1000 { text.delete(position) }
  for _ in 0..200 { text.delete(50) }
  expect text.update_since(Version {}).batch.runs.map(run => run.size) == [1000, 300, 200]
}

test "an edit of no elements isn't an edit" {
  var text = Sequence<Char>.new(1)
  text.insert_all(0, [])
  text.delete(0, 0)
  expect text.version() == Version {}
}

type Call =
  | insert(Int)
  | delete(Int, Int)
  | slice(Int, Int)
  | cursor_at(Int)
  | trailing_cursor_at(Int)
  | version_after(Int)

test "a position or a count that's out of range panics" {
  sim.allow_panics(1)
  call: Call = each(
    :insert(4),
    :insert(-1),
    :delete(2, 2),
    :delete(0, -1),
    :slice(2, 1),
    :cursor_at(4),
    :trailing_cursor_at(4),
    :version_after(4),
  )

  expect tasks.isolated(() => {
    var ann = Sequence<Char>.new(1)
    ann.insert_all(0, "abc".char_list())
    match call {
      :insert(position) => ann.insert(position, 'x')
      :delete(position, count) => ann.delete(position, count)
      :slice(start, end) => _ = ann.slice(start, end)
      :cursor_at(position) => _ = ann.cursor_at(position)
      :trailing_cursor_at(position) => _ = ann.trailing_cursor_at(position)
      :version_after(count) => _ = ann.version_after(count)
    }
  }) fails tasks.StopReport { reason: :panic, .. }
}
