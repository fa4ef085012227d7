import fugue { Cursor, Sequence, Version }
import ./letters { shows, type_and_send }
import ./world { World }

test "a cursor follows its element, and keeps its place once that's deleted" {
  var text = Sequence<Char>.new(1)
  text.insert_all(0, "abc".char_list())
  before_b = text.cursor_at(1)
  after_b = text.trailing_cursor_at(2)

  text.insert(2, '>')
  text.insert(1, '<')
  expect text.position_of(before_b) == 2 and text.position_of(after_b) == 3
  expect text.element_of(before_b) == 'b' and text.element_of(after_b) == 'b'

  text.delete(2)
  text.insert(0, '!')
  expect text.list() == "!a<>c".char_list()
  expect text.position_of(before_b) == 3 and text.position_of(after_b) == 3
  expect text.element_of(before_b) is none

  // New text goes before the deleted elements at its position.
  text.insert(3, '+')
  expect text.position_of(before_b) == 4 and text.position_of(after_b) == 4
}

test "cursors at the ends stay at the ends" {
  var text = Sequence<Char>.new(1)
  start = text.trailing_cursor_at(0)
  end = text.cursor_at(0)
  text.insert_all(0, "ab".char_list())
  expect text.position_of(start) == 0 and text.position_of(end) == 2
  expect text.element_of(start) is none and text.element_of(end) is none
}

test "a cursor has no position while its element waits, and a save keeps the waiting edits" {
  var ann = Sequence<Char>.new(1), bo = Sequence<Char>.new(2)
  a = type_and_send(edit bo, 0, "a")
  ann.apply(type_and_send(edit bo, 1, "bc"))
  before_c = bo.cursor_at(2)
  expect ann.position_of(before_c) is none and ann.element_of(before_c) is none
  expect ann.full_update().edit_count() == 2 and ann.update_since(Version {}).is_empty()

  var restored = Sequence.restore(4, [ann.full_update()])
  expect shows(restored, "", waiting: 2)
  restored.apply(a)
  expect shows(restored, "abc")
  expect restored.position_of(before_c) == 2 and restored.element_of(before_c) == 'c'
}

data Mark { cursor: Cursor, value: Int, is_trailing: Bool }

test "on every replica, a cursor is where the model has its element" (seed: u32) {
  var world = World.new(seed), marks = List<Mark>()
  for _ in 0..60 {
    who = world.step()
    peer = world.peers[who]
    shown = peer.model.shown()
    if not shown.is_empty() {
      position = world.rng.below(shown.size)
      value = shown[position]
      marks.push(Mark { cursor: peer.sequence.cursor_at(position), value, is_trailing: false })
      marks.push(Mark {
        cursor: peer.sequence.trailing_cursor_at(position + 1),
        value,
        is_trailing: true,
      })
    }

    everything = peer.model.everything()
    is_shown = Set.of(shown)
    for Mark { cursor, value, is_trailing } in world.rng.sample(marks, min(marks.size, 10)) {
      expected = everything.find(value)
        .map(index => everything[..index + Int(is_trailing)].count(other => is_shown.has(other)))
      expect peer.sequence.position_of(cursor) == expected
      expect peer.sequence.element_of(cursor)
        == if is_shown.has(value) { some(value) } else { none }
    }
  }
}
