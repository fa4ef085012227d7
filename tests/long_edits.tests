// Pastes and cuts of the sizes around which the index starts a new piece, leaf or level.

import fugue { Sequence, Update, Version }

fn as_bytes(update: Update<Int>) -> Update<Int> {
  fugue.decode_update<Int>(fugue.encode_update(update))
}

test "a long paste and a long cut reach other replicas, their views and their cursors whole" {
  size = each(127, 128, 129, 257, 5000)
  (start, end) = each((0, size), (1, size - 1), (size / 3, size))
  values = List.filled_by(size, value => value)
  kept = values[..start] + values[end..]

  var ann = Sequence<Int>.new(1), bo = Sequence<Int>.new(2), cy = Sequence<Int>.new(3)
  ann.insert_all(0, values)
  paste = as_bytes(ann.update_since(Version {}))
  cursors = values.map(position => ann.cursor_at(position))

  bo.apply(paste)
  if each(true, false) {
    bo.delete(start, end - start)
  } else {
    for position in reverse start..end { bo.delete(position) }
  }

  cut = as_bytes(bo.update_since(ann.version()))
  expect paste.edit_count() == size and cut.edit_count() == end - start

  cy.apply(cut)
  expect cy.waiting_count() == end - start
  cy.apply(paste)
  expect bo.list() == kept and cy.list() == kept and cy.waiting_count() == 0
  expect cy.view(ann.version()) == values and cy.view(bo.version()) == kept
  for value, cursor in cursors {
    expect cy.position_of(cursor) == value - (value - start).clamp(0, end - start)
    expect cy.element_of(cursor) == if start <= value < end { none } else { some(value) }
  }
}

test "long runs typed at one spot come out whole" {
  var merged = Sequence<Int>.new(9)
  for replica in [2, 0, 1] {
    var text = Sequence<Int>.new(u64(replica))
    values = List.filled_by(300, offset => replica * 300 + offset)
    if each(true, false) {
      text.insert_all(0, values)
    } else {
      for value in reverse values { text.insert(0, value) }
    }

    merged.apply(text.full_update())
  }

  expect merged.list() == List.filled_by(900, value => value)
}
