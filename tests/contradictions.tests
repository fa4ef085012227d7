import fugue { Sequence, Update, Version }

// Ann types "abc", saves, and types "de". Bo has all five, and `d` carries just the "d".
data Crash { save: Update<Char>, d: Update<Char>, bo: Sequence<Char> }

fn crash() -> Crash {
  var ann = Sequence<Char>.new(1)
  ann.insert_all(0, "abc".char_list())
  save = ann.full_update()
  d = typed(edit ann, 3, "d")
  ann.insert(4, 'e')
  Crash { save, d, bo: Sequence.restore(2, [ann.full_update()]) }
}

// Types a word, and returns an update with just that.
fn typed(edit sequence: Sequence<Char>, position: Int, word: Str) -> Update<Char> {
  before = sequence.version()
  for offset, letter in word.char_list() { sequence.insert(position + offset, letter) }
  sequence.update_since(before)
}

fn shows(sequence: Sequence<Char>, letters: Str, waiting: Int = 0) -> Bool {
  sequence.list() == letters.char_list() and sequence.waiting_count() == waiting
}

test "edits that contradict those that have taken effect are refused, at both ends" {
  Crash { save, bo: first_bo, .. } = crash()
  var ann = Sequence.restore(1, [save]), bo = first_bo
  x = typed(edit ann, 0, "X")
  ann.insert(1, 'Y')

  expect bo.apply(ann.update_since(Version {})) fails _
  expect bo.apply(x) fails _
  expect shows(bo, "abcde")
  expect ann.apply(bo.update_since(Version {})) fails _
  expect shows(ann, "XYabc")
  expect shows(Sequence.restore(4, [bo.full_update(), ann.full_update()]), "abcde")
}

test "edits that contradict one that's waiting are refused" {
  Crash { save, d, bo } = crash()
  var ann = Sequence.restore(1, [save]), cy = Sequence<Char>.new(3)
  cy.apply(d)
  _ = typed(edit ann, 0, "XY")

  expect cy.apply(ann.update_since(Version {})) fails _
  expect shows(cy, "", waiting: 1)
  cy.apply(bo.update_since(cy.version()))
  expect shows(cy, "abcde")
}
