import bytes { Bytes }
import codec
import fugue { Sequence, Version }
import ../core/envelope

// Has two replicas and every kind of run.
fn sample() -> Sequence<Char> {
  var ann = Sequence<Char>.new(1), bo = Sequence<Char>.new(300)
  ann.insert_all(0, "fugal".char_list())
  ann.delete(4)
  ann.delete(3)
  bo.apply(ann.full_update())
  bo.insert_all(3, "ue".char_list())
  bo.delete(0, 2)
  bo.insert_all(0, "Fu".char_list())
  bo
}

// Users keep these bytes, so a change to them needs a new format number.
test "the format stays as it is" {
  text = sample()
  expect codec.hex(fugue.encode_update(text.full_update()))
    == "015505580001002500042a01ac0200000324000022000049667567616c7565467586fe68e4"
  expect codec.hex(fugue.encode_version(text.version())) == "01560107ac02069a4d4c4a"
  expect codec.hex(fugue.encode_cursor(text.cursor_at(1))) == "014302ac0203280f99b4"
}

data Track is Bytes { title: Text, seconds: Int }

test "records travel in Stet's format" {
  var playlist = Sequence<Track>.new(1)
  playlist.insert(0, Track { title: "Air", seconds: 310 })
  sent = fugue.encode_update(playlist.full_update())
  expect Sequence.restore(2, [fugue.decode_update<Track>(sent)]).list() == playlist.list()
  expect fugue.decode_update<Char>(sent) fails :wrong_elements
  expect fugue.decode_version(sent) fails :wrong_kind
}

// One element type, in four releases of an app.
data Noted is Bytes { title: Text, note: Text = "" }
data Early is Bytes { title: Text }
data Unnoted { title: Text }
data Keeping is Bytes { title: Text, rest: bytes.Unknown }

Unnoted is Bytes { removed = ["note"] }

// Ann's track reaches Cy by way of Bo, whose release reads it as a T. Returns the note that Cy
// shows.
fn note_by_way_of<T: Owned + Copy + Bytes<bytes.Anywhere>>() -> Text {
  var ann = Sequence<Noted>.new(1), bo = Sequence<T>.new(2), cy = Sequence<Noted>.new(3)
  ann.insert(0, Noted { title: "Air", note: "live" })
  bo.apply(fugue.decode_update<T>(fugue.encode_update(ann.full_update())))
  cy.apply(fugue.decode_update<Noted>(fugue.encode_update(bo.update_since(cy.version()))))
  expect cy.version() == ann.version()

  // Nothing that Ann sends mends it.
  cy.apply(ann.full_update())
  cy.list()[0].note
}

// This pins a limit that README.md warns of.
test "a go-between that drops a field changes the element, and one that keeps it doesn't" {
  expect note_by_way_of<Unnoted>() == ""
  expect note_by_way_of<Keeping>() == "live"
  expect note_by_way_of<Early>() fails :wrong_elements
}

test "elements can have a format of their own" {
  var text = sample()
  text.insert(5, '𝄞')
  sent = fugue.encode_update_with(
    text.full_update(),
    letters => letters.map(letter => "{letter}").join("").into_bytes(),
  )
  update = fugue.decode_update_with(sent, written => written.utf8()?.char_list())
  expect Sequence.restore(2, [update]).list() == "Fugue𝄞".char_list()

  // A reader that finds too many or too few is refused.
  expect fugue.decode_update_with(sent, written => some(copy written)) fails :wrong_elements
  expect fugue.decode_update_with(sent, _ => some(List<Char>())) fails :wrong_elements
}

test "a version reads back, and is written alike in any order" (version: Version) {
  expect fugue.decode_version(fugue.encode_version(version)) == version

  var reordered = Version {}
  for entry in reverse version.counts.entry_list() { reordered.counts[entry.key] = entry.value }
  expect fugue.encode_version(reordered) == fugue.encode_version(version)
}

test "a cursor reads back" {
  text = sample()
  position = each(0..=5)
  mark = if each(true, false) {
    text.cursor_at(position)
  } else {
    text.trailing_cursor_at(position)
  }

  expect fugue.decode_cursor(fugue.encode_cursor(mark)) == mark
}

test "bodies that break the format are refused, even with a good checksum" {
  expect fugue.decode_version(envelope.seal(:version, [1, 0])) fails :malformed
  expect fugue.decode_version(envelope.seal(:version, [1, 2, 1, 2])) fails :malformed
  expect fugue.decode_version(envelope.seal(:version, [1])) fails :malformed
  expect fugue.decode_cursor(envelope.seal(:cursor, [4])) fails :malformed
  expect fugue.decode_cursor(envelope.seal(:cursor, [0, 0])) fails :malformed
  expect fugue.decode_cursor(envelope.seal(:cursor, [2, 1])) fails :malformed
  expect fugue.decode_update<Char>(envelope.seal(:update, [1])) fails :malformed
}
