// Ann and Bo edit one shopping note while apart, and then catch up by exchanging bytes.

import fugue { Sequence }

fn text_of(letters: [Char]) -> Text { letters.map(letter => "{letter}").join("") }

// Inserts one letter at a time, as an editor would.
fn type_in(edit note: Sequence<Char>, position: Int, words: Str) {
  for offset, letter in words.char_list() { note.insert(position + offset, letter) }
}

// In a real program, the request and the reply would cross a network.
fn catch_up(edit note: Sequence<Char>, other: Sequence<Char>) {
  request = fugue.encode_version(note.version())
  reply = fugue.encode_update(other.update_since(fugue.decode_version(request)))
  update = fugue.decode_update<Char>(reply)
  note.apply(update)
  Console.print("Replica {note.replica} got {update.edit_count()} edits in {reply.size} bytes.")
}

fn main() {
  // A real program would use random 64-bit identities, or numbers that a server hands out.
  var ann = Sequence<Char>.new(1), bo = Sequence<Char>.new(2)
  type_in(edit ann, 0, "Buy tea, jam.")
  catch_up(edit bo, ann)
  first_draft = ann.version()
  caret = ann.cursor_at(9)  // This is at the j of "jam".

  // Both type at the same spot, and Bo also deletes the word that Ann's caret is in.
  type_in(edit ann, 4, "eggs, ")
  type_in(edit bo, 4, "milk, ")
  bo.delete(13, 5)
  Console.print("Ann has: {text_of(ann.list())}")
  Console.print("Bo has:  {text_of(bo.list())}")

  catch_up(edit ann, bo)
  catch_up(edit bo, ann)
  Console.print("Ann has: {text_of(ann.list())}")
  Console.print("Bo has:  {text_of(bo.list())}")

  if ann.position_of(caret) is some(position) {
    Console.print(
      "Ann's caret: {text_of(ann.slice(0, position))}|{text_of(ann.slice(position, ann.size()))}"
    )
  }

  Console.print("First draft: {text_of(bo.view(first_draft))}")
}
